// Checks that the largest scheme and household get a quick survey, and far larger ones a quick
// refusal.
import cliffs { Household, PerPerson, Program, Scheme }
import ../tests/helpers { one_rate_tax }

// With a tax of 10%, it has `size` programs and taxes. One program pays 50,000 a person, and ends
// above 0. The rest each pay 1, and are a chain in which each counts the one before.
fn scheme_of(size: Size) -> Scheme {
  big = Program {
    name: "big",
    amount: :per_person(PerPerson { adult: 50_000, child: 50_000 }),
    income_limit: :flat(0),
  }

  chain = List.filled_by(size - 2, n => Program {
    name: "p{n}",
    amount: :flat(1),
    counts: if n == 0 { [] } else { ["p{n - 1}"] },
  })

  Scheme.new([big] + chain, [one_rate_tax("tax", 0.1, above: 0)])
}

// The recoveries of the drop above 0, or the reason for a refusal.
fn answer(scheme_size: Size, children: Size) -> Text {
  survey = cliffs.survey(scheme_of(scheme_size), Household { children }, 0, 1) catch refusal {
    return "{refusal}"
  }

  [drop] = survey.drops else panic("there should be one drop")
  "back at {drop.recovers_at}, for good at {drop.lasting_recovery}"
}

// Takes the best time of a few tries, so that a busy machine doesn't count.
fn check(scheme_size: Size, children: Size, expected: Str) {
  var best = 1h
  for _ in 0..3 {
    start = Clock.monotonic()
    found = answer(scheme_size, children)
    best = min(best, Clock.monotonic() - start)
    if found != expected { panic("the answer is {found}, and not {expected}") }
  }

  if best > 1s { panic("it took {best} to say {expected}") }
  Console.print("{best}: {expected}")
}

fn main() {
  check(10_000, 99, "back at 5555556, for good at 5555556")
  check(10_000, 760_000, "the household has over 100 people in it")
  check(100_000, 99, "the scheme has over 10,000 programs and taxes")
}
