// Times a portal's stream of visitors: a survey from 0 to 150,000 for each of 10,000 households.
// The first argument is how many times to go through them. After it, "taxed" adds two taxes, and
// "minimums" gives nine programs a minimum. Standard output has a checksum of all that was read, so
// that two builds can be compared.
import cliffs { Household, Money, Scheme, Survey }
import random
import ./portal_programs

const visitor_count = 10_000
const highest = 150_000

fn visitors() -> List<Household> {
  var rng = random.new(2027)
  List.filled_by(visitor_count, _ => Household {
    adults: 1 + rng.below(2),
    children: rng.below(5),
    other_income: if rng.below(2) == 0 { 0 } else { Money.units(rng.below(3_000_001)) },
  })
}

// Reads what a page would show: 301 points of the curve, and every drop.
fn checksum(survey: Survey) -> Int {
  var sum = 0
  for earnings in 0..=highest by 500 { sum += survey.take_home[earnings].units }
  for drop in survey.drops {
    sum += drop.earnings + drop.loss.units + drop.recovers_at + drop.lasting_recovery
    for rank, cause in drop.causes { sum += (rank + 1) * cause.size().units + cause.program.size }
  }

  sum
}

fn has_word(word: Str) -> Bool { Env.args().any(arg => arg == word) }

fn main() {
  rounds = Env.args().first()?.to_int() else 5
  programs = if has_word("minimums") {
    portal_programs.with_minimums()
  } else {
    portal_programs.all()
  }

  scheme = if has_word("taxed") {
    portal_programs.taxed_scheme(programs)
  } else {
    Scheme.new(programs)
  }

  households = visitors()

  var sum = 0, drops = 0, steep = 0
  start = Clock.monotonic()
  for _ in 0..rounds {
    for household in households {
      survey = cliffs.survey(scheme, household, 0, highest)
      sum = sum *% 31 +% checksum(survey)
      drops += survey.drops.size
      steep += Int(survey.drops.size >= 1000)
    }
  }

  surveys = rounds * visitor_count
  Log.line("{(Clock.monotonic() - start).micros() * 1000 / surveys} ns a survey")
  Console.print("{surveys} surveys, {steep} with 1,000 drops or more, {drops} drops in all")
  Console.print("checksum {sum}")
}
