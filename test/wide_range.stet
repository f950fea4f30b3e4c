// Surveys 20 million incomes with 30 programs, and checks the answer against single incomes.
import cliffs { Household, Money, Program, Rate, Scheme, Withdrawal }

const highest = 20_000_000

// Most programs count two others. Withdrawals overlap in threes, to make long runs of drops.
fn chain() -> List<Program> {
  List.filled_by(30, n => Program {
    name: "p{n}",
    amount: :flat(Money.units(10_000_001 + 7919 * n)),
    income_limit: :flat(Money.units(60_000_000 * (n + 1))),
    withdrawals: [
      Withdrawal {
        above: :flat(Money.units(30_000_000 * (n / 3 * 3))),
        rate: Rate.units(4001 + 97 * n),
      },
    ].filter(_ => n % 9 < 3),
    counts: [n - 3, n - 6].filter(other => other >= 0).map(other => "p{other}"),
  })
}

fn check(holds: Bool, what: Str, earnings: Int) {
  if not holds { panic("{what} is wrong at {earnings}") }
}

fn main() {
  scheme = Scheme.new(chain())
  household = Household {}
  survey = cliffs.survey(scheme, household, 0, highest)
  totals = survey.take_home

  for earnings in 0..=highest by 9973 {
    check(
      totals[earnings] == cliffs.assess(scheme, household, earnings).take_home,
      "the curve",
      earnings,
    )
  }

  var falls = 0
  for earnings in 0..highest { falls += Int(totals[earnings + 1] < totals[earnings]) }
  check(falls == survey.drops.size, "the count of drops", highest)
  if falls < 100_000 { panic("the programs should make long runs of drops") }

  // The lowest take-home at each income or any higher one.
  var floors = copy totals
  for at in reverse 0..highest { floors[at] = min(floors[at], floors[at + 1]) }

  for drop in survey.drops {
    lost = drop.causes.sum(cause => cause.size()) - drop.offsets.sum(offset => offset.size())
    check(drop.loss == lost - 1, "a loss", drop.earnings)
    level = totals[drop.earnings]
    check(
      totals[drop.recovers_at - 1] < level <= totals[drop.recovers_at],
      "a recovery",
      drop.earnings,
    )

    lasting = drop.lasting_recovery
    check(totals[lasting - 1] < level <= floors[lasting], "a lasting recovery", drop.earnings)
  }

  Console.print("{survey.drops.size} drops, of which {survey.sudden_drops().size} are sudden")
}
