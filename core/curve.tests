import ./money { Amount, Rate }
import ./plan { Entry, most_entries }
import ./rule { Rule }
import ./samples { deducting, taxed, withdrawn_from_zero }

fn plain_totals(plan: Plan, lowest: Earnings, size: Size) -> List<Money> {
  List.filled_by(size, n => plan.take_home(lowest + n, plan.payments(lowest + n)))
}

fn plain_falls(totals: [Money]) -> List<Size> {
  var falls = List<Size>()
  for at in 0..totals.size - 1 {
    if totals[at + 1] < totals[at] { falls.push(at) }
  }

  falls
}

fn expect_plain_curve(plan: Plan, lowest: Earnings, size: Size) {
  curve = curve_of(plan, lowest, size)
  expect curve.totals == plain_totals(plan, lowest, size)
  expect curve.falls == plain_falls(curve.totals)
}

test "the curve matches the plain calculation, at every scale" (programs: u8, size: u8) {
  earnings = samples.any_up_to(1_000_000_000)
  plan = samples.any_plan_around(earnings, programs % 8, each(false, true))
  expect_plain_curve(plan, earnings, Int(size) * 3)
}

test "a stretch can have any length" {
  plan = Plan.new(0.07, [withdrawn_from_zero(900, each(0.5, 0.1234))])
  expect_plain_curve(plan, 7, each(0, 1, 31, 32, 33, 64, 95))
}

test "the steepest rate takes everything in one step" {
  steepest = withdrawn_from_zero(1_000_000_000, Rate.units(Int.max_value()))
  plan = Plan.new(0, [steepest, withdrawn_from_zero(0, 0.3, [0])])
  expect_plain_curve(plan, each(0, 2_999_999_900), 100)
}

test "the steepest and fastest payments of a stretch are exact to its end" {
  // The income that the last one counts falls 99 times as fast as the earnings rise, or over 100.
  var entries = List.filled(each(10, 11), withdrawn_from_zero(2_000_000, 9.9999))
  entries.push(withdrawn_from_zero(500_000_000, 9.9997, List.filled_by(entries.size, n => Size(n))))
  plan = Plan.new(0.37, entries)
  totals = curve_of(plan, 1, 100_100).totals
  for n in [0, 99_900, 100_000] { expect totals[n..n + 100] == plain_totals(plan, 1 + n, 100) }
}

test "the largest plan is exact, whether or not it has a rate that's too steep for a stretch" {
  var entries = List.filled(most_entries, withdrawn_from_zero(9, 0.0013))
  expect_plain_curve(Plan.new(0, entries), 5, 3)

  entries[0] = withdrawn_from_zero(900, 10.0001)
  expect_plain_curve(Plan.new(0, entries), 5, patience + 3)
}

test "an income may hover at a limit for thousands of steps" {
  // The two withdrawals add up to 100%, so only their rounding moves the income that edge counts.
  edge = Entry { name: "edge", counts: [0, 1], rule: Rule { amount: 5, limit: 3000 } }
  entries = [withdrawn_from_zero(1000, 0.3333), withdrawn_from_zero(2000, 0.6667), edge]
  expect_plain_curve(Plan.new(0, entries), 0, 5000)
}

test "rounding that repeats is reused, and rounding that doesn't is worked out to the end" {
  // The second program's rounding repeats after 5, 400, 2,000 or 20,000 incomes.
  (first, second): (Rate, Rate) =
    each((0.4, 0.24), (0.125, 0.1234), (0.1234, 0.025), (0.1234, 0.0175))
  entries = [withdrawn_from_zero(9000, first), withdrawn_from_zero(9000, second, [0])]
  expect_plain_curve(Plan.new(0.37, entries), 3, each(111, 112, 433, 4100))
}

test "a program that has run out pays again, if a tax that it deducts goes up" {
  // The tax counts grant, which starts when cash ends.
  plan = Plan.new(0, [
    Entry { name: "cash", counts: [], rule: Rule { amount: 9000, limit: 400 } },
    Entry { name: "grant", counts: [0], rule: Rule { amount: 5000, limit: 700 } },
    taxed(0.5, [1]),
    deducting(100, 1, [2]),
  ])

  expect [100, 300, 500].map(earnings => plan.payments(earnings)[3]) == [50, 0, 100]
  expect_plain_curve(plan, 0, 900)
}
