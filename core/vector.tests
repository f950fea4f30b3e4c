import ./money { Amount, Rate }
import ./plan { Entry }
import ./samples { any_plan_around, any_up_to, deducting, taxed, withdrawn_from_zero }

// Compares each entry's payment, since two slips could cancel out in a total.
fn expect_same_payments(plan: Plan, lowest: Earnings) {
  var paid = List.filled(plan.entries.size, [0.0; lanes])
  rules = plan.entries.map(entry => to_floats(entry.rule))
  totals = evaluate_row(plan, rules, settled_payments(plan, lowest, lanes), lowest, edit paid)
  for k in 0..lanes {
    plain = plan.payments(lowest + k)
    expect paid.map(row => row[k]) == plain.map(amount => F64(amount.units))
    expect to_money(totals[k]) == plan.take_home(lowest + k, plain)
  }
}

fn one_program(amount: Amount, start: Amount, rate: Rate) -> Plan {
  rule = Rule { amount, bands: [Band { start, end: none, rate }] }
  Plan.new(0, [Entry { name: "aid", counts: [], rule }])
}

test "every lane matches the plain calculation, at every scale" (size: u8) {
  earnings = any_up_to(1_000_000_000)
  expect_same_payments(any_plan_around(earnings, size % 8, each(false, true)), earnings)
}

test "the largest withdrawals are exact" (steepness: u16, cents: u8) {
  // The 32 lanes straddle the income at which a billion is all withdrawn.
  rate = Rate.units(5000 + steepness)
  plan = one_program(1_000_000_000, Money.units(cents), rate)
  expect_same_payments(plan, 10_000_000_000_000 / rate.units - 16)
}

test "rounding down is exact on both sides of a whole cent, up to the largest amount" {
  for step in 0..20_000 {
    for cents in [step, 100_000_000_000 - step, step * 4_999_999] {
      expect whole_cents(F64(cents * 10_000)) == F64(cents)
      expect whole_cents(F64(cents * 10_000 + 9999)) == F64(cents)
    }
  }
}

test "so it is for a tax, up to the largest charge" {
  for step in 0..20_000 {
    for cents in [step, 369_000_000_000 - step, step * 18_449_999] {
      expect minus_charge(F64(cents * 99), F64(cents * 100)) == F64(-cents)
      expect minus_charge(F64(cents * 99), F64(cents * 100 + 9999)) == F64(-cents)
    }
  }
}

test "a rate too steep for a float to hold still withdraws everything" {
  plan = one_program(1_000_000_000, 6.99, Rate.units(Int.max_value()))
  expect_same_payments(plan, each(0, 2_999_999_000))
}

test "a curve can have any length" {
  var totals = List.filled(each(0, 1, 31, 32, 33, 64, 95), Money(0))
  fill_curve(one_program(100, 0, 0.5), 7, edit totals)
  for n, total in totals { expect total == Money.units(10_000 + 50 * (7 + n)) }
}

test "a program is skipped only while what it counts can't change its payment" {
  // Cash ends near the end of an interval. Until then it keeps topup, which counts it, at nothing.
  limit = Amount(Money.units(100 * (settle_interval + each(-1, 0, 1))))
  plan = Plan.new(0, [
    Entry { name: "cash", counts: [], rule: Rule { amount: 9000, limit } },
    Entry { name: "topup", counts: [0], rule: Rule { amount: 70, limit: 8192 } },
  ])

  var totals = List.filled(3 * settle_interval + 5, Money(0))
  fill_curve(plan, 0, edit totals)
  expect totals == List.filled_by(totals.size, n => plan.take_home(n, plan.payments(n)))
  expect settled_payments(plan, 5000, settle_interval) == [some(0), none]
  expect settled_payments(plan, 9000, settle_interval) == [some(0), some(0)]
}

test "a minimum isn't worked out again, unless what it counts could take it over its limit" {
  var food = withdrawn_from_zero(900, 0.5, [0])
  food.rule.minimum = 276
  (limit, paid): (Amount?, Amount?) = each((none, 276), (2432, 276), (2430.99, none))
  food.rule.limit = limit
  plan = Plan.new(0, [withdrawn_from_zero(400, 0), food])
  expect settled_payments(plan, 2000, lanes) == [some(400), paid]
  expect_same_payments(plan, 2000)
}

test "the largest charges are exact" (cents: u8) {
  tax = Entry { ..taxed(each(0.9, 0.8999), [0]), counts_other_income: true }
  entries = [withdrawn_from_zero(49_000_000, 0), tax, deducting(1_000_000, 0.0013, [1])]
  plan = Plan.new(1_000_000_000 - Money.units(cents), entries)
  expect_same_payments(plan, each(0, 2_999_999_900))
}

test "a program that deducts a tax still pays when the earnings alone would have ended it" {
  plan = Plan.new(0, [taxed(0.5), deducting(100, 1, [0])])
  expect settled_payments(plan, 150, lanes) == [none, none]
  expect_same_payments(plan, 150)
}
