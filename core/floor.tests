import ./plan { Entry }
import ./rule { Rule }
import ./samples { deducting, taxed, withdrawn_from_zero }

test "a floor allows for a payment that's only missing in the middle of the span" {
  // From 101 to 200, what topup counts is over its limit.
  cash = Entry { name: "cash", counts: [], rule: Rule { amount: 900, limit: 200 } }
  topup = Entry { name: "topup", counts: [0], rule: Rule { amount: 5000, limit: 1000 } }
  plan = Plan.new(0, [cash, topup])
  expect not is_floor(plan, 0, 300, 1001.01)
  expect is_floor(plan, 201, 1001, 5201) and not is_floor(plan, 201, 1002, 5201)
}

test "a floor can be exact while a benefit is withdrawn" {
  plan = Plan.new(0, [withdrawn_from_zero(900_000, each(0.5, 1))])
  expect is_floor(plan, 0, longest, 900_000) and not is_floor(plan, 0, longest, 900_000.01)
}

test "a floor can be exact where rounding repeats" {
  // Take-home is 900,000.00 at every 100, and a cent more between.
  plan = Plan.new(0, [withdrawn_from_zero(300_000, 0.3333), withdrawn_from_zero(600_000, 0.6667)])
  from = each(0, 1)
  expect is_floor(plan, from, 800_000, 900_000) and not is_floor(plan, from, 800_000, 900_000.01)
}

test "take-home isn't taken to repeat just because it's the same at both ends" {
  // It falls to 500 at 500, and is back at 1,000 by 1,000.
  plan = Plan.new(0, [withdrawn_from_zero(1000, 2)])
  expect repeated_total(plan, 0, 100, 10) is none
  expect repeated_total(Plan.new(0, [withdrawn_from_zero(1000, 1)]), 0, 100, 10) == 1000
}

test "no floor is above a take-home in its span, at every scale" (programs: u8, size: u8) {
  from = samples.any_up_to(1_000_000_000)
  plan = samples.any_plan_around(from, programs % 8, each(false, true))
  totals = List.filled_by(Int(size) + 1, n => plan.take_home(from + n, plan.payments(from + n)))
  least = totals.min() else panic("the span isn't empty")
  expect not is_floor(plan, from, from + totals.size, least + 0.01)
}

test "a floor allows for taxes, and can be exact where one is deducted" {
  expect is_floor(Plan.new(0, [taxed(0.9)]), 1000, 2000, 100)
  expect not is_floor(Plan.new(0, [taxed(0.9)]), 1000, 2000, 100.01)

  // Aid takes all that the tax leaves of each raise.
  plan = Plan.new(0, [taxed(0.0765), deducting(900_000, 1, [0])])
  expect is_floor(plan, 0, 800_000, 900_000) and not is_floor(plan, 0, 800_000, 900_000.01)
}
