fn from(start: Amount, rate: Rate) -> Band { Band { start, end: none, rate } }

test "a program pays at its limit, and not a cent above it" {
  rule = Rule { amount: 500, limit: 1000 }
  expect rule.payment(1000) == 500
  expect rule.payment(1000.01) == 0
}

test "a withdrawal takes its share of the income above its start, until nothing is left" {
  rule = Rule { amount: 500, bands: [from(1000, 0.25)] }
  expect rule.payment(1000) == 500
  expect rule.payment(1001) == 499.75
  expect rule.payment(2999) == 0.25
  expect rule.payment(each(3000, 3001, 1_000_000_000)) == 0
}

test "each band's rate applies only to the income inside it" {
  rule = Rule { amount: 700, bands: [Band { start: 150, end: 256, rate: 0.5 }, from(256, 0.6)] }
  expect rule.payment(200) == 675
  expect rule.payment(356) == 587
}

test "part of a cent stays with the household, and the bands are rounded together" {
  rule = Rule { amount: 10, bands: [Band { start: 0, end: 1, rate: 0.0099 }, from(1, 0.0001)] }
  expect rule.payment(1) == 10
  expect rule.payment(2) == 9.99
}

test "the steepest rate doesn't overflow" {
  rule = Rule { amount: 1_000_000_000, bands: [from(0, Rate.units(Int.max_value()))] }
  expect rule.payment(0) == 1_000_000_000
  expect rule.payment(each(0.01, 3_000_000_000)) == 0
}

test "a tax pays minus its charge, whose parts are added and then rounded down" {
  bands = [Band { start: 0, end: 10, rate: 0.0765 }, from(10, 0.0155)]
  rule = Rule { amount: 0, bands, kind: :tax(765) }
  expect rule.payment(0) == 0 and rule.payment(10) == -0.76 and rule.payment(11) == -0.78
}

test "a tax goes on past the largest amount" {
  rule = Rule { amount: 0, bands: [from(0, 0.9)], kind: :tax(9000) }
  expect rule.payment(4_100_000_000) == -3_690_000_000
}

test "an income below zero is paid as no income is" {
  rule = Rule { amount: 500, limit: 0, bands: [from(0, 0.25)] }
  expect rule.payment(each(-3_000_000_000, -0.01, 0)) == 500
}

test "withdrawals stop at the minimum, which is paid up to the limit" {
  rule = Rule { amount: 500, minimum: 100.01, limit: 9000, bands: [from(1000, 0.25)] }
  expect rule.payment(1000) == 500 and rule.payment(2599.95) == 100.02
  expect rule.payment(each(2599.96, 2600, 9000)) == 100.01
  expect rule.payment(9000.01) == 0
}

test "a minimum doesn't raise the full amount" {
  amount: Amount = each(0, 499.99, 500)
  rule = Rule { amount, minimum: 500, bands: [from(1000, 0.25)] }
  expect rule.payment(each(0, 1001, 1_000_000_000)) == amount
}
