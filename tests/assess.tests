import cliffs { Household, Payment, Program, Scheme, Withdrawal }
import ./samples

test "a benefit is worked out before one that counts it, wherever it's listed" {
  food = Program {
    name: "food",
    amount: :by_size([3000, 5000]),
    withdrawals: [Withdrawal { above: :flat(2000), rate: 0.3 }],
    counts: ["cash"],
  }

  cash = Program { name: "cash", amount: :flat(4000), income_limit: :flat(9000) }
  assessment = cliffs.assess(Scheme.new([food, cash]), Household { children: 1 }, 8000)
  expect assessment.take_home == 14_000
  expect assessment.payments
    == [Payment { program: "cash", amount: 4000 }, Payment { program: "food", amount: 2000 }]
}

test "earnings out of range are refused" {
  earnings = each(-1, 1_000_000_001)
  expect cliffs.assess(Scheme.new([]), Household {}, earnings) fails :out_of_range(_)
}

test "an empty household is refused, even with no programs" {
  expect cliffs.assess(Scheme.new([]), Household { adults: 0 }, 0) fails :nobody
}

test "one income agrees with the model" (size: u8, earnings: u8) {
  model = samples.any_model(size % 7, each(0, 1, 3))
  assessment = cliffs.assess(Scheme.new(model.programs, model.taxes), model.household, earnings)
  expect assessment.take_home.units == model.take_home(earnings)
  expect assessment.payments.size == model.programs.size
  for payment in assessment.payments {
    expect payment.amount.units == model.payment(payment.program, earnings)
  }

  expect assessment.charges.size == model.taxes.size
  for charge in assessment.charges {
    expect charge.amount.units == model.charge(charge.tax, earnings)
  }
}
