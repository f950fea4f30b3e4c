import cliffs { Household, Payment, Program, Scheme, Withdrawal }

test "a benefit is worked out before one that counts it, wherever it's listed" {
  food = Program {
    name: "food",
    amount: :by_size([3000, 5000]),
    withdrawals: [Withdrawal { above: :flat(2000), rate: 0.3 }],
    counts: ["cash"],
  }

  cash = Program { name: "cash", amount: :flat(4000), income_limit: :flat(9000) }
  assessment = cliffs.assess(Scheme.new([food, cash]), Household { children: 1 }, 8000)
  expect assessment.take_home == 14_000
  expect assessment.payments
    == [Payment { program: "cash", amount: 4000 }, Payment { program: "food", amount: 2000 }]
}

test "earnings out of range are refused" {
  earnings = each(-1, 1_000_000_001)
  expect cliffs.assess(Scheme.new([]), Household {}, earnings) fails :out_of_range(_)
}

test "an empty household is refused, even with no programs" {
  expect cliffs.assess(Scheme.new([]), Household { adults: 0 }, 0) fails :nobody
}
