import cliffs {
  Charge, Deduction, Household, Link, Money, Payment, PerPerson, Program, Rate, Scheme, Tax,
  Threshold, Withdrawal,
}
import ./helpers { one_rate_tax, rate_above }

fn tax(name: Str, thresholds: List<Threshold>) -> Tax { Tax { name, thresholds } }

fn charges_at(taxes: [Tax], earnings: Int, household: Household = Household {}) -> List<Money> {
  cliffs.assess(Scheme.new([], taxes), household, earnings).charges
    .map(charge => Money(charge.amount))
}

test "each of a tax's rates applies up to its next threshold" {
  taxes = [tax("tax", [rate_above(0.2, 10_000), rate_above(0.4, 50_000)])]
  scheme = Scheme.new([], taxes)
  expect cliffs.assess(scheme, Household {}, 10_000).charges == [Charge { tax: "tax", amount: 0 }]
  expect charges_at(taxes, 10_001) == [0.2] and charges_at(taxes, 60_000) == [12_000]
  expect cliffs.assess(scheme, Household {}, 60_000).take_home == 48_000

  survey = cliffs.survey(scheme, Household {}, 0, 60_000)
  expect survey.drops.is_empty() and survey.take_home[60_000] == 48_000
}

test "a tax's threshold may depend on the household" {
  allowance = Threshold { above: :per_person(PerPerson { adult: 10_000 }), rate: 0.2 }
  expect charges_at([tax("tax", [allowance])], 30_000, Household { adults: 2 }) == [2000]
}

test "a charge is rounded down once for each tax" {
  expect charges_at([tax("tax", [rate_above(0.0765, 0), rate_above(0.0155, 10)])], 11) == [0.78]

  taxes = [one_rate_tax("a", 0.0765, above: 0), one_rate_tax("b", 0.0765, above: 0)]
  expect charges_at(taxes, 10) == [0.76, 0.76]
  expect cliffs.assess(Scheme.new([], taxes), Household {}, 10).take_home == 8.48
}

test "a tax may count the other income, and a program may deduct taxes" {
  household = Household { other_income: 5000 }
  income = Tax { ..one_rate_tax("income", 0.2, above: 10_000), counts_other_income: true }
  taxes = [one_rate_tax("payroll", 0.1, above: 0), income]
  charges = [Charge { tax: "payroll", amount: 2000 }, Charge { tax: "income", amount: 3000 }]
  alone = cliffs.assess(Scheme.new([], taxes), household, 20_000)
  expect alone.take_home == 20_000 and alone.charges == charges and alone.payments.is_empty()

  aid = Program {
    name: "aid",
    amount: :flat(12_000),
    withdrawals: [Withdrawal { above: :flat(0), rate: 0.5 }],
    deducts: ["payroll", "income"],
  }

  aided = cliffs.assess(Scheme.new([aid], taxes), household, 20_000)
  expect aided.take_home == 22_000 and aided.charges == charges
  expect aided.payments == [Payment { program: "aid", amount: 2000 }]
}

fn aid(counts: List<Text> = [], deducts: List<Text> = []) -> Program {
  Program { name: "aid", amount: :flat(1000), counts, deducts }
}

test "the highest rates may add up to 90%, wherever they apply, and no more" {
  x = tax("x", [rate_above(0.5, 0), rate_above(0, 100)])
  expect Scheme.new([], [x, one_rate_tax("y", 0.4, above: 200)]).order() == ["x", "y"]

  y = one_rate_tax("y", each(0.4001, Rate.units(Int.max_value())), above: 200)
  expect Scheme.new([aid()], [x, tax("none", []), y]) fails :tax_rates_too_high(["x", "y"])
}

test "a circle through a tax is rejected and named" {
  counting = Tax { name: "tax", counts: ["aid"] }
  expect Scheme.new([aid(deducts: ["tax"])], [counting]) fails :circle_with_tax(["aid", "tax"])
  expect Scheme.new([aid(["aid"])], [counting]) fails :circle(["aid"])
}

test "a tax can't share a name" {
  expect Scheme.new([aid()], [tax("aid", [])]) fails :tax_name_taken("aid")
  expect Scheme.new([], [tax("tax", []), tax("tax", [])]) fails :tax_name_taken("tax")
}

test "only programs can be counted, and none twice" {
  plain = tax("tax", [])
  expect Scheme.new([aid(["tax"])], [plain]) fails :unknown_program(Link {
    program: "aid",
    counts: "tax",
  })

  expect Scheme.new([], [plain, Tax { name: "surtax", counts: ["tax"] }]) fails :unknown_program(
    Link { program: "surtax", counts: "tax" }
  )
  expect Scheme.new([aid()], [Tax { name: "tax", counts: ["aid", "aid"] }]) fails :counted_twice(
    Link { program: "tax", counts: "aid" }
  )
}

test "only taxes can be deducted, and none twice" {
  (cash, taxes) = (Program { ..aid(), name: "cash" }, [tax("tax", [])])
  expect Scheme.new([cash, aid(deducts: ["cash"])], taxes) fails :unknown_tax(Deduction {
    program: "aid",
    deducts: "cash",
  })

  expect Scheme.new([aid(deducts: ["Tax"])], taxes) fails :unknown_tax(Deduction {
    program: "aid",
    deducts: "Tax",
  })

  expect Scheme.new([aid(deducts: ["tax", "tax"])], taxes) fails :deducted_twice(Deduction {
    program: "aid",
    deducts: "tax",
  })
}

test "a tax whose thresholds fall is refused for the household" {
  scheme = Scheme.new([], [tax("tax", [rate_above(0.1, 200), rate_above(0.2, 100)])])
  expect cliffs.assess(scheme, Household {}, 0) fails :thresholds_out_of_order("tax")
  expect cliffs.survey(scheme, Household {}, 0, 1) fails :thresholds_out_of_order("tax")
}

test "with any tax, the full amounts can add up to 50,000,000 and no more" {
  programs = [
    Program { name: "most", amount: :flat(49_999_999.99) },
    Program { name: "rest", amount: :by_children([0.01, 0.02, 1_000_000_000]) },
  ]

  scheme = Scheme.new(programs, [tax("tax", [])])
  expect cliffs.assess(scheme, Household {}, 0).take_home == 50_000_000
  expect cliffs.assess(
    scheme,
    Household { children: each(1, 2) },
    0,
  ) fails :benefits_too_large_with_tax
}
