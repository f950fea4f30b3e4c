import ./figure { PerPerson }
import ./rule { Band }

fn income_tax() -> Tax {
  Tax {
    name: "income",
    thresholds: [
      Threshold { above: :per_person(PerPerson { adult: 100 }), rate: 0.4 },
      Threshold { above: :flat(200), rate: 0.2 },
    ],
  }
}

test "a tax's thresholds follow the household, and its highest rate needn't be its last" {
  expect rule_for(income_tax(), Household {}) == Rule {
    amount: 0,
    bands: [Band { start: 100, end: 200, rate: 0.4 }, Band { start: 200, end: none, rate: 0.2 }],
    kind: :tax(4000),
  }
}

test "the later of two equal thresholds wins" {
  expect rule_for(income_tax(), Household { adults: 2 }).payment(300) == -20
}

test "its thresholds have to be in order and within the limit" {
  expect rule_for(income_tax(), Household { adults: 3 }) fails :thresholds_out_of_order("income")

  var high = income_tax()
  high.thresholds[0].above = :per_person(PerPerson { adult: 10_000_001 })
  expect rule_for(high, Household { adults: 100 }) fails :figure_too_large("income")
}

test "a tax with no thresholds charges nothing" {
  expect rule_for(Tax { name: "none" }, Household {}).payment(1_000_000_000) == 0
}
