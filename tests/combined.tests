// Cases in which several rules meet, or several refusals could apply.
import cliffs { Change, Charge, Household, Payment, Program, Scheme, Tax, Threshold }
import ./helpers { drops_of, limited, one_rate_tax, outlines, rate_above, withdrawn }

test "equal causes are listed by name, whether they're programs or taxes" {
  taxes = [one_rate_tax("z", 0.4, above: 0), one_rate_tax("a", 0.4, above: 0)]
  drops = drops_of(Scheme.new([withdrawn("m", 100, 0.4, above: 100)], taxes), 100, 101)
  expect outlines(drops) == [(100, 0.2, 600, 600)] and not drops[0].is_sudden()
  expect drops[0].causes.map(cause => (cause.program, cause.size()))
    == [("a", 0.4), ("m", 0.4), ("z", 0.4)]
}

test "a lost minimum is offset by a program and a tax that counted it" {
  food = Program {
    ..withdrawn("food", 3000, 0.3, above: 10_000),
    minimum: :flat(276),
    income_limit: :flat(25_000),
  }

  rent = withdrawn("rent", 4000, 0.5, above: 20_000, counts: ["food"])
  tax = one_rate_tax("tax", 0.1, above: 0, counts: ["food"])
  drops = drops_of(Scheme.new([food, rent], [tax]), 0, 30_000)
  expect outlines(drops) == [(25_000, 110, 25_276, 25_276)]
  expect drops[0].causes
    == [Change { program: "food", before: 276, after: 0, reason: :income_limit }]
  expect drops[0].offsets == [
    Change { program: "rent", before: 1362, after: 1499.5, reason: :withdrawal },
    Change { program: "tax", before: 2527.6, after: 2500.1, reason: :tax },
  ]
}

test "a minimum may stop, start again when what it counts ends, and stop for good" {
  food = Program {
    ..withdrawn("food", 300, 1, above: 0, counts: ["cash"]),
    minimum: :flat(40),
    income_limit: :flat(1200),
  }

  drops = drops_of(Scheme.new([limited("cash", 1000, 500), food]), 0, 2000)
  expect outlines(drops) == [(200, 39, 240, 1240), (500, 959, 1500, 1500), (1200, 39, 1240, 1240)]
  expect drops.all(drop => drop.is_sudden())
  expect drops[1].offsets
    == [Change { program: "food", before: 0, after: 40, reason: :income_limit }]
}

test "a limit of zero is met for as long as a deducted tax is at least the earnings" {
  pension = Program { name: "pension", amount: :flat(10_000) }
  aid = Program { ..withdrawn("aid", 500, 0.5, above: 0), income_limit: :flat(0), deducts: ["tax"] }
  scheme = Scheme.new([pension, aid], [one_rate_tax("tax", 0.2, above: 0, counts: ["pension"])])
  found = cliffs.assess(scheme, Household {}, 0)
  expect found.charges == [Charge { tax: "tax", amount: 2000 }] and found.take_home == 8500
  expect found.payments[1] == Payment { program: "aid", amount: 500 }
  expect outlines(drops_of(scheme, 0, 5000)) == [(2500, 499.2, 3125, 3125)]
}

test "a rate that an equal threshold overrides counts toward the 90%, but isn't charged" {
  x = Tax { name: "x", thresholds: [rate_above(0.6, 100), rate_above(0.1, 100)] }
  expect Scheme.new([], [x, one_rate_tax("y", 0.31, above: 0)]) fails :tax_rates_too_high([
    "x", "y",
  ])

  found = cliffs.assess(Scheme.new([], [x, one_rate_tax("y", 0.3, above: 0)]), Household {}, 1000)
  expect found.charges == [Charge { tax: "x", amount: 90 }, Charge { tax: "y", amount: 300 }]
  expect found.take_home == 610
}

test "of a program and a tax that are both out of order, the one that's worked out first is named" {
  falling: List<Threshold> = [rate_above(0.1, 200), rate_above(0.2, 100)]
  aid = Program { name: "aid", amount: :flat(1000), withdrawals: falling }
  tax = Tax { name: "tax", thresholds: falling }

  tax_first = Scheme.new([Program { ..aid, deducts: ["tax"] }], [tax])
  expect cliffs.assess(tax_first, Household {}, 0) fails :thresholds_out_of_order("tax")
  expect drops_of(tax_first, 0, 1) fails :thresholds_out_of_order("tax")

  aid_first = Scheme.new([aid], [Tax { ..tax, counts: ["aid"] }])
  expect cliffs.assess(aid_first, Household {}, 0) fails :withdrawals_out_of_order("aid")
  expect drops_of(aid_first, 0, 1) fails :withdrawals_out_of_order("aid")
}

test "bad earnings are refused before a backwards range, and that before an empty household" {
  (scheme, nobody) = (Scheme.new([]), Household { adults: 0 })
  expect cliffs.assess(scheme, nobody, -1) fails :out_of_range(-1)
  expect cliffs.survey(scheme, nobody, 5, -1) fails :out_of_range(-1)
  expect cliffs.survey(scheme, nobody, 5, 4) fails :backwards
  expect cliffs.survey(scheme, nobody, 0, 1) fails :nobody
}
