import ./rule { Band }

test "each withdrawal ends where the next begins, so they have to rise" {
  program = Program {
    name: "aid",
    amount: :flat(700),
    income_limit: :by_size([900, 1200]),
    withdrawals: [
      Withdrawal { above: :by_children([150, 256, 300]), rate: 0.5 },
      Withdrawal { above: :flat(256), rate: 0.6 },
    ],
  }

  expect rule_for(program, Household {}) == Rule {
    amount: 700,
    limit: 900,
    bands: [Band { start: 150, end: 256, rate: 0.5 }, Band { start: 256, end: none, rate: 0.6 }],
  }

  expect rule_for(program, Household { children: 1 }).payment(257) == 699.4
  expect rule_for(program, Household { children: 2 }) fails :withdrawals_out_of_order("aid")
}
