fn paid_to(figure: Figure, adults: Size, children: Size) -> Amount {
  rule_for(Program { name: "aid", amount: figure }, Household { adults, children }).amount
}

test "a figure follows the household" {
  expect paid_to(:flat(12.34), 2, 3) == 12.34
  expect paid_to(:per_person(PerPerson { base: 100, adult: 10, child: 0.01 }), 2, 3) == 120.03
  expect paid_to(:by_size([10, 20, 30]), 1, 0) == 10
  expect paid_to(:by_size([10, 20, 30]), 1, 1) == 20
  expect paid_to(:by_children([0, 20, 30]), 2, 0) == 0
  expect paid_to(:by_children([0, 20, 30]), 2, 1) == 20
}

test "a table's last figure stands for larger households" {
  expect paid_to(each(:by_size([10, 20, 30]), :by_children([0, 20, 30])), 1, each(2, 3, 40)) == 30
}

test "a figure that grows past the largest amount is refused" {
  figure = Figure.per_person(PerPerson { base: 999_950_000, child: 1000 })
  expect paid_to(figure, 1, 50) == 1_000_000_000
  expect paid_to(figure, 1, each(51, 1 << 50)) fails :figure_too_large("aid")
}

test "each withdrawal ends where the next begins, so they have to rise" {
  program = Program {
    name: "aid",
    amount: :flat(700),
    income_limit: :by_size([900, 1200]),
    withdrawals: [
      Withdrawal { above: :by_children([150, 256, 300]), rate: 0.5 },
      Withdrawal { above: :flat(256), rate: 0.6 },
    ],
  }

  expect rule_for(program, Household {}) == Rule {
    amount: 700,
    limit: 900,
    bands: [Band { start: 150, end: 256, rate: 0.5 }, Band { start: 256, end: none, rate: 0.6 }],
  }

  expect rule_for(program, Household { children: 1 }).payment(257) == 699.4
  expect rule_for(program, Household { children: 2 }) fails :withdrawals_out_of_order("aid")
}
