fn paid_to(figure: Figure, adults: Size, children: Size) -> Amount {
  amount_for(figure, Household { adults, children }, "aid")
}

test "a figure follows the household" {
  expect paid_to(:flat(12.34), 2, 3) == 12.34
  expect paid_to(:per_person(PerPerson { base: 100, adult: 10, child: 0.01 }), 2, 3) == 120.03
  expect paid_to(:by_size([10, 20, 30]), 1, 0) == 10
  expect paid_to(:by_size([10, 20, 30]), 1, 1) == 20
  expect paid_to(:by_children([0, 20, 30]), 2, 0) == 0
  expect paid_to(:by_children([0, 20, 30]), 2, 1) == 20
}

test "a table's last figure stands for larger households" {
  expect paid_to(each(:by_size([10, 20, 30]), :by_children([0, 20, 30])), 1, each(2, 3, 40)) == 30
}

test "a figure that grows past the largest amount is refused" {
  figure = Figure.per_person(PerPerson { base: 999_950_000, child: 1000 })
  expect paid_to(figure, 1, 50) == 1_000_000_000
  expect paid_to(figure, 1, each(51, 1 << 50)) fails :figure_too_large("aid")
}
