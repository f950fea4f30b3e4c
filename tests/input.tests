import cliffs { Amount, Household, Money, Rate, Table }

// This is the example in README.md.
fn household_of(adults: Int, children: Int, other_income: Money) -> Household? {
  Household {
    adults: try Size.of(adults),
    children: try Size.of(children),
    other_income: try Amount.of(other_income),
  }
}

test "what a visitor enters can be refused without a panic" {
  expect household_of(1, 2, 0.5) == Household { adults: 1, children: 2, other_income: 0.5 }
  expect household_of(-1, 2, 0) is none and household_of(1, -1, 0) is none
  expect household_of(1, 2, each(-0.01, 1_000_000_000.01)) is none
}

test "so can an agency's rate or table" {
  expect Rate.of(-0.0001) is none and Rate.of(0) is not none
  expect Table.of([]) is none and Table.of([0]) is not none
}
