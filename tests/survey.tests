import cliffs { Household, Program, Scheme }

test "with no programs, take-home is the household's own income" {
  survey = cliffs.survey(Scheme.new([]), Household { other_income: 0.5 }, 10, 12)
  expect survey.lowest == 10
  expect survey.take_home == [10.5, 11.5, 12.5]
}

test "a range has to be in order and in bounds" {
  scheme = Scheme.new([])
  expect cliffs.survey(scheme, Household {}, 5, 5).take_home == [5]
  expect cliffs.survey(scheme, Household {}, 5, 4) fails :backwards
  expect cliffs.survey(scheme, Household {}, -1, 4) fails :out_of_range(-1)
  expect cliffs.survey(scheme, Household {}, 0, 1_000_000_001) fails :out_of_range(1_000_000_001)
}

test "the benefits can add up to the largest amount, and no more" {
  most = Program { name: "most", amount: :flat(999_999_999.99) }
  scheme = Scheme.new([most, Program { name: "rest", amount: :by_children([0.01, 0.02]) }])
  richest = Household { other_income: 1_000_000_000 }
  expect cliffs.survey(scheme, richest, 1_000_000_000, 1_000_000_000).take_home == [3_000_000_000]
  expect cliffs.survey(scheme, Household { children: 1 }, 0, 0) fails :benefits_too_large
}
