import ./money { Rate }
import ./samples

test "a piece ends at each threshold, at the limit, and where nothing is left" {
  bands = [Band { start: 100, end: 200, rate: 0.5 }, Band { start: 200, end: none, rate: 0.3 }]
  rule = Rule { amount: 80, bands }
  expect piece_at(rule, 0) == Piece { from: -endless, to: 10_000, left: 80_009_999 }
  expect piece_at(rule, 15_000) == Piece { from: 10_000, to: 20_000, rate: 5000, left: 80_009_999 }
  expect piece_at(rule, 30_000) == Piece { from: 20_000, to: 30_000, rate: 3000, left: 30_009_999 }
  expect piece_at(rule, 30_001) == Piece { from: 30_001, to: endless }

  limited = Rule { ..rule, limit: 150 }
  expect piece_at(limited, 15_000).to == 15_000
  expect piece_at(limited, 15_001) == Piece { from: 15_001, to: endless }
}

test "a minimum is one piece, past any later thresholds and up to the limit" {
  bands = [Band { start: 100, end: 200, rate: 0.5 }, Band { start: 200, end: none, rate: 0.3 }]
  rule = Rule { amount: 80, minimum: 60, bands }
  expect piece_at(rule, 14_000) == Piece { from: 10_000, to: 14_000, rate: 5000, left: 80_009_999 }
  expect piece_at(rule, 14_001) == Piece { from: 14_001, to: endless, left: 60_000_000 }

  limited = Rule { ..rule, limit: 900 }
  expect piece_at(limited, 14_001) == Piece { from: 14_001, to: 90_000, left: 60_000_000 }
  expect piece_at(limited, 90_001) == Piece { from: 90_001, to: endless }
}

test "the steepest rate leaves a piece of one income" {
  band = Band { start: 7, end: none, rate: Rate.units(Int.max_value()) }
  rule = Rule { amount: 1_000_000_000, bands: [band] }
  expect piece_at(rule, 700).to == 700
  expect piece_at(rule, each(701, 500_000_000_000)) == Piece { from: 701, to: endless }
}

test "a piece pays what its rule does, from one end to the other" (_run: u8) {
  earnings = samples.any_up_to(1_000_000_000)
  plan = samples.any_plan_around(earnings, 1, each(false, true))
  rule = plan.entries[0].rule
  piece = piece_at(rule, plan.base_income(plan.entries[0], earnings).units)
  (from, to) = (max(piece.from, 0), min(piece.to, 500_000_000_000))
  for income in [from, from + samples.any_up_to(to - from), to] {
    expect piece.left_at(income).floor_div(rate_scale) == rule.payment(Money.units(income)).units
  }
}

test "a tax's piece goes below zero, and never runs out" {
  rule = Rule { amount: 0, bands: [Band { start: 100, end: none, rate: 0.5 }], kind: :tax(5000) }
  expect piece_at(rule, 0) == Piece { from: -endless, to: 10_000, left: 9999 }
  piece = piece_at(rule, 10_000)
  expect piece == Piece { from: 10_000, to: max_taxed_income, rate: 5000, left: 9999 }
  expect [10_001, 10_002].map(income => piece.left_at(income).floor_div(rate_scale)) == [0, -1]
}
