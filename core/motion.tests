test "an income that doesn't wobble stays to the last cent of its piece, going either way" {
  piece = Piece { from: 1000, to: 2000 }
  expect Motion.even(100).length_inside(piece, each(1401, 1500), 99) == 6
  expect Motion.even(-100).length_inside(piece, each(1500, 1599), 99) == 6
  expect Motion.even(0).length_inside(piece, each(1000, 2000), 99) == 99
}

test "an income that wobbles keeps that far from both ends" {
  piece = Piece { from: 1000, to: 2000 }
  motion = Motion { slope: fine, wobble: 3 * fine }
  expect motion.length_inside(piece, 1990, 99) == 8
  expect motion.length_inside(piece, 1001, 99) == 1
}

test "an amount stays below a gap until its slope and wobble could close it" {
  expect Motion.even(100).length_below(each(401, 500), 99) == 5
  expect Motion.even(each(0, -100)).length_below(1, 99) == 99
  expect Motion.even(-100).length_below(each(0, -1), 99) == 0

  wobbly = Motion { slope: fine, wobble: 3 * fine }
  expect wobbly.length_below(10, 99) == 7 and wobbly.length_below(3, 99) == 0
}

test "an amount stays at least a gap higher only if its slope and wobble can't take it under" {
  expect Motion.even(each(0, 100)).stays_at_least(0, 99)
  expect not Motion.even(100).stays_at_least(1, 99)
  expect Motion.even(-100).stays_at_least(-500, 6) and not Motion.even(-100).stays_at_least(-499, 6)

  wobbly = Motion { slope: fine, wobble: 3 * fine }
  expect wobbly.stays_at_least(-3, 99) and not wobbly.stays_at_least(-2, 99)
}
