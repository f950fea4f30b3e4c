test "a whole number comes back from a float, up to the largest that's allowed" {
  n = each(0, 1, 100_000_000_000, two_52 - 1)
  expect to_whole(to_float(n)) == n
}
