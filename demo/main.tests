import system { FakeLog, FakeStdout }

test "the demo tells of three cliffs and two stretches of steep withdrawal" {
  var stdout = FakeStdout.new()
  code = with Console = edit stdout, Log = FakeLog.new() { main() }
  expect code == 0

  text = stdout.out.utf8_lossy()
  expect text.contains("      $0  $31,550.00\n")
  expect text.lines().filter(line => line.contains("costs you")) == [
    "From $16,000 to $18,200, every extra dollar costs you, $814.00 in all.",
    "Earning over $18,200 costs you $650.37.",
    "From $18,201 to $21,800, every extra dollar costs you, $1,331.63 in all.",
    "Earning over $29,100 costs you $1,519.10.",
    "Earning over $42,000 costs you $7,799.10.",
  ]

  expect text.lines().filter(line => line.contains(" back ")) == [
    "  You're back to where you were at $31,576.",
    "  You're back to where you were at $28,940.",
    "  You fall below that again later, and are back for good at $30,672.",
    "  You're back to where you were at $27,954.",
    "  You fall below that again later, and are back for good at $29,949.",
    "  You're back to where you were at $30,789.",
    "  You're back to where you were at $51,375.",
  ]

  expect text.contains(" $80,000  $69,700.00\n")
  expect text.contains(
    "Cash support, Food support.\n  Income tax also takes more of each dollar.\n"
  )
  expect text.ends_with(
    "  Income tax takes $0.10 more.\n  You're back to where you were at $51,375.\n"
  )
}

test "with no tax, a later cliff puts off the lasting recoveries of the highest drops before it" {
  survey =
    cliffs.survey(Scheme.new(programs.all()), Household { adults: 1, children: 2 }, 0, 80_000)
  drops = survey.drops.filter(drop => drop.earnings is 16_000 | 18_200 | 18_201 | 42_000)
  expect drops.map(drop => (drop.recovers_at, drop.lasting_recovery))
    == [(28_308, 30_018), (27_527, 29_424), (26_671, 26_671), (49_800, 49_800)]
}
