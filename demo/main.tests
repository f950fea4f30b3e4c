import system { FakeLog, FakeStdout }

test "the demo tells of three cliffs and two stretches of steep withdrawal" {
  var stdout = FakeStdout.new()
  code = with Console = edit stdout, Log = FakeLog.new() { main() }
  expect code == 0

  text = stdout.out.utf8_lossy()
  expect text.contains("      $0  $31,550.00\n")
  expect text.lines().filter(line => line.contains("costs you")) == [
    "From $16,000 to $18,200, every extra dollar costs you, $594.00 in all.",
    "Earning over $18,200 costs you $650.27.",
    "From $18,201 to $21,800, every extra dollar costs you, $971.73 in all.",
    "Earning over $29,100 costs you $1,519.00.",
    "Earning over $42,000 costs you $7,799.00.",
  ]

  expect text.ends_with("You're back to where you were at $49,800.\n")
}
