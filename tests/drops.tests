import cliffs { Amount, Change, Household, Money, Program, Rate, Scheme, Withdrawal }
import ./helpers { drops_of, limited, withdrawn }

test "an income limit makes a sudden drop" {
  [drop] = drops_of(Scheme.new([limited("care", 300, 500)]), 0, 1000) else panic("there's one drop")
  expect drop.earnings == 500 and drop.loss == 299 and drop.is_sudden()
  expect drop.causes == [Change { program: "care", before: 300, after: 0, reason: :income_limit }]
  expect drop.offsets.is_empty()
}

test "a loss that the raise covers isn't a drop, and a cent more is" {
  expect drops_of(Scheme.new([limited("care", 1, 500)]), 0, 1000).is_empty()
  expect drops_of(Scheme.new([withdrawn("cash", 300, 1, above: 100)]), 0, 1000).is_empty()
  expect drops_of(Scheme.new([limited("care", 1.01, 500)]), 0, 1000).map(drop => drop.loss)
    == [0.01]
}

test "a step counts only if both of its ends are in the range" {
  programs = [limited("care", 300, 500)]
  expect drops_of(Scheme.new(programs), 500, 501).size == 1
  expect drops_of(Scheme.new(programs), 0, 500).is_empty()
    and drops_of(Scheme.new(programs), 501, 600).is_empty()
}

test "withdrawals that add up to over 100% lower every step, but not suddenly" {
  scheme = Scheme.new([
    withdrawn("rent", 65, 0.65, above: 100),
    withdrawn("cash", 550, 0.55, above: 100),
    limited("care", 9, 150),
  ])
  survey = cliffs.survey(scheme, Household {}, 0, 1000)
  expect survey.drops.map(drop => drop.earnings) == List.filled_by(100, n => 100 + n)
  expect survey.drops[0].loss == 0.2
  expect survey.drops[0].causes.map(cause => cause.program) == ["rent", "cash"]
  expect survey.sudden_drops().map(drop => drop.earnings) == [150]
}

test "rounding can make a drop where the withdrawals add up to under 100%" {
  programs = ["cash", "food", "rent"].map(name => withdrawn(name, 900, 0.333, above: 100))
  drops = drops_of(Scheme.new(programs), 100, 110)
  expect drops.map(drop => (drop.earnings, drop.loss)) == [(103, 0.02), (106, 0.02), (109, 0.02)]
}

test "a steep withdrawal is sudden if it takes much in one step" {
  scheme = Scheme.new([withdrawn("cash", 3000, 3000, above: 100)])
  [drop] = drops_of(scheme, 0, 1000) else panic("there's one drop")
  expect drop.loss == 2999 and drop.is_sudden()
}

test "a rate of 30 is 3,000%, and at 1,000% a whole benefit goes with no sudden drop" {
  (rate, steps, loss, is_sudden): (Rate, Size, Money, Bool) =
    each((30, 100, 29, true), (10, 300, 9, false))
  drops = drops_of(Scheme.new([withdrawn("cash", 3000, rate, above: 100)]), 0, 1000)
  expect drops.map(drop => (drop.loss, drop.is_sudden())) == List.filled(steps, (loss, is_sudden))
}

// It pays 5,000, and is withdrawn in just the step above 20,000.
fn tier(name: Str, rate: Rate) -> Program {
  withdrawals = [
    Withdrawal { above: :flat(20_000), rate },
    Withdrawal { above: :flat(20_001), rate: 0 },
  ]

  Program { name, amount: :flat(5000), withdrawals }
}

test "a benefit that steps down is among the sudden drops, and keeps its reason" {
  survey = cliffs.survey(Scheme.new([tier("tier", 3000)]), Household {}, 19_990, 20_010)
  [drop] = survey.drops else panic("there's one drop")
  expect survey.sudden_drops() == [drop]
  expect drop.earnings == 20_000 and drop.loss == 2999
  expect drop.recovers_at == 23_000 and drop.lasting_recovery == 23_000
  expect drop.causes == [Change { program: "tier", before: 5000, after: 2000, reason: :withdrawal }]
}

test "a loss of 10.00 is sudden, from one program or two, and a cent less isn't" {
  (programs, loss, is_sudden): (List<Program>, Money, Bool) = each(
    ([tier("a", 11)], 10, true),
    ([tier("a", 10.99)], 9.99, false),
    ([tier("a", 5.5), tier("b", 5.5)], 10, true),
  )

  [drop] = drops_of(Scheme.new(programs), 19_990, 20_010) else panic("there's one drop")
  expect drop.loss == loss and drop.is_sudden() == is_sudden
  expect drop.recovers_at == 20_011 and drop.lasting_recovery == 20_011
}

test "a large change isn't sudden if an offset leaves a small loss" {
  topup = withdrawn("topup", 30_000, 0.998, above: 100, counts: ["tier"])
  scheme = Scheme.new([tier("tier", 3000), topup])
  [drop] = drops_of(scheme, 20_000, 20_001) else panic("there's one drop")
  expect drop.causes[0].size() == 3000 and drop.loss == 5.99 and not drop.is_sudden()
}

test "a limit makes a drop of one cent sudden" {
  [drop] = drops_of(Scheme.new([limited("a", 1.01, 500)]), 490, 510) else panic("there's one drop")
  expect drop.earnings == 500 and drop.loss == 0.01 and drop.is_sudden()
  expect drop.recovers_at == 502 and drop.lasting_recovery == 502
}

test "a limit makes a drop sudden however little it stops, but not if the payment had run out" {
  steep = withdrawn("cash", 900, 2, above: 100)
  [small] = drops_of(Scheme.new([steep, limited("care", 0.01, 150)]), 150, 151)
    else panic("there's one drop")
  expect small.is_sudden()

  run_out = Program { ..withdrawn("care", 5, 0.5, above: 100), income_limit: :flat(150) }
  [gradual] = drops_of(Scheme.new([steep, run_out]), 150, 151) else panic("there's one drop")
  expect not gradual.is_sudden()
}

test "a drop is sudden even if the limit that was crossed started a payment" {
  // As cash is withdrawn, the income that topup counts falls under its limit.
  programs = [
    withdrawn("cash", 500, 2, above: 100),
    limited("topup", 100, 550, counts: ["cash"]),
    withdrawn("food", 300, 0.7, above: 100, counts: ["topup"]),
    withdrawn("rent", 300, 0.7, above: 100, counts: ["topup"]),
  ]

  [drop] = drops_of(Scheme.new(programs), 149, 150) else panic("there's one drop")
  expect drop.is_sudden() and drop.causes.all(cause => cause.reason == :withdrawal)
  expect drop.offsets == [Change { program: "topup", before: 0, after: 100, reason: :income_limit }]
}

test "a drop is recovered where the total first matches what it was" {
  expect drops_of(Scheme.new([limited("care", 300, 500)]), 0, 1000)[0].recovers_at == 800
  expect drops_of(Scheme.new([limited("care", 300.01, 500)]), 0, 1000)[0].recovers_at == 801
}

test "a recovery is the same wherever the range ends, even with another cliff on the way" {
  programs = [limited("care", 3000, 500), limited("food", 200, 600)]
  drops = drops_of(Scheme.new(programs), 0, each(501, 600, 601, 2675, 2676, 3699, 3700, 3701))
  expect drops[0].recovers_at == 3700
  expect drops[1..].all(drop => drop.recovers_at == 800)
}

test "a drop that's recovered stays so, even if a later cliff goes below it again" {
  drops = drops_of(Scheme.new([limited("care", 50, 500), limited("food", 200, 550)]), 0, 1000)
  expect drops.map(drop => drop.recovers_at) == [550, 750]
}

test "a recovery can be above the highest earnings that can be asked about" {
  drops = drops_of(Scheme.new([limited("care", 5000, 999_999_999)]), 999_999_990, 1_000_000_000)
  expect drops.map(drop => drop.recovers_at) == [1_000_004_999]
  expect drops.map(drop => drop.lasting_recovery) == [1_000_004_999]
}

fn recoveries_of(programs: [Program], lowest: Int, highest: Int) -> List<(Int, Int)> {
  drops_of(Scheme.new(programs), lowest, highest)
    .map(drop => (drop.recovers_at, drop.lasting_recovery))
}

test "a later cliff puts off the lasting recovery, wherever the range ends" {
  programs = [limited("a", 50, 500), limited("b", 2000, 550)]
  expect recoveries_of(programs, 0, each(501, 510, 549, 550)) == [(550, 2550)]
  expect recoveries_of(programs, 0, each(551, 600, 1525, 1526, 2548, 2549, 2550, 2551))
    == [(550, 2550), (2550, 2550)]
}

test "a later fall to just the old total doesn't count, and one to a cent under it does" {
  (limit, lasting): (Amount, Int) = each((649, 550), (648, 650))
  expect recoveries_of([limited("a", 50, 500), limited("b", 100, limit)], 0, 510)
    == [(550, lasting)]
  expect recoveries_of([limited("a", 50, 500), limited("b", 100.01, 649)], 0, 510) == [(550, 651)]
}

test "a later slide puts off the lasting recovery" {
  slide = Withdrawal { above: :flat(600), rate: 2 }
  programs = [
    limited("a", 50, 500),
    Program { name: "b", amount: :flat(1000), withdrawals: [slide] },
  ]
  expect recoveries_of(programs, 500, 501) == [(550, 1550)]
}

test "a later cent of rounding puts off the lasting recovery" {
  // Take-home is 1,100.00 at 100 and at every 100 more, and 1,100.01 between, until 1,100.
  programs = [
    withdrawn("third", 333.3, 0.3333, above: 100),
    withdrawn("rest", 666.7, 0.6667, above: 100),
  ]
  expect recoveries_of(programs, 199, 200) == [(201, 1101)]
}
