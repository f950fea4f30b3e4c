import cliffs { Amount, Change, Household, Money, PerPerson, Program, Scheme }
import ./helpers { drops_of, one_rate_tax, withdrawn }

fn food() -> Program {
  Program {
    ..withdrawn("food", 3000, 0.3, above: 10_000),
    minimum: :flat(276),
    income_limit: :flat(25_000),
  }
}

fn lost_food() -> Change {
  Change { program: "food", before: 276, after: 0, reason: :income_limit }
}

fn paid_by(program: Program, earnings: Int, household: Household = Household {}) -> Amount {
  cliffs.assess(Scheme.new([program]), household, earnings).payments[0].amount
}

test "a minimum is paid up to the limit" {
  expect paid_by(food(), 10_000) == 3000 and paid_by(food(), 19_079) == 276.3
  expect paid_by(food(), each(19_080, 19_081, 25_000)) == 276
  expect paid_by(food(), 25_001) == 0
}

test "losing a minimum at the limit is a sudden drop" {
  [drop] = drops_of(Scheme.new([food()]), 0, 30_000) else panic("there's one drop")
  expect drop.earnings == 25_000 and drop.loss == 275 and drop.is_sudden()
  expect drop.causes == [lost_food()] and drop.offsets.is_empty()
  expect drop.recovers_at == 25_276 and drop.lasting_recovery == 25_276
  expect drops_of(Scheme.new([Program { ..food(), minimum: none }]), 0, 30_000).is_empty()
}

test "with no limit, a minimum goes on at every higher income" {
  endless = Program { ..food(), income_limit: none }
  expect paid_by(endless, 1_000_000_000) == 276
  expect drops_of(Scheme.new([endless]), 0, 30_000).is_empty()

  top = cliffs.survey(Scheme.new([endless]), Household {}, 999_999_000, 1_000_000_000)
  expect top.take_home == List.filled_by(1001, n => Money(999_999_000 + n + 276))
}

test "a minimum may depend on the household" {
  by_size = Program { ..food(), minimum: :by_size([276, 276, 0]) }
  expect paid_by(by_size, 22_000, Household { adults: 2 }) == 276
  expect paid_by(by_size, 22_000, Household { adults: 2, children: 1 }) == 0
}

test "a payment falls to its minimum by withdrawal" {
  aid = Program { ..withdrawn("aid", 1000, 1.5, above: 2000), minimum: :flat(100.25) }
  drops = drops_of(Scheme.new([aid]), 0, 5000)
  expect drops.map(drop => drop.earnings) == List.filled_by(600, n => 2000 + n)
  expect not drops.any(drop => drop.is_sudden())
  expect drops[..599].all(drop => drop.loss == 0.5) and drops[599].loss == 0.25
  expect drops[599].causes
    == [Change { program: "aid", before: 101.5, after: 100.25, reason: :withdrawal }]
  expect drops[0].recovers_at == 2900 and drops[0].lasting_recovery == 2900
}

test "a program or a tax counts the minimum that's paid" {
  heating = Program {
    name: "heating",
    amount: :flat(500),
    income_limit: :flat(22_000),
    counts: ["food"],
  }

  [drop] = drops_of(Scheme.new([food(), heating]), 0, 24_000) else panic("there's one drop")
  expect drop.earnings == 21_724 and drop.loss == 499
  expect drop.causes.map(cause => cause.program) == ["heating"]
  expect drop.recovers_at == 22_224 and drop.lasting_recovery == 22_224

  taxed = Scheme.new([food()], [one_rate_tax("tax", 0.1, above: 0, counts: ["food"])])
  expect cliffs.assess(taxed, Household {}, 20_000).charges[0].amount == 2027.6
}

test "a minimum lasts until the income after tax is over the limit" {
  scheme =
    Scheme.new([Program { ..food(), deducts: ["tax"] }], [one_rate_tax("tax", 0.2, above: 10_000)])
  [drop] = drops_of(scheme, 0, 30_000) else panic("there's one drop")
  expect drop.earnings == 28_750 and drop.loss == 275.2
  expect drop.causes
    == [lost_food(), Change { program: "tax", before: 3750, after: 3750.2, reason: :tax }]
  expect drop.recovers_at == 29_095 and drop.lasting_recovery == 29_095
}

test "a minimum past the range brings the lasting recovery closer" {
  a = Program { name: "a", amount: :flat(50), income_limit: :flat(500) }
  b = Program { ..withdrawn("b", 2000, 2, above: 600), minimum: :flat(1500) }
  [drop] = drops_of(Scheme.new([a, b]), 0, 510) else panic("there's one drop")
  expect drop.earnings == 500 and drop.loss == 49
  expect drop.recovers_at == 550 and drop.lasting_recovery == 1050

  without = drops_of(Scheme.new([a, Program { ..b, minimum: none }]), 0, 510)
  expect without.map(each => each.lasting_recovery) == [2550]
}

test "a minimum that's above the full amount pays the full amount, and loses just that" {
  by_children = Program { ..food(), amount: :by_children([0, 200]) }
  parent = Household { children: 1 }
  for earnings in [0, 20_000, 25_000] {
    expect paid_by(by_children, earnings) == 0 and paid_by(by_children, earnings, parent) == 200
  }

  drops = cliffs.survey(Scheme.new([by_children]), parent, 0, 30_000).drops
  expect drops.map(drop => drop.causes) == [[Change { ..lost_food(), before: 200 }]]
}

test "a minimum is held to the largest figure" {
  large = Program { ..food(), minimum: :per_person(PerPerson { base: 999_950_000, child: 1000 }) }
  expect paid_by(large, 20_000, Household { children: 50 }) == 3000
  expect paid_by(large, 20_000, Household { children: 51 }) fails :figure_too_large("food")
}
