import cliffs { Change, Household, Program, Scheme, Tax }
import ./helpers { drops_of, limited, one_rate_tax, withdrawn }

fn lost_aid() -> Change {
  Change { program: "aid", before: 1000, after: 0, reason: :income_limit }
}

test "a tax that charges more is a cause, and puts off the recovery" {
  scheme = Scheme.new([limited("aid", 1000, 20_000)], [one_rate_tax("tax", 0.2, above: 10_000)])
  [drop] = drops_of(scheme, 0, 30_000) else panic("there's one drop")
  expect drop.earnings == 20_000 and drop.loss == 999.2 and drop.is_sudden()
  expect drop.causes
    == [lost_aid(), Change { program: "tax", before: 2000, after: 2000.2, reason: :tax }]
  expect drop.offsets.is_empty()
  expect drop.recovers_at == 21_250 and drop.lasting_recovery == 21_250
}

test "a tax on a benefit that stops is an offset" {
  scheme = Scheme.new(
    [limited("aid", 1000, 20_000)],
    [one_rate_tax("tax", 0.2, above: 10_000, counts: ["aid"])],
  )
  [drop] = drops_of(scheme, 0, 30_000) else panic("there's one drop")
  expect drop.earnings == 20_000 and drop.loss == 799.2 and drop.is_sudden()
  expect drop.causes == [lost_aid()]
  expect drop.offsets == [Change { program: "tax", before: 2200, after: 2000.2, reason: :tax }]
  expect drop.recovers_at == 21_000 and drop.lasting_recovery == 21_000
  expect scheme.order() == ["aid", "tax"]
}

test "a limit on income after tax is passed later" {
  aid = Program { ..limited("aid", 1000, 20_000), deducts: ["tax"] }
  scheme = Scheme.new([aid], [one_rate_tax("tax", 0.2, above: 10_000)])
  [drop] = drops_of(scheme, 0, 30_000) else panic("there's one drop")
  expect drop.earnings == 22_500 and drop.loss == 999.2 and drop.is_sudden()
  expect drop.causes[0] == lost_aid()
  expect drop.recovers_at == 23_750 and drop.lasting_recovery == 23_750
  expect scheme.order() == ["tax", "aid"]
}

fn steep_aid() -> Program { withdrawn("aid", 1800, 0.9, above: 10_000) }

test "a withdrawal and a tax that add up to over 100% lower every step" {
  drops = drops_of(Scheme.new([steep_aid()], [one_rate_tax("tax", 0.2, above: 10_000)]), 0, 20_000)
  expect drops.map(drop => drop.earnings) == List.filled_by(2000, n => 10_000 + n)
  expect drops.all(drop => drop.loss == 0.1 and not drop.is_sudden())
  expect drops.all(drop => drop.causes.map(cause => cause.program) == ["aid", "tax"])
  expect drops[0].recovers_at == 12_250 and drops[0].lasting_recovery == 12_250
}

test "they lower none if the program deducts the tax" {
  scheme = Scheme.new(
    [Program { ..steep_aid(), deducts: ["tax"] }],
    [one_rate_tax("tax", 0.2, above: 10_000)],
  )
  expect drops_of(scheme, 0, 20_000).is_empty()
  expect cliffs.assess(scheme, Household {}, 11_000).payments[0].amount == 1080
}

test "a later cliff takes longer to make up after tax" {
  scheme = Scheme.new(
    [limited("a", 50, 500), limited("b", 2000, 600)],
    [one_rate_tax("tax", 0.5, above: 0)],
  )
  [drop] = drops_of(scheme, 0, 510) else panic("there's one drop")
  expect drop.earnings == 500 and drop.loss == 49.5
  expect drop.recovers_at == 600 and drop.lasting_recovery == 4600
}

test "the largest benefit is recovered under the highest tax, and a cent more is refused" {
  taxes = [one_rate_tax("tax", 0.9, above: 0)]
  [drop] = drops_of(Scheme.new([limited("aid", 50_000_000, 500)], taxes), 500, 501) else {
    panic("there's one drop")
  }

  expect drop.loss == 49_999_999.9
  expect drop.recovers_at == 500_000_500 and drop.lasting_recovery == 500_000_500

  larger = [limited("aid", 50_000_000.01, 500)]
  expect drops_of(Scheme.new(larger, taxes), 500, 501) fails :benefits_too_large_with_tax
  expect drops_of(Scheme.new(larger), 500, 501).size == 1
}

test "a charge may be more than any amount can" {
  taxes = [Tax { ..one_rate_tax("tax", 0.9, above: 0), counts_other_income: true }]
  scheme = Scheme.new([Program { ..limited("aid", 5, 199_999_999.9), deducts: ["tax"] }], taxes)
  richest = Household { other_income: 1_000_000_000 }
  expect cliffs.assess(scheme, richest, 1_000_000_000).charges[0].amount == 1_800_000_000

  [drop] = cliffs.survey(scheme, richest, 999_999_990, 1_000_000_000).drops else {
    panic("there's one drop")
  }

  expect drop.causes[1]
    == Change { program: "tax", before: 1_799_999_999.1, after: 1_800_000_000, reason: :tax }
  expect drop.recovers_at == 1_000_000_049 and drop.lasting_recovery == 1_000_000_049
}

test "taxes that all round up in the same step can make a drop by themselves" {
  taxes = List.filled_by(101, n => one_rate_tax("t{100 + n}", 0.005, above: 0))
  [drop] = drops_of(Scheme.new([], taxes), 0, 2) else panic("there's one drop")
  expect drop.earnings == 1 and drop.loss == 0.01 and not drop.is_sudden()
  expect drop.causes.map(cause => cause.program) == taxes.map(each => each.name)
  expect drop.recovers_at == 3 and drop.lasting_recovery == 3
}
