// The limits on the size of a household and of a scheme.
import cliffs { Amount, Figure, Household, Money, PerPerson, Program, Scheme, Tax, Withdrawal }
import ./helpers { drops_of, one_rate_tax, outlines }

fn per_child(child: Amount, base: Amount = 0) -> Figure { :per_person(PerPerson { base, child }) }

// The income that housing counts hovers at its threshold for as long as topup lasts, so a search
// can't skip any of that.
fn hovering_scheme() -> Scheme {
  Scheme.new([
    Program { name: "grant", amount: :flat(50), income_limit: :flat(20_000) },
    Program {
      name: "child",
      amount: per_child(300),
      withdrawals: List.filled_by(1000, n => Withdrawal {
        above: :flat(Money(50 * n)),
        rate: 0.125,
      }),
    },
    Program {
      name: "topup",
      amount: per_child(1000, base: 5000),
      withdrawals: [Withdrawal { above: :flat(0), rate: 1 }],
      counts: ["child"],
    },
    Program {
      name: "housing",
      amount: :flat(6000),
      withdrawals: [Withdrawal { above: per_child(1000, base: 5000), rate: 0.65 }],
      counts: ["child", "topup"],
    },
  ])
}

test "a visitor who enters 760,000 children can't tie up a survey" {
  visitor = Household { children: 760_000 }
  expect cliffs.survey(hovering_scheme(), visitor, 0, 60_000) fails :too_many_people
}

test "with 99 children, that survey is answered" {
  drops = cliffs.survey(hovering_scheme(), Household { children: 99 }, 0, 60_000).drops
  expect outlines(drops) == [(20_000, 50, 85_078, 85_078)]
}

test "a visitor can't tie up a survey by withdrawals that are too steep for a stretch" {
  cliff = Program { name: "cliff", amount: :flat(50), income_limit: :flat(50_000) }
  cash = Program {
    name: "cash",
    amount: per_child(1000),
    withdrawals: [Withdrawal { above: :flat(0), rate: 1 }],
  }

  steep = List.filled_by(98, n => Program {
    name: "p{n}",
    amount: :flat(1000),
    withdrawals: [Withdrawal { above: per_child(1000), rate: 20 }],
    counts: ["cash"],
  })

  scheme = Scheme.new([cliff, cash] + steep)
  expect cliffs.survey(scheme, Household { children: 990_000 }, 0, 60_000) fails :too_many_people

  drops = cliffs.survey(scheme, Household { children: 99 }, 0, 60_000).drops
  expect drops.map(drop => (drop.earnings, drop.recovers_at)) == [(50_000, 197_050)]
}

fn per_person_scheme() -> Scheme {
  Scheme.new([Program { name: "a", amount: :per_person(PerPerson { adult: 100, child: 10 }) }])
}

test "a household may have 100 people, whoever they are" {
  (adults, children, paid): (Size, Size, Money) =
    each((1, 99, 1090), (100, 0, 10_000), (0, 100, 1000))
  household = Household { adults, children }
  expect cliffs.assess(per_person_scheme(), household, 0).take_home == paid
  expect cliffs.survey(per_person_scheme(), household, 0, 0).take_home == [paid]
}

test "a larger one is refused, whatever the scheme" {
  (adults, children): (Size, Size) = each((2, 99), (101, 0), (0, 101), (1 << 56, 1 << 56))
  household = Household { adults, children }
  scheme = each(per_person_scheme(), Scheme.new([]))
  expect cliffs.assess(scheme, household, 0) fails :too_many_people
  expect cliffs.survey(scheme, household, 0, 1) fails :too_many_people
}

test "too many people comes before any other refusal" {
  scheme = Scheme.new([Program { name: "b", amount: per_child(20_000_000) }])
  expect cliffs.assess(scheme, Household { children: 50 }, 0).take_home == 1_000_000_000
  expect cliffs.assess(scheme, Household { children: 51 }, 0) fails :figure_too_large("b")
  expect cliffs.assess(scheme, Household { children: 100 }, each(0, -1)) fails :too_many_people
  expect cliffs.survey(
    scheme,
    Household { children: 100 },
    5,
    each(5, 4, -1),
  ) fails :too_many_people
}

test "a household within the limit may still lose nearly a billion" {
  scheme =
    Scheme.new([Program { name: "c", amount: per_child(10_000_000), income_limit: :flat(500) }])
  drops = cliffs.survey(scheme, Household { children: 99 }, 0, 1000).drops
  expect outlines(drops) == [(500, 989_999_999, 990_000_500, 990_000_500)]
}

// The first ends above 0. The rest each pay 1, and count the one before, unless that's the first.
fn chain(size: Size) -> List<Program> {
  List.filled_by(size, n => match n {
    0 => Program { name: "big", amount: :flat(5_000_000), income_limit: :flat(0) }
    1 => Program { name: "p1", amount: :flat(1) }
    else => Program { name: "p{n}", amount: :flat(1), counts: ["p{n - 1}"] }
  })
}

fn first_drops(programs: [Program], taxes: [Tax] = []) -> List<(Int, Money, Int, Int)> {
  outlines(drops_of(Scheme.new(programs, taxes), 0, 1))
}

test "a scheme of 10,001 programs can't tie up a survey" {
  expect first_drops(chain(10_001)) fails :too_many_programs
}

test "a scheme may have 10,000 programs, listed in either order" {
  programs = each(chain(10_000), chain(10_000).reversed())
  expect first_drops(programs) == [(0, 4_999_999, 5_000_000, 5_000_000)]
}

test "taxes count toward the 10,000" {
  expect Scheme.new(chain(10_000), [one_rate_tax("tax", 0.1, above: 0)]) fails :too_many_programs
  expect first_drops(chain(9999), [one_rate_tax("tax", 0.1, above: 0)])
    == [(0, 4_999_999.1, 5_555_556, 5_555_556)]

  taxes = List.filled_by(10_001, n => Tax { name: "t{n}" })
  expect Scheme.new([], taxes) fails :too_many_programs
  expect first_drops([], taxes[1..]) == []
}

test "too many programs comes before any other refusal" {
  repeated = Program { name: "big", amount: :flat(1) }
  circular = Program { name: "extra", amount: :flat(1), counts: ["extra"] }
  expect Scheme.new(chain(10_000) + [each(repeated, circular)]) fails :too_many_programs
  expect Scheme.new(chain(10_000), [one_rate_tax("tax", 0.95, above: 0)]) fails :too_many_programs
}
