import cliffs { Amount, Household, PerPerson, Program, Scheme, Withdrawal }
import ./helpers { drops_of, limited, withdrawn }

// A search of every income on the way to the recovery would run past the limit on a test's steps.
test "a household whose benefits run to hundreds of millions doesn't tie up a survey" {
  care = Program {
    name: "Nursery",
    amount: :per_person(PerPerson { child: 9_000_000 }),
    income_limit: :flat(50_000),
  }

  others = List.filled_by(10, n => Program {
    name: "p{n}",
    amount: :per_person(PerPerson { child: 500_000 }),
    withdrawals: [Withdrawal { above: :flat(60_000), rate: 0.0125 }],
  })

  scheme = Scheme.new(others + [care])
  survey = cliffs.survey(scheme, Household { children: 60 }, 50_000, 50_001)
  expect survey.drops.map(drop => drop.recovers_at) == [617_191_429]
  expect survey.drops.map(drop => drop.lasting_recovery) == [617_191_429]
}

test "a far recovery is found even if it lasts for just one income" {
  // At 4,000,005 the earnings have just made up for care, and for the 1,333,200 that rent has lost.
  (limit, expected): (Amount, Int) = each((4_000_005, 4_000_005), (4_000_004.99, 4_749_968))
  scheme = Scheme.new([
    Program { name: "care", amount: :flat(2_666_800), income_limit: :flat(5) },
    Program { name: "food", amount: :flat(500_000), income_limit: :flat(limit) },
    Program {
      name: "rent",
      amount: :flat(9_000_000),
      withdrawals: [Withdrawal { above: :flat(5), rate: 0.3333 }],
    },
  ])

  expect drops_of(scheme, 5, 6).map(drop => drop.recovers_at) == [expected]
}

// Both recoveries of a loss of 50 above 500, beside these programs.
fn recoveries_beside(programs: [Program]) -> List<(Int, Int)> {
  scheme = Scheme.new([limited("a", 50, 500)] + programs)
  drops = drops_of(scheme, 500, 501)
  drops.map(drop => (drop.recovers_at, drop.lasting_recovery))
}

test "a cliff that's a billion away puts off the lasting recovery, if it goes below the old total" {
  expect recoveries_beside([limited("b", 999_999_950, 1_000_000_000)]) == [(550, 1_000_000_500)]
}

test "a far fall is found even if it lasts for just one income" {
  (limit, lasting): (Amount, Int) = each((300_000_548, 300_000_550), (300_000_549, 550))
  programs = [limited("b", 300_000_000, limit), limited("c", 600_000_000, 1_000_000_000)]
  expect recoveries_beside(programs) == [(550, lasting)]
}

test "take-home may stay at just the old total for 900 million incomes" {
  expect recoveries_beside([withdrawn("b", 900_000_000, 1, above: 550)]) == [(550, 550)]
}

test "so may rounding keep it within a cent of the old total, or just under" {
  (first, second) = (
    withdrawn("b", 299_970_000, 0.3333, above: 550),
    withdrawn("c", 600_030_000, 0.6667, above: 550),
  )
  expect recoveries_beside([first, second]) == [(550, 550)]
  expect recoveries_beside([first, second, limited("d", 0.01, 550)]) == [(550, 900_000_551)]
}

test "so may an income hover at a limit" {
  // Edge is paid at every 100 from 550, just where rounding gives the other two a cent less.
  (first, second) = (
    withdrawn("b", 299_970_000, 0.3333, above: 550),
    withdrawn("c", 600_030_000, 0.6667, above: 550),
  )
  edge = limited("edge", 0.01, 900_000_550, counts: ["b", "c"])
  expect recoveries_beside([first, second, edge]) == [(550, 550)]
}

test "a minimum that's lost a billion away puts off the lasting recovery, and one that's kept doesn't" {
  kept = Program { ..withdrawn("b", 999_999_950, 0.5, above: 550), minimum: :flat(999_999_000) }
  expect recoveries_beside([kept]) == [(550, 550)]

  lost = Program { ..kept, income_limit: :flat(999_999_000) }
  expect recoveries_beside([lost]) == [(550, 1_000_000_500)]
}

test "a far recovery allows for a minimum that's lost on the way" {
  food = Program { ..withdrawn("food", 3000, 0.3, above: 550), minimum: :flat(276) }
  (limit, back): (Amount, Int) = each((700_050_000, 700_050_000), (700_049_999, 700_050_276))
  care = limited("care", 700_000_000, 50_000)
  scheme = Scheme.new([care, Program { ..food, income_limit: :flat(limit) }])
  drops = drops_of(scheme, 50_000, 50_001)
  expect drops.map(drop => (drop.recovers_at, drop.lasting_recovery)) == [(back, 700_050_276)]
}
