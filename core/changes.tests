import ./money { Rate }
import ./plan { Entry }
import ./rule { Band }
import ./samples { taxed }

fn entry(name: Str, counts: List<Size>, rule: Rule) -> Entry { Entry { name, counts, rule } }

fn withdrawn_at(rate: Rate) -> Rule {
  Rule { amount: 900, bands: [Band { start: 0, end: none, rate }] }
}

// Losing cash raises food, which counts it, and that puts heating, which counts food, over its
// limit.
test "a cliff is followed through the programs that count each other" {
  plan = Plan.new(0, [
    entry("cash", [], Rule { amount: 400, limit: 200 }),
    entry("food", [0], withdrawn_at(0.5)),
    entry("heating", [1], Rule { amount: 450, limit: 950 }),
    entry("school", [], Rule { amount: 70 }),
  ])

  expect changes_after(plan, 200) == Changes {
    falls: [
      Change { program: "heating", before: 450, after: 0, reason: :income_limit },
      Change { program: "cash", before: 400, after: 0, reason: :income_limit },
    ],
    rises: [Change { program: "food", before: 600, after: 799.5, reason: :withdrawal }],
  }
}

test "equal changes are listed by name" {
  entries = [entry("b", [], withdrawn_at(0.6)), entry("a", [], withdrawn_at(0.6))]
  falls = changes_after(Plan.new(0, entries), 0).falls
  expect falls.map(fall => fall.program) == ["a", "b"]
}

test "a tax that charges more is a fall and one that charges less is a rise, with its charges" {
  plan = Plan.new(0, [
    entry("cash", [], Rule { amount: 400, limit: 200 }),
    Entry { ..taxed(0.2, [0]), name: "income" },
    Entry { ..taxed(0.1), name: "payroll" },
  ])

  expect changes_after(plan, 200) == Changes {
    falls: [
      Change { program: "cash", before: 400, after: 0, reason: :income_limit },
      Change { program: "payroll", before: 20, after: 20.1, reason: :tax },
    ],
    rises: [Change { program: "income", before: 120, after: 40.2, reason: :tax }],
  }
}
