import ./changes { changes_after }
import ./money { Rate }
import ./motion { longest }
import ./plan { Earnings, Entry }
import ./samples { stretch_at, taxed, withdrawn_from_zero }

// A slide explains any steps that it's given, whether or not the total falls in them.
fn expect_plain_changes(plan: Plan, earnings: Earnings, steps: [Size]) {
  stretch = stretch_at(plan, earnings, longest)
  var batch = Batch.new(plan, stretch)
  for row in steps.chunks(lanes) {
    batch.fill(stretch, row, 0)
    for k, step in row {
      found = batch.changes(k, proof_only(stretch), proof_only(step))
      expect found == changes_after(plan, earnings + step)
    }
  }
}

fn first_steps(count: Size) -> List<Size> { List.filled_by(count, n => Size(n)) }

// Their names are in the opposite order to their entries.
fn similar_programs(count: Size) -> Plan {
  entries = List.filled_by(count, n => Entry {
    ..withdrawn_from_zero(900, Rate.units(2000 + 37 * (n % 5))),
    name: "p{999 - n}",
  })

  Plan.new(0, entries)
}

test "a slide explains steps as the plain calculation does, at every scale" (size: u8, count: u8) {
  earnings = samples.any_up_to(1_000_000_000)
  plan = samples.any_plan_around(earnings, size % 8, each(false, true))
  incomes = stretch_at(plan, earnings, longest).size
  if incomes < 2 { return }
  steps = List.filled_by(count % 70, _ => Size(samples.any_up_to(incomes - 2)))
  expect_plain_changes(plan, earnings, steps.sorted())
}

test "changes are listed by size and then by name, in every lane of every row" {
  expect_plain_changes(similar_programs(6), 0, first_steps(each(1, 31, 32, 33, 70)))
}

test "a payment that rises is an offset, and one that doesn't change isn't listed" {
  entries = [
    withdrawn_from_zero(9000, 2.5),
    withdrawn_from_zero(9000, 0.3333, [0]),
    withdrawn_from_zero(5, 0.002),
  ]
  expect_plain_changes(Plan.new(0, entries), 10, first_steps(40))
}

test "a slide has room for 64 programs, and more are left to the plain calculation" {
  expect_plain_changes(similar_programs(64), 0, first_steps(3))
  expect is_worth_a_slide(stretch_at(similar_programs(64), 0, longest), 1000)
  expect not is_worth_a_slide(stretch_at(similar_programs(65), 0, longest), 1000)
}

test "taxes are ranked among the programs, up to the largest charge" {
  plan = Plan.new(1_000_000_000, [
    Entry { ..taxed(0.3), name: "b" },
    Entry { ..taxed(0.6), name: "c", counts_other_income: true },
    Entry { ..withdrawn_from_zero(50_000_000, 0.0113), name: "a" },
  ])

  expect_plain_changes(plan, each(0, 2_999_000_000), first_steps(40))
}
