import ./curve { curve_of }
import ./plan { Entry }
import ./rule { Rule }
import ./samples { taxed }

fn lasting_of(plan: Plan, lowest: Earnings) -> List<Int> {
  curve = curve_of(plan, lowest, 2)
  lasting_recoveries(plan, lowest, curve.totals, curve.falls)
}

test "a lasting recovery is past the earnings that would reach the old total with no tax" {
  aid = Entry { name: "aid", counts: [], rule: Rule { amount: 50, limit: 500 } }
  expect lasting_of(Plan.new(0, [aid, taxed(0.5)]), 500) == [600]
}

test "the latest recovery with a tax is found, and so is a far one with the most other income" {
  aid = Entry { name: "aid", counts: [], rule: Rule { amount: 50_000_000, limit: 999_999_999 } }
  plan = Plan.new(0, [aid, taxed(0.9)])
  expect lasting_of(plan, 999_999_999) == [1_499_999_999]

  early = Entry { ..aid, rule: Rule { amount: 50_000_000, limit: 1_000_000_000 } }
  expect lasting_of(Plan.new(1_000_000_000, [early, taxed(0.9)]), 0) == [500_000_000]
}
