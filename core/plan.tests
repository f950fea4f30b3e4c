import ./rule { Band }
import ./samples { deducting, taxed, withdrawn_from_zero }

// Food support counts the cash benefit, and childcare doesn't.
fn sample_plan(other_income: Amount) -> Plan {
  half = [Band { start: 0, end: none, rate: 0.5 }]
  Plan.new(other_income, [
    Entry { name: "cash", counts: [], rule: Rule { amount: 400, limit: 200 } },
    Entry { name: "food", counts: [0], rule: Rule { amount: 350, bands: half } },
    Entry { name: "childcare", counts: [], rule: Rule { amount: 90, limit: 300 } },
  ])
}

test "a benefit is income only to the programs that count it" {
  plan = sample_plan(0)
  expect plan.payments(200) == [400, 50, 90]
  expect plan.payments(201) == [0, 249.5, 90]
}

test "other income counts for every program, and is part of take-home" {
  plan = sample_plan(100.5)
  paid = plan.payments(200)
  expect paid == [0, 199.75, 0]
  expect plan.take_home(200, paid) == 500.25
}

test "a tax is charged on just what it counts, and comes off what a program counts" {
  plan = Plan.new(50, [
    withdrawn_from_zero(300, 0),
    taxed(0.1),
    Entry { ..taxed(0.2, [0]), counts_other_income: true },
    deducting(400, 0.5, [1, 2]),
  ])

  paid = plan.payments(200)
  expect paid == [300, -20, -110, 340]
  expect plan.take_home(200, paid) == 760
}
