// Compares `assess` and `survey` with the slow model, on generated schemes and households.
import cliffs { Change, Drop, Money, Scheme }
import ./model { Model }
import ./samples

test "one income agrees with the model" (size: u8, earnings: u8) {
  model = samples.any_model(size % 7, each(0, 1, 3))
  assessment = cliffs.assess(Scheme.new(model.programs, model.taxes), model.household, earnings)
  expect assessment.take_home.units == model.take_home(earnings)
  expect assessment.payments.size == model.programs.size
  for payment in assessment.payments {
    expect payment.amount.units == model.payment(payment.program, earnings)
  }

  expect assessment.charges.size == model.taxes.size
  for charge in assessment.charges {
    expect charge.amount.units == model.charge(charge.tax, earnings)
  }
}

test "the curve agrees with the model" (size: u8, lowest: u8, steps: u8) {
  model = samples.any_model(size % 7, each(0, 1, 3))
  scheme = Scheme.new(model.programs, model.taxes)
  survey = cliffs.survey(scheme, model.household, lowest, Int(lowest) + steps)
  expect survey.take_home.size == Int(steps) + 1
  for n, total in survey.take_home { expect total.units == model.take_home(lowest + n) }
}

test "the drops agree with the model" (size: u8, lowest: u8, steps: u8) {
  expect_drops_of(samples.any_model(size % 7, 0), lowest, steps)
}

test "the drops agree with the model, with taxes" (size: u8, lowest: u8, steps: u8) {
  set_time_limit(120s)  // The model looks at ten times as many incomes for a lasting recovery.
  expect_drops_of(samples.any_model(size % 5, each(1, 3)), lowest, steps)
}

fn expect_drops_of(model: Model, lowest: u8, steps: u8) {
  (from, to) = (Int(lowest / 4), Int(lowest / 4) + steps)
  var expected = List<Drop>()
  for earnings in from..to {
    loss = model.take_home(earnings) - model.take_home(earnings + 1)
    if loss <= 0 { continue }
    expected.push(Drop {
      earnings,
      loss: Money.units(loss),
      causes: model_changes(model, earnings, -1),
      offsets: model_changes(model, earnings, 1),
      recovers_at: model.recovery(earnings),
      lasting_recovery: model.lasting_recovery(earnings),
    })
  }

  survey = cliffs.survey(Scheme.new(model.programs, model.taxes), model.household, from, to)
  expect survey.drops == expected
  expect survey.sudden_drops() == expected.filter(drop => model.is_sudden(drop.earnings))
}

// The programs and taxes that move take-home in the direction of `sign`.
fn model_changes(model: Model, earnings: Int, sign: Int) -> List<Change> {
  changes = model.programs.map(p => {
    is_crossed = model.is_over_limit(p.name, earnings) != model.is_over_limit(p.name, earnings + 1)
    Change {
      program: p.name,
      before: Money.units(model.payment(p.name, earnings)),
      after: Money.units(model.payment(p.name, earnings + 1)),
      reason: if is_crossed { :income_limit } else { :withdrawal },
    }
  })

  taxes = model.taxes.map(tax => Change {
    program: tax.name,
    before: Money.units(model.charge(tax.name, earnings)),
    after: Money.units(model.charge(tax.name, earnings + 1)),
    reason: :tax,
  })

  moved = changes.filter(c => (c.after - c.before).units * sign > 0)
    + taxes.filter(c => (c.before - c.after).units * sign > 0)
  moved.sorted_by(c => (-(c.before - c.after).units.abs(), c.program[..]))
}
