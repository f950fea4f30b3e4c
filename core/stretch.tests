import ./money { Amount, Paid }
import ./plan { Entry }
import ./rule { Rule }
import ./samples { deducting, stretch_at, taxed, withdrawn_from_zero }

// Each entry's payment at `n` units into the stretch, by the words of its types.
fn payments_by(stretch: Stretch, first_paid: [Paid], n: Int) -> List<Int> {
  var paid = first_paid.map(amount => amount.units), lost = List<Int>()
  for ramp in stretch.ramps {
    paid[ramp.entry] = ramp.paid - n * (ramp.income_step * ramp.rate / 10_000)
  }

  for term in stretch.terms {
    counted = stretch.links[term.links_from..term.links_to].sum(link => lost[link])
    lost.push(((n * term.income_step - counted) * term.rate + term.part).floor_div(10_000))
    paid[term.entry] = term.paid - lost[lost.size - 1]
  }

  paid
}

test "a withdrawal of whole cents is a ramp, and one of part cents is a term" {
  plan = Plan.new(0, [withdrawn_from_zero(400, 0.4), withdrawn_from_zero(900, 0.24, [0])])
  stretch = stretch_at(plan, 1, 5000)
  expect stretch.size == 1000 and stretch.step == 60 and not stretch.may_fall
  expect stretch.ramps.map(ramp => (ramp.entry, ramp.paid, ramp.rate)) == [(0, 39_960, 4000)]
  expect stretch.terms.map(term => (term.entry, term.income_step, term.part)) == [(1, 60, 4000)]
}

test "a stretch ends at the last income that's under a limit" {
  care = Entry { name: "care", counts: [], rule: Rule { amount: 300, limit: 500.99 } }
  plan = Plan.new(0, [care])
  expect stretch_at(plan, 0, 5000).size == 501
  expect stretch_at(plan, 501, 5000).size == 5000
}

test "a stretch has a longest length, and is one income where a withdrawal is too steep" {
  expect stretch_at(Plan.new(0, [withdrawn_from_zero(1_000_000_000, 10)]), 1, 1_000_000).size
    == longest
  expect stretch_at(Plan.new(0, [withdrawn_from_zero(1_000_000_000, 10.0001)]), 1, 1_000_000).size
    == 1
}

test "a program is settled only once what it counts can't change its payment" {
  // Until cash ends, it keeps topup, which counts it, at nothing.
  cash = Entry { name: "cash", counts: [], rule: Rule { amount: 9000, limit: 4000 } }
  topup = Entry { name: "topup", counts: [0], rule: Rule { amount: 70, limit: 8000 } }
  plan = Plan.new(0, [cash, topup])
  var walker = Walker.new(plan), live = List<List<Int>>()
  for earnings in [0, 4001, 8001] {
    walker.move_to(plan, earnings, 5000)
    live.push(
      [0, 1].filter(at => settling(walker.pieces[at], plan, earnings, 5000, at) is :unsettled)
    )
  }

  expect live == [[0, 1], [1], []]
}

test "a program at its minimum is settled, unless what it counts could take it over its limit" {
  var food = withdrawn_from_zero(900, 0.5, [0])
  food.rule.minimum = 276
  (limit, settles): (Amount?, Bool) = each((none, true), (7399, true), (7398.99, false))
  food.rule.limit = limit
  plan = Plan.new(0, [withdrawn_from_zero(400, 0), food])
  var walker = Walker.new(plan)
  walker.move_to(plan, 2000, 5000)
  expect settling(walker.pieces[1], plan, 2000, 5000, 1)
    == if settles { :settled } else { :unsettled }

  walker.move_to(plan, 2000, 5000)
  expect walker.stretch.total == 267_600
    and walker.stretch.size == if settles { 5000 } else { 4999 }
}

test "every program follows its stretch to the end, at every scale" (size: u8) {
  var earnings = samples.any_up_to(1_000_000_000)
  plan = samples.any_plan_around(earnings, size % 8, each(false, true))
  var walker = Walker.new(plan)
  for _ in 0..20 {
    walker.move_to(plan, earnings, 100_000_000)
    stretch = walker.stretch
    first_paid = plan.payments(earnings)
    expect stretch.total == plan.take_home(earnings, first_paid).units

    last = stretch.size - 1
    for n in [min(1, last), samples.any_up_to(last), last] {
      paid = plan.payments(earnings + n)
      expect payments_by(stretch, first_paid, n) == paid.map(amount => amount.units)
      if n > 0 and not stretch.may_fall {
        before = plan.take_home(earnings + n - 1, plan.payments(earnings + n - 1))
        expect before <= plan.take_home(earnings + n, paid)
      }
    }

    earnings += stretch.size
  }
}

test "a stretch has a steady gain only over a period in which every term loses whole cents" {
  plan = Plan.new(0, [withdrawn_from_zero(9000, 0.125), withdrawn_from_zero(9000, 0.165, [0])])
  stretch = stretch_at(plan, 1, 5000)
  var losses = List<Int>()
  expect stretch.gain_over(16, edit losses) == 1600 - 200 - 231
  expect stretch.gain_over(each(1, 2, 8, 24), edit losses) is none
}

test "a tax is a ramp or a term too, and slows the income of a program that deducts it" {
  plan = Plan.new(0, [taxed(0.2), taxed(0.0765), deducting(90_000, 0.5, [0, 1])])
  stretch = stretch_at(plan, 10, 5000)
  expect stretch.size == 5000 and stretch.step == 80 and not stretch.may_fall
  expect stretch.ramps.map(ramp => (ramp.entry, ramp.paid)) == [(0, -200)]
  expect stretch.terms.map(term => (term.entry, term.income_step)) == [(1, 100), (2, 80)]
}
