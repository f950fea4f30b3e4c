// The rules in NOTES.md, in terms of what the public calls return.
import ./cliffs { Change, Household, Payment, Program, Scheme, assess, max_earnings, survey }
import ./core/changes { are_moves, is_over_limit }
import ./core/drops { Drop, is_true }
import ./core/plan { Plan }
import ./core/scheme as schemes

// The order has each program once, after those that it counts.
pub proof fn counted_ones_come_first(programs: [Program]) {
  claim if Scheme.new(programs) returns scheme {
    order = scheme.order()
    order.all_distinct(name => name)
      and (every name in order {
        any program in programs { program.name == name }
      })
      and every program in programs {
        any at in 0..order.size {
          order[at] == program.name and every name in program.counts { order[..at].has(name) }
        }
      }
  }
}

// `assess` lists its payments in that order.
pub proof fn payments_are_in_order(scheme: Scheme, household: Household, earnings: Int) {
  claim if assess(scheme, household, earnings) returns found {
    found.payments.map(payment => payment.program) == scheme.order()
  }
}

// The curve shows what I'd get if my one income were worked out by itself.
pub proof fn curve_is_plain(scheme: Scheme, household: Household, lowest: Int, highest: Int) {
  claim if survey(scheme, household, lowest, highest) returns found {
    every earnings in lowest..=highest {
      found.take_home[earnings - lowest] == assess(scheme, household, earnings).take_home
    }
  }
}

// If earning one more would leave me with less, I'm told, and I'm never warned of a drop that isn't
// there.
pub proof fn drops_are_the_falls(scheme: Scheme, household: Household, lowest: Int, highest: Int) {
  claim if survey(scheme, household, lowest, highest) returns found {
    every earnings in lowest..highest {
      before = assess(scheme, household, earnings).take_home
      after = assess(scheme, household, earnings + 1).take_home
      (after < before) == any drop in found.drops { drop.earnings == earnings }
    }
  }

  claim if survey(scheme, household, lowest, highest) returns found {
    every drop in found.drops {
      lowest <= drop.earnings < highest
        and drop.loss.units
          == assess(scheme, household, drop.earnings).take_home.units
            - assess(scheme, household, drop.earnings + 1).take_home.units
    }
  }
}

// A drop names every program that pays me less after it, and no other. There's always one.
pub proof fn causes_pay_less(scheme: Scheme, household: Household, lowest: Int, highest: Int) {
  claim if survey(scheme, household, lowest, highest) returns found {
    every drop in found.drops {
      before = assess(scheme, household, drop.earnings).payments
      after = assess(scheme, household, drop.earnings + 1).payments
      names_those_that_fall(drop.causes, before, after)
    }
  }

  if survey(scheme, household, lowest, highest) returns found {
    plan = schemes.plan_for(scheme, household)
    prove every drop in found.drops {
      before = assess(scheme, household, drop.earnings).payments
      after = assess(scheme, household, drop.earnings + 1).payments
      names_those_that_fall(drop.causes, before, after)
    } by {
      before = assess(scheme, household, drop.earnings).payments
      after = assess(scheme, household, drop.earnings + 1).payments
      moves_are_named(drop.causes, plan, drop.earnings, before, after)
    }
  }
}

spec fn names_those_that_fall(causes: [Change], before: [Payment], after: [Payment]) -> Bool {
  opaque

  not causes.is_empty()
    and causes.all_distinct(cause => cause.program)
    and (every cause in causes {
      any payment in before { payment.program == cause.program }
    })
    and after.size == before.size
    and every at, payment in before {
      (after[at].amount < payment.amount)
        == any cause in causes { cause.program == payment.program }
    }
}

proof fn moves_are_named(
  causes: [Change],
  plan: Plan,
  earnings: Int,
  before: [Payment],
  after: [Payment],
) {
  require are_moves(causes, :down, plan, earnings),
    plan.falls_after(earnings),
    plan.has_distinct_names()
  require are_payments(before, plan, earnings), are_payments(after, plan, earnings + 1)
  claim names_those_that_fall(causes, before, after)
}

// If a step leaves me with 10.00 less or worse, or with any less where a limit starts or stops a
// payment, that's among the sudden drops, whatever else changes there. No other step is.
pub proof fn sudden_drops_are_large_or_at_limits(
  scheme: Scheme,
  household: Household,
  lowest: Int,
  highest: Int,
) {
  claim if survey(scheme, household, lowest, highest) returns found {
    plan = schemes.plan_for(scheme, household)
    found.sudden_drops() == found.drops.filter(drop => is_large_or_at_limit(plan, drop.earnings))
  }

  if survey(scheme, household, lowest, highest) returns found {
    plan = schemes.plan_for(scheme, household)
    prove every drop in found.drops {
      drop.is_sudden() == is_large_or_at_limit(plan, drop.earnings)
    } by {
      is_sudden_by_the_rule(drop, plan)
    }
  }
}

// If earning one more costs me 10.00 or more, it's among the sudden drops, however the agency wrote
// the program.
pub proof fn large_losses_are_sudden(
  scheme: Scheme,
  household: Household,
  lowest: Int,
  highest: Int,
) {
  claim if survey(scheme, household, lowest, highest) returns found {
    every earnings in lowest..highest {
      before = assess(scheme, household, earnings).take_home
      after = assess(scheme, household, earnings + 1).take_home
      if before.units - after.units >= 1000 {
        any drop in found.sudden_drops() { drop.earnings == earnings }
      }
    }
  }
}

spec fn is_large_or_at_limit(plan: Plan, earnings: Int) -> Bool {
  plan.total_at(earnings) - plan.total_at(earnings + 1) >= 1000
    or limit_changes_a_payment(plan, earnings)
}

// `assess` doesn't say whether an income is over its limit, so this asks the plan.
spec fn limit_changes_a_payment(plan: Plan, earnings: Int) -> Bool {
  any at in 0..plan.entries.size {
    is_over_limit(plan, earnings, at) != is_over_limit(plan, earnings + 1, at)
      and plan.paid_at(earnings, at) != plan.paid_at(earnings + 1, at)
  }
}

proof fn is_sudden_by_the_rule(drop: Drop, plan: Plan) {
  require is_true(drop, plan)
  claim drop.is_sudden() == is_large_or_at_limit(plan, drop.earnings)
}

// The earnings that I'm told will recover a drop do, and no lower ones past the drop would. This
// stops at `max_earnings`, as `assess` does, but the claim on `survey` doesn't.
pub proof fn recoveries_are_first(scheme: Scheme, household: Household, lowest: Int, highest: Int) {
  claim if survey(scheme, household, lowest, highest) returns found {
    every drop in found.drops {
      level = assess(scheme, household, drop.earnings).take_home
      drop.earnings < drop.recovers_at
        and every earnings in drop.earnings + 1..=min(drop.recovers_at, max_earnings) {
          (assess(scheme, household, earnings).take_home >= level) == (earnings == drop.recovers_at)
        }
    }
  }
}

// If I earn at least a drop's lasting recovery, I never have less than I had before that drop. If I
// earn one less than it, I do have less. This too stops at `max_earnings`.
pub proof fn lasting_recoveries_last(
  scheme: Scheme,
  household: Household,
  lowest: Int,
  highest: Int,
) {
  claim if survey(scheme, household, lowest, highest) returns found {
    every drop in found.drops {
      level = assess(scheme, household, drop.earnings).take_home
      drop.earnings < drop.recovers_at <= drop.lasting_recovery
        and every earnings in drop.lasting_recovery - 1..=max_earnings {
          (assess(scheme, household, earnings).take_home >= level)
            == (earnings >= drop.lasting_recovery)
        }
    }
  }
}

spec fn are_payments(payments: [Payment], plan: Plan, earnings: Int) -> Bool {
  payments.size == plan.entries.size and every at, payment in payments {
    payment.program == plan.entries[at].name and payment.amount.units == plan.paid_at(earnings, at)
  }
}
