// The rules in NOTES.md, in its order, and in terms of what the public calls return. The rules on
// refusals, circles and panics are claimed on `Scheme.new`, `assess` and `survey` themselves.
//
// Each rule is a `claim`, and any lines after that only point the prover to a lemma. The claims
// write out 10.00 and 90%, so that they check the code's constants.
part proofs/lemmas

import ./cliffs {
  Assessment, Change, Household, Program, Scheme, Survey, Tax, are_listed, assess, max_earnings,
  survey,
}
import ./core/changes { are_moves, is_over_limit, moves_add_up, total_size }
import ./core/drops { Drop, is_true }
import ./core/member { all_members }
import ./core/plan { Plan, paid_is_benefits_less_charges, pays_what_is_due, taxes_leave_a_tenth }
import ./core/planner { has_its_entry, plan_for }
import ./core/program as core_program { is_rule_for }
import ./core/scheme as schemes { is_after }

// The order of a scheme.

// The order has each program and tax once, after all that it counts or deducts.
pub proof fn counted_ones_come_first(programs: [Program], taxes: [Tax]) {
  claim if Scheme.new(programs, taxes) returns scheme {
    order = scheme.order()
    order.all_distinct(name => name)
      and (every name in order {
        (any program in programs { program.name == name }) or any tax in taxes { tax.name == name }
      })
      and (every program in programs { is_after(order, program.name, program.counts) })
      and (every program in programs { is_after(order, program.name, program.deducts) })
      and every tax in taxes { is_after(order, tax.name, tax.counts) }
  }

  if Scheme.new(programs, taxes) returns scheme {
    members = all_members(programs, taxes)
    prove every at, program in programs {
      is_after(scheme.order(), program.name, program.counts)
        and is_after(scheme.order(), program.name, program.deducts)
    } by {
      schemes.follows_its_needs(scheme, members[at])
    }

    prove every at, tax in taxes { is_after(scheme.order(), tax.name, tax.counts) } by {
      schemes.follows_its_needs(scheme, members[programs.size + at])
    }
  }
}

// `assess` lists its payments and its charges in that order.
pub proof fn payments_are_in_order(scheme: Scheme, household: Household, earnings: Int) {
  claim if assess(scheme, household, earnings) returns found {
    programs = schemes.order_of_role(scheme, :program)
    taxes = schemes.order_of_role(scheme, :tax)
    found.payments.size == programs.size
      and found.charges.size == taxes.size
      and (every at, payment in found.payments { payment.program == programs[at] })
      and every at, charge in found.charges { charge.tax == taxes[at] }
  }
}

// Payments and taxes at one income.

// Withdrawals never take my payment below the program's minimum. Over its limit I get nothing, and
// no minimum gets me more than the full amount.
pub proof fn minimums_are_paid(
  programs: [Program],
  taxes: [Tax],
  household: Household,
  earnings: Int,
) {
  claim if Scheme.new(programs, taxes) returns scheme {
    if assess(scheme, household, earnings) returns found {
      plan = plan_for(scheme, household)
      every program in programs { pays_its_minimum(found, plan, program, household, earnings) }
    }
  }

  if Scheme.new(programs, taxes) returns scheme {
    if assess(scheme, household, earnings) returns found {
      plan = plan_for(scheme, household)
      prove every program in programs {
        pays_its_minimum(found, plan, program, household, earnings)
      } by {
        has_its_entry(plan, scheme, household, program)
        minimum_is_listed(found, plan, program, household, earnings)
      }
    }
  }
}

// My take-home is what's left after every tax, to the cent. No tax pays me, and together they never
// take over 90% of what I have coming in.
pub proof fn taxes_come_off_and_leave_a_tenth(scheme: Scheme, household: Household, earnings: Int) {
  claim if assess(scheme, household, earnings) returns found {
    benefits = found.payments.sum(payment => payment.amount.units)
    coming_in = earnings * 100 + household.other_income.units + benefits
    charged = found.charges.sum(charge => charge.amount.units)
    found.take_home.units == coming_in - charged
      and (every charge in found.charges { charge.amount >= 0 })
      and 10 * charged <= 9 * coming_in
  }

  if assess(scheme, household, earnings) returns _ {
    plan = plan_for(scheme, household)
    paid_is_benefits_less_charges(plan, earnings, plan.entries.size)
    taxes_leave_a_tenth(plan, earnings, plan.entries.size)
  }
}

// The curve and its drops.

// The curve shows what I'd get if my one income were worked out by itself.
pub proof fn curve_is_plain(scheme: Scheme, household: Household, lowest: Int, highest: Int) {
  claim if survey(scheme, household, lowest, highest) returns found {
    every earnings in lowest..=highest {
      found.take_home[earnings - lowest] == assess(scheme, household, earnings).take_home
    }
  }
}

// If earning one more would leave me with less, I'm told, and I'm never warned of a drop that isn't
// there.
pub proof fn drops_are_the_falls(scheme: Scheme, household: Household, lowest: Int, highest: Int) {
  claim if survey(scheme, household, lowest, highest) returns found {
    every earnings in lowest..highest {
      before = assess(scheme, household, earnings).take_home
      after = assess(scheme, household, earnings + 1).take_home
      (after < before) == any drop in found.drops { drop.earnings == earnings }
    }
  }

  claim if survey(scheme, household, lowest, highest) returns found {
    every drop in found.drops {
      lowest <= drop.earnings < highest
        and drop.loss.units
          == assess(scheme, household, drop.earnings).take_home.units
            - assess(scheme, household, drop.earnings + 1).take_home.units
    }
  }
}

// The causes of a drop.

// A drop names every program that pays me less after it and every tax that charges me more, and no
// other. There's always one.
pub proof fn causes_pay_less(scheme: Scheme, household: Household, lowest: Int, highest: Int) {
  claim if survey(scheme, household, lowest, highest) returns found {
    every drop in found.drops {
      before = assess(scheme, household, drop.earnings)
      after = assess(scheme, household, drop.earnings + 1)
      names_those_that_fall(drop.causes, before, after)
    }
  }

  if survey(scheme, household, lowest, highest) returns found {
    plan = plan_for(scheme, household)
    prove every drop in found.drops {
      before = assess(scheme, household, drop.earnings)
      after = assess(scheme, household, drop.earnings + 1)
      names_those_that_fall(drop.causes, before, after)
    } by {
      before = assess(scheme, household, drop.earnings)
      after = assess(scheme, household, drop.earnings + 1)
      moves_are_named(drop.causes, plan, drop.earnings, before, after)
    }
  }
}

// A drop's causes, less its offsets, come to exactly its loss plus the raise.
pub proof fn changes_add_up(scheme: Scheme, household: Household, lowest: Int, highest: Int) {
  claim if survey(scheme, household, lowest, highest) returns found {
    every drop in found.drops {
      total_size(drop.causes) - total_size(drop.offsets) == drop.loss.units + 100
    }
  }

  if survey(scheme, household, lowest, highest) returns found {
    plan = plan_for(scheme, household)
    prove every drop in found.drops {
      total_size(drop.causes) - total_size(drop.offsets) == drop.loss.units + 100
    } by {
      moves_add_up(drop.causes, drop.offsets, plan, drop.earnings)
    }
  }
}

// If losing a minimum payment leaves me worse off, that's among the sudden drops, and the program
// is named as stopped by its limit.
pub proof fn lost_minimums_are_named(
  programs: [Program],
  taxes: [Tax],
  household: Household,
  lowest: Int,
  highest: Int,
  earnings: Int,
) {
  require lowest <= earnings < highest
  claim if Scheme.new(programs, taxes) returns scheme {
    if survey(scheme, household, lowest, highest) returns found {
      before = assess(scheme, household, earnings)
      after = assess(scheme, household, earnings + 1)
      every program in programs {
        if after.take_home < before.take_home and loses_minimum(before, after, program, household) {
          tells_of_stop(found, earnings, program.name)
        }
      }
    }
  }

  if Scheme.new(programs, taxes) returns scheme {
    if survey(scheme, household, lowest, highest) returns found {
      plan = plan_for(scheme, household)
      before = assess(scheme, household, earnings)
      after = assess(scheme, household, earnings + 1)
      prove every program in programs {
        if after.take_home < before.take_home and loses_minimum(before, after, program, household) {
          tells_of_stop(found, earnings, program.name)
        }
      } by {
        has_its_entry(plan, scheme, household, program)
        stop_is_told(found, before, after, plan, program, household, earnings)
      }
    }
  }
}

// Sudden drops.

// If a step leaves me with 10.00 less or worse, or with any less where a limit starts or stops a
// payment, that's among the sudden drops, whatever else changes there. No other step is.
pub proof fn sudden_drops_are_large_or_at_limits(
  scheme: Scheme,
  household: Household,
  lowest: Int,
  highest: Int,
) {
  claim if survey(scheme, household, lowest, highest) returns found {
    plan = plan_for(scheme, household)
    found.sudden_drops() == found.drops.filter(drop => is_large_or_at_limit(plan, drop.earnings))
  }

  if survey(scheme, household, lowest, highest) returns found {
    plan = plan_for(scheme, household)
    prove every drop in found.drops {
      drop.is_sudden() == is_large_or_at_limit(plan, drop.earnings)
    } by {
      is_sudden_by_the_rule(drop, plan)
    }
  }
}

// If earning one more costs me 10.00 or more, it's among the sudden drops, however the agency wrote
// the program.
pub proof fn large_losses_are_sudden(
  scheme: Scheme,
  household: Household,
  lowest: Int,
  highest: Int,
) {
  claim if survey(scheme, household, lowest, highest) returns found {
    every earnings in lowest..highest {
      before = assess(scheme, household, earnings).take_home
      after = assess(scheme, household, earnings + 1).take_home
      if before.units - after.units >= 1000 {
        any drop in found.sudden_drops() { drop.earnings == earnings }
      }
    }
  }
}

// Recoveries.

// The earnings that I'm told will recover a drop do, and no lower ones past the drop would. This
// stops at `max_earnings`, as `assess` does, but the claim on `survey` doesn't.
pub proof fn recoveries_are_first(scheme: Scheme, household: Household, lowest: Int, highest: Int) {
  claim if survey(scheme, household, lowest, highest) returns found {
    every drop in found.drops {
      level = assess(scheme, household, drop.earnings).take_home
      drop.earnings < drop.recovers_at
        and every earnings in drop.earnings + 1..=min(drop.recovers_at, max_earnings) {
          (assess(scheme, household, earnings).take_home >= level) == (earnings == drop.recovers_at)
        }
    }
  }
}

// If I earn at least a drop's lasting recovery, I never have less than I had before that drop. If I
// earn one less than it, I do have less. This too stops at `max_earnings`.
pub proof fn lasting_recoveries_last(
  scheme: Scheme,
  household: Household,
  lowest: Int,
  highest: Int,
) {
  claim if survey(scheme, household, lowest, highest) returns found {
    every drop in found.drops {
      level = assess(scheme, household, drop.earnings).take_home
      drop.earnings < drop.recovers_at <= drop.lasting_recovery
        and every earnings in drop.lasting_recovery - 1..=max_earnings {
          (assess(scheme, household, earnings).take_home >= level)
            == (earnings >= drop.lasting_recovery)
        }
    }
  }
}

// The rules above are written in terms of these definitions.

// The minimum, or the full amount if that's less.
spec fn least_due(program: Program, household: Household) -> Int {
  minimum = program.minimum else return 0
  min(minimum.cents_for(household), program.amount.cents_for(household))
}

spec fn pays_its_minimum(
  found: Assessment,
  plan: Plan,
  program: Program,
  household: Household,
  earnings: Int,
) -> Bool {
  opaque

  any payment in found.payments {
    payment.program == program.name
      and if is_past_limit(plan, earnings, program.name) {
        payment.amount == 0
      } else {
        least_due(program, household) <= payment.amount.units <= program.amount.cents_for(household)
      }
  }
}

spec fn is_past_limit(plan: Plan, earnings: Int, name: Str) -> Bool {
  any at, entry in plan.entries { entry.name == name and is_over_limit(plan, earnings, at) }
}

spec fn names_those_that_fall(causes: [Change], before: Assessment, after: Assessment) -> Bool {
  opaque

  not causes.is_empty()
    and causes.all_distinct(cause => cause.program)
    and (every cause in causes {
      if cause.reason is :tax {
        any charge in before.charges { charge.tax == cause.program }
      } else {
        any payment in before.payments { payment.program == cause.program }
      }
    })
    and after.payments.size == before.payments.size
    and after.charges.size == before.charges.size
    and (every at, payment in before.payments {
      (after.payments[at].amount < payment.amount) == names(causes, payment.program)
    })
    and every at, charge in before.charges {
      (after.charges[at].amount > charge.amount) == names(causes, charge.tax)
    }
}

spec fn names(causes: [Change], name: Str) -> Bool {
  any cause in causes { cause.program == name }
}

spec fn loses_minimum(
  before: Assessment,
  after: Assessment,
  program: Program,
  household: Household,
) -> Bool {
  opaque

  least = least_due(program, household)
  (any paid in before.payments { paid.program == program.name and paid.amount.units >= least })
    and any paid in after.payments { paid.program == program.name and paid.amount.units < least }
}

spec fn tells_of_stop(found: Survey, earnings: Int, name: Str) -> Bool {
  opaque

  any drop in found.sudden_drops() {
    drop.earnings == earnings and any cause in drop.causes {
      cause.program == name and cause.after == 0 and cause.reason is :income_limit
    }
  }
}

spec fn is_large_or_at_limit(plan: Plan, earnings: Int) -> Bool {
  plan.total_at(earnings) - plan.total_at(earnings + 1) >= 1000
    or limit_changes_a_payment(plan, earnings)
}

// `assess` doesn't say whether an income is over its limit, so this asks the plan.
spec fn limit_changes_a_payment(plan: Plan, earnings: Int) -> Bool {
  any at in 0..plan.entries.size {
    is_over_limit(plan, earnings, at) != is_over_limit(plan, earnings + 1, at)
      and plan.paid_at(earnings, at) != plan.paid_at(earnings + 1, at)
  }
}
