// Makes a household's plan from a scheme, by working out each member's figures for it.
part proofs/planner

import ./household { Household, HouseholdError, most_people }
import ./money { Amount, max_cents, max_taxed_benefits }
import ./plan { Entry, Plan }
import ./program { Program, is_rule_for }
import ./rule { Role }
import ./scheme { Placed, Scheme, full_amounts, has_member, has_tax, order_of_role }

pub fn plan_for(scheme: Scheme, household: Household) -> Plan fails HouseholdError {
  // Every calculation needs a plan, so none can be started before the head count is checked.
  proved require 0 < household.size() <= most_people
  claim succeeds == scheme.accepts(household)
  claim if succeeds {
    is_plan_for(result, scheme, household) and result.has_distinct_names()
  }

  claim if succeeds {
    is_in_order(result, scheme, :program) and is_in_order(result, scheme, :tax)
  }

  claim if fails problem { is_true_refusal(problem, scheme, household) }

  is_taxed = scheme.placed.any(each => each.member is :tax(_))
  var entries = List<Entry>(), all_benefits: Amount = 0
  for done, each in scheme.placed {
    invariant entries.size == done
    invariant every at, entry in entries { comes_to(scheme.placed[at], entry, household) }
    invariant all_benefits.units == full_amounts(scheme.placed[..done], household)
    invariant all_benefits.units == entries.sum(entry => entry.rule.amount.units)

    rule = each.member.rule_for(household)
    if is_taxed and (all_benefits + rule.amount).units > max_taxed_benefits {
      fail :benefits_too_large_with_tax
    }

    all_benefits = Amount.of(all_benefits + rule.amount) else fail :benefits_too_large
    entries.push(Entry {
      name: each.member.name(),
      counts: each.counts,
      rule,
      counts_other_income: each.member.counts_other_income(),
      deducts: not each.member.needs(:tax).is_empty(),
    })
  }

  plan = Plan.new(household.other_income, entries)
  proof keeps_the_order(plan, scheme, household, :program)
  proof keeps_the_order(plan, scheme, household, :tax)
  plan
}

// The claims are written in terms of these definitions.

// The plan has the scheme's programs and taxes, in its order, with their figures for this
// household.
pub spec fn is_plan_for(plan: Plan, scheme: Scheme, household: Household) -> Bool {
  plan.other_income == household.other_income
    and plan.entries.size == scheme.placed.size
    and every at, entry in plan.entries { comes_to(scheme.placed[at], entry, household) }
}

spec fn comes_to(placed: Placed, entry: Entry, household: Household) -> Bool {
  entry.name == placed.member.name()
    and entry.counts == placed.counts
    and entry.counts_other_income == placed.member.counts_other_income()
    and entry.deducts == (placed.member.needs(:tax).size > 0)
    and entry.rule.is_sound()
    and placed.member.has_rule(entry.rule, household)
}

// The plan's programs, or its taxes, are in the scheme's order.
pub spec fn is_in_order(plan: Plan, scheme: Scheme, role: Role) -> Bool {
  opaque

  positions = plan.positions(role, plan.entries.size)
  order_of_role(scheme, role).size == positions.size
    and every k, at in positions { order_of_role(scheme, role)[k] == plan.entries[at].name }
}

// What the refusal says is so. The 100 is written out, so that this checks `most_people`.
pub spec fn is_true_refusal(problem: HouseholdError, scheme: Scheme, household: Household) -> Bool {
  match problem {
    :nobody => household.adults + household.children == 0
    :too_many_people => household.adults + household.children > 100
    :benefits_too_large => full_amounts(scheme.placed, household) > max_cents
    :benefits_too_large_with_tax =>
      has_tax(scheme) and full_amounts(scheme.placed, household) > max_taxed_benefits
    :figure_too_large(_)
      | :withdrawals_out_of_order(_)
      | :thresholds_out_of_order(_) => any each in scheme.placed {
        each.member.has_fault(problem, household)
      }
  }
}
