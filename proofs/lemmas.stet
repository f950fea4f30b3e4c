// The lemmas that take the rules in proved.stet from a plan to what the public calls return.
part of proved

spec fn is_assessed(found: Assessment, plan: Plan, earnings: Int) -> Bool {
  are_listed(found.payments, found.charges, plan, earnings, plan.entries.size)
}

spec fn is_in_plan(program: Program, plan: Plan, household: Household) -> Bool {
  plan.has_distinct_names() and any entry in plan.entries {
    entry.name == program.name and is_rule_for(entry.rule, program, household)
  }
}

proof fn minimum_is_listed(
  found: Assessment,
  plan: Plan,
  program: Program,
  household: Household,
  earnings: Int,
) {
  require is_assessed(found, plan, earnings), is_in_plan(program, plan, household)
  claim pays_its_minimum(found, plan, program, household, earnings)

  if plan.entries.find_where(entry => entry.name == program.name) is some(at) {
    pays_what_is_due(plan, earnings, at)
  }
}

proof fn moves_are_named(
  causes: [Change],
  plan: Plan,
  earnings: Int,
  before: Assessment,
  after: Assessment,
) {
  require are_moves(causes, :down, plan, earnings),
    plan.falls_after(earnings),
    plan.has_distinct_names()
  require is_assessed(before, plan, earnings), is_assessed(after, plan, earnings + 1)
  claim names_those_that_fall(causes, before, after)

  prove every at, entry in plan.entries {
    (plan.paid_at(earnings + 1, at) < plan.paid_at(earnings, at)) == names(causes, entry.name)
  }
}

proof fn stop_is_told(
  found: Survey,
  before: Assessment,
  after: Assessment,
  plan: Plan,
  program: Program,
  household: Household,
  earnings: Int,
) {
  require is_assessed(before, plan, earnings), is_assessed(after, plan, earnings + 1)
  require is_in_plan(program, plan, household), loses_minimum(before, after, program, household)
  require any drop in found.drops { drop.earnings == earnings and is_true(drop, plan) }
  claim tells_of_stop(found, earnings, program.name)

  if plan.entries.find_where(entry => entry.name == program.name) is some(at) {
    pays_what_is_due(plan, earnings, at)
    pays_what_is_due(plan, earnings + 1, at)
    prove plan.paid_at(earnings + 1, at)
      < least_due(program, household)
      <= plan.paid_at(earnings, at)
    prove is_over_limit(plan, earnings + 1, at) and not is_over_limit(plan, earnings, at)
  }
}

proof fn is_sudden_by_the_rule(drop: Drop, plan: Plan) {
  require is_true(drop, plan)
  claim drop.is_sudden() == is_large_or_at_limit(plan, drop.earnings)
}
