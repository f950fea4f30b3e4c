part of planner

proof fn keeps_the_order(plan: Plan, scheme: Scheme, household: Household, role: Role) {
  require is_plan_for(plan, scheme, household)
  claim is_in_order(plan, scheme, role)

  keeps_the_first_in_order(plan, scheme, household, role, plan.entries.size)
}

proof fn keeps_the_first_in_order(
  plan: Plan,
  scheme: Scheme,
  household: Household,
  role: Role,
  count: Int,
) {
  require is_plan_for(plan, scheme, household), 0 <= count <= plan.entries.size

  spec positions = plan.positions(role, count)
  spec kept = scheme.placed[..count].filter(each => each.member.role() == role)
  claim kept.size == positions.size and every k, at in positions { kept[k] == scheme.placed[at] }

  if count > 0 {
    keeps_the_first_in_order(plan, scheme, household, role, count - 1)
  }
}

// Each of a scheme's programs is in its plan, with its figures for the household.
pub proof fn has_its_entry(plan: Plan, scheme: Scheme, household: Household, program: Program) {
  require is_plan_for(plan, scheme, household), has_member(scheme, :program(program))
  claim any entry in plan.entries {
    entry.name == program.name and is_rule_for(entry.rule, program, household)
  }
}
