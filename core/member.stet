// A program or a tax, for the code that treats them alike. Each takes three forms in turn:
// - A `Member` is as the agency wrote it. It has figures, and names what it counts or deducts.
// - A `Placed` is a member in a `Scheme`, where those names have been turned into positions.
// - An `Entry` is one of those in a household's `Plan`. It keeps the name and the positions, and
//   its `Rule` has the figures as amounts. A rule alone says what's paid on a given income.
//
// In any form, its `Role` is whether it's a program or a tax. In core/, "program" never means a
// tax.
import ./household { Household, HouseholdError }
import ./money { Rate, max_tax_rate }
import ./program as programs { Program }
import ./rule { Role, Rule }
import ./tax as taxes { Tax, highest_rate }
import ./threshold { are_rising }

pub type Member = program(Program) | tax(Tax)

pub fn members_of(all_programs: [Program], all_taxes: [Tax]) -> List<Member> {
  claim result == all_members(all_programs, all_taxes)

  all_programs.map(program => Member.program(program)) + all_taxes.map(tax => Member.tax(tax))
}

// The programs, and then the taxes. This is kept apart from `members_of` so that it can check it.
pub spec fn all_members(all_programs: [Program], all_taxes: [Tax]) -> [Member] {
  claim result.size == all_programs.size + all_taxes.size
  claim every at, program in all_programs { result[at] is :program(same) and same == program }
  claim every at, tax in all_taxes { result[all_programs.size + at] is :tax(same) and same == tax }

  all_programs.map(program => Member.program(program)) + all_taxes.map(tax => Member.tax(tax))
}

pub fn Member.role(self) -> Role {
  if self is :tax(_) { :tax } else { :program }
}

pub fn Member.name(self) -> Str {
  match self {
    :program(program) => program.name
    :tax(tax) => tax.name
  }
}

// The names of the programs that it counts, or of the taxes that it deducts.
pub fn Member.needs(self, role: Role) -> [Text] {
  match self {
    :program(program) => if role is :tax { program.deducts } else { program.counts }
    :tax(tax) => if role is :tax { [] } else { tax.counts }
  }
}

pub fn Member.counts_other_income(self) -> Bool {
  if self is :tax(tax) { tax.counts_other_income } else { true }
}

pub fn Member.tax_rate(self) -> Rate {
  if self is :tax(tax) { highest_rate(tax) } else { 0 }
}

pub inline fn Member.rule_for(self, household: Household) -> Rule fails HouseholdError {
  require household.size() > 0
  proved require @tax_rate().units <= max_tax_rate
  claim succeeds == @suits(household)
  claim if succeeds { @has_rule(result, household) and result.is_sound() }
  claim if succeeds {
    result.is_tax() == (self is :tax(_))
      and result.tax_rate() == @tax_rate().units
      and result.amount.units == @full_amount(household)
  }

  claim if fails problem { @has_fault(problem, household) }

  match self {
    :program(program) => programs.rule_for(program, household)
    :tax(tax) => taxes.rule_for(tax, household)
  }
}

pub spec fn Member.suits(self, household: Household) -> Bool {
  match self {
    :program(program) => program.suits(household)
    :tax(tax) => are_rising(tax.thresholds, household)
  }
}

pub spec fn Member.has_rule(self, rule: Rule, household: Household) -> Bool {
  match self {
    :program(program) => programs.is_rule_for(rule, program, household)
    :tax(tax) => taxes.is_rule_for(rule, tax, household)
  }
}

pub spec fn Member.has_fault(self, problem: HouseholdError, household: Household) -> Bool {
  match self {
    :program(program) => programs.is_fault_of(problem, program, household)
    :tax(tax) => taxes.is_fault_of(problem, tax, household)
  }
}

pub spec fn Member.full_amount(self, household: Household) -> Int {
  claim result >= 0

  if self is :program(program) { program.amount.cents_for(household) } else { 0 }
}

pub spec fn highest_rates(members: [Member]) -> Int {
  members.sum(member => member.tax_rate().units)
}

pub spec fn has_name(members: [Member], role: Role, name: Str) -> Bool {
  any member in members { member.role() == role and member.name() == name }
}

// The member counts or deducts the one that has this name.
pub spec fn comes_after(member: Member, name: Str) -> Bool {
  member.needs(:program).has(name) or member.needs(:tax).has(name)
}

// The claims on a scheme use the same methods as its code, so this says what those have to return.
pub proof fn is_as_written(member: Member) {
  claim match member {
    :program(program) => member.role() is :program
      and member.name() == program.name
      and member.needs(:program) == program.counts
      and member.needs(:tax) == program.deducts
      and member.counts_other_income()
      and member.tax_rate() == 0
    :tax(tax) => member.role() is :tax
      and member.name() == tax.name
      and member.needs(:program) == tax.counts
      and member.needs(:tax).is_empty()
      and member.counts_other_income() == tax.counts_other_income
      and member.tax_rate() == highest_rate(tax)
  }
}
