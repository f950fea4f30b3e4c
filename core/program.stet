// Programs as the agency states them, and what their terms come to for one household.
import ./figure { Figure, amount_for }
import ./household { Household, HouseholdError }
import ./money { max_cents }
import ./rule { Rule }
import ./threshold {
  Withdrawal, are_bands_of, are_rising, bands_for, has_large_threshold, is_out_of_order,
}

pub data Program {
  name: Text,
  // What it pays before any withdrawal.
  amount: Figure,
  // Withdrawals stop here. If it's above `amount`, that's paid, with nothing withdrawn.
  minimum: Figure? = none,
  // The highest income at which it pays anything.
  income_limit: Figure? = none,
  // These go from the lowest threshold to the highest.
  withdrawals: List<Withdrawal> = [],
  // The names of the programs whose payments it counts as income.
  counts: List<Text> = [],
  // The names of the taxes whose charges come off that income.
  deducts: List<Text> = [],
}

pub fn rule_for(program: Program, household: Household) -> Rule fails HouseholdError {
  require household.size() > 0
  claim succeeds == program.suits(household)
  claim if succeeds { is_rule_for(result, program, household) }
  claim if fails problem { is_fault_of(problem, program, household) }

  var rule = Rule { amount: amount_for(program.amount, household, program.name) }
  if program.income_limit is some(limit) { rule.limit = amount_for(limit, household, program.name) }
  if program.minimum is some(least) { rule.minimum = amount_for(least, household, program.name) }
  rule.bands = bands_for(program.withdrawals, household, :program, program.name)
  rule
}

pub spec fn Program.minimum_for(self, household: Household) -> Int {
  if @minimum is some(minimum) { minimum.cents_for(household) } else { 0 }
}

// Whether the program's figures are within the limit for this household, and its thresholds rise.
pub spec fn Program.suits(self, household: Household) -> Bool {
  @amount.cents_for(household) <= max_cents
    and @minimum_for(household) <= max_cents
    and (if @income_limit is some(limit) { limit.cents_for(household) <= max_cents })
    and are_rising(@withdrawals, household)
}

// The refusal names this program, and what it says of the program is so.
pub spec fn is_fault_of(problem: HouseholdError, program: Program, household: Household) -> Bool {
  match problem {
    :figure_too_large(name) => name == program.name and has_large_figure(program, household)
    :withdrawals_out_of_order(name) =>
      name == program.name and is_out_of_order(program.withdrawals, household)
    :nobody
      | :too_many_people
      | :benefits_too_large
      | :benefits_too_large_with_tax
      | :thresholds_out_of_order(_) => false
  }
}

spec fn has_large_figure(program: Program, household: Household) -> Bool {
  program.amount.cents_for(household) > max_cents
    or program.minimum_for(household) > max_cents
    or (program.income_limit is some(limit) and limit.cents_for(household) > max_cents)
    or has_large_threshold(program.withdrawals, household)
}

pub spec fn is_rule_for(rule: Rule, program: Program, household: Household) -> Bool {
  not rule.is_tax()
    and has_figures_of(rule, program, household)
    and are_bands_of(rule.bands, program.withdrawals, household)
}

spec fn has_figures_of(rule: Rule, program: Program, household: Household) -> Bool {
  rule.amount.units == program.amount.cents_for(household)
    and rule.minimum.units == program.minimum_for(household)
    and if program.income_limit is some(limit) {
      rule.limit is some(amount) and amount.units == limit.cents_for(household)
    } else {
      rule.limit is none
    }
}
