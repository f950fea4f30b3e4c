// Taxes as the agency states them, and what their terms come to for one household.
import ./household { Household, HouseholdError }
import ./money { Rate, max_tax_rate }
import ./rule { Rule }
import ./threshold {
  Threshold, are_bands_of, are_rising, bands_for, has_large_threshold, is_out_of_order,
}

// A tax is charged on the earnings, and on whatever else it counts.
pub data Tax {
  name: Text,
  // These go from the lowest to the highest. Nothing is charged below the first.
  thresholds: List<Threshold> = [],
  counts_other_income: Bool = false,
  // The names of the programs whose payments it's charged on.
  counts: List<Text> = [],
}

pub fn highest_rate(tax: Tax) -> Rate {
  claim every threshold in tax.thresholds { threshold.rate <= result }
  claim result == 0 or any threshold in tax.thresholds { threshold.rate == result }

  var highest: Rate = 0
  for threshold in tax.thresholds { highest = max(highest, threshold.rate) }
  highest
}

pub fn rule_for(tax: Tax, household: Household) -> Rule fails HouseholdError {
  require household.size() > 0
  proved require highest_rate(tax).units <= max_tax_rate
  claim succeeds == are_rising(tax.thresholds, household)
  claim if succeeds { is_rule_for(result, tax, household) and result.is_sound() }
  claim if fails problem { is_fault_of(problem, tax, household) }

  bands = bands_for(tax.thresholds, household, :tax, tax.name)
  Rule { amount: 0, bands, kind: :tax(highest_rate(tax).units) }
}

pub spec fn is_rule_for(rule: Rule, tax: Tax, household: Household) -> Bool {
  rule.is_tax()
    and rule.tax_rate() == highest_rate(tax).units
    and are_bands_of(rule.bands, tax.thresholds, household)
}

// The refusal names this tax, and what it says of the tax is so.
pub spec fn is_fault_of(problem: HouseholdError, tax: Tax, household: Household) -> Bool {
  match problem {
    :figure_too_large(name) => name == tax.name and has_large_threshold(tax.thresholds, household)
    :thresholds_out_of_order(name) =>
      name == tax.name and is_out_of_order(tax.thresholds, household)
    :nobody
      | :too_many_people
      | :benefits_too_large
      | :benefits_too_large_with_tax
      | :withdrawals_out_of_order(_) => false
  }
}
