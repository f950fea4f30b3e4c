// The thresholds at which a program's or a tax's rate changes, and the bands of income that they
// make for one household.
import ./figure { Figure, amount_for }
import ./household { Household, HouseholdError }
import ./money { Rate, max_cents }
import ./rule { Band, Role }

// The rate applies to the income between `above` and the next one's `above`.
pub data Withdrawal { above: Figure, rate: Rate }

// The same type under the name that a tax uses, as does the code that serves both.
pub type Threshold = Withdrawal

// `role` and `owner` say whose thresholds they are, for a refusal.
pub fn bands_for(
  thresholds: [Threshold],
  household: Household,
  role: Role,
  owner: Str,
) -> List<Band> fails HouseholdError {
  require household.size() > 0
  claim succeeds == are_rising(thresholds, household)
  claim if succeeds { are_bands_of(result, thresholds, household) }
  claim if fails problem {
    match problem {
      :figure_too_large(name) => name == owner and has_large_threshold(thresholds, household)
      :withdrawals_out_of_order(name) =>
        role is :program and name == owner and is_out_of_order(thresholds, household)
      :thresholds_out_of_order(name) =>
        role is :tax and name == owner and is_out_of_order(thresholds, household)
      else => false
    }
  }

  var bands = List<Band>()
  for done, threshold in thresholds {
    invariant are_bands_of(bands, thresholds[..done], household)

    start = amount_for(threshold.above, household, owner)
    if edit bands.last() is some(previous) {
      // Sorting them would hide a slip in the agency's tables.
      if start < previous.start { fail out_of_order(role, owner) }
      previous.end = start
    }

    bands.push(Band { start, end: none, rate: threshold.rate })
  }

  bands
}

fn out_of_order(role: Role, owner: Str) -> HouseholdError {
  match role {
    :program => :withdrawals_out_of_order(owner)
    :tax => :thresholds_out_of_order(owner)
  }
}

// Each threshold is within the limit on figures, and none is below the one before it.
pub spec fn are_rising(thresholds: [Threshold], household: Household) -> Bool {
  every at, threshold in thresholds {
    start = threshold.above.cents_for(household)
    start <= max_cents and (at == 0 or thresholds[at - 1].above.cents_for(household) <= start)
  }
}

pub spec fn is_out_of_order(thresholds: [Threshold], household: Household) -> Bool {
  any at in 1..thresholds.size {
    thresholds[at].above.cents_for(household) < thresholds[at - 1].above.cents_for(household)
  }
}

pub spec fn has_large_threshold(thresholds: [Threshold], household: Household) -> Bool {
  any threshold in thresholds { threshold.above.cents_for(household) > max_cents }
}

// Each threshold has a band, which ends where the next one starts.
pub spec fn are_bands_of(bands: [Band], thresholds: [Threshold], household: Household) -> Bool {
  bands.size == thresholds.size and every at, band in bands {
    band.start.units == thresholds[at].above.cents_for(household)
      and band.rate == thresholds[at].rate
      and band.end == bands.get(at + 1)?.start
  }
}
