part of rule

// Bands that don't overlap take no more of a rise in income than their highest rate would.
pub proof fn takes_at_most(bands: [Band], rate: Int, low: Int, high: Int) {
  require are_at_most(bands, rate), rate >= 0, low <= high
  claim taken(bands, high) - taken(bands, low) <= rate * (high - low)

  first_take_at_most(bands, rate, low, high, bands.size)
}

// The part of the income that's below the end of the first `count` bands.
pub spec fn covered(bands: [Band], count: Int, income: Int) -> Int {
  require 0 <= count <= bands.size

  if count == 0 { min(income, 0) } else { min(income, bands[count - 1].end?.units else income) }
}

proof fn first_take_at_most(bands: [Band], rate: Int, low: Int, high: Int, count: Int) {
  require are_at_most(bands, rate), rate >= 0, low <= high, 0 <= count <= bands.size
  claim taken(bands[..count], high) - taken(bands[..count], low)
    <= rate * (covered(bands, count, high) - covered(bands, count, low))

  if count > 0 {
    first_take_at_most(bands, rate, low, high, count - 1)
    band = bands[count - 1]
    inside = band.cents_inside(high) - band.cents_inside(low)
    before = covered(bands, count - 1, high) - covered(bands, count - 1, low)
    after = covered(bands, count, high) - covered(bands, count, low)
    prove inside * band.rate.units <= rate * (after - before)
  }
}

pub proof fn takes_at_most_its_rate(rule: Rule, income: Int) {
  require rule.is_tax(), rule.is_sound()
  claim taken(rule.bands, income) <= rule.tax_rate() * max(income, 0)

  if income > 0 { takes_at_most(rule.bands, rule.tax_rate(), 0, income) }
}

pub proof fn takes_no_more_than_most(rule: Rule, income: Int) {
  require rule.is_sound(), rule.can_take(income)
  claim if rule.is_tax() {
    taken(rule.bands, income) <= rule.most_withdrawn() * rate_scale
  }

  claim rule.cents_due(income) >= rule.least_paid()

  if rule.is_tax() { takes_at_most_its_rate(rule, income) }
}

pub proof fn due_is_between(rule: Rule, low: Int, income: Int, high: Int) {
  require low <= income <= high
  claim rule.cents_due(high) <= rule.cents_due(income) <= rule.cents_due(low)
}
