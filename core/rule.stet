// What one program pays one household, at one income.
import ./money { Amount, Money, Parts, Rate, rate_scale }

// A stretch of income that's withdrawn at one rate. If `end` is none, it goes on forever.
pub data Band { start: Amount, end: Amount?, rate: Rate } where start <= (end else start)

// A program's terms, with its figures worked out for a household.
pub data Rule { amount: Amount, limit: Amount? = none, bands: List<Band> = [] }

pub fn Rule.is_over_limit(self, income: Money) -> Bool { @limit is some(limit) and income > limit }

// `income` is all that this program counts, including other benefits.
pub fn Rule.payment(self, income: Money) -> Amount {
  claim result.units == @cents_due(income.units)

  // Nobody is charged, overpaid, paid when over the limit, or docked before a band begins.
  claim 0 <= result <= @amount
  claim if @limit is some(limit) and income > limit { result == 0 }
  claim if not @is_over_limit(income) and @bands.all(band => income <= band.start) {
    result == @amount
  }

  if @is_over_limit(income) { return 0 }
  @amount - Money.units(@withdrawn(income) / rate_scale)
}

// How much of the amount the bands take back. This counts in ten-thousandths of a cent, so that
// they're rounded once, together.
pub fn Rule.withdrawn(self, income: Money) -> Parts {
  claim result == min(taken(@bands, income.units), @amount.units * rate_scale)
  claim result <= @amount.units * rate_scale

  full = @amount.units * rate_scale
  var withdrawn: Parts = 0
  for band in @bands {
    top = if band.end is some(end) and end < income { end } else { income }
    if top > band.start {
      withdrawn = Int(min(withdrawn + i128((top - band.start).units) * band.rate.units, full))
    }
  }

  withdrawn
}

// The claims are written in terms of these definitions, which count in cents.

pub spec fn Rule.cents_due(self, income: Int) -> Int {
  claim 0 <= result <= @amount.units

  if @limit is some(limit) and income > limit.units { return 0 }
  max(@amount.units - taken(@bands, income) / 10_000, 0)
}

pub spec fn taken(bands: [Band], income: Int) -> Int {
  claim result >= 0

  bands.sum(band => band.cents_inside(income) * band.rate.units)
}

pub spec fn Band.cents_inside(self, income: Int) -> Int {
  max(min(income, @end?.units else income) - @start.units, 0)
}

// A program never pays more because the income that it counts has gone up.
pub proof fn more_income_never_pays_more(rule: Rule, low: Money, high: Money) {
  require low <= high
  claim rule.payment(high) <= rule.payment(low)
}
