// What one program or tax pays one household, at one income. A tax is a rule with no amount and no
// limit, whose withdrawals go on below zero. So it pays minus its charge.
part proofs/rule

import ./money { Amount, Money, Paid, Parts, Rate, TaxRate, max_taxed_income, rate_scale }

// A stretch of income that's withdrawn at one rate. If `end` is none, it goes on forever.
pub data Band { start: Amount, end: Amount?, rate: Rate } where start <= (end else start)

pub type Role = program | tax

// A rule's role, and for a tax, its highest rate.
pub type Kind = program | tax(TaxRate)

// A program's or a tax's terms, with its figures worked out for a household.
pub data Rule {
  amount: Amount,
  minimum: Amount = 0,
  limit: Amount? = none,
  bands: List<Band> = [],
  kind: Kind = :program,
}

pub inline fn Rule.is_tax(self) -> Bool { @kind is :tax(_) }

pub inline fn Rule.tax_rate(self) -> TaxRate {
  if @kind is :tax(rate) { rate } else { 0 }
}

// What a program's withdrawals always leave. Even a minimum doesn't raise the full amount.
pub inline fn Rule.kept(self) -> Amount { min(@minimum, @amount) }

// The most that the bands can take, in cents. A tax gets there only on `max_taxed_income`.
pub inline fn Rule.most_withdrawn(self) -> Int {
  if @kind is :tax(rate) { max_taxed_income / rate_scale * rate } else { (@amount - @kept()).units }
}

pub fn Rule.is_over_limit(self, income: Money) -> Bool { @limit is some(limit) and income > limit }

// `income` is all that this rule counts, including other benefits, less any taxes that it deducts.
// No limit or threshold is below zero, so an income that's below zero is as good as none.
pub fn Rule.payment(self, income: Money) -> Paid {
  proved require @is_sound(), @can_take(income.units)
  claim result.units == @cents_due(income.units)

  // No program charges and no tax pays. Nobody is overpaid, paid when over the limit, or docked
  // before a band begins.
  claim if @is_tax() { result <= 0 } else { 0 <= result <= @amount }
  claim result.units >= @least_paid()
  claim if @limit is some(limit) and income > limit { result == 0 }
  claim if not @is_over_limit(income) and @bands.all(band => income <= band.start) {
    result == @amount
  }

  // Within the limit, a payment is only below the minimum if nothing was withdrawn from it.
  claim if not @is_tax() and not @is_over_limit(income) { result >= @minimum or result == @amount }

  proof takes_no_more_than_most(self, income.units)
  if @is_over_limit(income) { return 0 }
  @amount - Money.units(@withdrawn(income) / rate_scale)
}

// How much the bands take. This counts in ten-thousandths of a cent, so that they're rounded once,
// together.
pub fn Rule.withdrawn(self, income: Money) -> Parts {
  claim result == min(taken(@bands, income.units), @most_withdrawn() * rate_scale)
  claim result <= @most_withdrawn() * rate_scale

  full = @most_withdrawn() * rate_scale
  var withdrawn: Parts = 0
  for band in @bands {
    top = if band.end is some(end) and end < income { end } else { income }
    if top > band.start {
      withdrawn = Int(min(withdrawn + i128((top - band.start).units) * band.rate.units, full))
    }
  }

  withdrawn
}

// The claims are written in terms of these definitions, which count in cents. They're what the code
// is checked against, so they write out 10_000 for `rate_scale`, and don't call `kept`.

pub spec fn Rule.role(self) -> Role {
  if @is_tax() { :tax } else { :program }
}

pub spec fn Rule.cents_due(self, income: Int) -> Int {
  claim if @is_tax() { result <= 0 } else { 0 <= result <= @amount.units }

  if @is_tax() { return -(taken(@bands, income) / 10_000) }
  if @limit is some(limit) and income > limit.units { return 0 }
  max(@amount.units - taken(@bands, income) / 10_000, min(@minimum.units, @amount.units))
}

pub spec fn taken(bands: [Band], income: Int) -> Int {
  claim result >= 0

  bands.sum(band => band.cents_inside(income) * band.rate.units)
}

pub spec fn Band.cents_inside(self, income: Int) -> Int {
  max(min(income, @end?.units else income) - @start.units, 0)
}

// A tax has no amount and no limit, its bands don't overlap, and none is above its highest rate.
pub spec fn Rule.is_sound(self) -> Bool {
  if @is_tax() {
    @amount == 0 and @limit is none and are_at_most(@bands, @tax_rate())
  }
}

pub spec fn are_at_most(bands: [Band], rate: Int) -> Bool {
  (every band in bands { band.rate.units <= rate })
    and every at in 1..bands.size { bands[at - 1].end == bands[at].start }
}

pub spec fn Rule.least_paid(self) -> Int { -(max_taxed_income / rate_scale) * @tax_rate() }

pub spec fn Rule.can_take(self, income: Int) -> Bool { not @is_tax() or income <= max_taxed_income }

// A program never pays more, and a tax never charges less, because its income has gone up.
pub proof fn more_income_never_pays_more(rule: Rule, low: Money, high: Money) {
  require low <= high, rule.is_sound(), rule.can_take(high.units)
  claim rule.payment(high) <= rule.payment(low)
}

// An income after tax is zero at the least. The code needn't see to that, since it changes nothing.
pub proof fn no_income_is_below_zero(rule: Rule, income: Int) {
  claim rule.cents_due(income) == rule.cents_due(max(income, 0))
}
