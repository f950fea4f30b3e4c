part of vector

spec fn FloatRule.is_made_from(self, rule: Rule) -> Bool {
  is_exactly(@amount, rule.amount.units)
    and is_exactly(@full, rule.most_withdrawn() * rate_scale)
    and is_exactly(@limit, rule.limit?.units else endless)
    and @bands.size == rule.bands.size
    and every at, band in @bands {
      is_exactly(band.start, rule.bands[at].start.units)
        and is_exactly(band.width, width_of(rule.bands[at]))
        and identical(band.rate, F64(rule.bands[at].rate.units))
    }
}

// The row has what the entry at `at` pays, at earnings from `first` up.
spec fn is_paid(row: Row, plan: Plan, first: Int, at: Int) -> Bool {
  0 <= at < plan.entries.size
    and every k in 0..lanes { is_exactly(row[k], plan.paid_at(first + k, at)) }
}

spec fn skips_only_spent(is_paying: [Bool], plan: Plan, earnings: Int) -> Bool {
  is_paying.size == plan.entries.size and every at, entry in plan.entries {
    is_paying[at] or entry.rule.cents_due(plan.own_at(earnings)) == 0
  }
}

proof fn spent_for_good(is_paying: [Bool], plan: Plan, earnings: Int, higher: Int) {
  require skips_only_spent(is_paying, plan, earnings), earnings <= higher
  claim skips_only_spent(is_paying, plan, higher)
}

proof fn pays_nothing(is_paying: [Bool], plan: Plan, first: Int, at: Int) {
  require skips_only_spent(is_paying, plan, first), 0 <= at < is_paying.size, not is_paying[at]
  claim every k in 0..lanes { plan.paid_at(first + k, at) == 0 }
}

// What the first `count` bands withdraw, in ten-thousandths of a cent.
spec fn withdrawn_by(rule: Rule, count: Int, income: Int) -> Int {
  require 0 <= count <= rule.bands.size

  min(taken(rule.bands[..count], income), rule.most_withdrawn() * rate_scale)
}

proof fn withdraws_exactly(
  rule: FloatRule,
  plain: Rule,
  at: Int,
  income: F64,
  cents: Int,
  withdrawn: F64,
) {
  require rule.is_made_from(plain), 0 <= at < plain.bands.size, 0 <= cents <= endless
  require is_exactly(income, cents), is_exactly(withdrawn, withdrawn_by(plain, at, cents))
  claim is_exactly(
    rule.bands[at].withdraw(income, withdrawn, rule.full),
    withdrawn_by(plain, at + 1, cents),
  )

  (band, start) = (rule.bands[at], plain.bands[at].start.units)
  excess = at_least_zero(income - band.start)
  subtracts_exactly(income, band.start, cents, start)

  inside = plain.bands[at].cents_inside(cents)

  rate = plain.bands[at].rate.units
  product = whole_product(at_most(excess, band.width), band.rate)
  multiplies_exactly(at_most(excess, band.width), inside, rate, inside * rate)
  before = withdrawn_by(plain, at, cents)
  adds_up_to_full(
    withdrawn,
    product,
    rule.full,
    before,
    inside * rate,
    plain.most_withdrawn() * rate_scale,
  )
}

// A larger product may be inexact, but then the whole amount is withdrawn anyway.
spec fn is_exact_or_too_much(x: F64, parts: Int) -> Bool {
  if parts <= most_parts { is_exactly(x, parts) } else { 1e15 <= x <= 1e40 }
}

proof fn multiplies_exactly(x: F64, a: Int, b: Int, product: Int) {
  require is_exactly(x, a), 0 <= a <= endless, 0 <= b < 1 << 63, product == a * b
  claim is_exact_or_too_much(whole_product(x, F64(b)), product)

  near = x.mul_add(F64(b), 0.5)
  prove near == F64(a).mul_add(F64(b), 0.5)
  if product <= most_parts { floors_exactly(near, product) } else { stays_too_much(a, b, product) }
}

proof fn stays_too_much(a: Int, b: Int, product: Int) {
  require 0 <= a <= 1 << 40, 0 <= b < 1 << 63, product == a * b, product > most_parts
  claim 1e15 < F64(a).mul_add(F64(b), 0.5) < 1e40
}

proof fn adds_up_to_full(x: F64, y: F64, full: F64, a: Int, b: Int, most: Int) {
  require is_exactly(x, a), is_exact_or_too_much(y, b), is_exactly(full, most)
  require 0 <= a <= most <= most_parts, 0 <= b
  claim is_exactly(at_most(x + y, full), min(a + b, most))

  if b <= most_parts { adds_exactly(x, y, a, b) }
}

proof fn pays_exactly(rule: FloatRule, plain: Rule, income: F64, cents: Int, withdrawn: F64) {
  spec parts = withdrawn_by(plain, plain.bands.size, cents)

  require rule.is_made_from(plain), 0 <= cents <= endless
  require is_exactly(income, cents), is_exactly(withdrawn, parts)

  claim is_exactly(rule.payment(income, withdrawn), plain.cents_due(cents))

  divides_exactly(withdrawn, parts / rate_scale, parts % rate_scale)
  subtracts_exactly(rule.amount, whole_cents(withdrawn), plain.amount.units, parts / rate_scale)
}

proof fn divides_exactly(x: F64, cents: Int, parts: Int) {
  require 0 <= cents <= max_cents,
    0 <= parts < rate_scale,
    is_exactly(x, cents * rate_scale + parts)
  claim is_exactly(whole_cents(x), cents)

  floors_exactly(x.mul_add(0.0001, 0.00003), cents)
}
