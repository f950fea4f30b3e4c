part of vector

spec fn FloatRule.is_made_from(self, rule: Rule) -> Bool {
  match self {
    :program(program) => program.is_made_from(rule)
    :tax(tax) => tax.is_made_from(rule)
  }
}

spec fn FloatProgram.is_made_from(self, rule: Rule) -> Bool {
  not rule.is_tax()
    and is_exactly(@amount, rule.amount.units)
    and is_exactly(@most_withdrawn, rule.most_withdrawn() * rate_scale)
    and is_exactly(@limit, rule.limit?.units else float_endless)
    and @bands.size == rule.bands.size
    and every at, band in @bands {
      band.span.is_made_from(rule.bands[at])
        and identical(band.rate, F64(rule.bands[at].rate.units))
    }
}

spec fn FloatTax.is_made_from(self, rule: Rule) -> Bool {
  rule.is_tax() and @bands.size == rule.bands.size and every at, band in @bands {
    band.span.is_made_from(rule.bands[at])
      and identical(band.percents, F64(rule.bands[at].rate.units / 100))
      and identical(band.rest, F64(rule.bands[at].rate.units % 100))
  }
}

spec fn Span.is_made_from(self, band: Band) -> Bool {
  is_exactly(@start, band.start.units) and is_exactly(@width, width_of(band))
}

// The row has what the entry at `at` pays, at earnings from `first` up.
spec fn is_paid(row: Row, plan: Plan, first: Int, at: Int) -> Bool {
  0 <= at < plan.entries.size
    and every k in 0..lanes { is_exactly(row[k], plan.paid_at(first + k, at)) }
}

// The entry at `at` pays this amount at all earnings in `from..to`.
spec fn pays_throughout(amount: Amount, plan: Plan, from: Int, to: Int, at: Int) -> Bool {
  0 <= at < plan.entries.size
    and every earnings in from..to { plan.paid_at(earnings, at) == amount.units }
}

spec fn are_settled(settled: [Amount?], plan: Plan, from: Int, to: Int) -> Bool {
  settled.size == plan.entries.size and every at, known in settled {
    if known is some(amount) { pays_throughout(amount, plan, from, to, at) }
  }
}

proof fn pays_between(plan: Plan, lowest: Int, size: Int, at: Int) {
  require 0 <= at < plan.entries.size, plan.entries[at].can_settle()

  spec entry = plan.entries[at]
  spec least = plan.own_at(lowest)
  spec most = least + 100 * size + amounts_counted(plan, at, entry.counts.size)
  claim every earnings in lowest..lowest + size {
    entry.rule.cents_due(most) <= plan.paid_at(earnings, at) <= entry.rule.cents_due(least)
  } by {
    // It counts at least nothing, and at most the full amounts.
    counted_are_at_most(plan, earnings, at, entry.counts.size)
  }
}

proof fn row_is_settled(settled: [Amount?], plan: Plan, from: Int, to: Int, first: Int) {
  require are_settled(settled, plan, from, to), from <= first, first + lanes <= to
  claim are_settled(settled, plan, first, first + lanes)
}

// What the first `count` bands withdraw, in ten-thousandths of a cent.
spec fn withdrawn_by(rule: Rule, count: Int, income: Int) -> Int {
  require 0 <= count <= rule.bands.size

  min(taken(rule.bands[..count], income), rule.most_withdrawn() * rate_scale)
}

proof fn withdraws_exactly(
  rule: FloatProgram,
  plain: Rule,
  at: Int,
  income: F64,
  cents: Int,
  withdrawn: F64,
) {
  require rule.is_made_from(plain),
    0 <= at < plain.bands.size,
    -float_endless <= cents <= float_endless
  require is_exactly(income, cents), is_exactly(withdrawn, withdrawn_by(plain, at, cents))
  claim is_exactly(
    rule.bands[at].withdraw(income, withdrawn, rule.most_withdrawn),
    withdrawn_by(plain, at + 1, cents),
  )

  (band, start) = (rule.bands[at], plain.bands[at].start.units)
  excess = at_least_zero(income - band.span.start)
  subtracts_exactly(income, band.span.start, cents, start)

  inside = plain.bands[at].cents_inside(cents)

  rate = plain.bands[at].rate.units
  product = whole_product(at_most(excess, band.span.width), band.rate)
  multiplies_exactly(at_most(excess, band.span.width), inside, rate, inside * rate)
  before = withdrawn_by(plain, at, cents)
  adds_up_to_full(
    withdrawn,
    product,
    rule.most_withdrawn,
    before,
    inside * rate,
    plain.most_withdrawn() * rate_scale,
  )
}

const largest_full = max_cents * rate_scale

// A larger product may be inexact, but then all that can be is withdrawn anyway.
spec fn is_exact_or_too_much(x: F64, parts: Int) -> Bool {
  if parts <= largest_full { is_exactly(x, parts) } else { 1e15 <= x <= 1e40 }
}

proof fn multiplies_exactly(x: F64, a: Int, b: Int, product: Int) {
  require is_exactly(x, a), 0 <= a <= float_endless, 0 <= b < 1 << 63, product == a * b
  claim is_exact_or_too_much(whole_product(x, F64(b)), product)

  near = x.mul_add(F64(b), 0.5)
  prove near == F64(a).mul_add(F64(b), 0.5)
  if product <= largest_full {
    floors_exactly(near, product)
  } else {
    stays_too_much(a, b, product)
  }
}

proof fn stays_too_much(a: Int, b: Int, product: Int) {
  require 0 <= a <= 1 << 40, 0 <= b < 1 << 63, product == a * b, product > largest_full
  claim 1e15 < F64(a).mul_add(F64(b), 0.5) < 1e40
}

proof fn adds_up_to_full(x: F64, y: F64, full: F64, a: Int, b: Int, most: Int) {
  require is_exactly(x, a), is_exact_or_too_much(y, b), is_exactly(full, most)
  require 0 <= a <= most <= largest_full, 0 <= b
  claim is_exactly(at_most(x + y, full), min(a + b, most))

  if b <= largest_full { adds_exactly(x, y, a, b) }
}

proof fn pays_exactly(rule: FloatProgram, plain: Rule, income: F64, cents: Int, withdrawn: F64) {
  spec parts = withdrawn_by(plain, plain.bands.size, cents)

  require rule.is_made_from(plain), -float_endless <= cents <= float_endless
  require is_exactly(income, cents), is_exactly(withdrawn, parts)

  claim is_exactly(rule.payment(income, withdrawn), plain.cents_due(cents))

  divides_exactly(withdrawn, parts / rate_scale, parts % rate_scale)
  subtracts_exactly(rule.amount, whole_cents(withdrawn), plain.amount.units, parts / rate_scale)
}

proof fn divides_exactly(x: F64, cents: Int, parts: Int) {
  require 0 <= cents <= max_cents,
    0 <= parts < rate_scale,
    is_exactly(x, cents * rate_scale + parts)
  claim is_exactly(whole_cents(x), cents)

  floors_exactly(x.mul_add(0.0001, 0.00005), cents)
}

spec fn is_taxable(rule: Rule, cents: Int) -> Bool {
  rule.is_tax() and rule.is_sound() and -float_endless <= cents <= max_taxed_income
}

// What the whole percents of the first `count` bands' rates take, and what the rest of them do.
spec fn percents_of(rule: Rule, count: Int, cents: Int) -> Int {
  require 0 <= count <= rule.bands.size

  rule.bands[..count].sum(band => band.cents_inside(cents) * (band.rate.units / 100))
}

spec fn rest_of(rule: Rule, count: Int, cents: Int) -> Int {
  require 0 <= count <= rule.bands.size

  rule.bands[..count].sum(band => band.cents_inside(cents) * (band.rate.units % 100))
}

spec fn is_charged(percents: F64, rest: F64, rule: Rule, count: Int, cents: Int) -> Bool {
  opaque

  0 <= count <= rule.bands.size
    and is_exactly(percents, percents_of(rule, count, cents))
    and is_exactly(rest, rest_of(rule, count, cents))
}

proof fn splits_the_charge(rule: Rule, count: Int, cents: Int) {
  require is_taxable(rule, cents), 0 <= count <= rule.bands.size

  spec most = 99 * max(covered(rule.bands, count, cents), 0)
  claim 100 * percents_of(rule, count, cents) + rest_of(rule, count, cents)
    == taken(rule.bands[..count], cents)
  claim 0 <= percents_of(rule, count, cents) <= most and 0 <= rest_of(rule, count, cents) <= most

  if count > 0 {
    splits_the_charge(rule, count - 1, cents)
    (inside, rate) = (rule.bands[count - 1].cents_inside(cents), rule.bands[count - 1].rate.units)
    prove 0 <= inside * (rate / 100) <= 99 * inside and 0 <= inside * (rate % 100) <= 99 * inside
  }
}

proof fn charges_exactly(
  rule: FloatTax,
  plain: Rule,
  at: Int,
  income: F64,
  cents: Int,
  percents: F64,
  rest: F64,
) {
  require rule.is_made_from(plain), 0 <= at < plain.bands.size, is_taxable(plain, cents)
  require is_exactly(income, cents), is_charged(percents, rest, plain, at, cents)

  spec band = rule.bands[at]
  spec rate = plain.bands[at].rate.units
  claim is_charged(
    band.span.charge(income, band.percents, percents),
    band.span.charge(income, band.rest, rest),
    plain,
    at + 1,
    cents,
  )
  claim income > band.span.start or is_charged(percents, rest, plain, at + 1, cents)

  inside = plain.bands[at].cents_inside(cents)
  splits_the_charge(plain, at, cents)
  subtracts_exactly(income, band.span.start, cents, plain.bands[at].start.units)
  adds_a_product(
    band.span.inside(income),
    inside,
    rate / 100,
    percents,
    percents_of(plain, at, cents),
  )
  adds_a_product(band.span.inside(income), inside, rate % 100, rest, rest_of(plain, at, cents))
}

proof fn adds_a_product(x: F64, a: Int, b: Int, sum: F64, before: Int) {
  require is_exactly(x, a), is_exactly(sum, before), 0 <= a <= float_endless, 0 <= b < 100
  require 0 <= before <= 100 * float_endless
  claim is_exactly(sum + whole_product(x, F64(b)), before + a * b)

  multiplies_exactly(x, a, b, a * b)
  adds_exactly(sum, whole_product(x, F64(b)), before, a * b)
}

proof fn pays_minus_charge(plain: Rule, cents: Int, percents: F64, rest: F64) {
  require is_taxable(plain, cents), is_charged(percents, rest, plain, plain.bands.size, cents)
  claim is_exactly(minus_charge(percents, rest), plain.cents_due(cents))

  splits_the_charge(plain, plain.bands.size, cents)
  (high, low) =
    (percents_of(plain, plain.bands.size, cents), rest_of(plain, plain.bands.size, cents))
  divides_by_100(rest, low / 100, low % 100)
  adds_exactly(percents, hundredth(rest), high, low / 100)
  sum = high + low / 100
  divides_by_100(percents + hundredth(rest), sum / 100, sum % 100)
  subtracts_exactly(to_float(0), hundredth(percents + hundredth(rest)), 0, sum / 100)
}

proof fn divides_by_100(x: F64, whole: Int, rest: Int) {
  require 0 <= whole <= float_endless, 0 <= rest < 100, is_exactly(x, whole * 100 + rest)
  claim is_exactly(hundredth(x), whole)

  floors_exactly(x.mul_add(0.01, 0.005), whole)
}
