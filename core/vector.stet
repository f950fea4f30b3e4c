// Works out every program and tax at 32 incomes at once, one in each lane. This needs no stretches,
// so it's used where they're too short to pay, and for the search past the end of a curve.
//
// The lanes are floats, since AVX2 can't multiply or divide 64-bit integers, and 32-bit ones would
// stop at a few million. Each holds a whole number, and the claims say which.
part proofs/vector

import masks
import ./exact {
  adds_exactly, converts_exactly, floors_exactly, is_exactly, subtracts_exactly, to_float, to_money,
}
import ./money { Amount, Money, max_cents, max_taxed_income, rate_scale }
import ./plan {
  Earnings, Plan, amounts_counted, counted_are_at_most, counted_are_bounded,
  net_benefits_are_bounded, top_earnings,
}
import ./rule { Band, Rule, covered, taken }

// An entry's steps each wait for the last, so it takes several vectors to keep the processor busy.
// This was faster than 8, 16 or 128.
pub const lanes = 32

// How many incomes are worked out between looks for programs whose payments have settled.
const settle_interval = 4096

// Above any income, in cents. It stands for a missing end or limit. A piece's `endless` is too
// large for that here, since a float has to hold this one's differences and products exactly.
const float_endless = 1_000_000_000_000

pub type Row = [F64; lanes]

// A rule's figures as floats, in cents. Each role has just the fields that it uses.
type FloatRule = program(FloatProgram) | tax(FloatTax)

// `most_withdrawn` is in ten-thousandths of a cent, since each rate is in ten-thousandths.
type FloatProgram { amount: F64, most_withdrawn: F64, limit: F64, bands: List<ProgramBand> }
type ProgramBand { span: Span, rate: F64 }

// A charge can be too large for a float to be proved to hold its ten-thousandths of a cent. So each
// rate is split into its whole percents and the rest, and what those take is added up separately.
type FloatTax { bands: List<TaxBand> }
type TaxBand { span: Span, percents: F64, rest: F64 }

// The incomes that a band covers.
type Span { start: F64, width: F64 }

// Sets `totals[n]` to the take-home at earnings of `lowest + n`.
pub fn fill_curve(plan: Plan, lowest: Earnings, edit totals: [Money]) {
  require lowest + totals.size <= top_earnings
  claim plan.has_totals(lowest, totals)

  rules = plan.entries.map(entry => to_floats(entry.rule))
  for start in 0..totals.size by settle_interval {
    end = min(start + settle_interval, totals.size)
    fill_rows(plan, rules, lowest + start, edit totals[start..end])
  }
}

// What each entry pays at `size` incomes from `lowest` up, if that's surely the same at them all.
fn settled_payments(plan: Plan, lowest: Earnings, size: Size) -> List<Amount?> {
  require size <= settle_interval + lanes
  claim are_settled(result, plan, lowest, lowest + size)

  List.filled_by(plan.entries.size, at => settled_payment(plan, lowest, size, at))
}

// Counted benefits only add to income, and more income never pays more.
inline fn settled_payment(plan: Plan, lowest: Earnings, size: Size, at: Size) -> Amount? {
  proved require size <= settle_interval + lanes, at < plan.entries.size
  claim if result is some(amount) { pays_throughout(amount, plan, lowest, lowest + size, at) }

  entry = plan.entries[at]
  if not entry.can_settle() { return none }
  least = plan.own_income(lowest)
  paid: Amount = entry.rule.payment(least)
  proof pays_between(plan, lowest, size, at)
  if paid == 0 { return paid }

  most = least + Money.units(100 * size + plan.most_benefits_counted(at))
  if entry.rule.payment(most) == paid { paid } else { none }
}

fn to_floats(rule: Rule) -> FloatRule {
  claim result.is_made_from(rule)

  if rule.is_tax() { :tax(tax_floats(rule)) } else { :program(program_floats(rule)) }
}

inline fn program_floats(rule: Rule) -> FloatProgram {
  proved require not rule.is_tax()
  claim result.is_made_from(rule)

  FloatProgram {
    amount: to_float(rule.amount.units),
    most_withdrawn: to_float(rule.most_withdrawn() * rate_scale),
    limit: to_float(rule.limit?.units else float_endless),
    bands: rule.bands.map(band => ProgramBand { span: span_of(band), rate: F64(band.rate.units) }),
  }
}

inline fn tax_floats(rule: Rule) -> FloatTax {
  proved require rule.is_tax()
  claim result.is_made_from(rule)

  FloatTax {
    bands: rule.bands.map(band => TaxBand {
      span: span_of(band),
      percents: F64(band.rate.units / 100),
      rest: F64(band.rate.units % 100),
    }),
  }
}

inline fn span_of(band: Band) -> Span {
  Span { start: to_float(band.start.units), width: to_float(width_of(band)) }
}

fn width_of(band: Band) -> Int { (band.end?.units else float_endless) - band.start.units }

simd fn fill_rows(plan: Plan, rules: [FloatRule], lowest: Earnings, edit totals: [Money]) {
  require rules.size == plan.entries.size, lowest + totals.size <= top_earnings
  require totals.size <= settle_interval
  proved require every at, rule in rules { rule.is_made_from(plan.entries[at].rule) }
  claim plan.has_totals(lowest, totals)

  settled = settled_payments(plan, lowest, totals.size + lanes)  // The last row may overhang.
  var paid = List.filled(rules.size, [0.0; lanes]), at: Size = 0
  while at < totals.size {
    proof row_is_settled(settled, plan, lowest, lowest + totals.size + lanes, lowest + at)
    row = evaluate_row(plan, rules, settled, lowest + at, edit paid)
    prove every k in 0..lanes { to_money(row[k]).units == plan.total_at(lowest + at + k) } by {
      net_benefits_are_bounded(plan, lowest + at + k, rules.size)
      converts_exactly(row[k], plan.total_at(lowest + at + k))
    }

    if at + lanes <= totals.size {
      for k in 0..lanes { totals[at + k] = to_money(row[k]) }
    } else {
      for k in 0..totals.size - at { totals[at + k] = to_money(row[k]) }
    }

    at += lanes
  }
}

// Returns take-home at earnings of `first` and the 31 after it, and leaves the payments of each
// entry that hasn't run out in `paid`.
inline fn evaluate_row(
  plan: Plan,
  rules: [FloatRule],
  settled: [Amount?],
  first: Earnings,
  edit paid: [Row],
) -> Row {
  require rules.size == plan.entries.size, settled.size == rules.size, paid.size == rules.size
  proved require every at, rule in rules { rule.is_made_from(plan.entries[at].rule) }
  proved require are_settled(settled, plan, first, first + lanes)
  claim every k in 0..lanes { is_exactly(result[k], plan.total_at(first + k)) }

  own = to_float(plan.own_income(first).units)
  earned = to_float(first * 100)
  var total = incomes_from(own, proof_only(plan.own_at(first)))
  for at, rule in rules {
    invariant every k in 0..lanes {
      is_exactly(total[k], plan.own_at(first + k) + plan.paid_before(first + k, at))
    }

    if has_run_out(settled[at]) { continue }

    payment = if settled[at] is some(amount) {
      [to_float(amount.units); lanes]
    } else {
      base = if plan.entries[at].counts_other_income { own } else { earned }
      income = counted_incomes(plan, at, proof_only(first), base, settled, paid)
      match rule {
        :program(program) =>
          payments(program, income, proof_only(plan), proof_only(first), proof_only(at))
        :tax(tax) => minus_charges(tax, income, proof_only(plan), proof_only(first), proof_only(at))
      }
    }

    prove every k in 0..lanes {
      is_exactly(
        total[k] + payment[k],
        plan.own_at(first + k) + plan.paid_before(first + k, at + 1),
      )
    } by {
      net_benefits_are_bounded(plan, first + k, at + 1)
      so_far = plan.own_at(first + k) + plan.paid_before(first + k, at)
      adds_exactly(total[k], payment[k], so_far, plan.paid_at(first + k, at))
    }

    total = sum_of(total, payment)
    paid[at] = payment
  }

  total
}

inline fn has_run_out(settled: Amount?) -> Bool { settled is some(amount) and amount == 0 }

inline fn incomes_from(start: F64, first: ProofOnly<Int>) -> Row {
  proved require is_exactly(start, first), 0 <= first <= float_endless
  claim every k in 0..lanes { is_exactly(result[k], first + 100 * k) }

  prove every k in 0..lanes { is_exactly(start + to_float(k * 100), first + 100 * k) } by {
    adds_exactly(start, to_float(k * 100), first, k * 100)
  }

  var incomes = [0.0; lanes]
  for k in 0..lanes { incomes[k] = start + to_float(k * 100) }
  incomes
}

// The incomes that the entry at `at` is tested on.
inline fn counted_incomes(
  plan: Plan,
  at: Size,
  first: ProofOnly<Earnings>,
  base: F64,
  settled: [Amount?],
  paid: [Row],
) -> Row {
  proved require at < plan.entries.size == paid.size,
    are_settled(settled, plan, first, first + lanes)
  proved require is_exactly(base, plan.base_at(plan.entries[at], first))
  proved require every done in 0..at {
    if not has_run_out(settled[done]) { is_paid(paid[done], plan, first, done) }
  }

  claim every k in 0..lanes { is_exactly(result[k], plan.income_at(first + k, at)) }

  spec entry = plan.entries[at]
  var income = incomes_from(base, proof_only(plan.base_at(entry, first)))
  for done, counted in plan.entries[at].counts {
    invariant every k in 0..lanes {
      is_exactly(
        income[k],
        plan.base_at(entry, first + k) + plan.counted_before(first + k, at, done),
      )
    }

    if has_run_out(settled[counted]) { continue }

    prove every k in 0..lanes {
      so_far = plan.base_at(entry, first + k) + plan.counted_before(first + k, at, done + 1)
      is_exactly(income[k] + paid[counted][k], so_far)
    } by {
      counted_are_bounded(plan, first + k, at, done + 1)
      so_far = plan.base_at(entry, first + k) + plan.counted_before(first + k, at, done)
      adds_exactly(income[k], paid[counted][k], so_far, plan.paid_at(first + k, counted))
    }

    income = sum_of(income, paid[counted])
  }

  income
}

inline fn payments(
  rule: FloatProgram,
  income: Row,
  plan: ProofOnly<Plan>,
  first: ProofOnly<Earnings>,
  at: ProofOnly<Size>,
) -> Row {
  proved require at < plan.entries.size, rule.is_made_from(plan.entries[at].rule)
  proved require every k in 0..lanes { is_exactly(income[k], plan.income_at(first + k, at)) }
  claim is_paid(result, plan, first, at)

  spec plain = plan.entries[at].rule
  prove every k in 0..lanes {
    -float_endless <= plan.income_at(first + k, at) <= float_endless
  } by {
    counted_are_bounded(plan, first + k, at, plan.entries[at].counts.size)
  }

  var withdrawn = [to_float(0); lanes]
  for done, band in rule.bands {
    invariant every k in 0..lanes {
      is_exactly(withdrawn[k], withdrawn_by(plain, done, plan.income_at(first + k, at)))
    }

    prove every k in 0..lanes {
      parts = withdrawn_by(plain, done + 1, plan.income_at(first + k, at))
      is_exactly(band.withdraw(income[k], withdrawn[k], rule.most_withdrawn), parts)
    } by {
      withdraws_exactly(rule, plain, done, income[k], plan.income_at(first + k, at), withdrawn[k])
    }

    var more = [0.0; lanes]
    for k in 0..lanes {
      more[k] = band.withdraw(income[k], withdrawn[k], rule.most_withdrawn)
    }

    withdrawn = more
  }

  prove every k in 0..lanes {
    is_exactly(rule.payment(income[k], withdrawn[k]), plan.paid_at(first + k, at))
  } by {
    pays_exactly(rule, plain, income[k], plan.income_at(first + k, at), withdrawn[k])
  }

  var payment = [0.0; lanes]
  for k in 0..lanes { payment[k] = rule.payment(income[k], withdrawn[k]) }
  payment
}

// As `payments`, for a tax.
inline fn minus_charges(
  rule: FloatTax,
  income: Row,
  plan: ProofOnly<Plan>,
  first: ProofOnly<Earnings>,
  at: ProofOnly<Size>,
) -> Row {
  proved require at < plan.entries.size, rule.is_made_from(plan.entries[at].rule)
  proved require every k in 0..lanes { is_exactly(income[k], plan.income_at(first + k, at)) }
  claim is_paid(result, plan, first, at)

  spec plain = plan.entries[at].rule
  prove every k in 0..lanes { is_taxable(plain, plan.income_at(first + k, at)) } by {
    counted_are_bounded(plan, first + k, at, plan.entries[at].counts.size)
  }

  var percents = [to_float(0); lanes], rest = [to_float(0); lanes]
  for done, band in rule.bands {
    invariant every k in 0..lanes {
      is_charged(percents[k], rest[k], plain, done, plan.income_at(first + k, at))
    }

    prove every k in 0..lanes {
      cents = plan.income_at(first + k, at)
      more_percents = band.span.charge(income[k], band.percents, percents[k])
      more_rest = band.span.charge(income[k], band.rest, rest[k])
      is_charged(more_percents, more_rest, plain, done + 1, cents)
        and (income[k] > band.span.start
          or is_charged(percents[k], rest[k], plain, done + 1, cents))
    } by {
      cents = plan.income_at(first + k, at)
      charges_exactly(rule, plain, done, income[k], cents, percents[k], rest[k])
    }

    // Most households are below most of a tax's thresholds.
    if masks.bitmask_x32(k => income[k] > band.span.start) == 0 { continue }
    percents = band.span.charges(income, band.percents, percents)
    rest = band.span.charges(income, band.rest, rest)
  }

  prove every k in 0..lanes {
    is_exactly(minus_charge(percents[k], rest[k]), plan.paid_at(first + k, at))
  } by {
    pays_minus_charge(plain, plan.income_at(first + k, at), percents[k], rest[k])
  }

  var payment = [0.0; lanes]
  for k in 0..lanes { payment[k] = minus_charge(percents[k], rest[k]) }
  payment
}

inline fn Span.charges(self, income: Row, rate: F64, charged: Row) -> Row {
  claim every k in 0..lanes { identical(result[k], @charge(income[k], rate, charged[k])) }

  var more = [0.0; lanes]
  for k in 0..lanes { more[k] = @charge(income[k], rate, charged[k]) }
  more
}

inline fn Span.charge(self, income: F64, rate: F64, charged: F64) -> F64 {
  charged + whole_product(@inside(income), rate)
}

inline fn minus_charge(percents: F64, rest: F64) -> F64 {
  to_float(0) - hundredth(percents + hundredth(rest))
}

// Adds the band's share of the income to what's withdrawn, which stops at `most`.
inline fn ProgramBand.withdraw(self, income: F64, withdrawn: F64, most: F64) -> F64 {
  at_most(withdrawn + whole_product(@span.inside(income), @rate), most)
}

inline fn Span.inside(self, income: F64) -> F64 { at_most(at_least_zero(income - @start), @width) }

inline fn FloatProgram.payment(self, income: F64, withdrawn: F64) -> F64 {
  left = @amount - whole_cents(withdrawn)
  if income <= @limit { left } else { 0.0 }
}

// `a * b` is already whole, but the prover only knows that it's within half of the true product.
inline fn whole_product(a: F64, b: F64) -> F64 { a.mul_add(b, 0.5).floor() }

// Divides by 10,000 and rounds down. The true quotient is a multiple of 0.0001, so with 0.00005
// added it's further from a whole number than rounding can move it.
inline fn whole_cents(parts: F64) -> F64 { parts.mul_add(0.0001, 0.00005).floor() }

// The same, for a division by 100.
inline fn hundredth(x: F64) -> F64 { x.mul_add(0.01, 0.005).floor() }

inline fn at_least_zero(x: F64) -> F64 {
  if x > 0.0 { x } else { 0.0 }
}

inline fn at_most(x: F64, most: F64) -> F64 {
  if x < most { x } else { most }
}

inline fn sum_of(a: Row, b: Row) -> Row {
  claim every k in 0..lanes { identical(result[k], a[k] + b[k]) }

  var sum = [0.0; lanes]
  for k in 0..lanes { sum[k] = a[k] + b[k] }
  sum
}

pub inline fn difference_of(a: Row, b: Row) -> Row {
  claim every k in 0..lanes { identical(result[k], a[k] - b[k]) }

  var difference = [0.0; lanes]
  for k in 0..lanes { difference[k] = a[k] - b[k] }
  difference
}
