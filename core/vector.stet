// Works out every program at 32 incomes at once, one in each lane. This needs no stretches, so it's
// used where they're too short to pay, and for the search past the end of a curve.
//
// The lanes are floats, since AVX2 can't multiply or divide 64-bit integers, and 32-bit ones would
// stop at a few million. Every amount is a whole number of cents far below 2^53, so sums and
// comparisons are exact. The only rounding is in `whole_cents`.
import ./exact { to_money }
import ./money { Money }
import ./plan { Earnings, Entry, Plan }

// A program's steps each wait for the last, so it takes several vectors to keep the processor busy.
// This was faster than 8, 16 or 128.
pub const lanes = 32

// How many incomes are worked out between looks for programs that have run out.
const block = 4096

pub type Row = [F64; lanes]

// A missing end or limit is infinity. The rate is in ten-thousandths.
type FloatBand { start: F64, width: F64, rate: F64 }
type FloatEntry { amount: F64, limit: F64, counts: List<Size>, bands: List<FloatBand> }

// Sets `totals[n]` to the take-home at earnings of `lowest + n`.
pub fn fill_curve(plan: Plan, lowest: Earnings, edit totals: [Money]) {
  require lowest + totals.size <= 3_000_000_000
  tested claim same as plain_fill_curve

  entries = plan.entries.map(to_floats)
  for start in 0..totals.size by block {
    income = plan.own_income(lowest + start)
    end = min(start + block, totals.size)
    fill_rows(entries, still_paying(plan, income), F64(income.units), edit totals[start..end])
  }
}

// The positions of the entries that may pay something at this income of the household's own, or at
// a higher one. The rest can be skipped, since counted benefits only add to income, and more income
// never pays more.
fn still_paying(plan: Plan, own_income: Money) -> List<Size> {
  var live = List<Size>()
  for at, entry in plan.entries {
    if entry.rule.payment(own_income) > 0 { live.push(at) }
  }

  live
}

fn plain_fill_curve(plan: Plan, lowest: Earnings, edit totals: [Money]) {
  require lowest + totals.size <= 3_000_000_000

  for n in 0..totals.size {
    totals[n] = plan.take_home(lowest + n, plan.payments(lowest + n))
  }
}

fn to_floats(entry: Entry) -> FloatEntry {
  FloatEntry {
    amount: F64(entry.rule.amount.units),
    limit: if entry.rule.limit is some(limit) { F64(limit.units) } else { F64.infinity() },
    counts: entry.counts,
    bands: entry.rule.bands.map(band => FloatBand {
      start: F64(band.start.units),
      width: if band.end is some(end) { F64((end - band.start).units) } else { F64.infinity() },
      rate: F64(band.rate.units),
    }),
  }
}

simd fn fill_rows(entries: [FloatEntry], live: [Size], first_income: F64, edit totals: [Money]) {
  var paid = List.filled(entries.size, [0.0; lanes]), at: Size = 0
  while at < totals.size {
    row = evaluate_row(entries, live, first_income + F64(at) * 100.0, edit paid)
    if at + lanes <= totals.size {
      for k in 0..lanes { totals[at + k] = to_money(row[k]) }
    } else {
      for k in 0..totals.size - at { totals[at + k] = to_money(row[k]) }
    }

    at += lanes
  }
}

// Returns take-home where the household's own income is `first_income` cents and the 31 whole
// incomes after it, and leaves each live entry's payments in `paid`. The other rows have to be
// zero.
inline fn evaluate_row(
  entries: [FloatEntry],
  live: [Size],
  first_income: F64,
  edit paid: [Row],
) -> Row {
  require paid.size == entries.size

  var total = incomes_from(first_income)
  for at in live {
    entry = entries[at]
    var income = incomes_from(first_income)
    for counted in entry.counts {
      for k in 0..lanes { income[k] += paid[counted][k] }
    }

    payment = payments(entry, income)
    for k in 0..lanes { total[k] += payment[k] }
    paid[at] = payment
  }

  total
}

inline fn incomes_from(first: F64) -> Row {
  var incomes = [0.0; lanes]
  for k in 0..lanes { incomes[k] = first + F64(k * 100) }
  incomes
}

inline fn payments(entry: FloatEntry, income: Row) -> Row {
  var withdrawn = [0.0; lanes]
  for band in entry.bands {
    for k in 0..lanes {
      excess = at_least_zero(income[k] - band.start)
      inside = if excess < band.width { excess } else { band.width }
      withdrawn[k] = inside.mul_add(band.rate, withdrawn[k])
    }
  }

  var payment = [0.0; lanes]
  for k in 0..lanes {
    left = at_least_zero(entry.amount - whole_cents(withdrawn[k]))
    payment[k] = if income[k] <= entry.limit { left } else { 0.0 }
  }

  payment
}

// Divides by 10,000 and rounds down. The true quotient is a multiple of 0.0001, so with 0.00005
// added it's at least that far from a whole number. Up to the largest amount, 10^11 cents, the two
// roundings here move it by under 0.00003. Past that, `parts` itself may be inexact, but the whole
// amount is withdrawn anyway.
inline fn whole_cents(parts: F64) -> F64 { parts.mul_add(0.0001, 0.00005).floor() }

inline fn at_least_zero(x: F64) -> F64 {
  if x > 0.0 { x } else { 0.0 }
}
