// Works out take-home at every income of a stretch, with one income in each lane.
part proofs/fill

import cpu/simd512
import ./exact {
  adds_exactly, converts_exactly, floors_exactly, is_exactly, subtracts_exactly, to_float, to_money,
}
import ./money { Money, max_figure, rate_scale }
import ./motion { longest, max_rise_cents, max_total, steepest }
import ./plan { Plan, most_entries, net_benefits_are_bounded, top_earnings }
import ./stretch {
  Stretch, Term, Total, TotalStep, gains_steadily, lost_by, lost_by_entries, lost_by_terms,
  max_total_step,
}
import ./vector { Row, difference_of, lanes }

// A term as floats, with `share` and `part` in cents. A quotient by 10,000 is a multiple of 0.0001,
// so with 0.00005 added to `part`, it's further from a whole number than rounding can move it.
pub type FloatTerm {
  income_step: F64,
  share: F64,
  part: F64,
  links_from: Size,
  links_to: Size,
  pub readonly source: ProofOnly<Term>,
}
  claim identical(@income_step, F64(@source.income_step))
  claim identical(@share, share_of(@source.rate)) and identical(@part, part_of(@source.part))
  claim @links_from == @source.links_from and @links_to == @source.links_to

pub fn to_floats(term: Term) -> FloatTerm {
  claim result.source == term

  FloatTerm {
    income_step: F64(term.income_step),
    share: share_of(term.rate),
    part: part_of(term.part),
    links_from: term.links_from,
    links_to: term.links_to,
    source: proof_only(term),
  }
}

inline fn share_of(rate: Int) -> F64 { F64(rate) / 10_000.0 }

inline fn part_of(part: Int) -> F64 { (F64(part) + 0.5) / 10_000.0 }

// Each lane whose `units` are inside the stretch has what the entry at `at` has lost there.
pub spec fn is_lost(row: Row, units: Row, stretch: Stretch, at: Int) -> Bool {
  every k in 0..lanes {
    every n in 0..stretch.size {
      if is_exactly(units[k], n) {
        is_exactly(row[k], lost_by(stretch.plan, stretch.earnings, n, at))
      }
    }
  }
}

// What the term has lost at these units into its stretch, given what the first `count` terms have.
pub inline fn FloatTerm.lost_at(
  self,
  units: Row,
  stretch: Stretch,
  lost: [Row],
  count: ProofOnly<Size>,
) -> Row {
  proved require @source.follows(stretch.plan, stretch.earnings, stretch.size)
  proved require @source.is_linked(stretch.links, stretch.terms, count)
  proved require count <= lost.size, count <= stretch.terms.size
  proved require every at in 0..count { is_lost(lost[at], units, stretch, stretch.terms[at].entry) }
  claim is_lost(result, units, stretch, @source.entry)

  var gained = [to_float(0); lanes]
  for done, link in stretch.links[@links_from..@links_to] {
    less = difference_of(gained, lost[link])
    proof gains_less(gained, lost[link], less, units, stretch, @source.counted, done)
    gained = less
  }

  prove every k in 0..lanes {
    every n in 0..stretch.size {
      if is_exactly(units[k], n) {
        is_exactly(
          @loss(units[k], gained[k]),
          lost_by(stretch.plan, stretch.earnings, n, @source.entry),
        )
      }
    }
  } by {
    loses_exactly(self, stretch, n, units[k], gained[k])
  }

  var losses = [0.0; lanes]
  for k in 0..lanes { losses[k] = @loss(units[k], gained[k]) }
  losses
}

inline fn FloatTerm.loss(self, units: F64, gained: F64) -> F64 {
  units.mul_add(@income_step, gained).mul_add(@share, @part).floor()
}

// Rates are decimals, so rounding repeats after a number of incomes that divides a power of ten.
// For rates in whole or half percents, it's nearly always a factor of one of these.
const pattern_periods = [shortest_period, 5 * shortest_period, 25 * shortest_period]
const shortest_period = 80

// Repeats begin at most a cache line of incomes past `top_earnings`, and go on for at most
// `longest` more. These only serve to show that nothing overflows, so each is just the next round
// number.
const max_repeat_start = top_earnings + max_figure
const max_repeat_end = max_repeat_start + max_figure

// How many totals a cache line holds, and how far ahead of the last one the next lines are asked
// for.
const cache_line = 8
const lead = 1024

// Lists that are kept from one stretch to the next.
pub data Scratch {
  terms: List<FloatTerm> = [],
  lost: List<Row> = [],
  losses: List<Int> = [],
  pattern: List<Money> = [],
}

// Adds the stretch to a curve that ends just before it.
pub fn push_stretch(stretch: Stretch, edit scratch: Scratch, edit totals: List<Money>) {
  spec lowest = stretch.earnings - old totals.size
  require totals.size <= top_earnings
  proved require stretch.is_true(), stretch.plan.has_totals(lowest, totals)
  claim totals.size == old totals.size + stretch.size and stretch.plan.has_totals(lowest, totals)

  scratch.terms.clear()
  scratch.lost.grow_to(stretch.terms.size, [0.0; lanes])
  for term in stretch.terms { scratch.terms.push(to_floats(term)) }

  for period in pattern_periods {
    if period + lanes > stretch.size { break }
    gain = stretch.gain_over(period, edit scratch.losses) else continue
    scratch.pattern.clear()

    // Vectors are stored faster from the start of a cache line.
    head = (-totals.size).floor_mod(cache_line)
    push_rounded(stretch, scratch.terms, head + period, edit scratch.lost, edit scratch.pattern)
    totals.extend(scratch.pattern[..head])
    push_repeats(
      proof_only(stretch.plan),
      proof_only(stretch.earnings + head),
      scratch.pattern[head..],
      Money.units(gain),
      stretch.size - head,
      edit totals,
    )
    return
  }

  push_rounded(stretch, scratch.terms, stretch.size, edit scratch.lost, edit totals)
}

// Pushes `count` totals, by going through the pattern again and again, `gain` higher each time.
// They begin at earnings of `first`.
simd fn push_repeats(
  plan: ProofOnly<Plan>,
  first: ProofOnly<Int>,
  pattern: [Money],
  gain: Money,
  count: Size,
  edit totals: List<Money>,
) {
  spec start = old totals.size
  require pattern.size >= shortest_period, pattern.size % shortest_period == 0
  require count <= longest, totals.size <= max_repeat_start, -max_total <= gain.units <= max_total
  proved require 0 <= first <= max_repeat_start
  proved require plan.has_totals(first - start, totals), plan.has_totals(first, pattern)
  proved require gains_steadily(plan, first, count, pattern.size, gain.units)
  claim totals.size == start + count and plan.has_totals(first - start, totals)

  simd512.enable()
  var gained = Money(0), at: Size = 0
  for done in 0..count / shortest_period {
    invariant at % shortest_period == 0
      and at + shortest_period <= pattern.size
      and at <= done * shortest_period
    invariant -done * max_total <= gained.units <= done * max_total
    invariant totals.size == start + done * shortest_period
      and plan.has_totals(first - start, totals)
    invariant is_raised(plan, first, count, pattern, done * shortest_period - at, gained.units)

    for line in 0..shortest_period / cache_line {
      totals.prefetch(totals.size + lead + line * cache_line)
    }

    push_raised(
      plan,
      proof_only(first - start),
      pattern[at..at + shortest_period],
      gained,
      edit totals,
    )
    at += shortest_period
    if at == pattern.size { (at, gained) = (0, gained + gain) }
  }

  push_raised(
    plan,
    proof_only(first - start),
    pattern[at..at + count % shortest_period],
    gained,
    edit totals,
  )
}

inline fn push_raised(
  plan: ProofOnly<Plan>,
  lowest: ProofOnly<Int>,
  part: [Money],
  gained: Money,
  edit totals: List<Money>,
) {
  spec start = old totals.size
  proved require plan.has_totals(lowest, totals), 0 <= lowest + start <= max_repeat_end - part.size
  proved require every n, total in part {
    total.units + gained.units == plan.total_at(lowest + start + n)
  }

  claim totals.size == start + part.size and plan.has_totals(lowest, totals)

  for n, total in part {
    proof net_benefits_are_bounded(plan, lowest + start + n, plan.entries.size)

    // The claim shows that this never wraps, and a guard here is slow.
    totals.push(Money.units(total.units +% gained.units))
  }
}

// Pushes the first `count` totals of the stretch.
simd fn push_rounded(
  stretch: Stretch,
  terms: [FloatTerm],
  count: Size,
  edit lost: [Row],
  edit totals: List<Money>,
) {
  spec start = old totals.size
  spec lowest = stretch.earnings - start
  require terms.size <= lost.size, count <= stretch.size, totals.size <= top_earnings
  proved require stretch.is_true(), are_floats_of(terms, stretch.terms)
  proved require stretch.plan.has_totals(lowest, totals)
  claim totals.size == start + count and stretch.plan.has_totals(lowest, totals)

  end = totals.size + count
  var units = line_of(0, 1), line = line_of(stretch.total, stretch.step)
  for at in 0..count by lanes {
    totals.extend(totals_at(stretch, terms, proof_only(at), units, line, edit lost))
    units = next_row(units, proof_only(0), 1, proof_only(at))
    line = next_row(line, proof_only(stretch.total), stretch.step, proof_only(at))
  }

  totals.truncate(end)
}

// Take-home at `at` units into the stretch and the 31 after it, as far as the stretch goes.
inline fn totals_at(
  stretch: Stretch,
  terms: [FloatTerm],
  at: ProofOnly<Size>,
  units: Row,
  line: Row,
  edit lost: [Row],
) -> [Money; lanes] {
  proved require stretch.is_true(), are_floats_of(terms, stretch.terms), terms.size <= lost.size
  proved require is_line(units, 0, 1, at), is_line(line, stretch.total, stretch.step, at)
  claim every k in 0..min(lanes, stretch.size - at) {
    result[k].units == stretch.plan.total_at(stretch.earnings + at + k)
  }

  var total = line
  for position, term in terms {
    // `total` is exactly the line, less what the terms so far have lost.
    invariant is_left(total, stretch, at, position)

    loss = term.lost_at(units, stretch, lost, proof_only(position))
    less = difference_of(total, loss)
    proof leaves_less(total, loss, less, units, stretch, at, position)
    total = less
    lost[position] = loss
  }

  proof leaves_take_home(total, stretch, at)
  var row = [Money(0); lanes]
  for k in 0..lanes { row[k] = to_money(total[k]) }
  row
}

// A straight line's first row. Later ones come by adding, which the prover knows to be exact.
inline fn line_of(first: Total, step: TotalStep) -> Row {
  claim is_line(result, first, step, 0)

  var row = [0.0; lanes]
  for k in 0..lanes { row[k] = to_float(first + k * step) }

  row
}

inline fn next_row(row: Row, first: ProofOnly<Int>, step: TotalStep, at: ProofOnly<Size>) -> Row {
  proved require is_small_line(first, step), is_line(row, first, step, at), at <= longest
  claim is_line(result, first, step, at + lanes)

  rise = to_float(lanes * step)
  prove every k in 0..lanes { is_exactly(row[k] + rise, first + (at + lanes + k) * step) } by {
    adds_exactly(row[k], rise, first + (at + k) * step, lanes * step)
  }

  var next = [0.0; lanes]
  for k in 0..lanes { next[k] = row[k] + rise }
  next
}
