// Works out take-home at every income of a stretch, with one income in each lane.
import cpu/simd512
import ./money { Money }
import ./stretch { Stretch, Term }
import ./vector { Row, lanes, to_money }

// Holds any total, and any difference between two, which are at most 5 * 10^11 cents.
type Cents = Int where -(1 << 40) <= it <= 1 << 40

// A term as floats, with `share` and `part` in cents. A quotient by 10,000 is a multiple of 0.0001,
// so with 0.00005 added to `part`, it's at least that far from a whole number. A term loses at most
// 10^11 cents, and there the floats' roundings move it by under 0.00003. So its floor is exact.
pub data FloatTerm { income_step: F64, share: F64, part: F64, links_from: Size, links_to: Size }

pub fn to_floats(term: Term) -> FloatTerm {
  FloatTerm {
    income_step: F64(term.income_step),
    share: F64(term.rate) / 10_000.0,
    part: (F64(term.part) + 0.5) / 10_000.0,
    links_from: term.links_from,
    links_to: term.links_to,
  }
}

// What the term has lost at these units into its stretch, given what the earlier terms have.
pub inline fn FloatTerm.lost_at(self, units: Row, links: [Size], lost: [Row]) -> Row {
  var rise = [0.0; lanes]
  for k in 0..lanes { rise[k] = units[k] * @income_step }
  for link in links[@links_from..@links_to] {
    counted = lost[link]
    for k in 0..lanes { rise[k] -= counted[k] }
  }

  for k in 0..lanes { rise[k] = rise[k].mul_add(@share, @part).floor() }
  rise
}

// Rates are decimals, so rounding repeats after a number of incomes that divides a power of ten.
// For rates in whole or half percents, it's nearly always a factor of one of these.
const periods = [80, 400, 2000]

// Lists that are kept from one stretch to the next.
pub data Scratch {
  terms: List<FloatTerm> = [],
  lost: List<Row> = [],
  losses: List<Int> = [],
  pattern: List<Money> = [],
}

pub fn push_stretch(stretch: Stretch, edit scratch: Scratch, edit totals: List<Money>) {
  if stretch.terms.is_empty() {
    push_line(stretch.total, stretch.step, stretch.size, edit totals)
    return
  }

  scratch.terms.clear()
  scratch.lost.grow_to(stretch.terms.size, [0.0; lanes])
  for term in stretch.terms { scratch.terms.push(to_floats(term)) }
  for period in periods {
    if period + lanes > stretch.size { break }
    gain = stretch.gain_over(period, edit scratch.losses) else continue
    scratch.pattern.clear()
    push_rounded(stretch, scratch.terms, period, edit scratch.lost, edit scratch.pattern)
    push_repeats(scratch.pattern, gain, stretch.size, edit totals)
    return
  }

  push_rounded(stretch, scratch.terms, stretch.size, edit scratch.lost, edit totals)
}

// Pushes `count` totals, by going through the pattern again and again, `gain` higher each time.
simd fn push_repeats(pattern: [Money], gain: Int, count: Size, edit totals: List<Money>) {
  require not pattern.is_empty()

  simd512.enable()
  var gained = 0
  for at in 0..count by pattern.size {
    for total in pattern.first_items(count - at) { totals.push(total + Money.units(gained)) }
    gained += gain
  }
}

simd fn push_line(first: Int, step: Cents, count: Size, edit totals: List<Money>) {
  simd512.enable()

  // Going a block at a time shows that the inner loop can't overflow.
  for at in 0..count by 1 << 20 {
    base: Cents = first + at * step
    for n in 0..min(count - at, 1 << 20) { totals.push(Money.units(base + n * step)) }
  }
}

// Pushes the first `count` totals of the stretch.
simd fn push_rounded(
  stretch: Stretch,
  terms: [FloatTerm],
  count: Size,
  edit lost: [Row],
  edit totals: List<Money>,
) {
  require terms.size <= lost.size

  (first, step, links) = (F64(stretch.total), F64(stretch.step), stretch.links[..])
  end = totals.size + count
  var units = [0.0; lanes]
  for k in 0..lanes { units[k] = F64(k) }
  for _ in 0..count by lanes {
    var total = [0.0; lanes]
    for k in 0..lanes { total[k] = units[k].mul_add(step, first) }
    for position, term in terms {
      loss = term.lost_at(units, links, lost)
      for k in 0..lanes { total[k] -= loss[k] }
      lost[position] = loss
    }

    var row = [Money(0); lanes]
    for k in 0..lanes { row[k] = to_money(total[k]) }
    totals.extend(row)
    for k in 0..lanes { units[k] += F64(lanes) }
  }

  totals.truncate(end)
}
