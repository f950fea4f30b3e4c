// Works out take-home at every income of a stretch, with one income in each lane.
import cpu/simd512
import ./exact { to_money }
import ./money { Money }
import ./stretch { Stretch, Term }
import ./vector { Row, lanes }

// A term as floats, with `share` and `part` in cents. A quotient by 10,000 is a multiple of 0.0001,
// so with 0.00005 added to `part`, it's at least that far from a whole number. A term loses at most
// 10^11 cents, and there the floats' roundings move it by under 0.00003. So its floor is exact.
pub data FloatTerm { income_step: F64, share: F64, part: F64, links_from: Size, links_to: Size }

pub fn to_floats(term: Term) -> FloatTerm {
  FloatTerm {
    income_step: F64(term.income_step),
    share: F64(term.rate) / 10_000.0,
    part: (F64(term.part) + 0.5) / 10_000.0,
    links_from: term.links_from,
    links_to: term.links_to,
  }
}

// What the term has lost at these units into its stretch, given what the earlier terms have.
pub inline fn FloatTerm.lost_at(self, units: Row, links: [Size], lost: [Row]) -> Row {
  var rise = [0.0; lanes]
  for k in 0..lanes { rise[k] = units[k] * @income_step }
  for link in links[@links_from..@links_to] {
    counted = lost[link]
    for k in 0..lanes { rise[k] -= counted[k] }
  }

  for k in 0..lanes { rise[k] = rise[k].mul_add(@share, @part).floor() }
  rise
}

// Rates are decimals, so rounding repeats after a number of incomes that divides a power of ten.
// For rates in whole or half percents, it's nearly always a factor of one of these.
const periods = [block, 5 * block, 25 * block]
const block = 80

// How many totals a cache line holds, and how far ahead of the last one the next lines are asked
// for.
const cache_line = 8
const lead = 1024

// Lists that are kept from one stretch to the next.
pub data Scratch {
  terms: List<FloatTerm> = [],
  lost: List<Row> = [],
  losses: List<Int> = [],
  pattern: List<Money> = [],
}

pub fn push_stretch(stretch: Stretch, edit scratch: Scratch, edit totals: List<Money>) {
  scratch.terms.clear()
  scratch.lost.grow_to(stretch.terms.size, [0.0; lanes])
  for term in stretch.terms { scratch.terms.push(to_floats(term)) }
  for period in periods {
    if period + lanes > stretch.size { break }
    gain = stretch.gain_over(period, edit scratch.losses) else continue
    scratch.pattern.clear()

    // Vectors are stored faster from the start of a cache line.
    head = (-totals.size).floor_mod(cache_line)
    push_rounded(stretch, scratch.terms, head + period, edit scratch.lost, edit scratch.pattern)
    totals.extend(scratch.pattern[..head])
    push_repeats(scratch.pattern[head..], Money.units(gain), stretch.size - head, edit totals)
    return
  }

  push_rounded(stretch, scratch.terms, stretch.size, edit scratch.lost, edit totals)
}

// Pushes `count` totals, by going through the pattern again and again, `gain` higher each time.
simd fn push_repeats(pattern: [Money], gain: Money, count: Size, edit totals: List<Money>) {
  require pattern.size >= block, pattern.size % block == 0

  simd512.enable()
  var gained = Money(0), at: Size = 0
  for _ in 0..count / block {
    for line in 0..block / cache_line { totals.prefetch(totals.size + lead + line * cache_line) }
    for total in pattern[at..at + block] { totals.push(total + gained) }
    at += block
    if at == pattern.size { (at, gained) = (0, gained + gain) }
  }

  for total in pattern[at..at + count % block] { totals.push(total + gained) }
}

// Pushes the first `count` totals of the stretch.
simd fn push_rounded(
  stretch: Stretch,
  terms: [FloatTerm],
  count: Size,
  edit lost: [Row],
  edit totals: List<Money>,
) {
  require terms.size <= lost.size

  (first, step, links) = (F64(stretch.total), F64(stretch.step), stretch.links[..])
  end = totals.size + count
  var units = [0.0; lanes]
  for k in 0..lanes { units[k] = F64(k) }
  for _ in 0..count by lanes {
    var total = [0.0; lanes]
    for k in 0..lanes { total[k] = units[k].mul_add(step, first) }
    for position, term in terms {
      loss = term.lost_at(units, links, lost)
      for k in 0..lanes { total[k] -= loss[k] }
      lost[position] = loss
    }

    var row = [Money(0); lanes]
    for k in 0..lanes { row[k] = to_money(total[k]) }
    totals.extend(row)
    for k in 0..lanes { units[k] += F64(lanes) }
  }

  totals.truncate(end)
}
