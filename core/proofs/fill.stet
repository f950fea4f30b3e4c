part of fill

spec fn are_floats_of(floats: [FloatTerm], terms: [Term]) -> Bool {
  floats.size == terms.size and every at, term in terms { floats[at].source == term }
}

// As `is_lost`, but it's minus what all of these entries have lost.
spec fn is_gained(row: Row, units: Row, stretch: Stretch, entries: [Size]) -> Bool {
  every k in 0..lanes {
    every n in 0..stretch.size {
      if is_exactly(units[k], n) {
        is_exactly(row[k], -lost_by_entries(stretch.plan, stretch.earnings, n, entries))
      }
    }
  }
}

proof fn gains_less(
  gained: Row,
  lost: Row,
  less: Row,
  units: Row,
  stretch: Stretch,
  entries: [Size],
  done: Int,
) {
  require 0 <= done < entries.size <= most_entries
  require is_gained(gained, units, stretch, entries[..done]),
    is_lost(lost, units, stretch, entries[done])
  require every k in 0..lanes { identical(less[k], gained[k] - lost[k]) }
  claim is_gained(less, units, stretch, entries[..done + 1])

  (plan, earnings) = (stretch.plan, stretch.earnings)
  prove every k in 0..lanes {
    every n in 0..stretch.size {
      if is_exactly(units[k], n) {
        is_exactly(less[k], -lost_by_entries(plan, earnings, n, entries[..done + 1]))
      }
    }
  } by {
    before = lost_by_entries(plan, earnings, n, entries[..done])
    loss = lost_by(plan, earnings, n, entries[done])
    subtracts_exactly(gained[k], lost[k], -before, loss)
  }
}

proof fn loses_exactly(term: FloatTerm, stretch: Stretch, n: Int, units: F64, gained: F64) {
  spec source = term.source
  spec counted = lost_by_entries(stretch.plan, stretch.earnings, n, source.counted)
  spec lost = lost_by(stretch.plan, stretch.earnings, n, source.entry)

  require source.follows(stretch.plan, stretch.earnings, stretch.size), 0 <= n < stretch.size
  require is_exactly(units, n), is_exactly(gained, -counted)

  claim is_exactly(term.loss(units, gained), lost)

  prove source.holds_at(stretch.plan, stretch.earnings, n)
  rise = n * source.income_step - counted
  near = units.mul_add(term.income_step, gained)
  rest = rise * source.rate + source.part - lost * rate_scale
  stays_inside_its_cent(near, rise, source.rate, source.part, lost, rest)
  floors_exactly(near.mul_add(term.share, term.part), lost)
}

proof fn stays_inside_its_cent(near: F64, rise: Int, rate: Int, part: Int, lost: Int, rest: Int) {
  require -max_rise_cents <= rise <= max_rise_cents,
    -4e9 <= near <= 4e9,
    (near - F64(rise)).abs() <= 0.000002
  require 0 <= rate <= steepest, 0 <= part < rate_scale, 0 <= rest < rate_scale
  require rise * rate + part == lost * rate_scale + rest
  claim F64(lost) < near.mul_add(share_of(rate), part_of(part)) < F64(lost + 1)
}

// The row has a straight line's values, from `at` units along it.
spec fn is_line(row: Row, first: Int, step: Int, at: Int) -> Bool {
  every k in 0..lanes { is_exactly(row[k], first + (at + k) * step) }
}

spec fn is_small_line(first: Int, step: Int) -> Bool {
  0 <= first <= max_total and -max_total_step <= step <= max_total_step
}

proof fn stays_small(first: Int, step: Int, n: Int) {
  require is_small_line(first, step), 0 <= n <= longest + 2 * lanes
  claim -(1 << 49) <= first + n * step <= 1 << 49
}

// The row has the stretch's line from `at` units on, less what its first `count` terms have lost.
spec fn is_left(row: Row, stretch: Stretch, at: Int, count: Int) -> Bool {
  0 <= count <= stretch.terms.size and every k in 0..min(lanes, stretch.size - at) {
    lost = lost_by_terms(stretch.plan, stretch.earnings, at + k, stretch.terms[..count])
    is_exactly(row[k], stretch.total + (at + k) * stretch.step - lost)
  }
}

proof fn leaves_less(
  total: Row,
  lost: Row,
  less: Row,
  units: Row,
  stretch: Stretch,
  at: Int,
  done: Int,
) {
  require stretch.is_true(), 0 <= at, is_line(units, 0, 1, at), done < stretch.terms.size
  require is_left(total, stretch, at, done),
    is_lost(lost, units, stretch, stretch.terms[done].entry)
  require every k in 0..lanes { identical(less[k], total[k] - lost[k]) }
  claim is_left(less, stretch, at, done + 1)

  (plan, earnings, terms) = (stretch.plan, stretch.earnings, stretch.terms)
  prove every k in 0..min(lanes, stretch.size - at) {
    all = lost_by_terms(plan, earnings, at + k, terms[..done + 1])
    is_exactly(less[k], stretch.total + (at + k) * stretch.step - all)
  } by {
    n = at + k
    stays_small(stretch.total, stretch.step, n)
    before = lost_by_terms(plan, earnings, n, terms[..done])
    loss = lost_by(plan, earnings, n, terms[done].entry)
    subtracts_exactly(total[k], lost[k], stretch.total + n * stretch.step - before, loss)
  }
}

proof fn leaves_take_home(total: Row, stretch: Stretch, at: Int) {
  require stretch.is_true(), 0 <= at, is_left(total, stretch, at, stretch.terms.size)
  claim every k in 0..min(lanes, stretch.size - at) {
    to_money(total[k]).units == stretch.plan.total_at(stretch.earnings + at + k)
  } by {
    net_benefits_are_bounded(stretch.plan, stretch.earnings + at + k, stretch.plan.entries.size)
    converts_exactly(total[k], stretch.plan.total_at(stretch.earnings + at + k))
  }
}

// From `from` units on, the first `count` totals are the pattern's, `gained` higher.
spec fn is_raised(
  plan: Plan,
  first: Int,
  count: Int,
  pattern: [Money],
  from: Int,
  gained: Int,
) -> Bool {
  every n, total in pattern {
    if from + n < count { total.units + gained == plan.total_at(first + from + n) }
  }
}
