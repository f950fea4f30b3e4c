part of floor

// At all earnings from `lowest` to `highest`, each of the first entries pays between its two
// bounds.
spec fn are_bounds(least: [Paid], most: [Paid], plan: Plan, lowest: Int, highest: Int) -> Bool {
  least.size == most.size <= plan.entries.size
    and are_in_bounds(least, plan)
    and are_in_bounds(most, plan)
    and every at in 0..least.size {
      every earnings in lowest..=highest {
        least[at].units <= plan.paid_at(earnings, at) <= most[at].units
      }
    }
}

// The next entry's income is between those that the bounds give it.
proof fn income_is_between(
  least: [Paid],
  most: [Paid],
  plan: Plan,
  lowest: Int,
  highest: Int,
  earnings: Int,
) {
  require are_bounds(least, most, plan, lowest, highest), least.size < plan.entries.size
  require lowest <= earnings <= highest

  spec entry = plan.entries[least.size]
  claim plan.cents_counted(entry, lowest, least)
    <= plan.income_at(earnings, least.size)
    <= plan.cents_counted(entry, highest, most)
}

// `middle` is `k` of the `count` equal steps from `from` to `to`.
spec fn is_on_the_way(from: Int, middle: Int, to: Int, k: Int, count: Int) -> Bool {
  count * (middle - from) == k * (to - from)
}

// If the rule's income takes `count` equal steps from `from` to `to`, so does its payment.
spec fn is_even(rule: Rule, from: Int, to: Int, count: Int) -> Bool {
  opaque

  every k in 0..=count {
    every income in min(from, to)..=max(from, to) {
      if is_on_the_way(from, income, to, k, count) {
        is_on_the_way(rule.cents_due(from), rule.cents_due(income), rule.cents_due(to), k, count)
      }
    }
  }
}

spec fn are_even(plan: Plan, first: Int, last: Int, count: Int, done: Int) -> Bool {
  done <= plan.entries.size and every at in 0..done {
    is_even(plan.entries[at].rule, plan.income_at(first, at), plan.income_at(last, at), count)
  }
}

proof fn is_even_on_piece(rule: Rule, piece: Piece, from: Int, to: Int, count: Int) {
  require piece.is_part_of(rule),
    piece.from <= from <= piece.to,
    piece.from <= to <= piece.to,
    count >= 1
  claim piece.pays_as(rule, from) and piece.pays_as(rule, to)
  claim if piece.rate * (to - from) % (count * rate_scale) == 0 { is_even(rule, from, to, count) }

  if piece.rate * (to - from) % (count * rate_scale) == 0 {
    prove every k in 0..=count {
      every income in min(from, to)..=max(from, to) {
        if is_on_the_way(from, income, to, k, count) {
          is_on_the_way(rule.cents_due(from), rule.cents_due(income), rule.cents_due(to), k, count)
        }
      }
    } by {
      steps_are_even(rule, piece, from, income, to, k, count)
    }
  }
}

proof fn steps_are_even(
  rule: Rule,
  piece: Piece,
  from: Int,
  income: Int,
  to: Int,
  k: Int,
  count: Int,
) {
  require piece.pays_as(rule, from), piece.pays_as(rule, income), piece.pays_as(rule, to)
  require count >= 1, piece.rate * (to - from) % (count * rate_scale) == 0
  require is_on_the_way(from, income, to, k, count)
  claim is_on_the_way(rule.cents_due(from), rule.cents_due(income), rule.cents_due(to), k, count)

  step = piece.rate * (to - from) / (count * rate_scale)
  prove piece.rate * (to - from) == count * step * rate_scale
  prove rule.cents_due(to) == rule.cents_due(from) - count * step
  prove rule.cents_due(income) == rule.cents_due(from) - k * step
}

// If each of the first `done` entries moves evenly with its income, they all do with the earnings.
proof fn payments_are_even(
  plan: Plan,
  first: Int,
  middle: Int,
  last: Int,
  k: Int,
  count: Int,
  done: Int,
) {
  require 0 <= done <= plan.entries.size, 0 <= k <= count, count >= 1
  require is_on_the_way(first, middle, last, k, count)
  require are_even(plan, first, last, count, done)

  claim every at in 0..done {
    is_on_the_way(
      plan.paid_at(first, at),
      plan.paid_at(middle, at),
      plan.paid_at(last, at),
      k,
      count,
    )
  }

  claim is_on_the_way(
    plan.paid_before(first, done),
    plan.paid_before(middle, done),
    plan.paid_before(last, done),
    k,
    count,
  )

  if done > 0 {
    at = done - 1
    payments_are_even(plan, first, middle, last, k, count, at)
    counted_are_even(plan, first, middle, last, k, count, at, plan.entries[at].counts.size)
    pays_evenly(
      plan.entries[at].rule,
      plan.income_at(first, at),
      plan.income_at(middle, at),
      plan.income_at(last, at),
      k,
      count,
    )
  }
}

proof fn pays_evenly(rule: Rule, from: Int, income: Int, to: Int, k: Int, count: Int) {
  require is_even(rule, from, to, count), is_on_the_way(from, income, to, k, count)
  require 0 <= k <= count, count >= 1
  claim is_on_the_way(rule.cents_due(from), rule.cents_due(income), rule.cents_due(to), k, count)
}

proof fn counted_are_even(
  plan: Plan,
  first: Int,
  middle: Int,
  last: Int,
  k: Int,
  count: Int,
  at: Int,
  done: Int,
) {
  require 0 <= at < plan.entries.size, 0 <= done <= plan.entries[at].counts.size
  require every other in 0..at {
    is_on_the_way(
      plan.paid_at(first, other),
      plan.paid_at(middle, other),
      plan.paid_at(last, other),
      k,
      count,
    )
  }

  claim is_on_the_way(
    plan.counted_before(first, at, done),
    plan.counted_before(middle, at, done),
    plan.counted_before(last, at, done),
    k,
    count,
  )

  if done > 0 {
    counted_are_even(plan, first, middle, last, k, count, at, done - 1)
  }
}

// Take-home is the same at `first` and after each of the next `count` periods.
spec fn repeats(plan: Plan, first: Int, period: Int, count: Int) -> Bool {
  opaque

  every k in 0..=count { plan.total_at(first + k * period) == plan.total_at(first) }
}

proof fn total_repeats(plan: Plan, first: Int, period: Int, count: Int) {
  spec last = first + count * period

  require count >= 1, are_even(plan, first, last, count, plan.entries.size)
  require plan.total_at(last) == plan.total_at(first)

  claim repeats(plan, first, period, count)

  prove every k in 0..=count { plan.total_at(first + k * period) == plan.total_at(first) } by {
    payments_are_even(plan, first, first + k * period, last, k, count, plan.entries.size)
  }
}

proof fn same_as_in_first_period(plan: Plan, from: Int, period: Int, count: Int, earnings: Int) {
  require period >= 1, from <= earnings < from + count * period
  require every first in from..from + period { repeats(plan, first, period, count) }

  spec first = from + (earnings - from) % period
  claim from <= first < from + period and plan.total_at(earnings) == plan.total_at(first)

  k = (earnings - from) / period
  prove plan.total_at(first + k * period) == plan.total_at(first)
}
