// Shows that take-home stays at or above a level over a span of earnings, without working out each
// income. A false answer only means that this couldn't be shown.
part proofs/floor

import ./money { Money, Paid, rate_scale }
import ./motion { longest }
import ./piece { Income, Piece, piece_at }
import ./plan {
  Earnings, Plan, any_counted_are_bounded, are_in_bounds, counts_what_was_paid, top_earnings,
}
import ./recovery { latest }
import ./rule { Rule, due_is_between }
import ./stretch { Walker }

// Rates are decimals, so rounding repeats after a number of incomes that divides a power of ten.
// Unlike a pattern in fill.stet, these needn't fill whole vectors, so they're the powers
// themselves.
const floor_periods = [100, 1000, 10_000]

type Period = Int where 1 <= it <= 10_000
type Count = Int where 1 <= it <= latest

pub spec fn stays_at_least(plan: Plan, from: Int, to: Int, level: Int) -> Bool {
  every earnings in from..to { plan.total_at(earnings) >= level }
}

// Whether take-home is surely at least `level` at all earnings in `from..to`.
pub fn is_floor(plan: Plan, from: Earnings, to: Earnings, level: Money) -> Bool {
  proved require from < to <= latest, 0 <= level.units <= plan.own_at(latest)
  claim if result { stays_at_least(plan, from, to, level.units) }

  // Most spans that fail do so at their first income, which is much cheaper to look at.
  if plan.take_home(from, plan.payments(from)) < level { return false }

  least_total(plan, from, to - 1) >= level
    or is_stretch_at_least(plan, from, to - from, level)
    or floor_periods.any(
      period => repeats_at_least(plan, from, period, (to - from).ceil_div(period), level)
    )
}

// A take-home that no earnings from `lowest` to `highest` go below. A program or a tax pays least
// on the most income that it could count, and most on the least. This suits any scheme and a span
// of any length, but it's too low by about as much as the benefits and taxes move in the span.
fn least_total(plan: Plan, lowest: Earnings, highest: Earnings) -> Money {
  proved require lowest <= highest
  claim stays_at_least(plan, lowest, highest + 1, result.units)

  var least = List<Paid>(), most = List<Paid>()
  least.reserve_exact(plan.entries.size)
  most.reserve_exact(plan.entries.size)
  for at, entry in plan.entries {
    // The bounds hold for the entries so far, so they bound the income that the next one counts.
    invariant least.size == at and are_bounds(least, most, plan, lowest, highest)

    proof any_counted_are_bounded(plan, lowest, least, at)
    proof any_counted_are_bounded(plan, highest, most, at)
    low = plan.counted_income(entry, lowest, least)
    high = plan.counted_income(entry, highest, most)
    prove every earnings in lowest..=highest {
      entry.rule.cents_due(high.units)
        <= plan.paid_at(earnings, at)
        <= entry.rule.cents_due(low.units)
    } by {
      income_is_between(least, most, plan, lowest, highest, earnings)
      due_is_between(entry.rule, low.units, plan.income_at(earnings, at), high.units)
    }

    least.push(entry.rule.payment(high))
    most.push(entry.rule.payment(low))
  }

  plan.take_home(lowest, least)
}

// Where withdrawals keep take-home close to the level, a stretch shows it to within its rounding.
fn is_stretch_at_least(plan: Plan, from: Earnings, size: Size, level: Money) -> Bool {
  proved require size >= 1, 0 <= level.units <= plan.own_at(latest)
  claim if result { stays_at_least(plan, from, from + size, level.units) }

  if size > longest { return false }

  var walker = Walker.new(plan)
  walker.move_to(plan, from, size)
  walker.stretch.size == size and walker.stays_at_least(level.units)
}

// Where withdrawals add up to 100%, rounding can keep take-home within a cent of the level, or an
// income at a limit. If take-home repeats for `count` periods, the first of them settles it.
fn repeats_at_least(
  plan: Plan,
  from: Earnings,
  period: Period,
  count: Count,
  level: Money,
) -> Bool {
  proved require from + count * period <= latest + period
  claim if result {
    stays_at_least(plan, from, from + count * period, level.units)
  }

  for first in from..from + period {
    invariant every start in from..first {
      repeats(plan, start, period, count) and plan.total_at(start) >= level.units
    }

    total = repeated_total(plan, first, period, count) else return false
    if total < level { return false }
  }

  prove every earnings in from..from + count * period {
    plan.total_at(earnings) >= level.units
  } by {
    same_as_in_first_period(plan, from, period, count, earnings)
  }

  true
}

// The take-home at `first`, if it's surely the same after each of the next `count` periods.
fn repeated_total(plan: Plan, first: Earnings, period: Period, count: Count) -> Money? {
  proved require first + count * period <= top_earnings
  claim if result is some(total) {
    total.units == plan.total_at(first) and repeats(plan, first, period, count)
  }

  last = first + count * period
  (before, after) = (plan.payments(first), plan.payments(last))
  total = plan.take_home(first, before)
  if plan.take_home(last, after) != total { return none }

  for at, entry in plan.entries {
    // The entries so far move by equal steps, so the income that the next one counts does too.
    invariant are_even(plan, first, last, count, at)

    proof counts_what_was_paid(plan, first, at, before)
    proof counts_what_was_paid(plan, last, at, after)
    proof any_counted_are_bounded(plan, first, before, at)
    proof any_counted_are_bounded(plan, last, after, at)
    from = plan.counted_income(entry, first, before)
    to = plan.counted_income(entry, last, after)
    if not moves_evenly(entry.rule, from.units, to.units, count) { return none }
  }

  proof total_repeats(plan, first, period, count)
  total
}

// Whether the payment surely moves by equal steps, if its income takes `count` of those.
fn moves_evenly(rule: Rule, from: Income, to: Income, count: Count) -> Bool {
  proved require rule.is_sound(), rule.can_take(from)
  claim if result { is_even(rule, from, to, count) }

  if from == to { return true }
  piece = piece_at(rule, from)
  if not piece.holds(to) { return false }

  proof is_even_on_piece(rule, piece, from, to, count)
  (piece.left_at(from) - piece.left_at(to)) % (count * rate_scale) == 0
}
