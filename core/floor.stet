// Shows that take-home stays at or above a level over a span of earnings, without working out each
// income. A false answer only means that this couldn't be shown.
import ./money { Amount, Money, rate_scale }
import ./motion { longest }
import ./piece { piece_at }
import ./plan { Earnings, Plan }
import ./rule { Rule }
import ./stretch { Walker, most_programs }

// Rates are decimals, so rounding repeats after a number of incomes that divides a power of ten.
const periods = [100, 1000, 10_000]

// Whether take-home is surely at least `level` at all earnings in `from..to`.
pub fn is_floor(plan: Plan, from: Earnings, to: Earnings, level: Money) -> Bool {
  require from < to

  least_total(plan, from, to - 1) >= level
    or is_stretch_at_least(plan, from, to - from, level)
    or periods.any(
      period => repeats_at_least(plan, from, period, (to - from).ceil_div(period), level)
    )
}

// A take-home that no earnings from `lowest` to `highest` go below. A program pays least on the
// most income that it could count, and most on the least. This suits any scheme and a span of any
// length, but it's too low by about as much as the benefits move in the span.
fn least_total(plan: Plan, lowest: Earnings, highest: Earnings) -> Money {
  var least = List<Amount>(), most = List<Amount>()
  least.reserve_exact(plan.entries.size)
  most.reserve_exact(plan.entries.size)
  for entry in plan.entries {
    low = plan.counted_income(entry, lowest, least)
    high = plan.counted_income(entry, highest, most)
    least.push(entry.rule.payment(high))
    most.push(entry.rule.payment(low))
  }

  plan.take_home(lowest, least)
}

// Where withdrawals keep take-home close to the level, a stretch shows it to within its rounding.
fn is_stretch_at_least(plan: Plan, from: Earnings, size: Size, level: Money) -> Bool {
  if size > longest or plan.entries.size > most_programs { return false }

  var walker = Walker.new(plan)
  walker.move_to(plan, from, size)
  walker.stretch.size == size and walker.stays_at_least(level.units)
}

// Where withdrawals add up to 100%, rounding can keep take-home within a cent of the level, or an
// income at a limit. If take-home repeats for `count` periods, the first of them settles it.
fn repeats_at_least(plan: Plan, from: Earnings, period: Size, count: Size, level: Money) -> Bool {
  for first in from..from + period {
    total = repeated_total(plan, first, period, count) else return false
    if total < level { return false }
  }

  true
}

// The take-home at `first`, if it's surely the same after each of the next `count` periods.
fn repeated_total(plan: Plan, first: Earnings, period: Size, count: Size) -> Money? {
  last = first + count * period
  (before, after) = (plan.payments(first), plan.payments(last))
  total = plan.take_home(first, before)
  if plan.take_home(last, after) != total { return none }

  for entry in plan.entries {
    from = plan.counted_income(entry, first, before)
    to = plan.counted_income(entry, last, after)
    if not moves_evenly(entry.rule, from, to, count) { return none }
  }

  total
}

// Whether the payment surely moves by equal steps, if its income takes `count` of those.
fn moves_evenly(rule: Rule, from: Money, to: Money, count: Size) -> Bool {
  if from == to { return true }

  piece = piece_at(rule, from.units)
  piece.holds(to.units)
    and (piece.left_at(from.units) - piece.left_at(to.units)) % (count * rate_scale) == 0
}
