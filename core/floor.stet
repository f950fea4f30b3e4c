// Shows that take-home stays at or above a level over a span of earnings, without working out each
// income. A false answer only means that this couldn't be shown.
import ./money { Amount, Money }
import ./motion { longest }
import ./plan { Earnings, Plan }
import ./stretch { Walker, most_programs }

// Whether take-home is surely at least `level` at all earnings in `from..to`.
pub fn is_floor(plan: Plan, from: Earnings, to: Earnings, level: Money) -> Bool {
  require from < to

  if least_total(plan, from, to - 1) >= level { return true }
  if to - from > longest or plan.entries.size > most_programs { return false }

  // Where withdrawals keep take-home close to the level, only a stretch can show it.
  var walker = Walker.new(plan)
  walker.move_to(plan, from, to - from)
  walker.stretch.size == to - from and walker.stays_at_least(level.units)
}

// A take-home that no earnings from `lowest` to `highest` go below. A program pays least on the
// most income that it could count, and most on the least. This suits any scheme and a span of any
// length, but it's too low by about as much as the benefits move in the span.
fn least_total(plan: Plan, lowest: Earnings, highest: Earnings) -> Money {
  var least = List<Amount>(), most = List<Amount>()
  least.reserve_exact(plan.entries.size)
  most.reserve_exact(plan.entries.size)
  for entry in plan.entries {
    low = plan.counted_income(entry, lowest, least)
    high = plan.counted_income(entry, highest, most)
    least.push(entry.rule.payment(high))
    most.push(entry.rule.payment(low))
  }

  plan.take_home(lowest, least)
}
