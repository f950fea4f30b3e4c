// Finds the earnings at which a household is back to what it had before each drop.
part proofs/recovery

import ./curve { are_falls }
import ./money { Money, max_figure }
import ./motion { longest }
import ./plan { Earnings, Plan, large_raises_pay, net_benefits_are_bounded, top_earnings }
import ./stretch { Total, Walker }
import ./vector

// How many incomes are worked out at a time, where a recovery past the end of the curve may be.
pub const batch_size = 1024

// Every drop is recovered by these earnings, which alone make up for any benefit that was lost.
// With taxes, a tenth of each raise is left at the least, and the benefits are a twentieth the
// size.
pub const latest = 2 * max_figure

// `back` is the lowest earnings above `earnings` at which take-home is at least what it was there.
pub spec fn is_recovery(plan: Plan, earnings: Int, back: Int) -> Bool {
  earnings < back
    and plan.total_at(back) >= plan.total_at(earnings)
    and stays_below(plan, earnings + 1, back, plan.total_at(earnings))
}

spec fn stays_below(plan: Plan, from: Int, to: Int, level: Int) -> Bool {
  every earnings in from..to { plan.total_at(earnings) < level }
}

// `totals[n]` is the take-home at earnings of `lowest + n`, and `falls` has every position in it at
// which a drop begins, in order. A recovery may be past the end of the curve.
//
// A drop that's still waiting has a higher level than every total since, including the levels of
// later drops. So the last to wait is the first to recover, and the search only goes forward.
pub fn recoveries(plan: Plan, lowest: Earnings, totals: [Money], falls: [Size]) -> List<Int> {
  require lowest + totals.size <= max_figure + 1
  proved require plan.has_totals(lowest, totals), are_falls(falls, plan, lowest, totals.size - 1)
  claim result.size == falls.size
  claim every drop, at in falls { is_recovery(plan, lowest + at, result[drop]) }

  var found = List.filled(falls.size, 0), waiting = List<Size>()
  waiting.reserve_exact(falls.size)
  for drop, start in falls {
    // Each earlier drop has its recovery, or is still waiting, in order.
    invariant found.size == falls.size and are_in_order(waiting, drop)
    invariant are_found(plan, lowest, falls, found, waiting, drop)
    invariant are_waiting(
      plan,
      lowest,
      falls,
      waiting,
      lowest + 1 + (falls.get(drop) else totals.size - 1),
    )

    waiting.push(drop)

    // The curve doesn't fall again before the top of the next drop.
    top = falls.get(drop + 1) else totals.size - 1
    proof never_falls_between(plan, lowest, totals, falls, drop, top)
    var at: Size = start + 1
    while waiting.last() is some(last) and totals[falls[last]] <= totals[top] {
      // Those that still wait stay in order.
      invariant found.size == falls.size and are_in_order(waiting, drop + 1) and start < at <= top

      // A drop only stops waiting once its recovery is found.
      invariant are_found(plan, lowest, falls, found, waiting, drop + 1)
      invariant are_waiting(plan, lowest, falls, waiting, lowest + at)
      decreases waiting.size

      at = climb(totals[..=top], at, totals[falls[last]])
      found[last] = lowest + at
      _ = waiting.pop()
    }
  }

  var beyond = Lookahead { first: lowest + totals.size }
  while waiting.last() is some(last) {
    // Those that still wait recover past the end of the curve.
    invariant found.size == falls.size and are_in_order(waiting, falls.size)
    invariant are_found(plan, lowest, falls, found, waiting, falls.size)

    // The window has true totals, and never goes back into the curve.
    invariant beyond.is_true(plan) and beyond.first + beyond.at >= lowest + totals.size
    invariant are_waiting(plan, lowest, falls, waiting, beyond.first + beyond.at)
    decreases waiting.size

    proof net_benefits_are_bounded(plan, lowest + falls[last], plan.entries.size)
    proof large_raises_pay(plan, lowest + falls[last], latest)
    found[last] = beyond.reach(plan, totals[falls[last]])
    _ = waiting.pop()
  }

  found
}

// The first position from `from` on whose total reaches `level`.
inline fn climb(totals: [Money], from: Size, level: Money) -> Size {
  proved require from < totals.size, totals[totals.size - 1] >= level
  proved require never_falls(totals, from, totals.size)
  claim from <= result < totals.size and totals[result] >= level
  claim every at in from..result { totals[at] < level }

  // In a run of drops, each recovery is usually with the last one or just after it.
  var low = from + Int(totals[from] < level), leap: Size = 8
  if totals[low] >= level { return low }

  while low + leap < totals.size and totals[low + leap] < level {
    decreases totals.size - low

    low += leap
    leap *= 2
  }

  low + totals[low..min(low + leap, totals.size)].partition_point(total => total < level)
}

// A window on the curve that begins at earnings of `first`, and has been read up to `at`.
type Lookahead { first: Earnings, totals: List<Money> = [], at: Size = 0 }

spec fn Lookahead.is_true(self, plan: Plan) -> Bool {
  plan.has_totals(@first, @totals) and @at <= @totals.size <= batch_size and @first + @at <= latest
}

// Moves on until take-home is at least `level`, and returns those earnings.
fn Lookahead.reach(edit self, plan: Plan, level: Money) -> Int {
  spec from = old @first + old @at
  proved require @is_true(plan), 0 <= level.units <= plan.own_at(latest)
  proved require level.units <= plan.total_at(latest)
  claim @is_true(plan) and from <= result == @first + @at
  claim plan.total_at(result) >= level.units and stays_below(plan, from, result, level.units)

  loop {
    // The window only moves forward.
    invariant @is_true(plan) and from <= @first + @at
    decreases top_earnings - @first - @totals.size

    reached = first_reaching(@totals, @at, level)
    if reached is some(at) {
      @at = at
      return @first + at
    }

    @first = skip_below(plan, @first + @totals.size, level.units)
    @at = 0
    @totals.grow_to(batch_size, 0)
    vector.fill_curve(plan, @first, edit @totals)
  }
}

// Skips the earnings from `from` up at which the stretches show that take-home is below `level`.
// A drop may lose a billion, so its recovery may be a billion incomes away.
fn skip_below(plan: Plan, from: Earnings, level: Total) -> Earnings {
  proved require from <= latest, level <= plan.total_at(latest)
  claim result >= from
  claim result <= latest and stays_below(plan, from, result, level)

  var walker = Walker.new(plan), earnings = from
  loop {
    // No recovery has been skipped, so the search can't pass `latest`.
    invariant stays_below(plan, from, earnings, level)
    invariant walker.is_for(plan) and from <= earnings <= latest
    decreases top_earnings - earnings

    walker.move_to(plan, earnings, longest)
    length = walker.length_below(level)
    earnings += length

    // Short stretches are slower than working out every income.
    if length < batch_size { return earnings }
  }
}

simd fn first_reaching(totals: [Money], from: Size, level: Money) -> Size? {
  claim if result is some(at) { from <= at < totals.size and totals[at] >= level }
  claim every at in from..(result else totals.size) { totals[at] < level }

  for at in from..totals.size {
    if totals[at] >= level { return at }
  }

  none
}
