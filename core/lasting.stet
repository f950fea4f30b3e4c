// Finds the earnings from which a household never again has less than it had before each drop.
import masks
import ./curve { are_falls }
import ./floor { is_floor }
import ./money { Money, TaxRate, max_figure, rate_scale }
import ./plan {
  Earnings, Plan, large_raises_pay, net_benefits_are_bounded, raises_are_kept, rates_before,
}
import ./recovery { batch_size, latest }
import ./vector

// If a level is this close to the last one, as in a run of drops, the search just goes on from
// there.
const close: Money = 10

// `back` is the lowest earnings above `earnings` from which take-home is never below what it was
// there.
pub spec fn is_lasting_recovery(plan: Plan, earnings: Int, back: Int) -> Bool {
  earnings < back
    and plan.total_at(back - 1) < plan.total_at(earnings)
    and is_safe(plan, back, plan.total_at(earnings))
}

// Take-home is at least `level` at these earnings, and at all higher ones.
spec fn is_safe(plan: Plan, from: Int, level: Int) -> Bool {
  every earnings: Int {
    if earnings >= from { plan.total_at(earnings) >= level }
  }
}

// `totals[n]` is the take-home at earnings of `lowest + n`, and `falls` has the positions in it at
// which drops begin. The last income that's below a drop's level may be past the end of the curve.
//
// Earnings that are safe for one level are safe for any lower one. So the search takes the drops
// from the highest level down, and only goes backward.
pub fn lasting_recoveries(
  plan: Plan,
  lowest: Earnings,
  totals: [Money],
  falls: [Size],
) -> List<Int> {
  require lowest + totals.size <= max_figure + 1
  proved require plan.has_totals(lowest, totals), are_falls(falls, plan, lowest, totals.size - 1)
  claim result.size == falls.size
  claim every drop, at in falls { is_lasting_recovery(plan, lowest + at, result[drop]) }

  past_curve = lowest + totals.size
  tax_rate = plan.tax_rate()
  var found = List.filled(falls.size, 0), safe: Earnings = latest, beyond = Lookback {}
  levels = falls.map(at => totals[at])
  order = levels.sorted_indexes((a, b) => a > b)
  for done, drop in order {
    invariant every i in 0..done {
      is_lasting_recovery(plan, lowest + falls[order[i]], found[order[i]])
    }

    // From `safe` up, take-home is never below the last level, which is at least this one.
    invariant if done == 0 {
      safe == latest
    } else {
      is_safe(plan, safe, levels[order[done - 1]].units)
    }

    level = levels[drop]
    prove level.units == plan.total_at(lowest + falls[drop])
    proof net_benefits_are_bounded(plan, lowest + falls[drop], plan.entries.size)
    proof is_safe_by_the_latest(plan, lowest + falls[drop])
    if done == 0 or levels[order[done - 1]] - level > close {
      safe = min(safe, enough_alone(plan, tax_rate, level))
    }

    if safe > past_curve { safe = beyond.descend(plan, past_curve, safe, level) }
    if safe <= past_curve {
      safe = lowest + after_last_below(totals[..safe - lowest], level)
    }

    found[drop] = safe
  }

  found
}

proof fn is_safe_by_the_latest(plan: Plan, earnings: Int) {
  require 0 <= earnings <= max_figure
  claim is_safe(plan, latest, plan.total_at(earnings))

  prove every higher: Int {
    if higher >= latest { plan.total_at(higher) >= plan.total_at(earnings) }
  } by {
    large_raises_pay(plan, earnings, higher)
  }
}

// Earnings that reach `level` with no benefits at all, and aren't far above the lowest that do.
fn enough_alone(plan: Plan, tax_rate: TaxRate, level: Money) -> Int {
  proved require tax_rate == plan.tax_rate(), 0 <= level.units <= plan.own_at(latest)
  claim result >= 0 and is_safe(plan, result, level.units)

  var earnings: Earnings = max(level - plan.other_income, 0).units.ceil_div(100)
  if tax_rate == 0 {
    proof is_enough(plan, earnings, 0, level.units)
    return earnings
  }

  // Earning what the taxes took gets closer each time. The rest allows for their highest rates.
  for _ in 0..3 {
    earnings = min(earnings + shortfall(plan, earnings, level) / 100, latest)
  }

  more = (shortfall(plan, earnings, level) * 100).ceil_div(rate_scale - tax_rate)
  proof is_enough(plan, earnings, more, level.units)
  earnings + more
}

proof fn is_enough(plan: Plan, earnings: Int, more: Int, level: Int) {
  spec kept = rate_scale - rates_before(plan, plan.entries.size)

  require more >= 0, plan.unaided_parts(earnings) + kept * 100 * more >= level * rate_scale

  claim is_safe(plan, earnings + more, level)

  prove every higher: Int {
    if higher >= earnings + more { plan.total_at(higher) >= level }
  } by {
    raises_are_kept(plan, earnings, higher)
  }
}

// How many cents these earnings may be short of `level`, with no benefits.
inline fn shortfall(plan: Plan, earnings: Earnings, level: Money) -> Int {
  max(level - plan.unaided(earnings), 0).units
}

// A window on the curve that begins at earnings of `first`.
type Lookback { first: Earnings = 0, totals: List<Money> = [] }

// Goes down from `from` for as long as take-home is at least `level`, but no lower than `bottom`.
fn Lookback.descend(
  edit self,
  plan: Plan,
  bottom: Earnings,
  from: Earnings,
  level: Money,
) -> Earnings {
  proved require plan.has_totals(@first, @totals), is_safe(plan, from, level.units)
  proved require from <= latest, 0 <= level.units <= plan.own_at(latest)
  claim plan.has_totals(@first, @totals) and result <= from and is_safe(plan, result, level.units)
  claim result <= bottom or plan.total_at(result - 1) < level.units

  var safe = from
  while safe > bottom {
    invariant plan.has_totals(@first, @totals) and safe <= from and is_safe(plan, safe, level.units)
    decreases safe

    if not (@first < safe <= @first + @totals.size) {
      @first = max(safe - batch_size, bottom)
      @totals.clear()
      @totals.grow_to(safe - @first, 0)
      vector.fill_curve(plan, @first, edit @totals)
    }

    safe = @first + after_last_below(@totals[..safe - @first], level)
    if safe > @first { break }
    safe = skip_above(plan, bottom, safe, level)
  }

  safe
}

// Skips down over the earnings below `from` at which take-home is surely at least `level`. With
// the largest benefits, there may be a billion of those.
fn skip_above(plan: Plan, bottom: Earnings, from: Earnings, level: Money) -> Earnings {
  proved require is_safe(plan, from, level.units)
  proved require from <= latest, 0 <= level.units <= plan.own_at(latest)
  claim result <= from
  claim is_safe(plan, result, level.units)

  var safe = from, span = batch_size
  while safe > bottom and span >= batch_size {
    decreases (safe, span)

    start = max(safe - span, bottom)
    if is_floor(plan, start, safe, level) {
      (safe, span) = (start, 2 * (safe - start))
    } else {
      span = (safe - start) / 2
    }
  }

  safe
}

// The position after the last total that's below `level`, or 0 if none is.
simd fn after_last_below(totals: [Money], level: Money) -> Size {
  claim result <= totals.size and (result == 0 or totals[result - 1] < level)
  claim every at in result..totals.size { totals[at] >= level }

  var end = totals.size
  while end >= 32 and masks.bitmask_x32(k => totals[end - 32 + k] < level) == 0 { end -= 32 }

  if totals[..end].find_last_where(total => total < level) is some(at) { at + 1 } else { 0 }
}
