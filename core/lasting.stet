// Finds the earnings from which a household never again has less than it had before each drop.
import masks
import ./floor { is_floor }
import ./money { Money, max_figure }
import ./plan { Earnings, Plan }
import ./recovery { batch_size, latest }
import ./vector

// `totals[n]` is the take-home at earnings of `lowest + n`, and `falls` has the positions in it at
// which drops begin. The last income that's below a drop's level may be past the end of the curve.
//
// Earnings that are safe for one level are safe for any lower one. So the search takes the drops
// from the highest level down, and only goes backward.
pub fn lasting_recoveries(
  plan: Plan,
  lowest: Earnings,
  totals: [Money],
  falls: [Size],
) -> List<Int> {
  require lowest + totals.size <= max_figure + 1

  past_curve = lowest + totals.size
  var found = List.filled(falls.size, 0), safe: Earnings = latest, beyond = Lookback {}
  for drop in falls.sorted_indexes((a, b) => totals[a] > totals[b]) {
    level = totals[falls[drop]]
    safe = min(safe, enough_alone(plan, level))
    if safe > past_curve { safe = beyond.descend(plan, past_curve, safe, level) }
    if safe <= past_curve {
      safe = lowest + after_last_below(totals[..safe - lowest], level)
    }

    found[drop] = safe
  }

  found
}

// The earnings that reach `level` with no benefits at all.
fn enough_alone(plan: Plan, level: Money) -> Earnings {
  (level - plan.other_income).units.ceil_div(100)
}

// A window on the curve that begins at earnings of `first`.
type Lookback { first: Earnings = 0, totals: List<Money> = [] }

// Goes down from `from` for as long as take-home is at least `level`, but no lower than `bottom`.
fn Lookback.descend(
  edit self,
  plan: Plan,
  bottom: Earnings,
  from: Earnings,
  level: Money,
) -> Earnings {
  var safe = from
  while safe > bottom {
    if not (@first < safe <= @first + @totals.size) {
      @first = max(safe - batch_size, bottom)
      @totals.clear()
      @totals.grow_to(safe - @first, 0)
      vector.fill_curve(plan, @first, edit @totals)
    }

    safe = @first + after_last_below(@totals[..safe - @first], level)
    if safe > @first { break }
    safe = skip_above(plan, bottom, safe, level)
  }

  safe
}

// Skips down over the earnings below `from` at which take-home is surely at least `level`. A
// visitor's household sets the size of the benefits, so there may be a billion of those.
fn skip_above(plan: Plan, bottom: Earnings, from: Earnings, level: Money) -> Earnings {
  var safe = from, span = batch_size
  while safe > bottom and span >= batch_size {
    start = max(safe - span, bottom)
    if is_floor(plan, start, safe, level) {
      (safe, span) = (start, 2 * span)
    } else {
      span = (safe - start) / 2
    }
  }

  safe
}

// The position after the last total that's below `level`, or 0 if none is.
simd fn after_last_below(totals: [Money], level: Money) -> Size {
  var end = totals.size
  while end >= 32 and masks.bitmask_x32(k => totals[end - 32 + k] < level) == 0 { end -= 32 }
  if totals[..end].find_last_where(total => total < level) is some(at) { at + 1 } else { 0 }
}
