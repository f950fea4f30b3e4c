// Finds the earnings at which a household is back to what it had before each drop.
import ./money { Money }
import ./plan { Earnings, Plan }
import ./vector

// How many incomes are worked out at a time, past the end of the curve.
const batch_size = 1024

// `totals[n]` is the take-home at earnings of `lowest + n`, and `falls` has the positions in it at
// which drops begin, in order. A recovery may be past the end of the curve.
pub fn recoveries(plan: Plan, lowest: Earnings, totals: [Money], falls: [Size]) -> List<Int> {
  var found = List.filled(falls.size, 0), waiting = List<Waiting>(), from: Size = 0
  for drop, at in falls {
    settle(edit waiting, edit found, totals[from..=at], lowest + from)
    waiting.push(Waiting { drop, level: totals[at] })
    from = at + 1
  }

  settle(edit waiting, edit found, totals[from..], lowest + from)

  // This ends, since earnings alone will make up for any benefit that was lost.
  var batch = [Money(0); batch_size], next = lowest + totals.size
  while not waiting.is_empty() {
    vector.fill_curve(plan, next, edit batch)
    settle(edit waiting, edit found, batch, next)
    next += batch_size
  }

  found
}

// A drop that hasn't been recovered yet, and the total before it.
type Waiting { drop: Size, level: Money }

// Records the recoveries in the next part of the curve, which begins at earnings of `first`.
//
// A drop that's still waiting has a higher level than every total since, including the levels of
// later drops. So the last to wait is the first to recover, and the curve is only read once.
fn settle(edit waiting: List<Waiting>, edit found: [Int], totals: [Money], first: Int) {
  var at: Size = 0
  while waiting.last() is some(last) {
    at = first_reaching(totals, at, last.level) else return
    found[last.drop] = first + at
    _ = waiting.pop()
  }
}

simd fn first_reaching(totals: [Money], from: Size, level: Money) -> Size? {
  for at in from..totals.size {
    if totals[at] >= level { return at }
  }

  none
}
