// Finds the earnings at which a household is back to what it had before each drop.
import ./money { Money }
import ./plan { Earnings, Plan }
import ./vector

// How many incomes are worked out at a time, past the end of the curve.
const batch_size = 1024

// `totals[n]` is the take-home at earnings of `lowest + n`, and `falls` has every position in it at
// which a drop begins, in order. A recovery may be past the end of the curve.
//
// A drop that's still waiting has a higher level than every total since, including the levels of
// later drops. So the last to wait is the first to recover, and the search only goes forward.
pub fn recoveries(plan: Plan, lowest: Earnings, totals: [Money], falls: [Size]) -> List<Int> {
  claim result.size == falls.size

  var found = List.filled(falls.size, 0), waiting = List<Size>()
  waiting.reserve_exact(falls.size)
  for drop, start in falls {
    waiting.push(drop)

    // The curve doesn't fall again before the top of the next drop.
    top = falls.get(drop + 1) else totals.size - 1
    var at = start + 1
    while waiting.last() is some(last) and totals[falls[last]] <= totals[top] {
      decreases waiting.size

      at = climb(totals[..=top], at, totals[falls[last]])
      found[last] = lowest + at
      _ = waiting.pop()
    }
  }

  var beyond = Lookahead { first: lowest + totals.size }
  for drop in reverse waiting { found[drop] = beyond.reach(plan, totals[falls[drop]]) }
  found
}

// The first position from `from` on whose total reaches `level`. The totals mustn't fall after
// `from`, and the last has to reach it.
inline fn climb(totals: [Money], from: Size, level: Money) -> Size {
  // In a run of drops, each recovery is usually with the last one or just after it.
  var low = from + Int(totals[from] < level), leap: Size = 8
  if totals[low] >= level { return low }

  while low + leap < totals.size and totals[low + leap] < level {
    low += leap
    leap *= 2
  }

  low + totals[low..min(low + leap, totals.size)].partition_point(total => total < level)
}

// A window on the curve that begins at earnings of `first`, and has been read up to `at`.
type Lookahead { first: Int, totals: List<Money> = [], at: Size = 0 }

// Moves on until take-home is at least `level`, and returns those earnings.
fn Lookahead.reach(edit self, plan: Plan, level: Money) -> Int {
  claim result >= @first >= old @first

  // This ends, since earnings alone will make up for any benefit that was lost.
  loop {
    if first_reaching(@totals, @at, @totals.size, level) is some(at) {
      @at = at
      return @first + at
    }

    @first += @totals.size
    @at = 0
    @totals.grow_to(batch_size, 0)
    vector.fill_curve(plan, @first, edit @totals)
  }
}

simd fn first_reaching(totals: [Money], from: Size, to: Size, level: Money) -> Size? {
  require to <= totals.size
  claim if result is some(at) { from <= at < to and totals[at] >= level }
  claim stays_below(totals, from, result else to, level)

  for at in from..to {
    if totals[at] >= level { return at }
  }

  none
}

// Whether `back` is the first position after `at` whose total is as high as the one at `at`. Past
// the end of the curve, this only says that no position inside it would do.
pub spec fn is_recovery(totals: [Money], at: Int, back: Int) -> Bool {
  0 <= at < totals.size
    and at < back
    and stays_below(totals, at + 1, back, totals[at])
    and (back >= totals.size or totals[back] >= totals[at])
}

spec fn stays_below(totals: [Money], from: Int, to: Int, level: Money) -> Bool {
  every n in 0..totals.size {
    if from <= n < to { totals[n] < level }
  }
}
