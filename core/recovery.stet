// Finds the earnings at which a household is back to what it had before each drop.
import ./money { Money }
import ./plan { Earnings, Plan }
import ./vector

// How many incomes are worked out at a time, past the end of the curve.
const batch_size = 1024

// `totals[n]` is the take-home at earnings of `lowest + n`, and `falls` has the positions in it at
// which drops begin, in order. A recovery may be past the end of the curve.
pub fn recoveries(plan: Plan, lowest: Earnings, totals: [Money], falls: [Size]) -> List<Int> {
  proved require are_in_order(totals, falls)
  claim result.size == falls.size
  claim every drop, at in falls { is_recovery(totals, at, result[drop] - lowest) }

  inside = recoveries_inside(totals, falls)
  var found = List.filled(falls.size, 0), beyond = Lookahead { first: lowest + totals.size }

  // Among the drops that outlast the curve, an earlier one has a higher level to get back to. So
  // going backward, each search can start where the last one stopped.
  for drop in reverse 0..falls.size {
    invariant found.size == falls.size and beyond.first >= lowest + totals.size

    found[drop] = if inside[drop] is some(at) {
      lowest + at
    } else {
      beyond.reach(plan, totals[falls[drop]])
    }
  }

  found
}

// A window on the curve that begins at earnings of `first`, and has been read up to `at`.
type Lookahead { first: Int, totals: List<Money> = [], at: Size = 0 }

// Moves on until take-home is at least `level`, and returns those earnings.
fn Lookahead.reach(edit self, plan: Plan, level: Money) -> Int {
  claim result >= @first >= old @first

  // This ends, since earnings alone will make up for any benefit that was lost.
  loop {
    if first_reaching(@totals, @at, @totals.size, level) is some(at) {
      @at = at
      return @first + at
    }

    @first += @totals.size
    @at = 0
    @totals.grow_to(batch_size, 0)
    vector.fill_curve(plan, @first, edit @totals)
  }
}

// The position at which each drop is recovered, or none if that's past the end of the curve.
//
// A drop that's still waiting has a higher level than every total since, including the levels of
// later drops. So the last to wait is the first to recover, and the curve is only read once.
fn recoveries_inside(totals: [Money], falls: [Size]) -> List<Size?> {
  proved require are_in_order(totals, falls)
  claim result.size == falls.size
  claim every drop, at in falls { is_known(totals, at, result[drop], totals.size) }

  var found = List<Size?>(), waiting = List<Size>()
  for drop, start in falls {
    invariant are_waiting(found, waiting)
    invariant every d in 0..drop {
      is_known(totals, falls[d], found[d], end_of_run(totals, falls, drop))
    }

    found.push(none)
    waiting.push(drop)

    // Read on as far as the top of the next drop.
    end = if falls.get(drop + 1) is some(next) { next + 1 } else { totals.size }
    var at = start + 1
    while waiting.last() is some(last) {
      invariant found.size == drop + 1 and start < at <= end
      invariant every d in 0..=drop { is_known(totals, falls[d], found[d], at) }
      decreases waiting.size

      at = first_reaching(totals, at, end, totals[falls[last]]) else break
      found[last] = at
      _ = waiting.pop()
    }
  }

  found
}

simd fn first_reaching(totals: [Money], from: Size, to: Size, level: Money) -> Size? {
  require to <= totals.size
  claim if result is some(at) { from <= at < to and totals[at] >= level }
  claim stays_below(totals, from, result else to, level)

  for at in from..to {
    if totals[at] >= level { return at }
  }

  none
}

// Whether `back` is the first position after `at` whose total is as high as the one at `at`. Past
// the end of the curve, this only says that no position inside it would do.
pub spec fn is_recovery(totals: [Money], at: Int, back: Int) -> Bool {
  0 <= at < totals.size
    and at < back
    and stays_below(totals, at + 1, back, totals[at])
    and (back >= totals.size or totals[back] >= totals[at])
}

spec fn stays_below(totals: [Money], from: Int, to: Int, level: Money) -> Bool {
  every n in 0..totals.size {
    if from <= n < to { totals[n] < level }
  }
}

// Whether `back` is right for the drop at `at`, going by the first `seen` totals.
spec fn is_known(totals: [Money], at: Int, back: Size?, seen: Int) -> Bool {
  if back is some(position) { return is_recovery(totals, at, position) }
  0 <= at < totals.size and stays_below(totals, at + 1, seen, totals[at])
}

spec fn are_waiting(found: [Size?], waiting: [Size]) -> Bool {
  (every drop in waiting { drop < found.size and found[drop] is none })
    and (every drop, back in found { back is not none or waiting.has(drop) })
    and every i in 0..waiting.size {
      every j in 0..i { waiting[j] < waiting[i] }
    }
}

spec fn end_of_run(totals: [Money], falls: [Size], drop: Int) -> Int {
  if falls.get(drop) is some(at) { at + 1 } else { totals.size }
}

pub spec fn are_in_order(totals: [Money], falls: [Size]) -> Bool {
  (every at in falls { at < totals.size }) and every i in 0..falls.size {
    every j in 0..i { falls[j] < falls[i] }
  }
}
