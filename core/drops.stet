// Finds the steps at which a take-home curve falls.
import ./changes { Change, changes_after }
import ./money { Money }
import ./plan { Earnings, Plan }
import ./recovery { are_in_order, is_recovery, recoveries }

// A step from `earnings` to `earnings + 1` that lowers the household's total.
pub data Drop {
  earnings: Int,
  // How much lower the total is, even with the extra unit of earnings.
  loss: Money,
  // The programs that pay less, with the largest loss first.
  causes: List<Change>,
  // The programs that pay more, since a benefit that they count has fallen.
  offsets: List<Change>,
  // The lowest earnings past the drop at which the total is at least what it was before.
  recovers_at: Int,
}

// Whether an income limit was crossed. If not, withdrawals alone took more than the raise.
pub fn Drop.is_sudden(self) -> Bool {
  @causes.any(change => change.reason == :income_limit)
    or @offsets.any(change => change.reason == :income_limit)
}

// `totals[n]` is the take-home at earnings of `lowest + n`.
pub fn find_drops(plan: Plan, lowest: Earnings, totals: [Money]) -> List<Drop> {
  require lowest + totals.size <= 3_000_000_000
  claim reports_every_fall(result, lowest, totals)
  claim has_first_recoveries(result, lowest, totals)
  claim every drop in result { drop.causes == changes_after(plan, drop.earnings).falls }

  positions = falls(totals)
  recovered = recoveries(plan, lowest, totals, positions)
  var drops = List<Drop>()
  for done, at in positions {
    invariant drops.size == done
    invariant every i, drop in drops {
      drop.earnings == lowest + positions[i]
        and drop.loss.units == totals[positions[i]].units - totals[positions[i] + 1].units
    }

    changes = changes_after(plan, lowest + at)
    drops.push(Drop {
      earnings: lowest + at,
      loss: totals[at] - totals[at + 1],
      causes: changes.falls,
      offsets: changes.rises,
      recovers_at: recovered[done],
    })
  }

  drops
}

// There's one drop for each step down, with its size, and they're in order.
pub spec fn reports_every_fall(drops: [Drop], lowest: Int, totals: [Money]) -> Bool {
  (every at in 0..totals.size - 1 {
    if totals[at + 1] < totals[at] {
      any drop in drops { drop.earnings == lowest + at }
    }
  })
    and (every drop in drops {
      at = drop.earnings - lowest
      0 <= at < totals.size - 1
        and drop.loss > 0
        and drop.loss.units == totals[at].units - totals[at + 1].units
    })
    and every i in 1..drops.size { drops[i - 1].earnings < drops[i].earnings }
}

pub spec fn has_first_recoveries(drops: [Drop], lowest: Int, totals: [Money]) -> Bool {
  every drop in drops {
    is_recovery(totals, drop.earnings - lowest, drop.recovers_at - lowest)
  }
}

// The position of each total that's higher than the next.
fn falls(totals: [Money]) -> List<Size> {
  claim every at in result { at + 1 < totals.size and totals[at + 1] < totals[at] }
  claim every at in 0..totals.size - 1 {
    if totals[at + 1] < totals[at] { result.has(at) }
  }

  claim are_in_order(totals, result)

  var found = List<Size>(), from: Size = 0
  while next_fall(totals, from) is some(at) {
    decreases totals.size - from

    found.push(at)
    from = at + 1
  }

  found
}

simd fn next_fall(totals: [Money], from: Size) -> Size? {
  claim if result is some(at) { from <= at < totals.size - 1 and totals[at + 1] < totals[at] }
  claim every at in from..(result else totals.size - 1) { totals[at + 1] >= totals[at] }

  for at in from..totals.size - 1 {
    if totals[at + 1] < totals[at] { return at }
  }

  none
}
