part of recovery

// They're some of the first `count` drops.
spec fn are_in_order(waiting: [Size], count: Int) -> Bool {
  (every drop in waiting { drop < count }) and every j in 0..waiting.size {
    every i in 0..j { waiting[i] < waiting[j] }
  }
}

// Each of the first `count` drops has its recovery, unless it's waiting.
spec fn are_found(
  plan: Plan,
  lowest: Int,
  falls: [Size],
  found: [Int],
  waiting: [Size],
  count: Int,
) -> Bool {
  count <= falls.size == found.size and every drop in 0..count {
    waiting.has(drop) or is_recovery(plan, lowest + falls[drop], found[drop])
  }
}

// None of them is recovered below earnings of `seen`.
spec fn are_waiting(plan: Plan, lowest: Int, falls: [Size], waiting: [Size], seen: Int) -> Bool {
  every drop in waiting {
    drop < falls.size
      and lowest + falls[drop] < seen
      and stays_below(plan, lowest + falls[drop] + 1, seen, plan.total_at(lowest + falls[drop]))
  }
}

spec fn never_falls(totals: [Money], from: Int, to: Int) -> Bool {
  0 <= from and to <= totals.size and every j in from..to {
    every i in from..j { totals[i] <= totals[j] }
  }
}

proof fn never_falls_between(
  plan: Plan,
  lowest: Int,
  totals: [Money],
  falls: [Size],
  drop: Int,
  top: Int,
) {
  require plan.has_totals(lowest, totals), are_falls(falls, plan, lowest, totals.size - 1)
  require 0 <= drop < falls.size, top == (falls.get(drop + 1) else totals.size - 1)
  claim falls[drop] < top < totals.size and never_falls(totals, falls[drop] + 1, top + 1)

  prove every at in falls[drop] + 1..top { totals[at] <= totals[at + 1] }
}
