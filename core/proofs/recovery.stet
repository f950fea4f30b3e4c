part of recovery

// They're some of the first `count` drops.
spec fn are_in_order(waiting: [Size], count: Int) -> Bool {
  (every drop in waiting { drop < count }) and every j in 0..waiting.size {
    every i in 0..j { waiting[i] < waiting[j] }
  }
}

// Each of the first `count` drops has its recovery, unless it's waiting.
spec fn are_found(
  plan: Plan,
  lowest: Int,
  falls: [Size],
  found: [Int],
  waiting: [Size],
  count: Int,
) -> Bool {
  count <= falls.size == found.size and every drop in 0..count {
    waiting.has(drop) or is_recovery(plan, lowest + falls[drop], found[drop])
  }
}

// None of them is recovered below earnings of `seen`.
spec fn are_waiting(plan: Plan, lowest: Int, falls: [Size], waiting: [Size], seen: Int) -> Bool {
  every drop in waiting {
    drop < falls.size
      and lowest + falls[drop] < seen
      and stays_below(plan, lowest + falls[drop] + 1, seen, plan.total_at(lowest + falls[drop]))
  }
}

spec fn never_falls(totals: [Money], from: Int, to: Int) -> Bool {
  0 <= from and to <= totals.size and every j in from..to {
    every i in from..j { totals[i] <= totals[j] }
  }
}

proof fn never_falls_between(
  plan: Plan,
  lowest: Int,
  totals: [Money],
  falls: [Size],
  drop: Int,
  top: Int,
) {
  require plan.has_totals(lowest, totals), are_falls(falls, plan, lowest, totals.size - 1)
  require 0 <= drop < falls.size, top == (falls.get(drop + 1) else totals.size - 1)
  claim falls[drop] < top < totals.size and never_falls(totals, falls[drop] + 1, top + 1)

  prove every at in falls[drop] + 1..top { totals[at] <= totals[at + 1] } by {
    prove not falls.has(at)
    prove not plan.falls_after(lowest + at)
  }

  rises_step_by_step(totals, falls[drop] + 1, top + 1)
}

proof fn rises_step_by_step(totals: [Money], from: Int, to: Int) {
  require 0 <= from <= to <= totals.size, every at in from..to - 1 { totals[at] <= totals[at + 1] }
  claim never_falls(totals, from, to)
  decreases to - from

  if to > from { rises_step_by_step(totals, from, to - 1) }
}

proof fn reads_totals(plan: Plan, lowest: Int, totals: [Money], from: Int, to: Int, level: Money) {
  require plan.has_totals(lowest, totals), 0 <= from, to <= totals.size
  require every at in from..to { totals[at] < level }
  claim stays_below(plan, lowest + from, lowest + to, level.units)

  prove every earnings in lowest + from..lowest + to { plan.total_at(earnings) < level.units } by {
    prove totals[earnings - lowest].units == plan.total_at(earnings)
  }
}

// While the last to wait isn't recovered, nor are the others.
proof fn all_wait_for_the_last(
  plan: Plan,
  lowest: Int,
  falls: [Size],
  waiting: [Size],
  from: Int,
  to: Int,
) {
  require not waiting.is_empty(), are_in_order(waiting, falls.size), from <= to
  require every j in 0..falls.size {
    every i in 0..j { falls[i] < falls[j] }
  }

  require are_waiting(plan, lowest, falls, waiting, from)

  spec last = lowest + falls[waiting[waiting.size - 1]]

  require stays_below(plan, from, to, plan.total_at(last))

  claim are_waiting(plan, lowest, falls, waiting, to)

  prove every at, drop in waiting {
    plan.total_at(last) <= plan.total_at(lowest + falls[drop])
  } by {
    prove at == waiting.size - 1 or lowest + falls[drop] + 1 <= last < from
  }
}

proof fn all_stay_below(
  plan: Plan,
  lowest: Int,
  totals: [Money],
  falls: [Size],
  waiting: [Size],
  from: Int,
  to: Int,
) {
  require plan.has_totals(lowest, totals), are_falls(falls, plan, lowest, totals.size - 1)
  require not waiting.is_empty(), are_in_order(waiting, falls.size), 0 <= from <= to <= totals.size
  require are_waiting(plan, lowest, falls, waiting, lowest + from)

  spec level = totals[falls[waiting[waiting.size - 1]]]

  require every at in from..to { totals[at] < level }

  claim are_waiting(plan, lowest, falls, waiting, lowest + to)

  reads_totals(plan, lowest, totals, from, to, level)
  all_wait_for_the_last(plan, lowest, falls, waiting, lowest + from, lowest + to)
}
