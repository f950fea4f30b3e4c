part of changes

// The falls, less the rises, are all that the programs and taxes take in the step.
pub proof fn moves_add_up(falls: [Change], rises: [Change], plan: Plan, earnings: Int) {
  require are_moves(falls, :down, plan, earnings), are_moves(rises, :up, plan, earnings)
  require plan.has_distinct_names()
  claim total_size(falls) - total_size(rises)
    == plan.total_at(earnings) - plan.total_at(earnings + 1) + 100

  count = plan.entries.size
  add_up_to_moved(falls, :down, plan, earnings, count)
  add_up_to_moved(rises, :up, plan, earnings, count)
  prove every done in 0..=count {
    moved(:down, plan, earnings, done) - moved(:up, plan, earnings, done)
      == plan.paid_before(earnings, done) - plan.paid_before(earnings + 1, done)
  }
}

// How far those of the first `count` entries that move this way do so, in all.
spec fn moved(way: Way, plan: Plan, earnings: Int, count: Int) -> Int {
  require 0 <= count <= plan.entries.size

  if count == 0 { return 0 }
  (before, after) = (plan.paid_at(earnings, count - 1), plan.paid_at(earnings + 1, count - 1))
  moved(way, plan, earnings, count - 1)
    + if way.leads(before, after) { max(before - after, after - before) } else { 0 }
}

proof fn add_up_to_moved(changes: [Change], way: Way, plan: Plan, earnings: Int, count: Int) {
  require plan.has_distinct_names(),
    count >= 0,
    are_moves_among(changes, way, plan, earnings, count)
  claim total_size(changes) == moved(way, plan, earnings, count)
  decreases count

  if count == 0 {
    prove changes.size == 0 by {
      if changes.size > 0 {
        prove any at in 0..count { describes(changes[0], plan, earnings, at) }
      }
    }
  } else if changes.find_where(change => describes(change, plan, earnings, count - 1))
      is some(last) {
    leaves_the_earlier_moves(changes, way, plan, earnings, count, last)
    add_up_to_moved(changes.without(last), way, plan, earnings, count - 1)
    sum_without(changes, last, change => change.size().units)
  } else {
    add_up_to_moved(changes, way, plan, earnings, count - 1)
  }
}

proof fn leaves_the_earlier_moves(
  changes: [Change],
  way: Way,
  plan: Plan,
  earnings: Int,
  count: Int,
  last: Int,
) {
  require plan.has_distinct_names(), are_moves_among(changes, way, plan, earnings, count)
  require 0 <= last < changes.size, describes(changes[last], plan, earnings, count - 1)
  claim are_moves_among(changes.without(last), way, plan, earnings, count - 1)

  others = changes.without(last)
  prove every i, change in changes {
    i == last or others[if i < last { i } else { i - 1 }] == change
  }

  prove every i, other in others {
    other == changes[if i < last { i } else { i + 1 }]
  }

  prove every other in others { other.program != plan.entries[count - 1].name }
}
