part of changes

// The falls, less the rises, are all that the programs and taxes take in the step.
pub proof fn moves_add_up(falls: [Change], rises: [Change], plan: Plan, earnings: Int) {
  require are_moves(falls, :down, plan, earnings), are_moves(rises, :up, plan, earnings)
  require plan.has_distinct_names()
  claim total_size(falls) - total_size(rises)
    == plan.total_at(earnings) - plan.total_at(earnings + 1) + 100

  count = plan.entries.size
  add_up_to_moved(falls, :down, plan, earnings, count)
  add_up_to_moved(rises, :up, plan, earnings, count)
}

// How far those of the first `count` entries that move this way do so, in all.
spec fn moved(way: Way, plan: Plan, earnings: Int, count: Int) -> Int {
  require 0 <= count <= plan.entries.size

  if count == 0 { return 0 }
  (before, after) = (plan.paid_at(earnings, count - 1), plan.paid_at(earnings + 1, count - 1))
  moved(way, plan, earnings, count - 1)
    + if way.leads(before, after) { max(before - after, after - before) } else { 0 }
}

proof fn add_up_to_moved(changes: [Change], way: Way, plan: Plan, earnings: Int, count: Int) {
  require plan.has_distinct_names(),
    count >= 0,
    are_moves_among(changes, way, plan, earnings, count)
  claim total_size(changes) == moved(way, plan, earnings, count)
  decreases count

  // The last entry has one change at the most, and the others are those of the earlier entries.
  if count > 0 {
    last = changes.find_where(change => describes(change, plan, earnings, count - 1))
    others = if last is some(at) { changes.without(at) } else { changes }
    add_up_to_moved(others, way, plan, earnings, count - 1)
  }
}
