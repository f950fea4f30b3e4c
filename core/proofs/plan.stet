part of plan

// A program pays what's due on the income that it's tested on.
pub proof fn pays_what_is_due(plan: Plan, earnings: Int, at: Int) {
  require 0 <= at < plan.entries.size
  claim plan.paid_at(earnings, at) == plan.entries[at].rule.cents_due(plan.income_at(earnings, at))
}

pub proof fn counts_what_was_paid(plan: Plan, earnings: Int, at: Int, paid: [Paid]) {
  require 0 <= at < plan.entries.size, at <= paid.size
  require every done in 0..at { paid[done].units == plan.paid_at(earnings, done) }

  spec entry = plan.entries[at]
  claim plan.cents_counted(entry, earnings, paid) == plan.income_at(earnings, at)
  claim plan.paid_at(earnings, at) == entry.rule.cents_due(plan.income_at(earnings, at))
  claim plan.income_at(earnings, at) <= plan.own_at(earnings) + max_cents

  counted_are_bounded(plan, earnings, at, entry.counts.size)
}

// However many programs there are, they pay at most `max_cents` in all.
pub proof fn benefits_are_bounded(plan: Plan, earnings: Int, count: Int) {
  require 0 <= count <= plan.entries.size
  claim 0 <= plan.paid_before(earnings, count) <= max_cents

  pays_at_most_full_amounts(plan, earnings, count)
}

proof fn pays_at_most_full_amounts(plan: Plan, earnings: Int, count: Int) {
  require 0 <= count <= plan.entries.size
  claim 0
    <= plan.paid_before(earnings, count)
    <= plan.entries[..count].sum(entry => entry.rule.amount.units)

  if count > 0 { pays_at_most_full_amounts(plan, earnings, count - 1) }
}

// So do the first `count` that a program counts, since it counts none twice.
pub proof fn counted_are_bounded(plan: Plan, earnings: Int, at: Int, count: Int) {
  require 0 <= at < plan.entries.size, 0 <= count <= plan.entries[at].counts.size

  claim 0 <= plan.counted_before(earnings, at, count) <= max_cents

  counts = plan.entries[at].counts
  amounts = plan.entries.map(entry => entry.rule.amount.units)
  some_are_at_most_all(counts[..count], amounts)
  prove every done in 0..=count {
    0 <= plan.counted_before(earnings, at, done) <= counts[..done].sum(c => amounts.get(c) else 0)
  }
}

// There's an amount for each of the first programs, and none is above that program's full amount.
pub spec fn are_at_most_full(amounts: [Paid], plan: Plan) -> Bool {
  amounts.size <= plan.entries.size
    and every at, amount in amounts { amount <= plan.entries[at].rule.amount }
}

// The next program would count at most `max_cents` of them, even if they aren't what's paid.
pub proof fn any_counted_are_bounded(plan: Plan, earnings: Int, paid: [Paid]) {
  require are_at_most_full(paid, plan), paid.size < plan.entries.size

  spec entry = plan.entries[paid.size]
  claim plan.cents_counted(entry, earnings, paid) <= plan.own_at(earnings) + max_cents

  amounts = plan.entries.map(each => each.rule.amount.units)
  some_are_at_most_all(entry.counts, amounts)
}

proof fn some_are_at_most_all(positions: [Size], values: [Int]) {
  require positions.all_distinct(at => at), every at in positions { at < values.size }
  require every value in values { value >= 0 }
  claim positions.sum(at => values.get(at) else 0) <= values.sum()
  decreases positions.size

  if positions.last() is some(last) {
    rest = positions[..positions.size - 1]
    others = values.with_item_at(last, 0)
    some_are_at_most_all(rest, others)
  }
}
