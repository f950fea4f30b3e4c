// How the definitions in core/plan.stet relate to each other, and to the lists that its code makes.
part of plan

// An entry pays what's due on the income that it's tested on.
pub proof fn pays_what_is_due(plan: Plan, earnings: Int, at: Int) {
  require 0 <= at < plan.entries.size
  claim plan.paid_at(earnings, at) == plan.entries[at].rule.cents_due(plan.income_at(earnings, at))
}

pub proof fn counts_what_was_paid(plan: Plan, earnings: Int, at: Int, paid: [Paid]) {
  require 0 <= at < plan.entries.size, at <= paid.size
  require every done in 0..at { paid[done].units == plan.paid_at(earnings, done) }

  spec entry = plan.entries[at]
  claim plan.cents_counted(entry, earnings, paid) == plan.income_at(earnings, at)
  claim plan.paid_at(earnings, at) == entry.rule.cents_due(plan.income_at(earnings, at))
}

// What the programs among the first `count` entries pay, and what the taxes among them charge.
pub spec fn benefits_before(plan: Plan, earnings: Int, count: Int) -> Int {
  require 0 <= count <= plan.entries.size
  claim result >= 0

  if count == 0 { return 0 }
  benefits_before(plan, earnings, count - 1) + max(plan.paid_at(earnings, count - 1), 0)
}

pub spec fn charges_before(plan: Plan, earnings: Int, count: Int) -> Int {
  require 0 <= count <= plan.entries.size
  claim result >= 0

  if count == 0 { return 0 }
  charges_before(plan, earnings, count - 1) + max(-plan.paid_at(earnings, count - 1), 0)
}

pub proof fn paid_is_benefits_less_charges(plan: Plan, earnings: Int, count: Int) {
  require 0 <= count <= plan.entries.size
  claim plan.paid_before(earnings, count)
    == benefits_before(plan, earnings, count) - charges_before(plan, earnings, count)
  claim benefits_before(plan, earnings, count) <= amounts_before(plan, count)

  if count > 0 { paid_is_benefits_less_charges(plan, earnings, count - 1) }
}

pub proof fn some_are_at_most_all(positions: [Size], values: [Int]) {
  require positions.all_distinct(at => at), every at in positions { at < values.size }
  require every value in values { value >= 0 }
  claim positions.sum(at => values.get(at) else 0) <= values.sum()
  decreases positions.size

  if positions.last() is some(last) {
    rest = positions[..positions.size - 1]
    others = values.with_item_at(last, 0)
    some_are_at_most_all(rest, others)
  }
}
