// Explains one step of the curve: which programs and taxes are different after it, and why.
part proofs/changes

import ./money { LargeAmount, Money, Paid }
import ./plan { Earnings, Plan, any_counted_are_bounded, counts_what_was_paid, top_earnings }
import ./rule { Rule }

// Either the income that a program counts crossed its limit, or more or less of it was withdrawn,
// or it isn't a program but a tax.
pub type Reason = income_limit | withdrawal | tax

// For a tax, `program` is its name, and `before` and `after` are what it charges.
pub data Change { program: Text, before: LargeAmount, after: LargeAmount, reason: Reason }

pub fn Change.size(self) -> Money { (@after - @before).abs() }

// In cents.
pub spec fn total_size(changes: [Change]) -> Int { changes.sum(change => change.size().units) }

pub inline fn change_of(name: Str, before: Paid, after: Paid, reason: Reason) -> Change {
  Change { program: name, before: before.abs(), after: after.abs(), reason }
}

// Falls lower take-home, and rises raise it. Each list has its largest change first, and equal ones
// by name.
pub data Changes { falls: List<Change>, rises: List<Change> }

pub spec fn Changes.explains(self, plan: Plan, earnings: Int) -> Bool {
  are_moves(@falls, :down, plan, earnings) and are_moves(@rises, :up, plan, earnings)
}

pub spec type Way = down | up

pub spec fn Way.leads(self, before: Int, after: Int) -> Bool {
  if self is :down { after < before } else { after > before }
}

// Every entry whose payment moves this way after `earnings` is listed, once, and no other.
pub spec fn are_moves(changes: [Change], way: Way, plan: Plan, earnings: Int) -> Bool {
  opaque

  (every at in 0..plan.entries.size {
    if way.leads(plan.paid_at(earnings, at), plan.paid_at(earnings + 1, at)) {
      any change in changes { describes(change, plan, earnings, at) }
    }
  })
    and (every change in changes {
      way.leads(paid_by(change, change.before), paid_by(change, change.after))
        and any at in 0..plan.entries.size { describes(change, plan, earnings, at) }
    })
    and (if plan.has_distinct_names() { changes.all_distinct(change => change.program) })
    and every j in 0..changes.size {
      every i in 0..j { may_precede(changes[i], changes[j]) }
    }
}

// This is kept apart from `is_listed_before` and `Change.size` so that it can check them.
pub spec fn may_precede(a: Change, b: Change) -> Bool {
  first = max(a.after.units - a.before.units, a.before.units - a.after.units)
  second = max(b.after.units - b.before.units, b.before.units - b.after.units)
  first > second or (first == second and a.program <= b.program)
}

pub spec fn describes(change: Change, plan: Plan, earnings: Int, at: Int) -> Bool {
  0 <= at < plan.entries.size
    and change.program == plan.entries[at].name
    and (change.reason is :tax) == plan.entries[at].rule.is_tax()
    and paid_by(change, change.before) == plan.paid_at(earnings, at)
    and paid_by(change, change.after) == plan.paid_at(earnings + 1, at)
    and (change.reason is :income_limit)
      == (is_over_limit(plan, earnings, at) != is_over_limit(plan, earnings + 1, at))
}

// What one of a change's two amounts adds to take-home.
pub spec fn paid_by(change: Change, amount: Money) -> Int {
  if change.reason is :tax { -amount.units } else { amount.units }
}

pub spec fn is_over_limit(plan: Plan, earnings: Int, at: Int) -> Bool {
  require 0 <= at < plan.entries.size

  plan.entries[at].rule.limit is some(limit) and plan.income_at(earnings, at) > limit.units
}

// What changes when earnings go from `earnings` to `earnings + 1`.
pub fn changes_after(plan: Plan, earnings: Earnings) -> Changes {
  require earnings < top_earnings
  claim result.explains(plan, earnings)

  before = plan.payments(earnings)
  after = plan.payments(earnings + 1)
  var falls = List<Change>(), rises = List<Change>()
  for at, entry in plan.entries {
    invariant are_moves_among(falls, :down, plan, earnings, at)
    invariant are_moves_among(rises, :up, plan, earnings, at)

    if before[at] == after[at] { continue }
    proof counts_what_was_paid(plan, earnings, at, before)
    proof counts_what_was_paid(plan, earnings + 1, at, after)
    proof any_counted_are_bounded(plan, earnings, before, at)
    was_over = entry.rule.is_over_limit(plan.counted_income(entry, earnings, before))
    is_over = entry.rule.is_over_limit(plan.counted_income(entry, earnings + 1, after))
    reason: Reason = if was_over == is_over { gradual_reason(entry.rule) } else { :income_limit }
    change = change_of(entry.name, before[at], after[at], reason)
    prove describes(change, plan, earnings, at)
    if after[at] < before[at] { falls.push(change) } else { rises.push(change) }
  }

  sort(edit falls, proof_only(:down), proof_only(plan), proof_only(earnings))
  sort(edit rises, proof_only(:up), proof_only(plan), proof_only(earnings))
  Changes { falls, rises }
}

// Why a payment changes, if no limit is crossed.
pub inline fn gradual_reason(rule: Rule) -> Reason {
  if rule.is_tax() { :tax } else { :withdrawal }
}

inline fn sort(
  edit changes: List<Change>,
  way: ProofOnly<Way>,
  plan: ProofOnly<Plan>,
  earnings: ProofOnly<Earnings>,
) {
  proved require are_moves_among(changes, way, plan, earnings, plan.entries.size)
  claim are_moves(changes, way, plan, earnings)

  changes.sort_with(is_listed_before)
}

fn is_listed_before(a: Change, b: Change) -> Bool {
  a.size() > b.size() or (a.size() == b.size() and a.program < b.program)
}

// As `are_moves`, but in any order, and of just the first `count` entries.
spec fn are_moves_among(
  changes: [Change],
  way: Way,
  plan: Plan,
  earnings: Int,
  count: Int,
) -> Bool {
  count <= plan.entries.size
    and (every at in 0..count {
      if way.leads(plan.paid_at(earnings, at), plan.paid_at(earnings + 1, at)) {
        any change in changes { describes(change, plan, earnings, at) }
      }
    })
    and (every change in changes {
      way.leads(paid_by(change, change.before), paid_by(change, change.after))
        and any at in 0..count { describes(change, plan, earnings, at) }
    })
    and if plan.has_distinct_names() { changes.all_distinct(change => change.program) }
}
