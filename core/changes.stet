// Explains one step of the curve: which programs pay differently after it, and why.
import ./money { Amount, Money }
import ./plan { Earnings, Entry, Plan }

// Either the income that a program counts crossed its limit, or more or less of it was withdrawn.
pub type Reason = income_limit | withdrawal

pub data Change { program: Text, before: Amount, after: Amount, reason: Reason }

pub fn Change.size(self) -> Money { (@after - @before).abs() }

// Each list has its largest change first, and equal ones by name.
pub data Changes { falls: List<Change>, rises: List<Change> }

// What changes when earnings go from `earnings` to `earnings + 1`.
pub fn changes_after(plan: Plan, earnings: Earnings) -> Changes {
  require earnings < 3_000_000_000
  spec was = plan.payments(earnings)
  spec now = plan.payments(earnings + 1)

  // Every program that pays less is named, and no other.
  claim every at, entry in plan.entries {
    if now[at] < was[at] {
      any fall in result.falls { fall.describes(entry, was[at], now[at]) }
    }
  }

  claim every fall in result.falls {
    fall.after < fall.before
      and any at, entry in plan.entries { fall.describes(entry, was[at], now[at]) }
  }

  // Nobody is left worse off with no program to blame.
  claim if plan.take_home(earnings + 1, now) < plan.take_home(earnings, was) {
    not result.falls.is_empty()
  }

  before = plan.payments(earnings)
  after = plan.payments(earnings + 1)
  var falls = List<Change>(), rises = List<Change>()
  for at, entry in plan.entries {
    if before[at] == after[at] { continue }
    was_over = entry.rule.is_over_limit(plan.counted_income(entry, earnings, before))
    is_over = entry.rule.is_over_limit(plan.counted_income(entry, earnings + 1, after))
    reason: Reason = if was_over == is_over { :withdrawal } else { :income_limit }
    change = Change { program: entry.name, before: before[at], after: after[at], reason }
    if after[at] < before[at] { falls.push(change) } else { rises.push(change) }
  }

  falls.sort_with(is_listed_before)
  rises.sort_with(is_listed_before)
  Changes { falls, rises }
}

fn is_listed_before(a: Change, b: Change) -> Bool {
  a.size() > b.size() or (a.size() == b.size() and a.program < b.program)
}

spec fn Change.describes(self, entry: Entry, before: Amount, after: Amount) -> Bool {
  @program == entry.name and @before == before and @after == after
}
