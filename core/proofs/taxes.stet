// How much the taxes can take, of a raise and of all that's coming in.
part of plan

proof fn counts_at_most_the_benefits(plan: Plan, earnings: Int, at: Int) {
  require 0 <= at < plan.entries.size

  spec counts = plan.entries[at].counts
  claim plan.counted_before(earnings, at, counts.size) <= benefits_before(plan, earnings, at)

  benefits = benefit_list(plan, earnings, at)
  some_are_at_most_all(counts, benefits)
  prove every done in 0..=counts.size {
    plan.counted_before(earnings, at, done)
      <= counts[..done].sum(counted => benefits.get(counted) else 0)
  }
}

spec fn benefit_list(plan: Plan, earnings: Int, count: Int) -> [Int] {
  require 0 <= count <= plan.entries.size
  claim result.size == count and result.sum() == benefits_before(plan, earnings, count)
  claim every at, benefit in result { benefit == max(plan.paid_at(earnings, at), 0) }

  if count == 0 { return [] }
  benefit_list(plan, earnings, count - 1) + [max(plan.paid_at(earnings, count - 1), 0)]
}

// Beyond what they would take with no benefits at `low`, the taxes take at most their highest rates
// of the raise to `high` and of the benefits there.
proof fn charges_rise_slowly(plan: Plan, low: Int, high: Int, count: Int) {
  require 0 <= count <= plan.entries.size, low <= high
  claim charges_before(plan, high, count) * rate_scale
    <= plan.unaided_charges(low, count)
      + rates_before(plan, count) * (100 * (high - low) + benefits_before(plan, high, count))

  if count > 0 {
    at = count - 1
    charges_rise_slowly(plan, low, high, at)
    if plan.entries[at].rule.is_tax() { charge_rises_slowly(plan, low, high, at) }
  }
}

proof fn charge_rises_slowly(plan: Plan, low: Int, high: Int, at: Int) {
  require 0 <= at < plan.entries.size, low <= high, plan.entries[at].rule.is_tax()

  spec entry = plan.entries[at]
  spec rise = 100 * (high - low) + benefits_before(plan, high, at)
  claim -plan.paid_at(high, at) * rate_scale
    <= taken(entry.rule.bands, plan.base_at(entry, low)) + entry.rule.tax_rate() * rise

  (base, income) = (plan.base_at(entry, low), plan.income_at(high, at))
  counts_at_most_the_benefits(plan, high, at)
  takes_at_most(entry.rule.bands, entry.rule.tax_rate(), base, income)
}

proof fn unaided_charges_are_bounded(plan: Plan, earnings: Int, count: Int) {
  require 0 <= count <= plan.entries.size, earnings >= 0
  claim plan.unaided_charges(earnings, count) <= rates_before(plan, count) * plan.own_at(earnings)

  // Rounding takes a cent off each tax at the most, and a tax with no rate needs none.
  claim plan.unaided_charges(earnings, count)
    <= (charges_before(plan, earnings, count) + rates_before(plan, count)) * rate_scale

  if count > 0 {
    (at, entry) = (count - 1, plan.entries[count - 1])
    unaided_charges_are_bounded(plan, earnings, at)
    if entry.rule.is_tax() { unaided_charge_is_bounded(plan, earnings, at) }
  }
}

proof fn unaided_charge_is_bounded(plan: Plan, earnings: Int, at: Int) {
  require 0 <= at < plan.entries.size, earnings >= 0, plan.entries[at].rule.is_tax()

  spec entry = plan.entries[at]
  spec unaided = taken(entry.rule.bands, plan.base_at(entry, earnings))
  claim unaided <= entry.rule.tax_rate() * plan.own_at(earnings)
  claim unaided <= (entry.rule.tax_rate() - plan.paid_at(earnings, at)) * rate_scale

  takes_at_most_its_rate(entry.rule, plan.base_at(entry, earnings))
  counted_are_at_most(plan, earnings, at, entry.counts.size)
  prove unaided <= taken(entry.rule.bands, plan.income_at(earnings, at))
}

// The taxes take 90% at the most of all that's coming in.
pub proof fn taxes_leave_a_tenth(plan: Plan, earnings: Int, count: Int) {
  require 0 <= count <= plan.entries.size, earnings >= 0

  spec coming_in = plan.own_at(earnings) + benefits_before(plan, earnings, count)
  claim 10 * charges_before(plan, earnings, count) <= 9 * coming_in

  charges_rise_slowly(plan, earnings, earnings, count)
  unaided_charges_are_bounded(plan, earnings, count)
  rates_are_bounded(plan, count)
}
