// Bounds that every plan needs, with or without taxes: on take-home, on how long a recovery can
// take, and on what each entry pays and counts.
part of plan

// However many entries there are, the benefits less the taxes come to `max_cents` at the most, and
// never leave the household less than nothing.
pub proof fn net_benefits_are_bounded(plan: Plan, earnings: Int, count: Int) {
  require 0 <= count <= plan.entries.size, earnings >= 0
  claim -plan.own_at(earnings) <= plan.paid_before(earnings, count) <= max_cents

  taxes_leave_a_tenth(plan, earnings, count)
  paid_is_benefits_less_charges(plan, earnings, count)
}

pub proof fn totals_are_bounded(plan: Plan, earnings: Int) {
  require earnings >= 0
  claim 0 <= plan.total_at(earnings) <= plan.own_at(earnings) + max_cents

  net_benefits_are_bounded(plan, earnings, plan.entries.size)
}

// Whatever the benefits, the household keeps what the highest rates would leave of a raise.
pub proof fn raises_are_kept(plan: Plan, low: Int, high: Int) {
  require low <= high

  spec kept = rate_scale - rates_before(plan, plan.entries.size)
  claim plan.total_at(high) * rate_scale >= plan.unaided_parts(low) + kept * 100 * (high - low)

  count = plan.entries.size
  charges_rise_slowly(plan, low, high, count)
  paid_is_benefits_less_charges(plan, high, count)
}

// So a raise of a billion makes up for any benefits that are lost on the way.
pub proof fn large_raises_pay(plan: Plan, low: Int, high: Int) {
  require 0 <= low, low + 1_000_000_000 <= high
  claim plan.total_at(high) >= plan.total_at(low)

  count = plan.entries.size
  raises_are_kept(plan, low, high)
  unaided_charges_are_bounded(plan, low, count)
  paid_is_benefits_less_charges(plan, low, count)
  rates_are_bounded(plan, count)
}

// There's an amount for each of the first entries, and it's one that the entry could pay.
pub spec fn are_in_bounds(amounts: [Paid], plan: Plan) -> Bool {
  amounts.size <= plan.entries.size
    and every at, amount in amounts { could_pay(plan.entries[at].rule, amount.units) }
}

pub spec fn could_pay(rule: Rule, cents: Int) -> Bool {
  rule.least_paid() <= cents <= rule.amount.units
}

pub spec fn rates_before(plan: Plan, count: Int) -> Int {
  require 0 <= count <= plan.entries.size

  plan.entries[..count].sum(entry => entry.rule.tax_rate())
}

proof fn rates_are_bounded(plan: Plan, count: Int) {
  require 0 <= count <= plan.entries.size
  claim 0 <= rates_before(plan, count) <= max_tax_rate
  claim if count > 0 {
    rates_before(plan, count)
      == rates_before(plan, count - 1) + plan.entries[count - 1].rule.tax_rate()
  }
}

spec fn amounts_before(plan: Plan, count: Int) -> Int {
  require 0 <= count <= plan.entries.size

  plan.entries[..count].sum(entry => entry.rule.amount.units)
}

// However many entries there are, such amounts add up to little.
pub proof fn any_sum_is_bounded(plan: Plan, amounts: [Paid], count: Int) {
  require are_in_bounds(amounts, plan), 0 <= count <= amounts.size

  spec sum = amounts[..count].sum(amount => amount.units)
  claim -(max_taxed_income / rate_scale) * rates_before(plan, count)
    <= sum
    <= amounts_before(plan, count)
  claim -max_charge <= sum <= max_cents

  if count > 0 { any_sum_is_bounded(plan, amounts, count - 1) }
}

// So do the full amounts and the rates of the first `count` that an entry counts, since it counts
// none twice.
proof fn counted_limits_are_bounded(plan: Plan, at: Int, count: Int) {
  require 0 <= at < plan.entries.size, 0 <= count <= plan.entries[at].counts.size

  spec counts = plan.entries[at].counts[..count]
  claim counts.sum(counted => amount_of(plan, counted)) <= most_counted(plan.entries[at])
  claim counts.sum(counted => rate_of(plan, counted)) <= max_tax_rate

  amounts = plan.entries.map(entry => entry.rule.amount.units)
  some_are_at_most_all(counts, amounts)
  rates = plan.entries.map(entry => Int(entry.rule.tax_rate()))
  some_are_at_most_all(counts, rates)
}

pub spec fn amounts_counted(plan: Plan, at: Int, count: Int) -> Int {
  require 0 <= at < plan.entries.size, 0 <= count <= plan.entries[at].counts.size

  plan.entries[at].counts[..count].sum(counted => amount_of(plan, counted))
}

spec fn amount_of(plan: Plan, at: Int) -> Int {
  if 0 <= at < plan.entries.size { plan.entries[at].rule.amount.units } else { 0 }
}

spec fn rate_of(plan: Plan, at: Int) -> Int {
  if 0 <= at < plan.entries.size { plan.entries[at].rule.tax_rate() } else { 0 }
}

pub spec fn most_counted(entry: Entry) -> Int {
  if entry.rule.is_tax() { max_taxed_benefits } else { max_cents }
}

// The entry at `at` would count and deduct little of such amounts, even if they aren't what's paid.
pub proof fn any_counted_are_bounded(plan: Plan, earnings: Int, paid: [Paid], at: Int) {
  require are_in_bounds(paid, plan), 0 <= at < plan.entries.size, at <= paid.size

  spec entry = plan.entries[at]
  claim is_countable(entry.counts, paid)
  claim -max_charge
    <= plan.cents_counted(entry, earnings, paid) - plan.base_at(entry, earnings)
    <= most_counted(entry)

  first_counted_are_bounded(plan, paid, at, entry.counts.size)
}

proof fn first_counted_are_bounded(plan: Plan, paid: [Paid], at: Int, count: Int) {
  require are_in_bounds(paid, plan), 0 <= at < plan.entries.size, at <= paid.size
  require 0 <= count <= plan.entries[at].counts.size

  spec counts = plan.entries[at].counts[..count]
  spec sum = counts.sum(counted => paid.get(counted)?.units else 0)
  claim -max_charge <= sum <= most_counted(plan.entries[at])

  counted_limits_are_bounded(plan, at, count)
  prove every done in 0..=count {
    -(max_taxed_income / rate_scale) * counts[..done].sum(counted => rate_of(plan, counted))
      <= counts[..done].sum(counted => paid.get(counted)?.units else 0)
  }
}

// What's really paid is within those bounds.
pub proof fn paid_is_bounded(plan: Plan, earnings: Int, at: Int) {
  require 0 <= at < plan.entries.size, earnings <= max_taxed_earnings
  claim could_pay(plan.entries[at].rule, plan.paid_at(earnings, at))
  claim -max_charge <= plan.paid_at(earnings, at) <= max_cents
  claim plan.entries[at].rule.can_take(plan.income_at(earnings, at))

  counted_are_at_most(plan, earnings, at, plan.entries[at].counts.size)
  takes_no_more_than_most(plan.entries[at].rule, plan.income_at(earnings, at))
}

pub proof fn counted_are_at_most(plan: Plan, earnings: Int, at: Int, count: Int) {
  require 0 <= at < plan.entries.size, 0 <= count <= plan.entries[at].counts.size
  claim plan.counted_before(earnings, at, count) <= amounts_counted(plan, at, count)
  claim plan.counted_before(earnings, at, count) <= most_counted(plan.entries[at])
  claim plan.entries[at].deducts or plan.counted_before(earnings, at, count) >= 0

  counted_limits_are_bounded(plan, at, count)
}

pub proof fn counted_are_bounded(plan: Plan, earnings: Int, at: Int, count: Int) {
  require 0 <= at < plan.entries.size, 0 <= count <= plan.entries[at].counts.size
  require earnings <= max_taxed_earnings
  claim -max_charge <= plan.counted_before(earnings, at, count) <= most_counted(plan.entries[at])
  claim plan.entries[at].deducts or plan.counted_before(earnings, at, count) >= 0

  counts = plan.entries[at].counts
  counted_are_at_most(plan, earnings, at, count)
  counted_limits_are_bounded(plan, at, count)
  prove every other in 0..at {
    plan.paid_at(earnings, other) >= -(max_taxed_income / rate_scale) * rate_of(plan, other)
  } by {
    paid_is_bounded(plan, earnings, other)
  }

  prove every done in 0..=count {
    -(max_taxed_income / rate_scale) * counts[..done].sum(counted => rate_of(plan, counted))
      <= plan.counted_before(earnings, at, done)
  }
}
