// The plain calculation of all of a household's benefits and taxes at one income.
part proofs/bounds, proofs/plan, proofs/taxes

import ./money {
  Amount, Money, Paid, TaxRate, max_cents, max_charge, max_figure, max_tax_rate, max_taxed_benefits,
  max_taxed_income, rate_scale,
}
import ./rule { Role, Rule, taken, takes_at_most, takes_at_most_its_rate, takes_no_more_than_most }

// A yearly, monthly or weekly income from work, in whole units of the currency.
pub type Earnings = Int where 0 <= it <= top_earnings

// A caller can only ask about earnings up to `max_figure`. The search for a recovery may go to
// twice that, and works out some incomes ahead of itself, so this is the next round number.
pub const top_earnings = 3 * max_figure

// The claims that bound a charge hold up to these earnings, which with the largest other income and
// benefits come to `max_taxed_income`. That leaves room for a row or a stretch that begins at
// `top_earnings`.
pub const max_taxed_earnings = (max_taxed_income - max_cents - max_taxed_benefits) / 100

// The most programs and taxes, together, in a scheme or a plan. With more, what they lose in a
// stretch might add up to more than a float holds exactly.
pub const most_entries = 10_000

// A program or a tax. `counts` has the positions in the plan of the benefits that it counts as
// income and of the taxes that it deducts. A tax pays minus its charge, so both are just added.
pub data Entry {
  name: Text,
  counts: List<Size>,
  rule: Rule,
  counts_other_income: Bool = true,
  // Whether `counts` has any tax.
  deducts: Bool = false,
}

// A payment has "settled" over a span of earnings if it can't change there, whatever the entries
// that it counts pay, so it needn't be worked out. One that has settled at zero has "run out".
//
// That's so if it's the same on the household's own income as on the most that it could count. The
// test only suits a program whose income is never below the household's own.
pub inline fn Entry.can_settle(self) -> Bool { not @deducts and not @rule.is_tax() }

// A household's programs and taxes. The vector code and `Earnings` rely on what's claimed of them
// here.
pub type Plan { pub readonly other_income: Amount, pub readonly entries: List<Entry> }
  claim @entries.size <= most_entries
  claim every at, entry in @entries { counts_earlier_ones(entry.counts, at) }
  claim every entry in @entries { entry.is_sound(@entries) }
  claim are_within_limits(@entries)

// Only a program deducts, and only a tax leaves out the other income.
pub spec fn Entry.is_sound(self, entries: [Entry]) -> Bool {
  @rule.is_sound()
    and (if @rule.is_tax() { not @deducts } else { @counts_other_income })
    and every at in @counts {
      at < entries.size and (@deducts or not entries[at].rule.is_tax())
    }
}

pub spec fn are_within_limits(entries: [Entry]) -> Bool {
  benefits = entries.sum(entry => entry.rule.amount.units)
  benefits <= max_cents
    and (every entry in entries { not entry.rule.is_tax() or benefits <= max_taxed_benefits })
    and entries.sum(entry => entry.rule.tax_rate()) <= max_tax_rate
}

// An entry comes after those that it counts, and counts none twice.
pub spec fn counts_earlier_ones(counts: [Size], own_position: Int) -> Bool {
  (every counted in counts { counted < own_position }) and counts.all_distinct(counted => counted)
}

pub fn Plan.new(other_income: Amount, take entries: List<Entry>) -> Plan {
  proved require entries.size <= most_entries
  proved require every at, entry in entries { counts_earlier_ones(entry.counts, at) }
  proved require every entry in entries { entry.is_sound(entries) }
  proved require are_within_limits(entries)
  claim result.other_income == other_income and result.entries == entries

  Plan { other_income, entries }
}

// What each entry pays, in the plan's order.
pub fn Plan.payments(self, earnings: Earnings) -> List<Paid> {
  // Every entry sees the final amounts of those that it counts or deducts.
  claim result.size == @entries.size
  claim every at, entry in @entries {
    result[at].units == entry.rule.cents_due(@cents_counted(entry, earnings, result))
  }

  claim every at in 0..@entries.size { result[at].units == @paid_at(earnings, at) }
  claim result.sum(amount => amount.units) == @paid_before(earnings, @entries.size)
  claim are_in_bounds(result, self)

  var paid = List<Paid>()
  paid.reserve(@entries.size)
  for at, entry in @entries {
    invariant paid.size == at and are_in_bounds(paid, self)

    proof counts_what_was_paid(self, earnings, at, paid)
    proof any_counted_are_bounded(self, earnings, paid, at)
    paid.push(entry.rule.payment(@counted_income(entry, earnings, paid)))
  }

  prove every at, entry in @entries {
    paid[at].units == entry.rule.cents_due(@cents_counted(entry, earnings, paid))
  } by {
    counts_what_was_paid(self, earnings, at, paid)
  }

  paid
}

// The income that an entry is tested on, given the payments of the entries before it.
pub fn Plan.counted_income(self, entry: Entry, earnings: Earnings, paid: [Paid]) -> Money {
  proved require every counted in entry.counts { counted < paid.size }
  proved require is_countable(entry.counts, paid)
  claim result.units == @cents_counted(entry, earnings, paid)

  var income = @base_income(entry, earnings)
  for counted in entry.counts { income += paid[counted] }

  income
}

// The full amounts of the programs that the entry at `at` counts, in cents.
pub inline fn Plan.most_benefits_counted(self, at: Size) -> Int {
  proved require at < @entries.size
  claim result == amounts_counted(self, at, @entries[at].counts.size)
  claim 0 <= result <= max_cents

  var most = 0
  for done, counted in @entries[at].counts {
    invariant 0 <= most <= max_cents and most == amounts_counted(self, at, done)

    proof counted_limits_are_bounded(self, at, done + 1)
    most += @entries[counted].rule.amount.units
  }

  most
}

// Adding these payments up, in order, can't overflow.
pub spec fn is_countable(counts: [Size], paid: [Paid]) -> Bool {
  every count in 0..=counts.size { is_small_sum(counts[..count], paid) }
}

spec fn is_small_sum(counts: [Size], paid: [Paid]) -> Bool {
  -max_charge <= counts.sum(counted => paid.get(counted)?.units else 0) <= max_cents
}

pub fn Plan.take_home(self, earnings: Earnings, paid: [Paid]) -> Money {
  proved require are_in_bounds(paid, self)
  claim result.units == earnings * 100 + @other_income.units + paid.sum(amount => amount.units)

  var total = @own_income(earnings)
  for amount in paid { total += amount }

  total
}

// The highest rates of all the taxes, added up.
pub fn Plan.tax_rate(self) -> TaxRate {
  claim result == @entries.sum(entry => entry.rule.tax_rate())

  @entries.sum(entry => Int(entry.rule.tax_rate()))
}

// Take-home with no benefits, and with each tax rounded up. No higher earnings have less.
pub fn Plan.unaided(self, earnings: Earnings) -> Money {
  claim result.units * rate_scale <= @unaided_parts(earnings)
  claim -max_charge <= result.units <= @own_at(earnings)

  var charged = 0
  for at, entry in @entries {
    invariant 0 <= charged <= max_taxed_income / rate_scale * rates_before(self, at)

    if not entry.rule.is_tax() { continue }
    proof takes_no_more_than_most(entry.rule, @base_at(entry, earnings))
    charged += entry.rule.withdrawn(@base_income(entry, earnings)).ceil_div(rate_scale)
  }

  @own_income(earnings) - Money.units(charged)
}

pub fn Plan.own_income(self, earnings: Earnings) -> Money {
  Money.units(earnings * 100) + @other_income
}

// The part of the household's own income that an entry counts.
pub inline fn Plan.base_income(self, entry: Entry, earnings: Earnings) -> Money {
  if entry.counts_other_income { @own_income(earnings) } else { Money.units(earnings * 100) }
}

// The claims on the whole package are written in terms of these definitions, which count in cents.

// What the entry at position `at` pays.
pub spec fn Plan.paid_at(self, earnings: Int, at: Int) -> Int {
  opaque

  require 0 <= at < @entries.size
  decreases (at, @entries[at].counts.size + 1)
  claim if @entries[at].rule.is_tax() {
    result <= 0
  } else {
    0 <= result <= @entries[at].rule.amount.units
  }

  entry = @entries[at]
  entry.rule.cents_due(@base_at(entry, earnings) + @counted_before(earnings, at, entry.counts.size))
}

// What's paid by the first `count` of the entries that it counts or deducts.
pub spec fn Plan.counted_before(self, earnings: Int, at: Int, count: Int) -> Int {
  require 0 <= at < @entries.size, 0 <= count <= @entries[at].counts.size
  decreases (at, count)

  if count == 0 { return 0 }
  @counted_before(earnings, at, count - 1) + @paid_at(earnings, @entries[at].counts[count - 1])
}

// The income that it's tested on.
pub spec fn Plan.income_at(self, earnings: Int, at: Int) -> Int {
  require 0 <= at < @entries.size

  @base_at(@entries[at], earnings) + @counted_before(earnings, at, @entries[at].counts.size)
}

pub spec fn Plan.own_at(self, earnings: Int) -> Int { earnings * 100 + @other_income.units }

pub spec fn Plan.base_at(self, entry: Entry, earnings: Int) -> Int {
  if entry.counts_other_income { @own_at(earnings) } else { earnings * 100 }
}

// What the first `count` entries pay.
pub spec fn Plan.paid_before(self, earnings: Int, count: Int) -> Int {
  require count <= @entries.size

  if count <= 0 {
    0
  } else {
    @paid_before(earnings, count - 1) + @paid_at(earnings, count - 1)
  }
}

// Take-home.
pub spec fn Plan.total_at(self, earnings: Int) -> Int {
  @own_at(earnings) + @paid_before(earnings, @entries.size)
}

// Take-home with no benefits and no rounding, in ten-thousandths of a cent.
pub spec fn Plan.unaided_parts(self, earnings: Int) -> Int {
  @own_at(earnings) * rate_scale - @unaided_charges(earnings, @entries.size)
}

// What the taxes among the first `count` entries take of that.
pub spec fn Plan.unaided_charges(self, earnings: Int, count: Int) -> Int {
  require 0 <= count <= @entries.size

  if count == 0 { return 0 }
  entry = @entries[count - 1]
  charge = if entry.rule.is_tax() { taken(entry.rule.bands, @base_at(entry, earnings)) } else { 0 }
  @unaided_charges(earnings, count - 1) + charge
}

// The positions of those of the first `count` entries that have this role.
pub spec fn Plan.positions(self, role: Role, count: Int) -> [Int] {
  require 0 <= count <= @entries.size
  claim every at in result { 0 <= at < count and @entries[at].rule.role() == role }
  claim every at in 0..count { @entries[at].rule.role() != role or result.has(at) }

  if count == 0 { return [] }
  earlier = @positions(role, count - 1)
  if @entries[count - 1].rule.role() == role { earlier + [count - 1] } else { earlier }
}

pub spec fn Plan.has_distinct_names(self) -> Bool { @entries.all_distinct(entry => entry.name) }

// Whether earning one more lowers take-home.
pub spec fn Plan.falls_after(self, earnings: Int) -> Bool {
  @total_at(earnings + 1) < @total_at(earnings)
}

// `totals[n]` is take-home at earnings of `lowest + n`.
pub spec fn Plan.has_totals(self, lowest: Int, totals: [Money]) -> Bool {
  every n, total in totals { total.units == @total_at(lowest + n) }
}

pub spec fn Plan.cents_counted(self, entry: Entry, earnings: Int, paid: [Paid]) -> Int {
  @base_at(entry, earnings) + entry.counts.sum(counted => paid.get(counted)?.units else 0)
}
