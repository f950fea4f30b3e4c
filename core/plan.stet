// The plain calculation of all of a household's benefits at one income.
part proofs/plan

import ./money { Amount, Money, max_cents }
import ./rule { Rule }

// A yearly, monthly or weekly income from work, in whole units of the currency. The search for a
// recovery can go past `max_figure`, by as much as the benefits that were lost.
pub type Earnings = Int where 0 <= it <= 3_000_000_000

// `counts` has the positions in the plan of the benefits that this program counts as income.
pub data Entry { name: Text, counts: List<Size>, rule: Rule }

// A household's programs. The vector code and `Earnings` rely on what's claimed of them here.
pub type Plan { pub readonly other_income: Amount, pub readonly entries: List<Entry> }
  claim every at, entry in @entries { counts_earlier_ones(entry.counts, at) }
  claim @entries.sum(entry => entry.rule.amount.units) <= max_cents

// A program comes after those that it counts, and counts none twice.
pub spec fn counts_earlier_ones(counts: [Size], own_position: Int) -> Bool {
  (every counted in counts { counted < own_position }) and counts.all_distinct(counted => counted)
}

pub fn Plan.new(other_income: Amount, take entries: List<Entry>) -> Plan {
  proved require every at, entry in entries { counts_earlier_ones(entry.counts, at) }
  proved require entries.sum(entry => entry.rule.amount.units) <= max_cents
  claim result.other_income == other_income and result.entries == entries

  Plan { other_income, entries }
}

// What each entry pays, in the plan's order.
pub fn Plan.payments(self, earnings: Earnings) -> List<Amount> {
  // Every program sees the final amounts of the benefits that it counts.
  claim result.size == @entries.size
  claim every at, entry in @entries {
    result[at].units == entry.rule.cents_due(@cents_counted(entry, earnings, result))
  }

  claim every at in 0..@entries.size { result[at].units == @paid_at(earnings, at) }
  claim result.sum(amount => amount.units) == @paid_before(earnings, @entries.size)
  claim result.sum(amount => amount.units) <= max_cents

  proof benefits_are_bounded(self, earnings, @entries.size)
  var paid = List<Amount>()
  paid.reserve(@entries.size)
  for at, entry in @entries {
    proof counts_what_was_paid(self, earnings, at, paid)
    paid.push(entry.rule.payment(@counted_income(entry, earnings, paid)))
  }

  prove every at, entry in @entries {
    paid[at].units == entry.rule.cents_due(@cents_counted(entry, earnings, paid))
  } by {
    counts_what_was_paid(self, earnings, at, paid)
  }

  paid
}

// The income that an entry is tested on, given the payments of the entries before it.
pub fn Plan.counted_income(self, entry: Entry, earnings: Earnings, paid: [Amount]) -> Money {
  proved require every counted in entry.counts { counted < paid.size }
  proved require @cents_counted(entry, earnings, paid) <= @own_at(earnings) + max_cents
  claim result.units == @cents_counted(entry, earnings, paid)

  @own_income(earnings) + entry.counts.sum(counted => Money(paid[counted]))
}

pub fn Plan.take_home(self, earnings: Earnings, paid: [Amount]) -> Money {
  proved require paid.sum(amount => amount.units) <= max_cents
  claim result.units == earnings * 100 + @other_income.units + paid.sum(amount => amount.units)

  @own_income(earnings) + paid.sum(amount => Money(amount))
}

pub fn Plan.own_income(self, earnings: Earnings) -> Money {
  Money.units(earnings * 100) + @other_income
}

// The claims on the whole package are written in terms of these definitions, which count in cents.

// What the program at position `at` pays.
pub spec fn Plan.paid_at(self, earnings: Int, at: Int) -> Int {
  opaque

  require 0 <= at < @entries.size
  decreases (at, @entries[at].counts.size + 1)
  claim 0 <= result <= @entries[at].rule.amount.units

  entry = @entries[at]
  entry.rule.cents_due(@own_at(earnings) + @counted_before(earnings, at, entry.counts.size))
}

// What's paid by the first `count` of the programs that it counts.
pub spec fn Plan.counted_before(self, earnings: Int, at: Int, count: Int) -> Int {
  require 0 <= at < @entries.size, 0 <= count <= @entries[at].counts.size
  decreases (at, count)

  if count == 0 { return 0 }
  @counted_before(earnings, at, count - 1) + @paid_at(earnings, @entries[at].counts[count - 1])
}

// The income that it's tested on.
pub spec fn Plan.income_at(self, earnings: Int, at: Int) -> Int {
  require 0 <= at < @entries.size

  @own_at(earnings) + @counted_before(earnings, at, @entries[at].counts.size)
}

pub spec fn Plan.own_at(self, earnings: Int) -> Int { earnings * 100 + @other_income.units }

// What the first `count` programs pay.
pub spec fn Plan.paid_before(self, earnings: Int, count: Int) -> Int {
  require count <= @entries.size

  if count <= 0 {
    0
  } else {
    @paid_before(earnings, count - 1) + @paid_at(earnings, count - 1)
  }
}

// Take-home.
pub spec fn Plan.total_at(self, earnings: Int) -> Int {
  @own_at(earnings) + @paid_before(earnings, @entries.size)
}

pub spec fn Plan.has_distinct_names(self) -> Bool { @entries.all_distinct(entry => entry.name) }

// Whether earning one more lowers take-home.
pub spec fn Plan.falls_after(self, earnings: Int) -> Bool {
  @total_at(earnings + 1) < @total_at(earnings)
}

// `totals[n]` is take-home at earnings of `lowest + n`.
pub spec fn Plan.has_totals(self, lowest: Int, totals: [Money]) -> Bool {
  every n, total in totals { total.units == @total_at(lowest + n) }
}

pub spec fn Plan.cents_counted(self, entry: Entry, earnings: Int, paid: [Amount]) -> Int {
  earnings * 100
    + @other_income.units
    + entry.counts.sum(counted => paid.get(counted)?.units else 0)
}
