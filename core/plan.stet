// The plain calculation of all of a household's benefits at one income.
import ./money { Amount, Money }
import ./rule { Rule }

// A yearly, monthly or weekly income from work, in whole units of the currency. The search for a
// recovery can go past `max_figure`, by as much as the benefits that were lost.
pub type Earnings = Int where 0 <= it <= 3_000_000_000

// `counts` has the positions in the plan of the benefits that this program counts as income.
pub data Entry { name: Text, counts: List<Size>, rule: Rule }

// A household's programs, each after those that it counts. The vector code and `Earnings` rely on
// their full amounts adding up to at most `max_figure`, which `plan_for` checks.
pub data Plan { other_income: Amount, entries: List<Entry> }
  where every at, entry in entries {
    every counted in entry.counts { counted < at }
  }

pub fn Plan.full_amounts(self) -> Money { @entries.sum(entry => Money(entry.rule.amount)) }

// What each entry pays, in the plan's order.
pub fn Plan.payments(self, earnings: Earnings) -> List<Amount> {
  // Every program sees the final amounts of the benefits that it counts.
  claim result.size == @entries.size
  claim every at, entry in @entries {
    result[at].units == entry.rule.cents_due(@cents_counted(entry, earnings, result))
  }

  var paid = List<Amount>()
  paid.reserve(@entries.size)
  for entry in @entries {
    paid.push(entry.rule.payment(@counted_income(entry, earnings, paid)))
  }

  paid
}

// The income that an entry is tested on, given the payments of the entries before it.
pub fn Plan.counted_income(self, entry: Entry, earnings: Earnings, paid: [Amount]) -> Money {
  require every counted in entry.counts { counted < paid.size }
  claim result.units == @cents_counted(entry, earnings, paid)

  @own_income(earnings) + entry.counts.sum(counted => Money(paid[counted]))
}

pub fn Plan.take_home(self, earnings: Earnings, paid: [Amount]) -> Money {
  claim result.units == earnings * 100 + @other_income.units + paid.sum(amount => amount.units)

  @own_income(earnings) + paid.sum(amount => Money(amount))
}

pub fn Plan.own_income(self, earnings: Earnings) -> Money {
  Money.units(earnings * 100) + @other_income
}

spec fn Plan.cents_counted(self, entry: Entry, earnings: Int, paid: [Amount]) -> Int {
  earnings * 100
    + @other_income.units
    + entry.counts.sum(counted => paid.get(counted)?.units else 0)
}
