// The figures of programs and taxes, and what they come to for one household.
// An amount, a minimum, a limit or a threshold, which may depend on who is in the household.
import ./household { Household, HouseholdError }
import ./money { Amount, Money, max_cents }

pub type Figure =
  | flat(Amount)
  | per_person(PerPerson)
  | by_size(Table)      // The first figure is for one person.
  | by_children(Table)  // The first figure is for no children.

pub data PerPerson { base: Amount = 0, adult: Amount = 0, child: Amount = 0 }

// The last figure also stands for every larger household.
pub type Table = List<Amount> where it.size >= 1

// `owner` is the name of the program or tax that has the figure.
pub fn amount_for(figure: Figure, household: Household, owner: Str) -> Amount fails HouseholdError {
  require household.size() > 0
  claim succeeds == (figure.cents_for(household) <= max_cents)
  claim if succeeds { result.units == figure.cents_for(household) }
  claim if fails problem { problem is :figure_too_large(name) and name == owner }

  match figure {
    :flat(amount) => amount
    :by_size(table) => table[min(household.size(), table.size) - 1]
    :by_children(table) => table[min(household.children, table.size - 1)]
    :per_person(shares) => shares.total(household) else fail :figure_too_large(owner)
  }
}

fn PerPerson.total(self, household: Household) -> Amount? {
  cents =
    i128(@adult.units) * household.adults + i128(@child.units) * household.children + @base.units
  Amount.of(Money.units(try Int.of(cents)))
}

// What a figure comes to, in cents. These follow the table in README.md, and are kept apart from
// `amount_for` so that they can check it.
pub spec fn Figure.cents_for(self, household: Household) -> Int {
  claim result >= 0

  match self {
    :flat(amount) => amount.units
    :per_person(shares) => shares.base.units
      + household.adults * shares.adult.units
      + household.children * shares.child.units
    :by_size(table) => cents_or_last(table, household.adults + household.children - 1)
    :by_children(table) => cents_or_last(table, household.children)
  }
}

spec fn cents_or_last(table: [Amount], at: Int) -> Int {
  table.get(at)?.units else table.last()?.units else 0
}
