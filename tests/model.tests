// A slow version of the rules, written from their wording. It calls nothing of the package's, and
// needs no order, since it works a counted benefit out again wherever it's counted. It's in cents.
import cliffs { Figure, Household, Program, Tax }

pub data Model { programs: List<Program>, taxes: List<Tax>, household: Household }

pub fn Model.take_home(self, earnings: Int) -> Int {
  benefits = @programs.sum(p => @payment(p.name, earnings))
  charges = @taxes.sum(tax => @charge(tax.name, earnings))
  earnings * 100 + @household.other_income.units + benefits - charges
}

pub fn Model.is_sudden(self, earnings: Int) -> Bool {
  @take_home(earnings) - @take_home(earnings + 1) >= 1000 or @programs.any(p => {
    @is_over_limit(p.name, earnings) != @is_over_limit(p.name, earnings + 1)
      and @payment(p.name, earnings) != @payment(p.name, earnings + 1)
  })
}

pub fn Model.recovery(self, earnings: Int) -> Int {
  level = @take_home(earnings)
  var more = earnings + 1
  while @take_home(more) < level { more += 1 }
  more
}

pub fn Model.lasting_recovery(self, earnings: Int) -> Int {
  // No program charges and taxes leave a tenth, so earnings of ten times the old total or more
  // can't be below it. With no tax, the old total itself is enough.
  level = @take_home(earnings)
  var lasting = level / (if @taxes.is_empty() { 100 } else { 10 }) + 1
  while @take_home(lasting - 1) >= level { lasting -= 1 }
  lasting
}

pub fn Model.payment(self, name: Str, earnings: Int) -> Int {
  if @is_over_limit(name, earnings) { return 0 }
  program = @program(name)

  // Peel the income off from the top, a band at a time.
  var income = @income(name, earnings), withdrawn = 0
  for withdrawal in reverse program.withdrawals {
    threshold = @cents(withdrawal.above)
    if income > threshold {
      withdrawn += (income - threshold) * withdrawal.rate.units
      income = threshold
    }
  }

  full = @cents(program.amount)
  left = max(0, (full * 10_000 - withdrawn).ceil_div(10_000))

  // The minimum is paid instead of anything less, but nobody gets more than the full amount.
  if program.minimum is some(minimum) and left < @cents(minimum) {
    return min(@cents(minimum), full)
  }

  left
}

pub fn Model.charge(self, name: Str, earnings: Int) -> Int {
  tax = @taxes.first_where(each => each.name == name) else panic("the tax exists")
  var income = earnings * 100 + tax.counts.sum(program => @payment(program, earnings)), charged = 0
  if tax.counts_other_income { income += @household.other_income.units }
  for threshold in reverse tax.thresholds {
    above = @cents(threshold.above)
    if income > above {
      charged += (income - above) * threshold.rate.units
      income = above
    }
  }

  charged / 10_000
}

pub fn Model.is_over_limit(self, name: Str, earnings: Int) -> Bool {
  @program(name).income_limit is some(limit) and @income(name, earnings) > @cents(limit)
}

fn Model.income(self, name: Str, earnings: Int) -> Int {
  benefits = @program(name).counts.sum(other => @payment(other, earnings))
  charges = @program(name).deducts.sum(tax => @charge(tax, earnings))
  max(0, earnings * 100 + @household.other_income.units + benefits - charges)
}

fn Model.program(self, name: Str) -> read Program {
  @programs.first_where(p => p.name == name) else panic("the program exists")
}

fn Model.cents(self, figure: Figure) -> Int {
  (adults, children) = (@household.adults, @household.children)
  match figure {
    :flat(amount) => amount.units
    :per_person(p) => p.base.units + adults * p.adult.units + children * p.child.units
    :by_size(table) => (table.get(adults + children - 1) else table[table.size - 1]).units
    :by_children(table) => (table.get(children) else table[table.size - 1]).units
  }
}
