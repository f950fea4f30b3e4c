// Helpers for core's tests, which work on plans. Those for schemes are in tests/helpers.stet.
import sim
import ./money { Amount, Money, Rate, max_tax_rate }
import ./plan { Earnings, Entry, Plan }
import ./rule { Band, Rule }
import ./stretch { Stretch, Walker }

// A number up to `most`, with each count of digits about as likely as the others.
pub fn any_up_to(most: Int) -> Int { Sim.below(min(most, 10.pow(Sim.below(13))) + 1) }

// Draws a plan at any scale, from a few cents to the largest figures. The thresholds are put close
// to the income that each entry sees, however large that is.
pub fn any_plan_around(earnings: Earnings, size: Size, may_tax: Bool = false) -> Plan {
  largest = if may_tax { 600_000_000 } else { 10_000_000_000 }
  var plan = Plan.new(Money.units(any_up_to(if may_tax { 100_000_000_000 } else { largest })), [])
  for at in 0..size {
    is_tax = may_tax and Sim.below(3) == 0
    counts = List
      .filled_by(at, n => Size(n))
      .filter(n => Sim.below(2) == 0 and not (is_tax and plan.entries[n].rule.is_tax()))
    var entry = Entry {
      name: "p{at}",
      counts,
      rule: Rule { amount: Money.units(any_up_to(largest)) },
      counts_other_income: not is_tax or Sim.below(2) == 0,
      deducts: counts.any(n => plan.entries[n].rule.is_tax()),
    }

    income = max(plan.counted_income(entry, earnings, plan.payments(earnings)).units, 0)
    if Sim.below(2) == 0 {
      entry.rule.limit = Amount.of(Money.units(income + Sim.below(3200)))
    }

    // A minimum may be just under the amount, so that it's reached, or above it.
    if Sim.below(3) == 0 {
      below = entry.rule.amount - Money.units(any_up_to(entry.rule.amount.units))
      entry.rule.minimum = sim.one_of([below, Money.units(any_up_to(largest))])
    }

    for _ in 0..Sim.below(4) {
      start = Amount.of(Money.units(income + 1600 - any_up_to(income))) else continue
      end = Amount.of(start + Money.units(any_up_to(100_000_000_000)))
      entry.rule.bands.push(Band { start, end, rate: Rate.units(any_up_to(30_000)) })
    }

    if is_tax {
      spare_rate = max_tax_rate - plan.entries.sum(each => Int(each.rule.tax_rate()))
      entry.rule = any_tax(entry.rule.bands.map(band => band.start).sorted(), spare_rate)
    }

    plan = Plan.new(plan.other_income, plan.entries + [entry])
  }

  plan
}

fn any_tax(starts: [Amount], spare_rate: Int) -> Rule {
  top = sim.one_of([spare_rate, Sim.below(spare_rate + 1)])
  bands = List.filled_by(starts.size, at => Band {
    start: starts[at],
    end: if at + 1 < starts.size { some(starts[at + 1]) } else { none },
    rate: Rate.units(sim.one_of([top, top / 100 * 100, Sim.below(top + 1)])),
  })

  Rule { amount: 0, bands, kind: :tax(top) }
}

pub fn withdrawn_from_zero(amount: Amount, rate: Rate, counts: List<Size> = []) -> Entry {
  Entry { name: "aid", counts, rule: Rule { amount, bands: [Band { start: 0, end: none, rate }] } }
}

// A tax on the earnings, and on the programs that it counts.
pub fn taxed(rate: Rate, counts: List<Size> = []) -> Entry {
  rule = Rule { amount: 0, bands: [Band { start: 0, end: none, rate }], kind: :tax(rate.units) }
  Entry { name: "tax", counts, rule, counts_other_income: false }
}

pub fn deducting(amount: Amount, rate: Rate, counts: List<Size>) -> Entry {
  Entry { ..withdrawn_from_zero(amount, rate, counts), deducts: true }
}

// The stretch of at most `most` incomes that begins at these earnings.
pub fn stretch_at(plan: Plan, earnings: Earnings, most: Size) -> Stretch {
  var walker = Walker.new(plan)
  walker.move_to(plan, earnings, most)
  walker.stretch
}
