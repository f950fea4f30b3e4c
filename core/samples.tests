// Draws plans at every scale, from a few cents to the largest figures.
import sim
import ./money { Amount, Money, Rate }
import ./plan { Earnings, Entry, Plan }
import ./rule { Band, Rule }

// A number up to `most`, with each count of digits about as likely as the others.
pub fn any_up_to(most: Int) -> Int { Sim.below(min(most, 10.pow(Sim.below(13))) + 1) }

// The thresholds are put close to the income that each program sees, however large that is.
pub fn any_plan_around(earnings: Earnings, size: Size) -> Plan {
  var plan = Plan.new(Money.units(any_up_to(10_000_000_000)), [])
  for at in 0..size {
    var entry = Entry {
      name: "p{at}",
      counts: List.filled_by(at, n => Size(n)).filter(_ => Sim.below(2) == 0),
      rule: Rule { amount: Money.units(any_up_to(10_000_000_000)) },
    }

    income = plan.counted_income(entry, earnings, plan.payments(earnings)).units
    if Sim.below(2) == 0 {
      entry.rule.limit = Amount.of(Money.units(income + Sim.below(3200)))
    }

    for _ in 0..Sim.below(4) {
      start = Amount.of(Money.units(income + 1600 - any_up_to(income))) else continue
      end = Amount.of(start + Money.units(any_up_to(100_000_000_000)))
      entry.rule.bands.push(Band { start, end, rate: Rate.units(any_up_to(30_000)) })
    }

    plan = Plan.new(plan.other_income, plan.entries + [entry])
  }

  plan
}

pub fn withdrawn(amount: Amount, rate: Rate, counts: List<Size> = []) -> Entry {
  Entry { name: "aid", counts, rule: Rule { amount, bands: [Band { start: 0, end: none, rate }] } }
}

// A tax on the earnings, and on the programs that it counts.
pub fn taxed(rate: Rate, counts: List<Size> = []) -> Entry {
  rule = Rule { amount: 0, bands: [Band { start: 0, end: none, rate }], kind: :tax(rate.units) }
  Entry { name: "tax", counts, rule, counts_other_income: false }
}

pub fn deducting(amount: Amount, rate: Rate, counts: List<Size>) -> Entry {
  Entry { ..withdrawn(amount, rate, counts), deducts: true }
}
