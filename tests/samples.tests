// Draws small schemes in which much happens between the earnings of 0 and a few hundred.
import cliffs {
  Amount, Figure, Household, Money, PerPerson, Program, Rate, Tax, Threshold, Withdrawal,
}
import sim
import ./model { Model }

pub fn any_model(program_count: Size, tax_count: Size) -> Model {
  var programs = List<Program>(), taxes = List<Tax>()
  for n in 0..program_count + tax_count {
    counts = programs.map(p => p.name).filter(_ => Sim.below(3) == 0)
    if Sim.below(program_count + tax_count - n) < tax_count - taxes.size {
      taxes.insert(Sim.below(taxes.size + 1), any_tax("p{n}", counts, 9000 / tax_count))
    } else {
      deducts = taxes.map(tax => tax.name).filter(_ => Sim.below(2) == 0)
      programs.insert(Sim.below(programs.size + 1), Program {
        ..any_program("p{n}", counts),
        deducts,
      })
    }
  }

  household = Household {
    adults: 1 + Sim.below(2),
    children: Sim.below(4),
    other_income: if Sim.below(2) == 0 { 0 } else { any_amount(20) },
  }

  Model { programs, taxes, household }
}

fn any_program(name: Str, counts: List<Text>) -> Program {
  var withdrawals = List<Withdrawal>(), above: Amount = 0
  for _ in 0..Sim.below(4) {
    above += any_amount(40)
    withdrawals.push(Withdrawal { above: :flat(above), rate: any_rate() })
  }

  income_limit = if Sim.below(3) == 0 { none } else { some(any_figure(150)) }
  minimum = if Sim.below(3) == 0 { some(any_figure(40)) } else { none }
  Program { name, amount: any_figure(80), minimum, income_limit, withdrawals, counts }
}

fn any_tax(name: Str, counts: List<Text>, most_rate: Int) -> Tax {
  var thresholds = List<Threshold>(), above: Amount = 0
  for _ in 0..Sim.below(4) {
    if Sim.below(4) > 0 { above += any_amount(60) }
    rate = Rate.units(sim.one_of([0, 765, 2000, most_rate, Sim.below(most_rate)]))
    thresholds.push(Threshold { above: :flat(above), rate })
  }

  Tax { name, thresholds, counts_other_income: Sim.below(2) == 0, counts }
}

fn any_figure(most: Int) -> Figure {
  match Sim.below(5) {
    0 => :by_size(List.filled_by(1 + Sim.below(4), _ => any_amount(most)))
    1 => :by_children(List.filled_by(1 + Sim.below(4), _ => any_amount(most)))
    2 => :per_person(PerPerson {
      base: any_amount(most),
      adult: any_amount(9),
      child: any_amount(9),
    })
    else => :flat(any_amount(most))
  }
}

// Half are whole, so that incomes often land exactly on a limit.
fn any_amount(most: Int) -> Amount {
  Money.units(Sim.below(most) * 100 + if Sim.below(2) == 0 { 0 } else { Sim.below(100) })
}

fn any_rate() -> Rate {
  Rate.units(sim.one_of([0, 3333, 5000, 6667, 10_000, 25_000, Sim.below(100), Sim.below(10_000)]))
}
