// Checks that a short survey is quick however large the benefits are. The argument is how many
// schemes to generate of each kind: plain, with taxes and with minimums.
import cliffs { Household, Money, Program, Rate, Scheme, Tax, Threshold, Withdrawal }
import random { Rng }
import ../tests/helpers { limited, one_rate_tax, withdrawn }

// A survey of two incomes may take as long as the plain calculation of this many. A recovery can be
// a billion incomes away.
const allowance = 300_000
const cliff = 50_000

fn any_money(edit rng: Rng, most: Int) -> Money { Money.units(rng.below(100 * most)) }

// At 100%, take-home stays level for as long as the withdrawal lasts.
fn any_rate(edit rng: Rng) -> Rate {
  Rate.units(match rng.below(4) {
    0 => 10_000
    1 => 100 * rng.below(120)
    else => rng.below(7000)
  })
}

// The first program ends at `cliff`, and the others run for up to hundreds of millions. Each pays
// less than `most`, or 1,000 more for the first.
fn any_programs(edit rng: Rng, most: Int) -> List<Program> {
  amount = 1000 + any_money(edit rng, min(10.pow(2 + rng.below(7)), most))
  var programs: List<Program> = [
    Program { name: "p0", amount: :flat(amount), income_limit: :flat(Money(cliff)) },
  ]
  for n in 1..2 + rng.below(9) {
    var program = Program {
      name: "p{n}",
      amount: :flat(any_money(edit rng, most)),
      counts: programs[1..].map(other => other.name).filter(_ => rng.below(3) == 0),
    }

    var above = Money(0)
    for _ in 0..rng.below(4) {
      above += any_money(edit rng, 10.pow(4 + rng.below(5)))
      program.withdrawals.push(Withdrawal { above: :flat(above), rate: any_rate(edit rng) })
    }

    if rng.below(2) == 0 {
      program.income_limit = :flat(any_money(edit rng, 1_000_000_000))
    }

    programs.push(program)
  }

  programs
}

// Some minimums are a few hundred, and some are above the full amount.
fn any_scheme_with_minimums(edit rng: Rng) -> Scheme {
  var programs = any_programs(edit rng, 100_000_000)
  for edit program in programs {
    if rng.below(3) > 0 {
      program.minimum = :flat(any_money(edit rng, 10.pow(3 + rng.below(6))))
    }
  }

  Scheme.new(programs)
}

// Neither tax counts the first program, so its cliff is still a drop.
fn any_taxed_scheme(edit rng: Rng) -> Scheme {
  var programs = any_programs(edit rng, 4_999_000)
  point = 1 + rng.below(programs.size)
  taxes = List.filled_by(2, n => Tax {
    name: "t{n}",
    thresholds: List.filled_by(1 + rng.below(3), k => Threshold {
      above: :flat(Money(k * 10.pow(4 + 2 * k))),
      rate: Rate.units(if rng.below(2) == 0 { 4500 } else { rng.below(4500) }),
    }),
    counts: programs[1..point].map(program => program.name).filter(_ => rng.below(2) == 0),
  })

  for edit program in programs[point..] {
    program.deducts = taxes.map(tax => tax.name).filter(_ => rng.below(2) == 0)
  }

  Scheme.new(programs, taxes)
}

// Each is back at 50,050, and then has a cliff far away, or stays at or within a cent of the old
// total for 900 million incomes.
fn late_schemes() -> List<List<Program>> {
  rounded = [
    withdrawn("b", 299_970_000, 0.3333, above: 50_050),
    withdrawn("c", 600_030_000, 0.6667, above: 50_050),
  ]
  others: List<List<Program>> = [
    [limited("b", 999_999_950, 1_000_000_000)],
    [withdrawn("b", 900_000_000, 1, above: 50_050)],
    rounded,
    rounded + [limited("edge", 0.01, 900_050_050, counts: ["b", "c"])],
  ]

  others.map(programs => [limited("a", 50, Money(cliff))] + programs)
}

// The farthest recovery that a tax can make, and two schemes in which take-home then stays at the
// old total for as long as a tax allows.
fn late_taxed_schemes() -> List<Scheme> {
  first = limited("a", 5, Money(cliff))
  after_tax = Program { ..withdrawn("b", 49_000_000, 1, above: 5085), deducts: ["tax"] }
  [
    Scheme.new([limited("a", 50_000_000, Money(cliff))], [one_rate_tax("tax", 0.9, above: 0)]),
    Scheme.new(
      [first, withdrawn("b", 49_000_000, 0.1, above: 50_050)],
      [one_rate_tax("tax", 0.9, above: 0)],
    ),
    Scheme.new([first, after_tax], [one_rate_tax("tax", 0.8984, above: 0)]),
  ]
}

fn take_home(scheme: Scheme, earnings: Int) -> Money {
  cliffs.assess(scheme, Household {}, earnings).take_home
}

// The best of a few tries, so that a busy machine doesn't count.
fn best_time<E>(work: fn() -> Int fails E) -> Duration {
  var best = 1h
  for _ in 0..3 {
    start = Clock.monotonic()
    if work() == 0 { panic("the work should have a result") }
    best = min(best, Clock.monotonic() - start)
  }

  best
}

fn main() -> u8 {
  var rng = random.new(1), far_ones = 0
  count = Env.args().first()?.to_int() else 200
  untaxed = List.filled_by(count, _ => any_programs(edit rng, 100_000_000)) + late_schemes()
  taxed = List.filled_by(count, _ => any_taxed_scheme(edit rng)) + late_taxed_schemes()
  with_minimums = List.filled_by(count, _ => any_scheme_with_minimums(edit rng))
  for n, scheme in untaxed.map(programs => Scheme.new(programs)) + taxed + with_minimums {
    [drop] = cliffs.survey(scheme, Household {}, cliff, cliff + 1).drops else {
      panic("scheme {n} should have a drop")
    }

    (level, back) = (take_home(scheme, cliff), drop.recovers_at)
    if not (take_home(scheme, back - 1) < level <= take_home(scheme, back)) {
      panic("the recovery of scheme {n} is wrong")
    }

    lasting = drop.lasting_recovery
    if lasting <= cliffs.max_earnings
        and not (take_home(scheme, lasting - 1) < level <= take_home(scheme, lasting)) {
      panic("the lasting recovery of scheme {n} is wrong")
    }

    taken = best_time(() => cliffs.survey(scheme, Household {}, cliff, cliff + 1).drops.size)
    thousand = best_time(() => List.filled_by(1000, at => take_home(scheme, at)).size)
    if taken > thousand * (allowance / 1000) {
      Log.line("scheme {n} took {taken} to find recoveries at {back} and {lasting}")
      return 1
    }

    far_ones += Int(back > 100_000_000)
  }

  if far_ones == 0 { panic("some recoveries should be far away") }
  Console.print("{far_ones} recoveries were over 100,000,000 away")
  0
}
