// Compares long surveys with the plain calculation, at every income and every drop. Only a built
// program is fast enough for stretches of thousands of incomes. The argument is how many schemes to
// generate. Half as many again have taxes.
import cliffs {
  Assessment, Change, Drop, Household, Money, Program, Rate, Scheme, Tax, Threshold, Withdrawal,
}
import random { Rng }
import ../bench/portal_programs
import ../tests/helpers { withdrawn }

fn check(holds: Bool, what: Str, earnings: Int) {
  if not holds { panic("{what} is wrong at {earnings}") }
}

// What each program and tax adds to take-home.
fn parts_of(assessment: Assessment) -> List<(Text, Money)> {
  assessment.payments.map(payment => (payment.program, Money(payment.amount)))
    + assessment.charges.map(charge => (charge.tax, -charge.amount))
}

// Those that move take-home in the direction of `sign`, as a drop lists them.
fn moves(earlier: Assessment, later: Assessment, sign: Int) -> List<(Text, Money, Money)> {
  (before, after) = (parts_of(earlier), parts_of(later))
  List
    .filled_by(before.size, at => (before[at].0, before[at].1, after[at].1))
    .filter(((_, was, now)) => (now - was).units * sign > 0)
    .sorted_by(((name, was, now)) => ((was - now).units * sign, copy name))
}

fn amounts(changes: [Change]) -> List<(Text, Money, Money)> {
  changes.map(change => if change.reason is :tax {
    (change.program, -change.before, -change.after)
  } else {
    (change.program, Money(change.before), Money(change.after))
  })
}

// Whether take-home gets up to `level` in the step that ends at these earnings.
fn is_crossing(scheme: Scheme, household: Household, earnings: Int, level: Money) -> Bool {
  below = cliffs.assess(scheme, household, earnings - 1).take_home
  below < level <= cliffs.assess(scheme, household, earnings).take_home
}

// How far past the range every income is looked at. A generated scheme pays less than this in all.
const reach = 100_000

// The lowest take-home at each income from `lowest` to `top`, or at any higher one up to `top`.
fn floors_of(scheme: Scheme, household: Household, lowest: Int, top: Int) -> List<Money> {
  var floors =
    List.filled_by(top - lowest + 1, n => cliffs.assess(scheme, household, lowest + n).take_home)
  for at in reverse 1..floors.size { floors[at - 1] = min(floors[at - 1], floors[at]) }
  floors
}

fn check_lasting(scheme: Scheme, household: Household, drops: [Drop], highest: Int) {
  first = drops.first() else return
  floors = floors_of(scheme, household, first.earnings, highest + reach)
  for drop in drops {
    level = cliffs.assess(scheme, household, drop.earnings).take_home
    is_right = drop.lasting_recovery >= drop.recovers_at
      and is_crossing(scheme, household, drop.lasting_recovery, level)
      and not (floors.get(drop.lasting_recovery - first.earnings) is some(floor) and floor < level)
    check(is_right, "a lasting recovery", drop.earnings)
  }
}

// Returns the number of drops.
fn compare(scheme: Scheme, household: Household, lowest: Int, highest: Int) -> Int {
  survey = cliffs.survey(scheme, household, lowest, highest)
  totals = survey.take_home
  check(totals.size == highest - lowest + 1, "the size", lowest)

  var seen: Size = 0, before = cliffs.assess(scheme, household, lowest)
  check(totals[0] == before.take_home, "the curve", lowest)
  for earnings in lowest..highest {
    after = cliffs.assess(scheme, household, earnings + 1)
    check(totals[earnings + 1 - lowest] == after.take_home, "the curve", earnings + 1)
    if after.take_home < before.take_home {
      drop = survey.drops[seen]
      check(drop.earnings == earnings, "the list of drops", earnings)
      check(drop.loss == before.take_home - after.take_home, "a loss", earnings)
      check(amounts(drop.causes) == moves(before, after, -1), "a cause", earnings)
      check(amounts(drop.offsets) == moves(before, after, 1), "an offset", earnings)
      back = totals[earnings + 1 - lowest..].find_where(total => total >= before.take_home)
      is_right = if back is some(steps) {
        drop.recovers_at == earnings + 1 + steps
      } else {
        drop.recovers_at > highest
          and is_crossing(scheme, household, drop.recovers_at, before.take_home)
      }

      check(is_right, "a recovery", earnings)
      seen += 1
    }

    before = after
  }

  check(seen == survey.drops.size, "the count of drops", highest)
  check_lasting(scheme, household, survey.drops, highest)
  seen
}

fn any_rate(edit rng: Rng) -> Rate {
  Rate.units(match rng.below(8) {
    0 | 1 | 2 => 100 * rng.below(70)
    3 => 25 * rng.below(400)
    4 => 10_000 + 100 * rng.below(200)
    5 => rng.below(10.pow(rng.below(10)))
    else => rng.below(7000)
  })
}

// Its thresholds and limits are within 30,000 of `lowest`.
fn any_programs(edit rng: Rng, lowest: Int) -> List<Program> {
  var programs = List<Program>()
  for n in 0..1 + rng.below(10) {
    // Letters keep the names' order from following the programs'.
    var program = Program {
      name: "{Char(u8(97 + rng.below(26)))}{n}",
      amount: :flat(Money.units(rng.below(10.pow(3 + rng.below(4))))),
      counts: programs.map(other => other.name).filter(_ => rng.below(3) == 0),
    }

    var above = Money(lowest)
    for _ in 0..rng.below(4) {
      above += Money.units(rng.below(10.pow(1 + rng.below(6))))
      program.withdrawals.push(Withdrawal { above: :flat(above), rate: any_rate(edit rng) })
    }

    if rng.below(2) == 0 {
      program.income_limit = :flat(Money(lowest) + Money.units(rng.below(3_000_000)))
    }

    if rng.below(3) == 0 {
      program.minimum = :flat(Money.units(rng.below(10.pow(2 + rng.below(5)))))
    }

    programs.push(program)
  }

  programs
}

// Each tax counts some of the programs before a point, and some of the rest deduct it.
fn any_taxed_scheme(edit rng: Rng, lowest: Int) -> Scheme {
  var programs = any_programs(edit rng, lowest), taxes = List<Tax>()
  count = 1 + rng.below(3)
  for n in 0..count {
    point = rng.below(programs.size + 1)
    var tax = Tax {
      name: "{Char(u8(97 + rng.below(26)))} tax {n}",
      counts_other_income: rng.below(2) == 0,
      counts: programs[..point].map(program => program.name).filter(_ => rng.below(3) == 0),
    }

    var above = Money(rng.below(2) * lowest)
    for _ in 0..rng.below(4) {
      above += Money.units(rng.below(10.pow(1 + rng.below(6))))
      rate = Rate.units(any_rate(edit rng).units % (9000 / count + 1))
      tax.thresholds.push(Threshold { above: :flat(above), rate })
    }

    for edit program in programs[point..] {
      if rng.below(3) == 0 { program.deducts.push(tax.name) }
    }

    taxes.push(tax)
  }

  Scheme.new(programs, taxes)
}

// The income that the last one counts falls 10 times as fast as the earnings rise, for each other.
fn steep_programs(count: Size) -> List<Program> {
  others = List.filled_by(count, n => withdrawn("p{n}", 2_000_000, 9.9999, above: 0))
  others
    + [withdrawn("last", 900_000_000, 9.9997, above: 0, counts: others.map(other => other.name))]
}

fn main() {
  portal = Scheme.new(portal_programs.all())
  steep = compare(portal, Household { adults: 2, children: 4, other_income: 1234.56 }, 0, 150_000)
  if steep < 1000 { panic("this household should meet a long run of drops") }

  taxed = portal_programs.taxed_scheme(portal_programs.all())
  if compare(taxed, Household { adults: 2, children: 3, other_income: 1234.56 }, 0, 150_000)
      < 1000 {
    panic("this household should meet a long run of drops, with taxes")
  }

  minimums = portal_programs.with_minimums()
  for scheme in [Scheme.new(minimums), portal_programs.taxed_scheme(minimums)] {
    _ = compare(scheme, Household { children: 1, other_income: 1234.56 }, 0, 150_000)
  }

  // One is just inside the limits of a stretch, and the other is just past them.
  for count in [10, 11] {
    _ = compare(Scheme.new(steep_programs(count)), Household { other_income: 0.37 }, 0, 210_000)
  }

  var rng = random.new(1), drops = 0
  count = Env.args().first()?.to_int() else 200
  for n in 0..count + count / 2 {
    lowest = rng.below(9 * 10.pow(rng.below(9)))
    scheme = if n < count {
      Scheme.new(any_programs(edit rng, lowest))
    } else {
      any_taxed_scheme(edit rng, lowest)
    }

    household = Household { other_income: Money.units(rng.below(10.pow(rng.below(6)))) }
    drops += compare(scheme, household, lowest, lowest + rng.below(12_000))
  }

  Console.print("{drops} generated drops agree")
}
