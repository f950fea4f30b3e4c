// Times surveys that are unlike the portal's, so that tuning for it doesn't slow them unnoticed.
// Standard output has a checksum of each whole survey, and standard error has its best time.
import cliffs { Change, Household, Money, Program, Rate, Scheme, Survey }
import ../tests/helpers { withdrawn }
import ./portal_programs

// The portal's programs, with rates that use all four places.
fn odd_rates() -> List<Program> {
  var programs = portal_programs.all()
  for edit program in programs {
    for edit withdrawal in program.withdrawals { withdrawal.rate += 0.0013 }
  }

  programs
}

// Two withdrawals add up to 100%, so the income that "edge" counts stays within a cent of its
// limit.
fn hovering() -> List<Program> {
  [
    withdrawn("third", 50_000, 0.3333, above: 0),
    withdrawn("rest", 100_000, 0.6667, above: 0),
    Program {
      name: "edge",
      amount: :flat(0.01),
      income_limit: :flat(150_000.01),
      counts: ["third", "rest"],
    },
  ]
}

// Each program counts all the earlier ones, so a cent of rounding could grow at every level.
fn tangled() -> List<Program> {
  List.filled_by(40, n => {
    amount = Money.units(3_000_000 + 170_000 * n)
    withdrawn(
      "p{n}",
      amount,
      Rate.units(3001 + 7 * n),
      above: 0,
      counts: List.filled_by(n, other => "p{other}"),
    )
  })
}

fn many() -> List<Program> {
  List.filled_by(500, n => Program {
    ..withdrawn("p{n}", 400, Rate.units(1 + n % 13), above: 0),
    income_limit: :flat(Money.units(30_000 * n + 17)),
  })
}

fn far_recovery() -> List<Program> {
  [Program { name: "prize", amount: :flat(100_000_000), income_limit: :flat(5) }]
}

fn mixed(sum: Int, changes: [Change]) -> Int {
  var mix = sum
  for change in changes {
    mix = mix *% 31 +% change.before.units *% 7 +% change.after.units
    for byte in "{change.program} {change.reason}".bytes { mix = mix *% 31 +% Int(byte) }
  }

  mix
}

fn checksum(survey: Survey) -> Int {
  var sum = 0
  for total in survey.take_home { sum = sum *% 31 +% total.units }
  for drop in survey.drops {
    sum = mixed(sum *% 31 +% drop.earnings +% drop.loss.units, drop.causes)
    sum = mixed((sum *% 31 +% drop.recovers_at) *% 31 +% drop.lasting_recovery, drop.offsets)
  }

  sum
}

fn time(title: Str, programs: [Program], lowest: Int, highest: Int, calls: Int) {
  scheme = Scheme.new(programs)
  family = Household { adults: 2, children: 2 }
  var best = 1h, points = 0
  for _ in 0..7 {
    start = Clock.monotonic()
    for _ in 0..calls {
      points += cliffs.survey(scheme, family, lowest, highest).take_home.size
    }

    best = min(best, Clock.monotonic() - start)
  }

  survey = cliffs.survey(scheme, family, lowest, highest)
  Log.line("{F64(best.micros()) / F64(calls)} us for {title}")
  Console.print("{title}: {points} points, {survey.drops.size} drops, checksum {checksum(survey)}")
}

fn main() {
  time("one income", portal_programs.all(), 30_000, 30_000, 10_000)
  time("100 incomes", portal_programs.all(), 30_000, 30_099, 10_000)
  time("odd rates", odd_rates(), 0, 150_000, 10)
  time("hovering at a limit", hovering(), 0, 150_000, 10)
  time("40 tangled programs", tangled(), 0, 150_000, 1)
  time("500 programs", many(), 0, 150_000, 1)
  time("a far recovery", far_recovery(), 0, 10, 1)
  time("20 million incomes", portal_programs.all(), 0, 20_000_000, 1)
}
