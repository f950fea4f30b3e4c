// Tells a parent of two where earning more would leave them worse off.
import cliffs { Drop, Household, Money, Scheme }
import ./programs

fn dollars(money: Money) -> Text { "${money.text().with_commas()}" }

fn print_sudden(drop: Drop) {
  Console.print("Earning over ${drop.earnings.with_commas()} costs you {dollars(drop.loss)}.")
  for cause in drop.causes {
    size = dollars(cause.size())
    what = match cause.reason {
      :income_limit => "falls by {size}, as you pass its limit"
      :withdrawal => "falls by {size}, as it's being withdrawn"
      :tax => "takes {size} more"
    }

    Console.print("  {cause.program} {what}.")
  }

  print_recovery(drop)
}

// Steep withdrawals make a drop of every step, so a run of those is told as one.
fn print_gradual(run: [Drop]) {
  (first, last) = (run[0], run[run.size - 1])
  span = "${first.earnings.with_commas()} to ${(last.earnings + 1).with_commas()}"
  Console.print(
    "From {span}, every extra dollar costs you, {dollars(run.sum(d => d.loss))} in all."
  )
  withdrawn = first.causes.filter(cause => cause.reason is not :tax).map(cause => cause.program)
  Console.print("  These are being withdrawn: {withdrawn.join(", ")}.")
  for cause in first.causes {
    if cause.reason is :tax {
      Console.print("  {cause.program} also takes more of each dollar.")
    }
  }

  print_recovery(first)
}

fn print_recovery(drop: Drop) {
  Console.print("  You're back to where you were at ${drop.recovers_at.with_commas()}.")
  if drop.lasting_recovery != drop.recovers_at {
    lasting = "${drop.lasting_recovery.with_commas()}"
    Console.print("  You fall below that again later, and are back for good at {lasting}.")
  }
}

fn names(drop: Drop) -> List<Text> { drop.causes.map(cause => cause.program) }

fn is_same_run(a: Drop, b: Drop) -> Bool {
  not a.is_sudden() and not b.is_sudden() and b.earnings == a.earnings + 1 and names(a) == names(b)
}

fn main() {
  scheme = Scheme.new(programs.all(), programs.taxes())
  survey = cliffs.survey(scheme, Household { adults: 1, children: 2 }, 0, 80_000)

  Console.print("Earnings   Take-home")
  for earnings in 0..=80_000 by 10_000 {
    total = dollars(survey.take_home[earnings])
    Console.print("{"${earnings.with_commas()}".pad_start(8)}{total.pad_start(12)}")
  }

  var start: Size = 0
  for at, drop in survey.drops {
    if survey.drops.get(at + 1) is some(next) and is_same_run(drop, next) { continue }
    Console.print("")
    if drop.is_sudden() { print_sudden(drop) } else { print_gradual(survey.drops[start..=at]) }
    start = at + 1
  }
}
