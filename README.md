# cliffs: will earning more help?

This is a Stet package for a government portal whose visitors want to know what extra work would do to
their support payments. The agency supplies its benefit programs and taxes, which together make a
*scheme*. Given a household, the package works out its take-home at every whole income in a range, and
finds each *drop*, where a raise would leave it worse off. It says how much is lost, which programs and
taxes caused that, and the earnings needed to recover.

## A first program
These commands make a program and add the package to it. In place of DIR, write the full path of this
folder.

```sh
stet new example tool empty
cd example
stet add DIR portal/cliffs
```

Replace its src/main.stet with this code, which surveys a parent of one from 0 to 60,000 a year.

```stet
import portal/cliffs { Household, Program, Scheme, Tax, Threshold, Withdrawal }

fn main() {
  food = Program {
    name: "food",
    amount: :by_size([3000, 5000, 7000]),
    withdrawals: [Withdrawal { above: :flat(10_000), rate: 0.3 }],  // 0.3 is 30%.
    counts: ["cash"],
    deducts: ["income tax"],
  }

  cash = Program { name: "cash", amount: :flat(4000), income_limit: :flat(15_000) }
  tax = Tax {
    name: "income tax",
    thresholds: [
      Threshold { above: :flat(10_000), rate: 0.2 },
      Threshold { above: :flat(50_000), rate: 0.4 },
    ],
    counts_other_income: true,
    counts: ["cash"],
  }

  // Make the scheme once, and use it for every visitor. With no taxes, leave out the second list.
  scheme = Scheme.new([food, cash], [tax])

  survey = cliffs.survey(scheme, Household { adults: 1, children: 1 }, 0, 60_000)
  Console.print("Take-home at 12000 is {survey.take_home[12_000 - survey.lowest]}")
  for drop in survey.drops {
    Console.print("Earning over {drop.earnings} loses {drop.loss}, until {drop.lasting_recovery}")
    for change in drop.causes + drop.offsets {
      verb = if change.reason is :tax { "charges" } else { "pays" }
      Console.print("  {change.program} {verb} {change.before}, and then {change.after}")
    }
  }
}
```

Then run it, and it prints the one drop in that range.

```sh
stet run src/main.stet
```
```text
Take-home at 12000 is 18360.00
Earning over 15000 loses 2239.44, until 19000
  cash pays 4000.00, and then 0.00
  food pays 2840.00, and then 3799.76
  income tax charges 1800.00, and then 1000.20
```

demo/ is a fuller program, with six benefits and a tax. In this folder, build it with
`stet build demo/main.stet -o tmp/demo`, and run `tmp/demo`.

## Programs
A program pays its `amount`, less its `withdrawals`, and nothing if its income is above its
`income_limit`. A program's income is the earnings, the household's `other_income`, and the payments
of the programs that it `counts`, less the charges of the taxes that it `deducts`, down to zero at the
least. Each withdrawal's rate applies from its threshold up to the next one's. All figures have to be
for the same period, such as a year.

**Write 30% as 0.3. A rate of 30 is 3,000%, and a withdrawal at that rate is accepted.** It takes a
benefit of 3,000 away in 100 steps, and visitors are told of a sudden drop at each.

If a program has a `minimum`, its withdrawals stop there. This one pays 276 from an income of 19,080 up
to 25,000, and then nothing. With no limit, it would pay 276 at every higher income.

```stet
food = Program {
  name: "food",
  amount: :flat(3000),
  minimum: :flat(276),
  income_limit: :flat(25_000),
  withdrawals: [Withdrawal { above: :flat(10_000), rate: 0.3 }],
}
```

**A minimum never raises a payment above the `amount`.** Where it's the larger of the two for a
household, the program pays its amount, with nothing withdrawn. A payment falls to its minimum by
`:withdrawal`, and stops by `:income_limit`. Whatever counts the program counts what it really pays.

An amount, a minimum, a limit or a threshold is one of these:

| Figure | What it comes to |
|-|-|
| `:flat(650)` | The same for every household |
| `:per_person(PerPerson { base: 3000, adult: 2000, child: 1500 })` | The base, plus a share for each person |
| `:by_size([4200, 5400, 6500])` | For one person, for two, and for three or more |
| `:by_children([0, 4500, 7800])` | For no children, for one, and for two or more |

## Taxes
A tax has any number of `thresholds`, each a figure and a rate. A rate applies up to the next
threshold, the later of two equal thresholds wins, and nothing is charged below the first. A tax's
parts are added and then rounded down to the cent.

It's charged on the earnings, on the household's `other_income` if `counts_other_income` is true, and
on the payments of the programs that it `counts`. A tax can't count or deduct a tax.

## Calls
| Call | What it does |
|-|-|
| `Scheme.new(programs, taxes)` | It puts each program and tax after all that it counts or deducts, as `order()` shows. The taxes can be left out. |
| `survey(scheme, household, lowest, highest)` | It returns the `take_home` curve, both ends included, and its `drops`. |
| `assess(scheme, household, earnings)` | It does the plain calculation at one income, with each program in `payments` and each tax in `charges`. |

Take-home is earnings, other income and benefits, less all taxes. A step is reported only if both of
its ends are in the range, so **ranges that are meant to join have to share an end.** A cliff above 500
is in neither 0 to 500 nor 501 to 1,000, but it's in 500 to 1,000.

A `Drop` is a step from `earnings` to `earnings + 1`. It has its `loss`, its `causes` (programs that
pay less after it, and taxes that charge more), any `offsets` (the other way round), and two
recoveries. Withdrawals and taxes that add up to over 100% can make a drop of every step, and rounding
can make one of a few cents at or just under 100%.

Each cause or offset is a `Change`, whose `reason` is `:income_limit`, `:withdrawal` or `:tax`. For a
tax, `program` is its name, and `before` and `after` are its charges. Those and a `Charge`'s `amount`
are each a `LargeAmount`, since a charge can be more than an `Amount` holds.

`recovers_at` is the first income that gets back to the total before the drop. A later fall may go
below that again, so `lasting_recovery` is the lowest income from which take-home never does. Neither
depends on the range, and either may be past `highest`.

A drop `is_sudden()` if an income limit started or stopped a payment in it, or if its `loss` is 10.00
or more. That's the household's loss, after the raise and any offsets. `sudden_drops()` returns just
those drops.

**A whole benefit can go with no sudden drop,** in steps that each lose under 10.00. One of 3,000 that's
withdrawn at 1,000% costs the household 2,700, in 300 drops of 9.00. A portal that shows only
`sudden_drops()` shows none of that.

## Refusals
`Scheme.new` fails with a `SchemeError`:

| Case | When |
|-|-|
| `:too_many_programs` | There are over 10,000 programs and taxes together. This comes before any other refusal. |
| `:duplicate_name` | Two programs share a name. |
| `:tax_name_taken` | A tax has the name of a program or of another tax. |
| `:unknown_program` | A program or a tax counts something that isn't a program, such as a tax. |
| `:unknown_tax` | A program deducts something that isn't a tax, such as a program. |
| `:counted_twice`, `:deducted_twice` | A list has the same name twice. |
| `:circle` | Programs count each other in a circle. |
| `:circle_with_tax` | Programs and taxes count or deduct each other in a circle. |
| `:tax_rates_too_high` | The taxes' highest rates add up to over 90%, wherever they apply. The limit gives every drop a recovery. |

`survey` and `assess` fail with a `HouseholdError` or an `EarningsError`:

| Case | When |
|-|-|
| `:too_many_people` | The household has over 100 people, adults and children together. This comes before any other refusal, even of the earnings. |
| `:nobody` | The household has nobody in it. |
| `:figure_too_large` | A program's or a tax's figure comes to over 1,000,000,000 for the household. |
| `:withdrawals_out_of_order`, `:thresholds_out_of_order` | A program's thresholds, or a tax's, aren't in order for the household. |
| `:benefits_too_large` | The household's full amounts add up to over 1,000,000,000. |
| `:benefits_too_large_with_tax` | They add up to over 50,000,000, and the scheme has any tax. |
| `:out_of_range`, `:backwards` | Earnings aren't from 0 to 1,000,000,000, or the range is backwards. |

Money is exact to the cent, and rates to four places. The limits of 1,000,000,000 keep a survey exact,
though it uses vector instructions (SIMD) to work out many incomes at once.

The other limits are in the types: a count of people or a `Rate` can't be negative, an `Amount` such as
`other_income` is from 0 to 1,000,000,000, and a `Table` can't be empty. **Your own code panics if it
builds a `Household` or a `Program` that breaks one.** So convert what a visitor or a file gives you with
`Size.of`, `Rate.of`, `Amount.of` or `Table.of`, which return none instead:

```stet
fn household_of(adults: Int, children: Int, other_income: Money) -> Household? {
  Household {
    adults: try Size.of(adults),
    children: try Size.of(children),
    other_income: try Amount.of(other_income),
  }
}
```

## Speed and memory
All of these times are for one core of an Intel Xeon with AVX-512. With AVX2, an ordinary survey takes
about a quarter longer.

### Ordinary surveys
An ordinary survey takes under a millisecond, and its time depends mostly on how many drops it finds.
Taxes tend to make more drops, each with more causes. Minimums make little difference.

| The scheme | The range | Drops | `survey` |
|-|-|-:|-:|
| The demo's 6 programs | 0 to 15,000 | 0 | 0.004 ms |
| The same | 0 to 200,000 | 5,802 | 0.9 ms |
| 12 programs, for varied households | 0 to 150,000 | 1,082 on average | 0.23 ms |
| The same, with minimums on nine | 0 to 150,000 | 928 on average | 0.22 ms |
| The same 12, with two taxes | 0 to 150,000 | 2,089 on average | 0.6 ms |

A recovery that's far past the range is usually quick too. With a dozen programs, one that's 700 million
away takes up to about 2 ms.

### The slowest surveys
**If an agency's own figures run to hundreds of millions, a survey can take minutes, or hours with
thousands of programs,** however short its range is. The limits of 100 people and of 10,000 programs
and taxes don't prevent that. It happens when the search for a recovery has to work out every income on
the way, as it does wherever one of these holds:
- A program is being withdrawn at a rate of over 1,000%.
- The income that a program counts hovers at a threshold or a limit, as where a 100% top-up holds it
  there.
- Rounding keeps take-home within cents of the old total, as a chain of four-place rates can.

The time then grows with the number of those incomes, times the size of the scheme: its programs and
taxes, their thresholds and all that they count.

| The cause | For this many incomes | The scheme | `survey` |
|-|-:|-|-:|
| An income that hovers | 600 million | 4 programs | 2 s |
| | 600 million | The same, and one has 1,000 thresholds | 160 s |
| Rates of over 1,000% | 990 million | 12 programs | 9 s |
| | 990 million | 100 programs | 80 s |
| | 50,000 | 10,000 programs | 0.6 s |
| | 9.9 million | 10,000 programs | 140 s |
| | 990 million | 10,000 programs | Four hours, at that rate |

More thresholds would make these longer still. Programs that stay at a minimum can make such a search
take nearly twice as long as ones that run out. A visitor can multiply a `:per_person` share by up to
100, so time your own scheme with a household of that size.

### Memory
Most of an ordinary survey's time goes on the answer's own memory, at about 0.1 µs a drop.
- The curve takes 8 bytes an income, so the widest range takes 8 GB.
- A drop takes about 130 bytes, and **64 more for each of its causes and offsets.**
- Each of those has a copy of a name. The 64 covers a name of up to 16 bytes, and each further 16 bytes
  of it, or part of 16, adds 16.

Every step of a range can be a drop, and every program and tax can be in each. Twelve programs that each
pay 5,000 a child, and are withdrawn at 30% above 0, give an adult with 12 children 150,000 drops from 0
to 150,000. At about 900 bytes each, they take over 130 MB, where the curve takes 1.2 MB.

To size a server, work that out for your own range and scheme, and double it, since a drop's lists may
have spare room. Allow that much for each survey that's held at once. A range has no limit of its
own, so don't let a visitor choose it freely.

## What's proved
These hold for every scheme, household and range. The claims are on `Scheme.new`, `assess` and
`survey`, and in proved.stet, which states the main rules in terms of what the public calls return.

**Schemes**
- A scheme is accepted if, and only if, it has at most 10,000 programs and taxes, no two share a name,
  only programs are counted and only taxes deducted, no list has a name twice, there's no circle, and
  the taxes' highest rates add up to 90% at most. What a refusal says is true, so a circle that's named
  is real.
- A scheme of over 10,000 programs and taxes is refused for having too many, whatever else is wrong
  with it, and no other scheme is.
- An accepted scheme has just the programs and taxes that it was given, each after all that it counts
  or deducts. `order()` lists them that way, and `assess` lists its payments and its charges in the
  same order.

**Households and earnings**
- `assess` and `survey` refuse all that "Refusals" lists, and nothing else. What a refusal says is true,
  including the program or tax that it names.
- A household of over 100 people is refused for having too many, whatever the scheme and the earnings,
  and no other household is.
- `assess` pays and charges what "Programs" and "Taxes" say, using the household's figures and the
  final amounts of all that each counts or deducts. No program pays below zero, above its full amount
  or over its limit, or pays more because the income that it counts has risen.
- Within its limit, a program pays at least its minimum, or its full amount if that's less.
- Take-home is the earnings, the other income and the payments, less the charges, to the cent.
- No tax pays the household, and together they take at most 90% of its earnings, other income and
  benefits.

**Surveys**
- **The curve equals `assess` at every income, to the cent.** That covers each way in which the vector
  code gets a total, with the rounding of its floats.
- There's one drop for each step of the range that lowers take-home, with the right loss, in order.
  There are no others.
- A drop's causes are exactly the programs that pay less and the taxes that charge more, and there's at
  least one. Its offsets are exactly those that go the other way. Each is listed once, with the right
  amounts and reason, from the largest change down and then by name.
- The sizes of a drop's causes, less those of its offsets, come to exactly its loss plus the raise.
- `sudden_drops()` has exactly the drops that lose 10.00 or more, or in which a limit starts or stops
  a payment, in order.
- If losing a minimum payment lowers take-home, that's a sudden drop. The program is among its causes,
  with the reason `:income_limit`.
- A drop's `recovers_at` is the first income that gets back to the total before it, whether that's on
  the curve or past its end.
- From a drop's `lasting_recovery` up, take-home is never below the total before the drop. At one income
  lower, it is below that total. A `lasting_recovery` never comes before `recovers_at`.

**No call panics,** and `Scheme.new`, `assess` and `survey` always end. The package says
`must not panic`, so `stet prove` in your own program proves part of this again, which takes some 20
seconds the first time. A few guards still run, though they're proved never to fail.

### Where the proofs stop
- They say nothing about time or memory. A wide range can still use up the memory.
- They compare the code with formulas for each figure, payment and tax: `Figure.cents_for`,
  `Rule.cents_due` and `Plan.paid_at`. That those formulas match this page is only tested, against a
  separate model.
- They show that a scheme with a tax is held to a limit on its full amounts. That the limit is 50,000,000
  is only tested.
- They assume the claims of Stet's standard library, and that the compiler keeps the code's meaning.

## What's only tested
- The wording of every refusal is only tested.
- So is the speed with which a household or a scheme that's too large is refused.
- So is the speed with which an ordinary scheme's far recoveries are found. Each shortcut is proved to
  give the right answer, but not to be taken.

Tests also compare whole surveys of generated schemes, with and without taxes and minimums, against a
slow, separate model. Four scripts check long surveys, far recoveries and the largest inputs in a built
program, with the real vector instructions.

## Changing the package
[core/README.md](core/README.md) explains how it works, and where its code, proofs, tests and benchmarks
are. To check a change, run `stet prove --thorough` and then `stet test --thorough --scripts`.
