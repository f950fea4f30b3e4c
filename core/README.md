# How the package works
This page is for whoever changes the package. Callers only see cliffs.stet, which README.md describes.

## From a scheme to a plan
A program or a tax takes three forms, and in each its `Role` says which of the two it is.

| Form | Where it's kept | What it has |
|-|-|-|
| `Member` | The agency's lists | It's a `Program` or a `Tax` as written, with figures and names. |
| `Placed` | A `Scheme` | It's a member, with the positions of all that it counts or deducts. |
| `Entry` | A household's `Plan` | It has that name and those positions, and a `Rule`. |

A `Rule` has the member's figures as amounts for the household, and says what's paid on one income. A
tax's rule pays minus its charge, so the code from there on mostly treats all entries alike.

| Modules | Their job |
|-|-|
| money, household, figure, threshold, program, tax, member | They define what callers give, and what it comes to for a household. |
| scheme, names, order, scheme_error | They check a scheme and put it in order, or refuse it. |
| planner | It makes a household's plan from a scheme. |
| rule, plan | They do the plain calculation at one income, which all the rest is proved to match. |

## A survey
**The curve** (curve.stet). A survey cuts its range into *stretches* (stretch.stet, motion.stet), in
each of which every entry stays on one straight *piece* of its rule (piece.stet). Payments that are
fixed there, or move by whole cents, add up to a line. Vector code works out the rest, reusing their
rounding where it repeats, and writes the total at every income (fill.stet). Where stretches are too
short to pay, as they are under a rate of over 1,000% or while an income hovers at a threshold, slower
vector code works out every entry at every income (vector.stet). Both keep whole numbers in floats
(exact.stet).

A payment that can't change over a span has *settled*, and one that has settled at zero has *run out*.
Neither is worked out again. A program that's down to its minimum has settled while its limit is out
of reach, though it still has to be added. A tax, or a program that deducts one, is never taken to have
settled.

**The drops** (drops.stet). A lone drop is explained by the plain calculation (changes.stet). A run of
them inside a stretch is a *slide*, which vector code explains 32 at a time (slide.stet, ranking.stet).

**The first recovery** (recovery.stet). This search goes forward, and past the range it skips the
stretches that stay too low. It still works out every income where stretches are short, or where
rounding keeps take-home within cents of the old total.

**The lasting recovery** (lasting.stet, floor.stet). This search goes backward, from the earnings that
alone reach the old total. It skips a span where take-home is well above that total, follows a stretch
that stays above it, or repeats every 10,000 incomes or fewer. So a cliff that's a billion away takes
microseconds. It too works out every income where none of those holds.

Each skip is proved right, but not that it's made. With stretches of one income, every proof would
still hold, and only the tests and the benchmarks would notice.

## Proofs
proved.stet lists the rules in terms of the public calls, and its lemmas are in proofs/lemmas.stet. A
module's longer proofs are in the file of the same name in core/proofs/, where bounds.stet and
taxes.stet both belong to plan.stet.

Some spec functions look like copies of the code, such as `all_members`, `Figure.cents_for`,
`Rule.cents_due` and `may_precede`, and some claims write out a figure that has a constant. Keep them
that way, or one slip would change both the code and its check.

## Tests and benchmarks
| Where | What it does |
|-|-|
| core/*.tests | Each tests the module beside it. They share core/samples.tests. |
| tests/ | It tests the public calls. Its helpers.stet also serves the scripts and benchmarks. |
| tests/against_model.tests | It compares generated schemes with tests/model.tests, which shares no code with core/. |
| test/generated.stet | It compares long surveys with the plain calculation at every income. |
| test/wide_range.stet | It surveys 20 million incomes. |
| test/far.stet | It times far recoveries. |
| test/size_limits.stet | It times the largest scheme and household, and the refusal of larger ones. |
| bench/main.stet | It times the demo's programs, beside the plain calculation. |
| bench/portal.stet | It times 12 programs for varied households. Its arguments can be `5 taxed` or `5 minimums`. |
| bench/unusual.stet | It times tiny ranges and awkward schemes. |
