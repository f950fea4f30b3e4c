// Short ways to write a scheme and read its drops, for tests/, test/ and bench/. Every figure is
// flat. This isn't a .tests file, since a script or a benchmark couldn't import one.
import cliffs { Amount, Drop, Household, Money, Program, Rate, Scheme, Tax, Threshold }

// One of a tax's thresholds, or of a program's withdrawals.
pub fn rate_above(rate: Rate, above: Amount) -> Threshold {
  Threshold { above: :flat(above), rate }
}

pub fn limited(name: Str, amount: Amount, limit: Amount, counts: List<Text> = []) -> Program {
  Program { name, amount: :flat(amount), income_limit: :flat(limit), counts }
}

pub fn withdrawn(
  name: Str,
  amount: Amount,
  rate: Rate,
  above: Amount,
  counts: List<Text> = [],
) -> Program {
  Program { name, amount: :flat(amount), withdrawals: [rate_above(rate, above)], counts }
}

pub fn one_rate_tax(name: Str, rate: Rate, above: Amount, counts: List<Text> = []) -> Tax {
  Tax { name, thresholds: [rate_above(rate, above)], counts }
}

// The household is one adult with no other income.
pub fn drops_of(scheme: Scheme, lowest: Int, highest: Int) -> List<Drop> {
  cliffs.survey(scheme, Household {}, lowest, highest).drops
}

// Each drop's earnings, loss, first recovery and lasting recovery.
pub fn outlines(drops: [Drop]) -> List<(Int, Money, Int, Int)> {
  drops.map(drop => (drop.earnings, drop.loss, drop.recovers_at, drop.lasting_recovery))
}
