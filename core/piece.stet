// Cuts a rule into pieces, in each of which it follows one straight line before rounding.
part proofs/piece

import ./money { Money, max_taxed_income, most_parts, rate_scale }
import ./rule { Band, Rule, taken, takes_no_more_than_most }

// Further from zero than any income, in cents.
pub const endless = 1 << 52

// At this rate or any higher one, a cent of income takes the largest amount.
const too_steep = most_parts + 1

pub type Income = Int where -endless <= it <= endless
type PieceRate = Int where 0 <= it <= too_steep
type Left = Int where -most_parts <= it < most_parts + rate_scale

// The incomes from `from` to `to`, in cents and with both ends included. `left` is the payment at
// `from` in ten-thousandths of a cent, with 9,999 added so that rounding down gives part cents to
// the household. Each further cent of income takes `rate` off it.
pub data Piece { from: Income, to: Income, rate: PieceRate = 0, left: Left = 0 }

pub fn Piece.holds(self, income: Int) -> Bool { @from <= income <= @to }

pub fn Piece.left_at(self, income: Income) -> Left {
  proved require 0 <= @rate * (income - @from) <= @left + most_parts

  @left - @rate * (income - @from)
}

// The piece pays what the rule does, at every income that it holds. If it slopes, none of them is
// over the limit.
pub spec fn Piece.is_part_of(self, rule: Rule) -> Bool {
  opaque

  (@rate == 0 or @to <= (rule.limit?.units else endless))
    and every income in @from..=@to { @pays_as(rule, income) }
}

pub spec fn Piece.pays_as(self, rule: Rule, income: Int) -> Bool {
  left = @left - @rate * (income - @from)
  left >= -most_parts and left.floor_div(rate_scale) == rule.cents_due(income)
}

pub fn piece_at(rule: Rule, income: Income) -> Piece {
  proved require rule.is_sound(), rule.can_take(income)
  claim result.holds(income) and result.is_part_of(rule)

  if rule.is_tax() { return tax_piece_at(rule, income) }
  if rule.amount == 0 { return run_out(proof_only(rule), -endless) }
  limit = rule.limit?.units else endless
  if income > limit { return run_out(proof_only(rule), limit + 1) }

  straight = between_thresholds(rule.bands, income)
  (from, to, rate) = (straight.from, min(straight.to, limit), straight.rate)
  spare = rule.most_withdrawn() * rate_scale - rule.withdrawn(Money.units(from))
  if spare == 0 { return at_minimum(rule, from) }

  last_sloped = if rate > 0 { from + spare / rate } else { endless }
  if income > last_sloped {
    proof is_at_minimum_after(rule, straight, income, spare, last_sloped)
    return at_minimum(rule, last_sloped + 1)
  }

  left = rule.kept().units * rate_scale + spare + rate_scale - 1
  piece = Piece { from, to: min(to, last_sloped), rate, left }
  proof follows_the_rule(rule, straight, income, spare, piece)
  piece
}

// A tax never runs out.
fn tax_piece_at(rule: Rule, income: Income) -> Piece {
  proved require rule.is_tax(), rule.is_sound(), rule.can_take(income)
  claim result.holds(income) and result.is_part_of(rule)

  straight = between_thresholds(rule.bands, income)
  piece = Piece {
    from: straight.from,
    to: min(straight.to, max_taxed_income),
    rate: straight.rate,
    left: rate_scale - 1 - rule.withdrawn(Money.units(straight.from)),
  }

  proof follows_the_tax(rule, straight, income, piece)
  piece
}

// The program pays nothing at `from`, and so nothing at any higher income.
inline fn run_out(rule: ProofOnly<Rule>, from: Income) -> Piece {
  proved require not rule.is_tax(), rule.cents_due(from) == 0
  claim result.from == from and result.to == endless and result.is_part_of(rule)

  Piece { from, to: endless }
}

// The withdrawals have taken all that they can by `from`, so only the limit can change the payment.
inline fn at_minimum(rule: Rule, from: Income) -> Piece {
  proved require not rule.is_tax(), taken(rule.bands, from) >= rule.most_withdrawn() * rate_scale
  claim result.from == from and result.to >= (rule.limit?.units else endless)
  claim result.is_part_of(rule)

  if rule.kept() == 0 { return run_out(proof_only(rule), from) }
  Piece { from, to: rule.limit?.units else endless, left: rule.kept().units * rate_scale }
}

// Incomes with no threshold between them. Each cent of them is withdrawn at `rate`.
type Straight { from: Income, to: Income, rate: PieceRate }

fn between_thresholds(bands: [Band], income: Income) -> Straight {
  claim result.from <= income <= result.to and result.is_part_of(bands, income)

  var from: Income = -endless, to: Income = endless, rate: PieceRate = 0
  for done, band in bands {
    // No band so far starts or ends inside `from..=to`.
    invariant every at in 0..done { has_no_threshold(bands[at], income, from, to) }

    (start, end) = (band.start.units, band.end?.units else endless)
    if income < start {
      to = min(to, start)
    } else if band.end is not none and income >= end {
      from = max(from, end)
    } else {
      (from, to) = (max(from, start), min(to, end))
      rate = min(rate + min(band.rate.units, too_steep), too_steep)
    }
  }

  Straight { from, to, rate }
}
