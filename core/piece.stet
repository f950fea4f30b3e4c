// Cuts a program's rule into pieces, in each of which it follows one straight line before rounding.
import ./money { Money, rate_scale }
import ./rule { Rule }

// Further from zero than any income, in cents.
pub const endless = 1 << 52

// The incomes from `from` to `to`, in cents and with both ends included. `left` is the payment at
// `from` in ten-thousandths of a cent, with 9,999 added so that a division gives part cents to the
// household. Each further cent of income takes `rate` off it.
pub data Piece { from: Int, to: Int, rate: Int = 0, left: Int = 0 }

pub fn Piece.holds(self, income: Int) -> Bool { @from <= income <= @to }

pub fn Piece.left_at(self, income: Int) -> Int { @left - @rate * (income - @from) }

// Whether nothing is paid here or at any higher income.
pub fn Piece.has_run_out(self) -> Bool { @left == 0 }

pub fn piece_at(rule: Rule, income: Int) -> Piece {
  require 0 <= income <= endless
  claim result.holds(income)
  tested claim result.left_at(income) / rate_scale == rule.payment(Money.units(income)).units

  if rule.amount == 0 { return Piece { from: -endless, to: endless } }
  var from = -endless, to = rule.limit?.units else endless, rate = 0
  if income > to { return Piece { from: to + 1, to: endless } }

  var withdrawn: i128 = 0
  for band in rule.bands {
    (start, end) = (band.start.units, band.end?.units else endless)
    if income < start {
      to = min(to, start)
    } else if income >= end {
      from = max(from, end)
      withdrawn += i128(end - start) * band.rate.units
    } else {
      (from, to) = (max(from, start), min(to, end))
      rate += band.rate.units
      withdrawn += i128(income - start) * band.rate.units
    }
  }

  full = rule.amount.units * rate_scale
  withdrawn_before = withdrawn - i128(income - from) * rate
  if withdrawn_before >= full { return Piece { from, to: endless } }

  left = full - Int(withdrawn_before)
  if rate > 0 {
    last_paid = from + left / rate
    if income > last_paid { return Piece { from: last_paid + 1, to: endless } }
    to = min(to, last_paid)
  }

  Piece { from, to, rate, left: left + rate_scale - 1 }
}
