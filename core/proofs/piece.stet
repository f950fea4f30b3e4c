part of piece

spec fn Straight.is_part_of(self, bands: [Band], income: Int) -> Bool {
  @rate == min(rate_at(bands, income), too_steep)
    and every band in bands { has_no_threshold(band, income, @from, @to) }
}

// All of `from..=to` is before the band, after it or inside it, as `income` is.
spec fn has_no_threshold(band: Band, income: Int, from: Int, to: Int) -> Bool {
  if income < band.start.units { return to <= band.start.units }
  end = band.end else return from >= band.start.units
  if income >= end.units { from >= end.units } else { from >= band.start.units and to <= end.units }
}

spec fn rate_at(bands: [Band], income: Int) -> Int {
  claim result >= 0

  bands.sum(band => rate_of(band, income))
}

spec fn rate_of(band: Band, income: Int) -> Int {
  is_past = band.end is some(end) and income >= end.units
  if income < band.start.units or is_past { 0 } else { band.rate.units }
}

proof fn takes_evenly(bands: [Band], income: Int, from: Int, to: Int, at: Int) {
  require from <= at <= to, every band in bands { has_no_threshold(band, income, from, to) }
  claim taken(bands, at) == taken(bands, from) + rate_at(bands, income) * (at - from)
  decreases bands.size

  if bands.last() is some(last) {
    rest = bands[..bands.size - 1]
    takes_evenly(rest, income, from, to, at)
    prove last.cents_inside(at) * last.rate.units
      == last.cents_inside(from) * last.rate.units + rate_of(last, income) * (at - from)
  }
}

proof fn is_at_minimum_after(rule: Rule, straight: Straight, income: Int, spare: Int, last: Int) {
  require not rule.is_tax(), straight.is_part_of(rule.bands, income), straight.rate > 0
  require 0 < spare == rule.most_withdrawn() * rate_scale - taken(rule.bands, straight.from)
  require last == straight.from + spare / straight.rate, last < straight.to
  claim taken(rule.bands, last + 1) >= rule.most_withdrawn() * rate_scale

  takes_evenly(rule.bands, income, straight.from, straight.to, last + 1)
}

proof fn follows_the_rule(rule: Rule, straight: Straight, income: Int, spare: Int, piece: Piece) {
  require not rule.is_tax(), straight.is_part_of(rule.bands, income)
  require 0 < spare == rule.most_withdrawn() * rate_scale - taken(rule.bands, straight.from)
  require piece.from == straight.from, piece.rate == straight.rate
  require piece.left == rule.kept().units * rate_scale + spare + rate_scale - 1
  require piece.to <= straight.to, piece.to <= (rule.limit?.units else endless)
  require piece.rate == 0 or piece.to <= piece.from + spare / piece.rate
  claim piece.is_part_of(rule)

  prove every at in piece.from..=piece.to { piece.pays_as(rule, at) } by {
    takes_evenly(rule.bands, income, straight.from, straight.to, at)
  }
}

proof fn follows_the_tax(rule: Rule, straight: Straight, income: Int, piece: Piece) {
  require rule.is_tax(), rule.is_sound(), straight.is_part_of(rule.bands, income)
  require piece.from == straight.from <= piece.to <= min(straight.to, max_taxed_income)
  require piece.rate == straight.rate
  require piece.left
    == rate_scale - 1 - min(taken(rule.bands, piece.from), rule.most_withdrawn() * rate_scale)
  claim piece.is_part_of(rule)

  prove every at in piece.from..=piece.to { piece.pays_as(rule, at) } by {
    takes_evenly(rule.bands, income, straight.from, straight.to, at)
    takes_no_more_than_most(rule, at)
  }
}
