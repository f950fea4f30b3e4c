part of stretch

// The stretch, the tracks and the overall motion have the first `count` entries.
pub spec fn Walker.has_followed(self, count: Int) -> Bool {
  (plan, earnings, size) = (@stretch.plan, @stretch.earnings, @stretch.size)
  @stretch.covers(count)
    and @tracks.size == count
    and (every at, track in @tracks { track.follows(plan, earnings, size, at) })
    and (every at, track in @tracks {
      if track.term is some(term) {
        term < @stretch.terms.size and @stretch.terms[term].entry == at
      }
    })
    and @overall.is_within(count + 1)
    and every n in 0..size {
      @overall.allows(subtotal(plan, earnings + n, count) - @stretch.total, n)
    }
}

spec fn Track.follows(self, plan: Plan, earnings: Int, size: Int, at: Int) -> Bool {
  0 <= at < plan.entries.size
    and @paid == plan.paid_at(earnings, at)
    and @motion.is_within(1)
    and (@term is none or @motion.step == 0)
    and every n in 0..size {
      change = -lost_by(plan, earnings, n, at)
      @motion.allows(change, n) and (@term is not none or change == n * @motion.step)
    }
}

// It's the base income of the entry at `at`, and the first `count` that it counts or deducts.
spec fn Counted.describes(self, plan: Plan, earnings: Int, size: Int, at: Int, count: Int) -> Bool {
  0 <= at < plan.entries.size
    and 0 <= count <= plan.entries[at].counts.size
    and @cents
      == plan.base_at(plan.entries[at], earnings) + plan.counted_before(earnings, at, count)
    and every n in 0..size {
      rise = plan.base_at(plan.entries[at], earnings + n)
        + plan.counted_before(earnings + n, at, count)
        - @cents
      @motion.allows(rise, n)
        and rise == n * @motion.step - lost_by_entries(plan, earnings, n, @terms)
    }
}

// The links from `from` on lead to the terms of these entries.
spec fn are_links(links: [Size], from: Int, terms: [Term], entries: [Size]) -> Bool {
  0 <= from and links.size == from + entries.size and every k, entry in entries {
    links[from + k] < terms.size and terms[links[from + k]].entry == entry
  }
}

proof fn counts_one_more(
  plan: Plan,
  earnings: Int,
  size: Int,
  at: Int,
  done: Int,
  income: Counted,
  track: Track,
  more: Counted,
) {
  require income.describes(plan, earnings, size, at, done), done < plan.entries[at].counts.size

  spec counted = plan.entries[at].counts[done]

  require track.follows(plan, earnings, size, counted)
  require more.cents == income.cents + track.paid
  require more.motion.step == income.motion.step + track.motion.step
  require more.motion.slope == income.motion.slope + track.motion.slope
  require more.motion.wobble == income.motion.wobble + track.motion.wobble
  require more.terms == if track.term is none { income.terms } else { income.terms + [counted] }

  claim more.describes(plan, earnings, size, at, done + 1)
}

proof fn subtotals_grow(plan: Plan, earnings: Earnings, size: Int, at: Int) {
  require 0 <= at < plan.entries.size
  claim subtotal(plan, earnings, at + 1)
    == subtotal(plan, earnings, at) + plan.paid_at(earnings, at)
  claim -plan.own_at(earnings) <= plan.paid_before(earnings, at + 1) <= max_cents
  claim every n in 0..size {
    subtotal(plan, earnings + n, at + 1)
      == subtotal(plan, earnings + n, at)
        + plan.paid_at(earnings, at)
        - lost_by(plan, earnings, n, at)
  }

  net_benefits_are_bounded(plan, earnings, at + 1)
}

// What's paid at an income that's on a piece.
proof fn pays_by_piece(plan: Plan, earnings: Int, at: Int, piece: Piece) {
  require 0 <= at < plan.entries.size, piece.is_part_of(plan.entries[at].rule)

  spec income = plan.income_at(earnings, at)
  spec left = piece.left - piece.rate * (income - piece.from)

  require piece.from <= income <= piece.to

  claim left >= -most_parts and plan.paid_at(earnings, at) == left.floor_div(rate_scale)
  claim piece.rate == 0 or income <= (plan.entries[at].rule.limit?.units else endless)
}

proof fn pays_the_same(plan: Plan, earnings: Earnings, size: Length, at: Size, piece: Piece) {
  require 0 <= at < plan.entries.size, piece.is_part_of(plan.entries[at].rule)
  require settling(piece, plan, earnings, size, at) is not :unsettled

  spec paid = piece.left.floor_div(rate_scale)
  claim plan.paid_at(earnings, at) == paid and stays_fixed(plan, earnings, size, at)

  // It counts at least nothing, and at most the full amounts, so its income stays on the piece.
  prove every n in 0..size { plan.paid_at(earnings + n, at) == paid }
}

spec fn Counted.is_on(self, piece: Piece, plan: Plan, earnings: Int, size: Int, at: Int) -> Bool {
  0 <= at < plan.entries.size
    and piece.is_part_of(plan.entries[at].rule)
    and @describes(plan, earnings, size, at, plan.entries[at].counts.size)
    and piece.holds(@cents)
    and every n in 1..size { @motion.has_room(piece, @cents, n) }
}

proof fn stays_on_piece(
  plan: Plan,
  earnings: Int,
  size: Int,
  at: Int,
  piece: Piece,
  income: Counted,
) {
  require income.is_on(piece, plan, earnings, size, at)

  spec left = piece.left - piece.rate * (income.cents - piece.from)
  claim left >= -most_parts and plan.paid_at(earnings, at) == left.floor_div(rate_scale)
  claim if size == 1 or piece.rate == 0 { stays_fixed(plan, earnings, size, at) }
}

proof fn term_follows(
  plan: Plan,
  earnings: Int,
  size: Int,
  piece: Piece,
  income: Counted,
  term: Term,
) {
  require income.is_on(piece, plan, earnings, size, term.entry)

  spec left = piece.left - piece.rate * (income.cents - piece.from)

  require term.paid == left.floor_div(rate_scale),
    term.part == rate_scale - 1 - left.floor_mod(rate_scale)
  require term.rate == piece.rate > 0, term.income_step == income.motion.step
  require term.counted == income.terms

  claim term.follows(plan, earnings, size)
  claim every n in 0..size { income.motion.allows(term.rise_at(plan, earnings, n), n) }

  prove every n in 0..size { term.holds_at(plan, earnings, n) } by {
    rise = plan.income_at(earnings + n, term.entry) - income.cents
    prove income.motion.allows(rise, n) and rise == term.rise_at(plan, earnings, n)
    pays_by_piece(plan, earnings + n, term.entry, piece)
  }
}

proof fn moves_evenly(plan: Plan, earnings: Int, size: Int, ramp: Term, step: Int) {
  require ramp.follows(plan, earnings, size), ramp.counted.is_empty()
  require ramp.income_step * ramp.rate == -step * rate_scale
  claim every n in 0..size { -lost_by(plan, earnings, n, ramp.entry) == n * step }
}

// An entry loses the same in any `period` units of the stretch.
spec fn repeats(plan: Plan, earnings: Int, size: Int, period: Int, at: Int) -> Bool {
  every n in 0..size - period {
    lost_by(plan, earnings, n + period, at)
      == lost_by(plan, earnings, n, at) + lost_by(plan, earnings, period, at)
  }
}

proof fn entries_repeat(
  plan: Plan,
  earnings: Int,
  size: Int,
  period: Int,
  entries: [Size],
  n: Int,
) {
  require 0 <= n < size - period, every at in entries { repeats(plan, earnings, size, period, at) }
  claim lost_by_entries(plan, earnings, n + period, entries)
    == lost_by_entries(plan, earnings, n, entries)
      + lost_by_entries(plan, earnings, period, entries)
}

proof fn term_repeats(stretch: Stretch, at: Int, period: Int, rise: Int) {
  spec plan = stretch.plan
  spec earnings = stretch.earnings

  require stretch.is_true(), 0 <= at < stretch.terms.size, 0 <= period < stretch.size

  spec term = stretch.terms[at]

  require rise == term.rise_at(plan, earnings, period)
  require every done in 0..at {
    repeats(plan, earnings, stretch.size, period, stretch.terms[done].entry)
  }

  claim -max_rise_cents <= rise <= max_rise_cents
  claim if rise * term.rate % rate_scale == 0 {
    lost_by(plan, earnings, period, term.entry) == rise * term.rate / rate_scale
      and repeats(plan, earnings, stretch.size, period, term.entry)
  }

  prove term.holds_at(plan, earnings, period)
  prove every k, entry in term.counted { repeats(plan, earnings, stretch.size, period, entry) } by {
    prove stretch.terms[stretch.links[term.links_from + k]].entry == entry
  }

  if rise * term.rate % rate_scale == 0 {
    prove every n in 0..stretch.size - period {
      lost_by(plan, earnings, n + period, term.entry)
        == lost_by(plan, earnings, n, term.entry) + rise * term.rate / rate_scale
    } by {
      entries_repeat(plan, earnings, stretch.size, period, term.counted, n)
      prove term.holds_at(plan, earnings, n) and term.holds_at(plan, earnings, n + period)
    }
  }
}

proof fn totals_repeat(stretch: Stretch, period: Int, gain: Int) {
  spec plan = stretch.plan
  spec earnings = stretch.earnings

  require stretch.is_true(), 0 <= period < stretch.size
  require every term in stretch.terms { repeats(plan, earnings, stretch.size, period, term.entry) }
  require gain == period * stretch.step - lost_by_terms(plan, earnings, period, stretch.terms)

  claim gains_steadily(plan, earnings, stretch.size, period, gain)

  prove every n in 0..stretch.size - period {
    plan.total_at(earnings + n + period) == plan.total_at(earnings + n) + gain
  } by {
    prove lost_by_terms(plan, earnings, n + period, stretch.terms)
      == lost_by_terms(plan, earnings, n, stretch.terms)
        + lost_by_terms(plan, earnings, period, stretch.terms)
    has_total(stretch, n)
    has_total(stretch, n + period)
  }
}

pub proof fn has_total(stretch: Stretch, n: Int) {
  require stretch.is_true(), 0 <= n < stretch.size

  spec lost = lost_by_terms(stretch.plan, stretch.earnings, n, stretch.terms)
  claim stretch.plan.total_at(stretch.earnings + n) == stretch.total + n * stretch.step - lost
}
