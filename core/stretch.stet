// Cuts a range of earnings into stretches, in each of which every entry stays on one piece of its
// rule. There most entries pay a fixed amount, or one that moves by whole cents, so they add up to
// a straight line. Only the rest have to be worked out again at each income. All money is in cents.
//
// An entry is a program or a tax. What a tax pays is below zero, and it loses what it charges.
part proofs/stretch

import ./money { max_cents, max_charge, most_parts, rate_scale }
import ./motion {
  GentleRate, GentleStep, Length, Motion, allows_what_is_lost, fastest, longest, max_rise_cents,
  max_total,
}
import ./piece { Income, Piece, endless, piece_at }
import ./plan {
  Earnings, Plan, max_taxed_earnings, most_entries, net_benefits_are_bounded, paid_is_bounded,
  totals_are_bounded,
}

type Cents = Int where -max_charge <= it <= max_cents
pub type Total = Int where 0 <= it <= max_total
pub type TotalStep = Int where -max_total_step <= it <= max_total_step

// More than take-home can move by in one step of a stretch, in cents. The earnings and each of up
// to `most_entries` payments move by `10 * fastest` at the most.
pub const max_total_step = 1 << 31

// A payment that moves. At `n` units into the stretch, the income that it counts has risen by
// `n * income_step`, less whatever the terms that it counts have lost. It has then lost
// `(rise * rate + part) / rate_scale` itself, rounded down.
pub data Term {
  entry: Size,
  paid: Cents,
  income_step: GentleStep,
  rate: GentleRate,
  part: Int where 0 <= it < rate_scale,
  // The range of the stretch's `links` that has the terms that it counts, and their entries.
  links_from: Size,
  links_to: Size,
  counted: ProofOnly<List<Size>>,
}

// Take-home at `n` units into the stretch is `total + n * step`, less what the terms have lost.
pub data Stretch {
  plan: ProofOnly<Plan>,
  earnings: Earnings = 0,
  size: Length = 1,
  total: Total = 0,
  step: TotalStep = 0,
  // The payments that move by whole cents, and so are part of `step`.
  ramps: List<Term> = [],
  // The payments that have to be rounded.
  terms: List<Term> = [],
  // Positions in `terms`. A term only counts earlier ones.
  links: List<Size> = [],
  // If this is false, no step inside the stretch lowers take-home.
  may_fall: Bool = false,
}

// All that's said above is true of the plan's plain calculation, at every income of the stretch.
pub spec fn Stretch.is_true(self) -> Bool {
  @covers(@plan.entries.size)
    and if not @may_fall {
      every n in 1..@size {
        @plan.total_at(@earnings + n - 1) <= @plan.total_at(@earnings + n)
      }
    }
}

// The same, of just the first `count` entries.
pub spec fn Stretch.covers(self, count: Int) -> Bool {
  (plan, earnings) = (@plan, @earnings)
  0 <= count <= plan.entries.size <= most_entries
    and @terms.size <= count
    and -(count + 1) * 10 * fastest <= @step <= (count + 1) * 10 * fastest
    and @total == subtotal(plan, earnings, count)
    and (every n in 0..@size {
      subtotal(plan, earnings + n, count)
        == @total + n * @step - lost_by_terms(plan, earnings, n, @terms)
    })
    and (every at, term in @terms { term.is_linked(@links, @terms, at) })
    and (every ramp in @ramps { ramp.is_linked(@links, @terms, 0) })
    and (every term in @terms { term.entry < count and term.follows(plan, earnings, @size) })
    and (every ramp in @ramps { ramp.entry < count and ramp.follows(plan, earnings, @size) })
    and are_apart(@terms, @ramps)
    and every at in 0..count {
      has_entry(@terms, at) or has_entry(@ramps, at) or stays_fixed(plan, earnings, @size, at)
    }
}

pub spec fn subtotal(plan: Plan, earnings: Int, count: Int) -> Int {
  require count <= plan.entries.size

  plan.own_at(earnings) + plan.paid_before(earnings, count)
}

// How much less an entry pays at `n` units above `earnings`.
pub spec fn lost_by(plan: Plan, earnings: Int, n: Int, at: Int) -> Int {
  claim if earnings <= max_taxed_earnings and earnings + n <= max_taxed_earnings {
    -max_charge <= result <= max_charge
  } by {
    if 0 <= at < plan.entries.size {
      paid_is_bounded(plan, earnings, at)
      paid_is_bounded(plan, earnings + n, at)
    }
  }

  if at < 0 or at >= plan.entries.size { return 0 }
  plan.paid_at(earnings, at) - plan.paid_at(earnings + n, at)
}

pub spec fn lost_by_entries(plan: Plan, earnings: Int, n: Int, entries: [Size]) -> Int {
  entries.sum(at => lost_by(plan, earnings, n, at))
}

pub spec fn lost_by_terms(plan: Plan, earnings: Int, n: Int, terms: [Term]) -> Int {
  terms.sum(term => lost_by(plan, earnings, n, term.entry))
}

pub spec fn Term.follows(self, plan: Plan, earnings: Int, size: Int) -> Bool {
  @entry < plan.entries.size
    and @paid == plan.paid_at(earnings, @entry)
    and every n in 0..size { @holds_at(plan, earnings, n) }
}

pub spec fn Term.holds_at(self, plan: Plan, earnings: Int, n: Int) -> Bool {
  opaque

  rise = @rise_at(plan, earnings, n)
  @entry < plan.entries.size
    and -max_rise_cents <= rise <= max_rise_cents
    and 0 <= rise * @rate + @part - lost_by(plan, earnings, n, @entry) * rate_scale < rate_scale
    and plan.income_at(earnings + n, @entry)
      <= (plan.entries[@entry].rule.limit?.units else endless)
}

pub spec fn Term.rise_at(self, plan: Plan, earnings: Int, n: Int) -> Int {
  n * @income_step - lost_by_entries(plan, earnings, n, @counted)
}

// Its links lead to the terms that it counts, which are among the first `count`.
pub spec fn Term.is_linked(self, links: [Size], terms: [Term], count: Int) -> Bool {
  @links_to <= links.size
    and @counted.size == @links_to - @links_from
    and @counted.size <= most_entries
    and every k, entry in @counted {
      link = links[@links_from + k]
      link < count and link < terms.size and terms[link].entry == entry
    }
}

pub spec fn are_apart(terms: [Term], ramps: [Term]) -> Bool {
  terms.all_distinct(term => term.entry)
    and ramps.all_distinct(ramp => ramp.entry)
    and every term in terms {
      every ramp in ramps { term.entry != ramp.entry }
    }
}

pub spec fn has_entry(terms: [Term], at: Int) -> Bool {
  any term in terms { term.entry == at }
}

pub spec fn stays_fixed(plan: Plan, earnings: Int, size: Int, at: Int) -> Bool {
  every n in 0..size { lost_by(plan, earnings, n, at) == 0 }
}

// How much take-home gains in `period` units, if that's the same from every income of the stretch.
// It is if every term loses a whole number of cents in that time, so that its rounding repeats.
// `losses` is scratch space.
pub fn Stretch.gain_over(self, period: Size, edit losses: List<Int>) -> Int? {
  require period < @size
  proved require @is_true()
  claim if result is some(gain) { gains_steadily(@plan, @earnings, @size, period, gain) }
  claim if result is some(gain) { -max_total <= gain <= max_total }

  spec (plan, earnings) = (@plan, @earnings)
  var gain = period * @step
  losses.clear()
  for done, term in @terms {
    invariant losses.size == done
    invariant every at in 0..done {
      losses[at] == lost_by(plan, earnings, period, @terms[at].entry)
    }

    // The terms so far lose the same in every period.
    invariant every at in 0..done { repeats(plan, earnings, @size, period, @terms[at].entry) }
    invariant gain == period * @step - lost_by_terms(plan, earnings, period, @terms[..done])
    invariant -(1 << 50) - done * max_charge <= gain <= (1 << 50) + done * max_charge

    var counted = 0
    for k, link in @links[term.links_from..term.links_to] {
      invariant counted == lost_by_entries(plan, earnings, period, term.counted[..k])
      invariant -k * max_charge <= counted <= k * max_charge

      prove link < done and @terms[link].entry == term.counted[k]
      counted += losses[link]
    }

    rise = period * term.income_step - counted
    proof term_repeats(self, done, period, rise)
    if rise * term.rate % rate_scale != 0 { return none }
    loss = rise * term.rate / rate_scale
    losses.push(loss)
    gain -= loss
  }

  proof totals_repeat(self, period, gain)
  proof totals_are_bounded(plan, earnings + period)
  gain
}

// Among the `size` incomes from `earnings` up, any two that are `period` apart differ by `gain`.
pub spec fn gains_steadily(plan: Plan, earnings: Int, size: Int, period: Int, gain: Int) -> Bool {
  opaque

  every n in 0..size - period {
    plan.total_at(earnings + n + period) == plan.total_at(earnings + n) + gain
  }
}

// An entry at the start of the latest stretch. If it's one of the terms, `term` is its position.
type Track { paid: Cents = 0, motion: Motion = Motion {}, term: Size? = none }

// The income that an entry counts. `terms` has the entries of the terms that are part of it.
type Counted { cents: Income, motion: Motion, terms: ProofOnly<List<Size>> }

// Finds one plan's stretches. It keeps each entry's latest piece, since the next stretch is
// usually on the same one. `overall` is the motion of take-home.
pub type Walker {
  pieces: List<Piece>,
  tracks: List<Track>,
  overall: Motion,
  pub readonly stretch: Stretch,
}

pub spec fn Walker.is_for(self, plan: Plan) -> Bool {
  identical(@stretch.plan, plan)
    and @pieces.size == plan.entries.size <= most_entries
    and every at, piece in @pieces { piece.is_part_of(plan.entries[at].rule) }
}

pub fn Walker.new(plan: Plan) -> Walker {
  claim result.is_for(plan)

  var tracks = List<Track>()
  tracks.reserve_exact(plan.entries.size)
  Walker {
    pieces: List.filled(plan.entries.size, Piece { from: 0, to: -1 }),
    tracks,
    overall: Motion {},
    stretch: Stretch { plan: proof_only(plan) },
  }
}

// Finds a stretch of at most `most` incomes that begins at `earnings`.
pub fn Walker.move_to(edit self, plan: Plan, earnings: Earnings, most: Size) {
  require most >= 1
  proved require @is_for(plan)
  claim @is_for(plan)
  claim @stretch.is_true() and @stretch.earnings == earnings and @stretch.size <= most
  claim @has_followed(plan.entries.size)

  @tracks.clear()
  @overall = Motion.even(100)
  @stretch.earnings = earnings
  @stretch.size = min(most, longest)
  @stretch.total = plan.own_income(earnings).units
  @stretch.step = 100
  @stretch.ramps.clear()
  @stretch.terms.clear()
  @stretch.links.clear()

  for at in 0..plan.entries.size {
    // The stretch is true of the entries so far, and stays so as later ones shorten it.
    invariant @is_for(plan) and @has_followed(at)

    @follow(plan, at)
  }

  // Each end of a step may be off by the wobble.
  @stretch.may_fall = @overall.slope < 2 * @overall.wobble
}

// How many of the stretch's incomes, from its first, surely have a take-home below `level`.
pub fn Walker.length_below(self, level: Total) -> Size {
  proved require @has_followed(@stretch.plan.entries.size)
  claim result <= @stretch.size
  claim every earnings in @stretch.earnings..@stretch.earnings + result {
    @stretch.plan.total_at(earnings) < level
  }

  @overall.length_below(level - @stretch.total, @stretch.size)
}

// Whether all of the stretch's incomes surely have a take-home of at least `level`.
pub fn Walker.stays_at_least(self, level: Total) -> Bool {
  proved require @has_followed(@stretch.plan.entries.size)
  claim if result {
    every earnings in @stretch.earnings..@stretch.earnings + @stretch.size {
      @stretch.plan.total_at(earnings) >= level
    }
  }

  @overall.stays_at_least(level - @stretch.total, @stretch.size)
}

// Adds the entry at `at` to the stretch, which that may shorten.
inline fn Walker.follow(edit self, plan: Plan, at: Size) {
  proved require @is_for(plan), @has_followed(at), at < plan.entries.size
  claim @is_for(plan) and @has_followed(at + 1)
  claim @stretch.earnings == old @stretch.earnings and @stretch.size <= old @stretch.size

  earnings = @stretch.earnings
  match settling(@pieces[at], plan, earnings, @stretch.size, at) {
    :run_out => {
      proof pays_the_same(plan, earnings, @stretch.size, at, @pieces[at])
      @add_fixed(proof_only(at), 0)
    }
    :settled => {
      proof pays_the_same(plan, earnings, @stretch.size, at, @pieces[at])
      @add_fixed(proof_only(at), Size(@pieces[at].left) / rate_scale)
    }
    :unsettled => @work_out(plan, at)
  }
}

// `:run_out` is only told apart for speed. It's the commonest way to settle, and adding it like any
// other payment makes a far search take up to 40% longer.
type Settling = run_out | settled | unsettled

// A program has settled if it stays on a flat piece for `size` incomes, whatever those that it
// counts pay. That's usually so once it has run out, or is down to its minimum.
inline fn settling(
  piece: Piece,
  plan: Plan,
  earnings: Earnings,
  size: Length,
  at: Size,
) -> Settling {
  proved require at < plan.entries.size

  own = plan.own_income(earnings).units
  if piece.rate > 0 or own < piece.from or not plan.entries[at].can_settle() { return :unsettled }
  if piece.left == 0 and piece.to == endless { return :run_out }
  if piece.to == endless { return :settled }

  most_income = own + 100 * (size - 1) + plan.most_benefits_counted(at)
  if most_income <= piece.to { :settled } else { :unsettled }
}

// Adds an entry that hasn't settled, and ends the stretch before that entry could leave its piece.
inline fn Walker.work_out(edit self, plan: Plan, at: Size) {
  proved require @is_for(plan), @has_followed(at), at < plan.entries.size
  claim @is_for(plan) and @has_followed(at + 1)
  claim @stretch.earnings == old @stretch.earnings and @stretch.size <= old @stretch.size

  earnings = @stretch.earnings
  links_from = @stretch.links.size
  income = @count_income(plan, at)
  proof paid_is_bounded(plan, earnings, at)
  if not @pieces[at].holds(income.cents) {
    @pieces[at] = piece_at(plan.entries[at].rule, income.cents)
  }

  piece = @pieces[at]
  @shorten(proof_only(at), income.motion.length_inside(piece, income.cents, @stretch.size))
  proof stays_on_piece(plan, earnings, @stretch.size, at, piece, income)
  left = piece.left_at(income.cents)
  if @stretch.size == 1 or piece.rate == 0 {
    @add_fixed(proof_only(at), left.floor_div(rate_scale))
    return
  }

  term = Term {
    entry: at,
    paid: left.floor_div(rate_scale),
    income_step: income.motion.step,
    rate: piece.rate,
    part: rate_scale - 1 - left.floor_mod(rate_scale),
    links_from,
    links_to: @stretch.links.size,
    counted: income.terms,
  }

  proof term_follows(plan, earnings, @stretch.size, piece, income, term)
  if term.links_to == links_from and term.income_step * term.rate % rate_scale == 0 {
    @add_ramp(term)
  } else {
    @add_term(term, income.motion)
  }
}

// Also pushes a link to each term that the entry counts.
inline fn Walker.count_income(edit self, plan: Plan, at: Size) -> Counted {
  proved require @is_for(plan), @has_followed(at), at < plan.entries.size
  claim @is_for(plan) and @has_followed(at)
  claim @stretch.earnings == old @stretch.earnings and @stretch.size == old @stretch.size
  claim result.describes(plan, @stretch.earnings, @stretch.size, at, plan.entries[at].counts.size)
  claim result.motion.is_within(most_entries + 1) and result.terms.size <= most_entries
  claim are_links(@stretch.links, old @stretch.links.size, @stretch.terms, result.terms)

  spec (earnings, size, links) = (@stretch.earnings, @stretch.size, @stretch.links)
  proof pigeonhole_in_range(plan.entries[at].counts, counted => counted, 0, at)
  var income = Counted {
    cents: plan.base_income(plan.entries[at], @stretch.earnings).units,
    motion: Motion.even(100),
    terms: proof_only([]),
  }

  for done, counted in plan.entries[at].counts {
    invariant income.motion.is_within(done + 1) and income.terms.size <= done

    track = @tracks[counted]
    if track.term is some(term) { @stretch.links.push(term) }
    more = Counted {
      cents: income.cents + track.paid,
      motion: income.motion.plus(track.motion),
      terms: proof_only(if track.term is none { income.terms } else { income.terms + [counted] }),
    }

    proof counts_one_more(plan, earnings, size, at, done, income, track, more)
    income = more
  }

  income
}

inline fn Walker.shorten(edit self, count: ProofOnly<Size>, size: Length) {
  proved require @has_followed(count), size <= @stretch.size
  claim @has_followed(count)

  @stretch.size = size
}

inline fn Walker.add_fixed(edit self, at: ProofOnly<Size>, paid: Cents) {
  spec plan = old @stretch.plan
  spec earnings = old @stretch.earnings
  spec size = old @stretch.size
  proved require @has_followed(at), at < plan.entries.size
  proved require paid == plan.paid_at(earnings, at), stays_fixed(plan, earnings, size, at)
  claim @has_followed(at + 1)

  proof subtotals_grow(plan, earnings, size, at)
  @tracks.push(Track { paid })
  @stretch.total += paid
}

inline fn Walker.add_ramp(edit self, take ramp: Term) {
  spec plan = old @stretch.plan
  spec earnings = old @stretch.earnings
  spec size = old @stretch.size
  proved require @has_followed(ramp.entry), ramp.follows(plan, earnings, size)
  proved require ramp.is_linked(@stretch.links, @stretch.terms, 0), ramp.counted.is_empty()
  proved require ramp.income_step * ramp.rate % rate_scale == 0
  claim @has_followed(ramp.entry + 1)

  motion = Motion.even(-(ramp.income_step * ramp.rate / rate_scale))
  proof subtotals_grow(plan, earnings, size, ramp.entry)
  proof moves_evenly(plan, earnings, size, ramp, motion.step)
  @tracks.push(Track { paid: ramp.paid, motion })
  @overall = @overall.plus(motion)
  @stretch.total += ramp.paid
  @stretch.step += motion.step
  @stretch.ramps.push(ramp)
}

inline fn Walker.add_term(edit self, take term: Term, income: Motion) {
  spec plan = old @stretch.plan
  spec earnings = old @stretch.earnings
  spec size = old @stretch.size
  proved require @has_followed(term.entry), term.follows(plan, earnings, size)
  proved require term.is_linked(@stretch.links, @stretch.terms, @stretch.terms.size)
  proved require income.is_gentle()
  proved require every n in 0..size { income.allows(term.rise_at(plan, earnings, n), n) }
  claim @has_followed(term.entry + 1)

  motion = income.withdrawn_at(term.rate)
  proof subtotals_grow(plan, earnings, size, term.entry)
  prove every n in 0..size { motion.allows(-lost_by(plan, earnings, n, term.entry), n) } by {
    prove term.holds_at(plan, earnings, n)
    lost = lost_by(plan, earnings, n, term.entry)
    allows_what_is_lost(income, term.rate, n, term.rise_at(plan, earnings, n), lost)
  }

  @tracks.push(Track { paid: term.paid, motion, term: @stretch.terms.size })
  @overall = @overall.plus(motion)
  @stretch.total += term.paid
  @stretch.terms.push(term)
}
