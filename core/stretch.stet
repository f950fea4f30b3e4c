// Cuts a range of earnings into stretches, in each of which every program stays on one piece of its
// rule. There most programs pay a fixed amount, or one that moves by whole cents, so they add up to
// a straight line. Only the rest have to be worked out again at each income. All money is in cents.
import ./money { rate_scale }
import ./piece { Piece, piece_at }
import ./plan { Earnings, Plan }

// A payment that changes by exactly `step` for each unit of earnings.
pub data Ramp { entry: Size, paid: Int, step: Int }

// A payment that has to be rounded. At `n` units into the stretch, the income that it counts has
// risen by `n * income_step`, less whatever the terms that it counts have lost. It has then lost
// `(rise * rate + part) / rate_scale` itself, rounded down.
pub data Term {
  entry: Size,
  paid: Int,
  income_step: Int,
  rate: Int,
  part: Int,
  // The range of the stretch's `links` that has the terms that it counts.
  links_from: Size,
  links_to: Size,
}

// Take-home at `n` units into the stretch is `total + n * step`, less what the terms have lost.
pub data Stretch {
  size: Size = 0,
  total: Int = 0,
  step: Int = 0,
  ramps: List<Ramp> = [],
  terms: List<Term> = [],
  // Positions in `terms`. A term only counts earlier ones.
  links: List<Size> = [],
  // If this is false, no step inside the stretch lowers take-home.
  may_fall: Bool = false,
}

// How much take-home gains in `period` units, if that's the same from every income of the stretch.
// It is if every term loses a whole number of cents in that time, so that its rounding repeats.
// `losses` is scratch space.
pub fn Stretch.gain_over(self, period: Size, edit losses: List<Int>) -> Int? {
  require period < @size

  var gain = period * @step
  losses.clear()
  for term in @terms {
    rise = period * term.income_step - @links[term.links_from..term.links_to].sum(at => losses[at])
    if rise * term.rate % rate_scale != 0 { return none }
    loss = rise * term.rate / rate_scale
    losses.push(loss)
    gain -= loss
  }

  gain
}

// How an amount moves with the earnings: by exactly `step` for each unit, and by about `drift`
// more. Over any number of units, rounding takes it less than `wobble` away from that.
type Motion { step: Int = 0, drift: F64 = 0.0, wobble: F64 = 0.0 }

inline fn Motion.add(edit self, other: Motion) {
  @step += other.step
  @drift += other.drift
  @wobble += other.wobble
}

inline fn Motion.slope(self) -> F64 { F64(@step) + @drift }

// A program at the start of the latest stretch. If it wobbles, `term` is its position in the terms.
type Track { piece: Piece, paid: Int = 0, motion: Motion = Motion {}, term: Size = 0 }

// Finds one plan's stretches, going up the range. `live` has the entries that may still pay.
pub type Walker { tracks: List<Track>, live: List<Size>, pub readonly stretch: Stretch }

pub fn Walker.new(plan: Plan) -> Walker {
  Walker {
    tracks: List.filled(plan.entries.size, Track { piece: Piece { from: 0, to: -1 } }),
    live: List.filled_by(plan.entries.size, at => Size(at)),
    stretch: Stretch {},
  }
}

// Finds a stretch of at most `most` incomes that begins at `earnings`. They can't be lower than in
// the last call.
pub fn Walker.move_to(edit self, plan: Plan, earnings: Earnings, most: Size) {
  require 1 <= most <= 3_000_000_000 - earnings

  own_income = plan.own_income(earnings).units
  var total = own_income, overall = Motion { step: 100 }, steps = F64(most - 1), kept: Size = 0
  @stretch.ramps.clear()
  @stretch.terms.clear()
  @stretch.links.clear()

  for position in 0..@live.size {
    at = @live[position]
    entry = plan.entries[at]
    var income = own_income, motion = Motion { step: 100 }
    for counted in entry.counts {
      income += @tracks[counted].paid
      motion.add(@tracks[counted].motion)
    }

    if not @tracks[at].piece.holds(income) { @tracks[at].piece = piece_at(entry.rule, income) }
    piece = @tracks[at].piece
    left = piece.left_at(income)
    paid = left / rate_scale
    @tracks[at].paid = paid
    @tracks[at].motion = Motion {}
    total += paid

    // Counted benefits only add to the household's own income, so this one can never pay again.
    if piece.has_run_out() and own_income >= piece.from { continue }
    @live[kept] = at
    kept += 1

    // With no steps, a payment's motion doesn't matter, and may be too steep to work out.
    steps = steps_inside(piece, income, motion, steps)
    if steps < 1.0 or piece.rate == 0 { continue }

    if motion.wobble == 0.0 and motion.step * piece.rate % rate_scale == 0 {
      step = -(motion.step * piece.rate / rate_scale)
      @stretch.ramps.push(Ramp { entry: at, paid, step })
      @tracks[at].motion.step = step
    } else {
      links_from = @stretch.links.size
      for counted in entry.counts {
        if @tracks[counted].motion.wobble > 0.0 { @stretch.links.push(@tracks[counted].term) }
      }

      @tracks[at].term = @stretch.terms.size
      @tracks[at].motion = rounded_motion(motion, piece.rate)
      @stretch.terms.push(Term {
        entry: at,
        paid,
        income_step: motion.step,
        rate: piece.rate,
        part: rate_scale - 1 - left % rate_scale,
        links_from,
        links_to: @stretch.links.size,
      })
    }

    overall.add(@tracks[at].motion)
  }

  @live.truncate(kept)
  @stretch.size = 1 + (steps.to_int() else panic("it's at most the size of the range"))
  @stretch.total = total
  @stretch.step = overall.step
  @stretch.may_fall = overall.slope() < overall.wobble
}

// How many units of earnings, up to `most`, surely leave an income on its piece. If the income
// doesn't wobble, all of the numbers here are whole, and the answer's whole part is exact.
inline fn steps_inside(piece: Piece, income: Int, motion: Motion, most: F64) -> F64 {
  above = F64(piece.to - income) - motion.wobble
  below = F64(income - piece.from) - motion.wobble
  (ahead, behind) = if motion.slope() >= 0.0 { (above, below) } else { (below, above) }
  speed = motion.slope().abs()
  if ahead < speed or behind + speed < 0.0 { return 0.0 }
  if ahead >= speed * most { most } else { ahead / speed }
}

// The motion of a payment that's withdrawn at `rate` from an income that moves like this. Rounding
// the payment adds under a cent of wobble. The second cent covers the floats' own errors, which are
// thousands of times smaller, since no payment moves by more than 10^11 cents in a stretch.
inline fn rounded_motion(income: Motion, rate: Int) -> Motion {
  share = F64(rate) * 0.0001
  Motion { drift: -share * income.slope(), wobble: share * income.wobble + 2.0 }
}
