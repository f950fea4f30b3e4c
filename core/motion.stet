// How an amount moves with the earnings, and how long an income that moves so stays on its piece.
import ./money { rate_scale }
import ./piece { Income, Piece }
import ./plan { most_entries }

// The limits of a stretch, which keep its sums inside an Int and its floats exact. It has at most
// `longest` incomes, and no income moves by more than `max_rise_cents` in it, up or down.
pub const longest = 100_000
pub const max_rise_cents = 1_000_000_000

// It has only one income if a payment is withdrawn at over 1,000%, or from an income that moves
// over 100 times as fast as the earnings. Such a payment soon runs out.
pub const steepest = 10 * rate_scale
pub const fastest = 100 * 100

// A slope and a wobble count in millionths of a cent.
pub const fine = 1_000_000
const widest_wobble = 10_000_000 * fine

// No motion is the sum of more than this many. An income or a take-home has one for the earnings
// and at most one for each entry, so this has room to spare, and such a sum still fits in an Int.
const most_added = 2 * most_entries

// More than any take-home, in cents, and so more than the gap between any two.
pub const max_total = 1 << 40

pub type Length = Int where 1 <= it <= longest
pub type GentleRate = Int where 0 <= it <= steepest
pub type GentleStep = Int where -fastest <= it <= fastest
type Gap = Int where -max_total <= it <= max_total
type RampStep = Int where -10 * fastest <= it <= 10 * fastest

// An amount moves by about `slope` for each unit of earnings, and rounding never takes it more than
// `wobble` away from that. `step` is the part of the slope, in cents, that needs no rounding.
pub data Motion { step: Int = 0, slope: Int = 0, wobble: Int = 0 }

// Whether it allows a change of this many cents in `n` units.
pub spec fn Motion.allows(self, cents: Int, n: Int) -> Bool {
  -@wobble <= cents * fine - n * @slope <= @wobble
}

// Whether it's no larger than the motions of `count` payments can add up to.
pub spec fn Motion.is_within(self, count: Int) -> Bool {
  -count * 10 * fastest <= @step <= count * 10 * fastest
    and -count * 10 * fastest * fine <= @slope <= count * 10 * fastest * fine
    and 0 <= @wobble <= count * 11 * widest_wobble
}

pub inline fn Motion.even(step: RampStep) -> Motion { Motion { step, slope: step * fine } }

pub inline fn Motion.plus(self, other: Motion) -> Motion {
  proved require @is_within(most_added), other.is_within(1)

  Motion { step: @step + other.step, slope: @slope + other.slope, wobble: @wobble + other.wobble }
}

pub inline fn Motion.is_gentle(self) -> Bool {
  -fastest <= @step <= fastest
    and -fastest * fine <= @slope <= fastest * fine
    and 0 <= @wobble <= widest_wobble
}

// The motion of a payment that's withdrawn at `rate` from an income that moves like this. Rounding
// the payment adds a cent of wobble, and rounding its slope adds a millionth for each unit.
pub fn Motion.withdrawn_at(self, rate: GentleRate) -> Motion {
  require @is_gentle()
  claim result.step == 0 and result.is_within(1)

  Motion {
    slope: -(@slope * rate / rate_scale),
    wobble: @wobble * rate / rate_scale + 1 + fine + longest,
  }
}

pub proof fn allows_what_is_lost(income: Motion, rate: GentleRate, n: Int, rise: Int, lost: Int) {
  require income.is_gentle(), 0 <= n <= longest, income.allows(rise, n)
  require -rate_scale < lost * rate_scale - rise * rate < rate_scale
  claim income.withdrawn_at(rate).allows(-lost, n)

  error = rise * fine - n * income.slope
  prove -income.wobble * rate <= error * rate <= income.wobble * rate
}

// How many incomes in a row, up to `most`, surely leave this one on its piece. If it doesn't
// wobble, the answer is exact.
pub fn Motion.length_inside(self, piece: Piece, income: Income, most: Length) -> Length {
  require piece.holds(income)
  proved require @is_within(most_added)
  claim result <= most
  claim if result > 1 and piece.rate > 0 { piece.rate <= steepest and @is_gentle() }
  claim every n in 1..result { @has_room(piece, income, n) }

  if piece.rate > steepest or (piece.rate > 0 and not @is_gentle()) { return 1 }
  above = min(piece.to - income, max_rise_cents) * fine - @wobble
  below = min(income - piece.from, max_rise_cents) * fine - @wobble
  (ahead, behind) = if @slope >= 0 { (above, below) } else { (below, above) }
  speed = @slope.abs()
  if ahead < speed or behind + speed < 0 { return 1 }
  if speed == 0 { most } else { min(most, 1 + ahead / speed) }
}

// How many incomes in a row, up to `most`, surely leave the amount less than `gap` cents higher.
pub fn Motion.length_below(self, gap: Gap, most: Length) -> Size {
  proved require @is_within(most_added)
  claim result <= most
  claim every n in 0..result { n * @slope + @wobble < gap * fine }

  room = gap * fine - @wobble
  if room <= 0 { 0 } else if @slope <= 0 { most } else { min(most, room.ceil_div(@slope)) }
}

// Whether `size` incomes in a row surely leave the amount at least `gap` cents higher.
pub fn Motion.stays_at_least(self, gap: Gap, size: Length) -> Bool {
  proved require @is_within(most_added)
  claim if result {
    every n in 0..size { n * @slope - @wobble >= gap * fine }
  }

  min(0, i128(size - 1) * @slope) - @wobble >= gap * fine
}

// Every change that it allows in `n` units leaves the income on its piece, and isn't too far.
pub spec fn Motion.has_room(self, piece: Piece, income: Int, n: Int) -> Bool {
  n * @slope + @wobble <= min(piece.to - income, max_rise_cents) * fine
    and -n * @slope + @wobble <= min(income - piece.from, max_rise_cents) * fine
}
