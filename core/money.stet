// The numbers that the package works in. All are exact.

pub type Money = Decimal(2)

// The most that any figure can be, in whole units of the currency. It's the largest power of ten at
// which a vector of 64-bit floats still finds every withdrawal to the cent.
pub const max_figure = 1_000_000_000
pub const max_cents = 100 * max_figure

pub type Amount = Money where 0 <= it <= 1_000_000_000

// The share of each extra unit of income that a program takes back, so 0.55 is 55%.
pub type Rate = Decimal(4) where it >= 0

// A rate's `units` count in these parts of a whole.
pub const rate_scale = 10_000

// An amount in ten-thousandths of a cent, which is what a rate of some cents comes to.
pub type Parts = Int where 0 <= it <= most_parts
pub const most_parts = max_cents * rate_scale
