// The numbers that the package works in. All are exact.

pub type Money = Decimal(2)

// The most that any figure can be, in whole units of the currency. It's the largest power of ten at
// which a vector of 64-bit floats still finds every withdrawal to the cent.
pub const max_figure = 1_000_000_000
pub const max_cents = 100 * max_figure

pub type Amount = Money where 0 <= it <= 1_000_000_000

// The share of each extra unit of income that a program or a tax takes, so 0.55 is 55%.
pub type Rate = Decimal(4) where it >= 0

// A rate's `units` count in these parts of a whole.
pub const rate_scale = 10_000

// The most that the highest rates of a scheme's taxes can add up to, in a rate's units.
pub const max_tax_rate = 9000
pub type TaxRate = Int where 0 <= it <= max_tax_rate

// The most that the full amounts can add up to, in cents, if there's any tax. Taxes may make it
// take ten times that to recover a drop.
pub const max_taxed_benefits = 100 * 50_000_000

// No tax is worked out on more than this, in cents. It has room for the highest earnings that a
// search reaches, the other income and the benefits.
pub const max_taxed_income = 100 * 4_100_000_000
pub const max_charge = max_taxed_income / rate_scale * max_tax_rate

// A tax can charge more than an Amount holds. The bound is `max_charge`, in whole units.
pub type LargeAmount = Money where 0 <= it <= 3_690_000_000

// What a program or a tax adds to take-home. For a tax, that's minus its charge.
pub type Paid = Money where -3_690_000_000 <= it <= 1_000_000_000

// An amount in ten-thousandths of a cent, which is what a rate of some cents comes to.
pub type Parts = Int where 0 <= it <= most_parts
pub const most_parts = max_charge * rate_scale
