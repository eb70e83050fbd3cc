// The quantities that a scan is made of. They're exact decimals, so comparing two never depends on
// rounding. The ranges are wide enough for any stripping scan, and keep the arithmetic in an Int.

pub type Millivolts = Decimal(3)
pub type Potential = Millivolts where -10_000 <= it <= 10_000

pub type Nanoamps = Decimal(3)

// The server's protocol allows 100 mA either way.
const max_current: Nanoamps = 100_000_000
pub type Current = Nanoamps where -max_current <= it <= max_current

// How far apart two currents can be, so no peak, dip or spike is larger than this.
pub const max_difference: Nanoamps = 2 * max_current
pub type Difference = Nanoamps where 0 <= it <= max_difference, "must be from 0 to 200000000"

// Nanoamps times millivolts. It has the places of both, so an area is never rounded.
pub type Area = Decimal(6)
