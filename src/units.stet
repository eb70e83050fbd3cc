// The quantities that a scan is made of. They're exact decimals, so comparing two never depends on
// rounding. The ranges are wide enough for any stripping scan, and keep the arithmetic in an Int.

pub type Millivolts = Decimal(3)
pub type Potential = Millivolts where -10_000 <= it <= 10_000

pub type Nanoamps = Decimal(3)
pub type Current = Nanoamps where -100_000_000 <= it <= 100_000_000

// Nanoamps times millivolts. It has the places of both, so an area is never rounded.
pub type Area = Decimal(6)
