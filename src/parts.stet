// The parts that actually exist, with their measurements.

// Exact, so that a fit right at its limit is never decided by a rounding error.
pub type Millimeters = Decimal(3)
pub type Length = Millimeters where it >= 0

pub data Part { dimensions: Map<Text, Length> = Map() }
