// The units of measurement.

// Whole centimeters down a hole, to at most 10 km.
pub type Depth = Int where 0 <= it <= 1_000_000

// Percent P2O5. Its `units` are hundredths of a percent.
pub type Percent = Decimal(2)
pub type Grade = Percent where 0 <= it <= 100
