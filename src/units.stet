// The units of measurement.

// Whole centimeters down a hole, to at most 10 km.
pub type Depth = Int where 0 <= it <= 1_000_000
