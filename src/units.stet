// Conversions, and arithmetic on angles.

// The meters a second in one knot.
pub const knot = 1852.0 / 3600.0

// The same angle, from -180 to 180 degrees.
pub fn signed_angle(degrees: F64) -> F64 { degrees - 360.0 * (degrees / 360.0).round_half_even() }

expect signed_angle(1.0 - 359.0) == 2.0
expect signed_angle(359.0 - 1.0) == -2.0

// How far apart two directions are, by the shorter way round.
pub fn degrees_apart(a: F64, b: F64) -> F64 { signed_angle(a - b).abs() }
