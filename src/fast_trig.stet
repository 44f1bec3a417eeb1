// Trigonometry in degrees, with no calls, tables or branches, so that it fits in a vector's lane.
import math { pi }

const radians_per_degree = F32(pi / 180.0)
const degrees_per_radian = F32(180.0 / pi)

pub inline fn sin_cos(degrees: F32) -> (F32, F32) {
  // Taking off half turns is exact in degrees, and each one flips both signs.
  half_turns = (degrees * (1.0 / 180.0)).round_half_even()
  sign: F32 = if (half_turns * 0.5).floor() * 2.0 == half_turns { 1.0 } else { -1.0 }
  (sin, cos) = acute_sin_cos(degrees - 180.0 * half_turns)
  (sign * sin, sign * cos)
}

// The same, from -90 to 90 degrees.
pub inline fn acute_sin_cos(degrees: F32) -> (F32, F32) {
  (small_sin(degrees), small_sin(90.0 - degrees.abs()))
}

// Taylor's series, which is as good as an F32 from -90 to 90 degrees.
inline fn small_sin(degrees: F32) -> F32 {
  x = degrees * radians_per_degree
  square = x * x
  tail = -1.0 / 5040.0 + square * (1.0 / 362_880.0 - square * (1.0 / 39_916_800.0))
  x + x * square * (-1.0 / 6.0 + square * (1.0 / 120.0 + square * tail))
}

// The cosine to within 1e-14, from -180 to 180 degrees. Taylor's series is short for a quarter of
// the angle, which is then doubled twice.
pub inline fn precise_cos(degrees: F64) -> F64 {
  x = degrees * (pi / 720.0)
  square = x * x
  sin_tail = cubic(
    square,
    1.0 / 362_880.0,
    -1.0 / 39_916_800.0,
    1.0 / 6_227_020_800.0,
    -1.0 / 1_307_674_368_000.0,
  )
  cos_tail =
    cubic(square, 1.0 / 40_320.0, -1.0 / 3_628_800.0, 1.0 / 479_001_600.0, -1.0 / 87_178_291_200.0)
  sin = x * cubic(square, 1.0, -1.0 / 6.0, 1.0 / 120.0, sin_tail.mul_add(square, -1.0 / 5040.0))
  cos = cubic(square, 1.0, -1.0 / 2.0, 1.0 / 24.0, cos_tail.mul_add(square, -1.0 / 720.0))
  half_sin = 2.0 * sin * cos
  (-2.0 * half_sin).mul_add(half_sin, 1.0)
}

// a + bx + cx² + dx³
inline fn cubic(x: F64, a: F64, b: F64, c: F64, d: F64) -> F64 {
  d.mul_add(x, c).mul_add(x, b).mul_add(x, a)
}

// The angle of the point (x, y), from -180 to 180. It's 0 at the origin.
pub inline fn atan2(y: F32, x: F32) -> F32 {
  is_steep = y.abs() > x.abs()
  short = if is_steep { x.abs() } else { y.abs() }
  long = if is_steep { y.abs() } else { x.abs() }

  // Past 22.5 degrees, measure from the diagonal, to keep the series short.
  is_near_diagonal = short > 0.41421357 * long
  rise = if is_near_diagonal { short - long } else { short }
  run = if is_near_diagonal { short + long } else if long > 0.0 { long } else { 1.0 }
  in_octant = small_atan(rise / run) + if is_near_diagonal { 45.0 } else { 0.0 }

  in_quadrant = if is_steep { 90.0 - in_octant } else { in_octant }
  (if x < 0.0 { 180.0 - in_quadrant } else { in_quadrant }).copysign(y)
}

// Gregory's series, which is within 0.0001 degrees for angles of up to 22.5.
inline fn small_atan(slope: F32) -> F32 {
  square = slope * slope
  tail = -1.0 / 7.0 + square * (1.0 / 9.0 - square * (1.0 / 11.0))
  degrees_per_radian * slope * (1.0 + square * (-1.0 / 3.0 + square * (1.0 / 5.0 + square * tail)))
}

test "each function matches the library's, all the way round" {
  for quarters in -1500..=1500 {
    degrees = F64(quarters) / 4.0
    (sin, cos) = sin_cos(F32(degrees))
    expect (F64(sin) - degrees.to_radians().sin()).abs() < 3e-7
    expect (F64(cos) - degrees.to_radians().cos()).abs() < 3e-7
    expect (F64(atan2(sin, cos)) - F64(sin).atan2(cos).to_degrees()).abs() < 1e-4
  }
}

test "the precise cosine matches the library's" {
  for quarters in -720..=720 {
    degrees = F64(quarters) / 4.0
    expect precise_cos(degrees).is_near(degrees.to_radians().cos(), 1e-14)
  }
}

expect atan2(0.0, 0.0) == 0.0
