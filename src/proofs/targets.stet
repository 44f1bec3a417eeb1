// Why a lane of `speeds_along` that's inside its bands has what a lookup would give, despite
// rounding.
part of targets

spec fn band_top(strip: Band, axis: [F64]) -> F64 { axis.get(strip.end) else 1e9 }

spec fn is_band(strip: Band, axis: [F64]) -> Bool {
  strip.end <= axis.size
    and identical(strip.low, axis.get(strip.end - 1) else -1.0)
    and identical(strip.width, band_top(strip, axis) - strip.low)
}

spec fn Band.share(self, value: F64) -> F64 { (value - @low) / @width }

proof fn stays_between(low: F64, high: F64, value: F64) {
  require -1.0 <= low < high <= 1e9, is_inside((value - low) / (high - low))
  claim low < value < high

  prove 0.0 < high - low

  if high <= value {
    prove high - low <= value - low
    prove not ((value - low) / (high - low) < 1.0)
  }
}

proof fn is_located(axis: [F64], strip: Band, value: F64) {
  require is_axis(axis), is_band(strip, axis), is_inside(strip.share(value)), axis.size <= 1 << 48
  claim if 0 < strip.end < axis.size {
    identical(locate(axis, value), some((strip.end - 1, strip.share(value))))
  } else {
    locate(axis, value) is none
  }

  stays_between(strip.low, band_top(strip, axis), value)
}

proof fn zeros_mix_to_zero(share: F64) {
  require is_inside(share)
  claim identical(mix(0.0, 0.0, share), 0.0)
}

spec fn interpolated(corners: [F64; 4], across: F64, down: F64) -> F64 {
  mix(mix(corners[0], corners[1], across), mix(corners[2], corners[3], across), down)
}

proof fn lane_is_right(polar: Targets, column: Band, row: Band, wind_speed: F64, angle: F64) {
  require is_band(column, polar.wind_speeds), is_band(row, polar.angles)
  require is_inside(column.share(wind_speed)), is_inside(row.share(angle.abs()))
  claim polar.gives(
    wind_speed,
    angle,
    interpolated(
      polar.corners(row.end, column.end) else [0.0; 4],
      column.share(wind_speed),
      row.share(angle.abs()),
    ),
  )

  // A lookup finds the same cells and the same shares, or else the bands are beyond the table.
  is_located(polar.wind_speeds, column, wind_speed)
  is_located(polar.angles, row, angle.abs())  // the same, down the table

  // Where a corner is missing, all four count as 0.
  zeros_mix_to_zero(column.share(wind_speed))
  zeros_mix_to_zero(row.share(angle.abs()))  // the same, down the table
}
