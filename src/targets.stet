// The boat's target speeds, from a polar table: a column for each true wind speed, and a row for
// each true wind angle.
part proofs/targets

import csv
import masks
import ./rows { lanes }

pub type Targets {
  pub readonly wind_speeds: List<F64>,
  pub readonly angles: List<F64>,
  speeds: List<List<F64?>>,  // a row for each angle
}
  claim is_axis(@wind_speeds) and is_axis(@angles)
  claim @speeds.size == @angles.size and every row in @speeds { row.size == @wind_speeds.size }

spec fn is_axis(marks: [F64]) -> Bool {
  (every mark in marks { 0.0 <= mark <= 180.0 }) and every later in 0..marks.size {
    every earlier in 0..later { marks[earlier] < marks[later] }
  }
}

// The table reaches this wind, which may be on either side of the boat.
pub spec fn Targets.covers(self, wind_speed: F64, angle: F64) -> Bool {
  is_within(@wind_speeds, wind_speed) and is_within(@angles, angle.abs())
}

pub table Problem  | message: Str {
  not_csv          | "it isn't valid CSV"
  bad_wind_speeds  | "expected a label, and then two or more rising wind speeds from 0 to 100"
  bad_angle        | "expected an angle from 0 to 180 that's larger than the last"
  wrong_cell_count | "expected a cell for each wind speed"
  bad_speed        | "each target has to be blank, or a speed from 0 to 100"
  too_few_angles   | "the table ends before it has two angles"
}

pub data TargetsError { line: Int, problem: Problem }

pub fn parse(text: Str) -> Targets {
  var rows = csv.reader(text, csv.guess_separator(text))
  read_table(edit rows) catch e {
    fail match e {
      Problem(problem) => TargetsError { line: rows.line, problem }
      csv.ParseError(invalid) => TargetsError { line: invalid.line, problem: :not_csv }
    }
  }
}

fn read_table(edit rows: csv.Reader) -> Targets {
  if not rows.next() or rows.row.size < 3 { fail Problem.bad_wind_speeds }
  var wind_speeds = List<F64>(), angles = List<F64>(), speeds = List<List<F64?>>()
  for cell in rows.row[1..] {
    wind_speeds.push(next_on_axis(cell, wind_speeds, 100.0) else fail Problem.bad_wind_speeds)
  }

  while rows.next() {
    if rows.row.size != wind_speeds.size + 1 { fail Problem.wrong_cell_count }
    angles.push(next_on_axis(rows.row[0], angles, 180.0) else fail Problem.bad_angle)
    speeds.push(rows.row[1..].map(cell => read_target(cell)))
  }

  if angles.size < 2 { fail Problem.too_few_angles }
  Targets { wind_speeds, angles, speeds }
}

fn next_on_axis(cell: Str, axis: [F64], high: F64) -> F64? {
  number = try number_up_to(cell, high)
  if axis.last() is some(last) and number <= last { none } else { number }
}

// Polar tables often write 0 where they have no figure.
fn read_target(cell: Str) -> F64? {
  if cell.is_blank() { return none }
  speed = number_up_to(cell, 100.0) else fail Problem.bad_speed
  if speed.round_to(2) == 0.0 { none } else { speed }
}

fn number_up_to(cell: Str, high: F64) -> F64? {
  number = try cell.trim().to_float()
  if 0.0 <= number <= high { number } else { none }
}

// Interpolates between the cells around this wind, which may be on either side of the boat. Returns
// none if one of them is blank.
pub fn Targets.speed(self, wind_speed: F64, angle: F64) -> F64? {
  // No target is made up beyond the table.
  claim if result is not none { @covers(wind_speed, angle) }

  (column, across) = try locate(@wind_speeds, wind_speed)
  (row, down) = try locate(@angles, angle.abs())
  upper = blend(@speeds[row][column], @speeds[row][column + 1], across)
  lower = blend(@speeds[row + 1][column], @speeds[row + 1][column + 1], across)
  blend(upper, lower, down)
}

pub spec fn is_within(axis: [F64], value: F64) -> Bool {
  (any mark in axis { mark <= value }) and (any mark in axis { value <= mark })
}

// Returns the interval that holds `value`, and how far along it that is, from 0 to 1.
pub fn locate(axis: [F64], value: F64) -> (Int, F64)? {
  claim if result is some((at, _)) { is_within(axis, value) and 0 <= at < axis.size - 1 }
  claim every at in 0..axis.size - 1 {
    if is_axis(axis) and axis[at] < value < axis[at + 1] {
      identical(result, some((at, (value - axis[at]) / (axis[at + 1] - axis[at]))))
    }
  }

  for at in 0..axis.size - 1 {
    if axis[at] <= value <= axis[at + 1] {
      return (at, (value - axis[at]) / (axis[at + 1] - axis[at]))
    }
  }

  none
}

fn blend(from: F64?, to: F64?, share: F64) -> F64? {
  if share == 0.0 { return from }
  if share == 1.0 { return to }
  mix(try from, try to, share)
}

inline fn mix(from: F64, to: F64, share: F64) -> F64 { from * (1.0 - share) + to * share }

// This is the target that a lookup gives, or 0 if there's none.
pub spec fn Targets.gives(self, wind_speed: F64, angle: F64, target: F64) -> Bool {
  identical(target, @speed(wind_speed, angle) else 0.0)
}

// Gives what `speed` does for each wind, with 0 for none. A smooth wind stays among the same four
// cells for a long while, so after each lookup, a vector loop carries on until the wind leaves
// them.
pub simd fn Targets.speeds_along(self, wind_speeds: [F64], angles: [F64]) -> List<F64> {
  require wind_speeds.size == angles.size
  claim result.size == angles.size
  claim every at, target in result { @gives(wind_speeds[at], angles[at], target) }
  claim every at, target in result { target == 0.0 or @covers(wind_speeds[at], angles[at]) }

  var found = List.filled(angles.size, 0.0), at: Size = 0
  while at < angles.size {
    invariant found.size == angles.size and at <= angles.size
    invariant every done in 0..at { @gives(wind_speeds[done], angles[done], found[done]) }

    found[at] = @speed(wind_speeds[at], angles[at]) else 0.0
    (column, row) = (band(@wind_speeds, wind_speeds[at]), band(@angles, angles[at].abs()))
    corners = @corners(row.end, column.end) else [0.0; 4]
    [top_left, top_right, bottom_left, bottom_right] = corners
    at += 1

    while at + lanes <= angles.size {
      invariant every done in 0..at { @gives(wind_speeds[done], angles[done], found[done]) }

      var across = [0.0; lanes], down = [0.0; lanes]
      for k in 0..lanes {
        across[k] = (wind_speeds[at + k] - column.low) / column.width
      }

      for k in 0..lanes { down[k] = (angles[at + k].abs() - row.low) / row.width }
      for k in 0..lanes {
        upper = mix(top_left, top_right, across[k])
        found[at + k] = mix(upper, mix(bottom_left, bottom_right, across[k]), down[k])
      }

      inside = masks.bitmask_x16(k => is_inside(across[k]) & is_inside(down[k]))
      prove every k in 0..lanes {
        if is_inside(across[k]) and is_inside(down[k]) {
          @gives(wind_speeds[at + k], angles[at + k], found[at + k])
        }
      } by {
        lane_is_right(self, column, row, wind_speeds[at + k], angles[at + k])
      }

      if inside != u16.max_value() {
        at += (~inside).trailing_zeros()
        break
      }

      at += lanes
    }
  }

  found
}

// The part of an axis that's just below the mark at `end`. The first and last are beyond the table.
data Band { end: Size, low: F64, width: F64 }

fn band(axis: [F64], value: F64) -> Band {
  claim is_band(result, axis)

  end = axis.partition_point(mark => mark <= value)
  low = axis.get(end - 1) else -1.0
  Band { end, low, width: (axis.get(end) else 1e9) - low }
}

fn Targets.corners(self, row_end: Size, column_end: Size) -> [F64; 4]? {
  upper = try (try @speeds.get(row_end - 1)).slice(column_end - 1, column_end + 1)
  lower = try (try @speeds.get(row_end)).slice(column_end - 1, column_end + 1)
  [try upper[0], try upper[1], try lower[0], try lower[1]]
}

inline fn is_inside(share: F64) -> Bool { (0.0 < share) & (share < 1.0) }
