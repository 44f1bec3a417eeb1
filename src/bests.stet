// The most ground that the targets make good in each wind, upwind and downwind. The mark is dead
// upwind or dead downwind, and a `bearing` is the degrees between it and the bow.
import ./course { Course }
import ./targets { Targets }

const max_bearing = 60.0      // A wind that has no target this near the mark has no best.
const tie_knots = 1e-12       // keeps rounding from choosing among tied angles
const beaten_knots = 1e-9     // is far more than a tie
const settled_radians = 1e-4  // After a step this small, Newton's method is within 1e-8.

pub data Best { angle: F64, knots: F64 }

// For each course, the arcs in each of the table's winds and between each two, from light to
// strong.
pub type Bests { wind_speeds: List<F64>, upwind: List<List<Arc>>, downwind: List<List<Arc>> }

// A row of the table, with its targets in the lighter and the stronger of two winds.
data Row { bearing: F64, sin: F64, cos: F64, lighter: F64, stronger: F64 }

// The targets from one row to the next away from the mark. If that has none, both ends are one row.
data Arc { near: Row, far: Row }

data Peak { bearing: F64, knots: F64 }

pub fn Bests.new(polar: Targets) -> Bests {
  claim identical(result.wind_speeds, polar.wind_speeds)

  winds = polar.wind_speeds
  bands = List.filled_by(2 * winds.size - 1, at => (winds[at / 2], winds[(at + 1) / 2]))
  Bests {
    wind_speeds: winds,
    upwind: bands.map(band => arcs_in(polar, :upwind, band)),
    downwind: bands.map(band => arcs_in(polar, :downwind, band)),
  }
}

// Turns a wind angle into a bearing, or back again.
fn from_mark(course: Course, degrees: F64) -> F64 {
  if course is :downwind { 180.0 - degrees } else { degrees }
}

// The arcs that may hold the best between two winds, with the smallest wind angle first.
fn arcs_in(polar: Targets, course: Course, winds: (F64, F64)) -> List<Arc> {
  rows = polar.angles.map(angle => row_of(polar, winds, angle, from_mark(course, angle)))
  arcs = if course is :downwind { arcs_of(rows.reversed()).reversed() } else { arcs_of(rows) }

  // At any one angle, the target changes evenly from one wind to the other. So an arc that the
  // middle wind's best angle beats in both is beaten all the way, and needn't be searched.
  middle = highest(arcs, 0.5) else return []
  (angle, cos) = (from_mark(course, middle.bearing), middle.bearing.to_radians().cos())
  lighter = polar.speed(winds.0, angle) else return arcs
  stronger = polar.speed(winds.1, angle) else return arcs
  arcs.filter(arc => {
    arc.peak(0.0).knots > lighter * cos - beaten_knots
      or arc.peak(1.0).knots > stronger * cos - beaten_knots
  })
}

fn row_of(polar: Targets, winds: (F64, F64), angle: F64, bearing: F64) -> Row? {
  Row {
    bearing,
    sin: bearing.to_radians().sin(),
    cos: bearing.to_radians().cos(),
    lighter: try polar.speed(winds.0, angle),
    stronger: try polar.speed(winds.1, angle),
  }
}

// The rows lead away from the mark, with none for a row that has no target.
fn arcs_of(rows: [Row?]) -> List<Arc> {
  var arcs = List<Arc>()
  for at, row in rows {
    near = row else continue
    if near.bearing >= 90.0 { break }
    arcs.push(Arc { near, far: if rows.get(at + 1) is some(some(next)) { next } else { near } })
  }

  if arcs.any(arc => arc.near.bearing <= max_bearing) { arcs } else { [] }
}

// Of tied angles, this gives the smaller. A reach has no mark, and so no best.
pub fn Bests.at(self, course: Course, wind_speed: F64) -> Best? {
  // No best is made up for a wind beyond the table.
  claim if result is not none {
    targets.is_within(@wind_speeds, wind_speed) and course != :reaching
  }

  (column, across) = try targets.locate(@wind_speeds, wind_speed)
  band = 2 * column + Int(across > 0.0) + Int(across == 1.0)
  peak = try match course {
    :upwind => highest(@upwind[band], across)
    :reaching => none
    :downwind => highest(@downwind[band], across)
  }

  Best { angle: from_mark(course, peak.bearing), knots: peak.knots }
}

// These are the knots that a lookup gives, or 0 if there's no best.
pub spec fn Bests.gives(self, course: Course, wind_speed: F64, knots: F64) -> Bool {
  identical(knots, @at(course, wind_speed)?.knots else 0.0)
}

// `across` is how far the wind is from the lighter to the stronger. The first of a tie wins.
fn highest(arcs: [Arc], across: F64) -> Peak? {
  var found: Peak? = none
  for arc in arcs {
    peak = arc.peak(across)
    if peak.knots > (found?.knots else 0.0) + tie_knots { found = peak }
  }

  found
}

fn Row.speed(self, across: F64) -> F64 { @lighter + (@stronger - @lighter) * across }

// The speed changes evenly along an arc, so ground made good rises to one peak at most, and falls.
fn Arc.peak(self, across: F64) -> Peak {
  (near_speed, far_speed) = (@near.speed(across), @far.speed(across))
  width = (@far.bearing - @near.bearing).to_radians()
  gain = far_speed - near_speed
  if gain * @near.cos <= near_speed * @near.sin * width {
    return Peak { bearing: @near.bearing, knots: near_speed * @near.cos }
  }

  if gain * @far.cos >= far_speed * @far.sin * width {
    return Peak { bearing: @far.bearing, knots: far_speed * @far.cos }
  }

  // At the peak, the bearing's tangent is the slope over the speed. In this form, Newton's method
  // closes in from the near side without overshooting, however steep the slope is.
  (start, slope) = (@near.bearing.to_radians(), gain / width)
  var radians = start, speed = near_speed
  loop {
    tangent = slope / speed
    step = (tangent.atan() - radians) / (2.0 - 1.0 / (1.0 + tangent * tangent))
    radians += step
    speed += slope * step
    if not (step > settled_radians) {
      return Peak { bearing: radians.to_degrees(), knots: speed * radians.cos() }
    }
  }
}
