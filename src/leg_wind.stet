// A leg's mean true wind, for any offset that the vane might have. The boat's motion is removed
// from each sample first, since it doesn't cancel in a mean of the readings.
import ./fast_trig
import ./rows { lanes, row_count }
import ./smoothing { reach_ms }
import ./track { Span, Track }
import ./wind { MastHeight, Rig, Wind }
import ./window { Count, Window, window_size }

// Within a spell, the wind is added as a vector over the water, so that jitter and weaving cancel.
// Each spell is then seen from its own mean heading, so that the wind's slow shifts do too.
const spell_ms = 2 * reach_ms

data Vector { ahead: F64 = 0.0, starboard: F64 = 0.0 }

fn Vector.add(edit self, other: Vector, weight: F64 = 1.0) {
  @ahead += other.ahead * weight
  @starboard += other.starboard * weight
}

fn Vector.degrees(self) -> F64 { @starboard.atan2(@ahead).to_degrees() }

// `turn` is the cosine and the sine of a turn to starboard.
inline fn Vector.turned(self, turn: Vector) -> Vector {
  Vector {
    ahead: @ahead * turn.ahead - @starboard * turn.starboard,
    starboard: @ahead * turn.starboard + @starboard * turn.ahead,
  }
}

fn unit_vector(degrees: F64) -> Vector {
  Vector { ahead: degrees.to_radians().cos(), starboard: degrees.to_radians().sin() }
}

// The true wind is linear in the offset's sine and cosine, so its totals for these three offsets
// give its total for any other.
const trial_offsets: [F32; 3] = [0.0, 90.0, 180.0]
type Trials = [Vector; 3]  // in knots times milliseconds

fn blend(trials: Trials, offset: Vector) -> Vector {
  (cos, sin) = (offset.ahead, offset.starboard)
  var total = Vector {}
  for trial, weight in [(1.0 + cos - sin) / 2.0, sin, (1.0 - cos - sin) / 2.0] {
    total.add(trials[trial], weight)
  }

  total
}

pub type LegWind { spells: List<Trials>, whole: Trials, ms: F64 }

// The span has no gap, and lasts some time.
pub fn LegWind.new(track: Track, mast_height: MastHeight, span: Span) -> LegWind {
  var spells = List<Trials>(), whole = [Vector {}; 3], samples = Window {}, true_wind = Wind {}
  var start = span.start
  while start < span.end {
    spell = track.opening(Span { start, end: span.end }, spell_ms)
    totals = add_up(track, mast_height, spell, edit samples, edit true_wind)
    for trial, total in totals { whole[trial].add(total) }
    spells.push(totals)
    start = spell.end
  }

  LegWind { spells, whole, ms: F64(track.duration_ms(span)) }
}

// `samples` and `true_wind` are only room to work in.
simd fn add_up(
  track: Track,
  mast_height: MastHeight,
  spell: Span,
  edit samples: Window,
  edit true_wind: Wind,
) -> Trials {
  // These are over the water, as a boat that's heading north would see them.
  var totals = [Vector {}; 3], course = Vector {}
  var norths = [F32(0); window_size], easts = [F32(0); window_size]
  for start in spell.start..spell.end by window_size {
    samples.load(track, Span { start, end: spell.end })

    // Each heading is a vector as long as its sample's time.
    for at in 0..row_count(samples.size) * lanes {
      ms = F32(samples.times[at + 2] - samples.times[at + 1])
      (sin, cos) = fast_trig.sin_cos(samples.headings[at + 1])
      (norths[at], easts[at]) = (ms * cos, ms * sin)
    }

    course.add(sum(samples.size, at => (norths[at], easts[at])))
    for trial, vane_offset in trial_offsets {
      true_wind.remove_motion(samples, Rig { mast_height, vane_offset }, [])
      totals[trial].add(sum(samples.size, at => {
        (ahead, starboard) = (true_wind.from_ahead[at], true_wind.from_starboard[at])
        (ahead * norths[at] - starboard * easts[at], ahead * easts[at] + starboard * norths[at])
      }))
    }
  }

  to_bow = unit_vector(-course.degrees())
  for edit total in totals { total = total.turned(to_bow) }
  totals
}

// A last row's spare lanes may hold anything, so they're left out.
inline fn sum(size: Count, parts_at: fn(Size) -> (F32, F32)) -> Vector {
  var aheads = [F32(0); lanes], starboards = [F32(0); lanes]
  for row in 0..row_count(size) {
    for k in 0..lanes {
      (ahead, starboard) = parts_at(row * lanes + k)
      is_sample = row * lanes + k < size
      aheads[k] += if is_sample { ahead } else { 0.0 }
      starboards[k] += if is_sample { starboard } else { 0.0 }
    }
  }

  Vector { ahead: aheads.sum(), starboard: starboards.sum() }
}

pub fn LegWind.speed(self, vane_offset: F64) -> F64 {
  offset = unit_vector(vane_offset)
  @spells.sum(spell => {
    total = blend(spell, offset)
    total.ahead.hypot(total.starboard)
  }) / @ms
}

// Off the bow, from -180 to 180, and positive from starboard.
pub fn LegWind.angle(self, vane_offset: F64) -> F64 {
  blend(@whole, unit_vector(vane_offset)).degrees()
}

// The angle that the vane itself read. The boat's motion adds the same to every trial, and the rest
// of the wind from ahead goes by the cosine of that angle less the trial's offset.
pub fn LegWind.masthead_angle(self) -> F64 {
  motion = (@whole[0].ahead + @whole[2].ahead) / 2.0
  Vector { ahead: @whole[0].ahead - motion, starboard: @whole[1].ahead - motion }.degrees()
}
