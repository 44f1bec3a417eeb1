// Turns speeds through the water into speeds made good toward a mark that's dead upwind or dead
// downwind.
import ./bests { Bests }
import ./course { Course }
import ./excerpt { Excerpt }
import ./fast_trig
import ./leg_breeze { LegBreeze }
import ./track { Span, Track }
import ./units { knot, signed_angle }
import ./wind { Rig, Wind }
import ./window { Window }

// The share of a boat's speed that it makes good at this wind angle. A reach has no mark.
inline fn share(course: Course, angle: F64) -> F64 {
  cos = fast_trig.precise_cos(angle)
  match course {
    :upwind => cos
    :reaching => 0.0
    :downwind => -cos
  }
}

// What each of a leg's samples makes good. It goes by the angle that was steered, since the
// averaged one hides quick weaving.
pub simd fn speeds_along(
  leg: Excerpt,
  course: Course,
  breeze: LegBreeze,
  take speeds: List<F32>,
) -> List<F32> {
  require leg.steps.size == speeds.size == breeze.directions.size

  headings = leg.readings(:heading)
  var made = take speeds  // The loop keeps just the share of each that's made good.
  for at, edit knots in made {
    steered = signed_angle(F64(breeze.directions[at]) - F64(headings[at]))
    knots = F32(F64(knots) * share(course, steered))
  }

  made
}

pub data LegBests {
  knots: List<F64>,    // for each sample's wind, or 0 where that has no best
  mean_angle: F64?,    // over the samples that have a best, or none if none has
  lost_by_speed: F64,  // in meters, by sailing slower than the target for the angle
}

// The speeds and the targets are through the water, and a target of 0 means that there's none. The
// targets are taken, so that their memory is free for the scores.
pub simd fn bests_along(
  leg: Excerpt,
  course: Course,
  bests: Bests,
  breeze: LegBreeze,
  speeds: [F32],
  take targets: List<F64>,
) -> LegBests {
  require leg.steps.size == speeds.size == targets.size == breeze.speeds.size == breeze.angles.size

  var knots = List.filled(speeds.size, 0.0), scored_ms = 0.0, angle_ms = 0.0, lost_knot_ms = 0.0
  for at, step in leg.steps {
    best = bests.at(course, breeze.speeds[at])
    knots[at] = best?.knots else 0.0
    if best is some(known) {
      scored_ms += step
      angle_ms += known.angle * step
      if targets[at] > 0.0 {
        lost_knot_ms += (targets[at] - F64(speeds[at])) * share(course, breeze.angles[at]) * step
      }
    }
  }

  LegBests {
    knots,
    mean_angle: if scored_ms > 0.0 { angle_ms / scored_ms } else { none },
    lost_by_speed: lost_knot_ms * (knot / 1000.0),
  }
}

// What each sample makes good by its own true angle, since averaging hides a quick tack's cost.
pub simd fn unaveraged_speeds(track: Track, rig: Rig, course: Course, span: Span) -> List<F32> {
  claim before Wind.remove_motion(_, _, used, _) { identical(used, rig) }

  var speeds = List<F32>(), samples = Window {}, true_wind = Wind {}
  while span.start + speeds.size < span.end {
    samples.load(track, Span { start: span.start + speeds.size, end: span.end })
    true_wind.solve(samples, rig)
    for at in 0..samples.size {
      speeds.push(F32(F64(samples.speeds[at + 1]) * share(course, true_wind.angles[at])))
    }
  }

  speeds
}
