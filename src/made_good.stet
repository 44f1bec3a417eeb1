// Turns speeds through the water into speeds made good toward a mark that's dead upwind or dead
// downwind.
import ./bests { Bests }
import ./course { Course }
import ./excerpt { Excerpt }
import ./fast_trig
import ./track { Span, Track }
import ./units { knot, signed_angle }
import ./wind { Rig, Wind }
import ./window { Window }

pub data MadeGood {
  course: Course,
  speed: F64,          // the mean of the whole leg
  best_angle: F64?,    // the mean of the scored samples, or none if there are none
  lost_by_speed: F64,  // in meters. The rest of the leg's loss is by angle.
}

// The share of a boat's speed that it makes good at this wind angle. A reach has no mark.
inline fn share(course: Course, angle: F64) -> F64 {
  cos = fast_trig.precise_sin_cos(angle).1
  match course {
    :upwind => cos
    :reaching => 0.0
    :downwind => -cos
  }
}

// Replaces each of a leg's speeds with what it makes good, and each target with its wind's best.
// In both, a target of 0 means that there's none. The winds, angles and directions are averaged.
pub simd fn convert_leg(
  leg: Excerpt,
  course: Course,
  bests: Bests,
  winds: [F64],
  angles: [F64],
  directions: [F32],
  edit speeds: [F32],
  edit targets: [F64],
) -> MadeGood {
  require leg.steps.size == speeds.size == targets.size == winds.size == angles.size
  require directions.size == speeds.size

  var scored_ms = 0.0, angle_ms = 0.0, lost_knot_ms = 0.0
  for at, step in leg.steps {
    best = bests.at(course, winds[at])
    if best is some(known) {
      scored_ms += step
      angle_ms += known.angle * step
      if targets[at] > 0.0 {
        lost_knot_ms += (targets[at] - F64(speeds[at])) * share(course, angles[at]) * step
      }
    }

    targets[at] = best?.knots else 0.0
  }

  // Ground goes by the angle that was steered, since the averaged one hides quick weaving.
  headings = leg.readings(:heading)
  for at, edit speed in speeds {
    steered = signed_angle(F64(directions[at]) - F64(headings[at]))
    speed = F32(F64(speed) * share(course, steered))
  }

  MadeGood {
    course,
    speed: leg.mean(at => speeds[at]),
    best_angle: if scored_ms > 0.0 { angle_ms / scored_ms } else { none },
    lost_by_speed: lost_knot_ms * (knot / 1000.0),
  }
}

// What each sample makes good by its own true angle, since averaging hides a quick tack's cost.
pub simd fn unaveraged_speeds(track: Track, rig: Rig, course: Course, span: Span) -> List<F32> {
  claim before Wind.remove_motion(_, _, used, _) { identical(used, rig) }

  var speeds = List<F32>(), samples = Window {}, true_wind = Wind {}
  while span.start + speeds.size < span.end {
    samples.load(track, Span { start: span.start + speeds.size, end: span.end })
    true_wind.solve(samples, rig)
    for at in 0..samples.size {
      speeds.push(F32(F64(samples.speeds[at + 1]) * share(course, true_wind.angles[at])))
    }
  }

  speeds
}
