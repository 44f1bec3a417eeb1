import random
import ./analysis { analyze }
import ./plain_analysis
import ./plain_wind
import ./simulator { Boat, mast_height }
import ./units { degrees_apart }

test "a leg's wind is the plain one, for any offset" (seed: u32) {
  var rng = random.new(seed)
  track = simulator.any_outing(seed).track()
  vane_offset = simulator.any_between(edit rng, -60.0, 60.0)
  (log, plain) =
    (plain_analysis.columns(track), plain_wind.solve(track, Rig { mast_height, vane_offset }))
  for leg in analyze(track, mast_height).stretches.filter(each => each.kind is :leg(_)) {
    var knot_ms = 0.0, ahead = 0.0, starboard = 0.0, start = leg.span.start
    while start < leg.span.end {
      var end = start + 1
      while end < leg.span.end and log.times[end] - log.times[start] < 10_000 { end += 1 }
      (spell, ms) = (Span { start, end }, F64(track.duration_ms(Span { start, end })))
      start = end
      if ms == 0.0 { continue }

      heading = log.mean_angle(spell, at => log.headings[at])
      [along, across] = [0.0, 90.0].map(
        side => ms * log.mean(spell, at => {
          F64(plain.speeds[at]) * (F64(plain.directions[at]) - heading - side).to_radians().cos()
        })
      ) else panic("there are two")
      (knot_ms, ahead, starboard) =
        (knot_ms + along.hypot(across), ahead + along, starboard + across)
    }

    (found, ms) = (LegWind(track, mast_height, leg.span), F64(track.duration_ms(leg.span)))
    expect found.speed(vane_offset).is_near(knot_ms / ms, 1e-4)
    expect degrees_apart(found.angle(vane_offset), starboard.atan2(ahead).to_degrees()) < 0.01
  }
}

test "weaving doesn't weaken a leg's wind, and nor does following its shifts" {
  (weave, shift) = each((15.0, 0.0), (0.0, 15.0))
  var rng = random.new(1), boat = Boat { step_ms: each(20, 200), lean: 0.0 }
  boat.sway(edit rng, 120, roll: 0.0, weave)
  for edit pose in boat.poses {
    pose.wind_from = shift * (F64(pose.time) / 20_000.0).sin()
    pose.heading += pose.wind_from
  }

  found = LegWind(boat.track(), mast_height, Span { start: 0, end: boat.poses.size })
  expect found.speed(0.0).is_near(10.0, 0.01) and found.angle(0.0).is_near(45.0, 0.05)
}

test "the masthead's angle is the one that the vane read" {
  var boat = Boat { angle: each(45.0, -100.0, 170.0), vane_offset: 7.0 }
  boat.hold(30)
  track = boat.track()
  found = LegWind(track, mast_height, Span { start: 0, end: 30 })
  expect found.masthead_angle().is_near(track.reading_at(0).wind_angle, 0.001)
}
