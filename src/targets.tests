import random

const polar = "twa/tws,6,10,14\n40,3,4,0\n60,4,6,7\n180,2,,5\n"

test "targets are interpolated, alike on both tacks, whatever separates the cells" {
  targets = parse(polar.replace(",", each(",", ";", "\t")))
  expect targets.speed(6.0, 40.0) == 3.0
  expect targets.speed(7.0, 50.0) == 3.875
  expect targets.speed(7.0, -50.0) == 3.875
  expect targets.speed(14.0, 180.0) == 5.0
}

test "there's no target beyond the table, or beside a blank or a zero" {
  (wind_speed, angle) = each((5.9, 50.0), (14.1, 60.0), (8.0, -39.9), (12.0, 50.0), (8.0, 90.0))
  expect parse(polar).speed(wind_speed, angle) is none
}

test "a bad table is refused, with its line" {
  (text, line, problem) = each(
    ("", 1, Problem.bad_wind_speeds),
    ("twa,6\n40,3\n60,4", 1, Problem.bad_wind_speeds),
    ("twa,6,6\n40,3,4\n60,4,5", 1, Problem.bad_wind_speeds),
    ("twa,6,10\n40,3,4", 2, Problem.too_few_angles),
    ("twa,6,10\n40,3,4\n30,4,5", 3, Problem.bad_angle),
    ("twa,6,10\n40,3,4\n181,4,5", 3, Problem.bad_angle),
    ("twa,6,10\n40,3,4\n60,4", 3, Problem.wrong_cell_count),
    ("twa,6,10\n40,3,4\n60,4,-5", 3, Problem.bad_speed),
    ("twa,6,10\n40,3,4\n60,\"4,5", 3, Problem.not_csv),
  )
  _ = parse(text) catch e {
    expect e == TargetsError { line, problem }
    return
  }

  panic("the table was accepted")
}

test "a wind that steps just past the table's edge has no target, in any lane" {
  (wind_speed, angle) = each(
    (6.0.nextafter(0.0), 50.0),
    (10.0.nextafter(99.0), 50.0),
    (8.0, (-40.0).nextafter(0.0)),
    (8.0, 60.0.nextafter(99.0)),
    (8.0, 90.0),
    (1e12, 50.0),
  )
  targets = parse("twa,6,10\n40,3,4\n60,4,6")
  for odd in 0..40 {
    var wind_speeds = List.filled(40, 8.0), angles = List.filled(40, 50.0)
    (wind_speeds[odd], angles[odd]) = (wind_speed, angle)
    expect targets.speeds_along(wind_speeds, angles)
      == List.filled_by(40, at => if at == odd { 0.0 } else { 4.25 })
  }
}

test "a wandering wind gets the targets that it would get a sample at a time" (seed: u32) {
  var rng = random.new(seed), wind_speeds = List<F64>(), angles = List<F64>()
  var tenths = 50 + rng.below(100), angle = [-60, 40, 100, 178][rng.below(4)]
  for _ in 0..100 {
    (tenths, angle) = (tenths + rng.below(5) - 2, angle + rng.below(3) - 1)
    wind_speeds.push(F64(tenths) / 10.0)
    angles.push(F64(angle))
  }

  targets = parse(if rng.chance(0.5) { polar } else { polar.replace(",,", ",4,") })
  expect targets.speeds_along(wind_speeds, angles)
    == List.filled_by(100, at => targets.speed(wind_speeds[at], angles[at]) else 0.0)
}
