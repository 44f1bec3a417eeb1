import random
import ./simulator

fn best(table_text: Str, course: Course, wind_speed: F64) -> Best? {
  Bests(targets.parse(table_text)).at(course, wind_speed)
}

fn peaks_at(found: Best?, angle: F64, knots: F64) -> Bool {
  found is some(known) and known.angle.is_near(angle, 0.01) and known.knots.is_near(knots, 0.001)
}

test "the best may be on a row, between rows, or wider than 60 degrees" {
  polar = "twa,6,16\n30,2.6,3.6\n45,3.6,4.6\n90,4.2,5.2\n180,3.1,4.6"
  expect peaks_at(best(polar, :upwind, 6.0), 45.0, 2.546)
  expect peaks_at(best(polar, :upwind, 10.0), 44.10, 2.829)
  expect peaks_at(best(polar, :downwind, 10.0), 171.40, 3.743)
  expect peaks_at(best("twa,6,16\n60,1,1\n70,5,5", :upwind, 10.0), 70.0, 1.710)
  expect best(polar, :reaching, 10.0) is none
}

test "of tied angles, the smaller is the best" {
  polar = "twa,6,16\n0,2,2\n30,,\n60,4,4\n120,4,4\n150,,\n180,2,2"
  wind_speed = each(6.0, 7.3, 16.0)
  expect peaks_at(best(polar, :upwind, wind_speed), 0.0, 2.0)
  expect peaks_at(best(polar, :downwind, wind_speed), 120.0, 2.0)
}

test "a wind has a best just if it has a target within 60 degrees of the mark" {
  polar = "twa,6,10,14\n60,4,4,\n61,4,4,4\n119,4,4,4\n120,,4,4"
  winds = [5.9, 6.0, 9.9, 10.0, 10.1, 14.0, 14.1]
  expect winds.filter(wind => best(polar, :upwind, wind) is not none) == [6.0, 9.9, 10.0]
  expect winds.filter(wind => best(polar, :downwind, wind) is not none) == [10.0, 10.1, 14.0]
}

test "the best is what a search of every angle finds, in any table" (seed: u32) {
  var rng = random.new(seed)
  polar = simulator.any_polar(edit rng)
  bests = Bests(polar)
  for (course, way) in [(Course.upwind, 1.0), (Course.downwind, -1.0)] {
    wind_speed = if rng.chance(0.3) { 2.0 * F64(rng.below(11)) } else { 3.0 + 16.0 * rng.float() }
    var most = 0.0, is_scored = false
    for quarters in 0..=720 {
      angle = F64(quarters) / 4.0
      speed = polar.speed(wind_speed, angle) else continue
      most = max(most, way * speed * angle.to_radians().cos())
      if way * (90.0 - angle) >= 30.0 { is_scored = true }
    }

    found = bests.at(course, wind_speed)
    expect (found is not none) == is_scored
    Best { angle, knots } = found else continue

    // No angle beats it, and it isn't made up: its own angle's target makes it good.
    expect most <= knots + 1e-11
    expect polar.speed(wind_speed, angle) is some(speed)
      and knots.is_near(way * speed * angle.to_radians().cos(), 1e-9)
    for beside in [angle - 0.001, angle + 0.001] {
      speed = polar.speed(wind_speed, beside) else continue
      expect way * speed * beside.to_radians().cos() <= knots + 1e-11
    }
  }
}

test "only a few rows of a fine table are searched" {
  rows = List.filled_by(161, at => "{20 + at},{F64(at + 1).sqrt() / 2.0},{F64(at + 3).sqrt()}")
  bests = Bests(targets.parse("twa,6,16\n{rows.join("\n")}"))
  expect (bests.upwind + bests.downwind).all(arcs => 1 <= arcs.size <= 4)
}
