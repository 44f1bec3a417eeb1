import ./setups { Season, Standings }
import ./setups_report
import ./simulator { Boat, flat_table, mast_height }
import ./targets

data Passage { turn: i8, seconds: u8, speed: u8, wind_speed: u8, clock_jump: i8? }

test "any outing gets a report that counts every sample" (passages: [Passage; 6], vane_offset: i8) {
  var boat = Boat { vane_offset: F64(vane_offset), noise: 1.0, step_ms: 4000, time: 1_000_000 }
  for passage in passages {
    boat.speed = F64((Int(passage.speed) + 4) % 20)
    boat.wind_speed = F64((Int(passage.wind_speed) + 10) % 40)
    boat.turn_to(F64(passage.turn) - boat.angle)
    boat.hold(Int(passage.seconds) + 30)
    if passage.clock_jump is some(seconds) { boat.time += Int(seconds) * 1000 + 1 }
  }

  log = boat.log()
  polar = targets.parse(flat_table)
  (speed, ground) = (Scoring.speed(polar), Scoring.of_ground(polar))
  reviewed = outing.review("log", log, mast_height, speed)
  in_ground = outing.review("log", log, mast_height, ground)
  var season = Season.new(), standings = Standings.new()
  season.add(reviewed)
  standings.add(in_ground)
  for report in [
    text(reviewed, speed) + setups_report.text(season),
    text(in_ground, ground) + setups_report.made_good_text(standings),
  ] {
    expect report.contains("Samples: {boat.poses.size} (")
    expect not report.contains("NaN") and not report.contains("Infinity")
  }
}
