import ./setups { Comparison }
import ./setups_report
import ./simulator { Boat, flat_table, mast_height }
import ./targets

data Passage { turn: i8, seconds: u8, speed: u8, wind_speed: u8, clock_jump: i8? }

test "any outing gets a report that counts every sample" (passages: [Passage; 6], vane_offset: i8) {
  var boat = Boat { vane_offset: F64(vane_offset), noise: 1.0, step_ms: 4000, time: 1_000_000 }
  for passage in passages {
    boat.speed = F64((Int(passage.speed) + 4) % 20)
    boat.wind_speed = F64((Int(passage.wind_speed) + 10) % 40)
    boat.turn_to(F64(passage.turn) - boat.angle)
    boat.hold(Int(passage.seconds) + 30)
    if passage.clock_jump is some(seconds) { boat.time += Int(seconds) * 1000 + 1 }
  }

  (log, polar) = (boat.log(), targets.parse(flat_table))
  for scoring in [Scoring.speed(polar), Scoring.of_ground(polar)] {
    reviewed = outing.review("log", log, mast_height, scoring)
    var comparison = Comparison(scoring)
    comparison.add(reviewed)
    report = text(reviewed, scoring) + setups_report.text(comparison)
    expect report.contains("Samples: {boat.poses.size} (")
    expect not report.contains("NaN") and not report.contains("Infinity")
  }
}
