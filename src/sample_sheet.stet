// Writes each sample's true wind as CSV, with the stretch that it belongs to.
import ./stretch { Stretch }
import ./track { Track }
import ./wind { Wind }

pub fn write<E>(track: Track, wind: Wind, stretches: [Stretch], add: fn([u8]) fails E) {
  add("time,true_speed,true_angle,true_direction,stretch,kind\n")
  for position, stretch in stretches {
    ending = ",{position + 1},{stretch.kind.label()}\n"
    for at in stretch.span.start..stretch.span.end {
      time = track.times[at]
      add("{time / 1000}.{(time % 1000).zero_pad(3)},{wind.speeds[at].to_fixed(2)},")
      add("{wind.angles[at].round_to(2).to_fixed(2)},{direction_text(wind.directions[at])}")
      add(ending)
    }
  }
}

// A direction just short of north would otherwise round to 360.
fn direction_text(degrees: F64) -> Text { degrees.round_to(2).floor_mod(360.0).to_fixed(2) }

expect direction_text(359.999) == "0.00"
