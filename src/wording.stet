// How the report writes its numbers.

// Never gives "-0".
pub fn fixed(number: F64, places: Int) -> Text { number.round_to(places).to_fixed(places) }

pub fn percent(number: F64?) -> Text {
  if number is some(known) { "{fixed(known, 1)}%" } else { "-" }
}

pub fn compass(degrees: F64) -> Text {
  fixed(degrees.round().floor_mod(360.0), 0).pad_start(3, '0') + "°"
}

// In minutes and seconds.
pub fn duration(ms: Int) -> Text { "{ms / 60_000}:{(ms / 1000 % 60).zero_pad(2)}" }

// Whole days are dropped, so Unix time comes out as the time of day in UTC.
pub fn clock(ms: Int) -> Text {
  seconds = ms / 1000
  [seconds / 3600 % 24, seconds / 60 % 60, seconds % 60].map(part => part.zero_pad(2)).join(":")
}

expect fixed(-0.01, 1) == "0.0"
expect compass(359.6) == "000°"
expect duration(119_999) == "1:59"
expect clock(1_799_411_405_000) == "12:30:05"
