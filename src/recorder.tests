import random
import ./plain_analysis { unwrapped }
import ./track { Instrument, Span }

fn any_number(edit rng: random.Rng, low: Int, high: Int, scale: Int) -> F32 {
  if rng.chance(0.02) { return -0.0 }
  F32(F64(low * scale + rng.below((high - low) * scale + 1)) / F64(scale))
}

test "a track gives back exactly what was recorded" (seed: u32, size: u8) {
  var rng = random.new(seed), recorder = Recorder.new(), time = 1_000_000
  var times = List<Int>(), readings = List<Reading>(), setups = List<Text>(), setup = "a"
  (scale, odd_share) = ([1, 100, 1000][rng.below(3)], [0.0, 0.005, 0.3][rng.below(3)])
  for _ in 0..3 * Int(size) {
    time += if rng.chance(odd_share) { [1, 101, 5000, 5001, -200][rng.below(5)] } else { 100 }
    if rng.chance(odd_share / 4.0) { setup = "{rng.below(2)}" }
    reading = Reading {
      speed: any_number(edit rng, 0, 100, scale),
      heading: any_number(edit rng, 0, 360, min(scale, 100)),
      lean: any_number(edit rng, -80, 80, scale),
      wind_angle: any_number(edit rng, -180, 180, scale),
      wind_speed: any_number(edit rng, 0, 100, scale),
    }

    recorder.push(time, reading, setup)
    times.push(time)
    readings.push(reading)
    setups.push(setup)
  }

  packed = recorder.finish()
  log = plain_analysis.columns(packed)
  expect log.times == times and log.readings == readings and log.setups == setups
  for at, course in unwrapped(log.headings) {
    expect packed.duration_ms(Span { start: at, end: at + 1 }) == log.step_at(at)
    expect packed.continues(at) == log.continues(at)
    if at % 50 == 0 { expect packed.course_at(at) == course }
  }

  // The same goes for whole columns, and for searches by time.
  if times.is_empty() { return }
  start = rng.below(times.size)
  span = Span { start, end: packed.recording_at(start).end }
  var clock = [0.0; 800], leans = [F32(0); 800], ms = 0
  packed.unpack_times(span, edit clock)
  packed.unpack_readings(Instrument.lean, span, edit leans)
  for at in start..span.end {
    expect clock[at - start] == F64(times[at])
      and leans[at - start].bits() == readings[at].lean.bits()
    expect packed.first_from(span, times[at]) == at
      and packed.first_from(span, times[at] + 1) == at + 1
    ms += log.step_at(at)
  }

  expect packed.duration_ms(span) == ms
}
