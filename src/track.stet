// One log's samples, kept as a column for each instrument so that vector loops can read them.
import ./units { signed_angle }
import ./window { Window }

// Samples that are further apart than this have a gap between them.
pub const max_step_ms = 5000

// The range is wide enough for Unix time.
pub const max_time_ms = 100_000_000_000_000
pub type TimeMs = Int where 0 <= it <= max_time_ms

// What the instruments showed at one moment, in knots and degrees.
pub data Reading {
  speed: F32,       // through the water
  heading: F32,     // clockwise from north
  lean: F32,        // positive to starboard
  wind_angle: F32,  // at the masthead, from -180 to 180, and positive from starboard
  wind_speed: F32,  // at the masthead
}

// The samples from `start` up to, but not including, `end`.
pub data Span { start: Size, end: Size } where start < end

pub type Track {
  pub readonly times: List<TimeMs> = [],
  // The milliseconds from each sample to the next, which is the weight that it has in any total.
  // It's 0 before a gap, and for the last sample.
  pub readonly steps: List<u16> = [],
  pub readonly speeds: List<F32> = [],
  pub readonly headings: List<F32> = [],
  pub readonly leans: List<F32> = [],
  pub readonly wind_angles: List<F32> = [],
  pub readonly wind_speeds: List<F32> = [],
  pub readonly setups: List<u32> = [],  // positions in `setup_names`
  // There's an entry for each change of setup, so a name can come more than once.
  pub readonly setup_names: List<Text> = [],
  courses: List<F64> = [],
  gaps: List<Size> = [],  // the samples that follow a gap
}

pub fn Track.new() -> Track { Track {} }

pub fn Track.size(self) -> Size { @times.size }

pub fn Track.push(edit self, time: TimeMs, reading: Reading, setup: Str) {
  if @times.last() is some(previous) and 0 < time - previous <= max_step_ms {
    @steps[@steps.size - 1] = u16(time - previous)
  } else {
    @gaps.push(@size())
  }

  if not (@setup_names.last() is some(current) and current == setup) { @setup_names.push(setup) }

  turn = signed_angle(F64(reading.heading) - F64(@headings.last() else 0.0))
  @courses.push(if @courses.last() is some(course) { course + turn } else { reading.heading })
  @times.push(time)
  @steps.push(0)
  @speeds.push(reading.speed)
  @headings.push(reading.heading)
  @leans.push(reading.lean)
  @wind_angles.push(reading.wind_angle)
  @wind_speeds.push(reading.wind_speed)
  @setups.push(u32(@setup_names.size - 1))
}

// Cuts the track into spans of `size` samples, and perhaps a shorter one.
pub fn Track.spans(self, size: Size) -> List<Span> {
  List.filled_by(@size().ceil_div(size), k => Span {
    start: k * size,
    end: min((k + 1) * size, @size()),
  })
}

pub fn Track.time_at(self, at: Size) -> TimeMs { @times[at] }

// A course is a heading with whole turns added, so that it never jumps. 359 and 1 become 359 and
// 361, whose mean isn't south.
pub fn Track.course_at(self, at: Size) -> F64 { @courses[at] }

// The name is empty where no setup was on trial.
pub fn Track.setup_at(self, at: Size) -> Str { @setup_names[@setups[at]] }

pub fn Track.reading_at(self, at: Size) -> Reading {
  Reading {
    speed: @speeds[at],
    heading: @headings[at],
    lean: @leans[at],
    wind_angle: @wind_angles[at],
    wind_speed: @wind_speeds[at],
  }
}

// The first sample counts as following a gap.
pub fn Track.follows_gap(self, at: Size) -> Bool { at == 0 or @steps[at - 1] == 0 }

// The samples from the gap before this one to the gap after it.
pub fn Track.recording_at(self, at: Size) -> Span {
  next = @gaps.partition_point(start => start <= at)
  Span { start: @gaps[next - 1], end: @gaps.get(next) else @size() }
}

// Copies a span's samples into a window's columns, starting at item `to`.
pub fn Track.unpack(self, span: Span, edit samples: Window, to: Size) {
  for at in span.start..span.end {
    item = to + at - span.start
    samples.times[item] = F64(@times[at])
    samples.speeds[item] = @speeds[at]
    samples.headings[item] = @headings[at]
    samples.leans[item] = @leans[at]
    samples.wind_angles[item] = @wind_angles[at]
    samples.wind_speeds[item] = @wind_speeds[at]
  }
}

pub type Instrument = speed | heading | lean | wind_angle | wind_speed

// Copies a span's times to the start of `out`.
pub fn Track.unpack_times(self, span: Span, edit out: [F64]) {
  for item, time in @times[span.start..span.end] { out[item] = F64(time) }
}

// Copies one instrument's readings to the start of `out`.
pub fn Track.unpack_readings(self, instrument: Instrument, span: Span, edit out: [F32]) {
  column = match instrument {
    :speed => @speeds[..]
    :heading => @headings[..]
    :lean => @leans[..]
    :wind_angle => @wind_angles[..]
    :wind_speed => @wind_speeds[..]
  }

  out[..span.end - span.start].copy_from(column[span.start..span.end])
}

// Whether a sample carries on from the one before it, with no gap and no change of setup.
pub fn Track.continues(self, at: Size) -> Bool {
  not @follows_gap(at) and @setups[at] == @setups[at - 1]
}

// The first sample after this one that doesn't continue, or the track's size.
pub fn Track.unbroken_end(self, start: Size) -> Size {
  min(@recording_at(start).end, @setups.partition_point(setup => setup <= @setups[start]))
}

// The first sample that's at or after `time` in a span that has no gap, or the span's end.
pub fn Track.first_from(self, span: Span, time: Int) -> Size {
  span.start + @times[span.start..span.end].partition_point(each => each < time)
}

pub fn Track.duration_ms(self, span: Span) -> Int {
  @steps[span.start..span.end].sum(step => Int(step))
}

pub fn Track.seconds(self, span: Span) -> F64 { F64(@duration_ms(span)) / 1000.0 }

// The samples in the first `ms` of a span that has no gap.
pub fn Track.opening(self, span: Span, ms: Size) -> Span {
  Span { start: span.start, end: @first_from(span, @time_at(span.start) + ms) }
}

// The samples in the last `ms` of a span that has no gap.
pub fn Track.closing(self, span: Span, ms: Size) -> Span {
  Span { start: @first_from(span, @time_at(span.end - 1) - ms + 1), end: span.end }
}
