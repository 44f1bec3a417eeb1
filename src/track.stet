// One log's samples, kept in pages that vector loops can unpack.
import ./page { Page }
import ./window { Window }

// Samples that are further apart than this have a gap between them.
pub const max_step_ms = 5000

// The range is wide enough for Unix time.
pub const max_time_ms = 100_000_000_000_000
pub type TimeMs = Int where 0 <= it <= max_time_ms

pub fn is_gap(last_time: TimeMs?, time: TimeMs) -> Bool {
  not (last_time is some(last) and 0 < time - last <= max_step_ms)
}

// The clock went back or stood still before this sample, or it moved on by over five seconds. The
// first sample counts as following a gap.
pub spec fn has_gap_before(times: [Int], at: Int) -> Bool {
  not (0 < at < times.size and times[at - 1] < times[at] <= times[at - 1] + 5000)
}

pub spec fn has_no_gap(times: [Int]) -> Bool {
  every at in 1..times.size { not has_gap_before(times, at) }
}

// What the instruments showed at one moment, in knots and degrees.
pub data Reading {
  speed: F32,       // through the water
  heading: F32,     // clockwise from north
  lean: F32,        // positive to starboard
  wind_angle: F32,  // at the masthead, from -180 to 180, and positive from starboard
  wind_speed: F32,  // at the masthead
}

pub type Instrument = speed | heading | lean | wind_angle | wind_speed

// The samples from `start` up to, but not including, `end`.
pub data Span { start: Size, end: Size } where start < end

const index_spacing = 32

pub type Track {
  count: Size = 0,
  pages: List<Page> = [],
  page_starts: List<Size> = [],
  page_gaps: List<Size> = [],  // the position in `gaps` of the last one before each page
  index: List<u32> = [],       // the page of every `index_spacing`th sample
  page_turns: List<Int> = [],  // the whole turns in the course of each page's first sample
  gaps: List<Size> = [],       // the samples that follow a gap, as the first one does
  // The samples that follow a gap or a change of setup, and the setup from each of them on.
  pub readonly breaks: List<Size> = [],
  setups: List<Text> = [],
}
  // The breaks are samples, in order, and every gap is one of them.
  claim every at in @breaks { at < @count }
  claim every later in 0..@breaks.size {
    every earlier in 0..later { @breaks[earlier] < @breaks[later] }
  }
  claim every at in @gaps { @breaks.has(at) }

pub fn Track.new() -> Track { Track {} }

pub fn Track.size(self) -> Size { @count }

pub fn Track.last_time(self) -> TimeMs? { @pages.last().map(last => last.time_at(last.size - 1)) }

pub fn Track.add(edit self, take next: Page, setup: Str) {
  follows_gap = is_gap(@last_time(), next.first_time)
  if follows_gap { @gaps.push(@count) }
  if follows_gap or not (@setups.last() is some(current) and current == setup) {
    @breaks.push(@count)
    @setups.push(setup)
  }

  turns = if @pages.last() is some(last) {
    joint = [last.value_at(:heading, last.size - 1), next.value_at(:heading, 0)]
    @page_turns[@pages.size - 1] + last.turns + page.turns_through(joint)
  } else {
    0
  }

  @page_turns.push(turns)
  @page_starts.push(@count)
  @page_gaps.push(@gaps.size - 1)
  @count += next.size
  @index.grow_to(@count.ceil_div(index_spacing), u32(@pages.size))
  @pages.push(next)
}

pub fn Track.append(edit self, take later: Track) {
  for number, next in take later.pages.take() {
    @add(next, later.setup_at(later.page_starts[number]))
  }
}

// Cuts the track into spans of `size` samples, and perhaps a shorter one.
pub fn Track.spans(self, size: Size) -> List<Span> {
  List.filled_by(@size().ceil_div(size), k => Span {
    start: k * size,
    end: min((k + 1) * size, @size()),
  })
}

// Returns the number of a sample's page, and its place there.
inline fn Track.locate(self, at: Size) -> (Size, Size) {
  require at < @count

  near: Size = @index[at / index_spacing]
  later = @page_starts[near + 1..].first_items(index_spacing)
  is_later = later.first() is some(next) and next <= at
  number = near + if is_later { later.partition_point(start => start <= at) } else { 0 }
  (number, at - @page_starts[number])
}

pub fn Track.time_at(self, at: Size) -> TimeMs {
  (number, place) = @locate(at)
  @pages[number].time_at(place)
}

// A course is a heading with whole turns added, so that it never jumps. 359 and 1 become 359 and
// 361, whose mean isn't south.
pub fn Track.course_at(self, at: Size) -> F64 {
  (number, place) = @locate(at)
  turns = @page_turns[number] + @pages[number].turns_to(place)
  F64(@pages[number].value_at(:heading, place)) + 360.0 * F64(turns)
}

// The name is empty where no setup was on trial.
pub fn Track.setup_at(self, at: Size) -> Str {
  @setups[@breaks.partition_point(start => start <= at) - 1]
}

pub fn Track.reading_at(self, at: Size) -> Reading {
  (number, place) = @locate(at)
  found = @pages[number]
  Reading {
    speed: found.value_at(:speed, place),
    heading: found.value_at(:heading, place),
    lean: found.value_at(:lean, place),
    wind_angle: found.value_at(:wind_angle, place),
    wind_speed: found.value_at(:wind_speed, place),
  }
}

// There counts as being a gap at each end of the track.
pub fn Track.follows_gap(self, at: Size) -> Bool { at == @count or @recording_at(at).start == at }

// The samples from the gap before this one to the gap after it.
pub fn Track.recording_at(self, at: Size) -> Span {
  next = @page_gaps[@locate(at).0] + 1
  Span { start: @gaps[next - 1], end: @gaps.get(next) else @size() }
}

// Copies a span's samples into a window's columns, starting at item `to`. Like the next two, it
// may overwrite up to a row of items after them.
pub simd fn Track.unpack(self, span: Span, edit samples: Window, to: Size) {
  @each_page(span, (part, from, count, done) => {
    part.unpack_times(from, count, edit samples.times[to + done..])
    part.unpack_readings(:speed, from, count, edit samples.speeds[to + done..])
    part.unpack_readings(:heading, from, count, edit samples.headings[to + done..])
    part.unpack_readings(:lean, from, count, edit samples.leans[to + done..])
    part.unpack_readings(:wind_angle, from, count, edit samples.wind_angles[to + done..])
    part.unpack_readings(:wind_speed, from, count, edit samples.wind_speeds[to + done..])
  })
}

pub simd fn Track.unpack_times(self, span: Span, edit out: [F64]) {
  @each_page(span, (part, from, count, done) => part.unpack_times(from, count, edit out[done..]))
}

pub simd fn Track.unpack_readings(self, instrument: Instrument, span: Span, edit out: [F32]) {
  @each_page(span, (part, from, count, done) => {
    part.unpack_readings(instrument, from, count, edit out[done..])
  })
}

// What to prefetch while working on the window that starts at this sample.
pub fn Track.upcoming(self, at: Size) -> [u16] {
  (number, place) = @locate(min(at + 3 * page.page_size / 2, @count - 1))
  @pages[number].half_at(place)
}

// Passes on each page of a span, where the span starts in it, how many of its samples are in the
// span, and how many were in the pages before.
inline fn Track.each_page(self, span: Span, visit: fn(Page, Size, Size, Size)) {
  var (number, from) = @locate(span.start)
  var at = span.start
  while at < span.end {
    count = min(@pages[number].size - from, span.end - at)
    visit(@pages[number], from, count, at - span.start)
    (number, from, at) = (number + 1, 0, at + count)
  }
}

// Whether a sample carries on from the one before it, with no gap and no change of setup.
pub fn Track.continues(self, at: Size) -> Bool { at > 0 and @unbroken_end(at - 1) > at }

// The last sample up to this one that doesn't continue.
pub fn Track.unbroken_start(self, end: Size) -> Size {
  @breaks[@breaks.partition_point(at => at <= end) - 1]
}

// The first sample after this one that doesn't continue, or the track's size.
pub fn Track.unbroken_end(self, start: Size) -> Size {
  claim result <= @size()
  claim every at in @breaks { not (start < at < result) }

  @breaks.get(@breaks.partition_point(at => at <= start)) else @count
}

// The first sample that's at or after `time` in a span that has no gap, or the span's end.
pub fn Track.first_from(self, span: Span, time: Int) -> Size {
  (first, last) = (@locate(span.start).0, @locate(span.end - 1).0)
  number = first + @pages[first + 1..last + 1].partition_point(each => each.first_time < time)
  (@page_starts[number] + @pages[number].count_before(time)).clamp(span.start, span.end)
}

// The span has no gap inside it. It lasts until the next sample, unless that's beyond a gap.
pub fn Track.duration_ms(self, span: Span) -> Size {
  @time_at(if @follows_gap(span.end) { span.end - 1 } else { span.end }) - @time_at(span.start)
}

pub fn Track.seconds(self, span: Span) -> F64 { F64(@duration_ms(span)) / 1000.0 }

// The samples in the first `ms` of a span that has no gap.
pub fn Track.opening(self, span: Span, ms: Size) -> Span {
  Span { start: span.start, end: @first_from(span, @time_at(span.start) + ms) }
}

// The samples in the last `ms` of a span that has no gap.
pub fn Track.closing(self, span: Span, ms: Size) -> Span {
  Span { start: @first_from(span, @time_at(span.end - 1) - ms + 1), end: span.end }
}
