// One log's samples, kept in pages that vector loops can unpack.
part proofs/track

import ./page { Page }
import ./setup_name { setup_key }
import ./window { Window }

// Samples that are further apart than this have a gap between them.
pub const max_step_ms = 5000

// The range is wide enough for Unix time.
pub const max_time_ms = 100_000_000_000_000
pub type TimeMs = Int where 0 <= it <= max_time_ms

pub fn is_gap(last_time: TimeMs?, time: TimeMs) -> Bool {
  not (last_time is some(last) and 0 < time - last <= max_step_ms)
}

// The clock went back or stood still before this sample, or it moved on by over five seconds. The
// first sample counts as following a gap.
pub spec fn has_gap_before(times: [Int], at: Int) -> Bool {
  not (0 < at < times.size and times[at - 1] < times[at] <= times[at - 1] + 5000)
}

pub spec fn has_no_gap(times: [Int]) -> Bool {
  every at in 1..times.size { not has_gap_before(times, at) }
}

// A gap or a change of setup comes just before this sample.
pub spec fn has_break_before(times: [Int], setups: [Text], at: Int) -> Bool {
  has_gap_before(times, at) or (0 < at < setups.size and setups[at] != setups[at - 1])
}

// What the instruments showed at one moment, in knots and degrees.
pub data Reading {
  speed: F32,       // through the water
  heading: F32,     // clockwise from north
  lean: F32,        // positive to starboard
  wind_angle: F32,  // at the masthead, from -180 to 180, and positive from starboard
  wind_speed: F32,  // at the masthead
}

pub type Instrument = speed | heading | lean | wind_angle | wind_speed

// The samples from `start` up to, but not including, `end`.
pub data Span { start: Size, end: Size } where start < end

const index_spacing = 32

pub type Track {
  count: Size = 0,
  pages: List<Page> = [],
  page_starts: List<Size> = [],
  page_gaps: List<Size> = [],  // the position in `gaps` of the last one before each page
  index: List<u32> = [],       // the page of every `index_spacing`th sample
  page_turns: List<Int> = [],  // the whole turns in the course of each page's first sample
  gaps: List<Size> = [],       // the samples that follow a gap, as the first one does
  // The samples that follow a gap or a change of setup, and the setup from each of them on.
  pub readonly breaks: List<Size> = [],
  break_setups: List<Text> = [],
  // Each sample's time as it was given, and the key of its setup's name. Only claims read these.
  pub readonly times: ProofOnly<List<Int>> = proof_only([]),
  pub readonly setups: ProofOnly<List<Text>> = proof_only([]),
}
  claim @times.size == @count and @setups.size == @count

  // Every gap and every change of setup is marked, and nothing else is.
  claim are_rising(@gaps, @count) and are_rising(@breaks, @count)
  claim every at in 0..@count { @gaps.has(at) == has_gap_before(@times, at) }
  claim every at in 0..@count { @breaks.has(at) == has_break_before(@times, @setups, at) }

  // The packed forms say the same as `times` and `setups`.
  claim holds_setups(@breaks, @break_setups, @setups) and are_alike(@page_starts, @setups)
  claim holds_times(@pages, @page_starts, @times)
  claim is_index(@index, @page_starts, @count)
  claim are_last_gaps(@page_gaps, @page_starts, @gaps)

pub fn Track.new() -> Track {
  claim result.size() == 0

  Track {}
}

pub fn Track.size(self) -> Size { @count }

pub fn Track.last_time(self) -> TimeMs? {
  claim result == @times.last()

  @pages.last().map(last => last.time_at(last.size - 1))
}

pub fn Track.add(edit self, take next: Page, setup: Str) {
  claim @times == old @times + (old next).times
  claim @setups == old @setups + repeated(setup, (old next).size)

  follows_gap = is_gap(@last_time(), next.first_time)
  if follows_gap { @gaps.push(@count) }

  // A setup keeps the spelling that it began with, even across a gap.
  if @break_setups.last() is some(current) and is_same_setup(current, setup) {
    if follows_gap {
      @breaks.push(@count)
      @break_setups.push(current)
    }
  } else {
    @breaks.push(@count)
    @break_setups.push(setup)
  }

  turns = if @pages.last() is some(last) {
    joint = [last.value_at(:heading, last.size - 1), next.value_at(:heading, 0)]
    @page_turns[@pages.size - 1] + last.turns + page.turns_through(joint)
  } else {
    0
  }

  @page_turns.push(turns)
  @page_starts.push(@count)
  @page_gaps.push(@gaps.size - 1)
  @count += next.size
  @index.grow_to(@count.ceil_div(index_spacing), u32(@pages.size))
  @times = proof_only(@times + next.times)
  @setups = proof_only(@setups + repeated(setup, next.size))
  @pages.push(next)
}

fn is_same_setup(name: Str, other: Str) -> Bool {
  name == other or setup_key(name) == setup_key(other)
}

// Names that have one key are one setup, here as in the totals.
pub spec fn repeated(setup: Str, count: Int) -> [Text] {
  range_list(0, count).map(_ => setup_key(setup))
}

pub fn Track.append(edit self, take later: Track) {
  claim @times == old @times + (old later).times and @setups == old @setups + (old later).setups

  spec whole = later
  Track { pages, page_starts, breaks, break_setups, .. } = take later
  for number, next in take pages {
    invariant @times == old @times + whole.times[..end_of(page_starts, number - 1, whole.count)]
    invariant @setups == old @setups + whole.setups[..end_of(page_starts, number - 1, whole.count)]

    setup = break_setups[last_up_to(breaks, page_starts[number])]
    spec start = page_starts[number]
    prove whole.setups[start] == setup_key(setup)
    prove whole.setups[start..start + next.size] == repeated(setup, next.size)
    @add(next, setup)
  }
}

// Cuts the track into spans of `size` samples, and perhaps a shorter one.
pub fn Track.spans(self, size: Size) -> List<Span> {
  claim every k, span in result {
    span.start == k * size and span.end == min((k + 1) * size, @size())
  }

  List.filled_by(@size().ceil_div(size), k => Span {
    start: k * size,
    end: min((k + 1) * size, @size()),
  })
}

// Returns the number of a sample's page, and its place there.
inline fn Track.locate(self, at: Size) -> (Size, Size) {
  require at < @count
  claim result.0 < @pages.size and result.1 < @pages[result.0].size
  claim @page_starts[result.0] + result.1 == at

  near: Size = @index[at / index_spacing]
  later = @page_starts[near + 1..].first_items(index_spacing)
  is_later = later.first() is some(next) and next <= at
  number = near + if is_later { later.partition_point(start => start <= at) } else { 0 }
  (number, at - @page_starts[number])
}

pub fn Track.time_at(self, at: Size) -> TimeMs {
  claim at < @size() and result == @times[at]

  (number, place) = @locate(at)
  @pages[number].time_at(place)
}

// A course is a heading with whole turns added, so that it never jumps. 359 and 1 become 359 and
// 361, whose mean isn't south.
pub fn Track.course_at(self, at: Size) -> F64 {
  (number, place) = @locate(at)
  turns = @page_turns[number] + @pages[number].turns_to(place)
  F64(@pages[number].value_at(:heading, place)) + 360.0 * F64(turns)
}

// The name is empty where no setup was on trial.
pub fn Track.setup_at(self, at: Size) -> Str {
  claim if at < @size() { setup_key(result) == @setups[at] }

  @break_setups[last_up_to(@breaks, at)]
}

// The position of the last break that's at or before a sample.
inline fn last_up_to(breaks: [Size], at: Size) -> Int {
  breaks.partition_point(start => start <= at) - 1
}

pub fn Track.reading_at(self, at: Size) -> Reading {
  (number, place) = @locate(at)
  found = @pages[number]
  Reading {
    speed: found.value_at(:speed, place),
    heading: found.value_at(:heading, place),
    lean: found.value_at(:lean, place),
    wind_angle: found.value_at(:wind_angle, place),
    wind_speed: found.value_at(:wind_speed, place),
  }
}

// There counts as being a gap at each end of the track.
pub fn Track.follows_gap(self, at: Size) -> Bool {
  claim result == has_gap_before(@times, at)

  at == @count or @recording_at(at).start == at
}

// The samples from the gap before this one to the gap after it.
pub fn Track.recording_at(self, at: Size) -> Span {
  claim result.start <= at < result.end <= @size()
  claim every other in result.start..=result.end {
    has_gap_before(@times, other) == (other == result.start or other == result.end)
  }

  next = @page_gaps[@locate(at).0] + 1

  // No gap is inside a page, so the next one after the page's start is also after this sample.
  spec number = @locate(at).0
  prove if next < @gaps.size {
    @page_starts[number] < @gaps[next] and has_gap_before(@times, @gaps[next])
  }

  Span { start: @gaps[next - 1], end: @gaps.get(next) else @size() }
}

// Copies a span's samples into a window's columns, starting at item `to`. Like the next two, it
// may overwrite up to a row of items after them.
pub simd fn Track.unpack(self, span: Span, edit samples: Window, to: Size) {
  @each_page(span, (part, from, count, done) => {
    part.unpack_times(from, count, edit samples.times[to + done..])
    part.unpack_readings(:speed, from, count, edit samples.speeds[to + done..])
    part.unpack_readings(:heading, from, count, edit samples.headings[to + done..])
    part.unpack_readings(:lean, from, count, edit samples.leans[to + done..])
    part.unpack_readings(:wind_angle, from, count, edit samples.wind_angles[to + done..])
    part.unpack_readings(:wind_speed, from, count, edit samples.wind_speeds[to + done..])
  })
}

pub simd fn Track.unpack_times(self, span: Span, edit out: [F64]) {
  @each_page(span, (part, from, count, done) => part.unpack_times(from, count, edit out[done..]))
}

pub simd fn Track.unpack_readings(self, instrument: Instrument, span: Span, edit out: [F32]) {
  @each_page(span, (part, from, count, done) => {
    part.unpack_readings(instrument, from, count, edit out[done..])
  })
}

// What to prefetch while working on the window that starts at this sample.
pub fn Track.upcoming(self, at: Size) -> [u16] {
  (number, place) = @locate(min(at + 3 * page.page_size / 2, @count - 1))
  @pages[number].half_at(place)
}

// Passes on each page of a span, where the span starts in it, how many of its samples are in the
// span, and how many were in the pages before.
inline fn Track.each_page(self, span: Span, visit: fn(Page, Size, Size, Size)) {
  var (number, from) = @locate(span.start)
  var at = span.start
  while at < span.end {
    count = min(@pages[number].size - from, span.end - at)
    visit(@pages[number], from, count, at - span.start)
    (number, from, at) = (number + 1, 0, at + count)
  }
}

pub spec fn Track.breaks_at(self, at: Int) -> Bool { has_break_before(@times, @setups, at) }

// There's no gap or change of setup among the samples from `start` up to `end`.
pub spec fn Track.is_unbroken(self, start: Int, end: Int) -> Bool {
  every at in start + 1..end { not @breaks_at(at) }
}

// Whether a sample carries on from the one before it, with no gap and no change of setup.
pub fn Track.continues(self, at: Size) -> Bool { at > 0 and @unbroken_end(at - 1) > at }

// The last sample up to this one that doesn't continue.
pub fn Track.unbroken_start(self, end: Size) -> Size {
  @breaks[@breaks.partition_point(at => at <= end) - 1]
}

// The first sample after this one that doesn't continue, or the track's size.
pub fn Track.unbroken_end(self, start: Size) -> Size {
  claim result <= @size() and (start < result or start >= @size())
  claim @is_unbroken(start, result) and @breaks_at(result)

  @breaks.get(@breaks.partition_point(at => at <= start)) else @count
}

// The first sample that's at or after `time` in a span that has no gap, or the span's end.
pub fn Track.first_from(self, span: Span, time: Int) -> Size {
  (first, last) = (@locate(span.start).0, @locate(span.end - 1).0)
  number = first + @pages[first + 1..last + 1].partition_point(each => each.first_time < time)
  (@page_starts[number] + @pages[number].count_before(time)).clamp(span.start, span.end)
}

// Each sample stands for the time until the next, or for no time at all if a gap follows it.
pub spec fn Track.recorded_ms(self, start: Int, end: Int) -> Int {
  claim result >= 0

  range_list(start, end)
    .sum(at => if has_gap_before(@times, at + 1) { 0 } else { @times[at + 1] - @times[at] })
}

// The span has no gap inside it. It lasts until the next sample, unless that's beyond a gap.
pub fn Track.duration_ms(self, span: Span) -> Size {
  claim span.end <= @size()
  claim if @is_unbroken(span.start, span.end) { result == @recorded_ms(span.start, span.end) }

  spec last = if has_gap_before(@times, span.end) { span.end - 1 } else { span.end }
  proof steps_add_up(self, span.start, last)
  @time_at(if @follows_gap(span.end) { span.end - 1 } else { span.end }) - @time_at(span.start)
}

pub fn Track.seconds(self, span: Span) -> F64 { F64(@duration_ms(span)) / 1000.0 }

// The samples in the first `ms` of a span that has no gap.
pub fn Track.opening(self, span: Span, ms: Size) -> Span {
  Span { start: span.start, end: @first_from(span, @time_at(span.start) + ms) }
}

// The samples in the last `ms` of a span that has no gap.
pub fn Track.closing(self, span: Span, ms: Size) -> Span {
  Span { start: @first_from(span, @time_at(span.end - 1) - ms + 1), end: span.end }
}
