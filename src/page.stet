// A few hundred samples, packed. They have no gap or change of setup among them. Touching fresh
// memory costs more than unpacking does, so this saves time as well as space.
import masks
import ./rows { lanes, row_count }
import ./track { Instrument, TimeMs, has_no_gap }

pub const page_size = 512

// A page's readings before they're packed, in the order of Instrument. Each column has a spare row.
pub const column_room = page_size + lanes
pub type Columns = [[F32; column_room]; 5]

// Nearly all instruments give hundredths or coarser, which take two bytes. Each instrument has a
// column, and a spare row follows the last column of hundredths.
type Packing = hundredths(List<u16>) | exact(List<F32>)

pub type Page {
  pub readonly size: Size where it > 0,
  pub readonly first_time: TimeMs,
  step: Size,
  offsets: List<i32>,  // each sample's time after the first, or empty if they're all `step` apart
  readings: Packing,
  pub readonly turns: Int,                   // as `turns_to` gives for the last sample
  pub readonly times: ProofOnly<List<Int>>,  // as they were before packing
}
  claim @times.size == @size and has_no_gap(@times)
  claim @offsets.is_empty() or @offsets.size == @size
  claim @times[0] == @first_time
  claim every at, time in @times {
    time == @first_time + if @offsets.is_empty() { at * @step } else { @offsets[at] }
  }

pub simd fn Page.new(times: [Int], columns: Columns) -> Page {
  require 0 < times.size <= page_size
  proved require has_no_gap(times)
  claim result.times == times

  size = times.size
  step: Size = (times[size - 1] - times[0]) / max(size - 1, 1)
  var uneven = 0
  for at in 1..size { uneven += Int(times[at] - times[at - 1] != step) }

  Page {
    size,
    first_time: times[0],
    step,
    offsets: if uneven == 0 { [] } else { times.map(time => i32(time - times[0])) },
    turns: turns_through(columns[Int(Instrument.heading)][..size]),
    readings: in_hundredths(columns, size)
      else :exact(columns.flat_map(column => column[..size].list())),
    times: proof_only(times),
  }
}

// Returns none unless every reading would come back exactly.
inline fn in_hundredths(columns: Columns, size: Size) -> Packing? {
  var codes = List.filled(5 * size + lanes, u16(0))
  for place, column in columns {
    edit packed = codes[place * size..place * size + row_count(size) * lanes]
    for row in 0..row_count(size) {
      var values = [F32(0); lanes], wide: [Code; lanes] = [0; lanes]
      for k in 0..lanes { values[k] = column[row * lanes + k] }
      for k in 0..lanes { wide[k] = encode(values[k]) }
      for k in 0..lanes { packed[row * lanes + k] = u16(wide[k]) }
      misses = masks.bitmask_x16(k => decode(wide[k]) != values[k])
      if misses != 0 and row * lanes + misses.trailing_zeros() < size { return none }
    }
  }

  :hundredths(codes)
}

const zero_code = 18_000

// Loggers write -0.0, and its sign can decide between 180° and -180°.
const negative_zero_code = 65_535

type Code = i32 where 0 <= it <= 65_535

// The nearest code, which may not be exact.
inline fn encode(value: F32) -> Code {
  nearest = value.mul_add(100.0, F32(zero_code) + 0.5).to_int_clamped(0, negative_zero_code - 1)
  if value.bits() == 0x8000_0000 { negative_zero_code } else { i32(nearest) }
}

// A hundredth in two parts, so that the product rounds as a division would.
const hundredth = F32(0.01)
const hundredth_rest = F32(0.01 - F64(hundredth))

inline fn decode(code: Code) -> F32 {
  count = F32(code - zero_code)
  if code == negative_zero_code { -0.0 } else { count.mul_add(hundredth, count * hundredth_rest) }
}

pub fn Page.time_at(self, at: Size) -> TimeMs {
  claim if at < @size { result == @times[at] }

  @first_time + if @offsets.is_empty() { at * @step } else { @offsets[at] }
}

// How many of the samples are earlier than `time`.
pub fn Page.count_before(self, time: Int) -> Size {
  offset = time - @first_time
  if not @offsets.is_empty() { return @offsets.partition_point(each => each < offset) }
  if offset <= 0 { 0 } else { min(offset.ceil_div(max(@step, 1)), @size) }
}

pub fn Page.value_at(self, instrument: Instrument, at: Size) -> F32 {
  item = Int(instrument) * @size + at
  match @readings {
    :hundredths(codes) => decode(codes[item])
    :exact(values) => values[item]
  }
}

// The first or the second half of the packed readings, whichever half `at` is in.
pub fn Page.half_at(self, at: Size) -> [u16] {
  :hundredths(codes) = @readings else return []
  if 2 * at < @size { codes[..codes.size / 2] } else { codes[codes.size / 2..] }
}

// These two write `count` items, and may overwrite the rest of their last row.
pub inline fn Page.unpack_times(self, from: Size, count: Size, edit out: [F64]) {
  first = F64(@first_time)
  if not @offsets.is_empty() {
    edit times = out[..count]
    for at, offset in @offsets[from..from + count] { times[at] = first + F64(offset) }
    return
  }

  var times = [0.0; lanes]
  for k in 0..lanes { times[k] = first + (F64(from) + F64(k)) * F64(@step) }
  edit room = out[..row_count(count) * lanes]
  for row in 0..row_count(count) {
    for k in 0..lanes { room[row * lanes + k] = times[k] }
    for k in 0..lanes { times[k] += F64(@step) * F64(lanes) }
  }
}

pub inline fn Page.unpack_readings(
  self,
  instrument: Instrument,
  from: Size,
  count: Size,
  edit out: [F32],
) {
  start = Int(instrument) * @size + from
  end = start + row_count(count) * lanes
  match @readings {
    :hundredths(codes) => {
      column = codes[start..end]
      rows.fill(edit out, count, at => decode(column[at]))
    }
    :exact(values) => out[..count].copy_from(values[start..start + count])
  }
}

// How many more times the bow passed north to starboard than to port, by the sample `at`.
pub simd fn Page.turns_to(self, at: Size) -> Int {
  var headings = [F32(0); page_size]
  @unpack_readings(:heading, 0, at + 1, edit headings)
  turns_through(headings[..at + 1])
}

pub inline fn turns_through(headings: [F32]) -> Int {
  var turns = 0
  for at in 1..headings.size {
    change = F64(headings[at]) - F64(headings[at - 1])
    turns += Int(change < -180.0) - Int(change > 180.0)
  }

  turns
}

test "every reading in hundredths has an exact code" {
  for count in -18_000..=36_000 {
    value = F32(F64(count) / 100.0)
    expect decode(encode(value)).bits() == value.bits()
  }
}
