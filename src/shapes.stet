// Reads most of a log's lines with a few vector instructions each. A logger's lines have only a few
// shapes, where two lines have the same shape if they differ only in their digits. So once the
// plain parser has accepted a line, any other of its shape has its numbers in known places.
import masks
import ./log_file { Column, Role, has_dead_sensor }
import ./page { page_size }
import ./recorder { Pending }
import ./rows { lanes, row_count }
import ./track { Instrument, TimeMs, has_no_gap, max_step_ms }

// Lines are read in blocks, so this many bytes have to follow one.
pub const block_size = 64
type Bytes64 = [u8; block_size]

// A line's digits are moved into eight numbers of eight digits. The first five are its readings in
// ten-thousandths, in the order of Instrument, and the last two make its time in milliseconds.
const number_count = 8
const digits_per_number = 8
const time_high = 6
const time_low = 7
type Numbers = [u32; number_count]
const reading_scale = 10_000
const minus: u32 = 1 << 31  // This bit is a number's sign, so that -0 keeps it.
const nowhere = 255

// A cell's digits go from `start` up to `end` among all those digits, with its units just before
// `point`.
data Places { start: Int, point: Int, end: Int }

// The last decimal is the last digit of that number.
fn Places.ending_in(number: Int, whole_digits: Int, decimals: Int) -> Places {
  end = (number + 1) * digits_per_number
  Places { start: end - decimals - whole_digits, point: end - decimals, end }
}

fn places_of(column: Column) -> Places {
  match column.instrument {
    some(instrument) => Places.ending_in(Int(instrument), whole_digits: 4, decimals: 4)
    none => Places.ending_in(time_low, whole_digits: 11, decimals: 3)
  }
}

data Block {
  // Each byte of a line may be up to `slack` more than `lowest`.
  lowest: Bytes64 = [0; block_size],
  slack: Bytes64 = [255; block_size],
  sources: Bytes64 = [nowhere; block_size],  // where each digit of the numbers comes from
}

data Shape {
  first: Block = Block {},
  signs: Numbers = [0; number_count],
  more: List<Block> = [],
  size: Size,  // with the line feed
}

const slot_bits = 12
type Slots = [u8; 1 << slot_bits]
const max_shapes = 256
const max_shape_size = 1024  // Longer lines are left to the plain parser.

// Learning a shape takes about as long as parsing a line plainly. So that a log whose lines are all
// different isn't slowed, each shape has to be paid for by reading this many lines.
const learning_cost = 16
const max_credit = 64 * learning_cost

// The shapes that have been seen with the current setup.
pub type Shapes {
  known: List<Shape> = [],
  slots: Slots = [0; 1 << slot_bits],  // guesses at positions in `known`
  credit: Int = max_credit,
  batch: Batch = [0; max_batch * number_count],
}

pub fn Shapes.new() -> Shapes { Shapes {} }

pub fn Shapes.clear(edit self) { @known.clear() }

// The numbers of some lines that matched their shapes, but haven't been checked yet.
const max_batch = 64
type Batch = [u32; max_batch * number_count]
type BatchSize = Int where 0 <= it <= max_batch

// Reads lines from the start of `text`, and returns their size. It stops when the page is full, and
// at a line that has a new shape or a bad reading, or that doesn't follow on in time.
pub fn Shapes.read(edit self, text: [u8], last_time: TimeMs, edit pending: Pending) -> Size {
  proved require leads_up_to(pending, last_time)
  claim carries_on(pending, old pending)

  // The first batch is small, so that little is wasted in a log that has many bad lines.
  var at: Size = 0, previous = last_time, limit: BatchSize = 4
  loop {
    wanted = min(limit, page_size - pending.size)
    (matched, size) = match_lines(text[at..], wanted, @known, @slots, edit @batch)
    added = add_samples(@batch, matched, previous, edit pending)
    @credit = min(@credit + added, max_credit)
    if added < matched {
      for _ in 0..added { at += text[at..].find_or_end('\n') + 1 }
      return at
    }

    at += size
    if matched < limit { return at }
    (previous, limit) = (pending.times[pending.size - 1], max_batch - pending.size % lanes)
  }
}

// The samples have no gap among them, and the last of them, if any, was taken at `time`.
spec fn leads_up_to(pending: Pending, time: Int) -> Bool {
  has_no_gap(pending.held_times())
    and (pending.size == 0 or pending.times[pending.size - 1] == time)
}

// The earlier samples are still there, and those that were added brought no gap.
spec fn carries_on(pending: Pending, earlier: Pending) -> Bool {
  earlier.size <= pending.size
    and has_no_gap(pending.held_times())
    and every at in 0..earlier.size { pending.times[at] == earlier.times[at] }
}

// Reads up to `wanted` lines whose shapes are known. Returns how many there were, and their size.
simd fn match_lines(
  text: [u8],
  wanted: BatchSize,
  known: [Shape],
  slots: Slots,
  edit batch: Batch,
) -> (BatchSize, Size) {
  var count: BatchSize = 0, at: Size = 0
  while count < wanted and at <= text.size - block_size {
    // Most lines fit in a block, and get a loop with nothing nested in it.
    loop {
      text.prefetch(at + 8 * block_size)
      line = text[at..at + block_size]
      ends = line_feeds(line)
      if ends == 0 { break }
      shape = known.get(slots[slot_of(punctuation(line, ends))]) else return (count, at)
      var digits = [u8(0); block_size]
      if not shape.first.gather(line, edit digits) { return (count, at) }
      combine(digits, shape.signs, edit batch.chunk(count, number_count))
      (count, at) = (count + 1, at + masks.first_set_bit(ends) + 1)
      if count == wanted or at > text.size - block_size { return (count, at) }
    }

    shape = known.get(slots[slot_of(all_punctuation(text[at..]))]) else break
    var digits = [u8(0); block_size]
    if not shape.gather_all(text[at..], edit digits) { break }
    combine(digits, shape.signs, edit batch.chunk(count, number_count))
    (count, at) = (count + 1, at + shape.size)
  }

  (count, at)
}

// Adds a batch's lines up to the first that has a bad reading or is out of step, and returns their
// count.
simd fn add_samples(
  batch: Batch,
  count: BatchSize,
  last_time: TimeMs,
  edit pending: Pending,
) -> BatchSize {
  require pending.size + count <= page_size
  proved require leads_up_to(pending, last_time)
  claim carries_on(pending, old pending)
  claim result <= count and pending.size == old pending.size + result

  start = pending.size
  var previous: Int = last_time, added = count
  for row in 0..row_count(count) {
    invariant added == count
    invariant every at in 0..start { pending.times[at] == (old pending).times[at] }
    invariant start + row * lanes == 0 or pending.times[start + row * lanes - 1] == previous
    invariant every at in 1..start + row * lanes {
      0 < pending.times[at] - pending.times[at - 1] <= 5000
    }

    numbers = batch.chunk(row, lanes * number_count)
    to = start + row * lanes
    var highs = [u32(0); lanes], lows = [u32(0); lanes], times = [0; lanes], steps = [0; lanes]
    for k in 0..lanes { highs[k] = numbers[k * number_count + time_high] }
    for k in 0..lanes { lows[k] = numbers[k * number_count + time_low] }
    for k in 0..lanes { times[k] = Int(highs[k]) * 100_000_000 + Int(lows[k]) }
    for k in 0..lanes {
      steps[k] = times[k] - if k == 0 { previous } else { times[k - 1] }
    }

    for k in 0..lanes { pending.times[to + k] = times[k] }
    previous = times[lanes - 1]

    refused = masks.bitmask_x16(k => (steps[k] <= 0) | (steps[k] > max_step_ms))
      | add_readings(numbers, :speed, edit pending, to)
      | add_readings(numbers, :heading, edit pending, to)
      | add_readings(numbers, :lean, edit pending, to)
      | add_readings(numbers, :wind_angle, edit pending, to)
      | add_readings(numbers, :wind_speed, edit pending, to)
      | dead_sensors(pending, to)
    if refused != 0 {
      added = min(count, row * lanes + refused.trailing_zeros())
      break
    }
  }

  pending.size = start + added
  added
}

// Stores a row of one column's readings, and returns a mask of those that are out of range.
inline fn add_readings(numbers: [u32], column: Column, edit pending: Pending, to: Size) -> u16 {
  claim pending.times == old pending.times and pending.size == old pending.size

  place = Int(column.instrument else panic("the time isn't a reading"))
  var units = [F32(0); lanes], readings = [F32(0); lanes]
  for k in 0..lanes {
    number = numbers[k * number_count + place]
    size = F32(number & (minus - 1))
    units[k] = if number >= minus { -size } else { size }
  }

  // All this is exact until the division, which rounds as the plain parser does.
  scale = F32(reading_scale)
  for k in 0..lanes {
    turned = if (column is :heading) & (units[k] < 0.0) {
      units[k] + 360.0 * scale
    } else if (column is :wind_angle) & (units[k] > 180.0 * scale) {
      units[k] - 360.0 * scale
    } else {
      units[k]
    }

    readings[k] = turned / scale
  }

  for k in 0..lanes { pending.readings[place][to + k] = readings[k] }
  (low, high) = (F32(column.low) * scale, F32(column.high) * scale)
  masks.bitmask_x16(k => (units[k] < low) | (units[k] > high))
}

// Returns a mask of the readings in a stored row that came from a dead wind sensor.
inline fn dead_sensors(pending: Pending, to: Size) -> u16 {
  (speeds, winds) =
    (pending.readings[Int(Instrument.speed)], pending.readings[Int(Instrument.wind_speed)])
  masks.bitmask_x16(k => has_dead_sensor(speeds[to + k], winds[to + k]))
}

inline fn line_feeds(text: [u8]) -> u64 { masks.bitmask_x64(k => text[k] == '\n') }

// A hash of where a block's punctuation is, as far as the first of its line `ends`.
inline fn punctuation(text: [u8], ends: u64) -> u64 {
  in_line = ends ^ (ends -% 1)
  separators = masks.bitmask_x64(k => text[k] <= ',') & in_line
  with_points = masks.bitmask_x64(k => text[k] < '0') & in_line
  separators ^ with_points.rotate_left(29)
}

// The same for the whole of the first line.
inline fn all_punctuation(text: [u8]) -> u64 {
  var hash: u64 = 0
  for number in 0..text.size / block_size {
    block = text.chunk(number, block_size)
    ends = line_feeds(block)
    hash = hash.rotate_left(7) ^ punctuation(block, ends)
    if ends != 0 { break }
  }

  hash
}

inline fn slot_of(hash: u64) -> Size { Int((hash *% 0x9e37_79b9_7f4a_7c15) >> (64 - slot_bits)) }

// Adds this block's share of the digits. Returns false if the text has another shape.
inline fn Block.gather(self, text: [u8], edit digits: Bytes64) -> Bool {
  require text.size >= block_size

  var values = [u8(0); block_size]
  for k in 0..block_size { values[k] = text[k] -% @lowest[k] }
  for k in 0..block_size {
    digits[k] |= if @sources[k] < block_size { values[Int(@sources[k] % block_size)] } else { 0 }
  }

  masks.bitmask_x64(k => values[k] > @slack[k]) == 0
}

inline fn Shape.gather_all(self, line: [u8], edit digits: Bytes64) -> Bool {
  if not @first.gather(line, edit digits) { return false }
  for number, block in @more {
    start = (number + 1) * block_size
    if start > line.size - block_size or not block.gather(line[start..], edit digits) {
      return false
    }
  }

  true
}

inline fn combine(digits: Bytes64, signs: Numbers, edit numbers: [u32]) {
  var pairs = [i16(0); 32], fours = [i32(0); 16], eights: Numbers = [0; number_count]
  for k in 0..32 { pairs[k] = i16(digits[2 * k]) * 10 + i16(digits[2 * k + 1]) }
  for k in 0..16 { fours[k] = i32(pairs[2 * k]) * 100 + i32(pairs[2 * k + 1]) }
  for k in 0..number_count {
    eights[k] = u32(fours[2 * k]) * 10_000 + u32(fours[2 * k + 1])
  }

  for k in 0..number_count { numbers[k] = eights[k] | signs[k] }
}

// Learns the shape of the first line of `text`, which the plain parser has just taken as a sample.
pub simd fn Shapes.learn(edit self, text: [u8], roles: [Role]) {
  @credit += 1
  if @credit < learning_cost { return }
  @credit -= learning_cost

  size = text.find_or_end('\n') + 1
  if size > min(text.size - block_size, max_shape_size) { return }
  shape = shape_of(text[..size], roles) else return
  if @known.size == max_shapes { @known.clear() }
  @slots[slot_of(all_punctuation(text))] = u8(@known.size)
  @known.push(shape)
}

// Returns none for a line that needs the plain parser.
fn shape_of(line: [u8], roles: [Role]) -> Shape? {
  var shape = Shape { size: line.size, more: List.filled((line.size - 1) / block_size, Block {}) }
  for at, byte in line { shape.allow(at, byte, 0) }

  cells = line.strip_suffix("\r\n") else line[..line.size - 1]
  if cells.has('\r') { return none }
  var next: Size = 0
  for role in roles {
    is_quoted = cells.get(next) == '"'
    start = next + Int(is_quoted)
    end = start
      + (try cells.slice(start, cells.size)).find_or_end(if is_quoted { '"' } else { ',' })
    next = end + Int(is_quoted) + 1
    if cells[start..end].has('"') or (cells.get(next - 1) else ',') != ',' { return none }

    match role {
      :number(column) => if not shape.add_number(cells, start, end, column) { return none }
      :ignored => for at in start..end {
        if cells[at].is_digit() { shape.allow(at, '0', 9) }
      }
      :setup => {}  // Its digits can't vary, since that would be another setup.
    }
  }

  shape
}

fn Shape.block_at(self, at: Size) -> edit Block {
  if at < block_size { @first } else { @more[at / block_size - 1] }
}

fn Shape.allow(edit self, at: Size, lowest: u8, slack: u8) {
  edit block = @block_at(at)
  (block.lowest[at % block_size], block.slack[at % block_size]) = (lowest, slack)
}

// The number is line[start..end]. Returns false if it has an exponent, or too many digits.
fn Shape.add_number(edit self, line: [u8], start: Size, end: Size, column: Column) -> Bool {
  cell = line[start..end].trim_end()
  point = cell.find_or_end('.')
  places = places_of(column)
  for at, byte in cell {
    if byte.is_letter() { return false }
    if not byte.is_digit() { continue }
    place = places.point + at - point - Int(at > point)
    if places.start <= place < places.end {
      @allow(start + at, '0', 9)
      @block_at(start + at).sources[place] = u8((start + at) % block_size)
    } else if byte != '0' {
      return false
    }
  }

  // Any time of eleven digits is in range, unless it's negative.
  if not cell.has('-') { return true }
  instrument = column.instrument else return false
  @signs[Int(instrument)] = minus
  true
}
