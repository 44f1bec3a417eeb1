// Spells the numbers of the sample sheet in vector loops, a window at a time.
import ./rows { lanes }
import ./wind { Wind }
import ./window { Count, Window, window_size }

// A time's thousands of seconds are its era. They seldom change, so they're spelled separately.
pub const era_ms = 1_000_000

// How many of the samples are in this era or an earlier one.
pub fn era_end(samples: Window, era: Int) -> Count {
  samples.times[1..samples.size + 1].partition_point(time => time < F64((era + 1) * era_ms))
}

type CellSize = u8 where 1 <= it <= 8

// Each sample has eight bytes, which end with its cell. A cell includes its comma.
data Column {
  bytes: [u8; 8 * window_size] = [0; 8 * window_size],
  sizes: [CellSize; window_size] = [8; window_size],
}

pub type Cells {
  times: Column = Column {},  // without their eras
  speeds: Column = Column {},
  angles: Column = Column {},
  directions: Column = Column {},
}

pub fn Cells.new() -> Cells { Cells {} }

// Digits are worked out in 16 bits, so their rows are twice as long as others.
const wide = 2 * lanes
type Row = [u16; wide]
const too_large = 65_535  // stands for this many hundredths or more

// Returns false if a number doesn't fit in its cell, as the wind may not when a reading spikes.
pub simd fn Cells.spell(edit self, samples: Window, true_wind: Wind) -> Bool {
  @times.spell_times(samples)
  @speeds.spell_hundredths(true_wind.speeds, samples.size, is_compass: false)
    and @angles.spell_hundredths(true_wind.angles, samples.size, is_compass: false)
    and @directions.spell_hundredths(true_wind.directions, samples.size, is_compass: true)
}

inline fn Column.spell_times(edit self, samples: Window) {
  for row in 0..(samples.size + wide - 1) / wide {
    var seconds: Row = [0; wide], ms: Row = [0; wide], sizes: Row = [0; wide]
    for k in 0..wide {
      time = samples.times[row * wide + k + 1]

      // The half keeps the product's rounding from reaching a whole number.
      era = ((time + 0.5) * (1.0 / F64(era_ms))).floor()
      rest = u32((time - era * F64(era_ms)).to_int_clamped(0, era_ms - 1))
      (seconds[k], ms[k]) = (u16(rest / 1000), u16(rest % 1000))
    }

    var pairs = [[u16(0); wide]; 4]
    for k in 0..wide {
      (whole, part) = (digits(seconds[k]), digits(ms[k]))
      pairs[0][k] = pair(whole.0, whole.1)
      pairs[1][k] = pair(whole.2, '.')
      pairs[2][k] = pair(part.0, part.1)
      pairs[3][k] = pair(part.2, ',')
      sizes[k] = 5 + digit_count(seconds[k])
    }

    @store(row * wide, pairs, sizes)
  }

  // After an era, the seconds keep their leading zeros.
  @sizes[era_end(samples, 0)..].fill(8)
}

inline fn Column.spell_hundredths(
  edit self,
  numbers: [F32; window_size],
  size: Count,
  is_compass: Bool,
) -> Bool {
  var highest: Row = [0; wide]
  for row in 0..(size + wide - 1) / wide {
    var units: Row = [0; wide], signs: Row = [0; wide], sizes: Row = [0; wide]
    for k in 0..wide {
      // The product is exact, so this rounds as `to_fixed` does.
      number = numbers[row * wide + k]
      units[k] = u16((F64(number.abs()) * 100.0 + 0.5).to_int_clamped(0, too_large))
    }

    for k in 0..wide { signs[k] = u16(numbers[row * wide + k] < 0.0) }

    var pairs = [[u16(0); wide]; 4]
    for k in 0..wide {
      highest[k] = max(highest[k], units[k])
      shown = if is_compass & (units[k] == 36_000) { 0 } else { units[k] }
      count = digit_count(shown / 100)
      (whole, part) = (digits(shown / 100), digits(shown % 100))

      // There's always a minus before the first digit, and the size takes it in or leaves it out.
      pairs[0][k] = pair('-', if count < 3 { '-' } else { whole.0 })
      pairs[1][k] = pair(if count < 2 { '-' } else { whole.1 }, whole.2)
      pairs[2][k] = pair('.', part.1)
      pairs[3][k] = pair(part.2, ',')
      sizes[k] = 4 + count + min(signs[k], shown)
    }

    @store(row * wide, pairs, sizes)
  }

  highest.all(units => units < too_large)
}

inline fn digits(number: u16) -> (u16, u16, u16) {
  (hundreds, tens) = (number / 100, number / 10)
  (hundreds + '0', tens - hundreds * 10 + '0', number - tens * 10 + '0')
}

inline fn digit_count(number: u16) -> u16 {
  if number < 10 { 1 } else if number < 100 { 2 } else { 3 }
}

inline fn pair(first: u16, second: u16) -> u16 { first | (second << 8) }

inline fn Column.store(edit self, at: Size, pairs: [Row; 4], sizes: Row) {
  for k in 0..wide {
    for place in 0..4 { @bytes.store_le16(8 * (at + k) + 2 * place, pairs[place][k]) }
  }

  for k in 0..wide { @sizes[at + k] = u8(sizes[k]) }
}

const max_joint = 64
const max_line = 4 * 8 + max_joint

// Each part is stored at its largest size, and the next part overwrites the excess.
pub simd fn Cells.add_lines(
  self,
  from: Count,
  to: Count,
  era: Int,
  ending: Str,
  edit out: List<u8>,
) {
  opening = if era == 0 { "" } else { "{era}" }
  joint_size = ending.size + opening.size
  var joint = [u8(0); max_joint]  // the end of one line, and the start of the next
  joint[..ending.size].copy_from(ending.bytes)
  joint[ending.size..joint_size].copy_from(opening.bytes)

  out.extend(opening)
  var size = out.size
  out.grow_by((to - from) * (4 * 8 + joint_size) + max_line, 0)
  edit room = out[..]
  for at in from..to {
    // A load may have to wait for the stores before it, so all of them come first.
    cells = [@times.cell(at), @speeds.cell(at), @angles.cell(at), @directions.cell(at)]
    edit line = room[size..size + max_line]
    speed_at = put(cells[0], edit line, 0)
    angle_at = put(cells[1], edit line, speed_at)
    direction_at = put(cells[2], edit line, angle_at)
    joint_at = put(cells[3], edit line, direction_at)
    line[joint_at..joint_at + max_joint].copy_from(joint)
    size += joint_at + joint_size
  }

  out.truncate(size - opening.size)
}

// The first byte is the lowest in the word.
data Cell { word: u64, size: CellSize }

inline fn Column.cell(self, at: Size) -> Cell {
  size = @sizes[at]
  Cell { word: @bytes.load_le64(8 * at) >> (64 - 8 * Int(size)), size }
}

// Returns where the cell ends.
inline fn put(cell: Cell, edit line: [u8], at: Size) -> Size {
  line.store_le64(at, cell.word)
  at + cell.size
}
