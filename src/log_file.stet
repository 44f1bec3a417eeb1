// Reads a boat's log, which is CSV with a header and a sample on each line.
import csv
import unicode
import ./judge { min_boat_speed }
import ./recorder { Recorder }
import ./shapes
import ./track { Instrument, Reading, TimeMs, Track, max_time_ms }

// A number outside its range is an instrument's fault. Past 80° of lean, the vane is so nearly on
// its side that it can't feel wind across the boat.
pub table Column | low: F64 | high: F64 | instrument: Instrument? {
  time           | 0.0      | 1e11      | none
  speed          | 0.0      | 100.0     | :speed
  heading        | -180.0   | 360.0     | :heading
  lean           | -80.0    | 80.0      | :lean
  wind_angle     | -180.0   | 360.0     | :wind_angle
  wind_speed     | 0.0      | 100.0     | :wind_speed
}

// Why a whole log can't be used.
pub type LogError = empty | bad_header | missing_column(Column) | repeated_column(Text)

pub fn LogError.message(self) -> Text {
  match self {
    :empty => "the log is empty"
    :bad_header => "the header isn't valid CSV"
    :missing_column(column) => "the header has no column named {column.name}"
    :repeated_column(name) => "the header has two columns named {name}"
  }
}

// Why a line isn't a sample.
pub type Flaw = not_csv | wrong_cell_count | bad_number(Column) | dead_sensor | repeated_time

pub fn Flaw.message(self) -> Text {
  match self {
    :not_csv => "it isn't valid CSV in UTF-8"
    :wrong_cell_count => "its cells don't match the header's"
    :bad_number(column) => "{column.name} isn't a number from {column.low} to {column.high}"
    :dead_sensor => "wind_speed is 0 while the boat is moving"
    :repeated_time => "its time is the same as the last sample's"
  }
}

// A failed wind sensor logs 0, and the boat's own speed would then pass for a wind from astern.
pub inline fn has_dead_sensor(speed: F64, wind_speed: F64) -> Bool {
  (wind_speed == 0.0) & (speed >= min_boat_speed)
}

// The lines that had one kind of flaw.
pub data Skipped { first_line: Int, count: Int = 0 }

pub data LogFile { track: Track, skipped: Map<Flaw, Skipped> }

pub fn LogFile.warnings(self) -> List<Text> {
  @skipped.map((flaw, lines) => {
    others = if lines.count > 1 { " and {lines.count - 1} more like it" } else { "" }
    "Skipped line {lines.first_line}{others}: {flaw.message()}."
  })
}

// What the cells under one heading hold.
pub type Role = number(Column) | setup | ignored

pub type Parser {
  recorder: Recorder = Recorder.new(),
  skipped: Map<Flaw, Skipped> = Map(),
  roles: List<Role> = [],  // empty until the header has been read
  line_number: Int = 0,
  time_before: TimeMs? = none,
  setup: Text,  // of the line that's being read
}

// `default_setup` names the setup of a log that has no column for it.
pub fn Parser.new(default_setup: Str) -> Parser { Parser { setup: default_setup } }

pub fn Parser.has_header(self) -> Bool { not @roles.is_empty() }

// Adds the lines at the start of `text`, and returns their size. Unless this is the end of the log,
// the last few are left, to be passed again with more text after them.
pub fn Parser.add_lines(edit self, text: [u8], is_end: Bool) -> Size {
  var at: Size = 0, follows_sample = true
  loop {
    // Bad lines come in runs, so the one after a bad line is read plainly too.
    if follows_sample {
      (count, size) = @recorder.push_known_lines(text[at..])
      @line_number += count
      at += size
    }

    (line, rest) = text[at..].cut('\n')
    after = rest else break
    if not is_end and after.size < shapes.block_size { break }
    follows_sample = @add_line(line.strip_suffix("\r") else line)
    if follows_sample { @recorder.learn_line(text[at..], @roles) }
    at += line.size + 1
  }

  if not is_end { return at }
  if at < text.size { @add_line(text[at..]) }
  text.size
}

// The plain way to read a line, which is given without its ending. Returns whether it's a sample.
pub fn Parser.add_line(edit self, line: [u8]) -> ignorable Bool {
  @line_number += 1
  if line.trim().is_empty() { return false }
  if not @has_header() {
    @roles = read_header(line)
    return false
  }

  @add_sample(line) catch flaw {
    @skipped.get_or_insert(flaw, Skipped { first_line: @line_number }).count += 1
    return false
  }

  true
}

pub fn Parser.finish(take self) -> LogFile {
  if @roles.is_empty() { fail LogError.empty }
  LogFile { track: (take @recorder).finish(), skipped: take @skipped }
}

// Some of a log's lines, which were read apart from those before them.
pub data Part { log: LogFile, line_count: Int }

// A parser for later lines under the same header, which follow a sample at `time_before`.
pub fn Parser.for_part(self, time_before: TimeMs?) -> Parser {
  Parser { roles: @roles, setup: @setup, time_before }
}

pub fn Parser.finish_part(take self) -> Part { Part { line_count: @line_number, log: @finish() } }

// Adds the part that comes next.
pub fn Parser.append(edit self, take part: Part) {
  for flaw, lines in part.log.skipped {
    @skipped.get_or_insert(flaw, Skipped {
      first_line: @line_number + lines.first_line,
    }).count += lines.count
  }

  @line_number += part.line_count
  @recorder.append(take part.log.track)
}

fn read_header(line: [u8]) -> List<Role> {
  headings = csv_cells(line) else fail LogError.bad_header
  var roles = List<Role>()
  for heading in headings {
    name = heading.trim().lower_ascii()
    role = role_of(name)
    if role is not :ignored and roles.has(role) { fail LogError.repeated_column(name) }
    roles.push(role)
  }

  for column in Column.all {
    if not roles.has(:number(column)) { fail LogError.missing_column(column) }
  }

  roles
}

fn role_of(name: Str) -> Role {
  if Column.from_name(name) is some(column) { return :number(column) }
  if name == "setup" { :setup } else { :ignored }
}

fn Parser.add_sample(edit self, line: [u8]) {
  (time, reading) = read_sample(line, @roles, edit @setup)
  if (@recorder.last_time() else @time_before) == time { fail Flaw.repeated_time }
  @recorder.push(time, reading, @setup)
}

// Returns none for a line that has a flaw of its own.
pub fn Parser.time_of(self, line: [u8]) -> TimeMs? {
  var setup = ""
  read_sample(line, @roles, edit setup).0 catch _ { return none }
}

fn read_sample(line: [u8], roles: [Role], edit setup: Text) -> (TimeMs, Reading) {
  var numbers = [0.0; 6], cell_count = 0
  for_each_cell(line, cell => {
    match roles.get(cell_count) else fail Flaw.wrong_cell_count {
      :number(column) => numbers[Int(column)] = read_number(cell, column)
      :setup => if cell != setup { setup = unicode.trim(cell) }
      :ignored => {}
    }

    cell_count += 1
  })

  if cell_count != roles.size { fail Flaw.wrong_cell_count }

  [seconds, speed, heading, lean, wind_angle, wind_speed] = numbers
  if has_dead_sensor(speed, wind_speed) { fail Flaw.dead_sensor }

  time: TimeMs =
    (seconds * 1000.0).round().to_int(0, max_time_ms) else panic("the time's range was checked")
  reading = Reading {
    speed: F32(speed),
    heading: F32(if heading < 0.0 { heading + 360.0 } else { heading }),
    lean: F32(lean),
    wind_angle: F32(if wind_angle > 180.0 { wind_angle - 360.0 } else { wind_angle }),
    wind_speed: F32(wind_speed),
  }

  (time, reading)
}

fn read_number(cell: [u8], column: Column) -> F64 {
  if (short_decimal(cell) else cell.trim().to_float()) is some(number)
      and column.low <= number <= column.high {
    return number
  }

  fail Flaw.bad_number(column)
}

// Gives what `to_float` does for a number with few digits, and none for anything else. Both sides
// of the division are exact, so it's rounded only once.
inline fn short_decimal(cell: [u8]) -> F64? {
  if cell.size > 17 { return none }
  is_negative = cell.first() == '-'
  var digits = 0, count = 0, point: Int? = none
  for byte in cell[Int(is_negative)..] {
    if byte.is_digit() {
      (digits, count) = (digits * 10 + Int(byte - '0'), count + 1)
    } else if byte == '.' and point is none {
      point = count
    } else {
      return none
    }
  }

  if count == 0 or digits > 1 << 53 { return none }
  size = F64(digits) / powers_of_ten[count - (point else count)]
  if is_negative { -size } else { size }
}

const powers_of_ten = List.filled_by(17, power => F64(Int(10).pow(power)))
const needs_csv_rules = ascii_set("\"\r\n")

// Loggers seldom quote anything, so most lines can be split where they lie, with no copying.
fn for_each_cell(line: [u8], visit: fn(Str) fails Flaw) {
  if line.find_in(needs_csv_rules) is none and line.utf8() is some(text) {
    for cell in text.split(',') { visit(cell) }
    return
  }

  cells = csv_cells(line) else fail Flaw.not_csv
  for cell in cells { visit(cell) }
}

// Each line is read by itself, so that a stray quote can't swallow the lines after it.
fn csv_cells(line: [u8]) -> List<Text>? {
  var rows = csv.rows(try line.utf8(), ',') catch _ { return none }
  rows.pop()
}
