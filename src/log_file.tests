import ./plain_analysis { columns }

const header = "time,speed,heading,lean,wind_angle,wind_speed"

fn parse(text: [u8]) -> LogFile {
  var parser = Parser.new("monday")
  for line in text.split('\n') { parser.add_line(line) }
  parser.finish()
}

test "columns are found by name, and others are ignored" {
  log = parse("Lean, depth,wind_speed,time,heading,speed,wind_angle\n-12,deep,14, 1.5,-10,4.25,330")
  expect columns(log.track).times == [1500]
  expect log.track.reading_at(0)
    == Reading { speed: 4.25, heading: 350.0, lean: -12.0, wind_angle: -30.0, wind_speed: 14.0 }
  expect log.track.setup_at(0) == "monday"
}

test "a setup can be quoted, blank or changed" {
  log = parse("{header},setup\n0,4,0,0,30,9,\"seat, low\"\n1,4,0,0,30,9,\n2,4,0,0,30,9, sling ")
  expect List.filled_by(3, at => "{log.track.setup_at(at)}") == ["seat, low", "", "sling"]
}

test "a bad header stops the log" {
  expect parse("\n") fails :empty
  expect parse("time,speed") fails :missing_column(:heading)
  expect parse("{header},Speed") fails :repeated_column("speed")
  expect parse("\"time") fails :bad_header
}

test "a bad line is counted, and costs no other line" {
  (line, flaw) = each(
    ("1,4,0,0,30", Flaw.wrong_cell_count),
    ("1,4,0,0,30,9,9", Flaw.wrong_cell_count),
    ("1,\"4,0,0,30,9", Flaw.not_csv),
    ("1,,0,0,30,9", Flaw.bad_number(:speed)),
    ("1,4,nan,0,30,9", Flaw.bad_number(:heading)),
    ("1,4,0,90,30,9", Flaw.bad_number(:lean)),
    ("1e300,4,0,0,30,9", Flaw.bad_number(:time)),
    ("1,4,0,0,30,0", Flaw.dead_sensor),
    ("1,4,0,90,30,0", Flaw.bad_number(:lean)),
    ("0,4,0,0,30,0", Flaw.dead_sensor),
    ("0,4,0,0,30,9", Flaw.repeated_time),
  )
  log = parse("{header}\n0,4,0,0,30,9\n\n{line}\n{line}\n2,4,0,0,30,9")
  expect columns(log.track).times == [0, 2000]
  expect log.skipped == Map.of_pairs([(flaw, Skipped { first_line: 4, count: 2 })])
}

test "a long pause or a clock that jumps is a gap" {
  lines = ["0", "5", "10.001", "11", "100000000000", "12", "12.1"].map(t => "{t},4,0,0,30,9")
  track = parse("{header}\n{lines.join("\n")}").track
  expect track.spans(1).map(span => track.duration_ms(span)) == [5000, 0, 999, 0, 0, 100, 0]
}

test "a damaged line is either a sample or counted as skipped" (position: u8, byte: u8) {
  var line = copy "1.5,4.25,359,-12,30,9,seat".bytes
  line[position % line.size] = byte
  var parser = Parser.new("")
  parser.add_line("{header},setup")
  parser.add_line(line)
  log = parser.finish()
  expect log.track.size() + log.skipped.size == 1
}

test "splitting a line in place gives the CSV library's cells" (position: u8, byte: u8) {
  var line = copy "1.5, 4.25,,siège".bytes
  line[position % line.size] = byte
  var cells = List<Text>()
  for_each_cell(line, cell => cells.push(cell)) catch _ {
    expect csv_cells(line) is none
    return
  }

  expect csv_cells(line) == cells
}

test "a short decimal is read as the library reads it" (
  whole: i32,
  fraction: u32,
  size: u8,
  byte: u8?,
) {
  var cell = "{whole}.{fraction}".bytes.first_items(size % 20).list()
  if byte is some(stray) { cell.insert(cell.size / 2, stray) }
  if short_decimal(cell) is some(number) { expect cell.to_float()?.bits() == number.bits() }
}

expect short_decimal("-0.0")?.bits() == (-0.0).bits()
expect short_decimal("1780000000.123456") == 1_780_000_000.123456
expect short_decimal(each("", "-", ".", "-.", "1.2.3", "--1")) is none
