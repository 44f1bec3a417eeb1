// Feeds a log's file to the parser, on several cores if it's large.
import cores
import io
import ./log_file { LogFile, Parser }
import ./track { TimeMs }

const buffer_size = 64 * 1024
const max_cut_bytes = 16 * 1024  // how far to look for a place to cut

// A file of at least two `part_size`s is read in parts, side by side.
pub fn read(path: Path, default_setup: Str, part_size: Size?) -> LogFile {
  file = io.open(path)
  var input = file.reader(), parser = Parser.new(default_setup)
  while not parser.has_header() and input.read_line() is some(line) { parser.add_line(line) }

  if input.size() is some(end) {
    whole = Extent { start: input.position(), end }
    count = whole.size() / (part_size else Int.max_value())
    if count >= 2 {
      read_parts(file, whole, count, edit parser)
    } else {
      read_extent(file, whole, edit parser)
    }
  } else {
    read_stream(input, edit parser)
  }

  parser.finish()
}

// Some whole lines of a file, in bytes.
data Extent { start: Size, end: Size }

fn Extent.size(self) -> Size { @end - @start }

fn read_parts(file: io.File, whole: Extent, count: Size, edit parser: Parser) {
  share = whole.size() / count
  parts = cores.map(List.filled_by(count, number => number), number => {
    cut = try find_cut(file, whole, number * share, parser)
    var end = whole.end
    for later in number + 1..count {
      end = (find_cut(file, whole, later * share, parser) else continue).at
      break
    }

    var own = parser.for_part(cut.time_before)
    read_extent(file, Extent { start: cut.at, end }, edit own)
    some(own.finish_part())
  })

  for part in take parts { parser.append(part else continue) }
}

// Where a part starts. All that its lines depend on is the time of the sample before them.
data Cut { at: Size, time_before: TimeMs? }

// Cuts after the first good line past `offset`. Whether that's a sample or repeats one, it has the
// last sample's time. Returns none if there's no such line nearby.
fn find_cut(file: io.File, whole: Extent, offset: Size, parser: Parser) -> Cut? {
  if offset == 0 { return Cut { at: whole.start, time_before: none } }
  start = whole.start + offset
  end = min(start + max_cut_bytes, whole.end)
  var input = file.reader(start, end - start)
  _ = input.read_until('\n')
  while input.read_until('\n') is some(line) and input.position() < end {
    if parser.time_of(line.strip_suffix("\r") else line[..]) is some(time) {
      return Cut { at: input.position(), time_before: time }
    }
  }

  none
}

fn read_extent(file: io.File, extent: Extent, edit parser: Parser) {
  var buffer = List.filled(min(buffer_size, extent.size()), u8(0)), at = extent.start
  while at < extent.end {
    size = min(buffer.size, extent.end - at)
    if file.read_at(at, edit buffer[..size]) < size { fail file.error(:busy) }  // It has shrunk.
    used = parser.add_lines(buffer[..size], is_end: at + size == extent.end)
    if used == 0 { buffer.grow_by(buffer.size, 0) }
    at += used
  }
}

fn read_stream(take input: io.Reader, edit parser: Parser) {
  loop {
    // Asking for twice what's left keeps a very long line from being searched again and again.
    wanted = 2 * input.buffered().size + 1
    is_end = input.fill(wanted) < wanted
    input.skip(parser.add_lines(input.buffered(), is_end))
    if is_end { return }
  }
}
