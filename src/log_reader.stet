// Feeds a log's file to the parser, on several cores if it's large.
import cores
import io
import ./log_file { LogFile, Parser }

// A file of at least two `part_size`s is read in parts, side by side.
pub fn read(path: Path, default_setup: Str, part_size: Size?) -> LogFile {
  file = io.open(path)
  var input = file.reader(), parser = Parser.new(default_setup)
  while not parser.has_header() and input.read_line() is some(line) { parser.add_line(line) }

  start = input.position()
  if part_size is some(size) and input.size() is some(end) and end - start >= 2 * size {
    read_parts(file, Extent { start, end }, (end - start) / size, edit parser)
  } else {
    read_rest(input, edit parser)
  }

  parser.finish()
}

// Some whole lines of a file, in bytes.
data Extent { start: Size, end: Size }

fn read_parts(file: io.File, whole: Extent, count: Size, edit parser: Parser) {
  parts = cores.map(List.filled_by(count, number => number), number => {
    extent = Extent {
      start: cut(file, whole, number, count),
      end: cut(file, whole, number + 1, count),
    }

    var own = parser.for_part()
    read_rest(reader_of(file, extent), edit own)
    (extent, own.finish_part())
  })

  for part in take parts {
    (extent, lines) = take part
    if not parser.append(lines) { read_rest(reader_of(file, extent), edit parser) }
  }
}

// Where a part starts, which is after the first line feed in its share of the file.
fn cut(file: io.File, whole: Extent, number: Size, count: Size) -> Size {
  if number == 0 { return whole.start }
  if number == count { return whole.end }
  var input = reader_of(file, Extent {
    ..whole,
    start: whole.start + (whole.end - whole.start) / count * number,
  })

  _ = input.read_until('\n')
  input.position()
}

fn reader_of(file: io.File, extent: Extent) -> io.Reader {
  file.reader(extent.start, extent.end - extent.start)
}

fn read_rest(take input: io.Reader, edit parser: Parser) {
  loop {
    // Asking for twice what's left keeps a very long line from being searched again and again.
    wanted = 2 * input.buffered().size + 1
    is_end = input.fill(wanted) < wanted
    input.skip(parser.add_lines(input.buffered(), is_end))
    if is_end { return }
  }
}
