// Scores the usual kind of household file a piece at a time, so that it's never all in memory.
import ./plan { Plan }
import ./rows { Rows }
import ./sample_file { Column }
import ./score { Score }
import ./shapes { Shapes }
import ./survey

// A piece and its rows stay in the core's own cache.
const usual_piece_size = 1 << 17

// How far to read past a piece for the end of its last line. That's doubled until it's enough.
const first_overrun = 256

// The file is left to the full CSV reader, whether it's valid or not.
type Unusual {}

// Returns none if the file is unusual. `read_at` fills a buffer from an offset, as far as the file
// goes, and returns the number of bytes.
pub fn score<E: Copy>(
  plan: Plan,
  size: Size,
  read_at: concurrent fn(Int, edit [u8]) -> Int fails E,
) -> Score? {
  layout = try Layout.read(size, usual_piece_size, plan.needs_filing, read_at)
  survey.score(plan, layout.piece_count(), Reader {}, (piece, edit reader, edit rows) => {
    reader.read(layout, piece, read_at, edit rows)
  }) catch Unusual(_) {
    return none
  }
}

// Scores any household file, and says where a mistake in it is.
pub fn score_text(text: Str, plan: Plan) -> Score {
  tested claim same as plain_score_text

  // The rows that the full CSV reader leaves out are all reported.
  claim if succeeds {
    every sample_file.parse(_, _) returned sample {
      result.weightless_rows == sample.weightless_rows
    }
  }

  quick = score(plan, text.size, (at, edit into) => copy_part(text, at, edit into))
  if quick is some(found) { return found }

  sample = sample_file.parse(text, plan.needs_filing)
  Score {
    ..survey.score_households(sample.households, plan),
    weightless_rows: sample.weightless_rows,
  }
}

fn plain_score_text(text: Str, plan: Plan) -> Score {
  sample = sample_file.parse(text, plan.needs_filing)
  Score { ..survey.plain_score(sample.households, plan), weightless_rows: sample.weightless_rows }
}

fn copy_part(bytes: [u8], at: Size, edit into: [u8]) -> Int {
  part = bytes[at..].first_items(into.size)
  into[..part.size].copy_from(part)
  part.size
}

// The pieces start at the header's line feed. Each has the lines that follow the line feeds in it.
// A cut may fall inside a quoted cell, but the line before it is then given up on.
data Layout { columns: List<Column?>, start: Size, size: Size, piece_size: Size }

fn Layout.read<E>(
  size: Size,
  piece_size: Size,
  needs_filing: Bool,
  read_at: fn(Int, edit [u8]) -> Int fails E,
) -> Layout? {
  var reader = Reader {}
  end = try reader.fill(0, 0, read_at)
  if end - 1 > size { return none }  // Some special files report a size of zero.
  columns = try sample_file.columns_of(try reader.buffer[..end].utf8(), needs_filing)
  Layout { columns, start: end - 1, size, piece_size }
}

fn Layout.piece_count(self) -> Size { (@size - @start).ceil_div(@piece_size) }

type Reader { buffer: List<u8> = [], shapes: Box<Shapes> = Box.of(Shapes.new()) }

// Reads `size` bytes from an offset and on to the next line feed, and returns where they end in the
// buffer. A file's last line is given a line feed, unless that would hide a stray carriage return.
fn Reader.fill<E>(
  edit self,
  offset: Size,
  size: Size,
  read_at: fn(Int, edit [u8]) -> Int fails E,
) -> Size? {
  var wanted = size + first_overrun
  loop {
    @buffer.grow_to(wanted + shapes.line_size, 0)
    count = read_at(offset, edit @buffer[..wanted])
    if size > 0 and not @buffer[..min(size, count)].has('\n') { return 0 }  // No line starts here.
    if count > size and @buffer[size..count].find('\n') is some(at) { return size + at + 1 }
    if count < wanted {
      last = @buffer[..count].last()
      if last == '\r' { return none }
      @buffer[count] = '\n'
      return count + Int(last != '\n')
    }

    wanted += wanted - size
  }
}

fn Reader.read<E>(
  edit self,
  layout: Layout,
  piece: Size,
  read_at: fn(Int, edit [u8]) -> Int fails E,
  edit rows: Rows,
) {
  offset = layout.start + piece * layout.piece_size
  end = @fill(offset, layout.piece_size, read_at) else fail Unusual {}
  start = @buffer[..end].find_or_end('\n') + 1
  if start < end and not @shapes.read(@buffer, start, end, layout.columns, edit rows) {
    fail Unusual {}
  }
}
