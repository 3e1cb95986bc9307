// Reads the usual kind of household file on all cores: one row on each line, with bare numbers.
// It gives up on anything else, valid or not, and leaves that to the full CSV reader.
part of sample_file

const piece_bytes = 1 << 20

// Stands in for a blank line until the rows without weight are dropped.
const nobody = Household { weight: 0, income: 0, adults: 0, children: 0 }

// `piece_size` is roughly how many bytes a core takes at a time.
fn read_quickly(text: Str, piece_size: Size = piece_bytes) -> Sample? {
  (header, some(body)) = text.cut('\n') else return none
  header_line = header + "\n"
  reader = open(header_line) catch _ { return none }
  columns = reader.names.map(name => Column.from_name(name))

  // Counting the lines first lets each core write its rows straight into their final places.
  pieces = split_lines(body.bytes, piece_size)
  var bounds: List<Int> = [0]
  for count in parallel.map(pieces, piece => line_count(piece)) {
    bounds.push(bounds[bounds.size - 1] + count)
  }

  var households = List.filled(bounds[pieces.size], nobody)
  skipped = parallel.map_parts(edit households, bounds, (at, edit rows) => {
    read_piece(pieces[at], columns, edit rows)
  })

  var weightless_rows = 0, blank_lines = 0
  for counts in skipped {
    weightless_rows += (try counts).weightless_rows
    blank_lines += (try counts).blank_lines
  }

  if weightless_rows + blank_lines > 0 { households.retain(household => household.weight > 0) }
  Sample { households, weightless_rows }
}

// A cut may fall inside a quoted cell, but the piece before it is then given up on.
fn split_lines(bytes: [u8], piece_size: Size) -> List<[u8]> {
  var pieces = List<[u8]>(), start: Size = 0
  while start < bytes.size {
    least = min(start + piece_size, bytes.size)
    end = min(least + bytes[least..].find_or_end('\n') + 1, bytes.size)
    pieces.push(bytes[start..end])
    start = end
  }

  pieces
}

simd fn line_count(piece: [u8]) -> Int {
  var count = Int(piece.last() != '\n')
  for byte in piece { count += Int(byte == '\n') }
  count
}

data Skipped { weightless_rows: Int = 0, blank_lines: Int = 0 }

// `rows` has a place for each line of the piece.
fn read_piece(piece: [u8], columns: [Column?], edit rows: [Household]) -> Skipped? {
  var cursor = Cursor { bytes: piece }, skipped = Skipped {}
  for edit row in rows {
    if cursor.skip_line_ending() {
      skipped.blank_lines += 1
      continue
    }

    for at, column in columns {
      if at > 0 and not cursor.skip(',') { return none }
      match column {
        some(:weight) => row.weight = try Weight.of(try cursor.number(4))
        some(:income) => {
          sign = if cursor.skip('-') { -1 } else { 1 }
          row.income = try Income.of(sign * try cursor.number(2))
        }
        some(:adults) => row.adults = try u8.of(try cursor.number(0))
        some(:children) => row.children = try u8.of(try cursor.number(0))
        none => if not cursor.skip_cell() { return none }
      }
    }

    if not cursor.skip_line_ending() and cursor.at < piece.size { return none }
    skipped.weightless_rows += Int(row.weight == 0)
  }

  skipped
}

data Cursor { bytes: [u8], at: Size = 0 }

inline fn Cursor.skip(edit self, byte: u8) -> Bool {
  if @bytes.get(@at) != byte { return false }
  @at += 1
  true
}

inline fn Cursor.skip_line_ending(edit self) -> Bool {
  if @bytes.get(@at) == '\r' and @bytes.get(@at + 1) == '\n' { @at += 1 }
  @skip('\n')
}

// Returns false if a quote isn't closed on its own line.
inline fn Cursor.skip_cell(edit self) -> Bool {
  if @skip('"') {
    while @bytes.get(@at) is some(byte) and byte is not '"' | '\r' | '\n' { @at += 1 }
    return @skip('"')
  }

  while @bytes.get(@at) is some(byte) and byte is not ',' | '"' | '\r' | '\n' { @at += 1 }
  true
}

inline fn Cursor.digit(edit self) -> Int? {
  byte = try @bytes.get(@at)
  if not byte.is_digit() { return none }
  @at += 1
  Int(byte - '0')
}

// Reads a decimal as a count of its `places`th decimal place. It stops before any further digit
// that isn't zero, where the caller then finds no comma.
inline fn Cursor.number(edit self, places: Size) -> Int? {
  require places <= 4

  var count = try @digit()
  while @digit() is some(digit) {
    if count > units.max_cents / 100 { return none }
    count = count * 10 + digit
  }

  has_point = @skip('.')
  for _ in 0..places {
    count = count * 10 + if has_point { @digit() else 0 } else { 0 }
  }

  while has_point and @skip('0') {}
  count
}
