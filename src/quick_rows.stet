// Reads the usual kind of row: one on each line, with bare numbers. It gives up on anything else,
// valid or not, and leaves the file to the full CSV reader.
import ./household { Household, Status }
import ./rows { Rows }
import ./sample_file { Column }
import ./units { Income, Weight }

// Reads the line at `start`, which may be blank, and returns where the next one starts.
pub fn read_line(bytes: [u8], start: Size, columns: [Column?], edit rows: Rows) -> Size? {
  var cursor = Cursor { bytes, at: start }
  if cursor.skip_line_ending() { return cursor.at }

  var row = Household { weight: 0, income: 0, adults: 0, children: 0 }
  for at, column in columns {
    if at > 0 and not cursor.skip(',') { return none }
    match column {
      some(:weight) => row.weight = try Weight.of(try cursor.number(Column.weight.places))
      some(:income) => row.income = try Income.of(try cursor.number(Column.income.places))
      some(:adults) => row.adults = try u8.of(try cursor.number(Column.adults.places))
      some(:children) => row.children = try u8.of(try cursor.number(Column.children.places))
      some(:filing) => row.filing = try cursor.status()
      none => if not cursor.skip_cell() { return none }
    }
  }

  if not cursor.skip_line_ending() { return none }
  rows.push(row)
  cursor.at
}

// Returns where the cell at `start` ends. It doesn't check that the cell is valid.
pub fn cell_end(line: [u8], start: Size) -> Size {
  var cursor = Cursor { bytes: line, at: start }
  _ = cursor.skip_cell()
  cursor.at
}

data Cursor { bytes: [u8], at: Size = 0 }

inline fn Cursor.skip(edit self, byte: u8) -> Bool {
  if @bytes.get(@at) != byte { return false }
  @at += 1
  true
}

inline fn Cursor.skip_line_ending(edit self) -> Bool {
  if @bytes.get(@at) == '\r' and @bytes.get(@at + 1) == '\n' { @at += 1 }
  @skip('\n')
}

// Returns false if the cell isn't UTF-8, or a quote isn't closed on its own line.
inline fn Cursor.skip_cell(edit self) -> Bool {
  start = @at
  is_quoted = @skip('"')
  var bits: u8 = 0
  while @bytes.get(@at) is some(byte)
      and byte is not '"' | '\r' | '\n'
      and (is_quoted or byte != ',') {
    bits |= byte
    @at += 1
  }

  (bits < 0x80 or @bytes[start..@at].utf8() is not none) and (not is_quoted or @skip('"'))
}

inline fn Cursor.status(edit self) -> Status? {
  start = @at
  if not @skip_cell() { return none }
  Status.from_name(try @bytes[start..@at].trim_chars("\"").trim().utf8())
}

inline fn Cursor.digit(edit self) -> Int? {
  byte = try @bytes.get(@at)
  if not byte.is_digit() { return none }
  @at += 1
  Int(byte - '0')
}

// Reads a cell as a count of its `places`th decimal place.
inline fn Cursor.number(edit self, places: Size) -> Int? {
  require places <= 4

  start = @at
  if @plain_number(places) is some(count) and @bytes.get(@at) is some(',' | '\r' | '\n') {
    return count
  }

  @at = cell_end(@bytes, start)
  units.parse_scientific(@bytes[start..@at], places)
}

// A quicker way to read the usual form. It stops before an exponent, or any further digit that
// isn't zero.
inline fn Cursor.plain_number(edit self, places: Size) -> Int? {
  require places <= 4

  sign = if @skip('-') { -1 } else { 1 }
  var count = try @digit()
  while @digit() is some(digit) {
    if count > units.max_cents / 100 { return none }
    count = count * 10 + digit
  }

  has_point = @skip('.')
  for _ in 0..places {
    count = count * 10 + if has_point { @digit() else 0 } else { 0 }
  }

  while has_point and @skip('0') {}
  sign * count
}
