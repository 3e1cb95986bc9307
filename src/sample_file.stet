// Reads the sample households from any CSV file with a row on each line, and says where a mistake
// is.
import csv
import ./household { Household, Status }
import ./mistake { Mistake }
import ./units { Income, Weight }

// A row whose weight is zero stands for nobody. It's only counted, so that it can't make a result
// look better supported than it is.
pub data Sample { households: List<Household> = [], weightless_rows: Size = 0 }

fn Sample.add(edit self, household: Household) {
  if household.weight == 0 { @weightless_rows += 1 } else { @households.push(household) }
}

pub table Column | places: Size | expected: Str {
  weight         | 4            | "a number from 0 to a billion, with at most four decimal places"
  income         | 2            | "dollars such as 52000 or -130.50, up to a trillion"
  adults         | 0            | "a whole number from 0 to 255"
  children       | 0            | "a whole number from 0 to 255"
  filing         | 0            | "single, joint, separate, head or survivor"
}

// Reads a cell as a count of the column's last decimal place.
fn Column.number_in(self, cell: [u8]) -> Int? { units.parse_scientific(cell, @places) }

fn parse_weight(cell: [u8]) -> Weight? { Weight.of(try Column.weight.number_in(cell)) }
fn parse_income(cell: [u8]) -> Income? { Income.of(try Column.income.number_in(cell)) }
fn parse_people(column: Column, cell: [u8]) -> u8? { u8.of(try column.number_in(cell)) }

pub fn parse(text: Str, needs_filing: Bool = false) -> Sample {
  // CSV lets a quoted cell run on, so that a ditto mark would swallow the rows after it. Stopping
  // at the end of its line makes it a mistake there.
  end = end_of_unclosed_line(text) else text.size
  sample = read_rows(text.first_bytes(end), needs_filing) catch csv.ParseError(e) {
    fail Mistake { line: e.line, message: "{e.kind.message()}" }
  }

  if end < text.size { panic("a line with an odd number of quotes is never valid") }
  sample
}

// Returns the position after the first line feed that has an odd number of quotes before it.
fn end_of_unclosed_line(bytes: [u8]) -> Size? {
  var is_open = false
  for at in bytes.find_or_end('"')..bytes.size {
    is_open = is_open != (bytes[at] == '"')
    if is_open and bytes[at] == '\n' { return at + 1 }
  }

  none
}

// Says what each cell of a row holds, or returns none if this isn't a valid header.
pub fn columns_of(header_line: Str, needs_filing: Bool) -> List<Column?>? {
  var reader = csv.reader(header_line, ',')
  read_header(edit reader, needs_filing) catch _ { return none }
}

fn read_header(edit reader: csv.Reader, needs_filing: Bool) -> List<Column?> {
  names = if reader.next() { reader.row[..] } else { [] }
  needed = Column.all.filter(column => needs_filing or column != :filing)
  columns: List<Column?> = names.map(name => {
    column = try Column.from_name(name.trim().lower_ascii())
    if needed.has(column) { column } else { none }
  })

  for column in needed {
    count = columns.count(named => named == column)
    if count == 1 { continue }
    how_many = if count == 0 { "no" } else { "more than one" }
    fail Mistake {
      line: reader.line,
      message: "the header has {how_many} column named {column.name}",
    }
  }

  columns
}

fn read_rows(text: Str, needs_filing: Bool) -> Sample {
  var reader = csv.reader(text, ','), sample = Sample {}
  columns = read_header(edit reader, needs_filing)
  while reader.next() {
    if reader.row.size != columns.size {
      fail csv.ParseError { line: reader.line, kind: :wrong_cell_count }
    }

    sample.add(Household {
      weight: read_cell(reader, columns, :weight, cell => parse_weight(cell)),
      income: read_cell(reader, columns, :income, cell => parse_income(cell)),
      adults: read_cell(reader, columns, :adults, cell => parse_people(:adults, cell)),
      children: read_cell(reader, columns, :children, cell => parse_people(:children, cell)),
      filing: if needs_filing {
        read_cell(reader, columns, :filing, cell => Status.from_name(cell))
      } else {
        :single
      },
    })
  }

  sample
}

fn read_cell<T: Plain>(
  reader: csv.Reader,
  columns: [Column?],
  column: Column,
  parse_cell: fn(Str) -> T?,
) -> T {
  cell = reader.row[columns.find(column) else panic("the header has every column")]
  parse_cell(cell.trim()) else fail Mistake {
    line: reader.line,
    message: "{column.name} is \"{cell}\", but has to be {column.expected}",
  }
}
