// Reads the sample households from any CSV file, and says where a mistake is.
import csv
import ./household { Household }
import ./mistake { Mistake }
import ./units

// A row whose weight is zero stands for nobody. It's only counted, so that it can't make a result
// look better supported than it is.
pub data Sample { households: List<Household> = [], weightless_rows: Size = 0 }

fn Sample.add(edit self, household: Household) {
  if household.weight == 0 { @weightless_rows += 1 } else { @households.push(household) }
}

pub table Column | places: Size | expected: Str {
  weight         | 4            | "a number from 0 to a billion, with at most four decimal places"
  income         | 2            | "dollars such as 52000 or -130.50, up to a trillion"
  adults         | 0            | "a whole number from 0 to 255"
  children       | 0            | "a whole number from 0 to 255"
}

pub fn parse(text: Str) -> Sample {
  read_rows(text) catch csv.ParseError(e) {
    fail Mistake { line: e.line, message: "{e.kind.message()}" }
  }
}

// Says what each cell of a row holds, or returns none if this isn't a valid header.
pub fn columns_of(header_line: Str) -> List<Column?>? {
  reader = open(header_line) catch _ { return none }
  reader.names.map(name => Column.from_name(name))
}

// Returns a reader that has read and checked the header.
fn open(text: Str) -> csv.Reader {
  var reader = csv.named_reader(text, ',')
  reader.rename_columns(name => name.trim().lower_ascii())
  for column in Column.all {
    if not reader.names.has(column.name) {
      fail Mistake { line: reader.line, message: "the header has no column named {column.name}" }
    }
  }

  reader
}

fn read_rows(text: Str) -> Sample {
  var reader = open(text), sample = Sample {}
  while reader.next() {
    sample.add(Household {
      weight: read_cell(reader, :weight, cell => units.parse_weight(cell)),
      income: read_cell(reader, :income, cell => units.parse_income(cell)),
      adults: read_cell(reader, :adults, cell => units.parse_people(cell)),
      children: read_cell(reader, :children, cell => units.parse_people(cell)),
    })
  }

  sample
}

fn read_cell<T: Plain>(reader: csv.Reader, column: Column, parse_cell: fn(Str) -> T?) -> T {
  cell = reader.get(column.name) else panic("every row has the header's columns")
  parse_cell(cell.trim()) else fail Mistake {
    line: reader.line,
    message: "{column.name} is \"{cell}\", but has to be {column.expected}",
  }
}
