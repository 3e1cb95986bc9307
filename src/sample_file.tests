const header = "weight,income,adults,children\n"
const couple = Household { weight: 15_000, income: 5_200_050, adults: 2, children: 1 }

test "columns are found by name, and others are ignored" {
  text = each(
    header + "1.5,52000.50,2,1\n",
    "\u{feff}id, Children ,ADULTS,income,weight\r\n\r\n7,1,2, 52000.5 ,1.5",
    "\"note\",\"weight\",income,adults,children\n\"a, \"\"b\"\"\",\"1.5\",52000.50,2,1\n",
  )

  expect parse(text) == Sample { households: [couple] }
}

test "two columns that are ignored may have the same name" {
  expect parse("id,weight,income,id,adults,children\n7,1.5,52000.50,7,2,1\n")
    == Sample { households: [couple] }
}

test "rows with no weight are counted and left out" {
  expect parse(header + "0,1,1,0\n1.5,52000.50,2,1\n")
    == Sample { households: [couple], weightless_rows: 1 }
}

test "numbers are read as statistics programs write them" {
  expect parse(header + ".5,1e+05,1,0\n1.5E3,-.25,2,0\n25e-4,1.23456e3,1e0,0\n").households == [
    Household { weight: 5000, income: 10_000_000, adults: 1, children: 0 },
    Household { weight: 15_000_000, income: -25, adults: 2, children: 0 },
    Household { weight: 25, income: 123_456, adults: 1, children: 0 },
  ]
}

fn complaint(text: Str, needs_filing: Bool = false) -> Text {
  _ = parse(text, needs_filing) catch e { return "{e.line}: {e.message}" }
  "accepted"
}

test "a missing column is named" {
  expect complaint("") == "1: the header has no column named weight"
  expect complaint("weight,income,adults,kids\n") == "1: the header has no column named children"
}

test "a column that's needed can't be given twice" {
  column = each(Column.weight, Column.income, Column.adults, Column.children)
  expect complaint(" {column.name.upper_ascii()}," + header)
    == "1: the header has more than one column named {column.name}"
}

test "a bad cell is quoted, with its line" {
  expect complaint(header + "1,1,1,0\n\n-1,1,1,0\n").starts_with("4: weight is \"-1\", but")
  expect complaint(header + "1,,1,0\n").starts_with("2: income is \"\", but")
  expect complaint(header + "1,99999999999999999999,1,0\n").starts_with("2: income is \"999")
  expect complaint(header + "0,NA,1,0\n").starts_with("2: income is \"NA\", but")
  expect complaint(header + "1,1,1.5,0\n").starts_with("2: adults is \"1.5\", but")
  expect complaint(header + "1,1,1,256\n").starts_with("2: children is \"256\", but")
}

test "an exponent doesn't let a number past its column's limits or places" {
  expect complaint(header + "1,1e+05,1,0\n1e-05,30000,1,0\n").starts_with("3: weight is \"1e-05\"")
}

test "a row of the wrong shape is refused" {
  expect complaint(header + each("1,52,000,2,1\n", "1,1,1\n", "1,\"1,1,0\n")).starts_with("2: ")
}

test "a status may be quoted, and have spaces around it" {
  filing = each(Status.all)
  cell = each("#", "  # ", "\"#\"", "\" # \"").replace("#", filing.name)
  expect parse(" Filing,{header}{cell},1.5,52000.50,2,1\n", needs_filing: true)
    == Sample { households: [Household { ..couple, filing }] }
}

test "the filing column has to be there once, unless no rule asks for it" {
  expect complaint(header, needs_filing: true) == "1: the header has no column named filing"

  twice = "filing,filing,{header}joint,n/a,1.5,52000.50,2,1\n"
  expect complaint(twice, needs_filing: true)
    == "1: the header has more than one column named filing"
  expect parse(twice) == Sample { households: [couple] }
}

test "a bad status is quoted, with its line, whatever the row's weight" {
  cell = each("", "Joint", "jiont", "2", "head head", "singles")
  expect complaint("filing,{header}head,1,1,1,1\n{cell},{each(0, 1)},1,1,1\n", needs_filing: true)
    == "3: filing is \"{cell}\", but has to be single, joint, separate, head or survivor"
}

test parse_income {
  "0"                    => 0
  "12"                   => 1200
  "12.5"                 => 1250
  "12.3400"              => 1234
  "-0.07"                => -7
  "1000000000000"        => 100_000_000_000_000
  "-1000000000000"       => -100_000_000_000_000
  "1000000000000.01"     => none
  "9223372036854775807"  => none
  "99999999999999999999" => none
}

test "an income reads back from its dollars and cents" (cents: units.Cents) {
  expect parse_income("-{cents / 100}.{(cents % 100).zero_pad(2)}") == -cents
}

test "what isn't an exact amount is refused" {
  text = each("", "-", ".", "12.345", "1,000", "$5", "1e-3", "--1", "1.-5", "1.2.3", "NA", " 1")
  expect parse_income(text) is none
}

test parse_weight {
  "1"          => 10_000
  "1234.5678"  => 12_345_678
  "1000000000" => 10_000_000_000_000
  "1000000001" => none
  "0.00001"    => none
  "-1"         => none
}

test "a number of people is whole, and at most 255" {
  column = each(Column.adults, Column.children)
  expect parse_people(column, "2") == 2 and parse_people(column, "2.0") == 2
  expect parse_people(column, "2.5") is none and parse_people(column, "256") is none
}
