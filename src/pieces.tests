import random { Rng }
import ./generate
import ./mistake { Mistake }
import ./rows { household_of }
import ./sample_file { Sample }
import ./household

fn in_order(take sample: Sample) -> Sample {
  sample.households.sort_by(
    row => (row.income, row.weight, row.adults, row.children, Int(row.filing))
  )
  sample
}

fn read_plainly(text: Str, needs_filing: Bool = false) -> Sample {
  in_order(sample_file.parse(text, needs_filing))
}

fn read_quickly(bytes: [u8], piece_size: Size, needs_filing: Bool = false) -> Sample? {
  layout = try Layout.read(
    bytes.size,
    piece_size,
    needs_filing,
    (at, edit into) => copy_part(bytes, at, edit into),
  )
  var reader = Reader {}, rows = Rows.new()
  for piece in 0..layout.piece_count() {
    reader.read(
      layout,
      piece,
      (at, edit into) => copy_part(bytes, at, edit into),
      edit rows,
    ) catch _ {
      return none
    }
  }

  packed = List.filled_by(rows.size, at => household_of(rows.entries[at], rows.families[at]))
  in_order(Sample { households: packed + rows.wide, weightless_rows: rows.weightless })
}

const usual = """
  "",weight,note,income,adults,children
  "1",1.5,"a, b",52000.50,2,1

  2,0,,-7,1,0\r
  3,1000000000.00000,x,1000000000000.,255.0,0
  4,0.0001,,-0.01,0,3
  """

test "the quick reader takes the usual kind of file, wherever it's cut" {
  text = usual + each("", "\n", "\r\n\n")
  expect read_quickly(text, each(1..100)) == read_plainly(text)
}

test "whatever the quick reader accepts, the plain one reads the same" {
  for at in 0..=usual.size {
    for removed in 0..=min(1, usual.size - at) {
      for added in [
        "", ",", "\"", "\n", "\r", "-", ".", "0", "9", " ", "x", "e", "E-", "+",
        "99999999999999999999",
      ] {
        text = usual.first_bytes(at) + added + usual.last_bytes(usual.size - at - removed)
        if read_quickly(text, 20) is some(sample) { expect read_plainly(text) == sample }
      }
    }
  }
}

test "a header or a row may be longer than many pieces" {
  long = "x".repeat(5 * first_overrun)
  text = "weight,income,adults,children,{long}\n1,2,3,4,{long}\n5,6,7,8,\n9,1,2,3,{long}"
  expect read_quickly(text, each(100, 4096, 100_000)) == read_plainly(text)
}

test "a stray byte on the last line isn't skipped, wherever the file is cut" {
  expect read_quickly(usual + "\n7", each(1..100)) is none
}

test "a quoted cell's second line isn't taken for a row" {
  text = "weight,income,adults,children,note\n1,2,3,4,\"a\n5,6,7,8,\"\n"
  expect read_quickly(text, each(1..30)) is none
  expect score_text(text, Plan.of([], [])) fails Mistake { line: 2, .. }
}

test "a file that reports a size of zero is left to the full reader" {
  expect score(Plan.of([], []), 0, (at, edit into) => copy_part(usual, at, edit into)) is none
}

test "a cell that's ignored still has to be UTF-8" {
  (before, after) = ("weight,income,adults,children,note\n1,2,3,4,", "\n")
  expect read_quickly(before + "\u{e9}" + after, 20) is not none
  expect read_quickly(concat([before, [0xe9], after]), 20) is none
  expect read_quickly(concat([[0xe9], ",", "weight,income,adults,children\n"]), 20) is none
}

// Each # in a form stands for a digit.
const incomes: List<Text> = [
  "#####.##", "#####", "-####.##", "0", "-0", "#.", "##.#", "#######.##", "-#######.##", "#.##00",
  "00#######", "########.##", "############", ".##", "-.#", "#e+0#", "-#.##E#", "###e-2",
]

const weights: List<Text> = [
  "#.####", "#", "0", "##.##", "#####.####", "######.#", "#.####0", "0.0", ".####", ".#e#",
  "##e-04",
]

const people: List<Text> = ["#", "#", "#", "0#", "#.0", "1#", "#e0", ".#e1"]

const statuses: List<Text> = [
  "separate", "survivor", "single", "joint", "head", "\"separate\"", "\"survivor\"", "\"head\"",
  " joint ", "\" single\"", "head\t",
]

const notes: List<Text> = [
  "########",
  "",
  "a#z",
  "\"#, #\"",
  "#.#-#",
  "caf\u{e9}",
  "################################",
]

fn filled_in(edit rng: Rng, forms: [Text], variety: Int) -> Text {
  form = forms[rng.below(min(variety, forms.size))]
  var cell = ""
  for char in form.chars {
    cell.add(if char == '#' { "{rng.below(10)}" } else { "{char}" })
  }

  cell
}

fn made_up_file(edit rng: Rng, row_count: Int) -> Text {
  var names: List<Text> = ["weight", "income", "adults", "children", "filing"]
  for note in 0..rng.below(3) { names.push("note{note}") }
  rng.shuffle(edit names)

  (variety, ending) =
    (1 + rng.below(1 << rng.below(6)), if rng.below(3) == 0 { "\r\n" } else { "\n" })
  var text = names.join(",") + ending
  for _ in 0..row_count {
    cells = names.map(name => match name {
      "weight" => filled_in(edit rng, weights, variety)
      "income" => filled_in(edit rng, incomes, variety)
      "adults" | "children" => filled_in(edit rng, people, variety)
      "filing" => filled_in(edit rng, statuses, variety + 1)
      else => filled_in(edit rng, notes, variety)
    })

    text.add(cells.join(",") + ending)
    if rng.below(100) == 0 { text.add(ending) }
  }

  text
}

test "lines of repeated shapes are read as the plain reader reads them" (seed: u64) {
  var rng = random.new(seed)
  text = made_up_file(edit rng, rng.below(400))
  needs_filing = each(false, true)
  expect read_quickly(text, 1 << (6 + rng.below(10)), needs_filing)
    == read_plainly(text, needs_filing)
}

test "a file gets the plain reader's score, or its complaint" (seed: u64, is_damaged: Bool) {
  var rng = random.new(seed)
  (current, proposal) = generate.rules(edit rng, 0)
  plan = Plan.of(current, proposal)
  var bytes = made_up_file(edit rng, rng.below(60)).into_bytes()
  if is_damaged {
    bytes[rng.below(bytes.size)] = "\n\r \",-.09xe+"[rng.below(12)]
  }

  text = bytes.utf8_lossy()
  plain = plain_score_text(text, plan) catch mistake {
    expect score_text(text, plan) fails Mistake { line: mistake.line, message: mistake.message }
    return
  }

  expect score_text(text, plan) == plain
}

const closed_cells: List<Text> = ["", "a b", "\"\"", "\"a, b\"", "\"a \"\"b\"\", c\"", "\"\"\"\""]
const open_cells: List<Text> = ["\"", "\"a", "\"a, b", "\"a \"\"", "\"\"\"", "\"1,2,3,4"]

test "each line is one row, or the first with an open quote is named" (seed: u64) {
  var rng = random.new(seed), text = "", row_count = -1
  var open_lines = List<Int>()
  (ending, notes_at, open_chance) = (each("\n", "\r\n"), rng.below(5), rng.below(20))
  for number in 1..=1 + rng.below(30) {
    if number > 1 { text.add(ending) }
    if number > 1 and rng.below(10) == 0 { continue }

    var cells =
      number_columns.map(column => if number == 1 { "{column.name}" } else { "{rng.below(3)}" })
    cells.insert(notes_at, closed_cells[rng.below(closed_cells.size)])
    if rng.below(100) < open_chance {
      // Any later quote on the line could close this one.
      at = rng.below(cells.size)
      if notes_at > at { cells[notes_at] = "" }
      cells[at] = open_cells[rng.below(open_cells.size)]
      open_lines.push(number)
    }

    text.add(cells.join(","))
    row_count += 1
  }

  plan = Plan.of([], [])
  if open_lines.first() is some(line) {
    expect score_text(text, plan) fails Mistake { line, message: "a quote isn't closed" }
  } else {
    found = score_text(text, plan)
    expect found.total.sample + found.weightless_rows == row_count
  }
}

test "other columns change nothing, whatever they're called" (others: List<(u8, u8)>) {
  titles: List<Text> = ["id", "ID", " id", "", "\"a,b\"", "weights", "1"]
  var names: List<Text> = ["weight", "income", "adults", "children"]
  var cells: List<Text> = ["1", "2", "3", "4"]
  expected = read_plainly("{names.join(",")}\n{cells.join(",")}")
  for (place, title) in others {
    at = Int(place) % (names.size + 1)
    names.insert(at, titles[title % titles.size])
    cells.insert(at, "9")
  }

  text = "{names.join(",")}\n{cells.join(",")}"
  expect read_plainly(text) == expected and read_quickly(text, 20) == expected
}

test "a line isn't taken for a shape that it differs from by a byte" {
  line = "a7,\"x y\",12.34560,-520.5,02,1\r\n"
  (before, after) = ("id,note,weight,income,adults,children\n" + line.repeat(6), line.repeat(13))
  for at in 0..line.size {
    for byte in concat(["\0\n\r \",-./019:xeE+\u{7f}", [0x80, 0xff]]) {
      var bytes = concat([before, line, after])
      bytes[before.size + at] = byte
      if read_quickly(bytes, 4096) is some(sample) {
        expect read_plainly(bytes.utf8() else panic("it accepted bytes that aren't UTF-8"))
          == sample
      }
    }
  }
}

test "a word isn't taken for a status that it differs from by a byte" {
  cell = each("#", "\"# \"").replace("#", each(household.Status.all).name)
  line = "{cell},{each(0, 1)},2,3,4\n"
  (before, after) = ("filing,weight,income,adults,children\n" + line.repeat(6), line.repeat(13))
  for at in 0..cell.size {
    for byte in "\n \",aeJz".bytes {
      var bytes = concat([before, line, after])
      bytes[before.size + at] = byte
      if read_quickly(bytes, 4096, needs_filing: true) is some(sample) {
        expect read_plainly(bytes.utf8_lossy(), needs_filing: true) == sample
      }
    }
  }
}

test "a misspelled status is noticed anywhere in a long file" {
  var lines = List<Text>.filled(600, "separate,1,2,3,4\n")
  lines[each(0, 20, 149, 290, 470, 599)] = "sepavior,1,2,3,4\n"
  text = "filing,weight,income,adults,children\n" + lines.join("")
  expect read_quickly(text, usual_piece_size, needs_filing: true) is none
}

// Writes `digits` times ten to the `power`, with any padding, and the point anywhere among them.
fn spelled(edit rng: Rng, digits: Int, power: Int) -> Text {
  (leading, trailing) = (rng.below(1 << rng.below(6)), rng.below(1 << rng.below(6)))
  padded = "0".repeat(leading) + "{digits}" + "0".repeat(trailing)
  places = if rng.below(2) == 0 {
    (trailing - power).clamp(0, padded.size)
  } else {
    rng.below(padded.size + 1)
  }

  point = if places > 0 or rng.below(4) == 0 { "." } else { "" }
  mantissa = padded.first_bytes(padded.size - places) + point + padded.last_bytes(places)
  exponent = power - trailing + places
  if exponent == 0 and rng.below(4) > 0 { return mantissa }

  sign = if exponent < 0 { "-" } else { ["", "+"][rng.below(2)] }
  "{mantissa}{["e", "E"][rng.below(2)]}{sign}{exponent.abs().zero_pad(rng.below(4))}"
}

const number_columns: List<Column> = [:weight, :income, :adults, :children]

// The line is repeated so that its shape is learned.
fn file_with(column: Column, cell: Str) -> Text {
  cells = number_columns.map(other => if other == column { cell } else { "1" })
  "weight,income,adults,children\n1,1,1,1\n" + "{cells.join(",")}\n".repeat(24)
}

fn expect_refusal(text: Str) {
  expect read_quickly(text, 4096) is none
  expect read_plainly(text) fails Mistake { line: 3, .. }
}

test "however a number is written, both readers give its exact value or refuse it" (seed: u64) {
  var rng = random.new(seed)
  (column, places, least, most) = each(
    (Column.weight, 4, 0, 10.pow(13)),
    (Column.income, 2, -(10.pow(14)), 10.pow(14)),
    (Column.adults, 0, 0, 255),
    (Column.children, 0, 0, 255),
  )

  // The value is in thousandths of the column's smallest unit.
  digits = [0, 1, most, most + 1, rng.below(256), rng.below(most)][rng.below(6)]
  (zeros, is_negative) = ([3, rng.below(4), rng.below(20)][rng.below(3)], rng.below(4) == 0)
  value = i128(digits) * 10.pow(zeros / 2) * 10.pow(zeros - zeros / 2) * (1 - 2 * Int(is_negative))
  cell = "-".repeat(Int(is_negative)) + spelled(edit rng, digits, zeros - 3 - places)
  text = file_with(column, cell)
  if value % 1000 != 0 or not (least <= value / 1000 <= most) { return expect_refusal(text) }

  (count, unit) = (Int(value / 1000).abs(), 10.pow(places))
  plain = "{"-".repeat(Int(value < 0))}{count / unit}.{(count % unit).zero_pad(places)}"
  expected = read_plainly(file_with(column, plain))
  expect read_plainly(text) == expected and read_quickly(text, 4096) == expected
}

test "neither reader takes part of a number, or a huge exponent, for a number" {
  cell = each(
    ".",
    "-.",
    "e5",
    ".e5",
    "-e5",
    "1e",
    "1e+",
    "1e-",
    "1e+-1",
    "1e1.0",
    "1e1e1",
    "1e 1",
    "+1e1",
    "--1e1",
    "-+1e1",
    "1.2.e3",
    "0e",
    "0ex",
    "1e999999999",
    "1e-999999999",
    "1e18446744073709551616",
    "1e-18446744073709551616",
    "18446744073709551617e0",
  )

  expect_refusal(file_with(each(number_columns), cell))
}

test "zero is zero, whatever its sign and exponent" {
  (column, cell) = (each(number_columns), each("-.0", "0e999999999", "-0.0e-99999999999999999999"))
  (text, expected) = (file_with(column, cell), read_plainly(file_with(column, "0")))
  expect read_plainly(text) == expected and read_quickly(text, 4096) == expected
}

test "a minus sign on a zero doesn't pass to the income, or to a later line's digits" {
  column = each(Column.weight, Column.adults, Column.children)
  zeros = file_with(column, "-0")
  expect read_quickly(zeros, 4096) == read_plainly(zeros)

  negative = file_with(column, "-1").lines()[2]
  expect read_quickly(zeros + "{negative}\n" + zeros.lines()[2..].join("\n"), 4096) is none
}

test "a run of zero bytes isn't taken for a shape that hasn't been learned" {
  lines = "1,2,3,4\n".repeat(40)
  expect read_quickly("weight,income,adults,children\n" + "\0".repeat(64) + lines, 4096) is none
}
