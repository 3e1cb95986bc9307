import ./rows { household_of }
import ./sample_file { Sample }

fn in_order(take sample: Sample) -> Sample {
  sample.households.sort_by(row => (row.income, row.weight, row.adults, row.children))
  sample
}

fn read_plainly(text: Str) -> Sample { in_order(sample_file.parse(text)) }

fn read_quickly(bytes: [u8], piece_size: Size) -> Sample? {
  layout =
    try Layout.read(bytes.size, piece_size, (at, edit into) => copy_part(bytes, at, edit into))
  var reader = Reader {}, rows = Rows.new()
  for piece in 0..layout.piece_count() {
    reader.read(
      layout,
      piece,
      (at, edit into) => copy_part(bytes, at, edit into),
      edit rows,
    ) catch _ {
      return none
    }
  }

  narrow = List.filled_by(rows.size, at => household_of(rows.entries[at], rows.families[at]))
  in_order(Sample { households: narrow + rows.wide, weightless_rows: rows.weightless })
}

const usual = """
  "",weight,note,income,adults,children
  "1",1.5,"a, b",52000.50,2,1

  2,0,,-7,1,0\r
  3,1000000000.00000,x,1000000000000.,255.0,0
  4,0.0001,,-0.01,0,3
  """

test "the quick reader takes the usual kind of file, wherever it's cut" {
  text = usual + each("", "\n", "\r\n\n")
  expect read_quickly(text, each(1..100)) == read_plainly(text)
}

test "whatever the quick reader accepts, the plain one reads the same" {
  for at in 0..=usual.size {
    for removed in 0..=min(1, usual.size - at) {
      for added in [
        "", ",", "\"", "\n", "\r", "-", ".", "0", "9", " ", "x", "99999999999999999999",
      ] {
        text = usual.first_bytes(at) + added + usual.last_bytes(usual.size - at - removed)
        if read_quickly(text, 20) is some(sample) { expect read_plainly(text) == sample }
      }
    }
  }
}

test "a header or a row may be longer than many pieces" {
  long = "x".repeat(5 * first_overrun)
  text = "weight,income,adults,children,{long}\n1,2,3,4,{long}\n5,6,7,8,\n9,1,2,3,{long}"
  expect read_quickly(text, each(100, 4096, 100_000)) == read_plainly(text)
}

test "a cell that's ignored still has to be UTF-8" {
  (before, after) = ("weight,income,adults,children,note\n1,2,3,4,", "\n")
  expect read_quickly(before + "\u{e9}" + after, 20) is not none
  expect read_quickly(concat([before, [0xe9], after]), 20) is none
  expect read_quickly(concat([[0xe9], ",", "weight,income,adults,children\n"]), 20) is none
}
