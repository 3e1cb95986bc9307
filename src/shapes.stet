// Reads a line in a few vector instructions, if it has the shape of one that has been read before.
//
// Most lines of a file have their commas, points and signs in one of a few dozen patterns. One
// comparison checks all of a line's bytes against its shape, and one shuffle lines up its digits.
import masks
import ./buckets
import ./household { Status, status_count }
import ./lanes { Entry }
import ./quick_rows
import ./rows { Family, Rows, family_side, fill_width, is_in_bucket, size_count }
import ./sample_file { Column }

// The longest line that can have a shape. A buffer needs this many bytes after its last line.
pub const line_size = 64

type Line = [u8; line_size]

// A line has this shape if none of its bytes is below `least` or more than `spans` above that.
// `picks` has the position of each byte that's wanted, or that of the line feed in place of a zero.
data Shape {
  least: Line = [0; line_size],
  spans: Line = [0; line_size],
  picks: Line = [0; line_size],
}

// Where the bytes are put by `picks`. Eight digits of the income and eight of the weight come last.
const income_top = 0
const weight_top = 1
const adults_digit = 2
const children_digit = 3
const income_sign = 4
const extras_size = 8
const word_start = 8
const word_size = 8
const digits_start = 16
const digits_size = 16

// Returns where a digit goes, by the number of places above its column's smallest unit.
fn pick_for(column: Column, place: Int) -> Size? {
  match (column, place) {
    (:income, 0..=7) => digits_start + 7 - place
    (:weight, 0..=7) => digits_start + 15 - place
    (:income, 8) => income_top
    (:weight, 8) => weight_top
    (:adults, 0) => adults_digit
    (:children, 0) => children_digit
    else => none
  }
}

// The line has to be one that `quick_rows` has read as a household, with its line feed. Returns
// none if it's too long, isn't ASCII, or has an exponent, or a digit or a sign that there's no
// place for.
fn Shape.of(line: [u8], columns: [Column?]) -> Shape? {
  if line.size > line_size or not line.is_ascii() { return none }

  var shape = Shape { spans: [255; line_size], picks: [u8(line.size - 1); line_size] }
  shape.least[..line.size].copy_from(line)
  shape.spans[..line.size].fill(0)

  var at: Size = 0
  for column in columns {
    end = quick_rows.cell_end(line, at)
    if column == :filing {
      // Any word of this length has the shape, so it's checked when it's unstaged.
      var pick = word_start
      for k in at..end {
        if not line[k].is_letter() { continue }
        (shape.least[k], shape.spans[k], shape.picks[pick]) = ('a', 'z' - 'a', u8(k))
        pick += 1
      }
    } else if column is some(known) {
      var place = known.places + line[at..end].find_or_end('.')
      for k in at..end {
        if line[k] == '.' { continue }
        place -= 1
        if line[k] == '-' and known == :income {
          shape.picks[income_sign] = u8(k)
        } else if line[k].is_digit() and pick_for(known, place) is some(pick) {
          (shape.least[k], shape.spans[k], shape.picks[pick]) = ('0', 9, u8(k))
        } else if line[k] != '0' {
          return none
        }
      }
    } else {
      for k in at..end {
        if line[k] >= '0' { (shape.least[k], shape.spans[k]) = ('0', 0x7f - '0') }
      }
    }

    at = end + 1
  }

  shape
}

const slot_bits = 14

// Returns the line feeds at a position, as bits, and a hash of where the line has punctuation.
// Quotes count separately, since one line may have them around a status where another has spaces.
inline fn look_at(line: Line) -> (u64, Size) {
  feeds = masks.bitmask_x64(k => line[k] == '\n')
  in_line = feeds ^ (feeds -% 1)
  punctuation = masks.bitmask_x64(k => i8.wrap(line[k]) < i8('0')) & in_line
  quotes = masks.bitmask_x64(k => line[k] == '"') & in_line
  (
    feeds,
    Int(((punctuation ^ quotes.rotate_left(32)) *% 0x9e37_79b9_7f4a_7c15) >> (64 - slot_bits)),
  )
}

inline fn line_at(bytes: [u8], start: Size) -> Line {
  require start + line_size <= bytes.size

  var line: Line = [0; line_size]
  for k in 0..line_size { line[k] = bytes[start + k] }
  line
}

// A line can't be found until the one before it has been, so several runs are read side by side.
const run_count = 4

// The number of lines whose digits are gathered before they're turned into numbers.
const stage_size = 256

// Each length of status, quoted or not, multiplies a file's shapes.
const shape_count = 1024

type ShapeNumber = u16 where it < shape_count

// `slots` has the number of the shape to try for each hash, which may be the wrong one.
pub type Shapes {
  known: [Shape; shape_count] = [Shape {}; shape_count],
  digits: [u8; stage_size * digits_size] = [0; stage_size * digits_size],
  extras: [u8; stage_size * extras_size] = [0; stage_size * extras_size],
  words: [u8; stage_size * word_size] = [0; stage_size * word_size],
  slots: [ShapeNumber; 1 << slot_bits] = [0; 1 << slot_bits],
  staged: Int where 0 <= it <= stage_size = 0,
  newest: ShapeNumber = 0,
  misses: Size = 0,
}

pub fn Shapes.new() -> Shapes { Shapes {} }

// Adds the lines from `start` to `end`, in any order. Returns false if one of them is unusual.
pub fn Shapes.read(
  edit self,
  bytes: [u8],
  start: Size,
  end: Size,
  columns: [Column?],
  edit rows: Rows,
) -> Bool {
  require start < end, end + line_size <= bytes.size, bytes[end - 1] == '\n'

  var starts = [start; run_count], ends = [end; run_count]
  for run in 1..run_count {
    cut = start + (end - start) * run / run_count
    ends[run - 1] = cut + bytes[cut..end].find_or_end('\n') + 1
    starts[run] = ends[run - 1]
  }

  while every run in 0..run_count { starts[run] < ends[run] } {
    stuck = @gather(bytes, edit starts, ends) else {
      if not @unstage(columns, edit rows) { return false }
      continue
    }

    // The later runs take a line too, to keep up.
    for run in stuck..run_count {
      if starts[run] == ends[run] { break }
      next = quick_rows.read_line(bytes, starts[run], columns, edit rows) else return false
      if run == stuck { @learn(bytes, starts[run], next, columns) }
      starts[run] = next
    }
  }

  if not @unstage(columns, edit rows) { return false }
  for run in 0..run_count {
    while starts[run] < ends[run] {
      starts[run] = quick_rows.read_line(bytes, starts[run], columns, edit rows) else return false
    }
  }

  true
}

// A file with more shapes than can be kept soon spends little time on them.
fn Shapes.learn(edit self, bytes: [u8], start: Size, end: Size, columns: [Column?]) {
  @misses += 1
  is_blank = bytes[start] is '\r' | '\n'
  if is_blank or (@misses > 1024 and @misses % 32 != 0) { return }

  shape = Shape.of(bytes[start..end], columns) else return
  @newest = (@newest + 1) % shape_count
  @known[@newest] = shape
  @slots[look_at(line_at(bytes, start)).1] = @newest
}

// Stages a line from each run in turn. Returns the run that has ended or come to a line of an
// unknown shape, or none if the stage is full.
simd fn Shapes.gather(
  edit self,
  bytes: [u8],
  edit starts: [Size; run_count],
  ends: [Size; run_count],
) -> Size? {
  require every run in 0..run_count { ends[run] + line_size <= bytes.size }

  var at = starts, staged = @staged
  while staged + run_count <= stage_size {
    for run in 0..run_count {
      size = if at[run] < ends[run] { @stage(line_at(bytes, at[run]), staged + run) } else { 0 }
      if size == 0 {
        (starts, @staged) = (at, staged + run)
        return run
      }

      at[run] += size
      bytes.prefetch(at[run] + 4 * line_size)
    }

    staged += run_count
  }

  (starts, @staged) = (at, staged)
  none
}

// Returns the line's size, or zero if its shape isn't known.
inline fn Shapes.stage(edit self, line: Line, row: Size) -> Size {
  require row < stage_size

  (feeds, slot) = look_at(line)
  shape = @known[@slots[slot]]

  // This subtraction has its own loop because that's what gets `gather` a version for AVX-512.
  var excess: Line = [0; line_size]
  for k in 0..line_size { excess[k] = line[k] -% shape.least[k] }
  if feeds == 0 or masks.bitmask_x64(k => excess[k] > shape.spans[k]) != 0 { return 0 }

  var picked: Line = [0; line_size]
  for k in 0..line_size { picked[k] = line[Int(shape.picks[k] & 63)] }
  for k in 0..extras_size { @extras[row * extras_size + k] = picked[k] }
  for k in 0..word_size { @words[row * word_size + k] = picked[word_start + k] }
  for k in 0..digits_size { @digits[row * digits_size + k] = picked[digits_start + k] }
  feeds.trailing_zeros() + 1
}

// Returns false if a staged word isn't a status.
fn Shapes.unstage(edit self, columns: [Column?], edit rows: Rows) -> Bool {
  var is_valid = true
  rows.extend_by(@staged, (edit entries, edit in_buckets, edit families) => {
    least = @convert(edit entries, edit in_buckets, edit families)
    if columns.has(:filing) { is_valid = @add_statuses(edit families[..@staged]) }
    least
  })

  @staged = 0
  is_valid
}

// Each status as it's staged, filled out with line feeds.
const status_words: List<u64> =
  Status.all.map(status => status.name.pad_end(word_size, '\n').bytes.load_le64(0))

// Gives each family, which so far is only a size, its status. Returns false if one has none.
simd fn Shapes.add_statuses(self, edit families: [Family]) -> Bool {
  require families.size <= stage_size

  var highest: u64 = 0
  for at, edit family in families {
    word = @words.load_le64(at * word_size)
    var found: u64 = status_count
    for status in 0..status_count {
      if word == status_words[status] { found = u64(status) }
    }

    highest = max(highest, found)
    if found < status_count { family = u16(found) * size_count + family % size_count }
  }

  highest < status_count
}

const fill_digits = fill_width * digits_size

// Turns the staged digits into numbers, `fill_width` lines at a time, and returns the least weight.
simd fn Shapes.convert(
  self,
  edit entries: [Entry],
  edit in_buckets: [u16],
  edit families: [Family],
) -> u32 {
  require entries.size <= stage_size, in_buckets.size == entries.size, families.size == entries.size
  claim every at in 0..entries.size / fill_width * fill_width {
    is_in_bucket(entries[at], in_buckets[at]) and result <= entries[at].weight
  }

  var least = [u32.max_value(); fill_width]
  for group in 0..entries.size / fill_width {
    invariant every at in 0..fill_width * group { is_in_bucket(entries[at], in_buckets[at]) }
    invariant every at in 0..fill_width * group { least[at % fill_width] <= entries[at].weight }

    first = fill_width * group
    var ones: [Digit; fill_digits] = [0; fill_digits]
    var twos: [TwoDigits; fill_digits / 2] = [0; fill_digits / 2]
    var fours: [FourDigits; fill_digits / 4] = [0; fill_digits / 4]
    var packed: [PackedFour; fill_digits / 4] = [0; fill_digits / 4]
    var eights: [EightDigits; fill_digits / 8] = [0; fill_digits / 8]
    for k in 0..fill_digits { ones[k] = digit(@digits[first * digits_size + k]) }
    for k in 0..fill_digits / 2 { twos[k] = i16(ones[2 * k]) * 10 + i16(ones[2 * k + 1]) }
    for k in 0..fill_digits / 4 { fours[k] = i32(twos[2 * k]) * 100 + i32(twos[2 * k + 1]) }
    for k in 0..fill_digits / 4 { packed[k] = i16(fours[k]) }
    for k in 0..fill_digits / 8 {
      eights[k] = i32(packed[2 * k]) * 10_000 + i32(packed[2 * k + 1])
    }

    var extras = [u8(0); fill_width * extras_size]
    for k in 0..fill_width * extras_size { extras[k] = digit(@extras[first * extras_size + k]) }

    var incomes = [i32(0); fill_width], weights = [u32(0); fill_width], sizes = [u32(0); fill_width]
    for k in 0..fill_width {
      (tops, sign) =
        (extras.load_le32(k * extras_size), extras.load_le32(k * extras_size + income_sign))
      cents = digit_in(tops, income_top) * 100_000_000 + eights[2 * k]
      incomes[k] = if sign != 0 { -cents } else { cents }
      weights[k] = u32(digit_in(tops, weight_top) * 100_000_000 + eights[2 * k + 1])
      sizes[k] = u32(digit_in(tops, adults_digit) * family_side + digit_in(tops, children_digit))
      least[k] = min(least[k], weights[k])
    }

    for k in 0..fill_width {
      entries[first + k].income = incomes[k]
      entries[first + k].weight = weights[k]
    }

    for k in 0..fill_width { in_buckets[first + k] = buckets.of_lane(incomes[k]) }
    for k in 0..fill_width { families[first + k] = u16(sizes[k]) }
  }

  var lightest = least[0]
  for k in 0..fill_width { lightest = min(lightest, least[k]) }
  lightest
}

// A digit's value is its low four bits, and these are the ranges that follow from that alone.
type Digit = u8 where it <= 15
type TwoDigits = i16 where 0 <= it <= 15 * 11
type FourDigits = i32 where 0 <= it <= 15 * 1111
type PackedFour = i16 where 0 <= it <= 15 * 1111
type EightDigits = i32 where 0 <= it <= 15 * 11_111_111

// A line feed counts as zero, and a minus sign doesn't.
inline fn digit(byte: u8) -> Digit { byte.saturating_sub(0x20) & 15 }

inline fn digit_in(word: u32, position: Size) -> i32 { i32((word >> (8 * position)) & 15) }
