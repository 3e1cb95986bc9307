// The numbers that the program works in. Each is a whole count of a small unit, so sums are exact.

// Rates and weights are counted in ten-thousandths: this is both 100% and one household.
pub const one = 10_000

// A trillion dollars, and a billion households. No real figure comes near either, and they keep
// weighted totals far inside an i128.
pub const max_cents = 100_000_000_000_000
pub const max_weight = 1_000_000_000 * one

pub type Cents = Int where 0 <= it <= max_cents
pub type Income = Int where -max_cents <= it <= max_cents
pub type Rate = Int where 0 <= it <= one
pub type Weight = Int where 0 <= it <= max_weight

// The whole number that's nearest to some ten-thousandths, with halves going away from zero.
pub spec fn nearest(ten_thousandths: Int) -> Int {
  size = (ten_thousandths.abs() + 5000) / 10_000
  if ten_thousandths < 0 { -size } else { size }
}

// Divides by `one`, to the nearest whole number. Halves go away from zero, as in a spreadsheet.
pub fn rounded(ten_thousandths: i128) -> i128 {
  claim result == nearest(ten_thousandths)
  claim -5000 <= result * 10_000 - ten_thousandths <= 5000
  claim if ten_thousandths >= 0 {
    result * 10_000 - ten_thousandths != -5000
  } else {
    result * 10_000 - ten_thousandths != 5000
  }

  (ten_thousandths + if ten_thousandths < 0 { -one / 2 } else { one / 2 }) / one
}

// Reads a decimal such as "-12.5" or ".5", times ten to the power of `places`. It never rounds, so
// that has to be a whole number.
fn parse_fixed(text: [u8], places: Int) -> Int? {
  unsigned = text.strip_prefix("-") else text
  (whole, after_point) = unsigned.cut('.')
  fraction = after_point else []
  (size, kept) = (whole.size + fraction.size, whole.size + places)
  if size == 0 { return none }

  var count = 0
  for at in 0..size {
    byte = if at < whole.size { whole[at] } else { fraction[at - whole.size] }
    digit = try byte.to_digit(10)
    if at < kept {
      count = try (try count.checked_mul(10)).checked_add(digit)
    } else if digit != 0 {
      return none
    }
  }

  if count == 0 { return 0 }
  for _ in size..kept { count = try count.checked_mul(10) }
  if unsigned.size < text.size { -count } else { count }
}

const exponent_letters = ascii_set("eE")

// Reads a number in a household file, which may have an exponent, as a count of its `places`th
// decimal place.
pub fn parse_scientific(text: [u8], places: Size) -> Int? {
  at = text.find_in(exponent_letters) else return parse_fixed(text, places)
  exponent = text[at + 1..]
  digits = if exponent.first() is some('+' | '-') { exponent[1..] } else { exponent }

  // No text has enough digits to offset an exponent that's clamped, so that changes no answer.
  power = try digits.parse_size_clamped()
  parse_fixed(text[..at], if exponent[0] == '-' { places - power } else { places + power })
}

// A number in a rules file has no exponent, and has a digit before any point.
fn parse_hundredths(text: [u8]) -> Int? {
  if text.starts_with(".") or text.starts_with("-.") { none } else { parse_fixed(text, 2) }
}

pub fn parse_cents(dollars: [u8]) -> Cents? { Cents.of(try parse_hundredths(dollars)) }

pub fn parse_rate(percentage: [u8]) -> Rate? {
  Rate.of(try parse_hundredths(try percentage.strip_suffix("%")))
}
