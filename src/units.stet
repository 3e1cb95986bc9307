// The numbers that the program works in. Each is a whole count of a small unit, so sums are exact.

// Rates and weights are counted in ten-thousandths: this is both 100% and one household.
pub const one = 10_000

// A trillion dollars, and a billion households. No real figure comes near either, and they keep
// weighted totals far inside an i128.
pub const max_cents = 100_000_000_000_000
pub const max_weight = 1_000_000_000 * one

pub type Cents = Int where 0 <= it <= max_cents
pub type Income = Int where -max_cents <= it <= max_cents
pub type Rate = Int where 0 <= it <= one
pub type Weight = Int where 0 <= it <= max_weight

// The whole number that's nearest to some ten-thousandths, with halves going away from zero.
pub spec fn nearest(ten_thousandths: Int) -> Int {
  size = (ten_thousandths.abs() + 5000) / 10_000
  if ten_thousandths < 0 { -size } else { size }
}

// Divides by `one`, to the nearest whole number. Halves go away from zero, as in a spreadsheet.
pub fn rounded(ten_thousandths: i128) -> i128 {
  claim result == nearest(ten_thousandths)
  claim -5000 <= result * 10_000 - ten_thousandths <= 5000
  claim if ten_thousandths >= 0 {
    result * 10_000 - ten_thousandths != -5000
  } else {
    result * 10_000 - ten_thousandths != 5000
  }

  (ten_thousandths + if ten_thousandths < 0 { -one / 2 } else { one / 2 }) / one
}

// Reads a decimal such as "-12.5" as a count of its `places`th decimal place. It never rounds, so
// any further digits have to be zeros.
fn parse_fixed(text: [u8], places: Size) -> Int? {
  unsigned = text.strip_prefix("-") else text
  (whole, fraction) = unsigned.cut('.')
  var count = try whole.parse_digits(10)
  digits = fraction else []
  for place in 0..max(places, digits.size) {
    digit = if place < digits.size { try digits[place].to_digit(10) } else { 0 }
    if place < places {
      count = try (try count.checked_mul(10)).checked_add(digit)
    } else if digit != 0 {
      return none
    }
  }

  if unsigned.size < text.size { -count } else { count }
}

pub fn parse_cents(dollars: [u8]) -> Cents? { Cents.of(try parse_fixed(dollars, 2)) }
pub fn parse_income(dollars: [u8]) -> Income? { Income.of(try parse_fixed(dollars, 2)) }
pub fn parse_weight(households: [u8]) -> Weight? { Weight.of(try parse_fixed(households, 4)) }
pub fn parse_people(count: [u8]) -> u8? { u8.of(try parse_fixed(count, 0)) }

pub fn parse_rate(percentage: [u8]) -> Rate? {
  Rate.of(try parse_fixed(try percentage.strip_suffix("%"), 2))
}
