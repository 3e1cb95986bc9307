// Writes numbers for the report.
import ./units

// Totals can be too large for Int's own `with_commas`.
fn with_commas(number: i128) -> Text {
  require number >= 0

  if Int.of(number) is some(small) { return small.with_commas() }
  "{with_commas(number / 1000)},{Int(number % 1000).zero_pad(3)}"
}

pub fn dollars(cents: i128) -> Text {
  sign = if cents < 0 { "-" } else { "" }
  "{sign}${with_commas(cents.abs() / 100)}.{Int(cents.abs() % 100).zero_pad(2)}"
}

const tenth_of_a_million = 10_000_000  // In cents.

// Rounds to the nearest $100,000, and is still in cents. Halves go away from zero.
fn round_for_millions(cents: i128) -> i128 {
  claim result % 10_000_000 == 0 and (result - cents).abs() <= 5_000_000
  claim if (result - cents).abs() == 5_000_000 { result.abs() > cents.abs() }

  // A cost never turns into a saving, or the reverse.
  claim if result != 0 { (result < 0) == (cents < 0) }

  size = (cents.abs() + tenth_of_a_million / 2) / tenth_of_a_million * tenth_of_a_million
  if cents < 0 { -size } else { size }
}

pub fn millions(cents: i128) -> Text {
  tenths = round_for_millions(cents) / tenth_of_a_million
  sign = if tenths < 0 { "-" } else { "" }
  "{sign}${with_commas(tenths.abs() / 10)}.{tenths.abs() % 10}m"
}

// What has to be added to some amounts, as they're shown in millions, to make their total as shown.
pub fn lost_in_millions(amounts: [i128]) -> i128 {
  round_for_millions(amounts.sum()) - amounts.sum(round_for_millions)
}

// A weight, to the nearest whole household.
pub fn households(weight: i128) -> Text { with_commas(units.rounded(weight)) }

// One weight as a percentage of another, or a dash if that one is zero.
pub fn share(part: i128, whole: i128) -> Text {
  per_thousand = (part * 1000).div_round(whole, :half_up) else return "-"
  "{per_thousand / 10}.{per_thousand % 10}%"
}

// A weighted total for each real household, or a dash if there are none.
pub fn average(cents: i128, weight: i128) -> Text {
  dollars((cents * units.one).div_round(weight, :half_up) else return "-")
}
