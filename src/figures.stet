// Writes numbers for the report.
import ./units

// Totals can be too large for Int's own `with_commas`.
fn with_commas(number: i128) -> Text {
  require number >= 0

  if Int.of(number) is some(small) { return small.with_commas() }
  "{with_commas(number / 1000)},{Int(number % 1000).zero_pad(3)}"
}

pub fn dollars(cents: i128) -> Text {
  sign = if cents < 0 { "-" } else { "" }
  "{sign}${with_commas(cents.abs() / 100)}.{Int(cents.abs() % 100).zero_pad(2)}"
}

// A weight, to the nearest whole household.
pub fn households(weight: i128) -> Text { with_commas(units.rounded(weight)) }

// One weight as a percentage of another, or a dash if that one is zero.
pub fn share(part: i128, whole: i128) -> Text {
  per_thousand = (part * 1000).div_round(whole, :half_up) else return "-"
  "{per_thousand / 10}.{per_thousand % 10}%"
}

// A weighted total for each real household, or a dash if there are none.
pub fn average(cents: i128, weight: i128) -> Text {
  dollars((cents * units.one).div_round(weight, :half_up) else return "-")
}
