// Says how far the cutoffs may yet move, if the households so far are a fair sample of them all.
import ./lanes { Entry }
import ./rows { Rows }

// Chance alone takes a cutoff this many standard errors away about once in 150,000 times.
const standard_errors = 4.5

// Fewer households than this would leave most of the rest in doubt.
const first_review = 2048

pub type Forecast { count: Size = 0, next_review: Size = first_review, squared_weights: F64 = 0.0 }

pub fn Forecast.new() -> Forecast { Forecast {} }

// Each time that the sample has doubled, this returns the doubt for `Windows.narrowed`.
pub fn Forecast.add(edit self, rows: Rows) -> F64? {
  @count += rows.size + rows.wide.size
  @squared_weights += squared_weights(rows.entries[..rows.size])
  for household in rows.wide { @squared_weights += F64(household.weight).powi(2) }
  if @count < @next_review { return none }

  @next_review = 2 * @count
  standard_errors * @squared_weights.sqrt()
}

simd fn squared_weights(entries: [Entry]) -> F64 {
  var sums = [0.0; 32], total = 0.0
  for row in 0..entries.size / 32 {
    for k in 0..32 {
      weight = F64(entries[32 * row + k].weight)
      sums[k] = weight.mul_add(weight, sums[k])
    }
  }

  for sum in sums { total += sum }
  for entry in entries[entries.size / 32 * 32..] { total += F64(entry.weight).powi(2) }
  total
}
