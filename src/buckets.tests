test "the buckets follow each other with no gap" {
  expect lowest_income(0) == -units.max_cents and highest_income(0) == -1
  for bucket in 0..bucket_count {
    expect of_income(lowest_income(bucket)) == bucket
    expect of_income(highest_income(bucket)) == bucket
  }
}

test "an income lies in its bucket and its band" (income: Income, small: i32) {
  for cents in [income, Int(small)] {
    bucket = of_income(cents)
    (lowest, highest) = band_incomes(band_of(bucket))
    expect lowest <= lowest_income(bucket) <= cents <= highest_income(bucket) <= highest
  }
}
