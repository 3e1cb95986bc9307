fn effective_sample_of(amounts: [i128]) -> Int? { Spread.among(amounts).effective_sample() }

test effective_sample_of {
  []              => none
  [0, 0]          => none
  [0, -7, 0]      => 1
  [5, -5, 5]      => 3
  [1, 1, 1, 2]    => 4  // 3.57
  [1, 1, 2, 3]    => 3  // 3.27
  [1, 1, 1, 1, 2] => 5  // 4.5
}

test "equal amounts count as themselves, however large or small" {
  amount: i128 = each(1, -3, half_base - 1, half_base, base / 1000)
  count = each(1, 29, 30, 1000)
  expect effective_sample_of(List.filled(count, amount)) == count
}

test "squares are exact" (factors: List<(Int, i32)>) {
  amounts = factors.map(((large, small)) => i128(large) * small)
  var expected = big.Integer.from_int(0)
  for amount in amounts.map(amount => big.Integer.from_i128(amount)) {
    expected = expected.add(amount.mul(amount))
  }

  expect Spread.among(amounts).squares.to_big() == expected
}
