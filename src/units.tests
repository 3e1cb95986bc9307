test rounded {
  0       => 0
  4999    => 0
  5000    => 1
  25_000  => 3
  -4999   => 0
  -5000   => -1
  -25_000 => -3
}

test parse_cents {
  "4000"  => 400_000
  "-0.01" => none
  "1e3"   => none
}

test parse_rate {
  "39.6%"   => 3960
  "100%"    => 10_000
  "100.01%" => none
  "-1%"     => none
  "0.2"     => none
}

test "an amount reads back from its dollars and cents" (cents: Cents) {
  expect parse_cents("{cents / 100}.{(cents % 100).zero_pad(2)}") == cents
}
