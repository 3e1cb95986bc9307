test rounded {
  0       => 0
  4999    => 0
  5000    => 1
  25_000  => 3
  -4999   => 0
  -5000   => -1
  -25_000 => -3
}

test parse_income {
  "0"                    => 0
  "12"                   => 1200
  "12.5"                 => 1250
  "12.3400"              => 1234
  "-0.07"                => -7
  "1000000000000"        => 100_000_000_000_000
  "-1000000000000"       => -100_000_000_000_000
  "1000000000000.01"     => none
  "9223372036854775807"  => none
  "99999999999999999999" => none
}

test "what isn't an exact amount is refused" {
  text = each("", "-", ".", "12.345", "1,000", "$5", "1e-3", "--1", "1.-5", "1.2.3", "NA", " 1")
  expect parse_income(text) is none
}

test parse_cents {
  "4000"  => 400_000
  "-0.01" => none
  "1e3"   => none
}

test parse_weight {
  "1"          => 10_000
  "1234.5678"  => 12_345_678
  "1000000000" => 10_000_000_000_000
  "1000000001" => none
  "0.00001"    => none
  "-1"         => none
}

test parse_people {
  "2"   => 2
  "2.0" => 2
  "2.5" => none
  "256" => none
}

test parse_rate {
  "39.6%"   => 3960
  "100%"    => 10_000
  "100.01%" => none
  "-1%"     => none
  "0.2"     => none
}

test "an amount reads back from its dollars and cents" (cents: Cents) {
  expect parse_cents("{cents / 100}.{(cents % 100).zero_pad(2)}") == cents
  expect parse_income("-{cents / 100}.{(cents % 100).zero_pad(2)}") == -cents
}
