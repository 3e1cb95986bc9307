test dollars {
  0           => "$0.00"
  -5          => "-$0.05"
  123_456_789 => "$1,234,567.89"
}

expect dollars(i128(1_000_000_000_000_000) * 1_000_000_000 + 7)
  == "$10,000,000,000,000,000,000,000.07"

test millions {
  0               => "$0.0m"
  186_833_045_531 => "$1,868.3m"
  -16_479_776_879 => "-$164.8m"
  24_999_999      => "$0.2m"
  25_000_000      => "$0.3m"
  -25_000_000     => "-$0.3m"
  -4_999_999      => "$0.0m"
  -5_000_000      => "-$0.1m"
  99_995_000_000  => "$1,000.0m"
}

expect millions(i128(1_000_000_000_000_000) * 1_000_000_000_000 + 5_000_000)
  == "$10,000,000,000,000,000,000.1m"

test households {
  14_999     => "1"
  12_345_000 => "1,235"
}

test share {
  2, 3 => "66.7%"
  3, 3 => "100.0%"
  0, 0 => "-"
}

test average {
  1000, 30_000 => "$3.33"
  -5, 20_000   => "-$0.03"
  0, 0         => "-"
}
