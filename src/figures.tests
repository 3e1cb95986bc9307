test dollars {
  0           => "$0.00"
  -5          => "-$0.05"
  123_456_789 => "$1,234,567.89"
}

expect dollars(i128(1_000_000_000_000_000) * 1_000_000_000 + 7)
  == "$10,000,000,000,000,000,000,000.07"

test households {
  14_999     => "1"
  12_345_000 => "1,235"
}

test share {
  2, 3 => "66.7%"
  3, 3 => "100.0%"
  0, 0 => "-"
}

test average {
  1000, 30_000 => "$3.33"
  -5, 20_000   => "-$0.03"
  0, 0         => "-"
}
