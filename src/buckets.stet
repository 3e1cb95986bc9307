// Divides incomes into narrow buckets, and the buckets into wide bands.
//
// A bucket is $2.56 wide at first, and later about a thousandth of its income. The first holds all
// negative incomes, and the last has no top but the largest income.
import ./units { Income }

const per_doubling = 1024

pub const bucket_count = 13 * per_doubling + 1

// Each band costs memory, and each bracket or phase-out that begins inside one costs time. Most of
// those begin from $8,000 to $1.3 million, so there the bands are a quarter of a doubling wide.
pub const band_count = 1 + 28 + 4

pub type Bucket = Int where 0 <= it < bucket_count
pub type Band = Int where 0 <= it < band_count

// The income at which a bucket starts. After the last bucket, it's above every income.
pub spec fn edge(bucket: Int) -> Int {
  opaque

  if bucket <= 0 { return -units.max_cents }
  if bucket >= bucket_count { return units.max_cents + 1 }
  256 * ((per_doubling + bucket % per_doubling) * (1 << (bucket / per_doubling)) - per_doubling - 1)
}

pub proof fn edges_rise(lower: Int, higher: Int) {
  about edge(lower), edge(higher)
  claim if lower <= higher { edge(lower) <= edge(higher) }
  claim edge(0) == -units.max_cents and edge(bucket_count) == units.max_cents + 1

  decreases max(higher - lower, 0)

  if lower < higher { edges_rise(lower, higher - 1) }
}

// The bucket is a logarithm: the number of doublings, and then the next ten binary digits.
pub inline fn of_lane(income: i32) -> u16 {
  claim result < bucket_count and edge(result) <= income < edge(result + 1)

  steps = u32(max(income >> 8, -1) + 1 + per_doubling)
  doublings = u32((steps / (2 * per_doubling)).bit_width())
  u16(doublings * per_doubling + (steps >> doublings) - per_doubling)
}

pub fn of_income(income: Income) -> Bucket {
  claim edge(result) <= income < edge(result + 1)

  Int(of_lane(i32(income.clamp(-1, Int(i32.max_value())))))
}

pub fn lowest_income(bucket: Bucket) -> Income {
  claim result == edge(bucket)

  if bucket == 0 { return -units.max_cents }
  steps = (per_doubling + bucket % per_doubling) << (bucket / per_doubling)
  (steps - per_doubling - 1) << 8
}

pub fn highest_income(bucket: Bucket) -> Income {
  claim result + 1 == edge(bucket + 1)

  if bucket + 1 == bucket_count { units.max_cents } else { lowest_income(bucket + 1) - 1 }
}

fn band_start(band: Size) -> Size {
  match band {
    0 => 0
    1..=28 => 2 * per_doubling + (band - 1) * per_doubling / 4
    29..=32 => (band - 20) * per_doubling
    else => bucket_count
  }
}

pub fn band_of(bucket: Bucket) -> Band {
  claim has_bucket(result, bucket)

  doublings = bucket / per_doubling
  match doublings {
    0..=1 => 0
    2..=8 => 1 + (bucket - 2 * per_doubling) * 4 / per_doubling
    else => min(doublings + 20, band_count - 1)
  }
}

pub spec fn has_bucket(band: Band, bucket: Int) -> Bool {
  band_start(band) <= bucket < band_start(band + 1)
}

pub spec fn is_in_band(income: Int, band: Band) -> Bool {
  edge(band_start(band)) <= income < edge(band_start(band + 1))
}

// Returns the band's lowest and highest incomes.
pub fn band_incomes(band: Band) -> (Income, Income) {
  claim every income: Income { is_in_band(income, band) == (result.0 <= income <= result.1) }

  (lowest_income(band_start(band)), highest_income(band_start(band + 1) - 1))
}
