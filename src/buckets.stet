// Divides incomes into narrow buckets, and the buckets into wide bands.
//
// A bucket is $2.56 wide at first, and later about a thousandth of its income. The first holds all
// negative incomes, and the last has no top but the largest income.
import ./units { Income }

const per_doubling = 1024

pub const bucket_count = 13 * per_doubling + 1

// Each band costs memory, and each bracket or phase-out that begins inside one costs time. Most of
// those begin from $8,000 to $1.3 million, so there the bands are a quarter of a doubling wide.
const band_starts: List<Int> = [0]
  + List.filled_by(28, at => 2 * per_doubling + at * per_doubling / 4)
  + List.filled_by(4, at => (9 + at) * per_doubling)

pub const band_count = 1 + 28 + 4

pub type Bucket = Int where 0 <= it < bucket_count
pub type Band = Int where 0 <= it < band_count

// The income at which a bucket starts. After the last bucket, it's above every income.
pub spec fn edge(bucket: Int) -> Int {
  opaque

  if bucket <= 0 { return -units.max_cents }
  if bucket >= bucket_count { return units.max_cents + 1 }
  256 * ((per_doubling + bucket % per_doubling) * (1 << (bucket / per_doubling)) - per_doubling - 1)
}

pub proof fn edges_rise(lower: Int, higher: Int) {
  about edge(lower), edge(higher)
  claim if lower <= higher { edge(lower) <= edge(higher) }
  claim edge(0) == -units.max_cents and edge(bucket_count) == units.max_cents + 1

  decreases max(higher - lower, 0)

  unfold edge(0)
  unfold edge(bucket_count)
  if lower < higher {
    edges_rise(lower, higher - 1)
    unfold edge(higher - 1)
    unfold edge(higher)
  }
}

// The bucket is a logarithm: the number of doublings, and then the next ten binary digits.
pub inline fn of_lane(income: i32) -> u16 {
  claim result < bucket_count and edge(result) <= income < edge(result + 1)

  steps = u32(max(income >> 8, -1) + 1 + per_doubling)
  doublings = u32((steps / (2 * per_doubling)).bit_width())
  u16(doublings * per_doubling + (steps >> doublings) - per_doubling)
}

pub fn of_income(income: Income) -> Bucket {
  claim edge(result) <= income < edge(result + 1)

  Int(of_lane(i32(income.clamp(-1, Int(i32.max_value())))))
}

pub fn lowest_income(bucket: Bucket) -> Income {
  claim result == edge(bucket)

  if bucket == 0 { return -units.max_cents }
  steps = (per_doubling + bucket % per_doubling) << (bucket / per_doubling)
  (steps - per_doubling - 1) << 8
}

pub fn highest_income(bucket: Bucket) -> Income {
  claim result + 1 == edge(bucket + 1)

  if bucket + 1 == bucket_count { units.max_cents } else { lowest_income(bucket + 1) - 1 }
}

const bands: List<u8> = List.filled_by(bucket_count, bucket => {
  u8(band_starts.partition_point(start => start <= bucket) - 1)
})

pub fn band_of(bucket: Bucket) -> Band { Int(bands[bucket]) }

// Returns the band's lowest and highest incomes.
pub fn band_incomes(band: Band) -> (Income, Income) {
  end = band_starts.get(band + 1) else bucket_count
  (lowest_income(band_starts[band]), highest_income(end - 1))
}
