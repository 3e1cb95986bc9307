// Divides incomes into narrow buckets, and the buckets into wide bands.
//
// A bucket is $2.56 wide at first, and later about a thousandth of its income. The first holds all
// negative incomes, and the last has no top but the largest income.
import ./units { Income }

const per_doubling = 1024

pub const bucket_count = 13 * per_doubling + 1

// Each band costs memory, and each bracket or phase-out that begins inside one costs time. Most of
// those begin from $8,000 to $1.3 million, so there the bands are a quarter of a doubling wide.
const band_starts: List<Int> = [0]
  + List.filled_by(28, at => 2 * per_doubling + at * per_doubling / 4)
  + List.filled_by(4, at => (9 + at) * per_doubling)

pub const band_count = 1 + 28 + 4

pub type Bucket = Int where 0 <= it < bucket_count
pub type Band = Int where 0 <= it < band_count

// A float's exponent and first ten digits are the logarithm that's wanted, in one instruction.
pub inline fn of_lane(income: i32) -> u16 {
  steps = F32(max(income >> 8, -1) + 1 + per_doubling)
  u16((steps.bits() >> 13) - (F32(per_doubling).bits() >> 13))
}

pub fn of_income(income: Income) -> Bucket {
  Int(of_lane(i32(income.clamp(-1, Int(i32.max_value())))))
}

pub fn lowest_income(bucket: Bucket) -> Income {
  if bucket == 0 { return -units.max_cents }
  steps = (per_doubling + bucket % per_doubling) << (bucket / per_doubling)
  (steps - per_doubling - 1) << 8
}

pub fn highest_income(bucket: Bucket) -> Income {
  if bucket + 1 == bucket_count { units.max_cents } else { lowest_income(bucket + 1) - 1 }
}

const bands: List<u8> = List.filled_by(bucket_count, bucket => {
  u8(band_starts.partition_point(start => start <= bucket) - 1)
})

pub fn band_of(bucket: Bucket) -> Band { Int(bands[bucket]) }

// Returns the band's lowest and highest incomes.
pub fn band_incomes(band: Band) -> (Income, Income) {
  end = band_starts.get(band + 1) else bucket_count
  (lowest_income(band_starts[band]), highest_income(end - 1))
}
