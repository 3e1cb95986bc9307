// Divides incomes into narrow buckets, and the buckets into wide bands.
//
// A bucket is $2.56 wide at first, and later about a thousandth of its income. The first holds all
// negative incomes, and the last has no top but the largest income.
import ./units { Income }

const per_doubling = 1024
const per_band = per_doubling / 4

pub const bucket_count = 13 * per_doubling + 1
pub const band_count = (bucket_count - 1) / per_band + 1

pub type Bucket = Int where 0 <= it < bucket_count
pub type Band = Int where 0 <= it < band_count

// A float's exponent and first ten digits are the logarithm that's wanted, in one instruction.
pub inline fn of_lane(income: i32) -> u16 {
  steps = F32(max(income >> 8, -1) + 1 + per_doubling)
  u16.wrap((steps.bits() >> 13) -% (F32(per_doubling).bits() >> 13))
}

pub fn of_income(income: Income) -> Bucket {
  Int(of_lane(i32(income.clamp(-1, Int(i32.max_value())))))
}

pub fn lowest_income(bucket: Bucket) -> Income {
  if bucket == 0 { return -units.max_cents }
  steps = (per_doubling + bucket % per_doubling) << (bucket / per_doubling)
  (steps - per_doubling - 1) << 8
}

pub fn highest_income(bucket: Bucket) -> Income {
  if bucket + 1 == bucket_count { units.max_cents } else { lowest_income(bucket + 1) - 1 }
}

pub fn band_of(bucket: Bucket) -> Band { bucket / per_band }

// Returns the band's lowest and highest incomes.
pub fn band_incomes(band: Band) -> (Income, Income) {
  (lowest_income(band * per_band), highest_income(min((band + 1) * per_band, bucket_count) - 1))
}
