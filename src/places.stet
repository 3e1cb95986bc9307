// Numbers the cells. Each is for one size and status, one tenth and one band of income.
import ./buckets { Bucket, band_count }
import ./formula { Class }
import ./lanes { Entry }
import ./rows { Family, family_count }
import ./tenths { Tenth }

// A tenth and a band as one number, or `undecided`.
pub type Place = u16 where it <= undecided
pub const undecided = 10 * band_count

pub fn place_of(tenth: Tenth, bucket: Bucket) -> Place {
  claim result / band_count == tenth and buckets.has_bucket(result % band_count, bucket)

  u16(tenth * band_count + buckets.band_of(bucket))
}

// A family and a place as one number.
pub type Cell = Int where 0 <= it < cell_count
pub const cell_count = family_count * (undecided + 1)

pub fn cell_of(family: Family, place: Place) -> Cell {
  claim family_in(result) == family and place_in(result) == place

  Int(family) * (undecided + 1) + place
}

pub fn family_in(cell: Cell) -> Family { u16(cell / (undecided + 1)) }
pub fn place_in(cell: Cell) -> Place { u16(cell % (undecided + 1)) }

pub fn tenth_in(cell: Cell) -> Tenth? { Tenth.of(place_in(cell) / band_count) }

pub spec fn is_in_band(income: Int, place: Place) -> Bool {
  buckets.is_in_band(income, place % band_count)
}

pub fn class_of(cell: Cell) -> Class {
  claim never panics
  claim every entry: Entry {
    if is_in_band(entry.income, place_in(cell)) {
      result.has(rows.household_of(entry, family_in(cell)))
    }
  }

  (lowest, highest) = buckets.band_incomes(place_in(cell) % band_count)
  Class {
    adults: rows.adults_of(family_in(cell)),
    profile: rows.profile_of(family_in(cell)),
    lowest: max(lowest, 0),
    highest: min(highest, formula.max_lane_cents),
  }
}
