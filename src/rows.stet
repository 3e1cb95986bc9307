// A batch of households, in the form that they're dealt out in.
import ./buckets
import ./household { Household, Profile, Status, status_count }
import ./lanes { Entry }

// A household's status and size, as `filing * size_count + adults * family_side + children`.
pub type Family = u16 where it < family_count

pub const family_side = 16
pub const size_count = family_side * family_side
pub const family_count = status_count * size_count

inline fn family_of(household: Household) -> Family {
  require max(household.adults, household.children) < family_side

  u16(Int(household.filing) * size_count + household.adults * family_side + household.children)
}

pub fn adults_of(family: Family) -> u8 { u8(family % size_count / family_side) }

pub fn profile_of(family: Family) -> Profile {
  Profile { filing: Status.all[family / size_count], children: u8(family % family_side) }
}

pub fn household_of(entry: Entry, family: Family) -> Household {
  Household {
    income: entry.income,
    weight: entry.weight,
    adults: adults_of(family),
    children: profile_of(family).children,
    filing: profile_of(family).filing,
  }
}

// The first `size` items of each column are in use. Households that don't fit them are in `wide`.
pub type Rows {
  pub readonly size: Size = 0,
  pub readonly entries: List<Entry> = [],
  pub readonly buckets: List<u16> = [],
  pub readonly families: List<Family> = [],
  pub readonly wide: List<Household> = [],
  pub readonly weightless: Size = 0,  // how many were left out for a weight of zero
} where size <= entries.size and buckets.size == entries.size and families.size == entries.size
  claim every at in 0..@size { is_in_bucket(@entries[at], @buckets[at]) }

  // The lanes take an entry with no weight for padding.
  claim every at in 0..@size { @entries[at].weight > 0 }
  claim every household in @wide { household.weight > 0 }

pub spec fn is_in_bucket(entry: Entry, bucket: Int) -> Bool {
  0 <= bucket < buckets.bucket_count
    and buckets.edge(bucket) <= entry.income < buckets.edge(bucket + 1)
}

// The households that are in the columns.
pub spec fn Rows.packed(self) -> [Household] {
  range_list(0, @size).map(at => household_of(@entries[at], @families[at]))
}

pub spec fn Rows.households(self) -> [Household] { @packed() + @wide }

pub fn Rows.new() -> Rows { Rows {} }

pub fn Rows.clear(edit self) {
  (@size, @weightless) = (0, 0)
  @wide.clear()
}

fn Rows.make_room(edit self, count: Size) {
  if @size + count <= @entries.size { return }
  room = max(@size + count, @entries.size * 5 / 4)
  @entries.grow_to(room, Entry {})
  @buckets.grow_to(room, 0)
  @families.grow_to(room, 0)
}

pub inline fn Rows.push(edit self, household: Household) {
  // A household is either kept as it is, or counted as having no weight.
  claim @weightless == old @weightless + Int(household.weight == 0)
  claim is_permutation(
    @households(),
    old @households() + if household.weight > 0 { [household] } else { [] },
  )

  if household.weight == 0 {
    @weightless += 1
  } else if i32.of(household.income) is some(income)
      and u32.of(household.weight) is some(weight)
      and max(household.adults, household.children) < family_side {
    @push_entry(Entry { income, weight }, family_of(household))
  } else {
    @wide.push(household)
  }
}

inline fn Rows.push_entry(edit self, entry: Entry, family: Family) {
  proved require entry.weight > 0
  claim @packed() == old @packed() + [household_of(entry, family)]

  if @size == @entries.size { @make_room(1) }
  @entries[@size] = entry
  @buckets[@size] = buckets.of_lane(entry.income)
  @families[@size] = family
  @size += 1
}

// `extend_by` has households written this many at a time.
pub const fill_width = 16

// Adds `count` households, which `fill` writes along with enough spare ones to make a multiple of
// `fill_width`. It returns the least weight that it wrote.
pub inline fn Rows.extend_by(
  edit self,
  count: Size,
  fill: fn(edit [Entry], edit [u16], edit [Family]) -> u32,
) {
  (start, end) = (@size, @size + count.round_up(fill_width))
  @make_room(end - start)
  least = fill(edit @entries[start..end], edit @buckets[start..end], edit @families[start..end])
  if least == 0 { @add_those_with_weight(count) } else { @size += count }
}

fn Rows.add_those_with_weight(edit self, count: Size) {
  require @size + count <= @entries.size
  proved require every at in @size..@size + count { is_in_bucket(@entries[at], @buckets[at]) }

  var kept = @size
  for at in @size..@size + count {
    entry = @entries[at]
    (@entries[kept], @buckets[kept], @families[kept]) = (entry, @buckets[at], @families[at])
    kept += Int(entry.weight > 0)
  }

  @weightless += @size + count - kept
  @size = kept
}
