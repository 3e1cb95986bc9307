// A batch of households, in the form that they're dealt out in.
import ./buckets
import ./household { Household }
import ./lanes { Entry }

// A household's size, as `adults * family_side + children`.
pub type Family = u8

pub const family_side = 16
pub const family_count = family_side * family_side

pub fn adults_of(family: Family) -> u8 { family / family_side }
pub fn children_of(family: Family) -> u8 { family % family_side }

pub fn household_of(entry: Entry, family: Family) -> Household {
  Household {
    income: entry.income,
    weight: entry.weight,
    adults: adults_of(family),
    children: children_of(family),
  }
}

// The first `size` items of each column are in use. Households that don't fit them are in `wide`.
pub type Rows {
  pub readonly size: Size = 0,
  pub readonly entries: List<Entry> = [],
  pub readonly buckets: List<u16> = [],
  pub readonly families: List<Family> = [],
  pub readonly wide: List<Household> = [],
  pub readonly weightless: Size = 0,  // how many were left out for a weight of zero
} where size <= entries.size and buckets.size == entries.size and families.size == entries.size

pub spec fn Rows.narrow(self) -> [Household] {
  range_list(0, @size).map(at => household_of(@entries[at], @families[at]))
}

pub spec fn Rows.households(self) -> [Household] { @narrow() + @wide }

pub fn Rows.new() -> Rows { Rows {} }

pub fn Rows.clear(edit self) {
  (@size, @weightless) = (0, 0)
  @wide.clear()
}

fn Rows.make_room(edit self, count: Size) {
  if @size + count <= @entries.size { return }
  room = max(@size + count, @entries.size * 5 / 4)
  @entries.grow_to(room, Entry {})
  @buckets.grow_to(room, 0)
  @families.grow_to(room, 0)
}

pub inline fn Rows.push(edit self, household: Household) {
  if household.weight == 0 {
    @weightless += 1
  } else if i32.of(household.income) is some(income)
      and u32.of(household.weight) is some(weight)
      and max(household.adults, household.children) < family_side {
    @push_entry(Entry { income, weight }, household.adults * family_side + household.children)
  } else {
    @wide.push(household)
  }
}

pub inline fn Rows.push_entry(edit self, entry: Entry, family: Family) {
  if @size == @entries.size { @make_room(1) }
  @entries[@size] = entry
  @buckets[@size] = buckets.of_lane(entry.income)
  @families[@size] = family
  @size += 1
}

// Adds `count` households, which `fill` writes along with enough spare ones to make a multiple of
// 16. It returns the least weight that it wrote.
pub inline fn Rows.extend_by(
  edit self,
  count: Size,
  fill: fn(edit [Entry], edit [u16], edit [Family]) -> u32,
) {
  (start, end) = (@size, @size + count.round_up(16))
  @make_room(end - start)
  least = fill(edit @entries[start..end], edit @buckets[start..end], edit @families[start..end])
  @size += count
  if least == 0 { @drop_weightless(start) }
}

fn Rows.drop_weightless(edit self, start: Size) {
  var kept = start
  for at in start..@size {
    entry = @entries[at]
    (@entries[kept], @buckets[kept], @families[kept]) = (entry, @buckets[at], @families[at])
    kept += Int(entry.weight > 0)
  }

  @weightless += @size - kept
  @size = kept
}
