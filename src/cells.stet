// Deals households into cells, each for one size of household, one tenth and one band of income,
// and tallies a cell whenever it has a block of them. Those whose tenth isn't known yet are held.
import ./buckets { Band, Bucket, band_count, bucket_count }
import ./cutoffs { Census, Cutoffs, Ruler, Windows }
import ./formula { Class, Formula, Schedule }
import ./household { Household }
import ./lanes { Entry, Workspace, block_size, lanes }
import ./rows { Family, Rows, family_count, household_of }
import ./score { Group }
import ./tax { Law }
import ./tenths { Tenth }
import ./units { Income, Weight }

// The laws to compare, in the two forms that they're needed in.
pub type Laws { plain: List<Law>, schedules: List<Schedule> }
  where plain.size > 0 and schedules.size == plain.size

pub fn Laws.of(laws: [Law]) -> Laws {
  require laws.size > 0

  Laws { plain: laws, schedules: laws.map(law => Schedule.of(law)) }
}

pub fn Laws.step_count(self) -> Size { @plain.size - 1 }

// A tenth and a band as one number, or `undecided`.
type Place = u16 where it <= undecided
const undecided = 10 * band_count

fn place_of(tenth: Tenth, bucket: Bucket) -> Place {
  u16(tenth * band_count + buckets.band_of(bucket))
}

data Cell { family: Family, place: Place, formula: Formula? }

fn key_of(family: Family, place: Place) -> Size { Int(family) * (undecided + 1) + place }

fn class_of(family: Family, place: Place) -> Class {
  (lowest, highest) = buckets.band_incomes(place % band_count)
  Class {
    adults: rows.adults_of(family),
    children: rows.children_of(family),
    lowest: max(lowest, 0),
    highest: min(highest, formula.max_cents),
  }
}

data HeldBlock { family: Family, entries: List<Entry> }

// Each cell has the block of `entries` with its own number. `ends` has the position after a cell's
// last entry, by its key, or zero if the cell has never been used.
pub type Cells {
  pub readonly windows: Windows,
  places: List<Place>,  // by bucket
  ends: List<u32>,
  cells: List<Cell> = [],
  entries: List<Entry> = [],
  held: List<HeldBlock> = [],
  wide: List<Household> = [],  // These are held too, wherever their incomes are.
  workspace: Box<Workspace>,   // The heap starts it on a cache line, and the stack doesn't.
  pub readonly weightless: Size = 0,
  pub readonly groups: List<Group>,  // by tenth, and complete once it's finished
}

pub fn Cells.new(laws: Laws, windows: Windows) -> Cells {
  Cells {
    windows,
    places: places_outside(windows),
    ends: List.filled(family_count * (undecided + 1), u32(0)),
    workspace: Box.of(Workspace.new()),
    groups: List.filled(10, Group.empty(laws.step_count())),
  }
}

fn places_outside(windows: Windows) -> List<Place> {
  var places = List<Place>.filled(bucket_count, undecided)
  windows.each_gap((tenth, start, end) => {
    for bucket in start..end { places[bucket] = place_of(tenth, bucket) }
  })

  places
}

pub fn Cells.deal(edit self, batch: Rows, laws: Laws) {
  for at in 0..batch.size {
    @add(batch.entries[at], batch.families[at], @places[batch.buckets[at]], laws)
  }

  @wide.extend(batch.wide)
  @weightless += batch.weightless
}

inline fn Cells.add(edit self, entry: Entry, family: Family, place: Place, laws: Laws) {
  var end = @ends[key_of(family, place)]
  if end % block_size == 0 { end = @start_block(family, place, laws) }
  @entries[end] = entry
  @ends[key_of(family, place)] = end + 1
}

// Empties a full cell, or makes a new one. Returns where its block starts.
fn Cells.start_block(edit self, family: Family, place: Place, laws: Laws) -> u32 {
  end = @ends[key_of(family, place)]
  if end > 0 {
    @pass_on(Int(end) / block_size - 1, laws)
    return end - block_size
  }

  formula = if place == undecided {
    none
  } else {
    Formula.of(class_of(family, place), laws.schedules)
  }

  @cells.push(Cell { family, place, formula })
  @entries.grow_by(block_size, Entry {})
  u32(@entries.size - block_size)
}

fn Cells.contents(self, number: Size) -> [Entry] {
  @entries[number * block_size..@ends[key_of(@cells[number].family, @cells[number].place)]]
}

// Tallies or holds a cell's entries.
fn Cells.pass_on(edit self, number: Size, laws: Laws) {
  cell = @cells[number]
  if cell.place == undecided {
    @held.push(HeldBlock { family: cell.family, entries: @contents(number) })
    return
  }

  (start, sample) = (number * block_size, @contents(number).size)
  edit group = @groups[cell.place / band_count]
  edit block = @entries[start..start + sample.round_up(lanes)]
  block[sample..].fill(Entry { income: block[0].income })
  if cell.formula is some(formula) {
    if @workspace.tally(block, sample, formula, edit group.tally) is some(lowest) {
      group.note_income(lowest)
      return
    }
  }

  group.add(Group.of(block[..sample].map(entry => household_of(entry, cell.family)), laws.plain))
}

inline fn Cells.each_held(self, visit: fn(Income, Weight)) {
  for block in @held {
    for entry in block.entries { visit(entry.income, entry.weight) }
  }

  for number, cell in @cells {
    if cell.place != undecided { continue }
    for entry in @contents(number) { visit(entry.income, entry.weight) }
  }

  for household in @wide { visit(household.income, household.weight) }
}

pub fn Cells.census(self) -> Census {
  var census = Census.new()
  for tenth, group in @groups { census.settled[tenth] = group.tally.weight }
  for number, cell in @cells {
    if cell.place == undecided { continue }
    census.settled[cell.place / band_count] += @contents(number).sum(entry => Int(entry.weight))
  }

  @each_held((income, weight) => census.hold(buckets.of_income(income), weight))
  census
}

// Adds each held household's weight to its part of the ruler.
pub fn Cells.weigh(self, ruler: Ruler, edit weights: [i128]) {
  @each_held((income, weight) => {
    if ruler.part_of(income) is some(part) { weights[part] += weight }
  })
}

// Settles the held blocks' households that are outside these windows.
pub fn Cells.narrow(edit self, windows: Windows, laws: Laws) {
  (@windows, @places) = (windows, places_outside(windows))
  @deal_held(laws, (places, income) => places[buckets.of_lane(income)])
}

inline fn Cells.deal_held(edit self, laws: Laws, place_for: fn([Place], i32) -> Place) {
  var blocks = replace(edit @held, [])
  while blocks.pop() is some(block) {
    for entry in block.entries {
      @add(entry, block.family, place_for(@places, entry.income), laws)
    }
  }
}

// Settles the held households, and tallies what's left in the cells.
pub fn Cells.finish(edit self, cutoffs: Cutoffs, laws: Laws) {
  for number in 0..@cells.size {
    if @cells[number].place == undecided { @pass_on(number, laws) }
  }

  @deal_held(laws, (_, income) => place_of(cutoffs.tenth_of(income), buckets.of_lane(income)))
  for number in 0..@cells.size {
    if @cells[number].place != undecided { @pass_on(number, laws) }
  }

  for tenth, members in @wide.group_by(household => cutoffs.tenth_of(household.income)) {
    @groups[tenth].add(Group.of(members, laws.plain))
  }
}
