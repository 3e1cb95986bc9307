// Deals households into cells, each for one size of household, one tenth and one band of income,
// and tallies a cell whenever it has a block of them. Those whose tenth isn't known yet are held.
import ./buckets { Band, Bucket, band_count, bucket_count }
import ./cutoffs { Census, Cutoffs, Ruler, Windows }
import ./formula { Class, Formula, Schedule }
import ./household { Household }
import ./lanes { Entry, Workspace, block_size, lanes }
import ./rows { Family, Rows, family_count, household_of }
import ./score { Group }
import ./tax { Law }
import ./tenths { Tenth }

// The laws to compare, in the two forms that they're needed in.
pub type Laws { plain: List<Law>, schedules: List<Schedule> }
  where plain.size > 0 and schedules.size == plain.size

pub fn Laws.of(laws: [Law]) -> Laws {
  require laws.size > 0

  Laws { plain: laws, schedules: laws.map(law => Schedule.of(law)) }
}

pub fn Laws.step_count(self) -> Size { @plain.size - 1 }

// A tenth and a band as one number, or `undecided`.
type Place = u16 where it <= undecided
const undecided = 10 * band_count

fn place_of(tenth: Tenth, bucket: Bucket) -> Place {
  u16(tenth * band_count + buckets.band_of(bucket))
}

// A family and a place as one number.
type Cell = Int where 0 <= it < cell_count
const cell_count = family_count * (undecided + 1)

fn cell_of(family: Family, place: Place) -> Cell { Int(family) * (undecided + 1) + place }
fn family_in(cell: Cell) -> Family { u8(cell / (undecided + 1)) }
fn place_in(cell: Cell) -> Place { u16(cell % (undecided + 1)) }

fn class_of(cell: Cell) -> Class {
  (lowest, highest) = buckets.band_incomes(place_in(cell) % band_count)
  Class {
    adults: rows.adults_of(family_in(cell)),
    children: rows.children_of(family_in(cell)),
    lowest: max(lowest, 0),
    highest: min(highest, formula.max_cents),
  }
}

// Some of a cell's entries. They start at a multiple of `block_size`, and there's at least one.
data Block { cell: Cell, end: Size }

fn Block.start(self) -> Size { (@end - 1) / block_size * block_size }

pub type Cells {
  pub readonly windows: Windows,
  places: List<Place>,  // by bucket
  entries: List<Entry> = [],
  ends: List<u32>,  // by cell: the end of the block that it's filling, or zero if it has none
  used: List<Cell> = [],  // the cells that have a block to fill
  full: List<Block> = [],  // waiting to be tallied
  held: List<Block> = [],  // waiting for their tenths
  free: List<Size> = [],  // the starts of blocks that can be used again
  wide: List<Household> = [],  // These are held too, wherever their incomes are.
  formulas: Map<Cell, Formula?> = Map(),
  workspace: Box<Workspace>,  // The heap starts it on a cache line, and the stack doesn't.
  pub readonly weightless: Size = 0,
  pub readonly groups: List<Group>,  // by tenth, and complete once it's finished
  pub readonly dealt: ProofOnly<List<Household>> = proof_only([]),
}

pub fn Cells.new(laws: Laws, windows: Windows) -> Cells {
  Cells {
    windows,
    places: places_outside(windows),
    ends: List.filled(cell_count, u32(0)),
    workspace: Box.of(Workspace.new()),
    groups: List.filled(10, Group.empty(laws.step_count())),
  }
}

fn places_outside(windows: Windows) -> List<Place> {
  var places = List<Place>.filled(bucket_count, undecided)
  for tenth in 0..10 {
    (start, end) = windows.gap(tenth)
    for bucket in start..end { places[bucket] = place_of(tenth, bucket) }
  }

  places
}

// Full blocks wait for the end of the batch, since dealing and tallying each fill the cache.
pub fn Cells.deal(edit self, batch: Rows, laws: Laws) {
  var at: Size = 0
  loop {
    at = deal_while_room(batch, at, @places, edit @ends, edit @entries)
    if at == batch.size { break }
    @add(batch.entries[at], cell_of(batch.families[at], @places[batch.buckets[at]]))
    at += 1
  }

  @tally_full_blocks(laws)
  @wide.extend(batch.wide)
  @weightless += batch.weightless
  @dealt = proof_only(@dealt + batch.households())
}

// Returns the first row whose cell needs a new block. Leaving the loop for that keeps its values
// in registers.
fn deal_while_room(
  batch: Rows,
  from: Size,
  places: [Place],
  edit ends: [u32],
  edit entries: [Entry],
) -> Size {
  require places.size == bucket_count, ends.size == cell_count, entries.size <= u32.max_value()

  for at in from..batch.size {
    cell = cell_of(batch.families[at], places[batch.buckets[at]])
    end = ends[cell]
    if end % block_size == 0 { return at }
    entries[end] = batch.entries[at]
    ends[cell] = end + 1
  }

  batch.size
}

inline fn Cells.add(edit self, entry: Entry, cell: Cell) {
  var end = @ends[cell]
  if end % block_size == 0 { end = @start_block(cell) }
  @entries[end] = entry
  @ends[cell] = end + 1
}

// For a cell whose block is full, or that has none.
fn Cells.start_block(edit self, cell: Cell) -> u32 {
  if @ends[cell] == 0 { @used.push(cell) } else { @set_aside(cell) }
  if @free.pop() is some(start) { return u32(start) }

  @entries.grow_by(block_size, Entry {})
  u32(@entries.size - block_size)
}

fn Cells.block_of(self, cell: Cell) -> Block { Block { cell, end: @ends[cell] } }

fn Cells.set_aside(edit self, cell: Cell) {
  block = @block_of(cell)
  if place_in(cell) == undecided { @held.push(block) } else { @full.push(block) }
}

// Takes their blocks from the cells that it's asked to, however little is in them.
fn Cells.close(edit self, should_close: fn(Cell) -> Bool) {
  for cell in replace(edit @used, []) {
    if should_close(cell) {
      @set_aside(cell)
      @ends[cell] = 0
    } else {
      @used.push(cell)
    }
  }
}

fn Cells.tally_full_blocks(edit self, laws: Laws) {
  while @full.pop() is some(block) {
    @tally(block, laws)
    @free.push(block.start())
  }
}

fn Cells.tally(edit self, block: Block, laws: Laws) {
  (cell, sample) = (block.cell, block.end - block.start())
  edit group = @groups[place_in(cell) / band_count]
  edit entries = @entries[block.start()..block.end.round_up(lanes)]
  entries[sample..].fill(Entry { income: entries[0].income })

  found = @formulas.get_or_insert_by(cell, () => Formula.of(class_of(cell), laws.schedules))
  if found is some(formula)
      and @workspace.tally(entries, sample, formula, edit group.tally) is some(lowest) {
    group.note_income(lowest)
  } else {
    for entry in entries[..sample] {
      group.add_household(household_of(entry, family_in(cell)), laws.plain)
    }
  }
}

inline fn Cells.each_held(self, visit: fn(Entry)) {
  open = @used.filter(cell => place_in(cell) == undecided).map(cell => @block_of(cell))
  for block in @held + open {
    for entry in @entries[block.start()..block.end] { visit(entry) }
  }
}

pub fn Cells.census(self) -> Census {
  var census = Census.new()
  for tenth, group in @groups { census.settle(tenth, group.tally.weight) }
  for cell in @used {
    if place_in(cell) == undecided { continue }
    block = @block_of(cell)
    census.settle(place_in(cell) / band_count, total_weight(@entries[block.start()..block.end]))
  }

  @each_held(entry => census.hold(buckets.of_lane(entry.income), entry.weight))
  for household in @wide {
    census.hold(buckets.of_income(household.income), household.weight)
  }

  census
}

simd fn total_weight(entries: [Entry]) -> Int {
  require entries.size <= block_size

  var total = 0
  for entry in entries { total += entry.weight }
  total
}

// Adds each held household's weight to its part of the ruler.
pub fn Cells.weigh(self, ruler: Ruler, edit weights: [i128]) {
  @each_held(entry => {
    if ruler.part_of(entry.income) is some(part) { weights[part] += entry.weight }
  })

  for household in @wide {
    if ruler.part_of(household.income) is some(part) { weights[part] += household.weight }
  }
}

// Settles the held households that are outside these windows.
pub fn Cells.narrow(edit self, windows: Windows, laws: Laws) {
  (@windows, @places) = (windows, places_outside(windows))
  @deal_held(laws, (places, income) => places[buckets.of_lane(income)])
}

inline fn Cells.deal_held(edit self, laws: Laws, place_for: fn([Place], i32) -> Place) {
  @close(cell => place_in(cell) == undecided)
  for block in replace(edit @held, []) {
    family = family_in(block.cell)
    for at in block.start()..block.end {
      entry = @entries[at]
      @add(entry, cell_of(family, place_for(@places, entry.income)))
    }

    @free.push(block.start())
    @tally_full_blocks(laws)
  }
}

// Settles the held households, and tallies what's left in the cells.
pub fn Cells.finish(edit self, cutoffs: Cutoffs, laws: Laws) {
  @deal_held(laws, (_, income) => place_of(cutoffs.tenth_of(income), buckets.of_lane(income)))
  @close(_ => true)
  @tally_full_blocks(laws)
  for household in @wide {
    @groups[cutoffs.tenth_of(household.income)].add_household(household, laws.plain)
  }
}
