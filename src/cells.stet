// Deals households into cells, each for one size of household, one tenth and one band of income,
// and tallies a cell whenever it has a block of them. Those whose tenth isn't known yet are held.
import ./blocks { Blocks }
import ./buckets { bucket_count }
import ./cutoffs { Census, Cutoffs, Ruler, Windows }
import ./formula { Formula, Schedule }
import ./household { Household }
import ./lanes { Entry, Workspace, block_size }
import ./places { Cell, Place, cell_of, class_of, family_in, place_of, tenth_in, undecided }
import ./rows { Rows, household_of }
import ./score { Group }
import ./tax { Law }

// The laws to compare, in the two forms that they're needed in.
pub type Laws { plain: List<Law>, schedules: List<Schedule> }
  where plain.size > 0 and schedules.size == plain.size

pub fn Laws.of(laws: [Law]) -> Laws {
  require laws.size > 0

  Laws { plain: laws, schedules: laws.map(law => Schedule.of(law)) }
}

pub fn Laws.step_count(self) -> Size { @plain.size - 1 }

pub type Cells {
  pub readonly windows: Windows,
  cutoffs: Cutoffs? = none,
  by_bucket: List<Place>,
  blocks: Blocks,
  wide: List<Household> = [],  // These are held too, wherever their incomes are.
  formulas: Map<Cell, Formula?> = Map(),
  workspace: Box<Workspace>,  // The heap starts it on a cache line, and the stack doesn't.
  pub readonly weightless: Size = 0,
  pub readonly groups: List<Group>,  // by tenth, and complete once it's finished
  pub readonly dealt: ProofOnly<List<Household>> = proof_only([]),
}
  claim @groups.size == 10 and every group in @groups { group.tally.is_balanced() }

pub fn Cells.new(laws: Laws, windows: Windows) -> Cells {
  Cells {
    windows,
    by_bucket: places_outside(windows),
    blocks: Blocks.new(),
    workspace: Box.of(Workspace.new()),
    groups: List.filled(10, Group.empty(laws.step_count())),
  }
}

fn places_outside(windows: Windows) -> List<Place> {
  var by_bucket = List<Place>.filled(bucket_count, undecided)
  for tenth in 0..10 {
    (start, end) = windows.gap(tenth)
    for bucket in start..end { by_bucket[bucket] = place_of(tenth, bucket) }
  }

  by_bucket
}

// Full blocks wait for the end of the batch, since dealing and tallying each fill the cache.
pub fn Cells.deal(edit self, batch: Rows, laws: Laws) {
  @blocks.deal(batch, @by_bucket)
  @wide.extend(batch.wide)
  @weightless += batch.weightless
  @dealt = proof_only(@dealt + batch.households())
  @tally_filled_blocks(laws)
}

fn Cells.tally_filled_blocks(edit self, laws: Laws) {
  while @blocks.next_filled() is some(block) { @tally(block, laws) }
}

// Tallies a block and releases it, unless it's held.
fn Cells.tally(edit self, block: Size, laws: Laws) {
  cell = @blocks.owners[block] else return
  edit group = @groups[tenth_in(cell) else return]
  end = @blocks.pad(block)
  (entries, padded) = (@blocks.entries_in(block), @blocks.entries[blocks.start_of(block)..end])

  found = @formulas.get_or_insert_by(cell, () => Formula.of(class_of(cell), laws.schedules))
  if found is some(formula)
      and @workspace.tally(padded, entries.size, formula, edit group.tally) is some(lowest) {
    group.note_income(lowest)
  } else {
    for entry in entries {
      group.add_household(household_of(entry, family_in(cell)), laws.plain)
    }
  }

  @blocks.release(block)
}

fn Cells.is_held(self, block: Size) -> Bool {
  @blocks.owners[block] is some(cell) and tenth_in(cell) is none
}

pub fn Cells.census(self) -> Census {
  var census = Census.new()
  for tenth, group in @groups { census.settle(tenth, group.tally.weight) }
  for block, owner in @blocks.owners {
    entries = @blocks.entries_in(block)
    if tenth_in(owner else continue) is some(tenth) {
      census.settle(tenth, total_weight(entries))
    } else {
      for entry in entries { census.hold(buckets.of_lane(entry.income), entry.weight) }
    }
  }

  for household in @wide {
    census.hold(buckets.of_income(household.income), household.weight)
  }

  census
}

simd fn total_weight(entries: [Entry]) -> Int {
  require entries.size <= block_size

  var total = 0
  for entry in entries { total += entry.weight }
  total
}

// Adds each held household's weight to its part of the ruler.
pub fn Cells.weigh(self, ruler: Ruler, edit weights: [i128]) {
  for block in 0..@blocks.owners.size {
    if not @is_held(block) { continue }
    for entry in @blocks.entries_in(block) {
      if ruler.part_of(entry.income) is some(part) { weights[part] += entry.weight }
    }
  }

  for household in @wide {
    if ruler.part_of(household.income) is some(part) { weights[part] += household.weight }
  }
}

// Settles the held households that are outside these windows.
pub fn Cells.narrow(edit self, windows: Windows, laws: Laws) {
  (@windows, @by_bucket) = (windows, places_outside(windows))
  @deal_held(laws)
}

fn Cells.deal_held(edit self, laws: Laws) {
  was_held = List.filled_by(@blocks.owners.size, block => @is_held(block))
  for block in 0..was_held.size {
    if not was_held[block] { continue }
    @deal_again(block)
    @tally_filled_blocks(laws)
  }
}

fn Cells.deal_again(edit self, block: Size) {
  family = family_in(@blocks.owners[block] else panic("a held block stays until it's dealt again"))
  entries = copy @blocks.entries_in(block)
  @blocks.release(block)
  for entry in entries {
    bucket = buckets.of_lane(entry.income)
    place = if @cutoffs is some(known) {
      place_of(known.tenth_of(entry.income), bucket)
    } else {
      @by_bucket[bucket]
    }

    @blocks.add(entry, cell_of(family, place))
  }
}

// Settles the held households, and tallies what's left in the cells.
pub fn Cells.finish(edit self, cutoffs: Cutoffs, laws: Laws) {
  @cutoffs = cutoffs
  @deal_held(laws)
  for block in 0..@blocks.owners.size { @tally(block, laws) }
  for household in replace(edit @wide, []) {
    @groups[cutoffs.tenth_of(household.income)].add_household(household, laws.plain)
  }
}
