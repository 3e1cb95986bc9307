// Deals households into cells, each for one size and status, one tenth and one band of income,
// and tallies a cell whenever it has a block of them. Those whose tenth isn't known yet are held.
part proofs/cells

import ./blocks { Blocks, Item }
import ./buckets { band_count, bucket_count, edge }
import ./cutoffs { Census, Cutoffs, Ruler, Windows, cutoff_count }
import ./expected { is_exact }
import ./floats
import ./formula { Formula, Schedule }
import ./household { Household }
import ./lanes { Entry, Job, Workspace, block_size }
import ./places {
  Cell, Place, cell_of, class_of, family_in, is_in_band, place_of, tenth_in, undecided,
}
import ./rows { Rows, household_of }
import ./score { Group }
import ./tally { Tally }
import ./tax { Law }
import ./tenths { Tenth }

// The laws to compare, in the two forms that they're needed in.
pub type Laws { pub readonly plain: List<Law>, schedules: List<Schedule> }
  where plain.size > 0 and schedules.size == plain.size
  claim @schedules.map(schedule => schedule.law) == @plain

pub fn Laws.of(laws: [Law]) -> Laws {
  require laws.size > 0
  claim result.plain == laws

  Laws { plain: laws, schedules: laws.map(law => Schedule.of(law)) }
}

pub fn Laws.step_count(self) -> Size { @plain.size - 1 }

pub type Cells {
  pub readonly laws: Frozen<Laws>,
  pub readonly windows: Windows,
  pub readonly cutoffs: Cutoffs? = none,  // known once it's finished
  by_bucket: List<Place>,
  blocks: Blocks,
  wide: List<Household> = [],  // These are held too, wherever their incomes are.
  formulas: Map<Cell, Formula?> = Map(),
  workspace: Box<Workspace>,  // The heap starts it on a cache line, and the stack doesn't.
  pub readonly weightless: Size = 0,
  pub readonly groups: List<Group>,  // by tenth, and complete once it's finished
  pub readonly dealt: ProofOnly<List<Household>> = proof_only([]),
  counted: ProofOnly<List<Seat>> = proof_only([]),
}
  // Each household that has been dealt is in just one place: a tally, a block or `wide`.
  claim every household: Household {
    @dealt.count_of(household)
      == copies(household, @counted)
        + copies(household, seats_of(@blocks.items()))
        + @wide.count_of(household)
  }

  claim @groups.size == 10
  claim every tenth, group in @groups {
    group.tally.is_balanced() and is_exact(group.tally, seated_in(tenth, @counted), @laws.plain)
  }

  // None has been given a tenth that it could turn out not to be in.
  claim every seat in @counted { seat.tenth is not none and seat.is_right(@windows, @cutoffs) }
  claim every item in @blocks.items() { seat_of(item).is_right(@windows, @cutoffs) }
  claim are_places_outside(@by_bucket, @windows)

  // Each has some weight, and is in a cell whose formula is right for it.
  claim every item in @blocks.items() { suits_cell(item) }
  claim every household in @wide { household.weight > 0 }
  claim every cell, found in @formulas { is_formula_for(found, cell, @laws.plain) }

// Whether each tenth's tally has just the households that the cutoffs put in it.
pub spec fn Cells.is_finished(self, cutoffs: Cutoffs) -> Bool {
  every tenth, group in @groups {
    is_exact(group.tally, cutoffs.members(tenth, @dealt), @laws.plain)
  }
}

pub fn Cells.new(laws: Frozen<Laws>, windows: Windows) -> Cells {
  claim result.dealt.is_empty()

  empty = Group.empty(laws.step_count())
  Cells {
    laws,
    windows,
    by_bucket: places_outside(windows),
    blocks: Blocks.new(),
    workspace: Box.of(Workspace.new()),
    groups: List.filled(10, empty),
  }
}

fn places_outside(windows: Windows) -> List<Place> {
  claim are_places_outside(result, windows)

  var by_bucket = List<Place>.filled(bucket_count, undecided)
  for tenth in 0..10 {
    (start, end) = windows.gap(tenth)
    for bucket in start..end { by_bucket[bucket] = place_of(tenth, bucket) }
  }

  by_bucket
}

// Full blocks wait for the end of the batch, since dealing and tallying each fill the cache.
pub fn Cells.deal(edit self, batch: Rows) {
  require @cutoffs is none
  claim @dealt == old @dealt + batch.households()
  claim @weightless == old @weightless + batch.weightless

  proof deals_rightly(batch, @by_bucket, @windows)
  @blocks.deal(batch, @by_bucket)
  @wide.extend(batch.wide)
  @weightless += batch.weightless
  @dealt = proof_only(@dealt + batch.households())
  @tally_filled_blocks()
}

fn Cells.tally_filled_blocks(edit self) {
  claim @has_same_job(old self) and @holds_no_more_than(old self)

  while @blocks.next_filled() is some(block) { @tally(block) }
}

// Tallies a block and releases it, unless it's held.
fn Cells.tally(edit self, block: Size) {
  require block < @blocks.owners.size
  claim @has_same_job(old self)
  claim @blocks.owners
    == if (old self).is_held(block) {
      old @blocks.owners
    } else {
      (old @blocks.owners).with_item_at(block, none)
    }

  cell = @blocks.owners[block] else return
  tenth = tenth_in(cell) else return
  end = @blocks.pad(block)
  (entries, padded) = (@blocks.entries_in(block), @blocks.entries[blocks.start_of(block)..end])
  found = @formulas.get_or_insert_by(cell, () => Formula.of(class_of(cell), @laws.schedules))

  spec (before, items) = (@blocks.items(), @blocks.items_in(block))
  proof {
    seats_in_block(@blocks, block, cell, entries)
    @blocks.has_items_in(block)
    prove padded[..entries.size] == entries
    prove every at, entry in entries { items[at] == Item { entry, cell } and suits_cell(items[at]) }
    prove households_of(seats_of(items)) == households_in(entries, cell)
    seats_more(@counted, seats_of(items), tenth)
  }

  members: ProofOnly<List<Household>> = proof_only(seated_in(tenth, @counted))
  padded_block = PaddedBlock { entries: padded, sample: entries.size, cell }
  padded_block.add_to(edit @groups[tenth], members, found, @laws, edit @workspace)
  @counted = proof_only(@counted + seats_of(items))
  @blocks.release(block)
  proof same_seats(@blocks.items(), items, before)
}

// The entries after the first `sample` are padding.
data PaddedBlock { entries: [Entry], sample: Size, cell: Cell }

// Adds these to a group that has `members` so far, in the lanes if they can take them.
fn PaddedBlock.add_to(
  self,
  edit group: Group,
  members: ProofOnly<List<Household>>,
  found: Formula?,
  laws: Laws,
  edit workspace: Workspace,
) {
  proved require @is_sound() and is_formula_for(found, @cell, laws.plain)
  proved require is_exact(group.tally, members, laws.plain) and group.tally.is_balanced()
  claim is_exact(group.tally, members + @first(@sample), laws.plain) and group.tally.is_balanced()

  if found is some(formula)
      and workspace.tally(@entries, @sample, formula, edit group.tally) is some(lowest) {
    proof @is_job(formula, laws.plain)
    proof expected.stays_exact(group.tally, old group.tally, members, @first(@sample), laws.plain)
    group.note_income(lowest)
    return
  }

  for at in 0..@sample {
    household = household_of(@entries[at], family_in(@cell))
    group.add_household(household, laws.plain, proof_only(members + @first(at)))
  }
}

fn Cells.is_held(self, block: Size) -> Bool {
  @blocks.owners.get(block) is some(some(cell)) and tenth_in(cell) is none
}

pub fn Cells.census(self) -> Census {
  require @cutoffs is none
  claim result.describes(@dealt, @windows)

  var census = @census_of_tallies()
  for block in 0..@blocks.owners.size {
    invariant is_census_of(census, @counted + seats_of(@blocks.items_before(block)))

    count_block(@blocks, block, edit census)
  }

  for at, household in @wide {
    invariant is_census_of(census, @counted + seats_of(@blocks.items()) + held_seats(@wide[..at]))

    census.hold(buckets.of_income(household.income), household.weight)
  }

  proof {
    @seats_everyone()
    census_describes(census, @seats(), @dealt, @windows)
  }

  census
}

fn Cells.census_of_tallies(self) -> Census {
  claim is_census_of(result, @counted)

  var census = Census.new()
  for tenth, group in @groups {
    invariant every t in 0..=10 {
      every b in 0..=bucket_count {
        census.below(t, b) == seated_below(@counted, min(t, tenth), b)
      }
    }

    proof one_more_tenth(@counted, tenth, group.tally, @laws.plain)
    census.settle(tenth, group.tally.weights.sum)
  }

  census
}

fn count_block(store: Blocks, block: Size, edit census: Census) {
  claim has_counted(census, old census, seats_of(store.items_in(block)))

  entries = store.entries_in(block)
  cell = store.owners[block] else return
  spec seats = seats_of(store.items_in(block))
  proof seats_in_block(store, block, cell, entries)
  if tenth_in(cell) is some(tenth) { return census.settle(tenth, total_weight(entries)) }

  for at, entry in entries {
    invariant has_counted(census, old census, seats[..at])

    census.hold(buckets.of_lane(entry.income), entry.weight)
  }
}

simd fn total_weight(entries: [Entry]) -> Int {
  require entries.size <= block_size
  claim result == weight_of(entries)

  var total = 0
  for entry in entries { total += entry.weight }
  total
}

// Adds each household's weight to its part of the ruler, which is in the window at that index.
pub fn Cells.weigh(self, ruler: Ruler, window: ProofOnly<Size>, edit weights: [i128]) {
  require @cutoffs is none
  proved require @windows.spans(window, ruler.low) and @windows.spans(window, ruler.high + 1)
  claim every part, weight in weights {
    weight == (old weights)[part] + ruler.weight_in(part, @dealt)
  }

  for block in 0..@blocks.owners.size {
    invariant has_weighed(weights, old weights, ruler, seats_of(@blocks.items_before(block)))

    weigh_block(@blocks, block, ruler, edit weights)
  }

  for at, household in @wide {
    invariant has_weighed(
      weights,
      old weights,
      ruler,
      seats_of(@blocks.items()) + held_seats(@wide[..at]),
    )

    if ruler.part_of(household.income) is some(part) { weights[part] += household.weight }
  }

  proof @holds_everyone_in(ruler, window)
  prove every part: Size { held_in(part, ruler, @counted) == 0 }
}

fn weigh_block(store: Blocks, block: Size, ruler: Ruler, edit weights: [i128]) {
  claim has_weighed(weights, old weights, ruler, seats_of(store.items_in(block)))

  entries = store.entries_in(block)
  cell = store.owners[block] else return
  spec seats = seats_of(store.items_in(block))
  if tenth_in(cell) is not none { return }

  for at, entry in entries {
    invariant has_weighed(weights, old weights, ruler, seats[..at])

    if ruler.part_of(entry.income) is some(part) { weights[part] += entry.weight }
  }
}

// Settles the held households that are outside these windows.
pub fn Cells.narrow(edit self, windows: Windows) {
  proved require windows.is_within(@windows)
  claim @dealt == old @dealt and @windows == windows and @weightless == old @weightless

  (@windows, @by_bucket) = (windows, places_outside(windows))
  @deal_held()
}

fn Cells.deal_held(edit self) {
  claim @has_same_job(old self)
  claim @cutoffs is none or every block: Size { not @is_held(block) }

  was_held = List.filled_by(@blocks.owners.size, block => @is_held(block))
  for block in 0..was_held.size {
    invariant @cutoffs is none or every other: Size {
      if @is_held(other) { block <= other < was_held.size and was_held[other] }
    }

    if not was_held[block] { continue }
    @deal_again(block)
    @tally_filled_blocks()
  }
}

fn Cells.deal_again(edit self, block: Size) {
  claim @has_same_job(old self)
  claim @cutoffs is none or (@holds_no_more_than(old self) and not @is_held(block))

  cell = @blocks.owners[block] else panic("a held block stays until it's dealt again")
  entries = @blocks.entries_in(block)
  moved =
    entries.map(entry => Item { entry, cell: cell_of(family_in(cell), @place_for(entry.income)) })

  spec (before, items) = (@blocks.items(), @blocks.items_in(block))
  proof @blocks.has_items_in(block)
  prove every item in moved {
    seat_of(item).is_right(@windows, @cutoffs) and suits_cell(item)
  }

  proof same_households(items, moved)
  @blocks.release(block)
  spec kept = @blocks.items()
  @blocks.add_all(moved)
  proof same_seats(kept, items, before)
  proof same_seats(kept, moved, @blocks.items())
}

inline fn Cells.place_for(self, income: i32) -> Place {
  claim result == undecided or is_in_band(income, result)
  claim match @cutoffs {
    some(known) => result / band_count == known.tenth_of(income)
    none => result == undecided or @windows.settles(income, result / band_count)
  }

  bucket = buckets.of_lane(income)
  if @cutoffs is some(known) {
    place_of(known.tenth_of(income), bucket)
  } else {
    @by_bucket[bucket]
  }
}

// Settles the held households, and tallies what's left in the cells.
pub fn Cells.finish(edit self, cutoffs: Cutoffs) {
  require @cutoffs is none
  proved require cutoffs.is_within(@windows)
  claim @dealt == old @dealt and @weightless == old @weightless
  claim @is_finished(cutoffs)

  proof stay_right(@windows, cutoffs)
  @cutoffs = cutoffs
  @deal_held()
  @tally_all_blocks()
  @tally_wide(cutoffs)
  proof @counts_everyone(cutoffs)
}

fn Cells.tally_all_blocks(edit self) {
  proved require every block: Size { not @is_held(block) }
  claim @has_same_job(old self) and @blocks.items().is_empty()

  count = @blocks.owners.size
  for block in 0..count {
    invariant every other: Size { not @is_held(other) }
    invariant every done in 0..block { @blocks.owners[done] is none }

    @tally(block)
  }

  prove every block in 0..=count { @blocks.items_before(block).is_empty() }
}

fn Cells.tally_wide(edit self, cutoffs: Cutoffs) {
  proved require @cutoffs == cutoffs
  claim @has_same_job(old self) and @blocks == old @blocks and @wide.is_empty()

  while @wide.pop() is some(household) {
    tenth = cutoffs.tenth_of(household.income)
    proof seats_more(@counted, [Seat { household, tenth }], tenth)
    @groups[tenth].add_household(household, @laws.plain, proof_only(seated_in(tenth, @counted)))
    @counted = proof_only(@counted + [Seat { household, tenth }])
  }
}
