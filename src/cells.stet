// Deals households into cells, each for one size of household and one band of income, and tallies
// a cell whenever it has a block of them.
import ./buckets { Band, band_count }
import ./formula { Class, Formula, Schedule }
import ./lanes { Entry, Workspace, block_size, lanes }
import ./rows { Family, Rows, family_count, household_of }
import ./tally { Tally, plain_tally }
import ./tax { Law }

// The laws to compare, in the two forms that they're needed in.
pub type Laws { pub readonly plain: List<Law>, schedules: List<Schedule> }
  where plain.size > 0 and schedules.size == plain.size

pub fn Laws.of(laws: [Law]) -> Laws {
  require laws.size > 0

  Laws { plain: laws, schedules: laws.map(law => Schedule.of(law)) }
}

data Cell { family: Family, band: Band, formula: Formula? }

fn class_of(family: Family, band: Band) -> Class {
  (lowest, highest) = buckets.band_incomes(band)
  Class {
    adults: rows.adults_of(family),
    children: rows.children_of(family),
    lowest: max(lowest, 0),
    highest: min(highest, formula.max_cents),
  }
}

fn key_of(family: Family, band: Band) -> Size { Int(family) * band_count + band }

// Each cell has the block of `entries` with its own number. `ends` has the position after a cell's
// last entry, by its key, or zero if there's no such cell yet.
pub type Cells {
  ends: List<u32>,
  cells: List<Cell> = [],
  entries: List<Entry> = [],
  workspace: Workspace,
  tally: Tally,
}

pub fn Cells.new(laws: Laws) -> Cells {
  Cells {
    ends: List.filled(family_count * band_count, u32(0)),
    workspace: Workspace.new(),
    tally: Tally.empty(laws.plain.size - 1),
  }
}

pub fn Cells.deal(edit self, batch: Rows, laws: Laws) {
  for at in 0..batch.size {
    (family, band) = (batch.families[at], buckets.band_of(batch.buckets[at]))
    var end = @ends[key_of(family, band)]
    if end % block_size == 0 { end = @start_block(family, band, laws) }
    @entries[end] = batch.entries[at]
    @ends[key_of(family, band)] = end + 1
  }

  if not batch.wide.is_empty() { @tally = @tally.plus(plain_tally(batch.wide, laws.plain)) }
}

// Empties a full cell, or makes a new one. Returns where its block starts.
fn Cells.start_block(edit self, family: Family, band: Band, laws: Laws) -> u32 {
  end = @ends[key_of(family, band)]
  if end > 0 {
    @tally_cell(Int(end) / block_size - 1, laws)
    return end - block_size
  }

  @cells.push(Cell { family, band, formula: Formula.of(class_of(family, band), laws.schedules) })
  @entries.grow_by(block_size, Entry {})
  u32(@entries.size - block_size)
}

fn Cells.tally_cell(edit self, number: Size, laws: Laws) {
  cell = @cells[number]
  start = number * block_size
  sample = @ends[key_of(cell.family, cell.band)] - start
  edit block = @entries[start..start + sample.round_up(lanes)]
  block[sample..].fill(Entry { income: block[0].income })
  if cell.formula is some(formula) {
    class = class_of(cell.family, cell.band)
    if @workspace.tally(block, sample, class, formula, edit @tally) is not none { return }
  }

  households = block[..sample].map(entry => household_of(entry, cell.family))
  @tally = @tally.plus(plain_tally(households, laws.plain))
}

pub fn Cells.finish(edit self, laws: Laws) -> Tally {
  for number in 0..@cells.size { @tally_cell(number, laws) }
  @tally
}
