// Keeps each cell's entries in blocks of one size, which are used again once they're released.
import ./buckets { bucket_count }
import ./lanes { Entry, block_size, lanes }
import ./places { Cell, Place, cell_count, cell_of }
import ./rows { Rows }

// A block is known by its number. One that's in use is full, unless its cell is still filling it.
pub type Blocks {
  pub readonly entries: List<Entry> = [],
  pub readonly owners: List<Cell?> = [],  // by block
  ends: List<u32>,  // by cell: the end of the block that it's filling, or zero if it has none
  filled: List<Size> = [],  // blocks that their cells have moved on from
  free: List<Size> = [],
}

pub fn Blocks.new() -> Blocks { Blocks { ends: List.filled(cell_count, u32(0)) } }

pub fn start_of(block: Size) -> Size { block * block_size }

pub fn Blocks.end_of(self, block: Size) -> Size {
  cell = @owners[block] else return start_of(block)
  if is_end_in(@ends[cell], block) { @ends[cell] } else { start_of(block + 1) }
}

fn is_end_in(end: u32, block: Size) -> Bool { start_of(block) < end <= start_of(block + 1) }

pub fn Blocks.entries_in(self, block: Size) -> [Entry] { @entries[start_of(block)..@end_of(block)] }

// Adds each row to its cell. `by_bucket` has each bucket's place.
pub fn Blocks.deal(edit self, batch: Rows, by_bucket: [Place]) {
  var at: Size = 0
  loop {
    at = deal_while_room(batch, at, by_bucket, edit @ends, edit @entries)
    if at == batch.size { break }
    @add(batch.entries[at], cell_of(batch.families[at], by_bucket[batch.buckets[at]]))
    at += 1
  }
}

// Returns the first row whose cell needs a new block. Leaving the loop for that keeps its values
// in registers.
fn deal_while_room(
  batch: Rows,
  from: Size,
  by_bucket: [Place],
  edit ends: [u32],
  edit entries: [Entry],
) -> Size {
  require by_bucket.size == bucket_count, ends.size == cell_count, entries.size <= u32.max_value()

  for at in from..batch.size {
    cell = cell_of(batch.families[at], by_bucket[batch.buckets[at]])
    end = ends[cell]
    if end % block_size == 0 { return at }
    entries[end] = batch.entries[at]
    ends[cell] = end + 1
  }

  batch.size
}

pub inline fn Blocks.add(edit self, entry: Entry, cell: Cell) {
  end = @ends[cell]
  if end % block_size == 0 { return @start_block(entry, cell) }
  @entries[end] = entry
  @ends[cell] = end + 1
}

// For a cell whose block is full, or that has none.
fn Blocks.start_block(edit self, entry: Entry, cell: Cell) {
  if @ends[cell] > 0 { @filled.push(@ends[cell] / block_size - 1) }
  if @free.is_empty() { @grow() }
  block = @free.pop() else panic("there's a free block")
  @owners[block] = cell
  @entries[start_of(block)] = entry
  @ends[cell] = u32(start_of(block) + 1)
}

fn Blocks.grow(edit self) {
  @free.push(@owners.size)
  @owners.push(none)
  @entries.grow_by(block_size, Entry {})
}

pub fn Blocks.next_filled(edit self) -> Size? { @filled.pop() }

// Fills out a block's last row of lanes with entries that have no weight, and returns its end.
pub fn Blocks.pad(edit self, block: Size) -> Size {
  (end, padding) = (@end_of(block), Entry { income: @entries[start_of(block)].income })
  for at in end..end.round_up(lanes) { @entries[at] = padding }
  end.round_up(lanes)
}

pub fn Blocks.release(edit self, block: Size) {
  cell = @owners[block] else panic("a block is released once")
  if is_end_in(@ends[cell], block) { @ends[cell] = 0 }
  @owners[block] = none
  @free.push(block)
}
