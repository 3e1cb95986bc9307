// Keeps each cell's entries in blocks of one size, which are used again once they're released.
part proofs/blocks

import ./buckets { bucket_count }
import ./lanes { Entry, block_size, lanes }
import ./places { Cell, Place, cell_count, cell_of }
import ./rows { Rows }

// A block is known by its number. One that's in use is full, unless its cell is still filling it.
pub type Blocks {
  pub readonly entries: List<Entry> = [],
  pub readonly owners: List<Cell?> = [],  // by block
  ends: List<u32>,  // by cell: the end of the block that it's filling, or zero if it has none
  filled: List<Size> = [],  // blocks that their cells have moved on from
  free: List<Size> = [],
}
  claim @layout().is_sound()
  claim every block in @filled { block < @owners.size }

  // No block is handed out while it's in use.
  claim every at, block in @free {
    block < @owners.size
      and @owners[block] is none
      and every other in 0..at { @free[other] != block }
  }

// An entry, and the cell that it's in.
pub data Item { entry: Entry, cell: Cell }

spec fn Blocks.layout(self) -> Layout { Layout { entries: @entries, owners: @owners, ends: @ends } }

pub spec fn Blocks.items(self) -> [Item] { @layout().items() }
pub spec fn Blocks.items_in(self, block: Int) -> [Item] { @layout().items_in(block) }

pub spec fn Blocks.items_before(self, block: Int) -> [Item] { @layout().items_before(block) }

pub proof fn Blocks.has_items_in(self, block: Size) {
  require block < @owners.size
  claim every item in @items_in(block) { @items().has(item) }

  prove every end in block + 1..=@owners.size {
    every item in @items_in(block) { @items_before(end).has(item) }
  }
}

// The first few rows of a batch, each in the cell that it's dealt to.
pub spec fn items_of(batch: Rows, by_bucket: [Place], count: Int) -> [Item] {
  require count <= batch.size

  range_list(0, count).map(at => Item {
    entry: batch.entries[at],
    cell: cell_of(batch.families[at], by_bucket.get(batch.buckets[at]) else 0),
  })
}

pub fn Blocks.new() -> Blocks {
  claim result.items().is_empty()

  Blocks { ends: List.filled(cell_count, u32(0)) }
}

pub fn start_of(block: Size) -> Size { block * block_size }

pub fn Blocks.end_of(self, block: Size) -> Size {
  cell = @owners[block] else return start_of(block)
  if is_end_in(@ends[cell], block) { @ends[cell] } else { start_of(block + 1) }
}

fn is_end_in(end: u32, block: Size) -> Bool { start_of(block) < end <= start_of(block + 1) }

pub fn Blocks.entries_in(self, block: Size) -> [Entry] {
  require block < @owners.size
  claim @items_in(block) == match @owners[block] {
    some(cell) => result.map(entry => Item { entry, cell })
    none => []
  }

  @entries[start_of(block)..@end_of(block)]
}

// Adds each row to its cell. `by_bucket` has each bucket's place.
pub fn Blocks.deal(edit self, batch: Rows, by_bucket: [Place]) {
  claim is_permutation(@items(), old @items() + items_of(batch, by_bucket, batch.size))

  var at: Size = 0
  loop {
    invariant at <= batch.size
    invariant every item: Item {
      @items().count_of(item)
        == old @items().count_of(item) + items_of(batch, by_bucket, at).count_of(item)
    }

    at = deal_while_room(batch, at, by_bucket, edit @ends, edit @entries, proof_only(@owners))
    if at == batch.size { break }
    @add(batch.entries[at], cell_of(batch.families[at], by_bucket[batch.buckets[at]]))
    at += 1
  }
}

// Returns the first row whose cell needs a new block. Leaving the loop for that keeps its values
// in registers.
fn deal_while_room(
  batch: Rows,
  from: Size,
  by_bucket: [Place],
  edit ends: [u32],
  edit entries: [Entry],
  owners: ProofOnly<List<Cell?>>,
) -> Size {
  require by_bucket.size == bucket_count, ends.size == cell_count, entries.size <= u32.max_value()
  spec first = Layout { entries: old entries, owners, ends: old ends }
  proved require from <= batch.size and first.is_sound()
  claim result <= batch.size and Layout { entries, owners, ends }.is_sound()
  claim every item: Item {
    Layout { entries, owners, ends }.items().count_of(item) - first.items().count_of(item)
      == items_of(batch, by_bucket, result).count_of(item)
        - items_of(batch, by_bucket, from).count_of(item)
  }

  for at in from..batch.size {
    cell = cell_of(batch.families[at], by_bucket[batch.buckets[at]])
    end = ends[cell]
    if end % block_size == 0 { return at }
    proof Layout { entries, owners, ends }.append(Item { entry: batch.entries[at], cell })
    entries[end] = batch.entries[at]
    ends[cell] = end + 1
  }

  batch.size
}

// Whether this has just one more item, and no block has gone to any cell but that item's.
pub spec fn Blocks.has_added(self, before: Blocks, item: Item) -> Bool {
  is_permutation(@items(), before.items() + [item])
    and before.owners.size <= @owners.size
    and every block, owner in @owners {
      owner == item.cell or owner == before.layout().owner(block)
    }
}

pub inline fn Blocks.add(edit self, entry: Entry, cell: Cell) {
  claim @has_added(old self, Item { entry, cell })

  end = @ends[cell]
  if end % block_size == 0 { return @start_block(entry, cell) }
  proof @layout().append(Item { entry, cell })
  @entries[end] = entry
  @ends[cell] = end + 1
}

pub fn Blocks.add_all(edit self, items: [Item]) {
  claim is_permutation(@items(), old @items() + items)
  claim every block, owner in @owners {
    owner == (old @layout()).owner(block) or items.any(item => item.cell == owner)
  }

  for at, item in items {
    invariant is_permutation(@items(), old @items() + items[..at])

    @add(item.entry, item.cell)
  }
}

// For a cell whose block is full, or that has none.
fn Blocks.start_block(edit self, entry: Entry, cell: Cell) {
  require @ends[cell] % block_size == 0
  claim @has_added(old self, Item { entry, cell })

  if @ends[cell] > 0 { @filled.push(@ends[cell] / block_size - 1) }
  if @free.is_empty() { @grow() }
  block = @free.pop() else panic("there's a free block")
  spec before = @layout()
  @owners[block] = cell
  @entries[start_of(block)] = entry
  @ends[cell] = u32(start_of(block) + 1)
  proof change_one_block(before, @layout(), block)
  prove before.items_in(block).is_empty() and @items_in(block) == [Item { entry, cell }]
}

fn Blocks.grow(edit self) {
  require @entries.size + block_size <= u32.max_value()
  claim is_permutation(@items(), old @items())
  claim @owners == old @owners + [none] and @ends == old @ends

  @free.push(@owners.size)
  @owners.push(none)
  @entries.grow_by(block_size, Entry {})
  proof change_one_block(old @layout(), @layout(), old @owners.size)
}

pub fn Blocks.next_filled(edit self) -> Size? { @filled.pop() }

// Fills out a block's last row of lanes with entries that have no weight, and returns its end.
pub fn Blocks.pad(edit self, block: Size) -> Size {
  claim is_permutation(@items(), old @items()) and @owners == old @owners
  claim @end_of(block) <= result <= @entries.size
  claim every at in @end_of(block)..result {
    @entries[at] == Entry { income: @entries[start_of(block)].income }
  }

  (end, padding) = (@end_of(block), Entry { income: @entries[start_of(block)].income })
  for at in end..end.round_up(lanes) { @entries[at] = padding }
  proof change_one_block(old @layout(), @layout(), -1)
  end.round_up(lanes)
}

pub fn Blocks.release(edit self, block: Size) {
  require block < @owners.size
  claim is_permutation(@items() + old @items_in(block), old @items())
  claim @owners == (old @owners).with_item_at(block, none)

  cell = @owners[block] else panic("a block is released once")
  if is_end_in(@ends[cell], block) { @ends[cell] = 0 }
  @owners[block] = none
  @free.push(block)
  proof change_one_block(old @layout(), @layout(), block)
}
