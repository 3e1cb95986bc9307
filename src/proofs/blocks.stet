// What the blocks hold, and how a write to one of them changes that.
part of blocks

// The fields of Blocks that say where the entries are.
spec data Layout { entries: List<Entry>, owners: List<Cell?>, ends: List<u32> }

spec fn Layout.owner(self, block: Int) -> Cell? {
  if 0 <= block < @owners.size { @owners[block] } else { none }
}

// A cell only fills a block of its own.
spec fn Layout.is_sound(self) -> Bool {
  @entries.size == @owners.size * block_size
    and @entries.size <= u32.max_value()
    and @ends.size == cell_count
    and every cell, end in @ends { end == 0 or @owner((end - 1) / block_size) == cell }
}

spec fn Layout.size_of(self, block: Int) -> Int {
  cell = @owner(block) else return 0
  size = Int(@ends.get(cell) else 0) - block * block_size
  if 0 < size <= block_size { size } else { block_size }
}

spec fn Layout.items_in(self, block: Int) -> [Item] {
  cell = @owner(block) else return []
  (start, end) = (block * block_size, block * block_size + @size_of(block))
  if end <= @entries.size { @entries[start..end].map(entry => Item { entry, cell }) } else { [] }
}

spec fn Layout.items_before(self, block: Int) -> [Item] {
  if block <= 0 { [] } else { @items_before(block - 1) + @items_in(block - 1) }
}

spec fn Layout.items(self) -> [Item] { @items_before(@owners.size) }

spec fn Layout.has_same_block(self, other: Layout, block: Int) -> Bool {
  @owner(block) == other.owner(block)
    and @size_of(block) == other.size_of(block)
    and every at in block * block_size..block * block_size + @size_of(block) {
      @entries.get(at) == other.entries.get(at)
    }
}

proof fn change_one_block(before: Layout, after: Layout, changed: Int) {
  require before.is_sound(), after.is_sound(), changed < after.owners.size
  require before.owners.size <= after.owners.size <= before.owners.size + 1
  require every block in 0..after.owners.size {
    block == changed or before.has_same_block(after, block)
  }

  claim every item: Item {
    after.items().count_of(item) - before.items().count_of(item)
      == after.items_in(changed).count_of(item) - before.items_in(changed).count_of(item)
  }

  change_first_blocks(before, after, changed, after.owners.size)
}

proof fn change_first_blocks(before: Layout, after: Layout, changed: Int, end: Int) {
  require before.is_sound(), after.is_sound(), 0 <= end
  require every block in 0..end { block == changed or before.has_same_block(after, block) }
  claim every item: Item {
    after.items_before(end).count_of(item) - before.items_before(end).count_of(item)
      == if changed >= end {
        0
      } else {
        after.items_in(changed).count_of(item) - before.items_in(changed).count_of(item)
      }
  }

  if end > 0 {
    change_first_blocks(before, after, changed, end - 1)
    if end - 1 != changed { prove after.items_in(end - 1) == before.items_in(end - 1) }
  }
}

// Writes an entry to a block that has room for it.
proof fn Layout.append(self, item: Item) {
  require @is_sound(), @ends[item.cell] % block_size != 0

  spec end = @ends[item.cell]
  spec after = Layout {
    entries: @entries.with_item_at(end, item.entry),
    owners: @owners,
    ends: @ends.with_item_at(item.cell, end + 1),
  }

  claim after.is_sound()
  claim every other: Item {
    after.items().count_of(other) == @items().count_of(other) + Int(other == item)
  }

  block = Int(end) / block_size
  change_one_block(self, after, block)
  prove after.items_in(block) == @items_in(block) + [item]
}
