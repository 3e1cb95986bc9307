type FewCells = Int where 0 <= it < 3
type Step = add(FewCells, count: u8) | pad(u8) | release(u8)
type Steps = List<Step> where it.size <= 24

fn sorted_weights(entries: [Entry]) -> List<u32> { entries.map(entry => entry.weight).sorted() }

test "each cell keeps what it's given until that's released" (steps: Steps) {
  var blocks = Blocks.new(), next = u32(1)
  var added = List.filled(3, List<Entry>()), found = List.filled(3, List<Entry>())
  for step in steps {
    match step {
      :add(cell, count) => for _ in 0..2 * Int(count) {
        blocks.add(Entry { weight: next }, cell)
        added[cell].push(Entry { weight: next })
        next += 1
      }
      :pad(pick) => if pick % 4 < blocks.owners.size { _ = blocks.pad(pick % 4) }
      :release(pick) => if blocks.owners.get(pick % 4) is some(some(cell)) {
        found[cell].extend(blocks.entries_in(pick % 4))
        blocks.release(pick % 4)
      }
    }
  }

  for block, owner in blocks.owners {
    if owner is some(cell) { found[cell].extend(blocks.entries_in(block)) }
  }

  for cell in 0..3 {
    expect sorted_weights(found[cell]) == sorted_weights(added[cell])
  }
}

test "a block that's filled and released is used again" {
  var blocks = Blocks.new()
  for _ in 0..10 * block_size {
    blocks.add(Entry { weight: 1 }, 7)
    if blocks.next_filled() is some(block) {
      expect blocks.entries_in(block).size == block_size
      blocks.release(block)
    }
  }

  expect blocks.owners.size == 2
}
