// Where each household is, and what that says about the weight below an income.
part of cells

// A household and its tenth. It has none while it's held.
spec data Seat { household: Household, tenth: Tenth? }

spec fn seat_of(item: Item) -> Seat {
  Seat { household: household_of(item.entry, family_in(item.cell)), tenth: tenth_in(item.cell) }
}

spec fn seats_of(items: [Item]) -> [Seat] { items.map(item => seat_of(item)) }

spec fn held_seats(households: [Household]) -> [Seat] {
  households.map(household => Seat { household, tenth: none })
}

spec fn Cells.seats(self) -> [Seat] { @counted + seats_of(@blocks.items()) + held_seats(@wide) }

spec fn copies(household: Household, seats: [Seat]) -> Int {
  seats.count(seat => seat.household == household)
}

spec fn seated_in(tenth: Int, seats: [Seat]) -> [Household] {
  households_of(seats.filter(seat => seat.tenth == tenth))
}

proof fn seats_more(seats: [Seat], more: [Seat], tenth: Int) {
  require every seat in more { seat.tenth == tenth }
  claim every other in 0..10 {
    seated_in(other, seats + more)
      == seated_in(other, seats) + if other == tenth { households_of(more) } else { [] }
  }
}

spec fn Seat.is_right(self, windows: Windows, cutoffs: Cutoffs?) -> Bool {
  tenth = @tenth else return true
  match cutoffs {
    some(known) => known.tenth_of(@household.income) == tenth
    none => windows.settles(@household.income, tenth)
  }
}

spec fn suits_cell(item: Item) -> Bool {
  place = places.place_in(item.cell)
  item.entry.weight > 0 and (place == undecided or is_in_band(item.entry.income, place))
}

spec fn is_formula_for(found: Formula?, cell: Cell, laws: [Law]) -> Bool {
  if found is some(formula) { formula.is_for(class_of(cell), laws) }
}

spec fn are_places_outside(by_bucket: [Place], windows: Windows) -> Bool {
  by_bucket.size == bucket_count and every bucket, place in by_bucket {
    place == undecided
      or (windows.settles_bucket(bucket, place / band_count)
        and buckets.has_bucket(place % band_count, bucket))
  }
}

// What `Census.below` should be for these seats.
spec fn seated_below(seats: [Seat], tenth: Int, bucket: Int) -> Int {
  seats.sum(seat => if seat.is_below(tenth, bucket) { seat.household.weight } else { 0 })
}

spec fn Seat.is_below(self, tenth: Int, bucket: Int) -> Bool {
  if @tenth is some(own) { own < tenth } else { @household.income < edge(bucket) }
}

spec fn is_census_of(census: Census, seats: [Seat]) -> Bool {
  every t in 0..=10 {
    every b in 0..=bucket_count { census.below(t, b) == seated_below(seats, t, b) }
  }
}

spec fn households_of(seats: [Seat]) -> [Household] { seats.map(seat => seat.household) }

proof fn Cells.seats_everyone(self) {
  claim is_permutation(households_of(@seats()), @dealt)
  claim every seat in @seats() { seat.is_right(@windows, @cutoffs) }

  prove every household: Household {
    households_of(@seats()).count_of(household) == copies(household, @seats())
  }
}

proof fn census_describes(census: Census, seats: [Seat], everyone: [Household], windows: Windows) {
  require is_census_of(census, seats), is_permutation(households_of(seats), everyone)
  require every seat in seats { seat.is_right(windows, none) }
  claim census.describes(everyone, windows)

  prove seated_below(seats, 10, bucket_count) == tenths.total_weight(households_of(seats))
  prove every at in 0..cutoff_count {
    every bucket in 0..=bucket_count {
      if windows.spans(at, edge(bucket)) {
        census.below(at + 1, bucket) == tenths.weight_below(everyone, edge(bucket))
      }
    }
  } by {
    prove every seat in seats {
      seat.is_below(at + 1, bucket) == (seat.household.income < edge(bucket))
    }

    prove seated_below(seats, at + 1, bucket)
      == tenths.weight_below(households_of(seats), edge(bucket))
  }
}

spec fn held_in(part: Int, ruler: Ruler, seats: [Seat]) -> Int {
  seats.sum(seat => if seat.tenth is none and ruler.part_of(seat.household.income) == part {
    seat.household.weight
  } else {
    0
  })
}

// Nobody in a window is settled, so weighing the held households there leaves none out.
proof fn Cells.holds_everyone_in(self, ruler: Ruler, at: Int) {
  require @cutoffs is none, @windows.spans(at, ruler.low), @windows.spans(at, ruler.high + 1)
  claim every part: Size {
    held_in(part, ruler, @seats()) == ruler.weight_in(part, @dealt)
  }

  @seats_everyone()
  prove every seat in @seats() {
    seat.tenth is none or ruler.part_of(seat.household.income) is none
  }

  prove every part: Size {
    held_in(part, ruler, @seats()) == ruler.weight_in(part, @dealt)
  } by {
    prove held_in(part, ruler, @seats()) == ruler.weight_in(part, households_of(@seats()))
  }
}

proof fn Cells.counts_everyone(self, cutoffs: Cutoffs) {
  require @cutoffs == cutoffs, @blocks.items().is_empty(), @wide.is_empty()
  claim @is_finished(cutoffs)

  @seats_everyone()
  prove every tenth, group in @groups {
    is_exact(group.tally, cutoffs.members(tenth, @dealt), @laws.plain)
  } by {
    seats_members(@counted, cutoffs, tenth)
    expected.order_is_ignored(
      group.tally,
      seated_in(tenth, @counted),
      cutoffs.members(tenth, @dealt),
      @laws.plain,
    )
  }
}

proof fn seats_members(seats: [Seat], cutoffs: Cutoffs, tenth: Int) {
  require every seat in seats { seat.tenth == cutoffs.tenth_of(seat.household.income) }
  claim seated_in(tenth, seats) == cutoffs.members(tenth, households_of(seats))
}

spec fn Cells.has_same_job(self, before: Cells) -> Bool {
  @dealt == before.dealt
    and @weightless == before.weightless
    and @windows == before.windows
    and @cutoffs == before.cutoffs
}

spec fn Cells.holds_no_more_than(self, before: Cells) -> Bool {
  every block: Size {
    if @is_held(block) { before.is_held(block) }
  }
}

spec fn weight_of(entries: [Entry]) -> Int { entries.sum(entry => entry.weight) }

spec fn has_counted(census: Census, before: Census, seats: [Seat]) -> Bool {
  every t in 0..=10 {
    every b in 0..=bucket_count {
      census.below(t, b) == before.below(t, b) + seated_below(seats, t, b)
    }
  }
}

spec fn has_weighed(weights: [i128], before: [i128], ruler: Ruler, seats: [Seat]) -> Bool {
  weights.size == before.size
    and every part, weight in weights { weight == before[part] + held_in(part, ruler, seats) }
}

proof fn one_more_tenth(seats: [Seat], tenth: Int, tally: Tally, laws: [Law]) {
  require is_exact(tally, seated_in(tenth, seats), laws),
    every seat in seats { seat.tenth is not none }
  claim every b in 0..=bucket_count {
    seated_below(seats, tenth + 1, b) == seated_below(seats, tenth, b) + tally.weights.sum
  }
}

proof fn seats_in_block(store: Blocks, block: Size, cell: Cell, entries: [Entry]) {
  require store.items_in(block) == entries.map(entry => Item { entry, cell })

  spec seats = seats_of(store.items_in(block))
  claim seats.size == entries.size
  claim every at, seat in seats { seat == seat_of(Item { entry: entries[at], cell }) }
}

proof fn same_seats(first: [Item], second: [Item], both: [Item]) {
  require is_permutation(first + second, both)
  claim every household: Household {
    copies(household, seats_of(both))
      == copies(household, seats_of(first)) + copies(household, seats_of(second))
  }
}

proof fn same_households(items: [Item], moved: [Item]) {
  require items.size == moved.size
  require every at, item in items { seat_of(item).household == seat_of(moved[at]).household }
  claim every household: Household {
    copies(household, seats_of(items)) == copies(household, seats_of(moved))
  }
}

proof fn deals_rightly(batch: Rows, by_bucket: [Place], windows: Windows) {
  require are_places_outside(by_bucket, windows)

  spec items = blocks.items_of(batch, by_bucket, batch.size)
  claim every item in items { seat_of(item).is_right(windows, none) and suits_cell(item) }
  claim every household: Household {
    copies(household, seats_of(items)) == batch.packed().count_of(household)
  }

  prove households_of(seats_of(items)) == batch.packed()
}

proof fn stay_right(windows: Windows, cutoffs: Cutoffs) {
  require cutoffs.is_within(windows)
  claim every seat: Seat {
    if seat.is_right(windows, none) { seat.is_right(windows, cutoffs) }
  } by {
    if seat.tenth is some(tenth) { cutoffs.keep_settled(windows, seat.household.income, tenth) }
  }
}

spec fn households_in(entries: [Entry], cell: Cell) -> [Household] {
  entries.map(entry => household_of(entry, family_in(cell)))
}

spec fn PaddedBlock.first(self, count: Int) -> [Household] {
  require 0 <= count <= @entries.size

  households_in(@entries[..count], @cell)
}

spec fn PaddedBlock.is_sound(self) -> Bool {
  @sample <= @entries.size and every at, entry in @entries {
    (entry.weight > 0) == (at < @sample) and is_in_band(entry.income, places.place_in(@cell))
  }
}

proof fn PaddedBlock.is_job(self, formula: Formula, laws: [Law]) {
  require @is_sound(), is_formula_for(formula, @cell, laws)

  spec job = Job { class: class_of(@cell), laws }
  claim job.households(@entries[..@sample]) == @first(@sample)
  claim weight_of(@entries) == tenths.total_weight(@first(@sample))
  claim if floats.is_fused() { job.fits(@entries, @sample, formula) }

  prove weight_of(@entries[@sample..]) == 0
}
