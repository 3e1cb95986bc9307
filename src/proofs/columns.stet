// Why the lanes hold a formula's exact numbers.
part of lanes

spec fn is_unpacked(
  entry: Entry,
  start: Int,
  income: F64,
  weight: F64,
  whole: F64,
  fraction: F64,
) -> Bool {
  opaque

  holds(income, max(entry.income, 0) - start)
    and holds(weight, entry.weight)
    and if is_fused() { is_split(weight, whole, fraction) }
}

proof fn unpacks(entry: Entry, start: i32) {
  require start >= 0

  spec income = F64(i32(max(entry.income, 0) - start))
  spec weight = F64(entry.weight)
  spec whole = (weight * per_one).floor()
  claim is_unpacked(entry, start, income, weight, whole, whole.mul_add(-F64(one), weight) * per_one)

  floats.converts(income, max(entry.income, 0) - start)
  floats.converts(weight, entry.weight)
  if is_fused() {
    floats.converts(-F64(one), -one)
    floats.divides_weight(entry.weight)
    floats.multiplies(whole, -F64(one), weight)
    floats.makes_fraction(whole.mul_add(-F64(one), weight))
  }
}

spec fn has_unpacked(
  entries: [Entry],
  start: Int,
  columns: (Column, Column, Column, Column),
) -> Bool {
  (incomes, weights, wholes, fractions) = columns
  every at, entry in entries {
    is_unpacked(
      entry,
      start,
      lane_at(incomes, at),
      lane_at(weights, at),
      lane_at(wholes, at),
      lane_at(fractions, at),
    )
  }
}

spec fn Workspace.has_entries(self, entries: [Entry], start: Int) -> Bool {
  entries.size == @size()
    and has_unpacked(
      entries,
      start,
      (@columns[income_column], @weights, @whole_weights, @weight_fractions),
    )
}

// Whether a lane has what the ramp makes of these two, if they're numbers that it can take.
spec fn is_made_by(ramp: Ramp, made: F64, base: F64, source: F64) -> Bool {
  opaque

  if is_fused()
      and is_whole(source)
      and ramp.can_take(value(source))
      and is_whole(base)
      and value(base).abs() <= max_exact {
    holds(made, value(base) + ramp.factor * ramp.height(value(source)))
  }
}

proof fn makes_lane(ramp: Ramp, base: F64, source: F64) {
  spec line = source.mul_add(F64(ramp.rate) * per_one, (F64(ramp.shift) + 0.5) * per_one).floor()
  spec height = lesser(greater(line, 0.0), F64(ramp.width))
  claim is_made_by(ramp, height.mul_add(F64(ramp.factor), base), base, source)
  claim if ramp.is_straight { is_made_by(ramp, line + base, base, source) }

  if is_fused()
      and is_whole(source)
      and ramp.can_take(value(source))
      and is_whole(base)
      and value(base).abs() <= max_exact {
    floats.divides_line(source, ramp.rate, ramp.shift)
    floats.converts(F64(ramp.width), ramp.width)
    floats.multiplies(height, F64(ramp.factor), base)
    floats.adds(line, base)
  }
}

spec fn is_column_of(ramp: Ramp, size: Int, made: Column, base: Column, source: Column) -> Bool {
  every at in 0..size {
    is_made_by(ramp, lane_at(made, at), lane_at(base, at), lane_at(source, at))
  }
}

spec fn has_ramps(columns: [Column], ramps: [Ramp], size: Int) -> Bool {
  every at, ramp in ramps {
    made = first_ramp_column + at
    max(ramp.base, ramp.source) < made < columns.size
      and is_column_of(ramp, size, columns[made], columns[ramp.base], columns[ramp.source])
  }
}

proof fn Workspace.has_number(self, ramps: [Ramp], class: Class, column: Int, at: Int) {
  spec offset = value(@lane(income_column, at))

  require is_fused(), has_ramps(@columns, ramps, @size()), formula.stay_in_range(ramps, class)
  require 0 <= at < @size(), is_whole(@lane(income_column, at)), 0 <= offset <= class.span()
  require 0 <= column < first_ramp_column + ramps.size
  decreases column

  claim holds(@lane(column, at), number_in(ramps, column, offset))
  claim 0 <= number_in(ramps, column, offset) <= max_exact

  if column >= first_ramp_column {
    ramp = ramps[column - first_ramp_column]
    @has_number(ramps, class, ramp.base, at)
    @has_number(ramps, class, ramp.source, at)
    prove ramp.can_take(number_in(ramps, ramp.source, offset))
    prove is_made_by(ramp, @lane(column, at), @lane(ramp.base, at), @lane(ramp.source, at))
    unfold is_made_by(ramp, @lane(column, at), @lane(ramp.base, at), @lane(ramp.source, at))
  }
}

// Whether the lanes have the entries, and every column of a formula that's right for them.
spec fn Workspace.is_loaded(self, job: Job, entries: [Entry], sample: Int, found: Formula) -> Bool {
  job.fits(entries, sample, found)
    and @has_entries(entries, found.lowest_income)
    and has_ramps(@columns, found.ramps, @size())
}

spec fn Workspace.has_taxes(self, tax: Amount, law: Law, households: [Household]) -> Bool {
  households.size <= @size() and every at in 0..@size() {
    if at < households.size {
      @weight_at(at) == households[at].weight and @tax_at(tax, at) == law.owed(households[at])
    } else {
      @weight_at(at) == 0
    }
  }
}

proof fn Workspace.has_tax(
  self,
  job: Job,
  entries: [Entry],
  sample: Int,
  found: Formula,
  law: Int,
  at: Int,
) {
  require @is_loaded(job, entries, sample, found), 0 <= law < job.laws.size, 0 <= at < @size()

  spec tax = found.taxes[law]
  claim @has_weight(at) and @weight_at(at) == entries[at].weight and is_whole(@lane(tax.column, at))
  claim @tax_at(tax, at) == job.laws[law].owed(job.household(entries[at]))
  claim @tax_at(tax, at).abs() <= found.largest_tax

  prove job.class.has(job.household(entries[at]))
  @has_number(found.ramps, job.class, tax.column, at)
}

// This is why a block's weight and its formula's largest tax are all that needs checking.
proof fn Workspace.bounds_bulk(self, tax: Amount, largest: Int, count: Int) {
  require 0 <= count,
    every at in 0..count { @weight_at(at) >= 0 and @tax_at(tax, at).abs() <= largest }
  claim (@bulk(tax, count) - count) * one <= largest * @weight(count)

  if count > 0 {
    @bounds_bulk(tax, largest, count - 1)
    prove (@tax_at(tax, count - 1) * @weight_at(count - 1)).abs() <= largest * @weight_at(count - 1)
  }
}

proof fn Workspace.weighs_entries(self, entries: [Entry], start: Int, sample: Int, count: Int) {
  require @has_entries(entries, start), 0 <= count <= entries.size, sample >= 0
  require every at, entry in entries { (entry.weight > 0) == (at < sample) }
  claim @weight(count) == entries[..count].sum(entry => entry.weight)
    and @sample(count) == min(count, sample)
  claim every at in 0..count { @weight_at(at) == entries[at].weight }

  if count > 0 { @weighs_entries(entries, start, sample, count - 1) }
}

proof fn Workspace.gives_law(
  self,
  job: Job,
  entries: [Entry],
  sample: Int,
  found: Formula,
  law: Int,
) {
  require @is_loaded(job, entries, sample, found), 0 <= law < job.laws.size
  require 0 <= @weight(@size()),
    (@weight(@size()) / one + 1) * found.largest_tax <= max_weighted_cents

  spec tax = found.taxes[law]
  claim @can_weigh(tax) and @has_taxes(tax, job.laws[law], job.households(entries[..sample]))

  prove every at in 0..@size() {
    @has_weight(at)
      and @weight_at(at) == entries[at].weight
      and is_whole(@lane(tax.column, at))
      and @tax_at(tax, at) == job.laws[law].owed(job.household(entries[at]))
      and @tax_at(tax, at).abs() <= found.largest_tax
  } by {
    @has_tax(job, entries, sample, found, law, at)
  }

  @bounds_bulk(tax, found.largest_tax, @size())
}

proof fn Workspace.pays_as_expected(
  self,
  tax: Amount,
  law: Law,
  households: [Household],
  count: Int,
) {
  require @has_taxes(tax, law, households), 0 <= count <= @size()
  claim @paid(tax, count) == expected.revenue(households[..min(count, households.size)], law)

  if count > 0 { @pays_as_expected(tax, law, households, count - 1) }
}

proof fn Workspace.wins_as_expected(
  self,
  from: (Amount, Law),
  to: (Amount, Law),
  households: [Household],
  count: Int,
) {
  require @has_taxes(from.0, from.1, households),
    @has_taxes(to.0, to.1, households),
    0 <= count <= @size()

  spec moves = expected.moves(households, from.1, to.1)
  claim @winners(from.0, to.0, count) == Winners.among(moves[..min(count, moves.size)])

  if count > 0 {
    @wins_as_expected(from, to, households, count - 1)
    if count <= moves.size {
      prove moves[..count] == moves[..count - 1] + [moves[count - 1]]
    }
  }
}

spec fn Workspace.is_ready(self, block: Block, taxes: [Amount]) -> Bool {
  @has_block(block) and every tax in taxes { @can_weigh(tax) }
}

// Whether the lanes' totals have been added for the taxes up to the one at `step`.
spec fn Workspace.has_added_up_to(
  self,
  step: Int,
  tally: Tally,
  earlier: Tally,
  taxes: [Amount],
) -> Bool {
  taxes.size == tally.revenues.size
    and taxes.size == earlier.revenues.size
    and (every at, tax in taxes {
      tally.revenues[at] == earlier.revenues[at] + if at <= step { @paid(tax, @size()) } else { 0 }
    })
    and every at, shift in tally.steps {
      if at < step {
        @has_shifted(shift, earlier.steps[at], taxes[at], taxes[at + 1])
      }
    }
}

spec fn Workspace.has_added(self, tally: Tally, earlier: Tally, taxes: [Amount]) -> Bool {
  @has_added_up_to(tally.steps.size, tally, earlier, taxes)
    and @has_shifted(tally.overall, earlier.overall, taxes[0], taxes[taxes.size - 1])
    and expected.has_amounts_with(
      tally,
      earlier,
      @all_weights(@size()),
      @taxes(taxes[0], @size()),
      @taxes(taxes[taxes.size - 1], @size()),
    )
}

proof fn Workspace.adds_as_expected(
  self,
  tally: Tally,
  earlier: Tally,
  taxes: [Amount],
  laws: [Law],
  households: [Household],
) {
  require @has_added(tally, earlier, taxes), laws.size == taxes.size
  require every at, tax in taxes { @has_taxes(tax, laws[at], households) }
  claim expected.is_tally_with(tally, earlier, households, laws)

  prove every at, tax in taxes {
    @paid(tax, @size()) == expected.revenue(households, laws[at])
  } by {
    @pays_as_expected(tax, laws[at], households, @size())
  }

  prove every from in 0..laws.size {
    every to in 0..laws.size {
      @winners(taxes[from], taxes[to], @size())
        == Winners.among(expected.moves(households, laws[from], laws[to]))
    }
  } by {
    @wins_as_expected((taxes[from], laws[from]), (taxes[to], laws[to]), households, @size())
  }

  last = laws.size - 1
  @amounts_as_expected(taxes[0], laws[0], households, @size())
  @amounts_as_expected(taxes[last], laws[last], households, @size())
}

proof fn Workspace.does_job(self, job: Job, entries: [Entry], block: Block, found: Formula) {
  require @is_loaded(job, entries, block.sample, found)
  require block.weights.sum == entries.sum(entry => entry.weight),
    every entry in entries { entry.weight <= block.heaviest }
  require (block.weights.sum / one + 1) * found.largest_tax <= max_weighted_cents
  require block.weights.squares.value() == @weight_squares(@size())

  spec households = job.households(entries[..block.sample])
  claim @is_ready(block, found.taxes)
  claim every at, tax in found.taxes { @has_taxes(tax, job.laws[at], households) }

  @weighs_entries(entries, found.lowest_income, block.sample, entries.size)
  prove every at, tax in found.taxes {
    @can_weigh(tax) and @has_taxes(tax, job.laws[at], households)
  } by {
    @gives_law(job, entries, block.sample, found, at)
  }
}
