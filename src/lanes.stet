// Tallies a block of households of one class, in SIMD passes.
//
// The lanes are floats, because a fused multiply-add can scale and round in one instruction. Each
// still holds a whole number exactly, and a block that's too large for that is turned away.
part proofs/columns, proofs/lanes, proofs/shifts, proofs/spreads

import ./expected { ExactAmounts, ExactSpread, Move, Winners }
import ./floats {
  holds, is_fused, is_whole, max_whole, per_one, rounder, rounding_base, split, value,
}
import ./formula {
  Amount, Class, Formula, Ramp, first_ramp_column, income_column, max_lane_cents, max_exact,
  number_in, zero_column,
}
import ./household { Household }
import ./spread { Spread, Squares, square }
import ./tally { Shift, Side, Tally }
import ./tax { Law }
import ./units { nearest, one }

// Small enough that a block's columns stay in the processor's fastest cache.
pub const block_size = 256

// A pass takes this many households at a time.
pub const lanes = 16

// A household whose size and status are kept elsewhere. One with no weight only pads a block.
pub data Entry { income: i32 = 0, weight: u32 = 0 }

type Row = [F64; lanes]
type Column = [Row; block_size / lanes]
type RowCount = Int where 0 <= it <= block_size / lanes

const zeros: Column = [[0.0; lanes]; block_size / lanes]

// The most that a block's weighted taxes can come to, for their differences to add up exactly.
const max_weighted_cents = 1 << 50

// This is more than a block's whole weight. With it added to each weight, one sum counts the
// households and weighs them.
const count_unit = block_size << 32

// Scratch space for a block, which is kept for the next one.
pub type Workspace {
  weights: Column = zeros,
  whole_weights: Column = zeros,
  weight_fractions: Column = zeros,
  rows: RowCount = 0,
  columns: List<Column> = [zeros, zeros],
}
  claim @columns.size >= first_ramp_column and identical(@columns[zero_column], zeros)

pub fn Workspace.new() -> Workspace { Workspace {} }

data Block { sample: Size, weights: Spread, heaviest: Int, lowest_income: i32 }

// The class of households and the laws that a formula was made for.
pub spec data Job { class: Class, laws: List<Law> }

pub spec fn Job.household(self, entry: Entry) -> Household {
  Household {
    income: entry.income,
    weight: entry.weight,
    adults: @class.adults,
    children: @class.profile.children,
    filing: @class.profile.filing,
  }
}

pub spec fn Job.households(self, entries: [Entry]) -> [Household] {
  entries.map(entry => @household(entry))
}

pub spec fn Job.fits(self, entries: [Entry], sample: Int, found: Formula) -> Bool {
  is_fused()
    and found.is_for(@class, @laws)
    and 0 <= sample <= entries.size
    and every at, entry in entries {
      @class.has(@household(entry)) and (entry.weight > 0) == (at < sample)
    }
}

// Adds the first `sample` entries to the tally, and returns the lowest of their incomes. The rest
// have to be padding, with one of those incomes. It adds nothing if it returns none.
pub fn Workspace.tally(
  edit self,
  entries: [Entry],
  sample: Size,
  formula: Formula,
  edit tally: Tally,
) -> i32? {
  require entries.size % lanes == 0, 0 < sample <= entries.size <= block_size
  require formula.taxes.size == tally.revenues.size
  claim if result is none {
    tally == old tally
  } else {
    tally.has_added(old tally, sample, entries.sum(entry => entry.weight))
  }

  // Every total is exact to the cent.
  claim every job: Job {
    if result is not none and job.fits(entries, sample, formula) {
      expected.is_tally_with(tally, old tally, job.households(entries[..sample]), job.laws)
    }
  }

  // The formula has usually left the cache since its cell's last block.
  for at in 0..formula.ramps.size by 2 { formula.ramps.prefetch(at) }
  for at in 0..formula.taxes.size by 2 { formula.taxes.prefetch(at) }

  block = @unpack(entries, sample, formula.lowest_income)
  if (Int(block.weights.sum) / one + 1) * formula.largest_tax > max_weighted_cents { return none }

  @columns.grow_to(first_ramp_column + formula.ramps.size, zeros)
  fill_ramps(formula.ramps, @rows, edit @columns)
  @add_totals(block, formula.taxes, edit tally)
  prove every job: Job {
    if job.fits(entries, sample, formula) {
      expected.is_tally_with(tally, old tally, job.households(entries[..sample]), job.laws)
    }
  } by {
    @does_job(job, entries, block, formula)
    @adds_as_expected(tally, old tally, formula.taxes, job.laws, job.households(entries[..sample]))
  }

  block.lowest_income
}

inline fn Workspace.add_totals(self, block: Block, taxes: [Amount], edit tally: Tally) {
  require taxes.size == tally.revenues.size
  claim tally.has_added(old tally, block.sample, block.weights.sum)
  claim if @is_ready(block, taxes) { @has_added(tally, old tally, taxes) }

  first = taxes[0]
  first_revenue = @revenue(first)
  var latest = first, revenue = first_revenue
  tally.revenues[0] += revenue
  for step in 0..tally.steps.size {
    invariant tally.is_balanced_up_to(step, old tally, revenue)
    invariant latest == taxes[step] and revenue == @revenue(latest)
    invariant if @is_ready(block, taxes) { @has_added_up_to(step, tally, old tally, taxes) }

    next = taxes[step + 1]
    proof @nobody_wins(latest, latest, @size())
    if next != latest {
      next_revenue = @revenue(next)
      @compare(block, latest, next, revenue - next_revenue, edit tally.steps[step])
      (latest, revenue) = (next, next_revenue)
    }

    tally.revenues[step + 1] += revenue
  }

  if latest != first {
    @compare(block, first, latest, first_revenue - revenue, edit tally.overall)
  }

  tally.sample += block.sample
  tally.add_amounts(block.weights, @tax_sizes(first), @tax_sizes(latest))
}

simd fn Workspace.unpack(edit self, entries: [Entry], sample: Size, start: i32) -> Block {
  require entries.size <= block_size, start >= 0
  proved require entries.size % lanes == 0
  claim @has_entries(entries, start) and result.sample == sample
  claim result.weights.sum == entries.sum(entry => entry.weight)
  claim every entry in entries { entry.weight <= result.heaviest }
  claim if is_fused() { result.weights.squares.value() == @weight_squares(@size()) }

  @rows = entries.size / lanes
  edit incomes = @columns[income_column]
  var total = [0; lanes], heaviest = [u32(0); lanes], lowest = [i32.max_value(); lanes]
  for row in 0..@rows {
    invariant total.sum() == entries[..row * lanes].sum(entry => entry.weight)

    var income: Row = [0.0; lanes], weight: Row = [0.0; lanes]
    var whole: Row = [0.0; lanes], fraction: Row = [0.0; lanes]
    for k in 0..lanes {
      invariant total.sum() == entries[..row * lanes + k].sum(earlier => earlier.weight)

      entry = entries[row * lanes + k]
      proof unpacks(entry, start)
      lowest[k] = min(lowest[k], entry.income)
      heaviest[k] = max(heaviest[k], entry.weight)
      income[k] = F64(max(entry.income, 0) - start)
      weight[k] = F64(entry.weight)
      total[k] += entry.weight
      whole[k] = (weight[k] * per_one).floor()
      fraction[k] = whole[k].mul_add(-F64(one), weight[k]) * per_one
    }

    incomes[row] = income
    @weights[row] = weight
    @whole_weights[row] = whole
    @weight_fractions[row] = fraction
  }

  var lowest_income = lowest[0], most = heaviest[0]
  for k in 0..lanes { lowest_income = min(lowest_income, lowest[k]) }
  for k in 0..lanes { most = max(most, heaviest[k]) }
  proof @has_weights(entries, start, @size())
  Block {
    sample,
    weights: Spread { sum: total.sum(), squares: spread_of(@weights, @rows).squares },
    heaviest: most,
    lowest_income,
  }
}

simd fn fill_ramps(ramps: [Ramp], rows: RowCount, edit columns: [Column]) {
  claim has_ramps(columns, ramps, rows * lanes)
  claim every at in 0..min(first_ramp_column, columns.size) {
    identical(columns[at], (old columns)[at])
  }

  for at, ramp in ramps {
    made = first_ramp_column + at
    fill_ramp(ramp, rows, columns[..made], edit columns[made])
  }
}

inline fn fill_ramp(ramp: Ramp, rows: RowCount, earlier: [Column], edit column: Column) {
  claim max(ramp.base, ramp.source) < earlier.size
    and is_column_of(ramp, rows * lanes, column, earlier[ramp.base], earlier[ramp.source])

  (base, source) = (earlier[ramp.base], earlier[ramp.source])

  // The half keeps every quotient further from a whole number than a float's error can take it.
  (slope, offset) = (F64(ramp.rate) * per_one, (F64(ramp.shift) + 0.5) * per_one)
  (width, factor) = (F64(ramp.width), F64(ramp.factor))
  if ramp.is_straight {
    fill(rows, edit column, (row, k) => {
      source[row][k].mul_add(slope, offset).floor() + base[row][k]
    })
  } else {
    fill(rows, edit column, (row, k) => {
      line = source[row][k].mul_add(slope, offset).floor()
      lesser(greater(line, 0.0), width).mul_add(factor, base[row][k])
    })
  }

  prove every at in 0..rows * lanes {
    is_made_by(ramp, lane_at(column, at), lane_at(base, at), lane_at(source, at))
  } by {
    makes_lane(ramp, lane_at(base, at), lane_at(source, at))
  }
}

inline fn fill(rows: RowCount, edit column: Column, lane: fn(Size, Size) -> F64) {
  for row in 0..rows {
    invariant every done in 0..row {
      every k in 0..lanes { identical(column[done][k], lane(done, k)) }
    }

    var values: Row = [0.0; lanes]
    for k in 0..lanes { values[k] = lane(row, k) }

    column[row] = values
  }
}

// A sum that starts at `rounder` rounds each product as it takes it in.
simd fn Workspace.revenue(self, tax: Amount) -> Int {
  claim if @can_weigh(tax) { result == @paid(tax, @size()) }

  (start, column) = (F64(tax.start), @columns[tax.column])
  var wholes: Row = [0.0; lanes], fractions: Row = [rounder; lanes]
  proof starts_sum(wholes, 0)
  proof starts_sum(fractions, rounding_base)
  for row in 0..@rows {
    for k in 0..lanes {
      // Between them, the two rows have the revenue from the households so far.
      invariant @has_revenue(tax, row * lanes + k, wholes, fractions)

      proof @adds_revenue(tax, row, k, wholes, fractions)
      owed = start + column[row][k]
      wholes[k] = owed.mul_add(@whole_weights[row][k], wholes[k])
      fractions[k] = owed.mul_add(@weight_fractions[row][k], fractions[k])
    }
  }

  var joined: Row = [0.0; lanes]
  for k in 0..lanes { joined[k] = wholes[k] + (fractions[k] - rounder) }
  proof if @can_weigh(tax) { @joins_revenue(tax, wholes, fractions, joined) }
  sum_of(joined)
}

// Adds the block's winners and losers to the shift. `cost` is the fall in its revenue.
//
// Usually they're all on one side, and none of them can beat that side's largest so far. Then the
// block's totals are enough.
inline fn Workspace.compare(
  self,
  block: Block,
  from: Amount,
  to: Amount,
  cost: Int,
  edit shift: Shift,
) {
  claim shift.net() == (old shift).net() + cost
  spec is_ready = @can_compare(from, to, cost) and @has_block(block)
  claim if is_ready { @has_shifted(shift, old shift, from, to) }

  cut = from.start - to.start
  (least, most) = if from.column == to.column { (0, 0) } else { @gap(from, to) }
  if cut + least > 0 and block.is_within(cut + most, shift.winners.changes.largest) {
    proof if is_ready {
      @takes_shortcut(block, from, to, cut + most, shift.winners.changes.largest)
    }

    block.join(edit shift.winners, Spread { sum: cost, squares: @gain_squares(from, to) })
  } else if cut + most < 0 and block.is_within(-(cut + least), shift.losers.changes.largest) {
    proof if is_ready {
      @takes_shortcut(block, to, from, -(cut + least), shift.losers.changes.largest)
    }

    block.join(edit shift.losers, Spread { sum: -cost, squares: @gain_squares(to, from) })
  } else {
    shift = shift.plus(@full_shift(from, to, cost))
  }
}

inline fn Block.join(self, edit side: Side, changes: Spread) {
  side.sample += @sample
  side.weights = side.weights.plus(@weights)
  side.changes.spread = side.changes.spread.plus(changes)
}

// Whether no household's weighted change can exceed `largest`, if none's own exceeds `change`. The
// two roundings add at most a cent.
inline fn Block.is_within(self, change: Int, largest: i128) -> Bool {
  i128(change) * @heaviest < largest * one
}

// Returns the least and the most by which one amount's column exceeds the other's.
simd fn Workspace.gap(self, from: Amount, to: Amount) -> (Int, Int) {
  claim if @can_weigh(from) and @can_weigh(to) {
    result == (-@lead(to, from, @size()), @lead(from, to, @size()))
  }

  (before, after) = (@columns[from.column], @columns[to.column])
  var least: Row = [rounder; lanes], most: Row = [-rounder; lanes]
  for row in 0..@rows {
    // The rows have the extremes among the households so far.
    invariant @has_gap(from, to, row * lanes, least, most)

    for k in 0..lanes {
      proof @widens_gap(from, to, row * lanes + k, k, least, most)
      least[k] = lesser(least[k], before[row][k] - after[row][k])
      most[k] = greater(most[k], before[row][k] - after[row][k])
    }
  }

  (least_of(least), most_of(most))
}

// Returns the weighted tax, plus `rounder`.
inline fn Workspace.weigh(self, tax: F64, row: Size, k: Size) -> F64 {
  require row < @rows, k < lanes

  tax.mul_add(@weight_fractions[row][k], tax.mul_add(@whole_weights[row][k], rounder))
}

// Weighting never reverses the order of two taxes, so a weighted gain belongs to a winner.
simd fn Workspace.full_shift(self, from: Amount, to: Amount, cost: Int) -> Shift {
  claim result.net() == cost
  claim if @can_compare(from, to, cost) { @has_shifted(result, Shift {}, from, to) }

  (before, after) = (@columns[from.column], @columns[to.column])
  (old_start, new_start) = (F64(from.start), F64(to.start))
  var gains: Row = [0.0; lanes], least: Row = [0.0; lanes], most: Row = [0.0; lanes]
  var winners: Row = [0.0; lanes], losers: Row = [0.0; lanes]
  for row in 0..@rows {
    invariant @has_counts(from, to, row * lanes, winners)
      and @has_counts(to, from, row * lanes, losers)
    invariant @has_gains(from, to, row * lanes, (gains, least, most))

    for k in 0..lanes {
      spec at = row * lanes + k

      invariant @has_counts(from, to, at, winners) and @has_counts(to, from, at, losers)
      invariant @has_gains(from, to, at, (gains, least, most))

      proof {
        @adds_count(from, to, at, k, winners)
        @adds_count(to, from, at, k, losers)
        @adds_gain(from, to, at, k, gains, least, most)
      }

      (old_tax, new_tax) = (old_start + before[row][k], new_start + after[row][k])
      counted = lesser(@weights[row][k], 1.0).mul_add(F64(count_unit), @weights[row][k])
      winners[k] += if new_tax < old_tax { counted } else { 0.0 }
      losers[k] += if new_tax > old_tax { counted } else { 0.0 }

      gain = @weigh(old_tax, row, k) - @weigh(new_tax, row, k)
      gains[k] += greater(gain, 0.0)
      least[k] = lesser(least[k], gain)
      most[k] = greater(most[k], gain)
    }
  }

  proof if @can_compare(from, to, cost) { @nets_out(from, to, @size()) }

  won = sum_of(gains)
  Shift {
    winners: @side(from, to, sum_of(winners), won, most_of(most)),
    losers: @side(to, from, sum_of(losers), won - cost, -least_of(least)),
  }
}

// The winners from going from one tax to the other. If there are any, it finds their squares.
inline fn Workspace.side(
  self,
  from: Amount,
  to: Amount,
  counted_weight: Int,
  cents: Int,
  largest: Int,
) -> Side {
  var side = Side {
    sample: counted_weight / count_unit,
    weights: Spread { sum: counted_weight % count_unit },
    changes: spread.Amounts { spread: Spread { sum: cents }, largest },
  }

  if side.sample != 0 {
    side.weights.squares = @winner_weight_squares(from, to)
    side.changes.spread.squares = @gain_squares(from, to)
  }

  side
}

inline fn Workspace.owed(self, tax: Amount, row: Size, k: Size) -> F64 {
  require row < @rows, k < lanes

  F64(tax.start) + @columns[tax.column][row][k]
}

simd fn Workspace.tax_sizes(self, tax: Amount) -> spread.Amounts {
  claim if @can_weigh(tax) { ExactAmounts.of(result) == @taxes(tax, @size()) }

  var sizes = zeros
  fill(@rows, edit sizes, (row, k) => (@weigh(@owed(tax, row, k), row, k) - rounder).abs())
  proof if @can_weigh(tax) { @has_sizes(tax, sizes, @size()) }
  spread.Amounts { spread: spread_of(sizes, @rows), largest: largest_of(sizes, @rows) }
}

simd fn Workspace.winner_weight_squares(self, from: Amount, to: Amount) -> Squares {
  claim if @can_weigh(from) and @can_weigh(to) {
    result.value() == @winners(from, to, @size()).weights.squares
  }

  var weights = zeros
  fill(@rows, edit weights, (row, k) => {
    if @owed(to, row, k) < @owed(from, row, k) { @weights[row][k] } else { 0.0 }
  })

  proof if @can_weigh(from) and @can_weigh(to) { @has_winners_weights(from, to, weights, @size()) }
  spread_of(weights, @rows).squares
}

simd fn Workspace.gain_squares(self, from: Amount, to: Amount) -> Squares {
  claim if @can_weigh(from) and @can_weigh(to) {
    result.value() == @winners(from, to, @size()).changes.spread.squares
  }

  var gains = zeros
  fill(@rows, edit gains, (row, k) => {
    greater(@weigh(@owed(from, row, k), row, k) - @weigh(@owed(to, row, k), row, k), 0.0)
  })

  proof if @can_weigh(from) and @can_weigh(to) { @has_winners_gains(from, to, gains, @size()) }
  spread_of(gains, @rows).squares
}

// Returns about how many times `split` goes into the amount, and the rest, which may be negative.
inline fn split_amount(amount: F64) -> (F64, F64) {
  high = amount.mul_add(1.0 / F64(split), 0.5).floor()
  (high, high.mul_add(-F64(split), amount))
}

// A square is too large for a lane, but the products of an amount's two parts are all exact.
simd fn spread_of(amounts: Column, rows: RowCount) -> Spread {
  claim if can_square(amounts, rows * lanes) {
    result.sum == parts_of(amounts, rows * lanes).sum
      and result.squares.value() == parts_of(amounts, rows * lanes).squares
  }

  var sums: Row = [0.0; lanes], highs: Row = [0.0; lanes]
  var crosses: Row = [0.0; lanes], lows: Row = [0.0; lanes]
  for row in 0..rows {
    for k in 0..lanes {
      // The four rows have the exact totals of the amounts so far.
      invariant has_parts(amounts, rows * lanes, row * lanes + k, (sums, highs, crosses, lows))

      proof adds_parts(amounts, rows * lanes, row, k, sums, highs, crosses, lows)
      (high, low) = split_amount(amounts[row][k])
      sums[k] += amounts[row][k]
      highs[k] = high.mul_add(high, highs[k])
      crosses[k] = high.mul_add(low, crosses[k])
      lows[k] = low.mul_add(low, lows[k])
    }
  }

  proof if can_square(amounts, rows * lanes) {
    joins_parts(amounts, rows * lanes, sums, highs, crosses, lows)
  }

  // The lows may be too large to add up as floats.
  squares = (i128(sum_of(highs)) * split + 2 * sum_of(crosses)) * split + whole_sum_of(lows)
  Spread { sum: sum_of(sums), squares: Squares.totaling(squares) }
}

inline fn largest_of(amounts: Column, rows: RowCount) -> Int {
  claim if are_sizes(amounts, rows * lanes) { result == peak_of(amounts, rows * lanes) }

  var most: Row = [0.0; lanes]
  for row in 0..rows {
    for k in 0..lanes {
      // The row has the largest of the amounts so far.
      invariant if are_sizes(amounts, rows * lanes) {
        peaks_at(most, 1, peak_of(amounts, row * lanes + k))
      }

      most[k] = greater(most[k], amounts[row][k])
    }
  }

  most_of(most)
}

// Each of these is one instruction, which `min` and `max` aren't, since they allow for NaN.
inline fn lesser(a: F64, b: F64) -> F64 {
  claim if is_whole(a) and is_whole(b) { holds(result, min(value(a), value(b))) }

  if a < b { a } else { b }
}

inline fn greater(a: F64, b: F64) -> F64 {
  claim if is_whole(a) and is_whole(b) { holds(result, max(value(a), value(b))) }

  if a > b { a } else { b }
}

inline fn sum_of(row: Row) -> Int {
  claim if is_summable(row) { result == total_of(row) }

  (eight, four, two, sum) = combine(row, (a, b) => a + b)
  proof if is_summable(row) {
    halves_sum(row, eight)
    halves_sum(eight, four)
    halves_sum(four, two)
    halves_sum(two, [sum])
  }

  whole_number(sum)
}

// Slower than `sum_of`, but exact for a larger total.
inline fn whole_sum_of(row: Row) -> Int {
  claim if every lane in row { is_whole(lane) } { result == total_of(row) }

  var total = 0
  for k in 0..lanes { total += whole_number(row[k]) }

  total
}

inline fn least_of(row: Row) -> Int {
  claim every peak: Int {
    if peaks_at(row, -1, peak) { result == -peak }
  }

  (eight, four, two, least) = combine(row, (a, b) => lesser(a, b))
  proof halves_keep_peak(row, eight, four, two, least, -1)
  whole_number(least)
}

inline fn most_of(row: Row) -> Int {
  claim every peak: Int {
    if peaks_at(row, 1, peak) { result == peak }
  }

  (eight, four, two, most) = combine(row, (a, b) => greater(a, b))
  proof halves_keep_peak(row, eight, four, two, most, 1)
  whole_number(most)
}

// Joins the row's halves until one lane is left, and returns each stage.
inline fn combine(row: Row, join: fn(F64, F64) -> F64) -> ([F64; 8], [F64; 4], [F64; 2], F64) {
  var eight = [0.0; 8], four = [0.0; 4], two = [0.0; 2]
  for k in 0..8 { eight[k] = join(row[k], row[k + 8]) }
  for k in 0..4 { four[k] = join(eight[k], eight[k + 4]) }
  for k in 0..2 { two[k] = join(four[k], four[k + 2]) }
  (eight, four, two, join(two[0], two[1]))
}

inline fn whole_number(lane: F64) -> Int {
  claim if is_whole(lane) { result == value(lane) }

  lane.to_int() else panic("every lane holds a whole number")
}
