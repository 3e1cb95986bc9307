// Tallies a block of households of one class, in SIMD passes.
//
// The lanes are floats, because a fused multiply-add can scale and round in one instruction. Each
// still holds a whole number exactly, and a block that's too large for that is turned away.
import ./formula { Amount, Class, Formula, Ramp, first_ramp_column, income_column }
import ./tally { Shift, Side, Tally }
import ./units { one }

// Small enough that a block's columns stay in the processor's fastest cache.
pub const block_size = 256

// A pass takes this many households at a time.
pub const lanes = 16

// A household whose size is kept elsewhere. One with no weight only pads a block.
pub data Entry { income: i32 = 0, weight: u32 = 0 }

type Row = [F64; lanes]
type Column = [Row; block_size / lanes]
type RowCount = Int where 0 <= it <= block_size / lanes

const zeros: Column = [[0.0; lanes]; block_size / lanes]

// Floats from 2^52 to 2^53 are the whole numbers, so adding this rounds to the nearest one.
const rounder = F64(3 << 51)

// The most that a block's weighted taxes can come to, for their differences to add up exactly.
const max_weighted_cents = 1 << 50

// A hair over 1 / `one`. That takes a half away from zero, and is too little to move anything else.
const per_one = 0.000_100_000_000_000_000_1

// Scratch space, which is kept from block to block.
pub type Workspace {
  rows: RowCount = 0,
  weights: Column = zeros,
  whole_weights: Column = zeros,
  weight_fractions: Column = zeros,
  paid: Column = zeros,  // each weighted tax under the latest law, plus `rounder`
  columns: List<Column> = [zeros, zeros],
}

pub fn Workspace.new() -> Workspace { Workspace {} }

// Adds the first `sample` entries to the tally, and returns the lowest of their incomes. The rest
// have to be padding, with one of those incomes. It adds nothing if it returns none.
pub fn Workspace.tally(
  edit self,
  entries: [Entry],
  sample: Size,
  class: Class,
  formula: Formula,
  edit tally: Tally,
) -> i32? {
  require entries.size % lanes == 0, 0 < sample <= entries.size <= block_size
  require formula.taxes.size == tally.revenues.size

  (weight, lowest_income) = @unpack(entries, i32(class.lowest))
  if (weight / one + 1) * formula.largest_tax > max_weighted_cents { return none }

  @columns.grow_to(first_ramp_column + formula.ramps.size, zeros)
  for at, ramp in formula.ramps {
    made = first_ramp_column + at
    fill_ramp(ramp, @rows, @columns[..made], edit @columns[made])
  }

  everyone = Side { sample, weight }
  first = formula.taxes[0]
  var latest = first, revenue = -@move_to(first).total
  tally.revenues[0] += revenue
  for step in 0..tally.steps.size {
    next = formula.taxes[step + 1]
    if next != latest {
      gains = @move_to(next)
      tally.steps[step] = tally.steps[step].plus(@shift(latest, next, gains, everyone))
      (latest, revenue) = (next, revenue - gains.total)
    }

    tally.revenues[step + 1] += revenue
  }

  // Whoever would gain by going back to the first law is a loser.
  if latest != first {
    back = @shift(latest, first, @move_to(first), everyone)
    tally.overall = tally.overall.plus(Shift { winners: back.losers, losers: back.winners })
  }

  tally.sample += sample
  tally.weight += weight
  lowest_income
}

// Returns the total weight and the lowest income.
simd fn Workspace.unpack(edit self, entries: [Entry], start: i32) -> (Int, i32) {
  require entries.size <= block_size, start >= 0

  @rows = entries.size / lanes
  edit incomes = @columns[income_column]
  var total: Row = [0.0; lanes], lowest = [i32.max_value(); lanes]
  for row in 0..@rows {
    var income: Row = [0.0; lanes], weight: Row = [0.0; lanes]
    var whole: Row = [0.0; lanes], fraction: Row = [0.0; lanes]
    for k in 0..lanes {
      entry = entries[row * lanes + k]
      lowest[k] = min(lowest[k], entry.income)
      income[k] = F64(max(entry.income, 0) - start)
      weight[k] = F64(entry.weight)
      total[k] += weight[k]
      whole[k] = (weight[k] * per_one).floor()
      fraction[k] = whole[k].mul_add(-F64(one), weight[k]) * per_one
    }

    incomes[row] = income
    @weights[row] = weight
    @whole_weights[row] = whole
    @weight_fractions[row] = fraction
    @paid[row] = [rounder; lanes]
  }

  var least = lowest[0]
  for k in 0..lanes { least = min(least, lowest[k]) }
  (sum_of(total), least)
}

simd fn fill_ramp(ramp: Ramp, rows: RowCount, earlier: [Column], edit column: Column) {
  (base, source) = (earlier[ramp.base], earlier[ramp.source])

  // The half keeps every quotient further from a whole number than a float's error can take it.
  (slope, offset) = (F64(ramp.rate) * per_one, (F64(ramp.shift) + 0.5) * per_one)
  (width, factor) = (F64(ramp.width), F64(ramp.factor))
  for row in 0..rows {
    var values: Row = [0.0; lanes]
    for k in 0..lanes {
      line = source[row][k].mul_add(slope, offset).floor()
      values[k] = lesser(greater(line, 0.0), width).mul_add(factor, base[row][k])
    }

    column[row] = values
  }
}

// What the households save from one law to the next, weighted. A loss is negative.
data Gains { total: Int, least: Int, most: Int }

inline fn Workspace.weigh(self, tax: F64, row: Size, k: Size) -> F64 {
  require row < @rows, k < lanes

  tax.mul_add(@weight_fractions[row][k], tax.mul_add(@whole_weights[row][k], rounder))
}

// Makes this tax the one that's paid.
simd fn Workspace.move_to(edit self, tax: Amount) -> Gains {
  require tax.column < @columns.size

  start = F64(tax.start)
  var total: Row = [0.0; lanes], least: Row = [rounder; lanes], most: Row = [-rounder; lanes]
  for row in 0..@rows {
    var paid: Row = [0.0; lanes]
    for k in 0..lanes {
      paid[k] = @weigh(start + @columns[tax.column][row][k], row, k)
      gain = @paid[row][k] - paid[k]
      total[k] += gain
      least[k] = lesser(least[k], gain)
      most[k] = greater(most[k], gain)
    }

    @paid[row] = paid
  }

  Gains {
    total: sum_of(total),
    least: combine(least, (a, b) => lesser(a, b)),
    most: combine(most, (a, b) => greater(a, b)),
  }
}

// Weighting never reverses the order of two taxes, so a weighted gain belongs to a winner.
inline fn Workspace.shift(self, from: Amount, to: Amount, gains: Gains, everyone: Side) -> Shift {
  if gains.least > 0 {
    Shift { winners: Side { ..everyone, cents: gains.total, largest: gains.most } }
  } else if gains.most < 0 {
    Shift { losers: Side { ..everyone, cents: -gains.total, largest: -gains.least } }
  } else {
    @mixed_shift(from, to, gains)
  }
}

simd fn Workspace.mixed_shift(self, from: Amount, to: Amount, gains: Gains) -> Shift {
  (before, after) = (@columns[from.column], @columns[to.column])
  (old_start, new_start) = (F64(from.start), F64(to.start))
  var winners: Row = [0.0; lanes], winning_weight: Row = [0.0; lanes], won: Row = [0.0; lanes]
  var losers: Row = [0.0; lanes], losing_weight: Row = [0.0; lanes]
  for row in 0..@rows {
    for k in 0..lanes {
      (old_tax, new_tax) = (old_start + before[row][k], new_start + after[row][k])
      weight = @weights[row][k]
      count = lesser(weight, 1.0)
      winners[k] += if new_tax < old_tax { count } else { 0.0 }
      winning_weight[k] += if new_tax < old_tax { weight } else { 0.0 }
      losers[k] += if new_tax > old_tax { count } else { 0.0 }
      losing_weight[k] += if new_tax > old_tax { weight } else { 0.0 }
      won[k] += greater(@weigh(old_tax, row, k) - @paid[row][k], 0.0)
    }
  }

  cents = sum_of(won)
  Shift {
    winners: Side {
      sample: sum_of(winners),
      weight: sum_of(winning_weight),
      cents,
      largest: max(gains.most, 0),
    },
    losers: Side {
      sample: sum_of(losers),
      weight: sum_of(losing_weight),
      cents: cents - gains.total,
      largest: max(-gains.least, 0),
    },
  }
}

// Each of these is one instruction, which `min` and `max` aren't, since they allow for NaN.
inline fn lesser(a: F64, b: F64) -> F64 {
  if a < b { a } else { b }
}

inline fn greater(a: F64, b: F64) -> F64 {
  if a > b { a } else { b }
}

inline fn sum_of(row: Row) -> Int { combine(row, (a, b) => a + b) }

inline fn combine(row: Row, join: fn(F64, F64) -> F64) -> Int {
  var eight = [0.0; 8], four = [0.0; 4], two = [0.0; 2]
  for k in 0..8 { eight[k] = join(row[k], row[k + 8]) }
  for k in 0..4 { four[k] = join(eight[k], eight[k + 4]) }
  for k in 0..2 { two[k] = join(four[k], four[k + 2]) }
  join(two[0], two[1]).to_int() else panic("every lane holds a whole number")
}
