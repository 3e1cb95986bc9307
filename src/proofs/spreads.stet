// Why the lanes' sums of squares are exact.
part of lanes

// Totals of some amounts, of their squares, and of the parts that they're split into.
spec data Parts {
  sum: Int = 0,
  squares: Int = 0,
  high: Int = 0,
  highs: Int = 0,
  crosses: Int = 0,
  lows: Int = 0,
}

spec fn high_of(amount: F64) -> Int {
  opaque

  value(split_amount(amount).0)
}

spec fn low_of(amount: F64) -> Int { value(amount) - high_of(amount) * split }

spec fn parts_of(amounts: Column, count: Int) -> Parts {
  if count <= 0 { return Parts {} }
  (earlier, amount) = (parts_of(amounts, count - 1), lane_at(amounts, count - 1))
  Parts {
    sum: earlier.sum + value(amount),
    squares: earlier.squares + square(value(amount)),
    high: earlier.high + high_of(amount),
    highs: earlier.highs + high_of(amount) * high_of(amount),
    crosses: earlier.crosses + high_of(amount) * low_of(amount),
    lows: earlier.lows + low_of(amount) * low_of(amount),
  }
}

spec fn peak_of(amounts: Column, count: Int) -> Int {
  if count <= 0 {
    0
  } else {
    max(peak_of(amounts, count - 1), value(lane_at(amounts, count - 1)))
  }
}

spec fn are_sizes(amounts: Column, count: Int) -> Bool {
  every at in 0..count {
    is_whole(lane_at(amounts, at)) and 0 <= value(lane_at(amounts, at)) <= 2 * max_bulk
  }
}

// A gain is the difference of two weighted taxes, which may have opposite signs.
spec fn can_square(amounts: Column, size: Int) -> Bool {
  is_fused() and are_sizes(amounts, size) and parts_of(amounts, size).sum <= 2 * max_bulk
}

// The most that a block's high parts can come to, and the most that a low part's square can be.
const max_high = 2 * max_bulk / split + block_size
const max_low_square = floats.max_rest * floats.max_rest

proof fn splits_square(amount: F64) {
  require is_whole(amount), 0 <= value(amount) <= 2 * max_bulk

  spec (high, low) = (high_of(amount), low_of(amount))
  claim high >= 0 and low.abs() <= floats.max_rest
  claim square(value(amount)) == (high * high * split + 2 * (high * low)) * split + low * low
  claim 0 <= low * low <= max_low_square and (high * low).abs() <= high * floats.max_rest
  claim if high <= max_high { 0 <= high * high <= high * max_high }

  // This is what keeps the low part small.
  floats.divides_amount(amount)
}

proof fn bounds_parts(amounts: Column, count: Int) {
  require count >= 0, are_sizes(amounts, count)

  spec parts = parts_of(amounts, count)
  claim parts.sum >= 0 and 0 <= parts.high * split <= parts.sum + count * floats.max_rest
  claim parts.squares == (parts.highs * split + 2 * parts.crosses) * split + parts.lows

  if count > 0 {
    bounds_parts(amounts, count - 1)
    splits_square(lane_at(amounts, count - 1))
  }
}

proof fn sums_rise(amounts: Column, count: Int, size: Int) {
  require 0 <= count <= size, are_sizes(amounts, size)
  claim parts_of(amounts, count).sum <= parts_of(amounts, size).sum

  if count < size { sums_rise(amounts, count, size - 1) }
}

// Whether each lane has taken in no more than one low part's square for each of its amounts.
spec fn has_lows(lows: Row, count: Int) -> Bool {
  every k in 0..lanes {
    0 <= value(lows[k]) <= (count + lanes - 1 - k) / lanes * max_low_square
  }
}

spec fn has_parts(amounts: Column, size: Int, count: Int, rows: (Row, Row, Row, Row)) -> Bool {
  opaque

  ((sums, highs, crosses, lows), parts) = (rows, parts_of(amounts, count))
  if can_square(amounts, size) {
    adds_up(sums, 0, parts.sum, parts.sum)
      and adds_up(highs, 0, parts.highs, parts.high * max_high)
      and adds_up(crosses, 0, parts.crosses, parts.high * floats.max_rest)
      and adds_up(lows, 0, parts.lows, count * max_low_square)
      and has_lows(lows, count)
  }
}

proof fn adds_product(row: Row, k: Int, a: F64, b: F64, total: Int, bulk: Int, more: Int) {
  spec product = value(a) * value(b)

  require is_fused(), adds_up(row, 0, total, bulk), 0 <= k < lanes, is_whole(a), is_whole(b)
  require product.abs() <= more
  require bulk + more <= max_whole or value(row[k]).abs() + more <= max_whole

  claim holds(a.mul_add(b, row[k]), value(row[k]) + product)
  claim adds_up(with_lane(row, k, a.mul_add(b, row[k])), 0, total + product, bulk + more)

  bounds_lane(row, k, 0, total, bulk)
  floats.multiplies(a, b, row[k])
}

proof fn splits_amount(amount: F64) {
  require is_fused(), is_whole(amount), 0 <= value(amount) <= 2 * max_bulk

  spec (high, low) = (split_amount(amount).0, split_amount(amount).1)
  claim holds(high, high_of(amount)) and holds(low, low_of(amount))

  floats.divides_amount(amount)
  floats.multiplies(high, -F64(split), amount)
}

proof fn adds_low(lows: Row, row: Int, k: Int, next: F64) {
  require 0 <= row, 0 <= k < lanes, has_lows(lows, row * lanes + k)
  require 0 <= value(next) - value(lows[k]) <= max_low_square
  claim has_lows(with_lane(lows, k, next), row * lanes + k + 1)
}

proof fn adds_parts(
  amounts: Column,
  size: Int,
  row: Int,
  k: Int,
  sums: Row,
  highs: Row,
  crosses: Row,
  lows: Row,
) {
  spec at = row * lanes + k

  require 0 <= row, 0 <= k < lanes, at < size <= block_size
  require has_parts(amounts, size, at, (sums, highs, crosses, lows))

  spec amount = amounts[row][k]
  spec (high, low) = (split_amount(amount).0, split_amount(amount).1)
  spec next = (
    with_lane(sums, k, sums[k] + amount),
    with_lane(highs, k, high.mul_add(high, highs[k])),
    with_lane(crosses, k, high.mul_add(low, crosses[k])),
    with_lane(lows, k, low.mul_add(low, lows[k])),
  )

  claim has_parts(amounts, size, at + 1, next)

  if can_square(amounts, size) {
    (parts, part) = (parts_of(amounts, at), high_of(amount))
    prove identical(amount, lane_at(amounts, at))
    bounds_parts(amounts, at + 1)
    sums_rise(amounts, at + 1, size)
    splits_amount(amount)
    splits_square(amount)
    adds_term(sums, k, amount, parts.sum, parts.sum, value(amount))
    adds_product(highs, k, high, high, parts.highs, parts.high * max_high, part * max_high)
    adds_product(
      crosses,
      k,
      high,
      low,
      parts.crosses,
      parts.high * floats.max_rest,
      part * floats.max_rest,
    )
    adds_product(lows, k, low, low, parts.lows, at * max_low_square, max_low_square)
    adds_low(lows, row, k, low.mul_add(low, lows[k]))
  }
}

proof fn joins_parts(amounts: Column, size: Int, sums: Row, highs: Row, crosses: Row, lows: Row) {
  require 0 <= size <= block_size, can_square(amounts, size)
  require has_parts(amounts, size, size, (sums, highs, crosses, lows))

  spec parts = parts_of(amounts, size)
  claim is_summable(sums) and is_summable(highs) and is_summable(crosses)
  claim every lane in lows { is_whole(lane) }
  claim parts.sum == total_of(sums)
  claim parts.squares == (total_of(highs) * split + 2 * total_of(crosses)) * split + total_of(lows)

  bounds_parts(amounts, size)
}

// These five are about the first few households.
spec fn Workspace.weight_squares(self, count: Int) -> Int {
  if count <= 0 { 0 } else { @weight_squares(count - 1) + square(@weight_at(count - 1)) }
}

spec fn Workspace.tax_squares(self, tax: Amount, count: Int) -> Int {
  if count <= 0 {
    0
  } else {
    @tax_squares(tax, count - 1) + square(@paid_at(tax, count - 1).abs())
  }
}

spec fn Workspace.largest_tax(self, tax: Amount, count: Int) -> Int {
  claim result >= 0

  if count <= 0 {
    0
  } else {
    max(@largest_tax(tax, count - 1), @paid_at(tax, count - 1).abs())
  }
}

spec fn Workspace.taxes(self, tax: Amount, count: Int) -> ExactAmounts {
  ExactAmounts {
    spread: ExactSpread { sum: @bulk(tax, count), squares: @tax_squares(tax, count) },
    largest: @largest_tax(tax, count),
  }
}

spec fn Workspace.all_weights(self, count: Int) -> ExactSpread {
  ExactSpread { sum: @weight(count), squares: @weight_squares(count) }
}

proof fn Workspace.has_weights(self, entries: [Entry], start: Int, count: Int) {
  require @has_entries(entries, start), 0 <= count <= @size()
  claim are_sizes(@weights, count) and parts_of(@weights, count).sum <= count * u32.max_value()
  claim parts_of(@weights, count).squares == @weight_squares(count)

  if count > 0 { @has_weights(entries, start, count - 1) }
}

proof fn Workspace.has_sizes(self, tax: Amount, sizes: Column, count: Int) {
  require @can_weigh(tax), 0 <= count <= @size()
  require every at in 0..count {
    identical(lane_at(sizes, at), (@weighed_lane(tax, at) - rounder).abs())
  }

  claim can_square(sizes, count) and parts_of(sizes, count).sum == @bulk(tax, count)
  claim parts_of(sizes, count).squares == @tax_squares(tax, count)
  claim peak_of(sizes, count) == @largest_tax(tax, count)

  if count > 0 {
    at = count - 1
    @has_sizes(tax, sizes, at)
    @loads(tax, at)
    @weighs(tax, at)
    floats.subtracts(@weighed_lane(tax, at), rounder)
    floats.drops_sign(@weighed_lane(tax, at) - rounder)
  }
}

proof fn Workspace.has_winners_weights(
  self,
  from: Amount,
  to: Amount,
  weights: Column,
  count: Int,
) {
  require @can_weigh(from), @can_weigh(to), 0 <= count <= @size()
  require every at in 0..count {
    identical(
      lane_at(weights, at),
      if @owed_lane(to, at) < @owed_lane(from, at) { lane_at(@weights, at) } else { 0.0 },
    )
  }

  claim can_square(weights, count) and parts_of(weights, count).sum <= count * u32.max_value()
  claim parts_of(weights, count).squares == @winners(from, to, count).weights.squares

  if count > 0 {
    at = count - 1
    @has_winners_weights(from, to, weights, at)
    @loads(from, at)
    @loads(to, at)
    floats.converts(0.0, 0)
  }
}

proof fn Workspace.has_winners_gains(self, from: Amount, to: Amount, gains: Column, count: Int) {
  require @can_weigh(from), @can_weigh(to), 0 <= count <= @size()
  require every at in 0..count {
    identical(lane_at(gains, at), greater(@weighed_lane(from, at) - @weighed_lane(to, at), 0.0))
  }

  claim can_square(gains, count)
  claim parts_of(gains, count).sum <= @bulk(from, count) + @bulk(to, count)
  claim parts_of(gains, count).squares == @winners(from, to, count).changes.spread.squares

  if count > 0 {
    at = count - 1
    @has_winners_gains(from, to, gains, at)
    @loads(from, at)
    @loads(to, at)
    @weighs(from, at)
    @weighs(to, at)
    floats.converts(0.0, 0)
    floats.subtracts(@weighed_lane(from, at), @weighed_lane(to, at))
    prove @move_at(from, to, at).gain() == max(@paid_at(from, at) - @paid_at(to, at), 0)
    prove holds(lane_at(gains, at), @move_at(from, to, at).gain())
  }
}

proof fn Workspace.amounts_as_expected(
  self,
  tax: Amount,
  law: Law,
  households: [Household],
  count: Int,
) {
  require @has_taxes(tax, law, households), 0 <= count <= @size()

  spec counted = households[..min(count, households.size)]
  claim @all_weights(count) == expected.weights(counted)
  claim @taxes(tax, count) == expected.taxes(counted, law)

  if count > 0 {
    @amounts_as_expected(tax, law, households, count - 1)
    if count <= households.size {
      expected.groups_add_up(households[..count - 1], [households[count - 1]])
      expected.amounts_of_one(households[count - 1])
    }
  }
}
