// Why the lanes find a block's winners and losers, and when its totals are enough.
part of lanes

spec fn Workspace.sample(self, count: Int) -> Int {
  if count <= 0 { 0 } else { @sample(count - 1) + Int(@weight_at(count - 1) > 0) }
}

spec fn Workspace.weight(self, count: Int) -> Int {
  if count <= 0 { 0 } else { @weight(count - 1) + @weight_at(count - 1) }
}

spec fn Workspace.has_block(self, block: Block) -> Bool {
  block.sample == @sample(@size())
    and ExactSpread.of(block.weights) == @all_weights(@size())
    and every at in 0..@size() { 0 <= @weight_at(at) <= block.heaviest }
}

spec fn Workspace.has_shifted(
  self,
  shift: Shift,
  earlier: Shift,
  from: Amount,
  to: Amount,
) -> Bool {
  Winners.of(shift.winners) == Winners.of(earlier.winners).plus(@winners(from, to, @size()))
    and Winners.of(shift.losers) == Winners.of(earlier.losers).plus(@winners(to, from, @size()))
}

spec fn Workspace.can_compare(self, from: Amount, to: Amount, cost: Int) -> Bool {
  @can_weigh(from) and @can_weigh(to) and cost == @paid(from, @size()) - @paid(to, @size())
}

// Gains less losses equal the cost, so the lanes needn't add up the losses.
proof fn Workspace.nets_out(self, from: Amount, to: Amount, count: Int) {
  require every at in 0..count { @weight_at(at) >= 0 }
  claim @winners(from, to, count).changes.spread.sum - @winners(to, from, count).changes.spread.sum
    == @paid(from, count) - @paid(to, count)

  if count > 0 { @nets_out(from, to, count - 1) }
}

proof fn Workspace.nobody_wins(self, from: Amount, to: Amount, count: Int) {
  require every at in 0..count { @tax_at(from, at) <= @tax_at(to, at) }
  claim @winners(from, to, count) == Winners {}

  if count > 0 { @nobody_wins(from, to, count - 1) }
}

proof fn Workspace.all_win(self, from: Amount, to: Amount, count: Int, largest: Int) {
  require largest >= 0,
    every at in 0..count {
      @weight_at(at) >= 0
        and @tax_at(from, at) > @tax_at(to, at)
        and @move_at(from, to, at).gain() <= largest
    }

  spec found = @winners(from, to, count)
  claim found.sample == @sample(count)
    and found.weights == @all_weights(count)
    and found.changes.largest <= largest

  if count > 0 { @all_win(from, to, count - 1, largest) }
}

// Whether everyone wins, and none by more than `largest`.
spec fn Workspace.is_one_sided(self, block: Block, from: Amount, to: Amount, largest: Int) -> Bool {
  found = @winners(from, to, @size())
  @winners(to, from, @size()) == Winners {}
    and (found.sample, found.weights) == (block.sample, ExactSpread.of(block.weights))
    and found.changes.spread.sum == @paid(from, @size()) - @paid(to, @size())
    and found.changes.largest <= largest
}

proof fn Workspace.takes_shortcut(
  self,
  block: Block,
  from: Amount,
  to: Amount,
  change: Int,
  largest: Int,
) {
  require @has_block(block), largest >= 0, change * block.heaviest < largest * one
  require every at in 0..@size() { 0 < @tax_at(from, at) - @tax_at(to, at) <= change }
  claim @is_one_sided(block, from, to, largest)

  // Even the heaviest household, with the largest change, can't beat the largest gain so far.
  prove every at in 0..@size() { @move_at(from, to, at).gain() <= largest }

  @all_win(from, to, @size(), largest)
  @nobody_wins(to, from, @size())
  @nets_out(from, to, @size())
}

// The most by which one column exceeds another in the first few households.
spec fn Workspace.lead(self, from: Amount, to: Amount, count: Int) -> Int {
  claim every at in 0..count {
    value(@lane(from.column, at)) - value(@lane(to.column, at)) <= result
  }

  if count <= 0 { return -rounding_base }
  last = value(@lane(from.column, count - 1)) - value(@lane(to.column, count - 1))
  max(@lead(from, to, count - 1), last)
}

spec fn Workspace.has_gap(
  self,
  from: Amount,
  to: Amount,
  count: Int,
  least: Row,
  most: Row,
) -> Bool {
  if @can_weigh(from) and @can_weigh(to) {
    peaks_at(least, -1, @lead(to, from, count)) and peaks_at(most, 1, @lead(from, to, count))
  }
}

proof fn Workspace.widens_gap(
  self,
  from: Amount,
  to: Amount,
  at: Int,
  k: Int,
  least: Row,
  most: Row,
) {
  require 0 <= at < @size(), 0 <= k < lanes, @has_gap(from, to, at, least, most)

  spec gap = @lane(from.column, at) - @lane(to.column, at)
  claim @has_gap(
    from,
    to,
    at + 1,
    with_lane(least, k, lesser(least[k], gap)),
    with_lane(most, k, greater(most[k], gap)),
  )

  if @can_weigh(from) and @can_weigh(to) {
    @loads(from, at)
    @loads(to, at)
    floats.subtracts(@lane(from.column, at), @lane(to.column, at))
    raises_peak(least, k, gap, -1, @lead(to, from, at))
    raises_peak(most, k, gap, 1, @lead(from, to, at))
  }
}

spec fn Workspace.weighed_lane(self, tax: Amount, at: Int) -> F64 {
  owed = @owed_lane(tax, at)
  owed.mul_add(lane_at(@weight_fractions, at), owed.mul_add(lane_at(@whole_weights, at), rounder))
}

proof fn Workspace.weighs(self, tax: Amount, at: Int) {
  require @can_weigh(tax), 0 <= at < @size()
  claim holds(@weighed_lane(tax, at), rounding_base + @paid_at(tax, at))

  (owed, whole) = (@owed_lane(tax, at), lane_at(@whole_weights, at))
  @loads(tax, at)
  splits_weight(@tax_at(tax, at), @weight_at(at))
  floats.converts(rounder, rounding_base)
  floats.multiplies(owed, whole, rounder)
  floats.rounds(
    owed,
    lane_at(@weight_fractions, at),
    @weight_at(at) % one,
    owed.mul_add(whole, rounder),
  )
}

// Whether the lanes have the number and the weight of the winners among the first few households.
spec fn Workspace.has_counts(self, from: Amount, to: Amount, count: Int, counts: Row) -> Bool {
  found = @winners(from, to, count)
  if @can_weigh(from) and @can_weigh(to) {
    adds_up(counts, 0, found.sample * count_unit + found.weights.sum, count * 2 * count_unit)
      and found.weights.sum <= count * u32.max_value()
  }
}

proof fn Workspace.adds_count(self, from: Amount, to: Amount, at: Int, k: Int, counts: Row) {
  require 0 <= at < @size(), 0 <= k < lanes, @has_counts(from, to, at, counts)

  spec weight = lane_at(@weights, at)
  spec counted = lesser(weight, 1.0).mul_add(F64(count_unit), weight)
  spec term = if @owed_lane(to, at) < @owed_lane(from, at) { counted } else { 0.0 }
  claim @has_counts(from, to, at + 1, with_lane(counts, k, counts[k] + term))

  if @can_weigh(from) and @can_weigh(to) {
    found = @winners(from, to, at)
    @loads(from, at)
    @loads(to, at)
    floats.multiplies(lesser(weight, 1.0), F64(count_unit), weight)
    adds_term(
      counts,
      k,
      term,
      found.sample * count_unit + found.weights.sum,
      at * 2 * count_unit,
      2 * count_unit,
    )
  }
}

spec fn Workspace.has_gains(
  self,
  from: Amount,
  to: Amount,
  count: Int,
  rows: (Row, Row, Row),
) -> Bool {
  (gains, least, most) = rows
  if @can_weigh(from) and @can_weigh(to) {
    adds_up(
      gains,
      0,
      @winners(from, to, count).changes.spread.sum,
      @bulk(from, count) + @bulk(to, count),
    )
      and peaks_at(least, -1, @winners(to, from, count).changes.largest)
      and peaks_at(most, 1, @winners(from, to, count).changes.largest)
  }
}

proof fn Workspace.adds_gain(
  self,
  from: Amount,
  to: Amount,
  at: Int,
  k: Int,
  gains: Row,
  least: Row,
  most: Row,
) {
  require 0 <= at < @size(), 0 <= k < lanes, @has_gains(from, to, at, (gains, least, most))

  spec gain = @weighed_lane(from, at) - @weighed_lane(to, at)
  claim @has_gains(
    from,
    to,
    at + 1,
    (
      with_lane(gains, k, gains[k] + greater(gain, 0.0)),
      with_lane(least, k, lesser(least[k], gain)),
      with_lane(most, k, greater(most[k], gain)),
    ),
  )

  if @can_weigh(from) and @can_weigh(to) {
    @loads(from, at)
    @loads(to, at)
    @weighs(from, at)
    @weighs(to, at)
    floats.converts(0.0, 0)
    floats.subtracts(@weighed_lane(from, at), @weighed_lane(to, at))
    prove @move_at(from, to, at).gain() == max(value(gain), 0)
      and @move_at(to, from, at).gain() == max(-value(gain), 0)
    (bulk, more) =
      (@bulk(from, at) + @bulk(to, at), @paid_at(from, at).abs() + @paid_at(to, at).abs())
    adds_term(gains, k, greater(gain, 0.0), @winners(from, to, at).changes.spread.sum, bulk, more)
    raises_peak(least, k, gain, -1, @winners(to, from, at).changes.largest)
    raises_peak(most, k, gain, 1, @winners(from, to, at).changes.largest)
  }
}
