// The whole numbers that the lanes hold, and what one household's step does to them. A household is
// known by its position in the block.
part of lanes

// Whether the lanes, each less `base`, add up to the total, and to at most `bulk` without signs.
spec fn adds_up(row: Row, base: Int, total: Int, bulk: Int) -> Bool {
  opaque

  claim if result and base == 0 and bulk <= max_whole {
    is_summable(row) and total_of(row) == total
  }

  (every lane in row { is_whole(lane) })
    and row.sum(lane => value(lane) - base) == total
    and row.sum(lane => (value(lane) - base).abs()) <= bulk
}

proof fn starts_sum(row: Row, base: Int) {
  require base.abs() <= max_whole, every lane in row { lane == F64(base) }
  claim adds_up(row, base, 0, 0) and peaks_at(row, 1, base) and peaks_at(row, -1, -base)
}

proof fn bounds_lane(row: Row, k: Int, base: Int, total: Int, bulk: Int) {
  require adds_up(row, base, total, bulk), 0 <= k < lanes
  claim is_whole(row[k]) and (value(row[k]) - base).abs() <= bulk
}

proof fn adds_to_lane(row: Row, k: Int, next: F64, base: Int, total: Int, bulk: Int, more: Int) {
  spec term = value(next) - value(row[k])

  require adds_up(row, base, total, bulk), 0 <= k < lanes, is_whole(next), term.abs() <= more

  claim adds_up(with_lane(row, k, next), base, total + term, bulk + more)
}

spec fn with_lane(row: Row, k: Int, next: F64) -> Row {
  require 0 <= k < lanes

  var changed = row
  changed[k] = next
  changed
}

// The same for a plain addition.
proof fn adds_term(row: Row, k: Int, term: F64, total: Int, bulk: Int, more: Int) {
  require adds_up(row, 0, total, bulk), 0 <= k < lanes
  require is_whole(term), value(term).abs() <= more, bulk + more <= max_whole
  claim adds_up(with_lane(row, k, row[k] + term), 0, total + value(term), bulk + more)

  bounds_lane(row, k, 0, total, bulk)
  floats.adds(row[k], term)
  adds_to_lane(row, k, row[k] + term, 0, total, bulk, more)
}

// Whether `peak` is the greatest of the lanes, or with a negative sign, of their negatives.
spec fn peaks_at(row: [F64], sign: Int, peak: Int) -> Bool {
  opaque

  claim if result { peak.abs() <= max_whole }

  (every lane in row { is_whole(lane) and signed(lane, sign) <= peak })
    and any lane in row { signed(lane, sign) == peak }
}

spec fn signed(x: F64, sign: Int) -> Int {
  if sign < 0 { -value(x) } else { value(x) }
}

proof fn raises_peak(row: Row, k: Int, x: F64, sign: Int, peak: Int) {
  require peaks_at(row, sign, peak), 0 <= k < lanes, is_whole(x)

  spec next = if sign < 0 { lesser(row[k], x) } else { greater(row[k], x) }
  claim peaks_at(with_lane(row, k, next), sign, max(peak, signed(x, sign)))
}

spec fn lane_at(column: Column, at: Int) -> F64 {
  if 0 <= at < block_size { column[at / lanes][at % lanes] } else { 0.0 }
}

spec fn Workspace.size(self) -> Int { @rows * lanes }
spec fn Workspace.weight_at(self, at: Int) -> Int { value(lane_at(@weights, at)) }

spec fn Workspace.lane(self, column: Int, at: Int) -> F64 {
  if 0 <= column < @columns.size { lane_at(@columns[column], at) } else { 0.0 }
}

spec fn Workspace.tax_at(self, tax: Amount, at: Int) -> Int {
  tax.start + value(@lane(tax.column, at))
}

spec fn Workspace.paid_at(self, tax: Amount, at: Int) -> Int {
  nearest(@tax_at(tax, at) * @weight_at(at))
}

spec fn is_split(weight: F64, whole: F64, fraction: F64) -> Bool {
  is_whole(weight)
    and 0 <= value(weight) <= u32.max_value()
    and holds(whole, value(weight) / one)
    and floats.is_fraction(fraction, value(weight) % one)
}

spec fn Workspace.has_weight(self, at: Int) -> Bool {
  is_split(lane_at(@weights, at), lane_at(@whole_weights, at), lane_at(@weight_fractions, at))
}

// These three are totals over the first few households.
spec fn Workspace.paid(self, tax: Amount, count: Int) -> Int {
  if count <= 0 { 0 } else { @paid(tax, count - 1) + @paid_at(tax, count - 1) }
}

spec fn Workspace.bulk(self, tax: Amount, count: Int) -> Int {
  claim result >= 0

  if count <= 0 { 0 } else { @bulk(tax, count - 1) + @paid_at(tax, count - 1).abs() }
}

spec fn Workspace.winners(self, from: Amount, to: Amount, count: Int) -> Winners {
  claim result.sample >= 0 and result.weights.sum >= 0 and result.changes.largest >= 0
  claim if result.sample == 0 { result == Winners {} }

  if count <= 0 { return Winners {} }
  @winners(from, to, count - 1).plus(@move_at(from, to, count - 1).alone())
}

spec fn Workspace.move_at(self, from: Amount, to: Amount, at: Int) -> Move {
  Move { weight: @weight_at(at), before: @tax_at(from, at), after: @tax_at(to, at) }
}

// Each rounding can add a cent.
const max_bulk = max_weighted_cents + block_size

// Whether the lanes hold weights and a tax that are small enough to multiply and add up exactly.
spec fn Workspace.can_weigh(self, tax: Amount) -> Bool {
  opaque

  is_fused()
    and tax.start.abs() <= max_lane_cents
    and @bulk(tax, @size()) <= max_bulk
    and every at in 0..@size() {
      @has_weight(at)
        and is_whole(@lane(tax.column, at))
        and @tax_at(tax, at).abs() <= max_lane_cents
    }
}

spec fn Workspace.owed_lane(self, tax: Amount, at: Int) -> F64 {
  F64(tax.start) + @lane(tax.column, at)
}

proof fn Workspace.loads(self, tax: Amount, at: Int) {
  require @can_weigh(tax), 0 <= at < @size()
  claim is_fused() and @has_weight(at) and @bulk(tax, at + 1) <= max_bulk
  claim holds(@owed_lane(tax, at), @tax_at(tax, at)) and @tax_at(tax, at).abs() <= max_lane_cents
  claim is_whole(@lane(tax.column, at)) and tax.start.abs() <= max_lane_cents

  floats.adds(F64(tax.start), @lane(tax.column, at))
}

// Only the fraction of a weight needs rounding.
proof fn splits_weight(tax: Int, weight: Int) {
  require weight >= 0

  spec whole = tax * (weight / one)
  spec fraction = nearest(tax * (weight % one))
  claim nearest(tax * weight) == whole + fraction
  claim nearest(tax * weight).abs() == whole.abs() + fraction.abs()
}

spec fn Workspace.whole_paid(self, tax: Amount, count: Int) -> Int {
  if count <= 0 { return 0 }
  @whole_paid(tax, count - 1) + @tax_at(tax, count - 1) * (@weight_at(count - 1) / one)
}

spec fn Workspace.has_revenue(self, tax: Amount, count: Int, wholes: Row, fractions: Row) -> Bool {
  opaque

  (whole, bulk) = (@whole_paid(tax, count), @bulk(tax, count))
  if @can_weigh(tax) {
    adds_up(wholes, 0, whole, bulk)
      and adds_up(fractions, rounding_base, @paid(tax, count) - whole, bulk)
  }
}

proof fn Workspace.adds_revenue(self, tax: Amount, row: Int, k: Int, wholes: Row, fractions: Row) {
  spec at = row * lanes + k

  require 0 <= row < @rows, 0 <= k < lanes, @has_revenue(tax, at, wholes, fractions)

  spec owed = @owed_lane(tax, at)
  spec whole = owed.mul_add(@whole_weights[row][k], wholes[k])
  spec fraction = owed.mul_add(@weight_fractions[row][k], fractions[k])
  claim @has_revenue(tax, at + 1, with_lane(wholes, k, whole), with_lane(fractions, k, fraction))

  unfold @has_revenue(tax, at, wholes, fractions)
  unfold @has_revenue(tax, at + 1, with_lane(wholes, k, whole), with_lane(fractions, k, fraction))
  if @can_weigh(tax) {
    (so_far, bulk, more) = (@whole_paid(tax, at), @bulk(tax, at), @paid_at(tax, at).abs())
    @loads(tax, at)
    splits_weight(@tax_at(tax, at), @weight_at(at))
    bounds_lane(wholes, k, 0, so_far, bulk)
    bounds_lane(fractions, k, rounding_base, @paid(tax, at) - so_far, bulk)
    floats.multiplies(owed, @whole_weights[row][k], wholes[k])
    floats.rounds(owed, @weight_fractions[row][k], @weight_at(at) % one, fractions[k])
    adds_to_lane(wholes, k, whole, 0, so_far, bulk, more)
    adds_to_lane(fractions, k, fraction, rounding_base, @paid(tax, at) - so_far, bulk, more)
  }
}

// Whether the lanes are whole numbers that can be added in any order.
spec fn is_summable(row: [F64]) -> Bool {
  (every lane in row { is_whole(lane) }) and row.sum(lane => value(lane).abs()) <= max_whole
}

spec fn total_of(row: [F64]) -> Int { row.sum(lane => value(lane)) }

proof fn Workspace.joins_revenue(self, tax: Amount, wholes: Row, fractions: Row, joined: Row) {
  require @has_revenue(tax, @size(), wholes, fractions), @can_weigh(tax)
  require every k in 0..lanes { identical(joined[k], wholes[k] + (fractions[k] - rounder)) }
  claim is_summable(joined) and total_of(joined) == @paid(tax, @size())

  (whole, bulk) = (@whole_paid(tax, @size()), @bulk(tax, @size()))
  joins_sums(wholes, fractions, joined, whole, @paid(tax, @size()) - whole, bulk)
}

proof fn joins_sums(wholes: Row, fractions: Row, joined: Row, whole: Int, rest: Int, bulk: Int) {
  require adds_up(wholes, 0, whole, bulk),
    adds_up(fractions, rounding_base, rest, bulk),
    bulk <= max_bulk
  require every k in 0..lanes { identical(joined[k], wholes[k] + (fractions[k] - rounder)) }
  claim is_summable(joined) and total_of(joined) == whole + rest

  prove every k in 0..lanes {
    holds(joined[k], value(wholes[k]) + value(fractions[k]) - rounding_base)
  } by {
    floats.subtracts(fractions[k], rounder)
    floats.adds(wholes[k], fractions[k] - rounder)
  }

  sums_in_pairs(wholes, fractions, joined, rounding_base, lanes)
}

proof fn sums_in_pairs(a: [F64], b: [F64], sums: [F64], base: Int, count: Int) {
  require 0 <= count <= sums.size, a.size == sums.size, b.size == sums.size
  require every k, sum in sums { value(sum) == value(a[k]) + value(b[k]) - base }
  claim total_of(sums[..count]) == total_of(a[..count]) + b[..count].sum(lane => value(lane) - base)
  claim sums[..count].sum(lane => value(lane).abs())
    <= a[..count].sum(lane => value(lane).abs())
      + b[..count].sum(lane => (value(lane) - base).abs())

  if count > 0 { sums_in_pairs(a, b, sums, base, count - 1) }
}

proof fn halves_sum(row: [F64], half: [F64]) {
  require row.size == 2 * half.size, is_summable(row)
  require every k, sum in half { identical(sum, row[k] + row[k + half.size]) }
  claim is_summable(half) and total_of(half) == total_of(row)

  (low, high) = (row[..half.size], row[half.size..])
  prove every k in 0..half.size { holds(half[k], value(low[k]) + value(high[k])) } by {
    floats.adds(low[k], high[k])
  }

  sums_in_pairs(low, high, half, 0, half.size)
}

// Whether each lane of `half` is the greater of a pair, or with a negative sign, the lesser.
spec fn has_peaks_of(half: [F64], row: [F64], sign: Int) -> Bool {
  row.size == 2 * half.size and every k, lane in half {
    (a, b) = (row[k], row[k + half.size])
    if is_whole(a) and is_whole(b) {
      is_whole(lane) and signed(lane, sign) == max(signed(a, sign), signed(b, sign))
    }
  }
}

proof fn half_keeps_peak(row: [F64], half: [F64], sign: Int, peak: Int) {
  require has_peaks_of(half, row, sign), peaks_at(row, sign, peak)
  claim peaks_at(half, sign, peak)
}

proof fn halves_keep_peak(row: Row, eight: [F64], four: [F64], two: [F64], last: F64, sign: Int) {
  require has_peaks_of(eight, row, sign), has_peaks_of(four, eight, sign)
  require has_peaks_of(two, four, sign), has_peaks_of([last], two, sign)
  claim every peak: Int {
    if peaks_at(row, sign, peak) { is_whole(last) and signed(last, sign) == peak }
  } by {
    half_keeps_peak(row, eight, sign, peak)
  }
}
