// Finds the incomes at which the tenths start, without sorting the households.
//
// Each cutoff is first placed in a window of buckets. A household outside every window is settled
// in its tenth, and only the rest are held until the cutoffs are known.
import ./buckets { Bucket, bucket_count, edge }
import ./household { Household }
import ./tenths { HouseholdList, Tenth, is_past, total_weight, weight_below }
import ./units { Income, Weight }

pub const cutoff_count = 9

// The buckets that a cutoff may be in, from `low` to `high`.
data Window { low: Bucket = 0, high: Bucket = bucket_count - 1 }

// Neither end of a window is below that of the one before it.
pub type Windows { each: [Window; cutoff_count] }
  claim is_in_order(@each)

spec fn is_in_order(each: [Window]) -> Bool {
  every later in 0..each.size {
    every at in 0..later {
      each[at].low <= each[later].low and each[at].high <= each[later].high
    }
  }
}

spec fn Window.is_within(self, outer: Window) -> Bool { outer.low <= @low and @high <= outer.high }

spec fn Window.has_cutoff(self, at: Int, everyone: [Household]) -> Bool {
  @low <= @high and is_reached_in(everyone, at, edge(@low), edge(@high + 1))
}

// Whether this income is in that tenth wherever in their windows the cutoffs are.
pub spec fn Windows.settles(self, income: Int, tenth: Int) -> Bool {
  every at, window in @each {
    if at < tenth { edge(window.high + 1) <= income } else { income < edge(window.low) }
  }
}

pub spec fn Windows.settles_bucket(self, bucket: Int, tenth: Int) -> Bool {
  every at, window in @each {
    if at < tenth { window.high < bucket } else { bucket < window.low }
  }
}

pub spec fn Windows.is_within(self, outer: Windows) -> Bool {
  every at, window in @each { window.is_within(outer.each[at]) }
}

// Whether this income is in one cutoff's window, or just past its end.
pub spec fn Windows.spans(self, at: Int, income: Int) -> Bool {
  0 <= at < cutoff_count and edge(@each[at].low) <= income <= edge(@each[at].high + 1)
}

// Whether the running weight reaches a cutoff's share of the total from `start` up to `end`.
spec fn is_reached_in(everyone: [Household], at: Int, start: Int, end: Int) -> Bool {
  target = total_weight(everyone) * (at + 1)
  (start == -units.max_cents or 10 * weight_below(everyone, start) < target)
    and target <= 10 * weight_below(everyone, end)
}

pub spec fn Windows.has_cutoffs_of(self, everyone: [Household]) -> Bool {
  every at, window in @each { window.has_cutoff(at, everyone) }
}

pub fn Windows.wide_open() -> Windows { Windows { each: [Window {}; cutoff_count] } }

// The buckets that both have. A window may be left with none.
pub fn Windows.overlap(self, other: Windows) -> Windows {
  claim result.is_within(self) and result.is_within(other)

  var each = copy @each
  for at, edit window in each {
    window.low = max(window.low, other.each[at].low)
    window.high = min(window.high, other.each[at].high)
  }

  Windows { each }
}

// Returns the start and the end of the buckets that are known to be in a tenth, if there are any.
pub fn Windows.gap(self, tenth: Tenth) -> (Size, Size) {
  claim result.1 <= bucket_count
  claim every bucket in result.0..result.1 { @settles_bucket(bucket, tenth) }

  start = if tenth == 0 { 0 } else { @each[tenth - 1].high + 1 }
  (start, if tenth == cutoff_count { bucket_count } else { @each[tenth].low })
}

// The weight of the settled households by tenth, and of the others by bucket.
pub type Census {
  settled: [i128; 10] = [0; 10],
  held: List<i128> = List.filled(bucket_count, i128(0)),
} where held.size == bucket_count

// The weight that's settled in the first few tenths, or held in the first few buckets.
pub spec fn Census.below(self, tenth: Int, bucket: Int) -> Int {
  require 0 <= tenth <= 10, 0 <= bucket <= bucket_count

  @settled[..tenth].sum() + @held[..bucket].sum()
}

// Whether this gives the households' whole weight, and their running weight in each window.
pub spec fn Census.describes(self, everyone: [Household], windows: Windows) -> Bool {
  @below(10, bucket_count) == total_weight(everyone) and every at in 0..cutoff_count {
    every bucket in 0..=bucket_count {
      if windows.spans(at, edge(bucket)) {
        @below(at + 1, bucket) == weight_below(everyone, edge(bucket))
      }
    }
  }
}

pub fn Census.new() -> Census {
  claim every t in 0..=10 {
    every b in 0..=bucket_count { result.below(t, b) == 0 }
  }

  Census {}
}

pub fn Census.settle(edit self, tenth: Tenth, weight: i128) {
  claim every t in 0..=10 {
    every b in 0..=bucket_count {
      @below(t, b) == (old self).below(t, b) + if tenth < t { weight } else { 0 }
    }
  }

  @settled[tenth] += weight
}

pub inline fn Census.hold(edit self, bucket: Bucket, weight: Weight) {
  claim every t in 0..=10 {
    every b in 0..=bucket_count {
      @below(t, b) == (old self).below(t, b) + if bucket < b { weight } else { 0 }
    }
  }

  @held[bucket] += weight
}

pub fn Census.add(edit self, other: Census) {
  claim every t in 0..=10 {
    every b in 0..=bucket_count { @below(t, b) == (old self).below(t, b) + other.below(t, b) }
  }

  add_each(edit @settled, other.settled)
  add_each(edit @held, other.held)
}

fn add_each(edit totals: [i128], more: [i128]) {
  require totals.size == more.size
  claim every n in 0..=more.size {
    totals[..n].sum() == (old totals)[..n].sum() + more[..n].sum()
  }

  for at, weight in more { totals[at] += weight }
}

fn Census.total(self) -> i128 {
  claim result == @below(10, bucket_count)

  @settled.sum() + @held.sum()
}

// Narrows the windows to the buckets in which the running weight reaches each cutoff, give or take
// a margin, which is `doubt / 2` at the median. Returns none if a cutoff has left its window.
pub fn Windows.narrowed(self, census: Census, doubt: F64) -> Windows? {
  claim if result is some(narrow) { narrow.is_within(self) }

  // A wrong guess never gets through.
  claim every sample: HouseholdList {
    if result is some(narrow) and census.describes(sample.households, self) {
      narrow.has_cutoffs_of(sample.households)
    }
  }

  var each = copy @each, previous = Window { high: 0 }
  through = running_totals(census.held)
  for at in 0..cutoff_count {
    invariant previous == if at == 0 { Window { high: 0 } } else { each[at - 1] }
    invariant is_in_order(each[..at])
    invariant every done in 0..at { each[done].is_within(@each[done]) }
    invariant every sample: HouseholdList {
      if census.describes(sample.households, self) {
        every done in 0..at { each[done].has_cutoff(done, sample.households) }
      }
    }

    window = try @narrow_one(at, census, through, doubt)
    previous = Window { low: max(window.low, previous.low), high: max(window.high, previous.high) }
    each[at] = previous
  }

  Windows { each }
}

fn Windows.narrow_one(self, at: Size, census: Census, through: [i128], doubt: F64) -> Window? {
  require at < cutoff_count
  proved require has_running_totals(through, census.held)
  claim if result is some(narrow) { narrow.is_within(@each[at]) }
  claim every sample: HouseholdList {
    if result is some(narrow) and census.describes(sample.households, self) {
      narrow.has_cutoff(at, sample.households)
    }
  }

  // These are all ten times a weight.
  total = census.settled.sum() + through[bucket_count - 1]
  target = total * (at + 1) - 10 * census.settled[..at + 1].sum()
  margin = i128((doubt * F64((at + 1) * (9 - at)).sqrt()).to_int_clamped(0))

  window = @each[at]
  found = reaching(through, target)
  if not (window.low <= found <= window.high) { return none }

  narrow = Window {
    low: reaching(through, target - margin).clamp(window.low, found),
    high: reaching(through, target + margin).clamp(found, window.high),
  }

  prove total == census.below(10, bucket_count)
  prove found == 0 or 10 * census.below(at + 1, found) < total * (at + 1)
  prove total * (at + 1) <= 10 * census.below(at + 1, found + 1)
  prove @spans(at, edge(found)) and @spans(at, edge(found + 1))
  prove every sample: HouseholdList {
    if census.describes(sample.households, self) { narrow.has_cutoff(at, sample.households) }
  } by {
    prove is_reached_in(sample.households, at, edge(found), edge(found + 1))
    tenths.weight_below_rises(sample.households, edge(narrow.low), edge(found))
    tenths.weight_below_rises(sample.households, edge(found + 1), edge(narrow.high + 1))
  }

  narrow
}

spec fn has_running_totals(through: [i128], weights: [i128]) -> Bool {
  through.size == weights.size and every at, total in through { total == weights[..at + 1].sum() }
}

fn running_totals(weights: [i128]) -> List<i128> {
  claim has_running_totals(result, weights)

  var through = copy weights, total: i128 = 0
  for at, weight in weights {
    total += weight
    through[at] = total
  }

  through
}

fn reaching(through: [i128], target: i128) -> Size {
  claim result <= through.size
  claim result == 0 or 10 * through[result - 1] < target
  claim result == through.size or target <= 10 * through[result]

  through.partition_point(weight => 10 * weight < target)
}

// No income in the tenth at an index, or in an earlier one, reaches the cutoff at that index.
pub data Cutoffs { incomes: List<Int> } where incomes.size == cutoff_count

pub inline fn Cutoffs.tenth_of(self, income: Income) -> Tenth {
  @incomes.count(cutoff => cutoff <= income)
}

pub spec fn Cutoffs.members(self, tenth: Int, households: [Household]) -> [Household] {
  households.filter(household => @tenth_of(household.income) == tenth)
}

// Whether just the incomes from this one up are past a boundary.
pub spec fn is_cutoff(cutoff: Int, at: Int, everyone: [Household]) -> Bool {
  every income: Income { (cutoff <= income) == is_past(everyone, income, at + 1) }
}

// With the right cutoffs, every income gets its own tenth.
pub proof fn Cutoffs.give_right_tenths(self, everyone: [Household]) {
  require every at, cutoff in @incomes { is_cutoff(cutoff, at, everyone) }
  claim every income: Income { @tenth_of(income) == tenths.tenth_of(everyone, income) }
}

pub spec fn Cutoffs.is_within(self, windows: Windows) -> Bool {
  every at, cutoff in @incomes { windows.spans(at, cutoff) }
}

pub proof fn Cutoffs.keep_settled(self, windows: Windows, income: Income, tenth: Tenth) {
  claim if @is_within(windows) and windows.settles(income, tenth) { @tenth_of(income) == tenth }
}

// Divides the incomes from `low` to `high` into a few thousand parts, of `1 << shift` cents each.
pub type Ruler { pub readonly low: Income, pub readonly high: Income, shift: Size }
  where low <= high and shift < 40

fn Ruler.over(low: Income, high: Income) -> Ruler {
  Ruler { low, high, shift: max(u64(high - low).bit_width() - 13, 0) }
}

pub fn Ruler.part_count(self) -> Size { ((@high - @low) >> @shift) + 1 }

pub inline fn Ruler.part_of(self, income: Income) -> Size? {
  if (@low <= income) & (income <= @high) { (income - @low) >> @shift } else { none }
}

fn Ruler.part(self, part: Size) -> Ruler {
  require part < @part_count()
  claim @low <= result.low and result.high <= @high
  claim result.low == @start_of(part) and result.high + 1 == @start_of(part + 1)

  low = @low + (part << @shift)
  Ruler.over(low, min(low + (1 << @shift) - 1, @high))
}

spec fn Ruler.start_of(self, part: Int) -> Int { min(@low + (part << @shift), @high + 1) }

pub spec fn Ruler.weight_in(self, part: Int, everyone: [Household]) -> Int {
  everyone.sum(household => if @part_of(household.income) == part { household.weight } else { 0 })
}

// Closes in on a cutoff, which is where ten times the running weight reaches the target.
pub type Search {
  pub readonly ruler: Ruler,
  below: i128,
  target: i128,
  pub readonly at: ProofOnly<Size>,
  pub readonly everyone: ProofOnly<List<Household>>,
}
  claim @below == weight_below(@everyone, @ruler.low)
  claim @target == total_weight(@everyone) * (@at + 1)
  claim @ruler.low == -units.max_cents or 10 * @below < @target

pub fn Search.new(
  at: Size,
  windows: Windows,
  census: Census,
  everyone: ProofOnly<List<Household>>,
) -> Search {
  require at < cutoff_count
  proved require census.describes(everyone, windows) and windows.has_cutoffs_of(everyone)
  claim result.at == at and result.everyone == everyone
  claim windows.spans(at, result.ruler.low) and windows.spans(at, result.ruler.high + 1)

  window = windows.each[at]
  prove census.below(at + 1, window.low) == weight_below(everyone, edge(window.low))
  Search {
    ruler: Ruler.over(buckets.lowest_income(window.low), buckets.highest_income(window.high)),
    below: census.settled[..at + 1].sum() + census.held[..window.low].sum(),
    target: census.total() * (at + 1),
    at: proof_only(at),
    everyone,
  }
}

// Takes the weight in each of the ruler's parts. Returns the cutoff, or else gets a finer ruler.
pub fn Search.close_in(edit self, weights: [i128]) -> Int? {
  require weights.size == @ruler.part_count()
  proved require every part, weight in weights { weight == @ruler.weight_in(part, @everyone) }
  claim @at == old @at and @everyone == old @everyone
  claim old @ruler.low <= @ruler.low and @ruler.high <= old @ruler.high
  claim if result is some(cutoff) {
    @ruler.low <= cutoff <= @ruler.high + 1 and is_cutoff(cutoff, @at, @everyone)
  }

  var part: Size = 0, below = @below
  loop {
    invariant below == weight_below(@everyone, @ruler.start_of(part))
    invariant @ruler.start_of(part) == -units.max_cents or 10 * below < @target

    weight = weights[part]
    proof @ruler.weighs_between_starts(part, @everyone)
    if 10 * (below + weight) >= @target { break }
    below += weight
    part += 1
  }

  (@ruler, @below) = (@ruler.part(part), below)
  if @ruler.low < @ruler.high { return none }

  // Households with that income go together to the tenth that holds the middle of their weight.
  proof cuts_at(@ruler.low, @at, @everyone)
  if 5 * (2 * below + weights[part]) >= @target { @ruler.low } else { @ruler.low + 1 }
}

proof fn Ruler.weighs_between_starts(self, part: Size, everyone: [Household]) {
  require part < @part_count()
  claim @weight_in(part, everyone)
    == weight_below(everyone, @start_of(part + 1)) - weight_below(everyone, @start_of(part))
}

proof fn cuts_at(found: Int, at: Int, everyone: [Household]) {
  require is_reached_in(everyone, at, found, found + 1)
  claim is_cutoff(if is_past(everyone, found, at + 1) { found } else { found + 1 }, at, everyone)

  prove every income: Income {
    income == found or (found < income) == is_past(everyone, income, at + 1)
  }
}
