// Finds the incomes at which the tenths start, without sorting the households.
//
// Each cutoff is first placed in a window of buckets. A household outside every window is settled
// in its tenth, and only the rest are held until the cutoffs are known.
import parallel
import ./buckets { Bucket, bucket_count }
import ./tenths { Tenth }
import ./units { Income, Weight }

const cutoff_count = 9

// The buckets that a cutoff may be in, from `low` to `high`.
data Window { low: Bucket = 0, high: Bucket = bucket_count - 1 }

// Neither end of a window is below that of the one before it.
pub type Windows { each: [Window; cutoff_count] }

pub fn Windows.wide_open() -> Windows { Windows { each: [Window {}; cutoff_count] } }

// The buckets that both have. A window may be left with none.
pub fn Windows.overlap(self, other: Windows) -> Windows {
  var both = copy self
  for at, edit window in both.each {
    window.low = max(window.low, other.each[at].low)
    window.high = min(window.high, other.each[at].high)
  }

  both
}

// Calls `visit` with each run of buckets that's outside every window, and the tenth that it's in.
pub fn Windows.each_gap(self, visit: fn(Tenth, Size, Size)) {
  var start: Size = 0
  for below, window in @each {
    if start < window.low { visit(below, start, window.low) }
    start = window.high + 1
  }

  visit(cutoff_count, start, bucket_count)
}

// The weight of the settled households by tenth, and of the others by bucket.
pub type Census {
  pub settled: [i128; 10] = [0; 10],
  held: List<i128> = List.filled(bucket_count, i128(0)),
}

pub fn Census.new() -> Census { Census {} }

pub inline fn Census.hold(edit self, bucket: Bucket, weight: Weight) { @held[bucket] += weight }

pub fn Census.sum(parts: [Census]) -> Census {
  var whole = Census {}
  for part in parts {
    for tenth, weight in part.settled { whole.settled[tenth] += weight }
    for bucket, weight in part.held { whole.held[bucket] += weight }
  }

  whole
}

fn Census.total(self) -> i128 { @settled.sum() + @held.sum() }

// Narrows the windows to the buckets in which the running weight reaches each cutoff, give or take
// a margin, which is `doubt / 2` at the median. Returns none if a cutoff has left its window.
//
// No household inside these windows may have been settled.
pub fn Windows.narrowed(self, census: Census, doubt: F64) -> Windows? {
  var through = copy census.held, narrow = copy self, previous = Window { high: 0 }
  for bucket in 1..through.size { through[bucket] += through[bucket - 1] }

  total = census.total()
  for at, edit window in narrow.each {
    // These are all ten times a weight.
    target = total * (at + 1) - 10 * census.settled[..at + 1].sum()
    margin = i128((doubt * F64((at + 1) * (9 - at)).sqrt()).to_int_clamped())
    if not (window.low <= reaching(through, target) <= window.high) { return none }

    window = Window {
      low: max(reaching(through, target - margin), max(window.low, previous.low)),
      high: max(min(reaching(through, target + margin), window.high), previous.high),
    }

    previous = window
  }

  narrow
}

fn reaching(through: [i128], target: i128) -> Size {
  through.partition_point(weight => 10 * weight < target)
}

// No income in the tenth at an index, or in an earlier one, reaches the cutoff at that index.
pub type Cutoffs { incomes: List<Int> }

pub inline fn Cutoffs.tenth_of(self, income: Income) -> Tenth {
  @incomes.count(cutoff => cutoff <= income)
}

// `weigh` returns the held weight in each of a ruler's parts. The census has to be of the same
// households, and the windows have to contain the cutoffs.
pub fn Cutoffs.find(
  windows: Windows,
  census: Census,
  weigh: pure fn(Ruler) -> List<i128>,
) -> Cutoffs {
  total = census.total()
  incomes = parallel.filled_by(cutoff_count, at => {
    window = windows.each[at]
    below = census.settled[..at + 1].sum() + census.held[..window.low].sum()
    whole = Ruler.over(buckets.lowest_income(window.low), buckets.highest_income(window.high))
    find_cutoff(whole, below, total * (at + 1), weigh)
  })

  Cutoffs { incomes }
}

// Divides the incomes from `low` to `high` into a few thousand parts, of `1 << shift` cents each.
pub type Ruler { low: Income, high: Income, shift: Size }

fn Ruler.over(low: Income, high: Income) -> Ruler {
  Ruler { low, high, shift: max(u64(high - low).bit_width() - 13, 0) }
}

pub fn Ruler.part_count(self) -> Size { ((@high - @low) >> @shift) + 1 }

pub inline fn Ruler.part_of(self, income: Income) -> Size? {
  if (@low <= income) & (income <= @high) { (income - @low) >> @shift } else { none }
}

// Closes in on the income at which ten times the running weight reaches the target.
fn find_cutoff(ruler: Ruler, below: i128, target: i128, weigh: fn(Ruler) -> List<i128>) -> Int {
  var part = 0, before = below
  weights = weigh(ruler)
  while 10 * (before + weights[part]) < target {
    before += weights[part]
    part += 1
  }

  low = ruler.low + (part << ruler.shift)
  if ruler.shift > 0 {
    high = min(low + (1 << ruler.shift) - 1, ruler.high)
    return find_cutoff(Ruler.over(low, high), before, target, weigh)
  }

  // Households with that income go together to the tenth that holds the middle of their weight.
  if 5 * (2 * before + weights[part]) >= target { low } else { low + 1 }
}
