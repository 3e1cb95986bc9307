// Tallies households with SIMD passes, on all cores.
import parallel
import ./household { Household }
import ./lanes { Block, LaneLaw, Tax, block_size }
import ./tally { Shift, Side, Tally, plain_tally }
import ./tax { Law }
import ./units

// The number of households that a core takes at a time.
const job_size = 32 * block_size

// A lane's tax times its weight. A block's sum of these is far inside an Int.
type WeightedTax = Int where -1 << 48 <= it <= 1 << 48

// What each household of a block pays under one law.
data Bills {
  taxes: [Tax; block_size] = [0; block_size],
  weighted: [WeightedTax; block_size] = [0; block_size],
}

pub fn vector_tally(households: [Household], laws: [Law]) -> Tally {
  require laws.size > 0
  tested claim same as plain_tally
  claim if laws.size == 1 { result.overall == Shift {} }

  narrow = laws.filter_map(law => LaneLaw.of(law))
  tallies = parallel.map(households.chunks(job_size).list(), job => {
    if narrow.size == laws.size { tally_job(job, laws, narrow) } else { plain_tally(job, laws) }
  })

  var total = Tally.empty(laws.size - 1)
  for each_tally in tallies { total = total.plus(each_tally) }
  total
}

// Each block meets every law while it's still in the cache.
fn tally_job(households: [Household], laws: [Law], narrow: [LaneLaw]) -> Tally {
  require laws.size > 0, narrow.size == laws.size
  claim if laws.size == 1 { result.overall == Shift {} }

  var total = Tally.empty(laws.size - 1), too_wide = List<Household>()
  var block = Block.new(), bills = List.filled(laws.size, Bills {})
  for batch in households.chunks(block_size) {
    block.clear()
    for household in batch {
      if not block.add(household) { too_wide.push(household) }
    }

    total = total.plus(tally_block(block, narrow, edit bills))
  }

  total.plus(plain_tally(too_wide, laws))
}

fn tally_block(block: Block, laws: [LaneLaw], edit bills: [Bills]) -> Tally {
  require laws.size > 0, bills.size == laws.size
  claim if laws.size == 1 { result.overall == Shift {} }

  var revenues = List<i128>()
  for at, law in laws {
    law.assess(block, edit bills[at].taxes)
    revenues.push(weigh(block, edit bills[at]))
  }

  Tally {
    sample: block.size,
    weight: total_weight(block),
    revenues,
    steps: List.filled_by(laws.size - 1, at => compare(block, bills[at], bills[at + 1])),
    overall: compare(block, bills[0], bills[laws.size - 1]),
  }
}

inline fn weight(block: Block, k: Size) -> u32 {
  require k < block_size

  u32(block.whole_weights[k]) * units.one + u32(block.weight_fractions[k])
}

simd fn total_weight(block: Block) -> Int {
  var total = 0
  for k in 0..block.size { total += weight(block, k) }
  total
}

// Fills in the weighted taxes, and returns their sum. Only a weight's fraction needs rounding.
simd fn weigh(block: Block, edit bills: Bills) -> Int {
  var revenue = 0
  for k in 0..block.size {
    owed = bills.taxes[k]
    part = lanes.portion(max(owed, -owed), block.weight_fractions[k])
    weighted = Int(owed) * Int(block.whole_weights[k]) + Int(if owed < 0 { -part } else { part })
    bills.weighted[k] = weighted
    revenue += weighted
  }

  revenue
}

fn compare(block: Block, before: Bills, after: Bills) -> Shift {
  Shift { winners: paying_less(block, before, after), losers: paying_less(block, after, before) }
}

// The households that pay less in `to` than in `from`.
simd fn paying_less(block: Block, from: Bills, to: Bills) -> Side {
  claim if from == to { result == Side {} }

  var sample: i32 = 0
  for k in 0..block.size { sample += i32(to.taxes[k] < from.taxes[k]) }
  if sample == 0 { return Side {} }

  var weights = 0, cents = 0, largest = 0
  for k in 0..block.size {
    weights += if to.taxes[k] < from.taxes[k] { weight(block, k) } else { 0 }

    // Weighting never reverses the order of two taxes, so this is zero for everyone else.
    gain = max(from.weighted[k] - to.weighted[k], 0)
    cents += gain
    largest = max(largest, gain)
  }

  Side { sample, weight: weights, cents, largest }
}
