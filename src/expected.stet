// What each total has to be, in exact arithmetic and one household at a time. Only claims use this.
part proofs/expected

import ./floats { is_fused }
import ./household { Household }
import ./spread { Amounts, Spread, square }
import ./tally { Shift, Side, Tally }
import ./tax { Law }
import ./tenths { HouseholdList }
import ./units { nearest }

// A Spread, in numbers of any size.
pub spec data ExactSpread { sum: Int = 0, squares: Int = 0 }

pub spec fn ExactSpread.of(spread: Spread) -> ExactSpread {
  ExactSpread { sum: spread.sum, squares: spread.squares.value() }
}

spec fn ExactSpread.among(sizes: [Int]) -> ExactSpread {
  ExactSpread { sum: sizes.sum(), squares: sizes.sum(size => square(size)) }
}

// The same for Amounts.
pub spec data ExactAmounts { spread: ExactSpread = ExactSpread {}, largest: Int = 0 }

pub spec fn ExactAmounts.of(amounts: Amounts) -> ExactAmounts {
  ExactAmounts { spread: ExactSpread.of(amounts.spread), largest: amounts.largest }
}

spec fn ExactAmounts.among(sizes: [Int]) -> ExactAmounts {
  ExactAmounts { spread: ExactSpread.among(sizes), largest: largest_of(sizes) }
}

spec fn largest_of(sizes: [Int]) -> Int {
  claim result >= 0 and every size in sizes { size <= result }
  claim result == 0 or any size in sizes { size == result }

  last = sizes.last() else return 0
  max(largest_of(sizes[..sizes.size - 1]), last)
}

pub spec fn weights(households: [Household]) -> ExactSpread {
  opaque

  claim if households.is_empty() { result == ExactSpread {} }

  ExactSpread.among(households.map(household => Int(household.weight)))
}

pub spec fn revenue(households: [Household], law: Law) -> Int {
  households.sum(household => nearest(law.owed(household) * household.weight))
}

// A household's weighted tax, without its sign.
pub spec fn tax_size(household: Household, law: Law) -> Int {
  nearest(law.owed(household) * household.weight).abs()
}

spec fn tax_sizes(households: [Household], law: Law) -> [Int] {
  households.map(household => tax_size(household, law))
}

pub spec fn taxes(households: [Household], law: Law) -> ExactAmounts {
  opaque

  claim if households.is_empty() { result == ExactAmounts {} }

  ExactAmounts.among(tax_sizes(households, law))
}

spec fn is_over_half(size: Int, whole: Int) -> Bool { 2 * size > whole.abs() }

// Whether leaving out some one household would change the revenue by more than half.
pub spec fn hangs_on_one(households: [Household], law: Law) -> Bool {
  any household in households {
    is_over_half(tax_size(household, law), revenue(households, law))
  }
}

// One household's tax under two laws.
pub spec data Move { weight: Int, before: Int, after: Int }

pub spec fn Move.of(household: Household, from: Law, to: Law) -> Move {
  Move { weight: household.weight, before: from.owed(household), after: to.owed(household) }
}

pub spec fn moves(households: [Household], from: Law, to: Law) -> [Move] {
  households.map(household => Move.of(household, from, to))
}

// A row with no weight stands for nobody.
pub spec fn Move.wins(self) -> Bool { @weight > 0 and @after < @before }

pub spec fn Move.gain(self) -> Int {
  claim result >= 0

  if @wins() { nearest(@before * @weight) - nearest(@after * @weight) } else { 0 }
}

// A Side, in numbers of any size. Those who lose by a change are the winners from undoing it.
pub spec data Winners {
  sample: Int = 0,
  weights: ExactSpread = ExactSpread {},
  changes: ExactAmounts = ExactAmounts {},
}

pub spec fn Winners.of(side: Side) -> Winners {
  Winners {
    sample: side.sample,
    weights: ExactSpread.of(side.weights),
    changes: ExactAmounts.of(side.changes),
  }
}

pub spec fn Winners.among(all: [Move]) -> Winners {
  opaque

  claim result.changes.largest >= 0
  claim if all.is_empty() { result == Winners {} }

  Winners {
    sample: all.count(move => move.wins()),
    weights: ExactSpread.among(all.map(move => if move.wins() { move.weight } else { 0 })),
    changes: ExactAmounts.among(all.map(move => move.gain())),
  }
}

// Whether a shift has just these households' winners and losers.
spec fn is_shift(shift: Shift, households: [Household], from: Law, to: Law) -> Bool {
  Winners.of(shift.winners) == Winners.among(moves(households, from, to))
    and Winners.of(shift.losers) == Winners.among(moves(households, to, from))
}

// Whether this is the tally of just these households. That its cents are exact rests on `is_fused`.
pub spec fn is_exact(tally: Tally, households: [Household], laws: [Law]) -> Bool {
  opaque

  tally.sample == households.size
    and tally.weights.sum == tenths.total_weight(households)
    and if is_fused() { is_tally(tally, households, laws) }
}

// Whether a tally has these households' revenues, winners and losers, to the cent, and the amounts
// behind the marks.
spec fn is_tally(tally: Tally, households: [Household], laws: [Law]) -> Bool {
  laws.size == tally.revenues.size
    and (every at, law in laws { tally.revenues[at] == revenue(households, law) })
    and (every at, shift in tally.steps { is_shift(shift, households, laws[at], laws[at + 1]) })
    and is_shift(tally.overall, households, laws[0], laws[laws.size - 1])
    and ExactSpread.of(tally.weights) == weights(households)
    and ExactAmounts.of(tally.current_taxes) == taxes(households, laws[0])
    and ExactAmounts.of(tally.proposed_taxes) == taxes(households, laws[laws.size - 1])
}
