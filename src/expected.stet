// What each total has to be, in exact arithmetic and one household at a time. Only claims use this.
part proofs/expected

import ./floats { is_fused }
import ./household { Household }
import ./spread { square }
import ./tally { Shift, Side, Tally }
import ./tax { Law }
import ./tenths { Sample }
import ./units { nearest }

pub spec fn revenue(households: [Household], law: Law) -> Int {
  households.sum(household => nearest(law.owed(household) * household.weight))
}

// One household's tax under two laws.
pub spec data Move { weight: Int, before: Int, after: Int }

pub spec fn Move.of(household: Household, from: Law, to: Law) -> Move {
  Move { weight: household.weight, before: from.owed(household), after: to.owed(household) }
}

pub spec fn moves(households: [Household], from: Law, to: Law) -> [Move] {
  households.map(household => Move.of(household, from, to))
}

// A row with no weight stands for nobody.
pub spec fn Move.wins(self) -> Bool { @weight > 0 and @after < @before }

pub spec fn Move.gain(self) -> Int {
  claim result >= 0

  if @wins() { nearest(@before * @weight) - nearest(@after * @weight) } else { 0 }
}

// The same fields as a Side. Those who lose by a change are the winners from undoing it.
pub spec data Winners {
  sample: Int = 0,
  weight: Int = 0,
  cents: Int = 0,
  largest: Int = 0,
  weight_squares: Int = 0,
  cent_squares: Int = 0,
}

pub spec fn Winners.among(all: [Move]) -> Winners {
  opaque

  claim result.largest >= 0
  claim if all.is_empty() { result == Winners {} }

  Winners {
    sample: all.count(move => move.wins()),
    weight: all.sum(move => if move.wins() { move.weight } else { 0 }),
    cents: all.sum(move => move.gain()),
    largest: largest_gain(all),
    weight_squares: all.sum(move => if move.wins() { square(move.weight) } else { 0 }),
    cent_squares: all.sum(move => square(move.gain())),
  }
}

spec fn largest_gain(all: [Move]) -> Int {
  claim result >= 0 and every move in all { move.gain() <= result }
  claim result == 0 or any move in all { move.gain() == result }

  last = all.last() else return 0
  max(largest_gain(all[..all.size - 1]), last.gain())
}

pub spec fn Winners.of(side: Side) -> Winners {
  Winners {
    sample: side.sample,
    weight: side.weight,
    cents: side.cents,
    largest: side.largest,
    weight_squares: side.weight_squares.value(),
    cent_squares: side.cent_squares.value(),
  }
}

// What a tally needs for the marks on its weight and its two revenues.
pub spec data Spreads {
  weight_squares: Int = 0,
  current: Int = 0,
  current_squares: Int = 0,
  current_largest: Int = 0,
  proposed: Int = 0,
  proposed_squares: Int = 0,
  proposed_largest: Int = 0,
}

// A household's weighted tax, without its sign.
pub spec fn tax_size(household: Household, law: Law) -> Int {
  nearest(law.owed(household) * household.weight).abs()
}

spec fn largest_tax(households: [Household], law: Law) -> Int {
  claim result >= 0 and every household in households { tax_size(household, law) <= result }
  claim result == 0 or any household in households { tax_size(household, law) == result }

  last = households.last() else return 0
  max(largest_tax(households[..households.size - 1], law), tax_size(last, law))
}

spec fn is_over_half(size: Int, whole: Int) -> Bool { 2 * size > whole.abs() }

// Whether leaving out some one household would change the revenue by more than half.
pub spec fn hangs_on_one(households: [Household], law: Law) -> Bool {
  any household in households {
    is_over_half(tax_size(household, law), revenue(households, law))
  }
}

pub spec fn Spreads.among(households: [Household], current: Law, proposed: Law) -> Spreads {
  opaque

  claim if households.is_empty() { result == Spreads {} }

  Spreads {
    weight_squares: households.sum(household => square(household.weight)),
    current: households.sum(household => tax_size(household, current)),
    current_squares: households.sum(household => square(tax_size(household, current))),
    current_largest: largest_tax(households, current),
    proposed: households.sum(household => tax_size(household, proposed)),
    proposed_squares: households.sum(household => square(tax_size(household, proposed))),
    proposed_largest: largest_tax(households, proposed),
  }
}

pub spec fn Spreads.of(tally: Tally) -> Spreads {
  Spreads {
    weight_squares: tally.weight_squares.value(),
    current: tally.current_taxes.spread.sum,
    current_squares: tally.current_taxes.spread.squares.value(),
    current_largest: tally.current_taxes.largest,
    proposed: tally.proposed_taxes.spread.sum,
    proposed_squares: tally.proposed_taxes.spread.squares.value(),
    proposed_largest: tally.proposed_taxes.largest,
  }
}

// Whether a shift is an earlier one, with these households' winners and losers added.
pub spec fn is_shift_with(
  shift: Shift,
  earlier: Shift,
  households: [Household],
  from: Law,
  to: Law,
) -> Bool {
  Winners.of(shift.winners)
      == Winners.of(earlier.winners).plus(Winners.among(moves(households, from, to)))
    and Winners.of(shift.losers)
      == Winners.of(earlier.losers).plus(Winners.among(moves(households, to, from)))
}

// Whether this is the tally of just these households. That its cents are exact rests on `is_fused`.
pub spec fn is_exact(tally: Tally, households: [Household], laws: [Law]) -> Bool {
  opaque

  tally.sample == households.size
    and tally.weight == tenths.total_weight(households)
    and if is_fused() { is_tally(tally, households, laws) }
}

// Whether a tally has these households' revenues, winners and losers, to the cent, and their
// spreads.
spec fn is_tally(tally: Tally, households: [Household], laws: [Law]) -> Bool {
  laws.size == tally.revenues.size
    and (every at, law in laws { tally.revenues[at] == revenue(households, law) })
    and (every at, shift in tally.steps {
      is_shift_with(shift, Shift {}, households, laws[at], laws[at + 1])
    })
    and is_shift_with(tally.overall, Shift {}, households, laws[0], laws[laws.size - 1])
    and Spreads.of(tally) == Spreads.among(households, laws[0], laws[laws.size - 1])
}
