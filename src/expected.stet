// What each total has to be, in exact arithmetic and one household at a time. Only claims use this.
import ./floats { is_fused }
import ./household { Household }
import ./spread { square }
import ./tally { Shift, Side, Tally }
import ./tax { Law }
import ./tenths { Sample }
import ./units { nearest }

pub spec fn revenue(households: [Household], law: Law) -> Int {
  households.sum(household => nearest(law.owed(household) * household.weight))
}

// One household's tax under two laws.
pub spec data Move { weight: Int, before: Int, after: Int }

pub spec fn Move.of(household: Household, from: Law, to: Law) -> Move {
  Move { weight: household.weight, before: from.owed(household), after: to.owed(household) }
}

pub spec fn moves(households: [Household], from: Law, to: Law) -> [Move] {
  households.map(household => Move.of(household, from, to))
}

// A row with no weight stands for nobody.
pub spec fn Move.wins(self) -> Bool { @weight > 0 and @after < @before }

pub spec fn Move.gain(self) -> Int {
  claim result >= 0

  if @wins() { nearest(@before * @weight) - nearest(@after * @weight) } else { 0 }
}

// The same fields as a Side. Those who lose by a change are the winners from undoing it.
pub spec data Winners {
  sample: Int = 0,
  weight: Int = 0,
  cents: Int = 0,
  largest: Int = 0,
  weight_squares: Int = 0,
  cent_squares: Int = 0,
}

pub spec fn Winners.among(all: [Move]) -> Winners {
  opaque

  claim result.largest >= 0
  claim if all.is_empty() { result == Winners {} }

  Winners {
    sample: all.count(move => move.wins()),
    weight: all.sum(move => if move.wins() { move.weight } else { 0 }),
    cents: all.sum(move => move.gain()),
    largest: largest_gain(all),
    weight_squares: all.sum(move => if move.wins() { square(move.weight) } else { 0 }),
    cent_squares: all.sum(move => square(move.gain())),
  }
}

spec fn largest_gain(all: [Move]) -> Int {
  claim result >= 0 and every move in all { move.gain() <= result }
  claim result == 0 or any move in all { move.gain() == result }

  last = all.last() else return 0
  max(largest_gain(all[..all.size - 1]), last.gain())
}

pub spec fn Winners.of(side: Side) -> Winners {
  Winners {
    sample: side.sample,
    weight: side.weight,
    cents: side.cents,
    largest: side.largest,
    weight_squares: side.weight_squares.value(),
    cent_squares: side.cent_squares.value(),
  }
}

pub spec fn Winners.plus(self, other: Winners) -> Winners {
  Winners {
    sample: @sample + other.sample,
    weight: @weight + other.weight,
    cents: @cents + other.cents,
    largest: max(@largest, other.largest),
    weight_squares: @weight_squares + other.weight_squares,
    cent_squares: @cent_squares + other.cent_squares,
  }
}

// What a tally needs for the marks on its weight and its two revenues.
pub spec data Spreads {
  weight_squares: Int = 0,
  current: Int = 0,
  current_squares: Int = 0,
  current_largest: Int = 0,
  proposed: Int = 0,
  proposed_squares: Int = 0,
  proposed_largest: Int = 0,
}

// A household's weighted tax, without its sign.
pub spec fn tax_size(household: Household, law: Law) -> Int {
  nearest(law.owed(household) * household.weight).abs()
}

spec fn largest_tax(households: [Household], law: Law) -> Int {
  claim result >= 0 and every household in households { tax_size(household, law) <= result }
  claim result == 0 or any household in households { tax_size(household, law) == result }

  last = households.last() else return 0
  max(largest_tax(households[..households.size - 1], law), tax_size(last, law))
}

spec fn is_over_half(size: Int, whole: Int) -> Bool { 2 * size > whole.abs() }

// Whether leaving out some one household would change the revenue by more than half.
pub spec fn hangs_on_one(households: [Household], law: Law) -> Bool {
  any household in households {
    is_over_half(tax_size(household, law), revenue(households, law))
  }
}

pub spec fn Spreads.among(households: [Household], current: Law, proposed: Law) -> Spreads {
  opaque

  claim if households.is_empty() { result == Spreads {} }

  Spreads {
    weight_squares: households.sum(household => square(household.weight)),
    current: households.sum(household => tax_size(household, current)),
    current_squares: households.sum(household => square(tax_size(household, current))),
    current_largest: largest_tax(households, current),
    proposed: households.sum(household => tax_size(household, proposed)),
    proposed_squares: households.sum(household => square(tax_size(household, proposed))),
    proposed_largest: largest_tax(households, proposed),
  }
}

pub spec fn Spreads.of(tally: Tally) -> Spreads {
  Spreads {
    weight_squares: tally.weight_squares.value(),
    current: tally.current_taxes.spread.sum,
    current_squares: tally.current_taxes.spread.squares.value(),
    current_largest: tally.current_taxes.largest,
    proposed: tally.proposed_taxes.spread.sum,
    proposed_squares: tally.proposed_taxes.spread.squares.value(),
    proposed_largest: tally.proposed_taxes.largest,
  }
}

pub spec fn Spreads.plus(self, other: Spreads) -> Spreads {
  Spreads {
    weight_squares: @weight_squares + other.weight_squares,
    current: @current + other.current,
    current_squares: @current_squares + other.current_squares,
    current_largest: max(@current_largest, other.current_largest),
    proposed: @proposed + other.proposed,
    proposed_squares: @proposed_squares + other.proposed_squares,
    proposed_largest: max(@proposed_largest, other.proposed_largest),
  }
}

// Whether a shift is an earlier one, with these households' winners and losers added.
pub spec fn is_shift_with(
  shift: Shift,
  earlier: Shift,
  households: [Household],
  from: Law,
  to: Law,
) -> Bool {
  Winners.of(shift.winners)
      == Winners.of(earlier.winners).plus(Winners.among(moves(households, from, to)))
    and Winners.of(shift.losers)
      == Winners.of(earlier.losers).plus(Winners.among(moves(households, to, from)))
}

// Whether this is the tally of just these households. That its cents are exact rests on `is_fused`.
pub spec fn is_exact(tally: Tally, households: [Household], laws: [Law]) -> Bool {
  opaque

  tally.sample == households.size
    and tally.weight == tenths.total_weight(households)
    and if is_fused() { is_tally(tally, households, laws) }
}

// Whether a tally has these households' revenues, winners and losers, to the cent, and their
// spreads.
spec fn is_tally(tally: Tally, households: [Household], laws: [Law]) -> Bool {
  laws.size == tally.revenues.size
    and (every at, law in laws { tally.revenues[at] == revenue(households, law) })
    and (every at, shift in tally.steps {
      is_shift_with(shift, Shift {}, households, laws[at], laws[at + 1])
    })
    and is_shift_with(tally.overall, Shift {}, households, laws[0], laws[laws.size - 1])
    and Spreads.of(tally) == Spreads.among(households, laws[0], laws[laws.size - 1])
}

// An exact tally is enough to tell whether a revenue hangs on one household.
pub proof fn largest_tax_tells(tally: Tally) {
  claim every sample: Sample {
    every laws: List<Law> {
      if is_fused() and is_exact(tally, sample.households, laws) {
        laws.size > 0
          and hangs_on_one(sample.households, laws[0])
            == is_over_half(tally.current_taxes.largest, tally.revenues[0])
          and hangs_on_one(sample.households, laws[laws.size - 1])
            == is_over_half(tally.proposed_taxes.largest, tally.revenues[tally.steps.size])
      }
    }
  }
}

// Whether a tally is an earlier one, with these households added.
pub spec fn is_tally_with(
  tally: Tally,
  earlier: Tally,
  households: [Household],
  laws: [Law],
) -> Bool {
  is_added_up_to(tally.steps.size, tally, earlier, households, laws)
    and is_shift_with(tally.overall, earlier.overall, households, laws[0], laws[laws.size - 1])
    and Spreads.of(tally)
      == Spreads.of(earlier).plus(Spreads.among(households, laws[0], laws[laws.size - 1]))
}

// The same partway through, when they've been added under the laws up to the one at `step`.
pub spec fn is_added_up_to(
  step: Int,
  tally: Tally,
  earlier: Tally,
  households: [Household],
  laws: [Law],
) -> Bool {
  laws.size == tally.revenues.size
    and laws.size == earlier.revenues.size
    and (every at, law in laws {
      tally.revenues[at]
        == earlier.revenues[at] + if at <= step { revenue(households, law) } else { 0 }
    })
    and every at, shift in tally.steps {
      if at < step {
        is_shift_with(shift, earlier.steps[at], households, laws[at], laws[at + 1])
      } else {
        shift == earlier.steps[at]
      }
    }
}

pub spec fn Move.alone(self) -> Winners {
  if @wins() {
    Winners {
      sample: 1,
      weight: @weight,
      cents: @gain(),
      largest: @gain(),
      weight_squares: square(@weight),
      cent_squares: square(@gain()),
    }
  } else {
    Winners {}
  }
}

pub proof fn winners_among_one(move: Move) { claim Winners.among([move]) == move.alone() }

pub proof fn one_household(household: Household) {
  claim every from: Law {
    every to: Law {
      Winners.among(moves([household], from, to)) == Move.of(household, from, to).alone()
    }
  }
}

pub proof fn spreads_of_one(household: Household, current: Law, proposed: Law) {
  claim Spreads.among([household], current, proposed) == Spreads {
    weight_squares: square(household.weight),
    current: tax_size(household, current),
    current_squares: square(tax_size(household, current)),
    current_largest: tax_size(household, current),
    proposed: tax_size(household, proposed),
    proposed_squares: square(tax_size(household, proposed)),
    proposed_largest: tax_size(household, proposed),
  }
}

pub proof fn winners_add_up(first: [Move], second: [Move]) {
  claim Winners.among(first + second) == Winners.among(first).plus(Winners.among(second))
}

// Totals agree however the households are grouped.
pub proof fn groups_add_up(first: [Household], second: [Household]) {
  claim every law: Law {
    revenue(first + second, law) == revenue(first, law) + revenue(second, law)
  }

  claim every from: Law {
    every to: Law {
      Winners.among(moves(first + second, from, to))
        == Winners.among(moves(first, from, to)).plus(Winners.among(moves(second, from, to)))
    }
  } by {
    prove moves(first + second, from, to) == moves(first, from, to) + moves(second, from, to)
  }

  claim every from: Law {
    every to: Law {
      Spreads.among(first + second, from, to)
        == Spreads.among(first, from, to).plus(Spreads.among(second, from, to))
    }
  }
}

// They also agree in any order.
pub proof fn order_is_ignored(tally: Tally, first: [Household], second: [Household], laws: [Law]) {
  require is_permutation(first, second)
  claim if is_exact(tally, first, laws) { is_exact(tally, second, laws) }

  prove every from: Law {
    every to: Law {
      Winners.among(moves(first, from, to)) == Winners.among(moves(second, from, to))
    }
  } by {
    same_winners(moves(first, from, to), moves(second, from, to))
  }

  prove every from: Law {
    every to: Law {
      Spreads.among(first, from, to) == Spreads.among(second, from, to)
    }
  }
}

proof fn same_winners(first: [Move], second: [Move]) {
  require is_permutation(first, second)
  claim Winners.among(first) == Winners.among(second)
}

pub proof fn stays_exact(
  tally: Tally,
  earlier: Tally,
  first: [Household],
  more: [Household],
  laws: [Law],
) {
  require is_exact(earlier, first, laws),
    tally.has_added(earlier, more.size, tenths.total_weight(more))
  require if is_fused() { is_tally_with(tally, earlier, more, laws) }
  claim is_exact(tally, first + more, laws)

  unfold is_exact(earlier, first, laws)
  unfold is_exact(tally, first + more, laws)
  groups_add_up(first, more)
}

pub spec fn is_sum(sum: Tally, a: Tally, b: Tally) -> Bool {
  (sum.sample, sum.weight) == (a.sample + b.sample, a.weight + b.weight)
    and a.steps.size == sum.steps.size
    and b.steps.size == sum.steps.size
    and (every at, total in sum.revenues { total == a.revenues[at] + b.revenues[at] })
    and (every at, shift in sum.steps { is_sum_of_shifts(shift, a.steps[at], b.steps[at]) })
    and is_sum_of_shifts(sum.overall, a.overall, b.overall)
    and Spreads.of(sum) == Spreads.of(a).plus(Spreads.of(b))
}

spec fn is_sum_of_shifts(sum: Shift, a: Shift, b: Shift) -> Bool {
  Winners.of(sum.winners) == Winners.of(a.winners).plus(Winners.of(b.winners))
    and Winners.of(sum.losers) == Winners.of(a.losers).plus(Winners.of(b.losers))
}

pub proof fn sum_is_exact(
  sum: Tally,
  a: Tally,
  b: Tally,
  first: [Household],
  second: [Household],
  laws: [Law],
) {
  require is_sum(sum, a, b), is_exact(a, first, laws), is_exact(b, second, laws)
  claim is_exact(sum, first + second, laws)

  unfold is_exact(a, first, laws)
  unfold is_exact(b, second, laws)
  unfold is_exact(sum, first + second, laws)
  groups_add_up(first, second)
}
