// Why totals that are built up a group at a time, in any order, are still the expected ones.
part of expected

pub spec fn ExactSpread.alone(size: Int) -> ExactSpread {
  ExactSpread { sum: size, squares: square(size) }
}

pub spec fn ExactAmounts.alone(size: Int) -> ExactAmounts {
  ExactAmounts { spread: ExactSpread.alone(size), largest: size }
}

pub spec fn ExactSpread.plus(self, other: ExactSpread) -> ExactSpread {
  ExactSpread { sum: @sum + other.sum, squares: @squares + other.squares }
}

pub spec fn ExactAmounts.plus(self, other: ExactAmounts) -> ExactAmounts {
  ExactAmounts { spread: @spread.plus(other.spread), largest: max(@largest, other.largest) }
}

pub spec fn Winners.plus(self, other: Winners) -> Winners {
  Winners {
    sample: @sample + other.sample,
    weights: @weights.plus(other.weights),
    changes: @changes.plus(other.changes),
  }
}

// Whether a shift is an earlier one, with these households' winners and losers added.
pub spec fn is_shift_with(
  shift: Shift,
  earlier: Shift,
  households: [Household],
  from: Law,
  to: Law,
) -> Bool {
  Winners.of(shift.winners)
      == Winners.of(earlier.winners).plus(Winners.among(moves(households, from, to)))
    and Winners.of(shift.losers)
      == Winners.of(earlier.losers).plus(Winners.among(moves(households, to, from)))
}

// Whether a tally's weights and taxes are an earlier one's, with these added.
pub spec fn has_amounts_with(
  tally: Tally,
  earlier: Tally,
  more_weights: ExactSpread,
  current: ExactAmounts,
  proposed: ExactAmounts,
) -> Bool {
  ExactSpread.of(tally.weights) == ExactSpread.of(earlier.weights).plus(more_weights)
    and ExactAmounts.of(tally.current_taxes) == ExactAmounts.of(earlier.current_taxes).plus(current)
    and ExactAmounts.of(tally.proposed_taxes)
      == ExactAmounts.of(earlier.proposed_taxes).plus(proposed)
}

// Whether a tally is an earlier one, with these households added.
pub spec fn is_tally_with(
  tally: Tally,
  earlier: Tally,
  households: [Household],
  laws: [Law],
) -> Bool {
  is_added_up_to(tally.steps.size, tally, earlier, households, laws)
    and is_shift_with(tally.overall, earlier.overall, households, laws[0], laws[laws.size - 1])
    and has_amounts_with(
      tally,
      earlier,
      weights(households),
      taxes(households, laws[0]),
      taxes(households, laws[laws.size - 1]),
    )
}

// The same partway through, when they've been added under the laws up to the one at `step`.
pub spec fn is_added_up_to(
  step: Int,
  tally: Tally,
  earlier: Tally,
  households: [Household],
  laws: [Law],
) -> Bool {
  laws.size == tally.revenues.size
    and laws.size == earlier.revenues.size
    and (every at, law in laws {
      tally.revenues[at]
        == earlier.revenues[at] + if at <= step { revenue(households, law) } else { 0 }
    })
    and every at, shift in tally.steps {
      if at < step {
        is_shift_with(shift, earlier.steps[at], households, laws[at], laws[at + 1])
      } else {
        shift == earlier.steps[at]
      }
    }
}

pub spec fn is_sum(sum: Tally, a: Tally, b: Tally) -> Bool {
  sum.sample == a.sample + b.sample
    and a.steps.size == sum.steps.size
    and b.steps.size == sum.steps.size
    and (every at, total in sum.revenues { total == a.revenues[at] + b.revenues[at] })
    and (every at, shift in sum.steps { is_sum_of_shifts(shift, a.steps[at], b.steps[at]) })
    and is_sum_of_shifts(sum.overall, a.overall, b.overall)
    and has_amounts_with(
      sum,
      a,
      ExactSpread.of(b.weights),
      ExactAmounts.of(b.current_taxes),
      ExactAmounts.of(b.proposed_taxes),
    )
}

spec fn is_sum_of_shifts(sum: Shift, a: Shift, b: Shift) -> Bool {
  Winners.of(sum.winners) == Winners.of(a.winners).plus(Winners.of(b.winners))
    and Winners.of(sum.losers) == Winners.of(a.losers).plus(Winners.of(b.losers))
}

pub spec fn Move.alone(self) -> Winners {
  if not @wins() { return Winners {} }
  Winners { sample: 1, weights: ExactSpread.alone(@weight), changes: ExactAmounts.alone(@gain()) }
}

pub proof fn winners_among_one(move: Move) { claim Winners.among([move]) == move.alone() }

pub proof fn one_household(household: Household) {
  claim every from: Law {
    every to: Law {
      Winners.among(moves([household], from, to)) == Move.of(household, from, to).alone()
    }
  }
}

pub proof fn amounts_of_one(household: Household) {
  claim weights([household]) == ExactSpread.alone(household.weight)
  claim every law: Law {
    taxes([household], law) == ExactAmounts.alone(tax_size(household, law))
  }
}

proof fn winners_add_up(first: [Move], second: [Move]) {
  claim Winners.among(first + second) == Winners.among(first).plus(Winners.among(second))

  prove (first + second).map(move => move.gain())
    == first.map(move => move.gain()) + second.map(move => move.gain())
}

// Totals agree however the households are grouped.
pub proof fn groups_add_up(first: [Household], second: [Household]) {
  claim every law: Law {
    revenue(first + second, law) == revenue(first, law) + revenue(second, law)
  }

  claim every from: Law {
    every to: Law {
      Winners.among(moves(first + second, from, to))
        == Winners.among(moves(first, from, to)).plus(Winners.among(moves(second, from, to)))
    }
  } by {
    prove moves(first + second, from, to) == moves(first, from, to) + moves(second, from, to)
    winners_add_up(moves(first, from, to), moves(second, from, to))
  }

  claim weights(first + second) == weights(first).plus(weights(second))
  claim every law: Law {
    taxes(first + second, law) == taxes(first, law).plus(taxes(second, law))
  } by {
    prove tax_sizes(first + second, law) == tax_sizes(first, law) + tax_sizes(second, law)
  }
}

// They also agree in any order.
pub proof fn order_is_ignored(tally: Tally, first: [Household], second: [Household], laws: [Law]) {
  require is_permutation(first, second)
  claim if is_exact(tally, first, laws) { is_exact(tally, second, laws) }

  prove every from: Law {
    every to: Law {
      Winners.among(moves(first, from, to)) == Winners.among(moves(second, from, to))
    }
  } by {
    same_winners(moves(first, from, to), moves(second, from, to))
  }

  prove weights(first) == weights(second)
  prove every law: Law { taxes(first, law) == taxes(second, law) } by {
    same_amounts(tax_sizes(first, law), tax_sizes(second, law))
  }
}

proof fn same_winners(first: [Move], second: [Move]) {
  require is_permutation(first, second)
  claim Winners.among(first) == Winners.among(second)

  same_amounts(first.map(move => move.gain()), second.map(move => move.gain()))
}

proof fn same_amounts(first: [Int], second: [Int]) {
  require is_permutation(first, second)
  claim ExactAmounts.among(first) == ExactAmounts.among(second)
}

pub proof fn stays_exact(
  tally: Tally,
  earlier: Tally,
  first: [Household],
  more: [Household],
  laws: [Law],
) {
  require is_exact(earlier, first, laws),
    tally.has_added(earlier, more.size, tenths.total_weight(more))
  require if is_fused() { is_tally_with(tally, earlier, more, laws) }
  claim is_exact(tally, first + more, laws)

  groups_add_up(first, more)
}

pub proof fn sum_is_exact(
  sum: Tally,
  a: Tally,
  b: Tally,
  first: [Household],
  second: [Household],
  laws: [Law],
) {
  require is_sum(sum, a, b), is_exact(a, first, laws), is_exact(b, second, laws)
  claim is_exact(sum, first + second, laws)

  unfold is_exact(a, first, laws)
  unfold is_exact(b, second, laws)
  unfold is_exact(sum, first + second, laws)
  groups_add_up(first, second)
}

// An exact tally is enough to tell whether a revenue hangs on one household.
pub proof fn largest_tax_tells(tally: Tally) {
  claim every sample: HouseholdList {
    every laws: List<Law> {
      if is_fused() and is_exact(tally, sample.households, laws) {
        laws.size > 0
          and hangs_on_one(sample.households, laws[0])
            == is_over_half(tally.current_taxes.largest, tally.revenues[0])
          and hangs_on_one(sample.households, laws[laws.size - 1])
            == is_over_half(tally.proposed_taxes.largest, tally.revenues[tally.steps.size])
      }
    }
  }
}
