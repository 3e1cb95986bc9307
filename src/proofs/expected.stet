// Why totals that are built up a group at a time, in any order, are still the expected ones.
part of expected

pub spec fn Winners.plus(self, other: Winners) -> Winners {
  Winners {
    sample: @sample + other.sample,
    weight: @weight + other.weight,
    cents: @cents + other.cents,
    largest: max(@largest, other.largest),
    weight_squares: @weight_squares + other.weight_squares,
    cent_squares: @cent_squares + other.cent_squares,
  }
}

pub spec fn Spreads.plus(self, other: Spreads) -> Spreads {
  Spreads {
    weight_squares: @weight_squares + other.weight_squares,
    current: @current + other.current,
    current_squares: @current_squares + other.current_squares,
    current_largest: max(@current_largest, other.current_largest),
    proposed: @proposed + other.proposed,
    proposed_squares: @proposed_squares + other.proposed_squares,
    proposed_largest: max(@proposed_largest, other.proposed_largest),
  }
}

// Whether a tally is an earlier one, with these households added.
pub spec fn is_tally_with(
  tally: Tally,
  earlier: Tally,
  households: [Household],
  laws: [Law],
) -> Bool {
  is_added_up_to(tally.steps.size, tally, earlier, households, laws)
    and is_shift_with(tally.overall, earlier.overall, households, laws[0], laws[laws.size - 1])
    and Spreads.of(tally)
      == Spreads.of(earlier).plus(Spreads.among(households, laws[0], laws[laws.size - 1]))
}

// The same partway through, when they've been added under the laws up to the one at `step`.
pub spec fn is_added_up_to(
  step: Int,
  tally: Tally,
  earlier: Tally,
  households: [Household],
  laws: [Law],
) -> Bool {
  laws.size == tally.revenues.size
    and laws.size == earlier.revenues.size
    and (every at, law in laws {
      tally.revenues[at]
        == earlier.revenues[at] + if at <= step { revenue(households, law) } else { 0 }
    })
    and every at, shift in tally.steps {
      if at < step {
        is_shift_with(shift, earlier.steps[at], households, laws[at], laws[at + 1])
      } else {
        shift == earlier.steps[at]
      }
    }
}

pub spec fn is_sum(sum: Tally, a: Tally, b: Tally) -> Bool {
  (sum.sample, sum.weight) == (a.sample + b.sample, a.weight + b.weight)
    and a.steps.size == sum.steps.size
    and b.steps.size == sum.steps.size
    and (every at, total in sum.revenues { total == a.revenues[at] + b.revenues[at] })
    and (every at, shift in sum.steps { is_sum_of_shifts(shift, a.steps[at], b.steps[at]) })
    and is_sum_of_shifts(sum.overall, a.overall, b.overall)
    and Spreads.of(sum) == Spreads.of(a).plus(Spreads.of(b))
}

spec fn is_sum_of_shifts(sum: Shift, a: Shift, b: Shift) -> Bool {
  Winners.of(sum.winners) == Winners.of(a.winners).plus(Winners.of(b.winners))
    and Winners.of(sum.losers) == Winners.of(a.losers).plus(Winners.of(b.losers))
}

pub spec fn Move.alone(self) -> Winners {
  if @wins() {
    Winners {
      sample: 1,
      weight: @weight,
      cents: @gain(),
      largest: @gain(),
      weight_squares: square(@weight),
      cent_squares: square(@gain()),
    }
  } else {
    Winners {}
  }
}

pub proof fn winners_among_one(move: Move) { claim Winners.among([move]) == move.alone() }

pub proof fn one_household(household: Household) {
  claim every from: Law {
    every to: Law {
      Winners.among(moves([household], from, to)) == Move.of(household, from, to).alone()
    }
  }
}

pub proof fn spreads_of_one(household: Household, current: Law, proposed: Law) {
  claim Spreads.among([household], current, proposed) == Spreads {
    weight_squares: square(household.weight),
    current: tax_size(household, current),
    current_squares: square(tax_size(household, current)),
    current_largest: tax_size(household, current),
    proposed: tax_size(household, proposed),
    proposed_squares: square(tax_size(household, proposed)),
    proposed_largest: tax_size(household, proposed),
  }
}

pub proof fn winners_add_up(first: [Move], second: [Move]) {
  claim Winners.among(first + second) == Winners.among(first).plus(Winners.among(second))
}

// Totals agree however the households are grouped.
pub proof fn groups_add_up(first: [Household], second: [Household]) {
  claim every law: Law {
    revenue(first + second, law) == revenue(first, law) + revenue(second, law)
  }

  claim every from: Law {
    every to: Law {
      Winners.among(moves(first + second, from, to))
        == Winners.among(moves(first, from, to)).plus(Winners.among(moves(second, from, to)))
    }
  } by {
    prove moves(first + second, from, to) == moves(first, from, to) + moves(second, from, to)
  }

  claim every from: Law {
    every to: Law {
      Spreads.among(first + second, from, to)
        == Spreads.among(first, from, to).plus(Spreads.among(second, from, to))
    }
  }
}

// They also agree in any order.
pub proof fn order_is_ignored(tally: Tally, first: [Household], second: [Household], laws: [Law]) {
  require is_permutation(first, second)
  claim if is_exact(tally, first, laws) { is_exact(tally, second, laws) }

  prove every from: Law {
    every to: Law {
      Winners.among(moves(first, from, to)) == Winners.among(moves(second, from, to))
    }
  } by {
    same_winners(moves(first, from, to), moves(second, from, to))
  }

  prove every from: Law {
    every to: Law {
      Spreads.among(first, from, to) == Spreads.among(second, from, to)
    }
  }
}

proof fn same_winners(first: [Move], second: [Move]) {
  require is_permutation(first, second)
  claim Winners.among(first) == Winners.among(second)
}

pub proof fn stays_exact(
  tally: Tally,
  earlier: Tally,
  first: [Household],
  more: [Household],
  laws: [Law],
) {
  require is_exact(earlier, first, laws),
    tally.has_added(earlier, more.size, tenths.total_weight(more))
  require if is_fused() { is_tally_with(tally, earlier, more, laws) }
  claim is_exact(tally, first + more, laws)

  unfold is_exact(earlier, first, laws)
  unfold is_exact(tally, first + more, laws)
  groups_add_up(first, more)
}

pub proof fn sum_is_exact(
  sum: Tally,
  a: Tally,
  b: Tally,
  first: [Household],
  second: [Household],
  laws: [Law],
) {
  require is_sum(sum, a, b), is_exact(a, first, laws), is_exact(b, second, laws)
  claim is_exact(sum, first + second, laws)

  unfold is_exact(a, first, laws)
  unfold is_exact(b, second, laws)
  unfold is_exact(sum, first + second, laws)
  groups_add_up(first, second)
}

// An exact tally is enough to tell whether a revenue hangs on one household.
pub proof fn largest_tax_tells(tally: Tally) {
  claim every sample: Sample {
    every laws: List<Law> {
      if is_fused() and is_exact(tally, sample.households, laws) {
        laws.size > 0
          and hangs_on_one(sample.households, laws[0])
            == is_over_half(tally.current_taxes.largest, tally.revenues[0])
          and hangs_on_one(sample.households, laws[laws.size - 1])
            == is_over_half(tally.proposed_taxes.largest, tally.revenues[tally.steps.size])
      }
    }
  }
}
