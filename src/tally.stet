// Totals for a group of households, and the plain way to work them out.
//
// A household's tax times its weight is rounded to a whole cent. Everything after that is addition,
// so totals agree however the households are grouped.
import ./expected { ExactAmounts, ExactSpread, is_shift_with }
import ./household { Household }
import ./spread { Amounts, Spread }
import ./tax { Law }
import ./units

// The households that gain from a change of law, or those that lose.
pub data Side {
  sample: Int = 0,  // how many sample households there are
  weights: Spread = Spread {},
  changes: Amounts = Amounts {},  // their weighted gains or losses
}

fn Side.of(household: Household, cents: i128) -> Side {
  require cents >= 0

  Side { sample: 1, weights: Spread.of(household.weight), changes: Amounts.of(cents) }
}

pub inline fn Side.cents(self) -> i128 { @changes.spread.sum }

pub fn Side.plus(self, other: Side) -> Side {
  Side {
    sample: @sample + other.sample,
    weights: @weights.plus(other.weights),
    changes: @changes.plus(other.changes),
  }
}

// The effect of going from one law to another.
pub data Shift { winners: Side = Side {}, losers: Side = Side {} }

// The number of sample households whose tax changes.
pub fn Shift.affected(self) -> Int { @winners.sample + @losers.sample }

pub fn Shift.changes(self) -> Amounts { @winners.changes.plus(@losers.changes) }

// Gains less losses.
pub spec fn Shift.net(self) -> Int { @winners.cents() - @losers.cents() }

pub fn Shift.plus(self, other: Shift) -> Shift {
  Shift { winners: @winners.plus(other.winners), losers: @losers.plus(other.losers) }
}

pub data Tally {
  sample: Int,
  weights: Spread,
  revenues: List<i128>,                  // under each law in turn
  steps: List<Shift>,                    // from each law to the next
  overall: Shift,                        // from the first law to the last
  current_taxes: Amounts = Amounts {},   // weighted, under the first law
  proposed_taxes: Amounts = Amounts {},  // and under the last
} where revenues.size == steps.size + 1

// Every cent of a cost is some household's gain or loss, for each step and overall. With no steps,
// nobody wins or loses.
pub spec fn Tally.is_balanced(self) -> Bool {
  (every step, shift in @steps { shift.net() == @revenues[step] - @revenues[step + 1] })
    and @overall.net() == @revenues[0] - @revenues[@steps.size]
    and if @steps.is_empty() { @overall == Shift {} }
}

// Whether this has that many more households than before, and is still balanced if it was.
pub spec fn Tally.has_added(self, before: Tally, sample: Int, weight: Int) -> Bool {
  @sample == before.sample + sample
    and @weights.sum == before.weights.sum + weight
    and @steps.size == before.steps.size
    and if before.is_balanced() { @is_balanced() }
}

pub spec fn Tally.is_empty(self) -> Bool {
  @sample == 0
    and ExactSpread.of(@weights) == ExactSpread {}
    and ExactAmounts.of(@current_taxes) == ExactAmounts {}
    and ExactAmounts.of(@proposed_taxes) == ExactAmounts {}
    and (every total in @revenues { total == 0 })
    and every shift in @steps + [@overall] { shift == Shift {} }
}

pub fn Tally.empty(step_count: Size) -> Tally {
  claim result.is_empty() and result.is_balanced()

  Tally {
    sample: 0,
    weights: Spread {},
    revenues: List.filled(step_count + 1, i128(0)),
    steps: List.filled(step_count, Shift {}),
    overall: Shift {},
  }
}

pub fn Tally.plus(self, other: Tally) -> Tally {
  require other.steps.size == @steps.size
  claim if other.is_balanced() { result.has_added(self, other.sample, other.weights.sum) }
  claim expected.is_sum(result, self, other)

  Tally {
    sample: @sample + other.sample,
    weights: @weights.plus(other.weights),
    revenues: List.filled_by(@revenues.size, at => @revenues[at] + other.revenues[at]),
    steps: List.filled_by(@steps.size, at => @steps[at].plus(other.steps[at])),
    overall: @overall.plus(other.overall),
    current_taxes: @current_taxes.plus(other.current_taxes),
    proposed_taxes: @proposed_taxes.plus(other.proposed_taxes),
  }
}

pub fn Tally.current_revenue(self) -> i128 { @revenues[0] }
pub fn Tally.proposed_revenue(self) -> i128 { @revenues[@steps.size] }

// The revenue that's given up, which is negative if the proposal raises money.
pub fn Tally.cost(self) -> i128 { @current_revenue() - @proposed_revenue() }

// Each provision's cost, given the provisions before it.
pub fn Tally.contributions(self) -> List<i128> {
  claim result.size == @steps.size
  claim result.sum() == @cost()

  // No provision is charged with another's cost.
  claim if @is_balanced() {
    every step, shift in @steps { result[step] == shift.net() }
  }

  var costs = List<i128>()
  for step in 0..@steps.size {
    invariant costs.size == step and costs.sum() == @revenues[0] - @revenues[step]

    costs.push(@revenues[step] - @revenues[step + 1])
  }

  costs
}

// For a household that doesn't fit in a vector lane. Each of its taxes is worked out once.
pub fn Tally.add_household(edit self, household: Household, laws: [Law]) {
  require laws.size == @revenues.size
  claim @has_added(old self, 1, household.weight)
  claim household.weight == 0 or expected.is_tally_with(self, old self, [household], laws)

  first = Bill.of(household, laws[0])
  var latest = first
  @revenues[0] += first.weighted
  for step in 0..@steps.size {
    invariant @is_balanced_up_to(step, old self, latest.weighted)
    invariant latest.is_for(household, laws[step])
    invariant household.weight == 0
      or expected.is_added_up_to(step, self, old self, [household], laws)

    next = Bill.of(household, laws[step + 1])
    @revenues[step + 1] += next.weighted
    @steps[step].record(household, latest, next)
    latest = next
  }

  @overall.record(household, first, latest)
  @sample += 1
  @add_amounts(Spread.of(household.weight), Amounts.of(first.weighted), Amounts.of(latest.weighted))

  // This step only makes the proof quicker.
  proof expected.amounts_of_one(household)
}

pub inline fn Tally.add_amounts(edit self, weights: Spread, current: Amounts, proposed: Amounts) {
  @weights = @weights.plus(weights)
  @current_taxes = @current_taxes.plus(current)
  @proposed_taxes = @proposed_taxes.plus(proposed)
}

// Partway through adding some households, whose revenue under the law at `step` has just gone in.
pub spec fn Tally.is_balanced_up_to(self, step: Int, before: Tally, added: Int) -> Bool {
  0 <= step <= @steps.size
    and @steps.size == before.steps.size
    and @revenues[step] == before.revenues[step] + added
    and every at, shift in @steps {
      if at < step {
        shift.net() - before.steps[at].net()
          == @revenues[at] - @revenues[at + 1] - (before.revenues[at] - before.revenues[at + 1])
      } else {
        shift == before.steps[at] and @revenues[at + 1] == before.revenues[at + 1]
      }
    }
}

data Bill { tax: i128, weighted: i128 }

spec fn Bill.is_for(self, household: Household, law: Law) -> Bool {
  @tax == law.owed(household) and @weighted == units.nearest(@tax * household.weight)
}

fn Bill.of(household: Household, law: Law) -> Bill {
  claim result.is_for(household, law)

  tax = law.tax(household)
  Bill { tax, weighted: weighted(tax, household) }
}

fn Shift.record(edit self, household: Household, before: Bill, after: Bill) {
  claim every from: Law {
    every to: Law {
      if before.is_for(household, from) and after.is_for(household, to) {
        @net() == old @net() + before.weighted - after.weighted
          and (household.weight == 0 or is_shift_with(self, old self, [household], from, to))
      }
    }
  }

  proof expected.one_household(household)
  gain = before.weighted - after.weighted
  if after.tax < before.tax { @winners = @winners.plus(Side.of(household, gain)) }
  if after.tax > before.tax { @losers = @losers.plus(Side.of(household, -gain)) }
}

// Works through the households one at a time.
pub fn plain_tally(households: [Household], laws: [Law]) -> Tally {
  require laws.size > 0

  // Every cent of the cost is some household's gain or loss.
  claim result.is_balanced()

  // Identical rules produce no winners or losers.
  claim if laws[0] == laws[laws.size - 1] { result.overall == Shift {} }

  Tally {
    sample: households.size,
    weights: Spread.among(households.map(household => i128(household.weight))),
    revenues: laws.map(law => revenue(households, law)),
    steps: List.filled_by(laws.size - 1, at => compare(households, laws[at], laws[at + 1])),
    overall: compare(households, laws[0], laws[laws.size - 1]),
    current_taxes: taxes_of(households, laws[0]),
    proposed_taxes: taxes_of(households, laws[laws.size - 1]),
  }
}

fn taxes_of(households: [Household], law: Law) -> Amounts {
  sizes = households.map(household => weighted(law.tax(household), household).abs())
  Amounts { spread: Spread.among(sizes), largest: sizes.max() else 0 }
}

fn weighted(cents: i128, household: Household) -> i128 { units.rounded(cents * household.weight) }

fn revenue(households: [Household], law: Law) -> i128 {
  claim result == expected.revenue(households, law)

  households.sum(household => weighted(law.tax(household), household))
}

fn compare(households: [Household], before: Law, after: Law) -> Shift {
  claim if before == after { result == Shift {} }
  claim result.net() == expected.revenue(households, before) - expected.revenue(households, after)

  var shift = Shift {}
  for at, household in households {
    invariant shift.net()
      == expected.revenue(households[..at], before) - expected.revenue(households[..at], after)

    (old_tax, new_tax) = (before.tax(household), after.tax(household))
    gain = weighted(old_tax, household) - weighted(new_tax, household)
    if new_tax < old_tax { shift.winners = shift.winners.plus(Side.of(household, gain)) }
    if new_tax > old_tax { shift.losers = shift.losers.plus(Side.of(household, -gain)) }
  }

  shift
}
