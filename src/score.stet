// A proposal's score: one tally for each tenth of the income distribution, and their total.
import ./expected { is_exact }
import ./household { Household }
import ./plan { Plan }
import ./tally { Shift, Tally, plain_tally }
import ./tax { Law }
import ./tenths { HouseholdList, Tenths }
import ./units { Income }

// One tenth's results. It has no lowest income if it has no households.
pub data Group { lowest_income: Income?, tally: Tally }

pub fn Group.empty(step_count: Size) -> Group {
  Group { lowest_income: none, tally: Tally.empty(step_count) }
}

fn Group.plain(households: [Household], laws: [Law]) -> Group {
  require laws.size > 0

  lowest_income = households.min_by(household => household.income)?.income
  Group { lowest_income, tally: plain_tally(households, laws) }
}

pub fn Group.note_income(edit self, income: Income) {
  @lowest_income = min(@lowest_income else income, income)
}

// `members` are those that the group has so far.
pub fn Group.add_household(
  edit self,
  household: Household,
  laws: [Law],
  members: ProofOnly<List<Household>>,
) {
  proved require household.weight > 0 and is_exact(@tally, members, laws)
  claim is_exact(@tally, members + [household], laws)
  claim if old @tally.is_balanced() { @tally.is_balanced() }

  @note_income(household.income)
  @tally.add_household(household, laws)
  proof expected.stays_exact(@tally, old @tally, members, [household], laws)
}

pub fn Group.add(edit self, other: Group) {
  if other.lowest_income is some(income) { @note_income(income) }
  @tally = @tally.plus(other.tally)
}

pub data Score { groups: List<Group>, total: Tally, weightless_rows: Size = 0 }

pub spec fn Score.has_no_winners_or_losers(self) -> Bool {
  @total.overall == Shift {} and every group in @groups { group.tally.overall == Shift {} }
}

// Whether each household is counted once, in the tenth that its income belongs in, and every total
// is what working through them one at a time would give.
pub spec fn Score.is_exact(self, everyone: [Household], laws: [Law]) -> Bool {
  are_tenths_of(@groups, everyone, laws) and is_exact(@total, everyone, laws)
}

pub spec fn are_tenths_of(groups: [Group], everyone: [Household], laws: [Law]) -> Bool {
  groups.size == 10 and every tenth, group in groups {
    is_exact(group.tally, tenths.members_of(everyone, tenth), laws)
  }
}

// Gains less losses equal the cost, for each provision and overall, in each tenth and in all. The
// same rules leave no winners or losers.
pub spec fn Score.adds_up_for(self, plan: Plan) -> Bool {
  @is_balanced()
    and @total.steps.size == plan.changes.size
    and if plan.changes.is_empty() { @has_no_winners_or_losers() }
}

pub spec fn Score.is_balanced(self) -> Bool {
  @total.is_balanced() and are_balanced(@groups, @total.steps.size)
}

pub spec fn are_balanced(groups: [Group], step_count: Int) -> Bool {
  every group in groups {
    group.tally.is_balanced() and group.tally.steps.size == step_count
  }
}

pub fn Score.of_groups(take groups: List<Group>, step_count: Size) -> Score {
  claim result.groups == groups
  claim if are_balanced(groups, step_count) {
    result.total.is_balanced() and result.total.steps.size == step_count
  }

  claim every sample: HouseholdList {
    every laws: List<Law> {
      if are_tenths_of(groups, sample.households, laws) { result.is_exact(sample.households, laws) }
    }
  }

  var total = Tally.empty(step_count)
  for tenth, group in groups {
    // The total is the exact tally of the tenths so far.
    invariant if tenth == 0 { total.is_empty() } else { is_total_below(tenth, total, groups) }

    spec earlier = total
    total = total.plus(group.tally)
    proof adds_tenth(total, earlier, groups, tenth)
  }

  Score { groups, total }
}

spec fn is_total_below(tenth: Int, total: Tally, groups: [Group]) -> Bool {
  every sample: HouseholdList {
    every laws: List<Law> {
      if are_tenths_of(groups, sample.households, laws) {
        is_exact(total, tenths.members_below(sample.households, tenth), laws)
      }
    }
  }
}

proof fn adds_tenth(total: Tally, earlier: Tally, groups: [Group], tenth: Size) {
  require tenth < groups.size, expected.is_sum(total, earlier, groups[tenth].tally)
  require if tenth == 0 { earlier.is_empty() } else { is_total_below(tenth, earlier, groups) }
  claim is_total_below(tenth + 1, total, groups)

  prove every sample: HouseholdList {
    every laws: List<Law> {
      if are_tenths_of(groups, sample.households, laws) {
        is_exact(total, tenths.members_below(sample.households, tenth + 1), laws)
      }
    }
  } by {
    everyone = sample.households
    (below, members) = (tenths.members_below(everyone, tenth), tenths.members_of(everyone, tenth))
    expected.sum_is_exact(total, earlier, groups[tenth].tally, below, members, laws)
    expected.order_is_ignored(
      total,
      below + members,
      tenths.members_below(everyone, tenth + 1),
      laws,
    )
  }
}

// The plain version, which the tests compare the survey with.
pub fn Score.plain(tenths: Tenths, plan: Plan) -> Score {
  claim if plan.changes.is_empty() { result.has_no_winners_or_losers() }

  groups = List.filled_by(10, tenth => Group.plain(tenths.members(tenth), plan.laws))
  Score.of_groups(groups, plan.changes.size)
}
