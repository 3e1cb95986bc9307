// A proposal's score: one tally for each tenth of the income distribution, and their total.
import ./household { Household }
import ./plan { Plan }
import ./tally { Shift, Tally, plain_tally }
import ./tax { Law }
import ./tenths { Tenths }
import ./units { Income }

// One tenth's results. It has no lowest income if it has no households.
pub data Group { lowest_income: Income?, tally: Tally }

pub fn Group.empty(step_count: Size) -> Group {
  Group { lowest_income: none, tally: Tally.empty(step_count) }
}

fn Group.of(households: [Household], laws: [Law]) -> Group {
  require laws.size > 0

  lowest_income = households.min_by(household => household.income)?.income
  Group { lowest_income, tally: plain_tally(households, laws) }
}

pub fn Group.note_income(edit self, income: Income) {
  @lowest_income = min(@lowest_income else income, income)
}

pub fn Group.add_household(edit self, household: Household, laws: [Law]) {
  claim @tally.has_added(old @tally, 1, household.weight)

  @note_income(household.income)
  @tally.add_household(household, laws)
}

pub fn Group.add(edit self, other: Group) {
  if other.lowest_income is some(income) { @note_income(income) }
  @tally = @tally.plus(other.tally)
}

pub data Score { groups: List<Group>, total: Tally, weightless_rows: Size = 0 }

pub spec fn Score.has_no_winners_or_losers(self) -> Bool {
  @total.overall == Shift {} and every group in @groups { group.tally.overall == Shift {} }
}

// Whether each of these households is counted once, in the tenth that its income belongs in.
pub spec fn Score.has_tenths_of(self, everyone: [Household]) -> Bool {
  @groups.size == 10
    and (every tenth, group in @groups { group.is_tenth_of(everyone, tenth) })
    and @total.sample == everyone.size
    and @total.weight == tenths.total_weight(everyone)
}

pub spec fn Group.is_tenth_of(self, everyone: [Household], tenth: Int) -> Bool {
  members = tenths.members_of(everyone, everyone, tenth)
  @tally.sample == members.size and @tally.weight == tenths.total_weight(members)
}

pub spec fn Score.is_balanced(self) -> Bool {
  @total.is_balanced() and are_balanced(@groups, @total.steps.size)
}

pub spec fn are_balanced(groups: [Group], step_count: Int) -> Bool {
  every group in groups {
    group.tally.is_balanced() and group.tally.steps.size == step_count
  }
}

pub fn Score.of_groups(take groups: List<Group>, step_count: Size) -> Score {
  claim result.groups == groups
  claim if are_balanced(groups, step_count) {
    result.total.is_balanced()
      and result.total.steps.size == step_count
      and result.total.sample == groups.sum(group => group.tally.sample)
      and result.total.weight == groups.sum(group => group.tally.weight)
  }

  var total = Tally.empty(step_count)
  for group in groups { total = total.plus(group.tally) }
  Score { groups, total }
}

// The plain version, which the tests compare the survey with.
pub fn Score.of(tenths: Tenths, plan: Plan) -> Score {
  claim if plan.changes.is_empty() { result.has_no_winners_or_losers() }

  groups = List.filled_by(10, tenth => Group.of(tenths.members(tenth), plan.laws))
  Score.of_groups(groups, plan.changes.size)
}
