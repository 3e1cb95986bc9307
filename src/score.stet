// Scores a proposal: one tally for each tenth of the income distribution, and their total.
import ./household { Household }
import ./plan { Plan }
import ./tally { Tally }
import ./tenths { Tenths }
import ./units { Income }

pub data IncomeRange { lowest: Income, highest: Income }

// One tenth's results. It has no incomes if it has no households.
pub data Group { incomes: IncomeRange?, tally: Tally }

pub data Score { groups: List<Group>, total: Tally }

pub fn Score.of(tenths: Tenths, plan: Plan) -> Score {
  groups = List.filled_by(10, tenth => score_group(tenths.members(tenth), plan))
  var total = Tally.empty(plan.changes.size)
  for group in groups { total = total.plus(group.tally) }
  Score { groups, total }
}

fn score_group(ranked: [Household], plan: Plan) -> Group {
  Group { incomes: income_range(ranked), tally: tally.plain_tally(ranked, plan.laws) }
}

fn income_range(ranked: [Household]) -> IncomeRange? {
  IncomeRange { lowest: (try ranked.first()).income, highest: (try ranked.last()).income }
}
