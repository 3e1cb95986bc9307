// Scores a proposal: one tally for each tenth of the income distribution, and their total.
import ./household { Household }
import ./plan { Plan }
import ./tally { Shift, Tally }
import ./tenths { Tenths }
import ./units { Income }
import ./vector_tally { vector_tally }

// One tenth's results. It has no lowest income if it has no households.
pub data Group { lowest_income: Income?, tally: Tally }

pub data Score { groups: List<Group>, total: Tally }

pub fn Score.of(tenths: Tenths, plan: Plan) -> Score {
  // With nothing to introduce, there are no winners or losers in any tenth, or overall.
  tested claim if plan.changes.is_empty() {
    result.total.overall == Shift {}
      and every group in result.groups { group.tally.overall == Shift {} }
  }

  groups = List.filled_by(10, tenth => score_group(tenths.members(tenth), plan))
  var total = Tally.empty(plan.changes.size)
  for group in groups { total = total.plus(group.tally) }
  Score { groups, total }
}

fn score_group(ranked: [Household], plan: Plan) -> Group {
  Group { lowest_income: ranked.first()?.income, tally: vector_tally(ranked, plan.laws) }
}
