// Lays out a score as text.
import unicode
import ./figures { dollars }
import ./plan { Plan }
import ./score { Score }
import ./tally { Shift, Side, Tally }

pub fn write(plan: Plan, score: Score, weightless_rows: Size) -> Text {
  [
    summary(score.total, weightless_rows),
    provisions(plan, score.total),
    revenue_by_tenth(score),
    winners_by_tenth(score),
  ].join("\n")
}

// The first column holds labels, and the rest hold figures.
fn format_table(rows: [List<Text>]) -> Text {
  alignments = List.filled_by(rows[0].size, at => if at == 0 { unicode.Align.left } else { :right })
  unicode.format_table(rows, alignments)
}

fn summary(total: Tally, weightless_rows: Size) -> Text {
  cost = total.cost()
  verb = if cost < 0 { "raises" } else { "costs" }
  (winners, losers) = (total.overall.winners, total.overall.losers)
  var text = """
    The proposal {verb} {dollars(cost.abs())}.
    Winners: {figures.households(winners.weight)} households gain {dollars(winners.cents)}.
    Losers: {figures.households(losers.weight)} households lose {dollars(losers.cents)}.
    The sample of {total.sample.with_commas()} stands for {figures.households(total.weight)} households.

    """
  if weightless_rows > 0 {
    text.add("Rows left out for a weight of zero: {weightless_rows.with_commas()}.\n")
  }

  text
}

fn provisions(plan: Plan, total: Tally) -> Text {
  if plan.changes.is_empty() { return "The two sets of rules are the same.\n" }

  var rows: List<List<Text>> = [["Provision", "Cost", "Winners", "Losers", "Sample"]]
  for at, cost in total.contributions() {
    change = plan.changes[at]
    rows.push(provision_row("{at + 1}. {change.name} {change.action.name}", cost, total.steps[at]))
  }

  rows.push(provision_row("All", total.cost(), total.overall))
  "Provisions, each introduced on top of those before it\n" + format_table(rows)
}

fn provision_row(label: Str, cost: i128, shift: Shift) -> List<Text> {
  [
    label,
    dollars(cost),
    figures.households(shift.winners.weight),
    figures.households(shift.losers.weight),
    (shift.winners.sample + shift.losers.sample).with_commas(),
  ]
}

fn revenue_by_tenth(score: Score) -> Text {
  var rows: List<List<Text>> = [
    [
      "Tenth", "Lowest income", "Households", "Sample", "Current law", "Proposal", "Cost",
      "Average gain",
    ],
  ]

  for at, group in score.groups {
    lowest = if group.lowest_income is some(income) { dollars(income) } else { "-" }
    rows.push(revenue_row("{at + 1}", lowest, group.tally))
  }

  rows.push(revenue_row("All", "", score.total))
  "Revenue, by tenth of income before tax\n" + format_table(rows)
}

fn revenue_row(label: Str, lowest_income: Str, group: Tally) -> List<Text> {
  [
    label,
    lowest_income,
    figures.households(group.weight),
    group.sample.with_commas(),
    dollars(group.current_revenue()),
    dollars(group.proposed_revenue()),
    dollars(group.cost()),
    figures.average(group.cost(), group.weight),
  ]
}

fn winners_by_tenth(score: Score) -> Text {
  var rows: List<List<Text>> = [
    ["Tenth", "Winners", "Share", "Sample", "Gains", "Losers", "Share", "Sample", "Losses"],
  ]

  for at, group in score.groups { rows.push(winners_row("{at + 1}", group.tally)) }
  rows.push(winners_row("All", score.total))
  "Winners and losers, by the same tenths\n" + format_table(rows)
}

fn winners_row(label: Str, group: Tally) -> List<Text> {
  var row: List<Text> = [label]
  row.append(side_cells(group.overall.winners, group))
  row.append(side_cells(group.overall.losers, group))
  row
}

fn side_cells(side: Side, group: Tally) -> List<Text> {
  [
    figures.households(side.weight),
    figures.share(side.weight, group.weight),
    side.sample.with_commas(),
    dollars(side.cents),
  ]
}
