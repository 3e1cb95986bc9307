// Lays out a score as text.
import unicode
import ./expected { hangs_on_one, is_exact }
import ./figures { dollars }
import ./marks { Mark, MinSample }
import ./floats { is_fused }
import ./plan { Plan }
import ./score { Group, Score }
import ./tally { Shift, Side, Tally }
import ./tax { Law }
import ./tenths { HouseholdList }

pub data Report { plan: Plan, score: Score, min_sample: MinSample, in_millions: Bool = false }

pub fn Report.text(self) -> Text {
  [@summary(), @provisions(), @revenue_by_tenth(), @winners_by_tenth(), @legend()].join("\n")
}

// The first column holds labels, and the rest hold figures.
fn format_table(rows: [List<Text>]) -> Text {
  alignments = List.filled_by(rows[0].size, at => if at == 0 { unicode.Align.left } else { :right })
  unicode.format_table(rows, alignments)
}

// For a cost, revenue, gain or loss. A figure about one household is always in dollars and cents.
fn Report.total_text(self, cents: i128) -> Text {
  if @in_millions { figures.millions(cents) } else { dollars(cents) }
}

// The mark goes in front, so that a column's digits still line up. A dash stands for no figure.
fn marked(figure: Str, mark: Mark?) -> Text {
  if mark is some(found) and figure != "-" { "{found.symbol}{figure}" } else { figure }
}

spec fn is_starred(cell: [u8]) -> Bool { cell.get(0) == '*' }
spec fn is_marked(cell: [u8]) -> Bool { is_starred(cell) or cell.get(0) == '!' }

// The same for a share or an average, which may be a dash.
spec fn is_marked_ratio(cell: [u8]) -> Bool { is_marked(cell) or cell == "-" }

// What the totals are made of: each provision, each tenth, and each provision in each tenth.
fn Report.parts(self) -> List<Shift> {
  @score.total.steps + @score.groups.flat_map(group => group.tally.steps + [group.tally.overall])
}

fn winners_in(parts: [Shift]) -> List<Side> { parts.map(part => part.winners) }
fn losers_in(parts: [Shift]) -> List<Side> { parts.map(part => part.losers) }

fn Report.total_cost_mark(self) -> Mark? {
  claim if not @plan.changes.is_empty() and @score.total.overall.affected() < @min_sample {
    result == :few_households
  }

  claim if not @plan.changes.is_empty()
      and @score.total.overall.changes().spread.is_weak(@min_sample) {
    result is not none
  }

  if @plan.changes.is_empty() { return none }
  marks.of_change(@score.total.overall, @parts(), @min_sample)
}

fn Report.summary(self) -> Text {
  total = @score.total
  verb = if total.cost() < 0 { "raises" } else { "costs" }
  var text = "The proposal {verb} {marked(@total_text(total.cost().abs()), @total_cost_mark())}.\n"
  text.add("Winners: {@side_sentence(total.overall.winners, winners_in(@parts()), "gain")}\n")
  text.add("Losers: {@side_sentence(total.overall.losers, losers_in(@parts()), "lose")}\n")
  text.add("The sample of {total.sample.with_commas()} stands for ")
  text.add("{figures.households(total.weights.sum)} households.\n")
  if @score.weightless_rows > 0 {
    text.add("Rows left out for a weight of zero: {@score.weightless_rows.with_commas()}.\n")
  }

  text
}

fn Report.side_sentence(self, side: Side, parts: [Side], verb: Str) -> Text {
  "{@side_count(side, @score.total)} households {verb} {@side_amount(side, parts, @score.total)}."
}

fn Report.side_count(self, side: Side, group: Tally) -> Text {
  claim if side.weights.is_weak(@min_sample) { is_starred(result) }

  marked(figures.households(side.weights.sum), marks.of_count(side, group.sample, @min_sample))
}

fn Report.side_amount(self, side: Side, parts: [Side], group: Tally) -> Text {
  claim if side.changes.spread.is_weak(@min_sample) { is_marked(result) }

  marked(@total_text(side.cents()), marks.of_amount(side, parts, group.sample, @min_sample))
}

table ProvisionColumn | heading: Str {
  label               | "Provision"
  cost                | "Cost"
  winners             | "Winners"
  losers              | "Losers"
  sample              | "Sample"
}

fn Report.provisions(self) -> Text {
  if @plan.changes.is_empty() { return "The two sets of rules are the same.\n" }

  total = @score.total
  var rows: List<List<Text>> = [ProvisionColumn.all.map(column => copy column.heading)]
  for at, cost in total.contributions() {
    change = @plan.changes[at]
    label = "{at + 1}. {change.name} {change.action.name}"
    by_tenth = @score.groups.map(group => group.tally.steps[at])
    rows.push(@provision_row(label, cost, total.steps[at], by_tenth))
  }

  // The contributions have to add up to the cost, even once they're rounded.
  rounding = if @in_millions { figures.lost_in_millions(total.contributions()) } else { 0 }
  if rounding != 0 { rows.push(["Rounding", @total_text(rounding)]) }

  rows.push(@provision_row("All", total.cost(), total.overall, @parts()))
  var text = "Provisions, each introduced on top of those before it\n" + format_table(rows)
  for step in @plan.crossings {
    text.add("After provision {step} the brackets are out of order, which distorts the costs on ")
    text.add("either side.\n")
  }

  text
}

fn Report.provision_row(self, label: Str, cost: i128, shift: Shift, parts: [Shift]) -> List<Text> {
  claim result.size == ProvisionColumn.all.size

  // The cost is marked if the change reaches too few sample households, or none.
  claim if shift.affected() < @min_sample { is_starred(result[Int(ProvisionColumn.cost)]) }
  claim if shift.changes().spread.is_weak(@min_sample) {
    is_marked(result[Int(ProvisionColumn.cost)])
  }

  [
    label,
    marked(@total_text(cost), marks.of_change(shift, parts, @min_sample)),
    @side_count(shift.winners, @score.total),
    @side_count(shift.losers, @score.total),
    shift.affected().with_commas(),
  ]
}

table RevenueColumn | heading: Str {
  label             | "Tenth"
  lowest_income     | "Lowest income"
  households        | "Households"
  sample            | "Sample"
  current           | "Current law"
  proposed          | "Proposal"
  cost              | "Cost"
  average_gain      | "Average gain"
}

fn Report.revenue_by_tenth(self) -> Text {
  var rows: List<List<Text>> = [RevenueColumn.all.map(column => copy column.heading)]
  for at, group in @score.groups { rows.push(@tenth_revenue_row("{at + 1}", group)) }
  rows.push(@revenue_row("All", "", @score.total, @total_cost_mark()))
  "Revenue, by tenth of income before tax\n" + format_table(rows)
}

fn Report.tenth_revenue_row(self, label: Str, group: Group) -> List<Text> {
  // A tenth whose own sample is too small has both its revenues and its cost marked.
  claim result.size == RevenueColumn.all.size
  claim if group.tally.sample < @min_sample {
    every column in [RevenueColumn.current, :proposed, :cost] { is_starred(result[Int(column)]) }
  }

  claim if group.tally.overall.changes().spread.is_weak(@min_sample) {
    is_marked(result[Int(RevenueColumn.cost)])
      and is_marked_ratio(result[Int(RevenueColumn.average_gain)])
  }

  lowest = if group.lowest_income is some(income) { dollars(income) } else { "-" }
  cost_mark = marks.of_cost(group.tally.overall, group.tally.steps, group.tally.sample, @min_sample)
  @revenue_row(label, lowest, group.tally, cost_mark)
}

fn Report.revenue_row(self, label: Str, lowest: Str, group: Tally, cost_mark: Mark?) -> List<Text> {
  claim result.size == RevenueColumn.all.size
  claim if group.current_taxes.spread.is_weak(@min_sample) {
    is_marked(result[Int(RevenueColumn.current)])
  }

  claim if group.proposed_taxes.spread.is_weak(@min_sample) {
    is_marked(result[Int(RevenueColumn.proposed)])
  }

  claim if group.weights.is_weak(@min_sample) {
    is_marked_ratio(result[Int(RevenueColumn.average_gain)])
  }

  // A revenue that one sample household would change by more than half is never unmarked.
  claim every sample: HouseholdList {
    every laws: List<Law> {
      if is_fused() and is_exact(group, sample.households, laws) {
        (if hangs_on_one(sample.households, laws[0]) {
          is_marked(result[Int(RevenueColumn.current)])
        })
          and if hangs_on_one(sample.households, laws[laws.size - 1]) {
            is_marked(result[Int(RevenueColumn.proposed)])
          }
      }
    }
  }

  proof expected.largest_tax_tells(group)
  [
    label,
    lowest,
    figures.households(group.weights.sum),
    group.sample.with_commas(),
    marked(
      @total_text(group.current_revenue()),
      marks.of_revenue(group.current_revenue(), group.current_taxes, group.sample, @min_sample),
    ),
    marked(
      @total_text(group.proposed_revenue()),
      marks.of_revenue(group.proposed_revenue(), group.proposed_taxes, group.sample, @min_sample),
    ),
    marked(@total_text(group.cost()), cost_mark),
    marked(
      figures.average(group.cost(), group.weights.sum),
      marks.of_ratio(cost_mark, group.weights, @min_sample),
    ),
  ]
}

// A row has these once for its winners, and again for its losers.
table SideColumn | for_winners: Str | for_losers: Str {
  count          | "Winners"        | "Losers"
  share          | "Share"          | "Share"
  sample         | "Sample"         | "Sample"
  amount         | "Gains"          | "Losses"
}

fn Report.winners_by_tenth(self) -> Text {
  var headings: List<Text> = ["Tenth"]
  for column in SideColumn.all { headings.push(column.for_winners) }
  for column in SideColumn.all { headings.push(column.for_losers) }

  var rows: List<List<Text>> = [headings]
  for at, group in @score.groups {
    rows.push(@winners_row("{at + 1}", group.tally, group.tally.steps))
  }

  rows.push(@winners_row("All", @score.total, @parts()))
  "Winners and losers, by the same tenths\n" + format_table(rows)
}

fn Report.winners_row(self, label: Str, group: Tally, parts: [Shift]) -> List<Text> {
  var row: List<Text> = [label]
  row.append(@side_cells(group.overall.winners, winners_in(parts), group))
  row.append(@side_cells(group.overall.losers, losers_in(parts), group))
  row
}

fn Report.side_cells(self, side: Side, parts: [Side], group: Tally) -> List<Text> {
  claim result.size == SideColumn.all.size
  claim if side.weights.is_weak(@min_sample) or group.weights.is_weak(@min_sample) {
    is_marked_ratio(result[Int(SideColumn.share)])
  }

  [
    @side_count(side, group),
    marked(
      figures.share(side.weights.sum, group.weights.sum),
      marks.of_ratio(marks.of_count(side, group.sample, @min_sample), group.weights, @min_sample),
    ),
    side.sample.with_commas(),
    @side_amount(side, parts, group),
  ]
}

fn Report.legend(self) -> Text {
  least = @min_sample.with_noun("sample household", "sample households")
  few = "Rests on fewer than {least}, or is as weak as if it did."
  one = "Leaving out one sample household would change this by more than half."
  "{Mark.few_households.symbol} {few}\n{Mark.one_household.symbol} {one}\n"
}
