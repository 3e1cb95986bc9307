import random
import ./generate
import ./household { Household }
import ./model
import ./rules_file
import ./tenths { Tenths }

// The mark in front of each of a line's last few words, with a dot for none.
fn last_marks(line: Str, count: Size) -> Text {
  words = line.words().list()
  words.last_items(count).map(word => mark_of(word)).join("")
}

fn mark_of(word: Str) -> Text {
  if word[0] is '*' | '!' { word.first_bytes(1) } else { "." }
}

// Ten tenths of eight households, and a proposal that reaches none of them.
fn unreached() -> Report {
  households = List.filled_by(80, at => {
    Household { income: 100_000 * at, weight: 10_000, adults: 1, children: 0 }
  })

  plan = Plan.of([], rules_file.parse("credit child 500 per child refundable"))
  Report { plan, score: Score.plain(Tenths.of(households), plan), min_sample: 30 }
}

test "a change that reaches nobody is marked, however large the sample" {
  report = unreached()
  expect report.summary().starts_with("The proposal costs *$0.00.\n")
  expect report.provisions().lines()[2..].map(line => last_marks(line, 4)) == ["*...", "*..."]
  expect last_marks(report.revenue_by_tenth().lines()[12], 4) == "..**"
}

test "a tenth that nothing reaches is marked by the size of its own sample" {
  (min_sample, expected) = each((30, "****"), (9, "****"), (8, "...."))
  table = Report { ..unreached(), min_sample }.revenue_by_tenth()
  for line in table.lines()[2..12] { expect last_marks(line, 4) == expected }
}

// The marks that NOTES.md asks for, worked out without the marks module.
data Marker { least: Int }

fn Marker.is_few(self, side: Side) -> Bool { side.sample != 0 and side.sample < @least }

fn Marker.row(self, group: Tally) -> Text {
  if group.sample < @least { "*" } else { "." }
}

// Tries leaving out each household's weighted tax.
fn Marker.revenue(self, group: Tally, taxes: [i128]) -> Text {
  if @row(group) == "*" { return "*" }
  whole = taxes.sum()
  for at in 0..taxes.size {
    without = taxes[..at].sum() + taxes[at + 1..].sum()
    if 2 * (without - whole).abs() > whole.abs() { return "!" }
  }

  @or_weak(".", taxes)
}

fn Marker.count(self, side: Side, group: Tally) -> Text {
  if @is_few(side) { "*" } else { @row(group) }
}

fn Marker.hides_few(self, whole: Side, parts: [Side], size: i128) -> Bool {
  parts.any(
    part => @is_few(part)
      and 2 * part.cents() > size
      and 2 * whole.changes.largest * part.sample > size
  )
}

// The winners and then the losers, each with its parts.
fn sides_of(shift: Shift, parts: [Shift]) -> List<(Side, List<Side>)> {
  [(shift.winners, parts.map(part => part.winners)), (shift.losers, parts.map(part => part.losers))]
}

fn Marker.amount(self, side: Side, parts: [Side], group: Tally) -> Text {
  if @count(side, group) == "*" { return "*" }
  if side.changes.largest > side.cents() - side.changes.largest { return "!" }
  if @hides_few(side, parts, side.cents()) { "*" } else { "." }
}

fn Marker.cost(self, shift: Shift, parts: [Shift], if_unreached: Str) -> Text {
  sides = [shift.winners, shift.losers]
  reached = sides.sum(side => side.sample)
  size = (shift.winners.cents() - shift.losers.cents()).abs()
  if reached == 0 { return if_unreached }
  if reached < @least or sides.any(side => @is_few(side) and 2 * side.cents() > size) { return "*" }
  if sides.any(side => 2 * side.changes.largest > size) { return "!" }
  if sides_of(shift, parts).any(((side, own)) => @hides_few(side, own, size)) { "*" } else { "." }
}

// Keeps a mark, or adds one if the households' amounts have too small an effective sample.
fn Marker.or_weak(self, mark: Str, amounts: [i128]) -> Text {
  if mark != "." { return mark }
  (sum, squares) = (amounts.sum(amount => amount.abs()), amounts.sum(amount => amount * amount))
  if (sum * sum).div_round(squares, :half_up) is some(sample) and sample < @least {
    "*"
  } else {
    "."
  }
}

fn changes_in(shifts: [Shift]) -> List<i128> {
  shifts.map(shift => shift.winners.cents() - shift.losers.cents())
}

// The marks on the winners' count and gains, and then on the losers'. `alone` has each household's
// own shift.
fn Marker.sides(
  self,
  shift: Shift,
  parts: [Shift],
  group: Tally,
  alone: [Shift],
) -> List<(Text, Text)> {
  List.filled_by(2, at => {
    ((side, own), (_, members)) = (sides_of(shift, parts)[at], sides_of(shift, alone)[at])
    (
      @or_weak(@count(side, group), members.map(member => member.weights.sum)),
      @or_weak(@amount(side, own, group), members.map(member => member.cents())),
    )
  })
}

test "every figure has the mark that it should" (seed: u64, count: u8) {
  var rng = random.new(seed)
  (current, proposal) = generate.rules(edit rng, 0)
  (plan, stages) = (Plan.of(current, proposal), model.stages(current, proposal))
  tenths = Tenths.of(generate.households(edit rng, count + 1, 0))
  score = Score.plain(tenths, plan)
  marker = Marker { least: 1 + rng.below(1 << rng.below(7)) }
  text = Report { plan, score, min_sample: marker.least }.text()
  sections = text.split_text("\n\n").map(section => section.lines())
  [summary, provisions, revenues, winners, _] = sections else panic("a report has five sections")

  // Each household's own tally, by tenth.
  members = List.filled_by(10, tenth => {
    tenths.members(tenth).map(household => model.tally_of([household], stages))
  })

  (total, everyone) = (score.total, members.flat_map(own => own))
  tallies = score.groups.map(tenth => tenth.tally) + [total]
  all_parts = tallies.flat_map(tally => [tally.overall] + tally.steps)
  overall = everyone.map(own => own.overall)
  whole_cost = marker.or_weak(
    marker.cost(total.overall, all_parts, if plan.changes.is_empty() { "." } else { "*" }),
    changes_in(overall),
  )

  expect last_marks(summary[0], 1) == whole_cost
  for at, (number, amount) in marker.sides(total.overall, all_parts, total, overall) {
    expect last_marks(summary[1 + at], 4) == "{number}..{amount}"
  }

  if not plan.changes.is_empty() {
    for at, shift in total.steps + [total.overall] {
      parts = if at < total.steps.size { tallies.map(tally => tally.steps[at]) } else { all_parts }
      alone = everyone.map(own => own.steps.get(at) else own.overall)
      cost = marker.or_weak(marker.cost(shift, parts, "*"), changes_in(alone))
      counts = marker.sides(shift, parts, total, alone).map(side => side.0).join("")
      expect last_marks(provisions[2 + at], 4) == "{cost}{counts}."
    }
  }

  for at, group in tallies {
    (parts, own) = if at == 10 { (all_parts, everyone) } else { (group.steps, members[at]) }
    (alone, weights) = (own.map(member => member.overall), own.map(member => member.weights.sum))
    before = marker.revenue(group, own.map(member => member.revenues[0]))
    after = marker.revenue(group, own.map(member => member.revenues[stages.size - 1]))
    cost = if at == 10 {
      whole_cost
    } else {
      marker.or_weak(marker.cost(group.overall, parts, marker.row(group)), changes_in(alone))
    }

    // An empty tenth has a dash for its average and its shares.
    average = if group.sample == 0 { "." } else { marker.or_weak(cost, weights) }
    expect last_marks(revenues[2 + at], 6) == "..{before}{after}{cost}{average}"

    sides = marker.sides(group.overall, parts, group, alone).map(((number, amount)) => {
      share = if group.sample == 0 { "." } else { marker.or_weak(number, weights) }
      "{number}{share}.{amount}"
    })

    expect last_marks(winners[2 + at], 8) == sides.join("")
  }
}

// One household's weighted tax under each law in turn.
data Payer { tenth: Int, paid: List<i128> }

// A tenth and a provision, where none stands for all of them.
data Scope { tenth: Int?, step: Int? }

fn Scope.gain(self, payer: Payer) -> i128 {
  if @tenth is some(tenth) and tenth != payer.tenth { return 0 }
  (from, to) = if @step is some(step) { (step, step + 1) } else { (0, payer.paid.size - 1) }
  payer.paid[from] - payer.paid[to]
}

fn Scope.covers(self, part: Scope) -> Bool {
  (@tenth is none or @tenth == part.tenth) and (@step is none or @step == part.step)
}

// The marks on a scope's cost, gains and losses, with a space for any that the report doesn't show.
fn Scope.marks_in(self, text: Str) -> Text {
  tables = text.split_text("\n\n").map(part => part.lines())
  if @step is some(step) {
    return if @tenth is none {
      last_marks(tables[1][2 + step], 4).first_bytes(1) + "  "
    } else {
      "   "
    }
  }

  row = 2 + (@tenth else 10)
  (cost, sides) = (last_marks(tables[2][row], 2), last_marks(tables[3][row], 5))
  cost.first_bytes(1) + sides.first_bytes(1) + sides.last_bytes(1)
}

test "a total has a mark if most of it comes from the few whom a part of it reaches" (seed: u64) {
  var rng = random.new(seed)
  (current, proposal) = generate.rules(edit rng, 0)
  (plan, stages) = (Plan.of(current, proposal), model.stages(current, proposal))

  // With a weight of one or more, any change of tax shows in the weighted tax.
  households = generate.households(edit rng, 120, 0)
    .map(household => Household { ..household, weight: max(household.weight, 10_000) })
  payers = households.map(household => Payer {
    tenth: model.tenth_of(household, households),
    paid: model.tally_of([household], stages).revenues,
  })

  var scopes = List<Scope>()
  for tenth in -1..10 {
    for step in -1..plan.changes.size {
      scopes.push(Scope { tenth: Size.of(tenth), step: Size.of(step) })
    }
  }

  min_sample = 3 + rng.below(8)
  text = Report { plan, score: Score.plain(Tenths.of(households), plan), min_sample }.text()
  for whole in scopes {
    shown = whole.marks_in(text)
    cost = payers.sum(payer => whole.gain(payer)).abs()
    for part in scopes.filter(scope => whole.covers(scope)) {
      for (sign, column) in [(1, 1), (-1, 2)] {
        few = payers.filter(payer => sign * part.gain(payer) > 0)
        if few.size >= min_sample { continue }

        // What they get from the part only counts as far as the rest of the whole leaves it.
        kept = few.sum(payer => (sign * whole.gain(payer)).clamp(0, sign * part.gain(payer)))
        side = payers.sum(payer => max(sign * whole.gain(payer), 0))
        if 2 * kept > cost { expect shown[0] != '.' }
        if 2 * kept > side { expect shown[column] != '.' }
      }
    }
  }
}

fn generated_report(seed: u64, count: u8) -> Report {
  var rng = random.new(seed)
  huge_chance = 10 * rng.below(2)
  (current, proposal) = generate.rules(edit rng, huge_chance)
  plan = Plan.of(current, proposal)
  tenths = Tenths.of(generate.households(edit rng, count + 1, huge_chance))
  Report { plan, score: Score.plain(tenths, plan), min_sample: 1 + rng.below(1 << rng.below(7)) }
}

// The number that a word's digits and minus sign make, without its point.
fn number_in(word: Str) -> i128 {
  var size: i128 = 0
  for byte in word.bytes {
    if byte.to_digit(10) is some(digit) { size = 10 * size + digit }
  }

  if word.has('-') { -size } else { size }
}

// Rounds a word such as "*-$164,797,768.79" as a person would, by the first digit that's dropped.
fn rounded_by_hand(word: Str) -> Text {
  hundredths = number_in(word).abs() / 1_000_000
  tenths = hundredths / 10 + Int(hundredths % 10 >= 5)
  (front, _) = word.cut('$')
  prefix = if tenths == 0 { front.trim_suffix("-") } else { front }
  figure = "{tenths / 10}.{tenths % 10}".with_commas()
  "{prefix}${figure}m{if word.ends_with(".") { "." } else { "" }}"
}

test "millions change the totals, and no mark, count or other word" (seed: u64, count: u8) {
  report = generated_report(seed, count)
  (in_dollars, in_millions) = (report.text(), Report { ..report, in_millions: true }.text())
  exact = in_dollars.lines()
  rounded = in_millions.lines().filter(line => not line.starts_with("Rounding "))
  expect rounded.size == exact.size
  for at, line in rounded {
    words = exact[at].words().list()

    // Only a row of revenues has over two amounts. Its lowest income and average aren't totals.
    is_revenue_row = exact[at].count("$") > 2
    expected = List.filled_by(words.size, column => {
      is_per_household = is_revenue_row and (column == 1 or column == words.size - 1)
      word = words[column]
      if word.has('$') and not is_per_household { rounded_by_hand(word) } else { word }
    })

    expect line.words().list().join(" ") == expected.join(" ")
  }
}

test "the provisions' Cost column adds up as it's shown" (seed: u64, count: u8) {
  report = Report { ..generated_report(seed, count), in_millions: each(false, true) }
  if report.plan.changes.is_empty() { return }

  table = report.provisions()
  var costs = table.words().filter(word => word.has('$')).map(word => number_in(word))
  overall = costs.pop()
  expect overall == costs.sum()
  expect table.contains("Rounding") == (overall != costs[..report.plan.changes.size].sum())
}
