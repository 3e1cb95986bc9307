import random
import ./generate
import ./rules_file { parse }

const current = """
  credit  energy 150 per household
  bracket basic  10% above 0
  bracket top    30% above 50000
  """

test "changes are made one at a time, in the proposal's order, with repeals last" {
  unchanged = "bracket basic 10% above 0\n"
  energy = "credit energy 150 per household\n"
  child = "credit child 500 per child\n"
  plan = Plan.of(parse(current), parse(child + unchanged + "bracket top 35% above 50000"))
  expect plan.changes == [
    Change { name: "child credit", action: :added },
    Change { name: "top bracket", action: :changed },
    Change { name: "energy credit", action: :repealed },
  ]

  expect plan.laws == [
    Law.of(parse(current)),
    Law.of(parse(unchanged + energy + child + "bracket top 30% above 50000")),
    Law.of(parse(unchanged + energy + child + "bracket top 35% above 50000")),
    Law.of(parse(unchanged + child + "bracket top 35% above 50000")),
  ]
}

test "making a credit refundable is one change" {
  plan = Plan.of(parse("credit a 5 per child"), parse("credit a 5 per child refundable"))
  expect plan.changes == [Change { name: "a credit", action: :changed }]
}

test "reordering the rules changes nothing" {
  expect Plan.of(parse(current), parse(current).reversed()).changes.is_empty()
}

test "a provision leaves alone a household that it covers in neither file" (seed: u64) {
  var rng = random.new(seed)
  (before, after) = generate.rules(edit rng, 2)
  plan = Plan.of(before, after)
  households = generate.households(edit rng, 20, 2)
  for step, change in plan.changes {
    lines = (before + after).filter(rule => rule.name == change.name).flat_map(rule => rule.lines)
    for household in households {
      if lines.any(line => line.coverage.has(household.profile())) { continue }
      expect plan.laws[step].tax(household) == plan.laws[step + 1].tax(household)
    }
  }
}

test "a provision is introduced at its first line, even if only a later one has changed" {
  first = "credit a 5 per adult for single\n"
  before = parse(first + "credit a 6 per adult for joint")
  after = parse(first + "credit b 1 per adult\ncredit a 6 per adult refundable for joint")
  expect Plan.of(before, after).changes
    == [Change { name: "a credit", action: :changed }, Change { name: "b credit", action: :added }]
}

test "a provision has changed if even one possible household is left out" {
  whole = parse("credit a 5 per child")
  lines = List.filled_by(256, count => "credit a 5 per child with {count} children\n")
  expect Plan.of(whole, parse(lines.join(""))).changes.is_empty()
  expect Plan.of(whole, parse(lines[1..].join(""))).changes.size == 1
  expect Plan.of(parse(lines[..255].join("")), whole).changes.size == 1
}
