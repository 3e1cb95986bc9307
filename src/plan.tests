import random { Rng }
import ./generate
import ./rules_file { parse }

const current = """
  credit  energy 150 per household
  bracket basic  10% above 0
  bracket top    30% above 50000
  """

test "changes are made one at a time, in the proposal's order, with repeals last" {
  unchanged = "bracket basic 10% above 0\n"
  energy = "credit energy 150 per household\n"
  child = "credit child 500 per child\n"
  plan = Plan.of(parse(current), parse(child + unchanged + "bracket top 35% above 50000"))
  expect plan.changes == [
    Change { name: "child credit", action: :added },
    Change { name: "top bracket", action: :changed },
    Change { name: "energy credit", action: :repealed },
  ]

  expect plan.laws == [
    Law.of(parse(current)),
    Law.of(parse(unchanged + energy + child + "bracket top 30% above 50000")),
    Law.of(parse(unchanged + energy + child + "bracket top 35% above 50000")),
    Law.of(parse(unchanged + child + "bracket top 35% above 50000")),
  ]
}

test "making a credit refundable is one change" {
  plan = Plan.of(parse("credit a 5 per child"), parse("credit a 5 per child refundable"))
  expect plan.changes == [Change { name: "a credit", action: :changed }]
}

test "reordering the rules changes nothing" {
  expect Plan.of(parse(current), parse(current).reversed()).changes.is_empty()
}

test "a provision leaves alone a household that it covers in neither file" (seed: u64) {
  var rng = random.new(seed)
  (before, after) = generate.rules(edit rng, 2)
  plan = Plan.of(before, after)
  households = generate.households(edit rng, 20, 2)
  for step, change in plan.changes {
    lines = (before + after).filter(rule => rule.name == change.name).flat_map(rule => rule.lines)
    for household in households {
      if lines.any(line => line.coverage.has(household.profile())) { continue }
      expect plan.laws[step].tax(household) == plan.laws[step + 1].tax(household)
    }
  }
}

fn crossings(proposal: Str) -> List<Int> {
  Plan.of(parse("bracket a 10% above 10\nbracket b 20% above 20"), parse(proposal)).crossings
}

test "brackets cross only when a step puts them in an order that neither law has" {
  expect crossings("bracket a 10% above 25\nbracket b 20% above 30") == [1]
  expect crossings("bracket b 20% above 30\nbracket a 10% above 25").is_empty()
  expect crossings("bracket a 10% above 20\nbracket b 20% above 30").is_empty()
  expect crossings("bracket a 30% above 30\nbracket b 20% above 25").is_empty()
  expect crossings("bracket b 20% above 5") == [1]
}

test "a bracket that lands on one with a lower rate has passed it" {
  before = parse("bracket pay 12% above 10000\nbracket cap 2% above 50000")
  after = parse("bracket pay 12% above 50000\nbracket cap 2% above 90000")
  expect Plan.of(before, after).crossings == [1]
}

// A few brackets on so few thresholds that they often meet. A rate's last digit is its name.
fn made_up_brackets(edit rng: Rng) -> List<Provision> {
  var names = [0, 1, 2, 3, 4], starts = [0, 1, 2, 3, 4, 5]
  rng.shuffle(edit names)
  rng.shuffle(edit starts)

  var text = ""
  for at in 0..rng.below(6) {
    text.add("bracket {names[at]} {rng.below(3)}{names[at]}% above {starts[at]}\n")
  }

  parse(text)
}

// Each pair of names, in the order that the law itself applies them.
fn ordered_pairs(law: Law) -> List<(Int, Int)> {
  names = law.brackets.map(line => line.terms.rate / 100 % 10)
  var pairs = List<(Int, Int)>()
  for at, upper in names {
    for lower in names[..at] { pairs.push((lower, upper)) }
  }

  pairs
}

test "a step is pointed out just when its law has an order that neither file has" (seed: u64) {
  var rng = random.new(seed)
  plan = Plan.of(made_up_brackets(edit rng), made_up_brackets(edit rng))
  given = ordered_pairs(plan.laws[0]) + ordered_pairs(plan.laws[plan.changes.size])

  var expected = List<Int>()
  for step, law in plan.laws {
    if ordered_pairs(law).any(((a, b)) => given.has((b, a)) and not given.has((a, b))) {
      expected.push(step)
    }
  }

  expect plan.crossings == expected
}

test "two brackets that are the same for a step aren't out of order" {
  expect crossings("bracket a 20% above 20\nbracket b 30% above 30").is_empty()
}

test "a provision is introduced at its first line, even if only a later one has changed" {
  first = "credit a 5 per adult for single\n"
  before = parse(first + "credit a 6 per adult for joint")
  after = parse(first + "credit b 1 per adult\ncredit a 6 per adult refundable for joint")
  expect Plan.of(before, after).changes
    == [Change { name: "a credit", action: :changed }, Change { name: "b credit", action: :added }]
}

test "a provision has changed if even one possible household is left out" {
  whole = parse("credit a 5 per child")
  lines = List.filled_by(256, count => "credit a 5 per child with {count} children\n")
  expect Plan.of(whole, parse(lines.join(""))).changes.is_empty()
  expect Plan.of(whole, parse(lines[1..].join(""))).changes.size == 1
  expect Plan.of(parse(lines[..255].join("")), whole).changes.size == 1
}

test "a step is pointed out just when it is for some household's own brackets" (seed: u64) {
  var rng = random.new(seed), before = "", after = "", expected = Set<Int>()

  // Each of the three brackets changes for every group, so the steps are the same for them all.
  for group in ["for single", "for joint with 0 children", "for joint,head with 200+ children"] {
    var own: List<Text> = ["", ""]
    for rate, edit text in own {
      var starts = [0, 1, 2, 3, 4]
      rng.shuffle(edit starts)
      for name in 0..3 {
        text.add("bracket {name} {name}{rate}% above {starts[name]}\n")
      }
    }

    expected.extend(Plan.of(parse(own[0]), parse(own[1])).crossings)
    before.add(own[0].replace("\n", " {group}\n"))
    after.add(own[1].replace("\n", " {group}\n"))
  }

  expect Plan.of(parse(before), parse(after)).crossings == expected.keys().sorted()
}
