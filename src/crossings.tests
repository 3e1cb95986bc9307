import random { Rng }
import ./household { Status }
import ./model
import ./plan { Plan }
import ./rules_file { parse }

fn crossings(proposal: Str) -> List<Int> {
  Plan.of(parse("bracket a 10% above 10\nbracket b 20% above 20"), parse(proposal)).crossings
}

test "brackets cross only when a step puts them in an order that neither law has" {
  expect crossings("bracket a 10% above 25\nbracket b 20% above 30") == [1]
  expect crossings("bracket b 20% above 30\nbracket a 10% above 25").is_empty()
  expect crossings("bracket a 10% above 20\nbracket b 20% above 30").is_empty()
  expect crossings("bracket a 30% above 30\nbracket b 20% above 25").is_empty()
  expect crossings("bracket b 20% above 5") == [1]
}

test "a bracket that lands on one with a lower rate has passed it" {
  before = parse("bracket pay 12% above 10000\nbracket cap 2% above 50000")
  after = parse("bracket pay 12% above 50000\nbracket cap 2% above 90000")
  expect Plan.of(before, after).crossings == [1]
}

test "two brackets that are the same for a step aren't out of order" {
  expect crossings("bracket a 20% above 20\nbracket b 30% above 30").is_empty()
}

// Some of five names, on so few thresholds and rates that they often meet.
fn made_up_brackets(edit rng: Rng, coverage: Str) -> Text {
  var names = [0, 1, 2, 3, 4], starts = [0, 1, 2, 3, 4, 5]
  rng.shuffle(edit names)
  rng.shuffle(edit starts)

  var text = ""
  for at in 0..rng.below(6) {
    text.add("bracket {names[at]} {rng.below(3)}% above {starts[at]} {coverage}\n")
  }

  text
}

data Given { name: Text, above: Int, rate: Int }

// A household's brackets, in the order that they apply.
fn given_by(rules: [Provision], filing: Status) -> List<Given> {
  given = rules.filter_map(rule => {
    :bracket(bracket) = try rule.terms_for(Profile { filing, children: 0 }) else return none
    some(Given { name: rule.name, above: bracket.above, rate: bracket.rate })
  })

  given.sorted_by(bracket => (bracket.above, bracket.rate))
}

// The rule in README.md, for one household at one step. It lets any pair contradict a file, which
// comes to the same, since a pair that only one file has would then be reversed.
fn is_out_of_order(step: [Given], files: [List<Given>]) -> Bool {
  var contradicted = Set<Int>()
  for at, upper in step {
    for lower in step[..at] {
      if (lower.above, lower.rate) == (upper.above, upper.rate) { continue }

      var agreeing = 0, disagreeing = 0
      for number, file in files {
        low = file.find_where(bracket => bracket.name == lower.name) else continue
        high = file.find_where(bracket => bracket.name == upper.name) else continue
        if low < high {
          agreeing += 1
        } else {
          disagreeing += 1
          contradicted.add(number)
        }
      }

      if agreeing == 0 and (disagreeing > 0 or upper.rate < lower.rate) { return true }
    }
  }

  contradicted.size == 2
}

test "a step is pointed out just when it has some household's brackets out of order" (seed: u64) {
  var rng = random.new(seed)
  for _ in 0..20 {
    filers = Status.all[..1 + rng.below(2)]
    var before = "", after = ""
    for filing in filers {
      own = made_up_brackets(edit rng, "for {filing.name}")
      before.add(own)

      // Some lines of current law are kept, unless the proposal has their name or threshold.
      after.add(made_up_brackets(edit rng, "for {filing.name}"))
      for line in own.lines() {
        with_line = "{after}{line}\n"
        _ = parse(with_line) catch _ { continue }
        if rng.below(2) == 0 { after = with_line }
      }
    }

    files = [parse(before), parse(after)]
    var expected = List<Int>()
    for step, rules in model.stages(files[0], files[1]) {
      if filers.any(filing => {
        is_out_of_order(given_by(rules, filing), files.map(file => given_by(file, filing)))
      }) {
        expected.push(step)
      }
    }

    expect Plan.of(files[0], files[1]).crossings == expected
  }
}

// Brackets whose rates rise with their thresholds, on lines in any order.
fn rising_brackets(edit rng: Rng, names: [Text]) -> List<Provision> {
  var above = 0, rate = 0
  var lines = List<Text>()
  for name in names {
    (above, rate) = (above + 1 + rng.below(4), rate + 1 + rng.below(4))
    lines.push("bracket {name} {rate}% above {above}\n")
  }

  rng.shuffle(edit lines)
  parse(lines.join(""))
}

test "if both files' rates rise, no step's fall unremarked under new names" (seed: u64) {
  var rng = random.new(seed)
  plan = Plan.of(
    rising_brackets(edit rng, ["a", "b", "c", "d"]),
    rising_brackets(edit rng, ["w", "x", "y", "z"]),
  )

  for step, law in plan.laws {
    expect plan.crossings.has(step) or law.brackets.map(line => line.terms.rate).is_sorted()
  }
}

test "if the names stay, every step has one file's order or is pointed out" (seed: u64) {
  var rng = random.new(seed), names: List<Text> = ["a", "b", "c", "d"]
  before = rising_brackets(edit rng, names)
  rng.shuffle(edit names)
  after = rising_brackets(edit rng, names)

  plan = Plan.of(before, after)
  for step, rules in model.stages(before, after) {
    given = given_by(rules, :single)
    if Set.of(given.map(bracket => bracket.above)).size < 4 { continue }

    order = given.map(bracket => bracket.name.first_bytes(1)).join("")
    expect plan.crossings.has(step) == (order != "abcd" and order != names.join(""))
  }
}

test "a step is pointed out just when it is for some household's own brackets" (seed: u64) {
  var rng = random.new(seed), before = "", after = "", expected = Set<Int>()

  // Each of the three brackets changes for every group, so the steps are the same for them all.
  for group in ["for single", "for joint with 0 children", "for joint,head with 200+ children"] {
    var own: List<Text> = ["", ""]
    for rate, edit text in own {
      var starts = [0, 1, 2, 3, 4]
      rng.shuffle(edit starts)
      for name in 0..3 {
        text.add("bracket {name} {name}{rate}% above {starts[name]}\n")
      }
    }

    expected.extend(Plan.of(parse(own[0]), parse(own[1])).crossings)
    before.add(own[0].replace("\n", " {group}\n"))
    after.add(own[1].replace("\n", " {group}\n"))
  }

  expect Plan.of(parse(before), parse(after)).crossings == expected.keys().sorted()
}
