import ./rules_file { parse }

const current = """
  credit  energy 150 per household
  bracket basic  10% above 0
  bracket top    30% above 50000
  """

test "changes are made one at a time, in the proposal's order, with repeals last" {
  unchanged = "bracket basic 10% above 0\n"
  energy = "credit energy 150 per household\n"
  child = "credit child 500 per child\n"
  plan = Plan.of(parse(current), parse(child + unchanged + "bracket top 35% above 50000"))
  expect plan.changes == [
    Change { name: "child credit", action: :added },
    Change { name: "top bracket", action: :changed },
    Change { name: "energy credit", action: :repealed },
  ]

  expect plan.laws == [
    Law.of(parse(current)),
    Law.of(parse(unchanged + energy + child + "bracket top 30% above 50000")),
    Law.of(parse(unchanged + energy + child + "bracket top 35% above 50000")),
    Law.of(parse(unchanged + child + "bracket top 35% above 50000")),
  ]
}

test "making a credit refundable is one change" {
  plan = Plan.of(parse("credit a 5 per child"), parse("credit a 5 per child refundable"))
  expect plan.changes == [Change { name: "a credit", action: :changed }]
}

test "reordering the rules changes nothing" {
  expect Plan.of(parse(current), parse(current).reversed()).changes.is_empty()
}

fn crossings(proposal: Str) -> List<Int> {
  Plan.of(parse("bracket a 10% above 10\nbracket b 20% above 20"), parse(proposal)).crossings
}

test "brackets cross only when a step puts them in an order that neither law has" {
  expect crossings("bracket a 10% above 25\nbracket b 20% above 30") == [1]
  expect crossings("bracket b 20% above 30\nbracket a 10% above 25").is_empty()
  expect crossings("bracket a 10% above 20\nbracket b 20% above 30").is_empty()
  expect crossings("bracket a 30% above 30\nbracket b 20% above 25").is_empty()
  expect crossings("bracket b 20% above 5") == [1]
}

test "a bracket that lands on one with a lower rate has passed it" {
  before = parse("bracket pay 12% above 10000\nbracket cap 2% above 50000")
  after = parse("bracket pay 12% above 50000\nbracket cap 2% above 90000")
  expect Plan.of(before, after).crossings == [1]
}
