fn side(sample: Int, cents: i128, largest: i128) -> Side {
  Side {
    sample,
    weights: Spread { sum: 1 },
    changes: Amounts { spread: Spread { sum: cents }, largest },
  }
}

test of_group {
  0, 30  => :few_households
  29, 30 => :few_households
  30, 30 => none
}

test "gains are marked for few winners, or for one large one" {
  expect of_amount(side(29, 1000, 40), [], 500, 30) == :few_households
  expect of_amount(side(30, 1000, 500), [], 500, 30) is none
  expect of_amount(side(30, 1000, 501), [], 500, 30) == :one_household
  expect of_count(side(30, 1000, 501), 500, 30) is none
}

test "having no winners is marked only in a small group" {
  expect of_amount(Side {}, [], 30, 30) is none and of_cost(Shift {}, [], 30, 30) is none
  expect of_amount(Side {}, [], 29, 30) == :few_households
  expect of_cost(Shift {}, [], 29, 30) == :few_households
}

test "a change that reaches nobody is marked" {
  expect of_change(Shift {}, [], 1) == :few_households
}

test "a cost is marked when its few losers matter to it" {
  winners = side(400, 3000, 10)
  expect of_change(Shift { winners, losers: side(5, 1000, 200) }, [], 30) is none
  expect of_change(Shift { winners, losers: side(5, 1001, 201) }, [], 30) == :few_households
}

test "a cost near zero is marked when one household could swing it" {
  shift = Shift { winners: side(400, 3000, 10), losers: side(400, 2990, 10) }
  expect of_change(shift, [], 30) == :one_household
}

test "a total is marked when a part with too few households is over half of it" {
  whole = side(400, 3000, 100)
  expect of_amount(whole, [side(29, 1501, 100)], 500, 30) == :few_households
  expect of_amount(whole, [side(29, 1500, 100), side(30, 1501, 100)], 500, 30) is none
}

test "what one provision gives a few and another takes back doesn't mark the total" {
  few = side(3, 90_000, 30_000)
  parts = [Shift { winners: few }, Shift { losers: few }]
  expect of_change(Shift { winners: side(400, 3000, 10) }, parts, 30) is none
}

test "half of an odd cost isn't rounded in either direction" {
  losers = side(400, 1000, 10)
  expect of_change(Shift { winners: side(400, 2001, 500), losers }, [], 30) is none
  expect of_change(Shift { winners: side(400, 2001, 501), losers }, [], 30) == :one_household
}
