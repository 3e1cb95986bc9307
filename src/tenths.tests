import ./units { Income, Weight }

// Takes (income, weight) pairs, and returns the incomes in each tenth.
fn incomes_by_tenth(rows: [(Income, Weight)]) -> List<List<Int>> {
  tenths = Tenths.of(rows.map(((income, weight)) => {
    Household { income, weight, adults: 1, children: 0 }
  }))

  List.filled_by(10, tenth => tenths.members(tenth).map(household => Int(household.income)))
}

test "ten equal weights fill one tenth each, in order of income" {
  rows: List<(Income, Weight)> = List.filled_by(10, at => (5 - at, 7))
  expect incomes_by_tenth(rows) == [[-4], [-3], [-2], [-1], [0], [1], [2], [3], [4], [5]]
}

test "tenths count weight and not rows" {
  expect incomes_by_tenth([(1, 90), (2, 4), (3, 3), (4, 3)])
    == [[], [], [], [], [1], [], [], [], [], [2, 3, 4]]
}

test "equal incomes stay together" {
  expect incomes_by_tenth([(0, 1), (9, 7), (0, 1), (0, 1)])
    == [[], [0, 0, 0], [], [], [], [], [9], [], [], []]
}

test "a middle that falls on a boundary goes to the higher tenth" {
  expect incomes_by_tenth([(3, 1)]) == [[], [], [], [], [], [3], [], [], [], []]
}

expect incomes_by_tenth([]).all(incomes => incomes.is_empty())
