import ./rules_file { law }
import ./spread { Squares }

fn laws() -> List<Law> {
  [
    law("bracket a 10% above 0"),
    law("bracket a 20% above 0"),
    law("bracket a 20% above 0\ncredit c 500 per child refundable"),
  ]
}

const parent = Household { income: 100_000, weight: 20_000, adults: 1, children: 1 }
const single = Household { income: 300_000, weight: 5000, adults: 1, children: 0 }
const penniless = Household { income: 0, weight: 10_000, adults: 1, children: 0 }

fn spread_with(sum: i128, squares: i128) -> Spread {
  Spread { sum, squares: Squares.totaling(squares) }
}

fn amounts_with(sum: i128, squares: i128, largest: i128) -> Amounts {
  Amounts { spread: spread_with(sum, squares), largest }
}

test "a worked example" {
  tally = plain_tally([parent, single, penniless], laws())
  expect (tally.sample, tally.weights) == (3, spread_with(35_000, 525_000_000))
  expect tally.revenues == [35_000, 70_000, -30_000]
  expect tally.contributions() == [-35_000, 100_000]
  expect tally.cost() == 65_000
  expect tally.current_taxes == amounts_with(35_000, 625_000_000, 20_000)
  expect tally.proposed_taxes == amounts_with(90_000, 4_500_000_000, 60_000)

  both = Side { sample: 2, weights: spread_with(25_000, 425_000_000) }
  only_parent = Side { sample: 1, weights: spread_with(20_000, 400_000_000) }
  only_single = Side { sample: 1, weights: spread_with(5000, 25_000_000) }
  expect tally.steps == [
    Shift { losers: Side { ..both, changes: amounts_with(35_000, 625_000_000, 20_000) } },
    Shift {
      winners: Side { ..only_parent, changes: amounts_with(100_000, 10_000_000_000, 100_000) },
    },
  ]

  expect tally.overall == Shift {
    winners: Side { ..only_parent, changes: amounts_with(80_000, 6_400_000_000, 80_000) },
    losers: Side { ..only_single, changes: amounts_with(15_000, 225_000_000, 15_000) },
  }
}

test "half a weighted cent goes away from zero" {
  tiny = Household { ..single, income: 10 }
  rules = [law("bracket a 10% above 0"), law("credit c 0.01 per adult refundable")]
  expect plain_tally([tiny, tiny], rules).revenues == [2, -2]
}

test "the tallies of two groups add up to the tally of both" (
  first: List<Household>,
  second: List<Household>,
) {
  together = plain_tally(first + second, laws())
  expect plain_tally(first, laws()).plus(plain_tally(second, laws())) == together
  expect Tally.empty(2).plus(together) == together
}

test "adding households one at a time gives the plain tally" (households: List<Household>) {
  var tally = Tally.empty(2)
  for household in households { tally.add_household(household, laws()) }
  expect tally == plain_tally(households, laws())
}
