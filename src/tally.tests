import ./rules_file { law }

fn laws() -> List<Law> {
  [
    law("bracket a 10% above 0"),
    law("bracket a 20% above 0"),
    law("bracket a 20% above 0\ncredit c 500 per child refundable"),
  ]
}

const parent = Household { income: 100_000, weight: 20_000, adults: 1, children: 1 }
const single = Household { income: 300_000, weight: 5000, adults: 1, children: 0 }
const penniless = Household { income: 0, weight: 10_000, adults: 1, children: 0 }

fn with_squares(side: Side, weights: i128, cents: i128) -> Side {
  Side { ..side, weight_squares: Squares.totaling(weights), cent_squares: Squares.totaling(cents) }
}

test "a worked example" {
  tally = plain_tally([parent, single, penniless], laws())
  expect (tally.sample, tally.weight) == (3, 35_000)
  expect tally.revenues == [35_000, 70_000, -30_000]
  expect tally.contributions() == [-35_000, 100_000]
  expect tally.cost() == 65_000
  expect tally.weight_squares == Squares.totaling(525_000_000)
  expect tally.current_taxes == Taxes {
    spread: Spread { sum: 35_000, squares: Squares.totaling(625_000_000) },
    largest: 20_000,
  }

  expect tally.proposed_taxes == Taxes {
    spread: Spread { sum: 90_000, squares: Squares.totaling(4_500_000_000) },
    largest: 60_000,
  }

  expect tally.steps == [
    Shift {
      losers: with_squares(
        Side { sample: 2, weight: 25_000, cents: 35_000, largest: 20_000 },
        425_000_000,
        625_000_000,
      ),
    },
    Shift {
      winners: with_squares(
        Side { sample: 1, weight: 20_000, cents: 100_000, largest: 100_000 },
        400_000_000,
        10_000_000_000,
      ),
    },
  ]

  expect tally.overall == Shift {
    winners: with_squares(
      Side { sample: 1, weight: 20_000, cents: 80_000, largest: 80_000 },
      400_000_000,
      6_400_000_000,
    ),
    losers: with_squares(
      Side { sample: 1, weight: 5000, cents: 15_000, largest: 15_000 },
      25_000_000,
      225_000_000,
    ),
  }
}

test "half a weighted cent goes away from zero" {
  tiny = Household { ..single, income: 10 }
  rules = [law("bracket a 10% above 0"), law("credit c 0.01 per adult refundable")]
  expect plain_tally([tiny, tiny], rules).revenues == [2, -2]
}

test "the tallies of two groups add up to the tally of both" (
  first: List<Household>,
  second: List<Household>,
) {
  together = plain_tally(first + second, laws())
  expect plain_tally(first, laws()).plus(plain_tally(second, laws())) == together
  expect Tally.empty(2).plus(together) == together
}

test "adding households one at a time gives the plain tally" (households: List<Household>) {
  var tally = Tally.empty(2)
  for household in households { tally.add_household(household, laws()) }
  expect tally == plain_tally(households, laws())
}
