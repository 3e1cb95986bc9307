import random
import ./generate
import ./household { Household, Status }
import ./plan { Plan }
import ./rules_file { law }

fn joint(children: u8) -> Profile { Profile { filing: :joint, children } }

fn formula_for(class: Class, laws: [Law]) -> Formula {
  Formula.of(class, laws.map(rules => Schedule.of(rules))) else panic("the test's reliefs fit")
}

fn expect_plain_taxes(class: Class, laws: [Law], incomes: [Int]) {
  formula = formula_for(class, laws)
  for income in incomes {
    var columns: List<Int> = [0, income - class.lowest]
    for ramp in formula.ramps {
      line = (columns[ramp.source] * ramp.rate + ramp.shift).floor_div(one)
      if ramp.is_straight { expect line == line.clamp(0, ramp.width) * ramp.factor }
      columns.push(columns[ramp.base] + line.clamp(0, ramp.width) * ramp.factor)
    }

    household = Household {
      income,
      weight: 1,
      adults: class.adults,
      children: class.profile.children,
      filing: class.profile.filing,
    }

    for at, owed in formula.taxes {
      expect owed.start + columns[owed.column] == laws[at].tax(household)
      expect laws[at].tax(household).abs() <= formula.largest_tax
    }
  }
}

test "a formula gives the plain tax" (seed: u64) {
  var rng = random.new(seed)
  (current, proposal) = generate.rules(edit rng, 0)
  lowest = rng.below(1 << rng.below(26))
  span = rng.below(1 << rng.below(30))
  class = Class {
    adults: u8(rng.below(5)),
    profile: Profile { filing: Status.all[rng.below(5)], children: u8(rng.below(5)) },
    lowest,
    highest: lowest + span,
  }

  incomes = List.filled_by(20, _ => lowest + rng.below(span + 1)) + [lowest, class.highest]
  expect_plain_taxes(class, Plan.of(current, proposal).laws, incomes)
}

test "a formula gives the plain tax at its limits" {
  rules = each(
    "bracket a 100% above 0",
    "bracket a 99.99% above 0.01\nbracket b 100% above 21474836.46\nbracket c 1% above 21474836.47",
    "bracket a 50% above 0\nbracket b 1% above 1000000000000",
    "bracket a 100% above 0\nallowance a 500000 per adult\nallowance b 500000 per child",
    "bracket a 100% above 0\ncredit a 500000 per adult less 100% above 1000000000000",
    "credit a 250000 per adult refundable\ncredit b 250000 per child refundable",
    "credit a 21474836.47 per household less 100% above 0 refundable",
    "credit a 21474836.47 per household rising 100% above 0 less 100% above 0 refundable",
    "credit a 5 per household rising 100% above 1000000000000 refundable",
  )

  class = Class { adults: 20, profile: joint(20), lowest: 0, highest: max_lane_cents }
  expect_plain_taxes(class, [law(rules)], [0, 1, 2, max_lane_cents - 1, max_lane_cents])
}

test "a formula gives the plain tax at each cent of a phase-in, whatever it overlaps" {
  rising = "rising {each("0", "15", "100")}% above 0.20"
  less = "less {each("0", "33.33")}% above {each("0", "0.50", "2")}"
  rules =
    law("bracket a 9% above 0\ncredit b 0.30 per adult {rising} {less} {each("", "refundable")}")
  (lowest, highest) = each((0, 500), (30, 70), (75, 210), (60, 60))
  incomes = List.filled_by(highest - lowest + 1, at => lowest + at)
  expect_plain_taxes(Class { adults: 2, profile: joint(0), lowest, highest }, [rules], incomes)
}

const couple = Class { adults: 2, profile: joint(0), lowest: 5_000_000, highest: 6_000_000 }

test "reliefs that are too large have no formula" {
  rules = "allowance a 10000000 per adult\ncredit b 1474836.48 per household"
  expect Formula.of(couple, [Schedule.of(law(rules))]) is none
}

test "laws share the arithmetic that they have in common" {
  laws = [
    law("bracket a 10% above 0\ncredit b 500 per child less 5% above 0"),
    law("bracket a 10% above 0\nbracket c 40% above 90000\nallowance d 1000 per adult"),
  ]

  expect formula_for(couple, laws).ramps.size == 1
}
