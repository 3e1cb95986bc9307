fn law(terms: [Terms]) -> Law {
  Law.of(terms.map(each => Provision.new("", Covered { terms: each })))
}

fn family(income: units.Income, children: u8 = 0) -> Household {
  Household { income, weight: units.one, adults: 2, children }
}

const basic: Terms = :bracket(Bracket { above: 0, rate: 1000 })
const top: Terms = :bracket(Bracket { above: 5_000_000, rate: 4000 })
const per_child = Relief { amount: 100_000, per: :child }

test "each bracket taxes only its own slice of income" {
  schedule = law([top, basic])
  expect schedule.tax(family(-100)) == 0
  expect schedule.tax(family(5_000_000)) == 500_000
  expect schedule.tax(family(6_000_000)) == 900_000
  expect law([top]).tax(family(6_000_000)) == 400_000
  expect law([]).tax(family(6_000_000)) == 0
}

test "tax is rounded once, and half a cent goes up" {
  expect law([basic]).tax(family(4)) == 0
  expect law([basic]).tax(family(5)) == 1
  expect law([basic, :bracket(Bracket { above: 4, rate: 2000 })]).tax(family(6)) == 1
}

test "of two brackets at one threshold, the higher rate applies" {
  higher: Terms = :bracket(Bracket { above: 0, rate: 2000 })
  expect law([basic, higher]).tax(family(1000)) == 200
  expect law([higher, basic]).tax(family(1000)) == 200
}

test "the bracket below runs on for a household that a bracket doesn't cover" {
  parents = coverage.Coverage { fewest_children: 1 }
  schedule = Law.of([
    Provision.new("basic", Covered { terms: basic }),
    Provision.new("top", Covered { terms: top, coverage: parents }),
  ])

  expect schedule.tax(family(6_000_000, 0)) == 600_000
  expect schedule.tax(family(6_000_000, 1)) == 900_000
}

test "an allowance comes off the top slice of income" {
  with_allowance = law([basic, top, :allowance(Relief { amount: 400_000, per: :adult })])
  expect with_allowance.tax(family(6_000_000)) == 580_000
  expect with_allowance.tax(family(700_000)) == 0
}

test "only a refundable credit is paid out" {
  expect law([basic, :credit(per_child)]).tax(family(1_500_000, 2)) == 0
  expect law([basic, :refundable_credit(per_child)]).tax(family(1_500_000, 2)) == -50_000
  both = law([basic, :refundable_credit(per_child), :credit(per_child)])
  expect both.tax(family(1_500_000, 2)) == -200_000
}

test "a phase-out takes from the household's whole relief, down to zero" {
  relief = Relief { ..per_child, phase_out: PhaseOut { above: 1_000_000, rate: 500 } }
  expect relief.value(family(1_000_000, 2)) == 200_000
  expect relief.value(family(2_000_000, 2)) == 150_000
  expect relief.value(family(9_000_000, 2)) == 0
}

test "a phase-in gives its share of the income above its threshold, up to the whole credit" {
  relief = Relief { ..per_child, phase_in: PhaseIn { above: 250_000, rate: 1500 } }
  for (income, value) in [(-400_000, 0), (250_003, 0), (250_010, 2), (9_000_000, 200_000)] {
    expect relief.value(family(income, 2)) == value
  }

  expect Relief { ..relief, phase_in: PhaseIn { above: 0, rate: 0 } }.value(family(900, 2)) == 0
}

test "where a phase-in overlaps a phase-out, the lesser of the two is given" {
  relief = Relief {
    ..per_child,
    phase_in: PhaseIn { above: 0, rate: 1000 },
    phase_out: PhaseOut { above: 0, rate: 1000 },
  }

  for (income, value) in [(300_000, 30_000), (500_000, 50_000), (800_000, 20_000)] {
    expect relief.value(family(income, 1)) == value
  }
}

fn without_phase_in(terms: Terms) -> Terms {
  match terms {
    :bracket(_) => terms
    :allowance(relief) => :allowance(Relief { ..relief, phase_in: none })
    :credit(relief) => :credit(Relief { ..relief, phase_in: none })
    :refundable_credit(relief) => :refundable_credit(Relief { ..relief, phase_in: none })
  }
}

test "more income never lowers the tax, except by a phase-in" (
  terms: List<Terms>,
  a: units.Income,
  b: units.Income,
) {
  rules = law(terms.map(each => without_phase_in(each)))
  expect rules.tax(family(min(a, b), 1)) <= rules.tax(family(max(a, b), 1))
}

test "the order of the provisions doesn't affect the tax" (
  terms: List<Terms>,
  household: Household,
) {
  expect law(terms).tax(household) == law(terms.reversed()).tax(household)
}
