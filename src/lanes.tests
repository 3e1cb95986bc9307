import random
import ./generate
import ./rules_file

fn law(text: Str) -> Law { Law.of(rules_file.parse(text)) }

fn expect_plain_taxes(rules: Law, households: [Household]) {
  var block = Block.new(), taxes: [Tax; block_size] = [0; block_size]
  for household in households { expect block.add(household) }
  narrow = LaneLaw.of(rules) else panic("the test's rules fit in lanes")
  narrow.assess(block, edit taxes)
  for k, household in households { expect taxes[k] == rules.tax(household) }
}

test "lanes give the plain tax" (seed: u64, count: u8) {
  var rng = random.new(seed)
  expect_plain_taxes(Law.of(generate.rules(edit rng, 0).0), generate.households(edit rng, count, 0))
}

const largest = Household {
  income: max_cents,
  weight: max_whole_weight * one + 9999,
  adults: max_people,
  children: max_people,
}

test "lanes give the plain tax at their limits" {
  rules = each(
    "bracket a 100% above 0",
    "bracket a 99.99% above 0.01\nbracket b 100% above 9999999.99\nbracket c 1% above 10000000",
    "bracket a 50% above 0\nbracket b 1% above 10000000.01",
    "bracket a 100% above 0\nallowance a 500000 per adult\nallowance b 500000 per child",
    "bracket a 100% above 0\ncredit a 500000 per adult less 100% above 10000000.01",
    "credit a 250000 per adult refundable\ncredit b 250000 per child refundable",
    "credit a 500000 per adult less 100% above 0 refundable",
  )

  incomes = [-units.max_cents, 0, 1, 2, max_cents - 1, max_cents]
  expect_plain_taxes(law(rules), incomes.map(income => Household { ..largest, income }))
}

test "what's past a limit is turned away" {
  var block = Block.new()
  expect not block.add(Household { ..largest, income: largest.income + 1 })
  expect not block.add(Household { ..largest, weight: largest.weight + 1 })
  expect not block.add(Household { ..largest, adults: max_people + 1 })
  expect not block.add(Household { ..largest, children: max_people + 1 })
  expect block.size == 0

  expect LaneLaw.of(law("allowance a 500000.01 per adult")) is none
  expect LaneLaw.of(law("credit a 500000 per adult refundable\ncredit b 0.01 per child refundable"))
    is none
}
