import random
import ./generate
import ./lanes { block_size }
import ./plan { Plan }
import ./rules_file

fn law(text: Str) -> Law { Law.of(rules_file.parse(text)) }

test "lanes and the plain path share the work" (seed: u64, count: u8, has_huge_rules: Bool) {
  var rng = random.new(seed)
  households = generate.households(edit rng, count, 3)
  (current, proposal) = generate.rules(edit rng, if has_huge_rules { 10 } else { 0 })
  laws = Plan.of(current, proposal).laws
  expect vector_tally(households, laws) == plain_tally(households, laws)
}

test "no household is lost at the edge of a block or a job" {
  var rng = random.new(1)
  count = each(0, 1, block_size - 1, block_size, block_size + 1, job_size + 1)
  households = generate.households(edit rng, count, 1).sorted_by(household => household.income)
  laws = [
    law("bracket a 10% above 0\nbracket b 30% above 60000\nallowance c 4000 per adult"),
    law("bracket a 15% above 0\ncredit d 900 per child less 3% above 50000 refundable"),
  ]

  expect vector_tally(households, laws) == plain_tally(households, laws)
}

test "a block of the largest lanes doesn't overflow" {
  largest = Household { income: 1_000_000_000, weight: 2_000_009_999, adults: 20, children: 20 }
  households = List.filled(block_size, largest)
  laws = [law("bracket a 100% above 0"), law("credit b 500000 per child refundable")]
  expect vector_tally(households, laws) == plain_tally(households, laws)
  expect vector_tally(households, laws.reversed()) == plain_tally(households, laws.reversed())
}
