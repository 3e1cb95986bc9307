import random
import ./generate
import ./lanes { block_size }
import ./rules_file
import ./tenths { Tenths }
import ./units { Income, Weight, max_cents }

fn plan_of(current: Str, proposal: Str) -> Plan {
  Plan.of(rules_file.parse(current), rules_file.parse(proposal))
}

fn usual_plan() -> Plan {
  plan_of(
    "bracket a 10% above 0\nbracket b 30% above 60000\nallowance c 4000 per adult",
    "bracket a 15% above 0\ncredit d 900 per child less 3% above 50000 refundable",
  )
}

fn expect_plain_score(households: [Household], plan: Plan, piece_size: Size) {
  expect score_households(households, plan, piece_size) == Score.plain(Tenths.of(households), plan)
}

test "lanes and the plain path share the work" (seed: u64, count: u8, has_huge_rules: Bool) {
  var rng = random.new(seed)
  households = generate.households(edit rng, count, 3)
  (current, proposal) = generate.rules(edit rng, if has_huge_rules { 10 } else { 0 })
  expect_plain_score(households, Plan.of(current, proposal), 1 + rng.below(100))
}

test "no household is lost at the edge of a block, whether it's held or not" {
  count = each(0, 1, block_size - 1, block_size, block_size + 1, 2 * block_size + 1)
  crowd = List.filled_by(count, at => Household {
    income: 5_000_000 + at,
    weight: 10_000 + at,
    adults: 2,
    children: 1,
  })

  // Every cutoff falls in the crowd, unless this household outweighs it.
  other = Household { income: 1, weight: each(1, 1_000_000_000), adults: 1, children: 0 }
  expect_plain_score(crowd + [other], usual_plan(), 1000)
}

test "a block of the largest lanes doesn't overflow" {
  largest = Household { income: (1 << 31) - 1, weight: (1 << 32) - 1, adults: 15, children: 15 }
  households = List.filled(block_size, largest) + [
    Household { ..largest, income: largest.income + 1 },
    Household { ..largest, income: -largest.income - 1 },
    Household { ..largest, income: -largest.income - 2 },
    Household { ..largest, weight: largest.weight + 1 },
    Household { ..largest, adults: 16 },
    Household { ..largest, children: 16 },
  ]

  (all, gift) = ("bracket a 100% above 0", "credit b 500000 per child refundable")
  expect_plain_score(households, each(plan_of(all, gift), plan_of(gift, all)), 1000)
}

test "cutoffs fall where sorting puts them, among ties and at the ends of the range" (
  picks: List<(u8, u8)>,
) {
  incomes = [-max_cents, -max_cents + 1, -2, -1, 0, 1, 255, 256, 1 << 31, max_cents - 1, max_cents]
  households = picks.map(((income, weight)) => Household {
    income: incomes[income % incomes.size],
    weight: 1 + weight % 3,
    adults: 1,
    children: 0,
  })

  expect_plain_score(households, usual_plan(), 5)
}

fn guess(households: [Household], plan: Plan) -> Score? {
  pieces = households.chunks(700).list()
  score_within(none, Frozen.of(Laws.of(plan.laws)), pieces.size, (), (piece, edit _, edit rows) => {
    for household in pieces[piece] { rows.push(household) }
  })
}

// Enough for each core to narrow its windows a few times.
fn crowd(seed: u64) -> List<Household> {
  var rng = random.new(seed)
  generate.households(edit rng, 30_000, 0)
}

test "households in no order take one pass" {
  households = crowd(each(u64(1), 2))
  expect guess(households, usual_plan()) == Score.plain(Tenths.of(households), usual_plan())
}

test "a wrong guess is noticed, and changes nothing" {
  mixed = crowd(3)
  ranked = mixed.sorted_by(household => household.income)
  giant = Household { income: each(-5, 30_000_000), weight: 1 << 38, adults: 1, children: 0 }

  // The last of these can only be noticed at the end.
  for households in [ranked, ranked.reversed(), mixed + [giant]] {
    expect guess(households, usual_plan()) is none
    expect_plain_score(households, usual_plan(), 700)
  }
}

test "a late household may move the cutoffs to any side of their windows' edges" (
  seed: u64,
  is_rich: Bool,
) {
  var rng = random.new(seed)
  var households = generate.households(edit rng, 4000 + rng.below(8000), 0)
  share = households.sum(household => household.weight) / 1000
  income = if is_rich { 30_000_000 } else { -30_000_000 }
  households.push(Household { income, weight: 1 + share * rng.below(100), adults: 1, children: 0 })
  expect_plain_score(households, plan_of("", "bracket a 10% above 0"), 2048)
}

test "cores whose guesses differ add up to the plain score" {
  (households, plan) = (crowd(4), usual_plan())
  laws = Frozen.of(Laws.of(plan.laws))
  var shares = List.filled_by(3, _ => {
    Share { cells: Cells.new(laws, Windows.wide_open()), forecast: Forecast.new() }
  })

  // The last core gets too little to narrow its windows at all.
  for at, piece in households.chunks(500).list() {
    var rows = Rows.new()
    for household in piece { rows.push(household) }
    expect shares[if at == 7 { 2 } else { Int(at % 4 == 0) }].add(rows)
  }

  expect finish(shares.map(share => share.cells), laws) == Score.plain(Tenths.of(households), plan)
}

test "cores that draw at the same time read each piece once" {
  simulate(only: [], () => {
    shares = share_out(
      9,
      (),
      (piece, edit _, edit rows) => {
        rows.push(Household { income: piece, weight: 1, adults: 1, children: 0 })
      },
      () => List<Int>(),
      (edit seen, rows) => {
        for entry in rows.entries[..rows.size] { seen.push(entry.income) }
        true
      },
    )

    expect shares is some(all) and all.size > 1
    expect (shares else []).flat_map(seen => seen).sorted() == [0, 1, 2, 3, 4, 5, 6, 7, 8]
  })
}

test "rows of weight zero are counted once, however many pieces and passes there are" {
  mixed = crowd(5)
  var households = each(mixed, mixed.sorted_by(household => household.income))
  for at in 0..households.size by 100 { households[at].weight = 0 }

  found = score_households(households, plan_of("", ""), 700)
  expect (found.weightless_rows, found.total.sample) == (300, 29_700)
}
