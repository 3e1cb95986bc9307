import random
import ./formula { Class, Schedule, max_lane_cents }
import ./generate
import ./household { Household, Profile }
import ./plan { Plan }
import ./rules_file { law }
import ./tally { plain_tally }
import ./tax { Law }

const any_couple = Class {
  adults: 2,
  profile: Profile { filing: :joint, children: 1 },
  lowest: 0,
  highest: max_lane_cents,
}

fn nudge_largest(edit shift: Shift, cents: Int) {
  shift.winners.changes.largest = max(shift.winners.changes.largest + cents, 0)
  shift.losers.changes.largest = max(shift.losers.changes.largest + cents, 0)
}

// Returns whether the lanes took the block.
fn check_block(entries: [Entry], class: Class, laws: [Law]) -> Bool {
  schedules = laws.map(rules => Schedule.of(rules))
  formula = Formula.of(class, schedules) else panic("the test's reliefs fit")
  var block = copy entries, workspace = Workspace.new(), tally = Tally.empty(laws.size - 1)
  block.grow_to(entries.size.round_up(lanes), Entry { income: entries[0].income })
  lowest = workspace.tally(block, entries.size, formula, edit tally) else {
    expect tally == Tally.empty(laws.size - 1)
    return false
  }

  households = entries.map(entry => Household {
    income: entry.income,
    weight: entry.weight,
    adults: class.adults,
    children: class.profile.children,
    filing: class.profile.filing,
  })

  expect tally == plain_tally(households, laws)
  expect lowest == entries.map(entry => entry.income).min()

  // The shortcut depends on the largest changes so far, so try it with those on either side.
  for nudge in -2..=2 {
    var earlier = copy tally
    for edit shift in earlier.steps { nudge_largest(edit shift, nudge) }
    nudge_largest(edit earlier.overall, nudge)
    both = earlier.plus(tally)
    expect workspace.tally(block, entries.size, formula, edit earlier) == lowest
    expect earlier == both
  }

  true
}

test "lanes give the plain tally" (seed: u64, count: u8, is_narrow: Bool) {
  var rng = random.new(seed)
  (current, proposal) = generate.rules(edit rng, 0)
  lowest = if is_narrow { rng.below(20_000_000) } else { 0 }
  class = Class {
    ..any_couple,
    lowest,
    highest: if is_narrow { lowest + 9999 } else { 20_000_000 },
  }

  entries = generate.households(edit rng, count + 1, 0).map(household => Entry {
    income: i32(if is_narrow { lowest + rng.below(10_000) } else { household.income }),
    weight: u32(household.weight),
  })

  expect check_block(entries, class, Plan.of(current, proposal).laws)
}

test "halves round away from zero, and their neighbors don't, however large the tax" {
  laws = [
    law("bracket a 100% above 0"),
    law("bracket a {each("50", "0.01", "99.99")}% above 0"),
    law("credit b 21474836.47 per household less 100% above 0 refundable"),
    law("credit b 21474836.47 per household rising 99.99% above 0 less 0.01% above 0 refundable"),
  ]

  weight = u32(each(1, 4999, 5000, 9999, 10_000, 15_000, 20_000_001))
  for middle in [5000, 2_147_475_000, max_lane_cents - 5000] {
    entries = List.filled_by(64, at => Entry { income: i32(middle + at - 32), weight })
    expect check_block(entries, any_couple, laws)
  }
}

test "a block that could lose a cent is turned away" {
  (all, gift) = (law("bracket a 100% above 0"), law("credit b 21474836.47 per child refundable"))
  heaviest = Entry { income: max_lane_cents, weight: u32.max_value() }
  for order in [[all, gift], [gift, all]] {
    expect check_block([heaviest], any_couple, order)
    expect not check_block([heaviest, heaviest], any_couple, order)

    for (weight, fits) in [(20_479_999, true), (20_480_001, false)] {
      block = List.filled(block_size, Entry { ..heaviest, weight: u32(weight) })
      expect check_block(block, any_couple, order) == fits
    }
  }
}

test "a tax that turns into a refund can gain a cent from each rounding" {
  laws = [law("bracket a 100% above 0"), law("credit b 0.01 per household refundable")]
  expect check_block([Entry { income: 1, weight: 5000 }], any_couple, laws)
}

test "squares are exact on both sides of a split, up to the most that a block can gain" {
  count = each(1, 2, lanes + 1, block_size)
  largest = 2 * max_weighted_cents / count
  for middle in [split / 2, split, 3 * split / 2, largest / split * split - split / 2, largest] {
    for amount in middle - 2..=middle + 2 {
      var column = zeros, plain = Spread {}
      for at in 0..count {
        column[at / lanes][at % lanes] = F64(amount)
        plain = plain.plus(Spread.of(amount))
      }

      expect spread_of(column, count.ceil_div(lanes)) == plain
    }
  }
}
