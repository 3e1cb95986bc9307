// Makes up households and rules. Most are of an ordinary size, with many ties, and a few are huge.
import random { Rng }
import ./coverage { Coverage, Covered }
import ./household { Household, Status }
import ./tax { Bracket, Per, PhaseIn, PhaseOut, Provision, Relief, Terms }
import ./units

// Picks a number up to `usual`, or with the given chance in 100, one up to `most`.
fn number(edit rng: Rng, usual: Int, most: Int, chance: Int) -> Int {
  limit = if rng.below(100) < chance { most } else { usual }
  match rng.below(8) {
    0 => limit
    1 | 2 => limit / 4 * rng.below(4)
    3 => rng.below(min(limit, 100))
    else => rng.below(limit)
  }
}

pub fn households(edit rng: Rng, count: Int, huge_chance: Int) -> List<Household> {
  List.filled_by(count, _ => Household {
    income: number(edit rng, 20_000_000, units.max_cents, huge_chance)
      * if rng.below(10) == 0 { -1 } else { 1 },
    weight: max(number(edit rng, 3000 * units.one, units.max_weight, huge_chance), 1),
    adults: u8(number(edit rng, 4, 255, huge_chance)),
    children: u8(number(edit rng, 4, 255, huge_chance)),
    filing: Status.all[rng.below(5)],
  })
}

fn terms(edit rng: Rng, huge_chance: Int) -> Terms {
  above = number(edit rng, 20_000_000, units.max_cents, huge_chance)
  rate = number(edit rng, units.one, units.one, 0)
  relief = Relief {
    amount: number(edit rng, 800_000, units.max_cents, huge_chance),
    per: Per.all[rng.below(3)],
    phase_out: PhaseOut { above, rate: rate * rng.below(2) },
  }

  rising = PhaseIn {
    above: number(edit rng, 5_000_000, units.max_cents, huge_chance),
    rate: number(edit rng, units.one / 10, units.one, 50),
  }

  credit = Relief { ..relief, phase_in: if rng.below(2) == 0 { rising } else { none } }
  match rng.below(6) {
    0 => :allowance(relief)
    1 => :credit(credit)
    2 => :refundable_credit(credit)
    else => :bracket(Bracket { above, rate })
  }
}

pub fn coverage(edit rng: Rng, huge_chance: Int) -> Coverage {
  var statuses = [false; 5]
  for _ in 0..=rng.below(6) { statuses[rng.below(5)] = true }

  any_size = Coverage { statuses: if rng.below(3) == 0 { statuses } else { none } }
  children = u8(number(edit rng, 3, 255, huge_chance))
  match rng.below(6) {
    0 => Coverage { ..any_size, fewest_children: children }
    1 => Coverage { ..any_size, fewest_children: children, most_children: children }
    else => any_size
  }
}

fn line(edit rng: Rng, huge_chance: Int) -> Covered<Terms> {
  Covered { terms: terms(edit rng, huge_chance), coverage: coverage(edit rng, huge_chance) }
}

// A line that overlaps an earlier one is left out.
fn provision(edit rng: Rng, name: Str, huge_chance: Int) -> Provision {
  var made = Provision.new(name, line(edit rng, huge_chance))
  for _ in 0..rng.below(12) { _ = made.add(line(edit rng, huge_chance)) }
  made
}

// Returns current law, and a proposal that keeps, changes, repeals and adds provisions.
pub fn rules(edit rng: Rng, huge_chance: Int) -> (List<Provision>, List<Provision>) {
  var current = List<Provision>(), proposal = List<Provision>()
  for at in 0..rng.below(12) {
    first = provision(edit rng, "rule {at}", huge_chance)
    fate = rng.below(6)
    if fate != 0 { current.push(first) }
    if fate == 1 { continue }
    proposal.push(if fate == 2 { provision(edit rng, first.name, huge_chance) } else { first })
  }

  rng.shuffle(edit proposal)
  (current, proposal)
}
