// Chooses the mark for a result that rests on very few sample households, or on one.
//
// A figure's `parts` are the same figure for just one provision, one tenth, or both.
import ./spread { Amounts, Spread }
import ./tally { Shift, Side }

pub table Mark   | symbol: Str {
  few_households | "*"
  one_household  | "!"
}

pub type MinSample = Int where it >= 1

// The code says each of these rules once. The claims spell them out again, so as to check them.
fn is_too_few(sample: Int, min_sample: MinSample) -> Bool { sample < min_sample }
fn is_over_half(part: i128, whole: i128) -> Bool { 2 * part > whole }

// Whether there are some households, but too few.
fn is_thin(sample: Int, min_sample: MinSample) -> Bool {
  sample > 0 and is_too_few(sample, min_sample)
}

// This is each figure's last test, so it never replaces another mark.
fn of_spread(amounts: Spread, min_sample: MinSample) -> Mark? {
  claim result == if amounts.is_weak(min_sample) { :few_households } else { none }

  if amounts.effective_sample() is some(sample) and is_too_few(sample, min_sample) {
    :few_households
  } else {
    none
  }
}

fn of_group(group_sample: Int, min_sample: MinSample) -> Mark? {
  if is_too_few(group_sample, min_sample) { :few_households } else { none }
}

pub fn of_revenue(
  revenue: i128,
  taxes: Amounts,
  group_sample: Int,
  min_sample: MinSample,
) -> Mark? {
  claim (result == :one_household)
    == (group_sample >= min_sample and 2 * taxes.largest > revenue.abs())
  claim (result is none)
    == (group_sample >= min_sample
      and 2 * taxes.largest <= revenue.abs()
      and not taxes.spread.is_weak(min_sample))

  if of_group(group_sample, min_sample) is some(mark) { return mark }
  if is_over_half(taxes.largest, revenue.abs()) { return :one_household }
  of_spread(taxes.spread, min_sample)
}

// For a count or a cost that's divided by its group's weight. `mark` is the undivided figure's.
pub fn of_ratio(mark: Mark?, group_weights: Spread, min_sample: MinSample) -> Mark? {
  claim if mark is not none { result == mark }
  claim (result is none) == (mark is none and not group_weights.is_weak(min_sample))

  mark else of_spread(group_weights, min_sample)
}

// For any figure about some of a group's households. Finding none rests on the whole group.
fn of_subgroup(sample: Int, group_sample: Int, min_sample: MinSample) -> Mark? {
  claim (result is not none) == (0 < sample < min_sample or group_sample < min_sample)

  if is_thin(sample, min_sample) { :few_households } else { of_group(group_sample, min_sample) }
}

// For the number of a group's winners or losers.
pub fn of_count(side: Side, group_sample: Int, min_sample: MinSample) -> Mark? {
  claim (result is not none)
    == (0 < side.sample < min_sample
      or group_sample < min_sample
      or side.weights.is_weak(min_sample))

  of_subgroup(side.sample, group_sample, min_sample) else of_spread(side.weights, min_sample)
}

// For a group's gains or losses.
pub fn of_amount(side: Side, parts: [Side], group_sample: Int, min_sample: MinSample) -> Mark? {
  claim (result is none)
    == (of_subgroup(side.sample, group_sample, min_sample) is none
      and not side.changes.spread.is_weak(min_sample)
      and 2 * side.changes.largest <= side.cents()
      and every part in parts { 2 * from_few(part, side, min_sample) <= side.cents() })

  if of_subgroup(side.sample, group_sample, min_sample) is some(mark) { return mark }
  if is_over_half(side.changes.largest, side.cents()) { return :one_household }
  for part in parts {
    if is_over_half(from_few(part, side, min_sample), side.cents()) { return :few_households }
  }

  of_spread(side.changes.spread, min_sample)
}

// For a group's gains less its losses.
pub fn of_cost(shift: Shift, parts: [Shift], group_sample: Int, min_sample: MinSample) -> Mark? {
  claim if 0 < shift.affected() < min_sample or group_sample < min_sample {
    result == :few_households
  }

  claim if result is none { is_spread_out(shift, parts, min_sample) }

  if of_subgroup(shift.affected(), group_sample, min_sample) is some(mark) { return mark }

  // Many small winners mustn't hide that a few large losers decide the cost, or the reverse.
  cost = (shift.winners.cents() - shift.losers.cents()).abs()
  for side in [shift.winners, shift.losers] {
    if is_thin(side.sample, min_sample) and is_over_half(side.cents(), cost) {
      return :few_households
    }
  }

  changes = shift.changes()
  if is_over_half(changes.largest, cost) { return :one_household }
  for part in parts {
    if is_over_half(from_few(part.winners, shift.winners, min_sample), cost)
        or is_over_half(from_few(part.losers, shift.losers, min_sample), cost) {
      return :few_households
    }
  }

  of_spread(changes.spread, min_sample)
}

// For the whole cost of a provision or a proposal. One that reaches nobody in the sample may still
// reach real households, so its cost of zero rests on nothing.
pub fn of_change(shift: Shift, parts: [Shift], min_sample: MinSample) -> Mark? {
  claim if shift.affected() < min_sample { result == :few_households }
  claim if result is none { is_spread_out(shift, parts, min_sample) }

  of_cost(shift, parts, shift.affected(), min_sample)
}

// Whether no one household, and no part's few winners or losers, come to over half of the cost,
// and its effective sample is large enough.
spec fn is_spread_out(shift: Shift, parts: [Shift], min_sample: MinSample) -> Bool {
  cost = shift.net().abs()
  not shift.changes().spread.is_weak(min_sample)
    and 2 * max(shift.winners.changes.largest, shift.losers.changes.largest) <= cost
    and every part in parts {
      2 * from_few(part.winners, shift.winners, min_sample) <= cost
        and 2 * from_few(part.losers, shift.losers, min_sample) <= cost
    }
}

// What a part adds to the whole, if it has too few households. Another provision may take that
// back, so they count for no more than the whole's largest each.
fn from_few(part: Side, whole: Side, min_sample: MinSample) -> i128 {
  if not is_thin(part.sample, min_sample) { return 0 }
  min(part.cents(), whole.changes.largest * part.sample)
}
