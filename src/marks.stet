// Chooses the mark for a result that rests on very few sample households, or on one.
//
// A figure's `parts` are the same figure for just one provision, one tenth, or both.
import ./spread { Amounts, Spread }
import ./tally { Shift, Side }

pub table Mark   | symbol: Str {
  few_households | "*"
  one_household  | "!"
}

pub type MinSample = Int where it >= 1

// This is each figure's last test, so it never replaces another mark.
fn of_spread(amounts: Spread, min_sample: MinSample) -> Mark? {
  claim result == if amounts.is_weak(min_sample) { :few_households } else { none }

  if amounts.effective_sample() is some(sample) and sample < min_sample {
    :few_households
  } else {
    none
  }
}

fn of_group(group_sample: Int, min_sample: MinSample) -> Mark? {
  if group_sample < min_sample { :few_households } else { none }
}

pub fn of_revenue(
  revenue: i128,
  taxes: Amounts,
  group_sample: Int,
  min_sample: MinSample,
) -> Mark? {
  claim (result == :one_household)
    == (group_sample >= min_sample and 2 * taxes.largest > revenue.abs())
  claim (result is none)
    == (group_sample >= min_sample
      and 2 * taxes.largest <= revenue.abs()
      and not taxes.spread.is_weak(min_sample))

  if of_group(group_sample, min_sample) is some(mark) { return mark }
  if 2 * taxes.largest > revenue.abs() { return :one_household }
  of_spread(taxes.spread, min_sample)
}

// For a count or a cost that's divided by its group's weight. `mark` is the undivided figure's.
pub fn of_ratio(mark: Mark?, group_weights: Spread, min_sample: MinSample) -> Mark? {
  claim if mark is not none { result == mark }
  claim (result is none) == (mark is none and not group_weights.is_weak(min_sample))

  mark else of_spread(group_weights, min_sample)
}

// For any figure about a group's winners or losers. Finding none rests on the whole group.
fn of_side(side: Side, group_sample: Int, min_sample: MinSample) -> Mark? {
  claim (result is not none) == (0 < side.sample < min_sample or group_sample < min_sample)

  if is_thin(side, min_sample) { :few_households } else { of_group(group_sample, min_sample) }
}

// For the number of a group's winners or losers.
pub fn of_count(side: Side, group_sample: Int, min_sample: MinSample) -> Mark? {
  claim (result is not none)
    == (0 < side.sample < min_sample
      or group_sample < min_sample
      or side.weights.is_weak(min_sample))

  of_side(side, group_sample, min_sample) else of_spread(side.weights, min_sample)
}

// For a group's gains or losses.
pub fn of_amount(side: Side, parts: [Side], group_sample: Int, min_sample: MinSample) -> Mark? {
  claim (result is none)
    == (of_side(side, group_sample, min_sample) is none
      and not side.changes.spread.is_weak(min_sample)
      and 2 * side.changes.largest <= side.cents()
      and every part in parts { 2 * from_few(part, side, min_sample) <= side.cents() })

  if of_side(side, group_sample, min_sample) is some(mark) { return mark }
  if 2 * side.changes.largest > side.cents() { return :one_household }
  for part in parts {
    if 2 * from_few(part, side, min_sample) > side.cents() { return :few_households }
  }

  of_spread(side.changes.spread, min_sample)
}

// For a group's gains less its losses.
pub fn of_cost(shift: Shift, parts: [Shift], group_sample: Int, min_sample: MinSample) -> Mark? {
  claim if 0 < shift.affected() < min_sample or group_sample < min_sample {
    result == :few_households
  }

  claim if result is none { is_spread_out(shift, parts, min_sample) }

  if 0 < shift.affected() < min_sample or group_sample < min_sample { return :few_households }

  // Many small winners mustn't hide that a few large losers decide the cost, or the reverse.
  half = (shift.winners.cents() - shift.losers.cents()).abs() / 2
  for side in [shift.winners, shift.losers] {
    if is_thin(side, min_sample) and side.cents() > half { return :few_households }
  }

  if shift.changes().largest > half { return :one_household }
  for part in parts {
    if from_few(part.winners, shift.winners, min_sample) > half
        or from_few(part.losers, shift.losers, min_sample) > half {
      return :few_households
    }
  }

  of_spread(shift.changes().spread, min_sample)
}

// For the whole cost of a provision or a proposal. One that reaches nobody in the sample may still
// reach real households, so its cost of zero rests on nothing.
pub fn of_change(shift: Shift, parts: [Shift], min_sample: MinSample) -> Mark? {
  claim if shift.affected() < min_sample { result == :few_households }
  claim if result is none { is_spread_out(shift, parts, min_sample) }

  of_cost(shift, parts, shift.affected(), min_sample)
}

// Whether no one household, and no part's few winners or losers, come to over half of the cost,
// and its effective sample is large enough.
spec fn is_spread_out(shift: Shift, parts: [Shift], min_sample: MinSample) -> Bool {
  cost = shift.net().abs()
  not shift.changes().spread.is_weak(min_sample)
    and 2 * shift.changes().largest <= cost
    and every part in parts {
      2 * from_few(part.winners, shift.winners, min_sample) <= cost
        and 2 * from_few(part.losers, shift.losers, min_sample) <= cost
    }
}

fn is_thin(side: Side, min_sample: MinSample) -> Bool { 0 < side.sample < min_sample }

// What a part adds to the whole, if it has too few households. Another provision may take that
// back, so they count for no more than the whole's largest each.
fn from_few(part: Side, whole: Side, min_sample: MinSample) -> i128 {
  if is_thin(part, min_sample) { min(part.cents(), whole.changes.largest * part.sample) } else { 0 }
}
