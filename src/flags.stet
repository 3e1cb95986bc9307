// Decides which results rest on very few sample households.
import ./tally { Shift, Side }

pub table Flag   | mark: Str {
  few_households | "*"
  one_household  | "!"
}

pub type MinSample = Int where it >= 1

// For a figure that all of a group's households go into, such as its revenue.
pub fn of_group(group_sample: Int, min_sample: MinSample) -> Flag? {
  if group_sample < min_sample { :few_households } else { none }
}

// For the number of a group's winners or losers. Finding none rests on the whole group.
pub fn of_count(side: Side, group_sample: Int, min_sample: MinSample) -> Flag? {
  claim (result is not none) == (0 < side.sample < min_sample or group_sample < min_sample)

  if is_thin(side, min_sample) { :few_households } else { of_group(group_sample, min_sample) }
}

// For a group's gains or losses.
pub fn of_amount(side: Side, group_sample: Int, min_sample: MinSample) -> Flag? {
  claim (result is none)
    == (of_count(side, group_sample, min_sample) is none and 2 * side.largest <= side.cents)

  if of_count(side, group_sample, min_sample) is some(flag) { return flag }
  if 2 * side.largest > side.cents { :one_household } else { none }
}

// For a group's gains less its losses.
pub fn of_cost(shift: Shift, group_sample: Int, min_sample: MinSample) -> Flag? {
  claim if 0 < shift.affected() < min_sample or group_sample < min_sample {
    result == :few_households
  }

  // Leaving out any one household moves an unflagged cost by at most half.
  claim if result is none {
    2 * max(shift.winners.largest, shift.losers.largest)
      <= (shift.winners.cents - shift.losers.cents).abs()
  }

  if 0 < shift.affected() < min_sample or group_sample < min_sample { return :few_households }

  // Many small winners mustn't hide that a few large losers decide the cost, or the reverse.
  half = (shift.winners.cents - shift.losers.cents).abs() / 2
  for side in [shift.winners, shift.losers] {
    if is_thin(side, min_sample) and side.cents > half { return :few_households }
  }

  if max(shift.winners.largest, shift.losers.largest) > half { :one_household } else { none }
}

// For the whole cost of a provision or a proposal. One that reaches nobody in the sample may still
// reach real households, so its cost of zero rests on nothing.
pub fn of_change(shift: Shift, min_sample: MinSample) -> Flag? {
  claim if shift.affected() < min_sample { result == :few_households }

  of_cost(shift, shift.affected(), min_sample)
}

fn is_thin(side: Side, min_sample: MinSample) -> Bool { 0 < side.sample < min_sample }
