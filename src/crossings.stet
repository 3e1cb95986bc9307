// Finds the steps of a plan that leave some household's brackets out of order.
//
// A threshold that moves before its neighbor does can pass it, which gives the highest incomes the
// wrong bracket's rate for a while. The contributions still add up, but some are large and cancel.
import ./coverage
import ./household { Profile }
import ./tax { Bracket, Provision, named }

// One household's bracket in current law and in the proposal, and the step that goes from one to
// the other. For a provision that doesn't change, that's after the last step.
data Versions { before: Bracket?, after: Bracket?, step: Int }

// `changed` has the name of the provision that each step introduces. The first step is 1.
pub fn find(current: [Provision], proposal: [Provision], changed: [Text]) -> List<Int> {
  var steps = Set<Int>(), paired = Set<List<Versions>>()
  for_each_schedule(current, proposal, changed, brackets => {
    // README.md's first two conditions are about pairs. A bracket that stays as it is can't be in
    // such a pair, and the rest are often the same for many households.
    moving = brackets.filter(own => own.before != own.after)
    if not paired.has(moving) {
      steps.extend(steps_with_pair(moving, is_reversed))
      steps.extend(steps_with_pair(moving, has_falling_rate))
      paired.add(moving)
    }

    // This is its third.
    steps.extend(steps_against_both_files(brackets, changed.size))
  })

  steps.keys().sorted()
}

// Passes on each list of brackets that the files could give a household, in the order of the steps.
fn for_each_schedule(
  current: [Provision],
  proposal: [Provision],
  changed: [Text],
  check: fn([Versions]),
) {
  var names = Set.of(changed)
  names.extend(current.map(provision => provision.name))
  provisions = names.keys().map(name => (named(current, name), named(proposal, name)))
  lines = current.flat_map(rule => rule.lines) + proposal.flat_map(rule => rule.lines)

  var checked = List<Versions>()
  for profile in coverage.distinct_profiles(lines) {
    var schedule = List<Versions>()
    schedule.reserve(checked.size)
    for at, (old_rule, new_rule) in provisions {
      (before, after) = (bracket_for(old_rule, profile), bracket_for(new_rule, profile))
      if before is none and after is none { continue }
      schedule.push(Versions { before, after, step: at + 1 })
    }

    if schedule != checked { check(schedule) }
    checked = schedule
  }
}

fn bracket_for(provision: read Provision?, profile: Profile) -> Bracket? {
  if (try provision).terms_for(profile) is some(:bracket(bracket)) { bracket } else { none }
}

// The steps at which one bracket has moved, another is waiting to, and the two are out of order.
// Before those steps and after them, the pair is just as one of the files has it.
fn steps_with_pair(
  brackets: [Versions],
  is_out_of_order: fn(Versions, Versions) -> Bool,
) -> List<Int> {
  var steps = List<Int>()
  for at, moved in brackets {
    later = brackets[at + 1..]
    last = later.last_where(waiting => is_out_of_order(moved, waiting)) else continue
    first_new = max(moved.step, (steps.last() else 0) + 1)
    for step in first_new..last.step { steps.push(step) }
  }

  steps
}

// Whether the two are the opposite way round from one file, and the other doesn't have them so.
fn is_reversed(moved: Versions, waiting: Versions) -> Bool {
  now = is_below(moved.after, waiting.before) else return false
  in_files = [is_below(moved.before, waiting.before), is_below(moved.after, waiting.after)]
  in_files.has(not now) and not in_files.has(now)
}

// Returns none unless there are two different brackets.
fn is_below(bracket: Bracket?, other: Bracket?) -> Bool? {
  if bracket == other { none } else { (try bracket) < (try other) }
}

// Whether neither file has the two together, and the upper one has the lower rate.
fn has_falling_rate(moved: Versions, waiting: Versions) -> Bool {
  if moved.before is not none or waiting.after is not none { return false }
  (some(added), some(leaving)) = (moved.after, waiting.before) else return false
  max(added, leaving).rate < min(added, leaving).rate
}

// The same as Versions, for a bracket that both files have.
data Kept { before: Bracket, after: Bracket, step: Int }

fn Kept.in_force_at(self, step: Int) -> Bracket {
  if step < @step { @before } else { @after }
}

// The steps at which the brackets that both files have are in neither file's order.
fn steps_against_both_files(brackets: [Versions], step_count: Size) -> List<Int> {
  var kept = brackets.filter_map(own => some(Kept {
    before: try own.before,
    after: try own.after,
    step: own.step,
  }))

  kept.sort_by(own => own.before)

  // This only saves time. If the files agree, such a step also has a pair that's reversed.
  if every at in 1..kept.size { kept[at - 1].after <= kept[at].after } { return [] }

  orders = [kept, kept.sorted_by(own => own.after)]
  var steps = List<Int>()
  for step in 1..step_count {
    if not orders.any(order => order.map(own => own.in_force_at(step)).is_sorted()) {
      steps.push(step)
    }
  }

  steps
}
