// The way from current law to the proposal, one provision at a time.
import ./tax { Bracket, Law, Provision, has_unique_names }

pub type Action = added | changed | repealed
pub data Change { name: Text, action: Action }

// `laws[k]` is the law once the first k changes have been made.
// `crossings` has each k at which that law has brackets out of order.
pub type Plan {
  pub readonly changes: List<Change>,
  pub readonly laws: List<Law>,
  pub readonly crossings: List<Int>,
}
  claim @laws.size == @changes.size + 1

pub fn Plan.of(current: [Provision], proposal: [Provision]) -> Plan {
  proved require has_unique_names(current)

  // The plan begins at current law and ends at the proposal, so no part of the cost is left over.
  claim result.laws[0] == Law.of(current)
  claim if not result.changes.is_empty() { result.laws[result.changes.size] == Law.of(proposal) }

  // The changes name every provision that differs, and no other.
  claim names_each_difference(result.changes, current, proposal)
  claim every change in result.changes { is_difference(change, current, proposal) }

  // The same rules, in any order, leave nothing to introduce. Rules that differ always do.
  claim result.changes.is_empty() == has_same_rules(current, proposal)

  changes = find_changes(current, proposal)
  var laws: List<Law> = [Law.of(current)]
  for made in 1..changes.size {
    laws.push(Law.of(partway(current, proposal, changes[..made])))
  }

  if not changes.is_empty() { laws.push(Law.of(proposal)) }
  Plan { changes, laws, crossings: find_crossings(changes, current, proposal) }
}

pub spec fn has_same_rules(a: [Provision], b: [Provision]) -> Bool {
  (every provision in a { b.has(provision) }) and (every provision in b { a.has(provision) })
}

spec fn names_each_difference(changes: [Change], a: [Provision], b: [Provision]) -> Bool {
  every provision in a + b {
    (a.has(provision) and b.has(provision)) or changes.any(change => change.name == provision.name)
  }
}

spec fn is_difference(change: Change, current: [Provision], proposal: [Provision]) -> Bool {
  was_there = current.any(rule => rule.name == change.name)
  stays = proposal.any(rule => rule.name == change.name)
  match change.action {
    :added => stays and not was_there
    :changed =>
      was_there and proposal.any(rule => rule.name == change.name and not current.has(rule))
    :repealed => was_there and not stays
  }
}

fn has_name(provisions: [Provision], name: Str) -> Bool {
  provisions.any(provision => provision.name == name)
}

// Changes come in the proposal's order, and repeals follow in the order of current law.
fn find_changes(current: [Provision], proposal: [Provision]) -> List<Change> {
  proved require has_unique_names(current)
  claim names_each_difference(result, current, proposal)
  claim every change in result { is_difference(change, current, proposal) }
  claim if has_same_rules(current, proposal) { result.is_empty() }

  var changes = List<Change>()
  for provision in proposal {
    if current.has(provision) { continue }
    action: Action = if has_name(current, provision.name) { :changed } else { :added }
    changes.push(Change { name: provision.name, action })
  }

  for provision in current {
    if not has_name(proposal, provision.name) {
      changes.push(Change { name: provision.name, action: :repealed })
    }
  }

  changes
}

// The rules in force when only these changes have been made.
fn partway(current: [Provision], proposal: [Provision], made: [Change]) -> List<Provision> {
  names = Set.of(made.map(change => change.name))
  current.filter(provision => not names.has(provision.name))
    + proposal.filter(provision => names.has(provision.name))
}

// A threshold that moves before its neighbor does can pass it, which gives the highest incomes the
// wrong bracket's rate for a while. The contributions still add up, but some are large and cancel.
fn find_crossings(changes: [Change], current: [Provision], proposal: [Provision]) -> List<Int> {
  versions = changes.map(change => Versions {
    before: bracket_named(current, change.name),
    after: bracket_named(proposal, change.name),
  })

  // Two brackets from one file are in its order, so a pair can only be crossed between its changes.
  var crossings = List<Int>(), crossed_until = 0
  for at, moved in versions {
    for later in at + 1..versions.size {
      if moved.crosses(versions[later]) { crossed_until = max(crossed_until, later) }
    }

    if at < crossed_until { crossings.push(at + 1) }
  }

  crossings
}

fn bracket_named(rules: [Provision], name: Str) -> Bracket? {
  rule = try rules.first_where(provision => provision.name == name)
  if rule.line.terms is :bracket(bracket) { bracket } else { none }
}

// A bracket in current law and in the proposal.
data Versions { before: Bracket?, after: Bracket? }

// Whether changing this one, and not yet the other, puts them in an order that neither file has.
fn Versions.crosses(self, other: Versions) -> Bool {
  now = is_below(@after, other.before) else return false
  given = [is_below(@before, other.before), is_below(@after, other.after)]
  given.has(not now) and not given.has(now)
}

// Returns none unless there are two different brackets.
fn is_below(bracket: Bracket?, other: Bracket?) -> Bool? {
  if bracket == other { none } else { (try bracket) < (try other) }
}
