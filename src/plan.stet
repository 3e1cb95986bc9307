// The way from current law to the proposal, one provision at a time.
import ./tax { Bracket, Law, Provision, has_unique_names }

pub type Action = added | changed | repealed
pub data Change { name: Text, action: Action }

// `laws[k]` is the law once the first k changes have been made.
// `crossings` has each k at which that law has brackets out of order.
pub type Plan {
  pub readonly changes: List<Change>,
  pub readonly laws: List<Law>,
  pub readonly crossings: List<Int>,
}
  claim @laws.size == @changes.size + 1

pub fn Plan.of(current: [Provision], proposal: [Provision]) -> Plan {
  proved require has_unique_names(current)

  // The plan begins at current law and ends at the proposal, so no part of the cost is left over.
  claim result.laws[0] == Law.of(current)
  claim if not result.changes.is_empty() { result.laws[result.changes.size] == Law.of(proposal) }

  // The changes name every provision that differs, and no other.
  claim names_each_difference(result.changes, current, proposal)
  claim every change in result.changes { is_difference(change, current, proposal) }

  // The same rules, in any order, leave nothing to introduce. Rules that differ always do.
  claim result.changes.is_empty() == has_same_rules(current, proposal)

  changes = find_changes(current, proposal)
  var laws: List<Law> = [Law.of(current)], crossings = List<Int>()
  for made in 1..changes.size {
    rules = partway(current, proposal, changes[..made])
    laws.push(Law.of(rules))
    if has_crossed_brackets(rules, current, proposal) { crossings.push(made) }
  }

  if not changes.is_empty() { laws.push(Law.of(proposal)) }
  Plan { changes, laws, crossings }
}

pub spec fn has_same_rules(a: [Provision], b: [Provision]) -> Bool {
  (every provision in a { b.has(provision) }) and (every provision in b { a.has(provision) })
}

spec fn names_each_difference(changes: [Change], a: [Provision], b: [Provision]) -> Bool {
  every provision in a + b {
    (a.has(provision) and b.has(provision)) or changes.any(change => change.name == provision.name)
  }
}

spec fn is_difference(change: Change, current: [Provision], proposal: [Provision]) -> Bool {
  was_there = current.any(rule => rule.name == change.name)
  stays = proposal.any(rule => rule.name == change.name)
  match change.action {
    :added => stays and not was_there
    :changed =>
      was_there and proposal.any(rule => rule.name == change.name and not current.has(rule))
    :repealed => was_there and not stays
  }
}

fn has_name(provisions: [Provision], name: Str) -> Bool {
  provisions.any(provision => provision.name == name)
}

// Changes come in the proposal's order, and repeals follow in the order of current law.
fn find_changes(current: [Provision], proposal: [Provision]) -> List<Change> {
  proved require has_unique_names(current)
  claim names_each_difference(result, current, proposal)
  claim every change in result { is_difference(change, current, proposal) }
  claim if has_same_rules(current, proposal) { result.is_empty() }

  var changes = List<Change>()
  for provision in proposal {
    if current.has(provision) { continue }
    action: Action = if has_name(current, provision.name) { :changed } else { :added }
    changes.push(Change { name: provision.name, action })
  }

  for provision in current {
    if not has_name(proposal, provision.name) {
      changes.push(Change { name: provision.name, action: :repealed })
    }
  }

  changes
}

// The rules in force when only these changes have been made.
fn partway(current: [Provision], proposal: [Provision], made: [Change]) -> List<Provision> {
  names = Set.of(made.map(change => change.name))
  current.filter(provision => not names.has(provision.name))
    + proposal.filter(provision => names.has(provision.name))
}

// A threshold that moves before its neighbor does can pass it, which gives the highest incomes the
// wrong bracket's rate for a while. The contributions still add up, but some are large and cancel.
fn has_crossed_brackets(rules: [Provision], current: [Provision], proposal: [Provision]) -> Bool {
  (now, before, after) = (brackets_of(rules), brackets_of(current), brackets_of(proposal))
  now.any((upper, upper_bracket) => now.any((lower, lower_bracket) => {
    upper_bracket > lower_bracket
      and (is_below(before, upper, lower) or is_below(after, upper, lower))
      and not is_below(before, lower, upper)
      and not is_below(after, lower, upper)
  }))
}

fn brackets_of(rules: [Provision]) -> Map<Text, Bracket> {
  var by_name = Map<Text, Bracket>()
  for rule in rules {
    if rule.terms is :bracket(bracket) { by_name[rule.name] = bracket }
  }

  by_name
}

fn is_below(brackets: Map<Text, Bracket>, name: Str, other: Str) -> Bool {
  brackets.get(name) is some(lower) and brackets.get(other) is some(upper) and lower < upper
}
