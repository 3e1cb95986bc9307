// The way from current law to the proposal, one provision at a time.
part proofs/plan

import ./household { Household, Profile, all_profiles }
import ./tax { Bracket, Law, Provision, Terms, givers, has_unique_names }

pub type Action = added | changed | repealed
pub data Change { name: Text, action: Action }

// `laws[k]` is the law once the first k changes have been made.
// `crossings` has each k at which that law has some household's brackets out of order.
pub type Plan {
  pub readonly changes: List<Change>,
  pub readonly laws: List<Law>,
  pub readonly crossings: List<Int>,
  pub readonly needs_filing: Bool,  // whether either set of rules asks for a status
}
  claim @laws.size == @changes.size + 1

pub fn Plan.of(current: [Provision], proposal: [Provision]) -> Plan {
  proved require has_unique_names(current) and has_unique_names(proposal)

  // The plan begins at current law and ends at the proposal, so no part of the cost is left over.
  claim result.laws[0] == Law.of(current)
  claim if not result.changes.is_empty() { result.laws[result.changes.size] == Law.of(proposal) }

  // The changes name every provision that differs, and no other.
  claim names_each_difference(result.changes, current, proposal)
  claim every change in result.changes { is_difference(change, current, proposal) }

  // The same rules, however they're split or ordered, leave nothing to introduce. Others always do.
  claim result.changes.is_empty() == has_same_rules(current, proposal)

  // A provision never changes the tax of a household that it gives the same terms in both files, or
  // covers in neither.
  claim every step, change in result.changes {
    every household: Household {
      if agree_on(change.name, current, proposal, household.profile()) {
        result.laws[step].owed(household) == result.laws[step + 1].owed(household)
      }
    }
  }

  changes = find_changes(current, proposal)
  laws = laws_along(changes, current, proposal)
  prove every step, change in changes {
    every household: Household {
      if agree_on(change.name, current, proposal, household.profile()) {
        laws[step].owed(household) == laws[step + 1].owed(household)
      }
    }
  } by {
    leaves_alone(laws[step], laws[step + 1], current, proposal, changes[..step], change, household)
  }

  Plan {
    changes,
    laws,
    crossings: find_crossings(changes, current, proposal),
    needs_filing: asks_for_status(current) or asks_for_status(proposal),
  }
}

fn laws_along(changes: [Change], current: [Provision], proposal: [Provision]) -> List<Law> {
  proved require has_unique_names(current) and has_unique_names(proposal)
  proved require names_each_difference(changes, current, proposal)
  claim result.size == changes.size + 1 and result[0] == Law.of(current)
  claim if not changes.is_empty() { result[changes.size] == Law.of(proposal) }
  claim every made, law in result { law.is_made_of(stage(current, proposal, changes[..made])) }

  var laws: List<Law> = [Law.of(current)]
  prove stage(current, proposal, changes[..0]) == current
  for made in 1..changes.size {
    // Each law has the proposal's lines for the changes so far, and current law's for the rest.
    invariant laws.size == made
      and every at, law in laws { law.is_made_of(stage(current, proposal, changes[..at])) }

    laws.push(Law.of(partway(current, proposal, changes[..made])))
  }

  if not changes.is_empty() {
    laws.push(Law.of(proposal))
    proof ends_at_proposal(laws[changes.size], current, proposal, changes[..changes.size])
  }

  laws
}

fn asks_for_status(rules: [Provision]) -> Bool {
  rules.any(provision => provision.lines.any(line => line.coverage.statuses is not none))
}

// What the provision of this name gives a household.
spec fn terms_in(rules: [Provision], name: Str, profile: Profile) -> Terms? {
  (try named(rules, name)).terms_for(profile)
}

spec fn agree_on(name: Str, a: [Provision], b: [Provision], profile: Profile) -> Bool {
  terms_in(a, name, profile) == terms_in(b, name, profile)
}

spec fn differs(name: Str, a: [Provision], b: [Provision]) -> Bool {
  opaque

  claim if has_name(a, name) != has_name(b, name) { result }

  has_name(a, name) != has_name(b, name)
    or any profile: Profile { not agree_on(name, a, b, profile) }
}

pub spec fn has_same_rules(a: [Provision], b: [Provision]) -> Bool {
  every provision in a + b { not differs(provision.name, a, b) }
}

spec fn names_each_difference(changes: [Change], a: [Provision], b: [Provision]) -> Bool {
  every provision in a + b {
    if differs(provision.name, a, b) { changes.any(change => change.name == provision.name) }
  }
}

spec fn is_difference(change: Change, current: [Provision], proposal: [Provision]) -> Bool {
  was_there = current.any(rule => rule.name == change.name)
  stays = proposal.any(rule => rule.name == change.name)
  match change.action {
    :added => stays and not was_there
    :changed => was_there and stays and differs(change.name, current, proposal)
    :repealed => was_there and not stays
  }
}

fn has_name(provisions: [Provision], name: Str) -> Bool {
  provisions.any(provision => provision.name == name)
}

fn named(provisions: [Provision], name: Str) -> read Provision? {
  provisions.first_where(provision => provision.name == name)
}

fn is_unchanged(name: Str, current: [Provision], proposal: [Provision]) -> Bool {
  claim if has_name(proposal, name) { result != differs(name, current, proposal) }

  before = named(current, name) else return false
  after = named(proposal, name) else return false
  before == after
    or all_profiles().all(profile => before.terms_for(profile) == after.terms_for(profile))
}

// Changes come in the proposal's order, and repeals follow in the order of current law.
fn find_changes(current: [Provision], proposal: [Provision]) -> List<Change> {
  proved require has_unique_names(current) and has_unique_names(proposal)
  claim names_each_difference(result, current, proposal)
  claim every change in result { is_difference(change, current, proposal) }
  claim if has_same_rules(current, proposal) { result.is_empty() }

  var changes = List<Change>()
  for provision in proposal {
    if is_unchanged(provision.name, current, proposal) { continue }
    action: Action = if has_name(current, provision.name) { :changed } else { :added }
    changes.push(Change { name: provision.name, action })
  }

  for at, provision in current {
    invariant every done in proposal + current[..at] {
      if differs(done.name, current, proposal) { changes.any(change => change.name == done.name) }
    }

    if not has_name(proposal, provision.name) {
      changes.push(Change { name: provision.name, action: :repealed })
    }
  }

  changes
}

// The rules in force when only these changes have been made.
fn partway(current: [Provision], proposal: [Provision], made: [Change]) -> List<Provision> {
  claim result == stage(current, proposal, made)

  names = Set.of(made.map(change => change.name))
  prove every name: Text { names.has(name) == is_among(name, made) }
  prove current.filter(provision => not names.has(provision.name)) == untouched(current, made)
  prove proposal.filter(provision => names.has(provision.name))
    == proposal.filter(provision => is_among(provision.name, made))

  current.filter(provision => not names.has(provision.name))
    + proposal.filter(provision => names.has(provision.name))
}

// A threshold that moves before its neighbor does can pass it, which gives the highest incomes the
// wrong bracket's rate for a while. The contributions still add up, but some are large and cancel.
fn find_crossings(changes: [Change], current: [Provision], proposal: [Provision]) -> List<Int> {
  // The changes come first, in their order, and then the provisions that stay as they are.
  var names = Set.of(changes.map(change => change.name))
  names.extend(current.map(provision => provision.name))
  provisions = names.keys().map(name => (named(current, name), named(proposal, name)))

  var crossings = Set<Int>(), previous = List<Versions>()
  for profile in all_profiles() {
    versions = provisions.map(((before, after)) => Versions {
      before: bracket_for(before, profile),
      after: bracket_for(after, profile),
    })

    // One more child seldom changes a household's brackets.
    changed = versions[..changes.size]
    if changed != previous.first_items(changes.size) { crossings.extend(crossings_among(changed)) }
    if versions != previous { crossings.extend(mixed_orders_among(versions, changes.size)) }
    previous = versions
  }

  crossings.keys().sorted()
}

// `versions` has one household's brackets for each change.
fn crossings_among(versions: [Versions]) -> List<Int> {
  // Two brackets from one file are in its order, so a pair can only be crossed between its changes.
  var crossings = List<Int>(), crossed_until = 0
  for at, moved in versions {
    for later in at + 1..versions.size {
      if moved.crosses(versions[later]) { crossed_until = max(crossed_until, later) }
    }

    if at < crossed_until { crossings.push(at + 1) }
  }

  crossings
}

// The steps whose order contradicts both files, on brackets that they both give the household. If
// any other pair contradicts a file, or the files agree, `crossings_among` finds that.
fn mixed_orders_among(versions: [Versions], change_count: Size) -> List<Int> {
  var kept = List<(Int, Bracket, Bracket)>(), steps = List<Int>()
  for at, version in versions {
    if version.before is some(before) and version.after is some(after) {
      kept.push((at, before, after))
    }
  }

  orders = [kept.sorted_by(((_, before, _)) => before), kept.sorted_by(((_, _, after)) => after)]
  if orders[0] == orders[1] { return steps }

  for step in 1..change_count {
    is_in_some_order = orders.any(order => {
      order.map(((at, before, after)) => if at < step { after } else { before }).is_sorted()
    })

    if not is_in_some_order { steps.push(step) }
  }

  steps
}

fn bracket_for(provision: read Provision?, profile: Profile) -> Bracket? {
  if (try provision).terms_for(profile) is some(:bracket(bracket)) { bracket } else { none }
}

// A bracket in current law and in the proposal.
data Versions { before: Bracket?, after: Bracket? }

// Whether changing this one, and not yet the other, puts them in an order that neither file has. If
// no file has them both, the one with the higher rate is taken to belong above.
fn Versions.crosses(self, other: Versions) -> Bool {
  if (@before, @after, other.before, other.after) is (none, some(added), some(leaving), none) {
    return max(added, leaving).rate < min(added, leaving).rate
  }

  now = is_below(@after, other.before) else return false
  given = [is_below(@before, other.before), is_below(@after, other.after)]
  given.has(not now) and not given.has(now)
}

// Returns none unless there are two different brackets.
fn is_below(bracket: Bracket?, other: Bracket?) -> Bool? {
  if bracket == other { none } else { (try bracket) < (try other) }
}
