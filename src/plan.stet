// The way from current law to the proposal, one provision at a time.
part proofs/plan

import ./crossings
import ./household { Household, Profile, all_profiles }
import ./tax { Law, Provision, Terms, givers, has_unique_names }

pub type Action = added | changed | repealed
pub data Change { name: Text, action: Action }

// `laws[k]` is the law once the first k changes have been made.
// `crossings` has each k at which that law has some household's brackets out of order.
pub type Plan {
  pub readonly changes: List<Change>,
  pub readonly laws: List<Law>,
  pub readonly crossings: List<Int>,
  pub readonly needs_filing: Bool,  // whether either set of rules asks for a status
}
  claim @laws.size == @changes.size + 1

pub fn Plan.of(current: [Provision], proposal: [Provision]) -> Plan {
  proved require has_unique_names(current) and has_unique_names(proposal)

  // The plan begins at current law and ends at the proposal, so no part of the cost is left over.
  claim result.laws[0] == Law.of(current)
  claim if not result.changes.is_empty() { result.laws[result.changes.size] == Law.of(proposal) }

  // The changes name every provision that differs, and no other.
  claim names_each_difference(result.changes, current, proposal)
  claim every change in result.changes { is_difference(change, current, proposal) }

  // The same rules, however they're split or ordered, leave nothing to introduce. Others always do.
  claim result.changes.is_empty() == has_same_rules(current, proposal)

  // A provision never changes the tax of a household that it gives the same terms in both files, or
  // covers in neither.
  claim every step, change in result.changes {
    every household: Household {
      if agree_on(change.name, current, proposal, household.profile()) {
        result.laws[step].owed(household) == result.laws[step + 1].owed(household)
      }
    }
  }

  changes = find_changes(current, proposal)
  laws = laws_along(changes, current, proposal)
  prove every step, change in changes {
    every household: Household {
      if agree_on(change.name, current, proposal, household.profile()) {
        laws[step].owed(household) == laws[step + 1].owed(household)
      }
    }
  } by {
    leaves_alone(laws[step], laws[step + 1], current, proposal, changes[..step], change, household)
  }

  Plan {
    changes,
    laws,
    crossings: crossings.find(current, proposal, changes.map(change => change.name)),
    needs_filing: asks_for_status(current) or asks_for_status(proposal),
  }
}

fn laws_along(changes: [Change], current: [Provision], proposal: [Provision]) -> List<Law> {
  proved require has_unique_names(current) and has_unique_names(proposal)
  proved require names_each_difference(changes, current, proposal)
  claim result.size == changes.size + 1 and result[0] == Law.of(current)
  claim if not changes.is_empty() { result[changes.size] == Law.of(proposal) }
  claim every made, law in result { law.is_made_of(stage(current, proposal, changes[..made])) }

  var laws: List<Law> = [Law.of(current)]
  prove stage(current, proposal, changes[..0]) == current
  for made in 1..changes.size {
    // Each law has the proposal's lines for the changes so far, and current law's for the rest.
    invariant laws.size == made
      and every at, law in laws { law.is_made_of(stage(current, proposal, changes[..at])) }

    laws.push(Law.of(partway(current, proposal, changes[..made])))
  }

  if not changes.is_empty() {
    laws.push(Law.of(proposal))
    proof ends_at_proposal(laws[changes.size], current, proposal, changes[..changes.size])
  }

  laws
}

fn asks_for_status(rules: [Provision]) -> Bool {
  rules.any(provision => provision.lines.any(line => line.coverage.statuses is not none))
}

// What the provision of this name gives a household.
spec fn terms_in(rules: [Provision], name: Str, profile: Profile) -> Terms? {
  (try tax.named(rules, name)).terms_for(profile)
}

spec fn agree_on(name: Str, a: [Provision], b: [Provision], profile: Profile) -> Bool {
  terms_in(a, name, profile) == terms_in(b, name, profile)
}

spec fn differs(name: Str, a: [Provision], b: [Provision]) -> Bool {
  opaque

  claim if has_name(a, name) != has_name(b, name) { result }

  has_name(a, name) != has_name(b, name)
    or any profile: Profile { not agree_on(name, a, b, profile) }
}

pub spec fn has_same_rules(a: [Provision], b: [Provision]) -> Bool {
  every provision in a + b { not differs(provision.name, a, b) }
}

spec fn names_each_difference(changes: [Change], a: [Provision], b: [Provision]) -> Bool {
  every provision in a + b {
    if differs(provision.name, a, b) { changes.any(change => change.name == provision.name) }
  }
}

spec fn is_difference(change: Change, current: [Provision], proposal: [Provision]) -> Bool {
  was_there = current.any(rule => rule.name == change.name)
  stays = proposal.any(rule => rule.name == change.name)
  match change.action {
    :added => stays and not was_there
    :changed => was_there and stays and differs(change.name, current, proposal)
    :repealed => was_there and not stays
  }
}

fn has_name(provisions: [Provision], name: Str) -> Bool {
  provisions.any(provision => provision.name == name)
}

fn is_unchanged(name: Str, current: [Provision], proposal: [Provision]) -> Bool {
  claim if has_name(proposal, name) { result != differs(name, current, proposal) }

  before = tax.named(current, name) else return false
  after = tax.named(proposal, name) else return false
  before == after
    or all_profiles().all(profile => before.terms_for(profile) == after.terms_for(profile))
}

// Changes come in the proposal's order, and repeals follow in the order of current law.
fn find_changes(current: [Provision], proposal: [Provision]) -> List<Change> {
  proved require has_unique_names(current) and has_unique_names(proposal)
  claim names_each_difference(result, current, proposal)
  claim every change in result { is_difference(change, current, proposal) }
  claim if has_same_rules(current, proposal) { result.is_empty() }

  var changes = List<Change>()
  for provision in proposal {
    if is_unchanged(provision.name, current, proposal) { continue }
    action: Action = if has_name(current, provision.name) { :changed } else { :added }
    changes.push(Change { name: provision.name, action })
  }

  for at, provision in current {
    invariant every done in proposal + current[..at] {
      if differs(done.name, current, proposal) { changes.any(change => change.name == done.name) }
    }

    if not has_name(proposal, provision.name) {
      changes.push(Change { name: provision.name, action: :repealed })
    }
  }

  changes
}

// The rules in force when only these changes have been made.
fn partway(current: [Provision], proposal: [Provision], made: [Change]) -> List<Provision> {
  claim result == stage(current, proposal, made)

  names = Set.of(made.map(change => change.name))
  prove every name: Text { names.has(name) == is_among(name, made) }
  prove current.filter(provision => not names.has(provision.name)) == untouched(current, made)
  prove proposal.filter(provision => names.has(provision.name))
    == proposal.filter(provision => is_among(provision.name, made))

  current.filter(provision => not names.has(provision.name))
    + proposal.filter(provision => names.has(provision.name))
}
