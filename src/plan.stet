// The way from current law to the proposal, one provision at a time.
import ./tax { Law, Provision }

pub type Action = added | changed | repealed
pub data Change { name: Text, action: Action }

// `laws[k]` is the law once the first k changes have been made.
pub type Plan { pub readonly changes: List<Change>, pub readonly laws: List<Law> }
  claim @laws.size == @changes.size + 1

pub fn Plan.of(current: [Provision], proposal: [Provision]) -> Plan {
  // The plan begins at current law and ends at the proposal, so no part of the cost is left over.
  claim result.laws[0] == Law.of(current)
  claim if not result.changes.is_empty() { result.laws[result.changes.size] == Law.of(proposal) }

  // The same rules, in any order, leave nothing to introduce.
  claim if has_same_rules(current, proposal) { result.changes.is_empty() }

  changes = find_changes(current, proposal)
  var laws: List<Law> = [Law.of(current)]
  for made in 1..changes.size {
    laws.push(Law.of(partway(current, proposal, changes[..made])))
  }

  if not changes.is_empty() { laws.push(Law.of(proposal)) }
  Plan { changes, laws }
}

pub spec fn has_same_rules(a: [Provision], b: [Provision]) -> Bool {
  (every provision in a { b.has(provision) }) and (every provision in b { a.has(provision) })
}

fn has_name(provisions: [Provision], name: Str) -> Bool {
  provisions.any(provision => provision.name == name)
}

// Changes come in the proposal's order, and repeals follow in the order of current law.
fn find_changes(current: [Provision], proposal: [Provision]) -> List<Change> {
  claim if has_same_rules(current, proposal) { result.is_empty() }

  var changes = List<Change>()
  for provision in proposal {
    if current.has(provision) { continue }
    action: Action = if has_name(current, provision.name) { :changed } else { :added }
    changes.push(Change { name: provision.name, action })
  }

  for provision in current {
    if not has_name(proposal, provision.name) {
      changes.push(Change { name: provision.name, action: :repealed })
    }
  }

  changes
}

// The rules in force when only these changes have been made.
fn partway(current: [Provision], proposal: [Provision], made: [Change]) -> List<Provision> {
  names = Set.of(made.map(change => change.name))
  current.filter(provision => not names.has(provision.name))
    + proposal.filter(provision => names.has(provision.name))
}
