// What the laws between current law and the proposal give each household.
part of plan

spec fn is_among(name: Str, made: [Change]) -> Bool { made.any(change => change.name == name) }

spec fn untouched(rules: [Provision], made: [Change]) -> [Provision] {
  rules.filter(provision => not is_among(provision.name, made))
}

spec fn stage(current: [Provision], proposal: [Provision], made: [Change]) -> [Provision] {
  untouched(current, made) + proposal.filter(provision => is_among(provision.name, made))
}

proof fn counts_stage(
  current: [Provision],
  proposal: [Provision],
  made: [Change],
  terms: Terms,
  profile: Profile,
) {
  claim givers(stage(current, proposal, made), terms, profile)
    == givers(untouched(current, made), terms, profile)
      + givers(proposal, terms, profile)
      - givers(untouched(proposal, made), terms, profile)
}

proof fn touches_one(
  rules: [Provision],
  made: [Change],
  next: Change,
  terms: Terms,
  profile: Profile,
) {
  require has_unique_names(rules)
  claim givers(untouched(rules, made), terms, profile)
    == givers(untouched(rules, made + [next]), terms, profile)
      + Int(not is_among(next.name, made) and terms_in(rules, next.name, profile) == terms)

  if rules.last() is some(last) {
    touches_one(rules[..rules.size - 1], made, next, terms, profile)
    prove rules == rules[..rules.size - 1] + [last]
  }
}

proof fn leaves_alone(
  before: Law,
  after: Law,
  current: [Provision],
  proposal: [Provision],
  made: [Change],
  next: Change,
  household: Household,
) {
  spec (first, second) = (stage(current, proposal, made), stage(current, proposal, made + [next]))
  spec profile = household.profile()

  require has_unique_names(current), has_unique_names(proposal)
  require before.is_made_of(first), after.is_made_of(second)
  require agree_on(next.name, current, proposal, profile)

  claim before.owed(household) == after.owed(household)

  prove every terms: Terms {
    givers(first, terms, profile) == givers(second, terms, profile)
  } by {
    counts_stage(current, proposal, made, terms, profile)
    counts_stage(current, proposal, made + [next], terms, profile)
    touches_one(current, made, next, terms, profile)
    touches_one(proposal, made, next, terms, profile)
  }

  tax.same_terms_same_tax(before, first, after, second, household)
}

// Each untouched provision in `a` that gives the terms has a namesake in `b` that does too.
proof fn has_namesakes(
  a: [Provision],
  b: [Provision],
  made: [Change],
  terms: Terms,
  profile: Profile,
) {
  require has_unique_names(a)
  require every provision in a {
    is_among(provision.name, made) or agree_on(provision.name, a, b, profile)
  }

  claim givers(untouched(a, made), terms, profile) <= givers(untouched(b, made), terms, profile)

  in_a = untouched(a, made).filter(provision => provision.terms_for(profile) == terms)
  in_b = untouched(b, made).filter(provision => provision.terms_for(profile) == terms)
  names = in_b.map(provision => provision.name)
  prove every provision in in_a { names.has(provision.name) } by {
    prove terms_in(a, provision.name, profile) == terms
    prove tax.named(b, provision.name) is some(namesake) and in_b.has(namesake)
  }

  pigeonhole(in_a, provision => provision.name, names)
}

// The provisions that are never touched may be split or ordered differently in the two files.
proof fn ends_at_proposal(
  law: Law,
  current: [Provision],
  proposal: [Provision],
  changes: [Change],
) {
  require has_unique_names(current), has_unique_names(proposal)
  require law.is_made_of(proposal), names_each_difference(changes, current, proposal)
  claim law.is_made_of(stage(current, proposal, changes))

  prove every profile: Profile {
    every terms: Terms {
      givers(stage(current, proposal, changes), terms, profile) == givers(proposal, terms, profile)
    }
  } by {
    // A provision that no step introduces is the same in both files.
    prove every provision in current + proposal {
      is_among(provision.name, changes) or agree_on(provision.name, current, proposal, profile)
    }

    has_namesakes(current, proposal, changes, terms, profile)
    has_namesakes(proposal, current, changes, terms, profile)
  }
}
