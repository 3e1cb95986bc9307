// Which of a law's lines a household gets.
part of tax

spec fn Law.draft(self) -> Draft {
  Draft {
    allowances: @allowances.value,
    brackets: @brackets.value,
    credits: @credits.value,
    refundable_credits: @refundable_credits.value,
  }
}

spec fn Draft.has_added(self, before: Draft, lines: [Covered<Terms>]) -> Bool {
  every profile: Profile {
    every terms: Terms {
      @copies_of(terms, profile)
        == before.copies_of(terms, profile) + covering(lines, profile).count_of(terms)
    }
  }
}

proof fn Law.has_brackets_in_order(self, profile: Profile) {
  claim are_in_order(covering(@brackets, profile))
}

// A line that covers the household comes straight after the earlier ones that do.
proof fn takes_its_turn(lines: [Covered<Bracket>], at: Int, profile: Profile) {
  require 0 <= at < lines.size

  spec (line, before) = (lines[at], covering(lines[..at], profile))
  claim covering(lines[..at + 1], profile).size == before.size + Int(line.coverage.has(profile))
  claim if line.coverage.has(profile) { covering(lines, profile).get(before.size) == line.terms }
}

// A household's tax depends only on the terms that it gets, and not on their order or other lines.
pub proof fn same_terms_same_tax(
  a: Law,
  first: [Provision],
  b: Law,
  second: [Provision],
  household: Household,
) {
  spec profile = household.profile()

  require a.is_made_of(first), b.is_made_of(second)
  require every terms: Terms {
    givers(first, terms, profile) == givers(second, terms, profile)
  }

  claim a.owed(household) == b.owed(household)

  prove every terms: Terms {
    a.draft().copies_of(terms, profile) == b.draft().copies_of(terms, profile)
  }

  prove every bracket: Bracket {
    covering(a.brackets, profile).count_of(bracket)
      == covering(b.brackets, profile).count_of(bracket)
  } by {
    prove a.draft().copies_of(:bracket(bracket), profile)
      == b.draft().copies_of(:bracket(bracket), profile)
  }

  prove every relief: Relief {
    have_alike(a.allowances, b.allowances, relief, profile)
      and have_alike(a.credits, b.credits, relief, profile)
      and have_alike(a.refundable_credits, b.refundable_credits, relief, profile)
  } by {
    prove a.draft().copies_of(:allowance(relief), profile)
      == b.draft().copies_of(:allowance(relief), profile)
    prove a.draft().copies_of(:credit(relief), profile)
      == b.draft().copies_of(:credit(relief), profile)
    prove a.draft().copies_of(:refundable_credit(relief), profile)
      == b.draft().copies_of(:refundable_credit(relief), profile)
  }

  // The same brackets can be in order in only one way.
  a.has_brackets_in_order(profile)
  b.has_brackets_in_order(profile)
  have_one_order(covering(a.brackets, profile), covering(b.brackets, profile))
  same_worth(a.allowances, b.allowances, household)
  same_worth(a.credits, b.credits, household)
  same_worth(a.refundable_credits, b.refundable_credits, household)
}

spec fn have_alike(
  a: [Covered<Relief>],
  b: [Covered<Relief>],
  relief: Relief,
  profile: Profile,
) -> Bool {
  covering(a, profile).count_of(relief) == covering(b, profile).count_of(relief)
}

proof fn have_one_order(a: [Bracket], b: [Bracket]) {
  require are_in_order(a), are_in_order(b), is_permutation(a, b)
  claim a == b

  permutation_sorted(a, b, (lower, upper) => not upper.can_precede(lower))
}

proof fn same_worth(a: [Covered<Relief>], b: [Covered<Relief>], household: Household) {
  spec profile = household.profile()

  require every relief: Relief { have_alike(a, b, relief, profile) }

  claim worth_of(a, household) == worth_of(b, household)

  prove is_permutation(covering(a, profile), covering(b, profile))
  prove worth_of(a, household) == covering(a, profile).sum(relief => relief.worth(household))
}
