// What a set of rules is, and the tax that it charges one household.
part proofs/tax

import ./coverage { Covered, covering }
import ./household { Household, Profile }
import ./units { Cents, Income, Rate, nearest }

// Taxable income above the threshold is taxed at this rate, until the next bracket begins.
pub data Bracket { above: Cents, rate: Rate }

// Two brackets can share a threshold while a proposal is partly introduced. The one with the higher
// rate then comes last and applies, so the order of the provisions never affects the tax.
pub Bracket is Ordered

pub type Per = household | adult | child

// A relief shrinks by this share of the household's income above the threshold.
pub data PhaseOut { above: Cents, rate: Rate }

// A relief is worth no more than this share of the household's income above the threshold.
pub data PhaseIn { above: Cents, rate: Rate }

// The size of an allowance or a credit.
pub data Relief {
  amount: Cents,
  per: Per,
  phase_in: PhaseIn? = none,
  phase_out: PhaseOut = PhaseOut { above: 0, rate: 0 },
}

pub type Terms =
  | bracket(Bracket)
  | allowance(Relief)          // comes off income, down to zero
  | credit(Relief)             // comes off tax, down to zero
  | refundable_credit(Relief)  // comes off tax, and any excess is paid out

// The name includes the kind, as in "child credit", and is unique within a set of rules.
pub type Provision { pub readonly name: Text, pub readonly lines: List<Covered<Terms>> }
  // No two lines cover the same household.
  claim every later, line in @lines {
    every earlier in 0..later { not @lines[earlier].coverage.overlaps(line.coverage) }
  }

pub fn Provision.new(name: Str, line: Covered<Terms>) -> Provision {
  Provision { name, lines: [line] }
}

// Adds the line, or else returns the position of one that could cover the same household.
pub fn Provision.add(edit self, line: Covered<Terms>) -> Size? {
  claim @name == old @name
  claim match result {
    some(at) =>
      @lines == old @lines and at < @lines.size and @lines[at].coverage.overlaps(line.coverage)
    none => @lines == old @lines + [line]
  }

  clash = @lines.find_where(earlier => earlier.coverage.overlaps(line.coverage))
  if clash is none { @lines.push(line) }
  clash
}

pub fn Provision.terms_for(self, profile: Profile) -> Terms? {
  // A household gets the one line that covers it, or none.
  claim covering(@lines, profile) == if result is some(terms) { [terms] } else { [] }

  @lines.first_where(line => line.coverage.has(profile))?.terms
}

pub spec fn has_unique_names(rules: [Provision]) -> Bool {
  every later in 0..rules.size {
    every earlier in 0..later { rules[earlier].name != rules[later].name }
  }
}

pub fn named(provisions: [Provision], name: Str) -> read Provision? {
  provisions.first_where(provision => provision.name == name)
}

// A set of rules, arranged in the order that they're applied. Its copies share their lists.
pub type Law {
  pub readonly allowances: Frozen<List<Covered<Relief>>>,
  pub readonly brackets: Frozen<List<Covered<Bracket>>>,
  pub readonly credits: Frozen<List<Covered<Relief>>>,
  pub readonly refundable_credits: Frozen<List<Covered<Relief>>>,
}
  claim every at in 1..@brackets.size { @brackets[at - 1].terms.can_precede(@brackets[at].terms) }

// Of two brackets at one threshold, the higher rate comes last, and so applies.
spec fn Bracket.can_precede(self, upper: Bracket) -> Bool {
  @above < upper.above or (@above == upper.above and @rate <= upper.rate)
}

pub spec fn are_in_order(brackets: [Bracket]) -> Bool {
  every at in 1..brackets.size { brackets[at - 1].can_precede(brackets[at]) }
}

// Whether each household gets its own line of each provision once, and nothing else.
pub spec fn Law.is_made_of(self, provisions: [Provision]) -> Bool {
  opaque

  every profile: Profile {
    every terms: Terms {
      @draft().copies_of(terms, profile) == givers(provisions, terms, profile)
    }
  }
}

// How many of the provisions give a household these terms.
pub spec fn givers(provisions: [Provision], terms: Terms, profile: Profile) -> Int {
  provisions.count(provision => provision.terms_for(profile) == terms)
}

pub fn Law.of(provisions: [Provision]) -> Law {
  claim result.is_made_of(provisions)

  var draft = Draft {}
  for at, provision in provisions {
    invariant every profile: Profile {
      every terms: Terms {
        draft.copies_of(terms, profile) == givers(provisions[..at], terms, profile)
      }
    }

    draft.add_all(provision.lines)
  }

  draft.into_law()
}

// A law whose lines are still being gathered.
data Draft {
  allowances: List<Covered<Relief>> = [],
  brackets: List<Covered<Bracket>> = [],
  credits: List<Covered<Relief>> = [],
  refundable_credits: List<Covered<Relief>> = [],
}

spec fn Draft.copies_of(self, terms: Terms, profile: Profile) -> Int {
  match terms {
    :bracket(bracket) => covering(@brackets, profile).count_of(bracket)
    :allowance(relief) => covering(@allowances, profile).count_of(relief)
    :credit(relief) => covering(@credits, profile).count_of(relief)
    :refundable_credit(relief) => covering(@refundable_credits, profile).count_of(relief)
  }
}

fn Draft.add_all(edit self, lines: [Covered<Terms>]) {
  claim @has_added(old self, lines)

  for at, line in lines {
    invariant @has_added(old self, lines[..at])

    @add(line)
  }
}

fn Draft.add(edit self, line: Covered<Terms>) {
  claim every profile: Profile {
    every terms: Terms {
      @copies_of(terms, profile)
        == (old self).copies_of(terms, profile)
          + Int(line.coverage.has(profile) and line.terms == terms)
    }
  }

  coverage = line.coverage
  match line.terms {
    :bracket(terms) => @brackets.push(Covered { terms, coverage })
    :allowance(terms) => @allowances.push(Covered { terms, coverage })
    :credit(terms) => @credits.push(Covered { terms, coverage })
    :refundable_credit(terms) => @refundable_credits.push(Covered { terms, coverage })
  }
}

fn Draft.into_law(take self) -> Law {
  claim result.draft().has_added(old self, [])

  @brackets.sort_by(line => line.terms)
  Law {
    allowances: Frozen.of(@allowances),
    brackets: Frozen.of(@brackets),
    credits: Frozen.of(@credits),
    refundable_credits: Frozen.of(@refundable_credits),
  }
}

// The tax as README.md describes it, in exact arithmetic. Both `Law.tax` and the formulas that the
// command runs are proved to give this.
pub spec fn Law.owed(self, household: Household) -> Int {
  opaque

  brackets = covering(@brackets, household.profile())
  taxable = max(household.income, 0) - worth_of(@allowances, household)
  gross = nearest(shares_of(brackets, brackets.size, taxable))
  max(gross - worth_of(@credits, household), 0) - worth_of(@refundable_credits, household)
}

pub spec fn worth_of(reliefs: [Covered<Relief>], household: Household) -> Int {
  claim result >= 0

  reliefs.sum(line => {
    if line.coverage.has(household.profile()) { line.terms.worth(household) } else { 0 }
  })
}

pub spec fn Relief.worth(self, household: Household) -> Int {
  claim result >= 0

  full = match @per {
    :household => Int(@amount)
    :adult => @amount * household.adults
    :child => @amount * household.children
  }

  whole = max(full - nearest(max(household.income - @phase_out.above, 0) * @phase_out.rate), 0)
  rising = @phase_in else return whole
  min(whole, nearest(max(household.income - rising.above, 0) * rising.rate))
}

// What the first few brackets take, in ten-thousandths of a cent.
pub spec fn shares_of(brackets: [Bracket], count: Int, taxable: Int) -> Int {
  claim result >= 0
  claim if taxable <= 0 { result == 0 }

  if count <= 0 or count > brackets.size { return 0 }
  bracket = brackets[count - 1]
  top = if count < brackets.size { min(taxable, brackets[count].above) } else { taxable }
  shares_of(brackets, count - 1, taxable) + max(top - bracket.above, 0) * bracket.rate
}

fn Relief.value(self, household: Household) -> i128 {
  claim result >= 0
  claim result == @worth(household)

  // A credit that phases in never pays more than the income that it's a share of.
  claim if @phase_in is some(rising) { result <= max(household.income - rising.above, 0) }

  count = match @per {
    :household => 1
    :adult => Int(household.adults)
    :child => Int(household.children)
  }

  lost = share_above(household.income, @phase_out.above, @phase_out.rate)
  whole = max(i128(@amount) * count - lost, 0)
  rising = @phase_in else return whole
  min(whole, share_above(household.income, rising.above, rising.rate))
}

inline fn share_above(income: Income, above: Cents, rate: Rate) -> i128 {
  if income <= above { 0 } else { units.rounded(i128(income - above) * rate) }
}

fn total_value(reliefs: [Covered<Relief>], household: Household) -> i128 {
  claim result >= 0
  claim if covering(reliefs, household.profile()).is_empty() { result == 0 }
  claim result == worth_of(reliefs, household)

  var total: i128 = 0
  for line in reliefs {
    if line.coverage.has(household.profile()) { total += line.terms.value(household) }
  }

  total
}

// The brackets' shares are added up exactly, and rounded once.
fn Law.bracket_tax(self, taxable: i128, profile: Profile) -> i128 {
  spec own = covering(@brackets, profile)
  require taxable >= 0
  claim 0 <= result <= taxable
  claim result == nearest(shares_of(own, own.size, taxable))

  proof @has_brackets_in_order(profile)
  var untaxed = taxable, exact: i128 = 0
  for at, line in reverse @brackets {
    spec left = covering(@brackets[..at], profile).size

    invariant untaxed == if left < own.size { min(taxable, own[left].above) } else { taxable }
    invariant exact == shares_of(own, own.size, taxable) - shares_of(own, left, taxable)
    invariant 0 <= exact <= (taxable - untaxed) * units.one

    bracket = line.terms
    proof takes_its_turn(@brackets, at, profile)
    if untaxed > bracket.above and line.coverage.has(profile) {
      exact += (untaxed - bracket.above) * bracket.rate
      untaxed = bracket.above
    }
  }

  units.rounded(exact)
}

// The household's tax in cents, which is negative if it's paid a refund.
pub fn Law.tax(self, household: Household) -> i128 {
  // Nobody owes more than their income, and only a refundable credit pays money out.
  claim result <= max(household.income, 0)
  claim if covering(@refundable_credits, household.profile()).is_empty() { result >= 0 }
  claim result == @owed(household)

  taxable = max(i128(household.income) - total_value(@allowances, household), 0)
  owed = max(@bracket_tax(taxable, household.profile()) - total_value(@credits, household), 0)
  owed - total_value(@refundable_credits, household)
}
