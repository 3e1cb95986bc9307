// What a set of rules is, and the tax that it charges one household.
import ./household { Household }
import ./units { Cents, Income, Rate, nearest }

// Taxable income above the threshold is taxed at this rate, until the next bracket begins.
pub data Bracket { above: Cents, rate: Rate }

// Two brackets can share a threshold while a proposal is partly introduced. The one with the higher
// rate then comes last and applies, so the order of the provisions never affects the tax.
pub Bracket is Ordered

pub type Per = household | adult | child

// A relief shrinks by this share of the household's income above the threshold.
pub data PhaseOut { above: Cents, rate: Rate }

// A relief is worth no more than this share of the household's income above the threshold.
pub data PhaseIn { above: Cents, rate: Rate }

// The size of an allowance or a credit.
pub data Relief {
  amount: Cents,
  per: Per,
  phase_in: PhaseIn? = none,
  phase_out: PhaseOut = PhaseOut { above: 0, rate: 0 },
}

pub type Terms =
  | bracket(Bracket)
  | allowance(Relief)          // comes off income, down to zero
  | credit(Relief)             // comes off tax, down to zero
  | refundable_credit(Relief)  // comes off tax, and any excess is paid out

// The name includes the kind, as in "child credit", and is unique within a set of rules.
pub data Provision { name: Text, terms: Terms }

pub spec fn has_unique_names(rules: [Provision]) -> Bool {
  every later in 0..rules.size {
    every earlier in 0..later { rules[earlier].name != rules[later].name }
  }
}

// A set of rules, arranged in the order that they're applied.
pub type Law {
  pub readonly allowances: List<Relief>,
  pub readonly brackets: List<Bracket>,
  pub readonly credits: List<Relief>,
  pub readonly refundable_credits: List<Relief>,
}
  claim every at in 1..@brackets.size { @brackets[at - 1].above <= @brackets[at].above }

  // Of two brackets at one threshold, the higher rate applies.
  claim every at in 1..@brackets.size {
    @brackets[at - 1].above < @brackets[at].above or @brackets[at - 1].rate <= @brackets[at].rate
  }

spec fn Law.copies_of(self, terms: Terms) -> Int {
  match terms {
    :bracket(bracket) => @brackets.count_of(bracket)
    :allowance(relief) => @allowances.count_of(relief)
    :credit(relief) => @credits.count_of(relief)
    :refundable_credit(relief) => @refundable_credits.count_of(relief)
  }
}

pub fn Law.of(provisions: [Provision]) -> Law {
  // Each provision is in the law once, and nothing else is.
  claim every terms: Terms {
    result.copies_of(terms) == provisions.count(rule => rule.terms == terms)
  }

  var allowances = List<Relief>(), brackets = List<Bracket>()
  var credits = List<Relief>(), refundable_credits = List<Relief>()
  for provision in provisions {
    match provision.terms {
      :bracket(bracket) => brackets.push(bracket)
      :allowance(relief) => allowances.push(relief)
      :credit(relief) => credits.push(relief)
      :refundable_credit(relief) => refundable_credits.push(relief)
    }
  }

  brackets.sort()
  Law { allowances, brackets, credits, refundable_credits }
}

// The tax as README.md describes it, in exact arithmetic. Both `Law.tax` and the formulas that the
// command runs are proved to give this.
pub spec fn Law.owed(self, household: Household) -> Int {
  opaque

  taxable = max(household.income, 0) - worth_of(@allowances, household)
  gross = nearest(shares_of(@brackets, @brackets.size, taxable))
  max(gross - worth_of(@credits, household), 0) - worth_of(@refundable_credits, household)
}

pub spec fn worth_of(reliefs: [Relief], household: Household) -> Int {
  claim result >= 0

  reliefs.sum(relief => relief.worth(household))
}

pub spec fn Relief.worth(self, household: Household) -> Int {
  claim result >= 0

  full = match @per {
    :household => Int(@amount)
    :adult => @amount * household.adults
    :child => @amount * household.children
  }

  whole = max(full - nearest(max(household.income - @phase_out.above, 0) * @phase_out.rate), 0)
  rising = @phase_in else return whole
  min(whole, nearest(max(household.income - rising.above, 0) * rising.rate))
}

// What the first few brackets take, in ten-thousandths of a cent.
pub spec fn shares_of(brackets: [Bracket], count: Int, taxable: Int) -> Int {
  claim result >= 0
  claim if taxable <= 0 { result == 0 }

  if count <= 0 or count > brackets.size { return 0 }
  bracket = brackets[count - 1]
  top = if count < brackets.size { min(taxable, brackets[count].above) } else { taxable }
  shares_of(brackets, count - 1, taxable) + max(top - bracket.above, 0) * bracket.rate
}

fn Relief.value(self, household: Household) -> i128 {
  claim result >= 0
  claim result == @worth(household)

  count = match @per {
    :household => 1
    :adult => Int(household.adults)
    :child => Int(household.children)
  }

  lost = share_above(household.income, @phase_out.above, @phase_out.rate)
  whole = max(i128(@amount) * count - lost, 0)
  rising = @phase_in else return whole
  min(whole, share_above(household.income, rising.above, rising.rate))
}

inline fn share_above(income: Income, above: Cents, rate: Rate) -> i128 {
  units.rounded(i128(max(income - above, 0)) * rate)
}

fn total_value(reliefs: [Relief], household: Household) -> i128 {
  claim result >= 0
  claim if reliefs.is_empty() { result == 0 }
  claim result == worth_of(reliefs, household)

  var total: i128 = 0
  for relief in reliefs { total += relief.value(household) }
  total
}

// The brackets' shares are added up exactly, and rounded once.
fn Law.bracket_tax(self, taxable: i128) -> i128 {
  require taxable >= 0
  claim 0 <= result <= taxable
  claim result == nearest(shares_of(@brackets, @brackets.size, taxable))

  var untaxed = taxable, exact: i128 = 0
  for at, bracket in reverse @brackets {
    invariant untaxed
      == if at < @brackets.size { min(taxable, @brackets[at].above) } else { taxable }
    invariant exact
      == shares_of(@brackets, @brackets.size, taxable) - shares_of(@brackets, at, taxable)
    invariant 0 <= exact <= (taxable - untaxed) * units.one

    if untaxed > bracket.above {
      exact += (untaxed - bracket.above) * bracket.rate
      untaxed = bracket.above
    }
  }

  units.rounded(exact)
}

// The household's tax in cents, which is negative if it's paid a refund.
pub fn Law.tax(self, household: Household) -> i128 {
  // Nobody owes more than their income, and only a refundable credit pays money out.
  claim result <= max(household.income, 0)
  claim if @refundable_credits.is_empty() { result >= 0 }
  claim result == @owed(household)

  taxable = max(i128(household.income) - total_value(@allowances, household), 0)
  owed = max(@bracket_tax(taxable) - total_value(@credits, household), 0)
  owed - total_value(@refundable_credits, household)
}
