// A slow and obvious scorekeeper, written from the description of the rules. It shares the
// program's records, and none of its functions but the arithmetic of Squares.
import ./coverage { Coverage }
import ./household { Household, Status }
import ./spread { Amounts, Spread, Squares }
import ./tally { Shift, Side, Tally }
import ./tax { Bracket, Provision, Relief, Terms }

fn nearest(ten_thousandths: i128) -> i128 {
  ten_thousandths.div_round(10_000, :half_up) else panic("the divisor isn't zero")
}

fn whole_worth(relief: Relief, household: Household) -> i128 {
  var full = i128(relief.amount)
  if relief.per is :adult { full *= household.adults }
  if relief.per is :child { full *= household.children }
  if household.income <= relief.phase_out.above { return full }
  lost = nearest(i128(household.income - relief.phase_out.above) * relief.phase_out.rate)
  if lost > full { 0 } else { full - lost }
}

fn worth(relief: Relief, household: Household) -> i128 {
  whole = whole_worth(relief, household)
  rising = relief.phase_in else return whole
  if household.income <= rising.above { return 0 }
  min(nearest(i128(household.income - rising.above) * rising.rate), whole)
}

fn covers(coverage: Coverage, household: Household) -> Bool {
  if household.children < coverage.fewest_children { return false }
  if household.children > coverage.most_children { return false }
  (coverage.statuses else [true; 5])[Int(household.filing)]
}

fn terms_given(provision: Provision, household: Household) -> Terms? {
  for line in provision.lines {
    if covers(line.coverage, household) { return line.terms }
  }

  none
}

// Terms can only change at a number of children where some line starts or stops.
fn is_same(a: Provision, b: Provision) -> Bool {
  if a.name != b.name { return false }
  for line in a.lines + b.lines {
    for children in [line.coverage.fewest_children, line.coverage.most_children +% 1] {
      for filing in Status.all {
        household = Household { income: 0, weight: 0, adults: 0, children, filing }
        if terms_given(a, household) != terms_given(b, household) { return false }
      }
    }
  }

  true
}

fn tax_under(rules: [Provision], household: Household) -> i128 {
  var taxable = i128(household.income), credits: i128 = 0, refunds: i128 = 0
  var brackets = List<Bracket>()
  for rule in rules {
    terms = terms_given(rule, household) else continue
    match terms {
      :bracket(bracket) => brackets.push(bracket)
      :allowance(relief) => taxable -= worth(relief, household)
      :credit(relief) => credits += worth(relief, household)
      :refundable_credit(relief) => refunds += worth(relief, household)
    }
  }

  var exact: i128 = 0
  for threshold in Set.of(brackets.map(bracket => Int(bracket.above))) {
    var rate = 0, end = taxable
    for bracket in brackets {
      if bracket.above == threshold { rate = max(rate, bracket.rate) }
      if bracket.above > threshold { end = min(end, bracket.above) }
    }

    if end > threshold { exact += (end - threshold) * rate }
  }

  max(nearest(exact) - credits, 0) - refunds
}

// The rules in force before any provision is introduced, and after each one.
pub fn stages(current: [Provision], proposal: [Provision]) -> List<List<Provision>> {
  var rules = copy current, all: List<List<Provision>> = [copy current]
  for provision in proposal {
    if current.any(rule => is_same(rule, provision)) { continue }
    rules.retain(rule => rule.name != provision.name)
    rules.push(provision)
    all.push(rules)
  }

  for provision in current {
    if proposal.any(rule => rule.name == provision.name) { continue }
    rules.retain(rule => rule.name != provision.name)
    all.push(rules)
  }

  all
}

pub fn tenth_of(household: Household, everyone: [Household]) -> Int {
  var below: i128 = 0, level: i128 = 0, total: i128 = 0
  for other in everyone {
    if other.income < household.income { below += other.weight }
    if other.income == household.income { level += other.weight }
    total += other.weight
  }

  Int(10 * (2 * below + level) / (2 * total))
}

fn add_amount(edit spread: Spread, amount: i128) {
  spread.sum += amount.abs()
  spread.squares = spread.squares.plus(Squares.of(amount))
}

fn add_cents(edit amounts: Amounts, cents: i128) {
  add_amount(edit amounts.spread, cents)
  if cents.abs() > amounts.largest { amounts.largest = cents.abs() }
}

fn count_in(edit side: Side, household: Household, cents: i128) {
  side.sample += 1
  add_amount(edit side.weights, household.weight)
  add_cents(edit side.changes, cents)
}

fn record(edit shift: Shift, household: Household, before: i128, after: i128) {
  change = nearest(after * household.weight) - nearest(before * household.weight)
  if after < before { count_in(edit shift.winners, household, -change) }
  if after > before { count_in(edit shift.losers, household, change) }
}

pub fn tally_of(households: [Household], stages: [List<Provision>]) -> Tally {
  var revenues = List.filled(stages.size, i128(0))
  var steps = List.filled(stages.size - 1, Shift {}), overall = Shift {}
  var weights = Spread {}, current_taxes = Amounts {}, proposed_taxes = Amounts {}
  for household in households {
    taxes = stages.map(rules => tax_under(rules, household))
    for at, owed in taxes {
      revenues[at] += nearest(owed * household.weight)
      if at > 0 { record(edit steps[at - 1], household, taxes[at - 1], owed) }
    }

    record(edit overall, household, taxes[0], taxes[taxes.size - 1])
    add_amount(edit weights, household.weight)
    add_cents(edit current_taxes, nearest(taxes[0] * household.weight))
    add_cents(edit proposed_taxes, nearest(taxes[taxes.size - 1] * household.weight))
  }

  Tally {
    sample: households.size,
    weights,
    revenues,
    steps,
    overall,
    current_taxes,
    proposed_taxes,
  }
}
