// Reduces a series of laws to the arithmetic that's left for one class of households.
//
// Within a class, most reliefs are constants, one bracket usually applies, and the laws have much
// of the rest in common. Each amount here has bounds, which are its values at the class's lowest
// and highest incomes unless a credit is phasing in.
part proofs/formula

import ./coverage { Coverage, Covered, covering }
import ./household { Household, Profile }
import ./tax { Bracket, Law, Per, PhaseIn, Relief, are_in_order, shares_of, worth_of }
import ./units { Cents, Rate, nearest, one }

// The most that an income, or all of a household's reliefs, can come to in a formula: $21 million.
pub const max_lane_cents = (1 << 31) - 1

// The most that any number in a formula can come to, in ten-thousandths of a cent.
pub const max_exact = 2 * max_lane_cents * one

// Households of one size and status, with incomes in a range. No rule tells a negative income from
// zero.
pub data Class { adults: u8, profile: Profile, lowest: Int, highest: Int }
  where 0 <= lowest <= highest <= max_lane_cents

pub spec fn Class.has(self, household: Household) -> Bool {
  household.adults == @adults
    and household.profile() == @profile
    and @lowest <= max(household.income, 0) <= @highest
}

pub spec fn Class.span(self) -> Int { @highest - @lowest }

fn Class.count(self, per: Per) -> u8 {
  match per {
    :household => 1
    :adult => @adults
    :child => @profile.children
  }
}

// A column has a number for each household, which is never negative.
pub const zero_column = 0
pub const income_column = 1
pub const first_ramp_column = 2

// A household's amount is `start` plus its number in the column, which is at most `span`.
pub data Amount { start: Int = 0, span: Int = 0, column: u32 = zero_column }

fn Amount.end(self) -> Int { @start + @span }

// Makes a column from two earlier ones. Dividing rounds down:
//
//     base + factor * ((source * rate + shift) / one).clamp(0, width)
pub data Ramp {
  base: u32,
  source: u32,
  factor: u16,
  rate: i16,
  is_straight: Bool,  // The factor is one, and the clamp changes nothing.
  shift: Int,
  width: Int,
}

spec fn Ramp.quotient(self, source: Int) -> Int { (source * @rate + @shift).floor_div(one) }
pub spec fn Ramp.height(self, source: Int) -> Int { min(max(@quotient(source), 0), @width) }

// Whether the lanes' arithmetic stays in range for this number, and any shortcut is a fair one.
pub spec fn Ramp.can_take(self, source: Int) -> Bool {
  0 <= source <= max_exact
    and -one <= @rate <= one
    and -max_exact <= source * @rate <= max_exact
    and -max_exact <= @shift <= max_exact
    and 0 < @width * @factor <= max_exact
    and if @is_straight { @factor == 1 and @quotient(source) == @height(source) }
}

// A column's number, for an income that's `offset` above the class's lowest.
pub spec fn number_in(ramps: [Ramp], column: Int, offset: Int) -> Int {
  decreases max(column, 0)

  if column == income_column { return offset }
  ramp = ramps.get(column - first_ramp_column) else return 0
  if ramp.base >= column or ramp.source >= column { return 0 }
  number_in(ramps, ramp.base, offset)
    + ramp.factor * ramp.height(number_in(ramps, ramp.source, offset))
}

// Whether each ramp is made from earlier columns, and can take every number that it will be given.
pub spec fn stay_in_range(ramps: [Ramp], class: Class) -> Bool {
  every at, ramp in ramps {
    max(ramp.base, ramp.source) < first_ramp_column + at and every offset in 0..=class.span() {
      ramp.can_take(number_in(ramps, ramp.source, offset))
        and 0 <= number_in(ramps, first_ramp_column + at, offset) <= max_exact
    }
  }
}

// `taxes` has the tax under each law, and none of them is further from zero than `largest_tax`.
pub data Formula { ramps: List<Ramp>, taxes: List<Amount>, largest_tax: Int, lowest_income: i32 }

// Whether this gives the whole class its tax under each law, in numbers that fit the lanes.
pub spec fn Formula.is_for(self, class: Class, laws: [Law]) -> Bool {
  (every at, law in laws {
    every household: Household {
      if class.has(household) { @gives_tax(at, law, household) }
    }
  })
    and (@lowest_income, @taxes.size) == (class.lowest, laws.size)
    and stay_in_range(@ramps, class)
    and 0 <= @largest_tax <= max_lane_cents
    and every owed in @taxes {
      owed.column < first_ramp_column + @ramps.size and owed.start.abs() <= max_lane_cents
    }
}

// Whether this gives the household its tax under the law at that index.
pub spec fn Formula.gives_tax(self, at: Int, law: Law, household: Household) -> Bool {
  owed = @taxes.get(at) else return false
  offset = max(household.income, 0) - @lowest_income
  owed.start + number_in(@ramps, owed.column, offset) == law.owed(household)
    and law.owed(household).abs() <= @largest_tax
}

// The tax on the income up to `above` is `exact_below` ten-thousandths of a cent.
data Rung { above: Int, rate: Rate, exact_below: Int }

// One household's brackets, with their running totals. The first rung is below any taxable income.
type Ladder { brackets: ProofOnly<List<Bracket>>, rungs: List<Rung> }
  claim are_in_order(@brackets)
  claim @rungs.size == @brackets.size + 1 and are_rungs_of(@rungs, @brackets)

spec fn are_rungs_of(rungs: [Rung], brackets: [Bracket]) -> Bool {
  rungs.size <= brackets.size + 1 and every at, rung in rungs {
    if at == 0 {
      rung == Rung { above: -units.max_cents, rate: 0, exact_below: 0 }
    } else {
      rung.above == brackets[at - 1].above
        and rung.rate == brackets[at - 1].rate
        and rung.exact_below == shares_of(brackets, at - 1, rung.above)
    }
  }
}

fn Ladder.of(law: Law, profile: Profile) -> Ladder {
  claim result.brackets == covering(law.brackets, profile)

  brackets = law.brackets.filter(line => line.coverage.has(profile)).map(line => line.terms)
  var last = Rung { above: -units.max_cents, rate: 0, exact_below: 0 }
  var rungs: List<Rung> = [last]
  for at, bracket in brackets {
    invariant rungs.size == at + 1 and rungs[at] == last and are_rungs_of(rungs, brackets)

    proof if at > 0 {
      lower_brackets_are_full(brackets, at - 1, bracket.above, last.above)
    }

    exact_below = last.exact_below + (bracket.above - last.above) * last.rate
    last = Rung { above: bracket.above, rate: bracket.rate, exact_below }
    rungs.push(last)
  }

  Ladder { brackets: proof_only(brackets), rungs }
}

// A law. If every household has the same brackets, their ladder is made just once.
pub type Schedule { pub readonly law: Law, common: Ladder? }
  claim if @common is some(ladder) {
    every profile: Profile { ladder.brackets == covering(@law.brackets, profile) }
  }

pub fn Schedule.of(law: Law) -> Schedule {
  claim result.law == law

  if law.brackets.any(line => line.coverage != Coverage {}) {
    return Schedule { law, common: none }
  }

  Schedule { law, common: Ladder.of(law, Profile { filing: :single, children: 0 }) }
}

// Returns none if a law's reliefs come to more than `max_lane_cents` for this class.
pub fn Formula.of(class: Class, schedules: [Schedule]) -> Formula? {
  // Every household of the class gets its exact tax under each law.
  claim if result is some(formula) {
    formula.is_for(class, schedules.map(schedule => schedule.law))
  }

  var builder = Builder { class }, taxes = List<Amount>(), largest_tax = 0
  taxes.reserve(schedules.size)
  for schedule in schedules {
    // A later law only adds columns, so the earlier taxes stay right.
    invariant every done, earlier in taxes {
      builder.is_tax(earlier, schedules[done].law)
        and -largest_tax <= earlier.start
        and earlier.start + earlier.span <= largest_tax
    }

    owed = try builder.tax(schedule)
    largest_tax = max(largest_tax, max(-owed.start, owed.end()))
    taxes.push(owed)
  }

  prove every schedule in schedules {
    every household: Household {
      if class.has(household) {
        schedule.law.owed(household)
          == schedule.law.owed(class.household(max(household.income, 0) - class.lowest))
      }
    }
  } by {
    class.stands_for(household, schedule.law)
  }

  Formula { ramps: builder.ramps, taxes, largest_tax, lowest_income: i32(class.lowest) }
}

// Stands for `(source * rate + shift) / one`, rounded down.
data Line { source: Amount, rate: Rate = one, shift: Int = 0 }

// Laws that need the same ramp share its column.
type Builder { class: Class, ramps: List<Ramp> = [], columns: Map<Ramp, u32> = Map() }
  claim every ramp, column in @columns { @ramps.get(column - first_ramp_column) == ramp }
  claim stay_in_range(@ramps, @class)

// Returns `base + factor * line.clamp(0, most)`.
fn Builder.add(edit self, base: Amount, line: Line, most: Int, factor: Rate = 1) -> Amount {
  proved require @has(base) and @has(line.source) and most >= 0
  proved require line.source.span * line.rate <= max_exact
  proved require base.span + factor * (line.clamped(most, line.source.span) - line.clamped(most, 0))
    <= max_exact
  claim @extends(old self) and @has(result)
  claim result.start == base.start + factor * line.clamped(most, 0)
  claim result.start + result.span
    == base.start + base.span + factor * line.clamped(most, line.source.span)
  claim every offset in 0..=@class.span() {
    @value(result, offset)
      == (old self).value(base, offset)
        + factor * min(max((old self).quotient(line, offset), 0), most)
  }

  (first, ramp) = line.ramp(base, most, factor)
  sum = Amount { ..base, start: base.start + factor * first, span: base.span + factor * ramp.width }
  if sum.span == base.span { return sum }
  if base.span == 0 and factor == 1 and line.rate == one and ramp.width == line.source.span {
    return Amount { ..sum, column: line.source.column }
  }

  Amount { ..sum, column: @column_for(ramp) }
}

// Returns where the clamped line starts, and a ramp that adds its rise from there to the base.
inline fn Line.ramp(self, base: Amount, most: Int, factor: Rate) -> (Int, Ramp) {
  proved require most >= 0 and 0 <= @source.span <= max_exact and @source.span * @rate <= max_exact
  claim result.0 == @clamped(most, 0) and result.0 + result.1.width == @clamped(most, @source.span)
  claim result.1.width >= 0 and result.1.follows(self, most)

  exact_start = @source.start * @rate + @shift
  exact_end = exact_start + @source.span * @rate
  first = min(max(exact_start, 0) / one, most)
  ramp = Ramp {
    base: base.column,
    factor: u16(factor),
    source: @source.column,
    rate: i16(@rate),
    is_straight: factor == 1 and exact_start >= 0 and exact_end / one <= most,
    shift: exact_start - first * one,
    width: min(max(exact_end, 0) / one, most) - first,
  }

  (first, ramp)
}

// The new column is the old one upside down, so it isn't negative either.
fn Builder.negate(edit self, amount: Amount) -> Amount {
  proved require @has(amount) and amount.span <= 2 * max_lane_cents
  claim @extends(old self) and @has(result)
  claim result.start == -(amount.start + amount.span) and result.span == amount.span
  claim every offset in 0..=@class.span() {
    @value(result, offset) == -(old self).value(amount, offset)
  }

  if amount.span == 0 { return Amount { start: -amount.start } }
  ramp = Ramp {
    base: zero_column,
    source: amount.column,
    factor: 1,
    rate: -one,
    is_straight: true,
    shift: amount.span * one,
    width: amount.span,
  }

  Amount { start: -amount.end(), span: amount.span, column: @column_for(ramp) }
}

fn Builder.column_for(edit self, ramp: Ramp) -> u32 {
  spec before = old @ramps
  proved require max(ramp.base, ramp.source) < first_ramp_column + @ramps.size
  proved require every offset in 0..=@class.span() {
    ramp.can_take(number_in(before, ramp.source, offset))
      and 0 <= ramp.number(before, offset) <= max_exact
  }

  claim @extends(old self) and result < first_ramp_column + @ramps.size
  claim every offset in 0..=@class.span() {
    number_in(@ramps, result, offset) == ramp.number(before, offset)
  }

  if @columns.get(ramp) is some(column) { return column }
  column = u32(first_ramp_column + @ramps.size)
  proof keeps_columns(@ramps, ramp)
  @ramps.push(ramp)
  @columns[ramp] = column
  column
}

fn Builder.income(self) -> Amount {
  claim @has(result) and result.start == @class.lowest and result.span == @class.span()
  claim every offset in 0..=@class.span() { number_in(@ramps, result.column, offset) == offset }

  span = @class.highest - @class.lowest
  Amount { start: @class.lowest, span, column: if span == 0 { zero_column } else { income_column } }
}

// Takes each relief's full value off `from` and `room`, and adds back the part that isn't given.
fn Builder.subtract(
  edit self,
  from: Amount,
  reliefs: [Covered<Relief>],
  edit room: Int,
) -> Amount? {
  proved require @has(from) and from.span <= max_lane_cents and 0 <= room <= max_lane_cents
  claim @extends(old self) and 0 <= room <= old room
  claim if result is some(rest) { @is_less_reliefs(rest, from, reliefs, old room - room) }

  var rest = from
  for at, line in reliefs {
    invariant @is_less_reliefs(rest, from, reliefs[..at], old room - room)

    if not line.coverage.has(@class.profile) { continue }
    relief = line.terms
    full = relief.amount * @class.count(relief.per)
    if full > room { return none }
    room -= full
    rest = @subtract_one(rest, relief, full)
  }

  rest
}

inline fn Builder.subtract_one(edit self, from: Amount, relief: Relief, full: Int) -> Amount {
  proved require @has(from) and from.span + full <= max_exact and full <= max_lane_cents
  proved require full == relief.amount * @class.count(relief.per)
  claim @extends(old self) and @is_less_reliefs(result, from, [Covered { terms: relief }], full)

  lost = @share_above(relief.phase_out.above, relief.phase_out.rate)
  withheld = match relief.phase_in {
    some(rising) => @withheld(rising, lost, full)
    none => lost
  }

  @add(Amount { ..from, start: from.start - full }, withheld, full)
}

inline fn Builder.share_above(self, above: Cents, rate: Rate) -> Line {
  Line { source: @income(), rate, shift: one / 2 - above * rate }
}

// The greater of the part of a credit that's `lost` to its phase-out, and the part that has yet to
// phase in.
fn Builder.withheld(edit self, rising: PhaseIn, lost: Line, full: Int) -> Line {
  proved require @has_cents(lost.source) and 0 <= full <= max_lane_cents
  claim @extends(old self) and @has(result.source) and result.source.span * result.rate <= max_exact
  claim every offset in 0..=@class.span() {
    earned = nearest(max(@class.lowest + offset - rising.above, 0) * rising.rate)
    @quotient(result, offset).clamp(0, full)
      == max((old self).quotient(lost, offset), full - earned).clamp(0, full)
  }

  earned_less_full = @add(Amount { start: -full }, @share_above(rising.above, rising.rate), full)
  if earned_less_full.start == 0 { return lost }

  unearned = @negate(earned_less_full)
  lost_less_unearned = @add(earned_less_full, lost, full)
  Line { source: @add(unearned, Line { source: lost_less_unearned }, full) }
}

fn Builder.bracket_tax(edit self, taxable: Amount, ladder: Ladder) -> Line {
  proved require @has_cents(taxable)
  claim @extends(old self) and @has(result.source) and result.source.span * result.rate <= max_exact
  claim every offset in 0..=@class.span() {
    @quotient(result, offset) == nearest(ladder.exact_tax((old self).value(taxable, offset)))
  }

  rungs = ladder.rungs
  lowest = rungs.partition_point(rung => rung.above <= taxable.start) - 1
  Rung { above, rate, exact_below } = rungs[lowest]
  if lowest + 1 == rungs.size or taxable.end() <= rungs[lowest + 1].above {
    prove every offset in 0..=@class.span() {
      ladder.exact_tax(@value(taxable, offset))
        == exact_below + (@value(taxable, offset) - above) * rate
    } by {
      ladder.climb(lowest, @value(taxable, offset))
    }

    return Line { source: taxable, rate, shift: exact_below - above * rate + one / 2 }
  }

  Line { source: @add_brackets(taxable, ladder, lowest), rate: 1, shift: one / 2 }
}

// Returns the brackets' tax before it's rounded, for incomes that all reach the rung at `lowest`.
fn Builder.add_brackets(edit self, taxable: Amount, ladder: Ladder, lowest: Size) -> Amount {
  proved require @has_cents(taxable)
  proved require lowest < ladder.rungs.size and ladder.rungs[lowest].above <= taxable.start
  claim @extends(old self) and @has(result)
  claim every offset in 0..=@class.span() {
    @value(result, offset) == ladder.exact_tax((old self).value(taxable, offset))
  }

  var exact = Amount { start: ladder.rungs[lowest].exact_below }
  prove every offset in 0..=@class.span() {
    exact.start == ladder.below(lowest, @value(taxable, offset))
  } by {
    ladder.climb(lowest, @value(taxable, offset))
  }

  proof ladder.climb(lowest, taxable.end())
  for at in lowest..ladder.rungs.size {
    invariant @extends(old self) and @is_tax_below(exact, at, taxable, ladder)

    if ladder.rungs[at].above >= taxable.end() { return exact }

    exact = @add_bracket(exact, at, taxable, ladder)
  }

  exact
}

fn Builder.add_bracket(
  edit self,
  exact: Amount,
  at: Size,
  taxable: Amount,
  ladder: Ladder,
) -> Amount {
  proved require at < ladder.rungs.size
    and @has_cents(taxable)
    and @is_tax_below(exact, at, taxable, ladder)
  proved require ladder.rungs[at].above < taxable.start + taxable.span
  claim @extends(old self) and @is_tax_below(result, at + 1, taxable, ladder)

  rung = ladder.rungs[at]
  top = if ladder.rungs.get(at + 1) is some(next) { next.above } else { taxable.end() }
  excess = Line { source: taxable, shift: -rung.above * one }
  prove every offset in 0..=@class.span() {
    through = ladder.below(at + 1, @value(taxable, offset))
    0 <= through <= max_exact
      and through
        == @value(exact, offset)
          + rung.rate * excess.clamped(top - rung.above, number_in(@ramps, taxable.column, offset))
  } by {
    ladder.climb(at, @value(taxable, offset))
  }

  @add(exact, excess, top - rung.above, rung.rate)
}

fn Builder.tax(edit self, schedule: Schedule) -> Amount? {
  claim @extends(old self)
  claim if result is some(owed) {
    @is_tax(owed, schedule.law)
      and -max_lane_cents <= owed.start
      and owed.start + owed.span <= max_lane_cents
  }

  var room = max_lane_cents
  taxable = try @subtract(@income(), schedule.law.allowances, edit room)
  credits = try @subtract(Amount {}, schedule.law.credits, edit room)
  refunds = try @subtract(Amount {}, schedule.law.refundable_credits, edit room)
  gross = match schedule.common {
    some(ladder) => @bracket_tax(taxable, ladder)
    none => @bracket_tax(taxable, Ladder.of(schedule.law, @class.profile))
  }

  spec brackets = covering(schedule.law.brackets, @class.profile)
  prove every offset in 0..=@class.span() {
    0 <= @quotient(gross, offset) <= max_lane_cents
      and schedule.law.owed(@class.household(offset)) == @net(gross, credits, refunds, offset)
  } by {
    brackets_take_at_most_all(brackets, brackets.size, @value(taxable, offset))
    unfold schedule.law.owed(@class.household(offset))
  }

  @apply_credits(gross, credits, refunds)
}

// The credits and the refunds are negative amounts.
fn Builder.apply_credits(edit self, gross: Line, credits: Amount, refunds: Amount) -> Amount {
  proved require @has(gross.source) and gross.source.span * gross.rate <= max_exact
  proved require every offset in 0..=@class.span() {
    0 <= @quotient(gross, offset) <= max_lane_cents
  }

  proved require @has_credit(credits) and @has_credit(refunds)
  claim @extends(old self) and @has(result)
  claim every offset in 0..=@class.span() {
    @value(result, offset) == (old self).net(gross, credits, refunds, offset)
  }

  // No tax exceeds the income, so `max_lane_cents` cuts nothing off.
  owed = if credits.span == 0 {
    Line { ..gross, shift: gross.shift + credits.start * one }
  } else {
    Line { source: @add(credits, gross, max_lane_cents) }
  }

  @add(refunds, owed, max_lane_cents)
}
