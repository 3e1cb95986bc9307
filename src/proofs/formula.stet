// What the amounts in a half-built formula stand for. An offset is an income less the class's
// lowest.
part of formula

spec fn Class.household(self, offset: Int) -> Household {
  income = min(max(@lowest + offset, 0), max_lane_cents)
  Household {
    income,
    weight: 0,
    adults: @adults,
    children: @profile.children,
    filing: @profile.filing,
  }
}

// No law looks at a household's weight, or tells a negative income from zero.
proof fn Class.stands_for(self, household: Household, law: Law) {
  require @has(household)
  claim law.owed(household) == law.owed(@household(max(household.income, 0) - @lowest))
}

spec fn Builder.value(self, amount: Amount, offset: Int) -> Int {
  amount.start + number_in(@ramps, amount.column, offset)
}

spec fn Builder.quotient(self, line: Line, offset: Int) -> Int {
  (@value(line.source, offset) * line.rate + line.shift).floor_div(one)
}

// Whether the amount's column has been made, and stays between zero and its span.
spec fn Builder.has(self, amount: Amount) -> Bool {
  amount.column < first_ramp_column + @ramps.size
    and 0 <= amount.span <= max_exact
    and every offset in 0..=@class.span() {
      0 <= number_in(@ramps, amount.column, offset) <= amount.span
    }
}

// Whether every earlier column is still there.
spec fn Builder.extends(self, before: Builder) -> Bool {
  @class == before.class
    and before.ramps.size <= @ramps.size
    and has_same_columns(before.ramps, @ramps)
}

spec fn has_same_columns(before: [Ramp], after: [Ramp]) -> Bool {
  every column in 0..first_ramp_column + before.size {
    every offset: Int {
      number_in(after, column, offset) == number_in(before, column, offset)
    }
  }
}

proof fn keeps_columns(ramps: [Ramp], next: Ramp) { claim has_same_columns(ramps, ramps + [next]) }

// The line's value, from zero to `most`, for one number in its source's column.
spec fn Line.clamped(self, most: Int, number: Int) -> Int {
  min(max(((@source.start + number) * @rate + @shift).floor_div(one), 0), most)
}

// Whether the ramp adds as much as the line has risen, for each number in its source's column.
spec fn Ramp.follows(self, line: Line, most: Int) -> Bool {
  every number in 0..=line.source.span {
    @height(number) == line.clamped(most, number) - line.clamped(most, 0)
      and if 0 < @width * @factor <= max_exact { @can_take(number) }
  }
}

proof fn higher_brackets_take_nothing(brackets: [Bracket], count: Int, taxable: Int) {
  require are_in_order(brackets), 0 <= count <= brackets.size
  require count == brackets.size or taxable <= brackets[count].above
  decreases brackets.size - count
  claim shares_of(brackets, brackets.size, taxable) == shares_of(brackets, count, taxable)

  if count < brackets.size { higher_brackets_take_nothing(brackets, count + 1, taxable) }
}

proof fn lower_brackets_are_full(brackets: [Bracket], count: Int, taxable: Int, other: Int) {
  require are_in_order(brackets),
    0 <= count < brackets.size,
    min(taxable, other) >= brackets[count].above
  claim shares_of(brackets, count, taxable) == shares_of(brackets, count, other)

  if count > 0 { lower_brackets_are_full(brackets, count - 1, taxable, other) }
}

proof fn brackets_take_at_most_all(brackets: [Bracket], count: Int, taxable: Int) {
  require are_in_order(brackets), 0 <= count <= brackets.size

  spec top = if count < brackets.size { min(taxable, brackets[count].above) } else { taxable }

  claim shares_of(brackets, count, taxable) <= max(top, 0) * one

  if count > 0 { brackets_take_at_most_all(brackets, count - 1, taxable) }
}

spec fn Ladder.exact_tax(self, taxable: Int) -> Int {
  shares_of(@brackets, @brackets.size, taxable)
}

// What the brackets below a rung take.
spec fn Ladder.below(self, rung: Int, taxable: Int) -> Int {
  shares_of(@brackets, max(rung - 1, 0), taxable)
}

proof fn Ladder.climb(self, at: Int, taxable: Int) {
  require 0 <= at < @rungs.size

  spec rung = @rungs[at]
  spec top = if at + 1 < @rungs.size { min(taxable, @rungs[at + 1].above) } else { taxable }
  claim @below(at + 1, taxable) == @below(at, taxable) + max(top - rung.above, 0) * rung.rate
  claim @below(at + 1, taxable) <= max(taxable, 0) * one
  claim if rung.above <= taxable { @below(at, taxable) == rung.exact_below }
  claim if taxable <= rung.above { @below(at, taxable) == @exact_tax(taxable) }
  claim if taxable == top { @below(at + 1, taxable) == @exact_tax(taxable) }

  brackets_take_at_most_all(@brackets, at, taxable)
  if taxable == top { higher_brackets_take_nothing(@brackets, at, taxable) }
  if at > 0 and rung.above <= taxable {
    lower_brackets_are_full(@brackets, at - 1, taxable, rung.above)
  }
}

spec fn Ramp.number(self, ramps: [Ramp], offset: Int) -> Int {
  number_in(ramps, @base, offset) + @factor * @height(number_in(ramps, @source, offset))
}

// Whether `rest` is `from` less the reliefs, which are worth at most `full`.
spec fn Builder.is_less_reliefs(
  self,
  rest: Amount,
  from: Amount,
  reliefs: [Covered<Relief>],
  full: Int,
) -> Bool {
  @has(rest)
    and from.start - full <= rest.start
    and rest.start + rest.span <= from.start + from.span
    and every offset in 0..=@class.span() {
      @value(rest, offset) == @value(from, offset) - worth_of(reliefs, @class.household(offset))
    }
}

spec fn Builder.has_cents(self, amount: Amount) -> Bool {
  @has(amount) and -max_lane_cents <= amount.start and amount.start + amount.span <= max_lane_cents
}

spec fn Builder.has_credit(self, amount: Amount) -> Bool {
  @has_cents(amount) and amount.start + amount.span <= 0
}

spec fn Builder.is_tax_below(
  self,
  exact: Amount,
  rung: Int,
  taxable: Amount,
  ladder: Ladder,
) -> Bool {
  @has(exact)
    and 0 <= exact.start
    and exact.start + exact.span == ladder.below(rung, taxable.start + taxable.span)
    and every offset in 0..=@class.span() {
      @value(exact, offset) == ladder.below(rung, @value(taxable, offset))
    }
}

spec fn Builder.net(self, gross: Line, credits: Amount, refunds: Amount, offset: Int) -> Int {
  max(@quotient(gross, offset) + @value(credits, offset), 0) + @value(refunds, offset)
}

spec fn Builder.is_tax(self, owed: Amount, law: Law) -> Bool {
  @has(owed) and every offset in 0..=@class.span() {
    @value(owed, offset) == law.owed(@class.household(offset))
  }
}
