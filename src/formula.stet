// Reduces a series of laws to the arithmetic that's left for one class of households.
//
// Within a class, most reliefs are constants, one bracket usually applies, and the laws have much
// of the rest in common. No rule lowers the tax as income rises, so every amount here is least at
// the class's lowest income and greatest at its highest.
import ./tax { Law, Per, Relief }
import ./units { Rate, one }

// The most that an income, or all of a household's reliefs, can come to in a formula.
pub const max_cents = (1 << 31) - 1

// Households of one size, with incomes in a range. No rule tells a negative income from zero.
pub data Class { adults: u8, children: u8, lowest: Int, highest: Int }
  where 0 <= lowest <= highest <= max_cents

fn Class.count(self, per: Per) -> u8 {
  match per {
    :household => 1
    :adult => @adults
    :child => @children
  }
}

// A column has a number for each household, which is zero at the class's lowest income.
pub const zero_column = 0
pub const income_column = 1
pub const first_ramp_column = 2

// A household's amount is `start` plus its number in the column, which is at most `span`.
pub data Amount { start: Int = 0, span: Int = 0, column: u32 = zero_column }

fn Amount.end(self) -> Int { @start + @span }

// Makes a column from two earlier ones. Dividing rounds down:
//
//     base + factor * ((source * rate + shift) / one).clamp(0, width)
pub data Ramp {
  base: u32,
  source: u32,
  factor: u16,
  rate: u16,
  is_straight: Bool,  // The factor is one, and the clamp changes nothing.
  shift: Int,
  width: Int,
}

// `taxes` has the tax under each law, and none of them is further from zero than `largest_tax`.
pub data Formula { ramps: List<Ramp>, taxes: List<Amount>, largest_tax: Int, lowest_income: i32 }

// The tax on the income up to `above` is `exact_below` ten-thousandths of a cent.
data Rung { above: Int, rate: Rate, exact_below: Int }

// A law, with the running totals of its brackets. The first rung is below any taxable income.
pub type Schedule { pub readonly law: Law, rungs: List<Rung> }

pub fn Schedule.of(law: Law) -> Schedule {
  var last = Rung { above: -units.max_cents, rate: 0, exact_below: 0 }
  var rungs: List<Rung> = [last]
  for bracket in law.brackets {
    exact_below = last.exact_below + (bracket.above - last.above) * last.rate
    last = Rung { above: bracket.above, rate: bracket.rate, exact_below }
    rungs.push(last)
  }

  Schedule { law, rungs }
}

// Returns none if a law's reliefs come to more than `max_cents` for this class.
pub fn Formula.of(class: Class, schedules: [Schedule]) -> Formula? {
  var builder = Builder { class }, taxes = List<Amount>(), largest_tax = 0
  taxes.reserve(schedules.size)
  for schedule in schedules {
    owed = try builder.tax(schedule)
    largest_tax = max(largest_tax, max(-owed.start, owed.end()))
    taxes.push(owed)
  }

  Formula { ramps: builder.columns.keys(), taxes, largest_tax, lowest_income: i32(class.lowest) }
}

// Stands for `(source * rate + shift) / one`, rounded down.
data Line { source: Amount, rate: Rate = one, shift: Int = 0 }

// Laws that need the same ramp share its column.
type Builder { class: Class, columns: Map<Ramp, u32> = Map() }

// Returns `base + factor * line.clamp(0, most)`.
fn Builder.add(edit self, base: Amount, line: Line, most: Int, factor: Rate = 1) -> Amount {
  exact_start = line.source.start * line.rate + line.shift
  exact_end = exact_start + line.source.span * line.rate
  first = min(max(exact_start, 0) / one, most)
  width = min(max(exact_end, 0) / one, most) - first
  sum = Amount { ..base, start: base.start + factor * first, span: base.span + factor * width }
  if sum.span == base.span { return sum }
  if base.span == 0 and factor == 1 and line.rate == one and width == line.source.span {
    return Amount { ..sum, column: line.source.column }
  }

  ramp = Ramp {
    base: base.column,
    factor: u16(factor),
    source: line.source.column,
    rate: u16(line.rate),
    is_straight: factor == 1 and exact_start >= 0 and exact_end / one <= most,
    shift: exact_start - first * one,
    width,
  }

  next_column = u32(first_ramp_column + @columns.size)
  Amount { ..sum, column: @columns.get_or_insert(ramp, next_column) }
}

fn Builder.income(self) -> Amount {
  span = @class.highest - @class.lowest
  Amount { start: @class.lowest, span, column: if span == 0 { zero_column } else { income_column } }
}

// Takes each relief's full value off `from` and `room`, and adds back the part that's phased out.
fn Builder.subtract(edit self, from: Amount, reliefs: [Relief], edit room: Int) -> Amount? {
  var rest = from
  for relief in reliefs {
    full = relief.amount * @class.count(relief.per)
    if full > room { return none }
    room -= full
    rest.start -= full

    rate = relief.phase_out.rate
    lost = Line { source: @income(), rate, shift: one / 2 - relief.phase_out.above * rate }
    rest = @add(rest, lost, full)
  }

  rest
}

fn Builder.bracket_tax(edit self, taxable: Amount, rungs: [Rung]) -> Line {
  lowest = rungs.partition_point(rung => rung.above <= taxable.start) - 1
  Rung { above, rate, exact_below } = rungs[lowest]
  if lowest + 1 == rungs.size or taxable.end() <= rungs[lowest + 1].above {
    return Line { source: taxable, rate, shift: exact_below - above * rate + one / 2 }
  }

  var exact = Amount { start: exact_below }
  for at in lowest..rungs.size {
    rung = rungs[at]
    if rung.above >= taxable.end() { break }
    top = if rungs.get(at + 1) is some(next) { next.above } else { taxable.end() }
    excess = Line { source: taxable, shift: -rung.above * one }
    exact = @add(exact, excess, top - rung.above, rung.rate)
  }

  Line { source: exact, rate: 1, shift: one / 2 }
}

fn Builder.tax(edit self, schedule: Schedule) -> Amount? {
  var room = max_cents
  taxable = try @subtract(@income(), schedule.law.allowances, edit room)
  credits = try @subtract(Amount {}, schedule.law.credits, edit room)
  refunds = try @subtract(Amount {}, schedule.law.refundable_credits, edit room)
  gross = @bracket_tax(taxable, schedule.rungs)

  // No tax exceeds the income, so `max_cents` cuts nothing off.
  owed = if credits.span == 0 {
    Line { ..gross, shift: gross.shift + credits.start * one }
  } else {
    Line { source: @add(credits, gross, max_cents) }
  }

  @add(refunds, owed, max_cents)
}
