// Works out the tax of a block of households at once, in 32-bit vector lanes.
//
// The limits here aren't limits on the input. A household or a law that exceeds them is turned
// away, and its caller takes the plain path.
import ./household { Household }
import ./tax { Law, Per, Relief }
import ./units { one }

// Small enough that a block and its working columns stay in the processor's fastest cache.
pub const block_size = 512

const max_cents = 1_000_000_000
const max_people = 20
const max_relief = max_cents / max_people
const max_whole_weight = 200_000

pub type Cents = i32 where 0 <= it <= max_cents
pub type Tax = i32 where -max_cents <= it <= max_cents
type Rate = i32 where 0 <= it <= one
type Fraction = i32 where 0 <= it < one
type People = i32 where 0 <= it <= max_people
type ReliefCents = i32 where 0 <= it <= max_relief
type WholeWeight = i32 where 0 <= it <= max_whole_weight
type BlockSize = Int where 0 <= it <= block_size

// Households, with a column for each field. Only the first `size` lanes are in use.
pub type Block {
  pub readonly size: BlockSize = 0,
  highest_income: Cents = 0,
  incomes: [Cents; block_size] = [0; block_size],
  counts: [[People; block_size]; 3] = [[1; block_size]; 3],  // a column for each case of `Per`
  pub readonly whole_weights: [WholeWeight; block_size] = [0; block_size],
  pub readonly weight_fractions: [Fraction; block_size] = [0; block_size],
}

pub fn Block.new() -> Block { Block {} }

pub fn Block.clear(edit self) { (@size, @highest_income) = (0, 0) }

// Returns false, and adds nothing, if the household doesn't fit in a lane.
pub inline fn Block.add(edit self, household: Household) -> Bool {
  require @size < block_size

  // No rule tells a negative income from zero.
  income = Cents.of(max(household.income, 0)) else return false
  adults = People.of(household.adults) else return false
  children = People.of(household.children) else return false
  whole_weight = WholeWeight.of(household.weight / one) else return false

  @incomes[@size] = income
  @counts[Int(Per.adult)][@size] = adults
  @counts[Int(Per.child)][@size] = children
  @whole_weights[@size] = whole_weight
  @weight_fractions[@size] = i32(household.weight % one)
  @highest_income = max(@highest_income, income)
  @size += 1
  true
}

// The exact tax on the income up to `above` is `base` cents and `carry` ten-thousandths of a cent.
data LaneBracket { above: Cents, rate: Rate, base: Cents, carry: Fraction }

data LaneRelief { amount: ReliefCents, per: Per, above: Cents, rate: Rate }

pub type LaneLaw {
  allowances: List<LaneRelief>,
  brackets: List<LaneBracket>,
  credits: List<LaneRelief>,
  refundable_credits: List<LaneRelief>,
}

// Returns none if a relief, or the refundable credits together, could overflow a lane.
pub fn LaneLaw.of(law: Law) -> LaneLaw? {
  if law.refundable_credits.sum(relief => i128(relief.amount)) > max_relief { return none }

  LaneLaw {
    allowances: try narrow_reliefs(law.allowances),
    brackets: narrow_brackets(law),
    credits: try narrow_reliefs(law.credits),
    refundable_credits: try narrow_reliefs(law.refundable_credits),
  }
}

fn narrow_reliefs(reliefs: [Relief]) -> List<LaneRelief>? {
  var narrow = List<LaneRelief>()
  for relief in reliefs {
    narrow.push(LaneRelief {
      amount: try ReliefCents.of(relief.amount),
      per: relief.per,
      above: i32(min(relief.phase_out.above, max_cents)),  // No lane's income exceeds either.
      rate: i32(relief.phase_out.rate),
    })
  }

  narrow
}

// The result always begins with a bracket at zero, so that every income is in one.
fn narrow_brackets(law: Law) -> List<LaneBracket> {
  var last = LaneBracket { above: 0, rate: 0, base: 0, carry: 0 }, exact = 0
  var narrow: List<LaneBracket> = [last]
  for bracket in law.brackets {
    above = Cents.of(bracket.above) else break
    exact += Int(above - last.above) * last.rate
    last = LaneBracket {
      above,
      rate: i32(bracket.rate),
      base: i32(exact / one),
      carry: i32(exact % one),
    }

    narrow.push(last)
  }

  narrow
}

// Multiplies by a number of ten-thousandths and rounds. The product needs 44 bits, so the amount is
// split into two parts whose products each fit in a lane.
pub inline fn portion(cents: Cents, rate: Rate, carry: Fraction = 0) -> i32 {
  claim result == (Int(cents) * rate + carry + 5000) / 10_000

  high = u32(cents) / one
  low = u32(cents) - high * one
  i32(high * u32(rate) + (low * u32(rate) + u32(carry) + one / 2) / one)
}

// Calls `use` with each lane and what the relief is worth there.
inline fn each_value(block: Block, relief: LaneRelief, use: fn(Size, Cents)) {
  counts = block.counts[Int(relief.per)][..]
  if relief.rate == 0 or block.highest_income <= relief.above {
    for k in 0..block.size { use(k, relief.amount * counts[k]) }
  } else {
    for k in 0..block.size {
      lost = portion(max(block.incomes[k] - relief.above, 0), relief.rate)
      use(k, max(relief.amount * counts[k] - lost, 0))
    }
  }
}

// Households come in order of income, so a block seldom spans more than two brackets.
inline fn apply_brackets(
  brackets: [LaneBracket],
  size: BlockSize,
  taxable: [Cents; block_size],
  edit owed: [Cents; block_size],
) {
  var lowest: Cents = max_cents, highest: Cents = 0
  for k in 0..size {
    (lowest, highest) = (min(lowest, taxable[k]), max(highest, taxable[k]))
  }

  for at, bracket in brackets {
    if bracket.above > highest { break }
    if brackets.get(at + 1) is some(next) and next.above <= lowest { continue }
    for k in 0..size {
      within =
        bracket.base + portion(max(taxable[k] - bracket.above, 0), bracket.rate, bracket.carry)
      owed[k] = if taxable[k] >= bracket.above { within } else { owed[k] }
    }
  }
}

// Sets each lane of `taxes` that the block uses.
pub simd fn LaneLaw.assess(self, block: Block, edit taxes: [Tax; block_size]) {
  var taxable = block.incomes, owed: [Cents; block_size] = [0; block_size]
  for relief in @allowances {
    each_value(block, relief, (k, value) => { taxable[k] = max(taxable[k] - value, 0) })
  }

  apply_brackets(@brackets, block.size, taxable, edit owed)
  for relief in @credits {
    each_value(block, relief, (k, value) => { owed[k] = max(owed[k] - value, 0) })
  }

  for k in 0..block.size { taxes[k] = owed[k] }
  for relief in @refundable_credits {
    each_value(block, relief, (k, value) => { taxes[k] -= value })
  }
}
