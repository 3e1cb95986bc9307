// When arithmetic on floats that hold whole numbers is exact.
import ./units { nearest, one }

// Floats from 2^52 to 2^53 are the whole numbers, so adding this rounds to the nearest one.
pub const rounding_base = 3 << 51
pub const rounder = F64(rounding_base)

// A hair over 1 / `one`. That takes a half away from zero, and is too little to move anything else.
pub const per_one = 0.000_100_000_000_000_000_1

// Every whole number up to this is a float.
pub const max_whole = (1 << 53) - 1

// What the proofs of the lanes assume. IEEE 754 has `mul_add` round just once, to the nearest
// float, and both facts follow from that. The prover only knows a bound on its error.
pub spec fn is_fused() -> Bool {
  opaque

  every case: MulAdd { case.is_exact_if_whole() and case.rounds_to_nearest() }
}

// `a.mul_add(b, c)`, and a guess at the whole number that's nearest to the product.
data MulAdd { a: F64, b: F64, c: F64, near: i32 = 0 }

spec fn MulAdd.is_exact_if_whole(self) -> Bool {
  exact = value(@a) * value(@b) + value(@c)
  if is_whole(@a) and is_whole(@b) and is_whole(@c) and exact.abs() <= max_whole {
    holds(@a.mul_add(@b, @c), exact)
  }
}

spec fn MulAdd.rounds_to_nearest(self) -> Bool {
  if F64(@near) - 0.5 < @a * @b < F64(@near) + 0.5 and is_near_rounder(@c) {
    holds(@a.mul_add(@b, @c), value(@c) + @near)
  }
}

pub spec fn is_near_rounder(x: F64) -> Bool {
  is_whole(x) and (value(x) - rounding_base).abs() <= 3 << 49
}

pub spec fn value(x: F64) -> Int {
  opaque

  x.to_int() else 0
}

pub spec fn is_whole(x: F64) -> Bool {
  opaque

  claim if result { value(x).abs() <= max_whole }

  x.to_int() is some(number) and -max_whole <= number <= max_whole and F64(number) == x
}

pub spec fn holds(x: F64, number: Int) -> Bool { is_whole(x) and value(x) == number }

pub proof fn converts(x: F64, number: Int) {
  require -max_whole <= number <= max_whole, x == F64(number)
  claim holds(x, number)
}

type Whole = Int where -max_whole <= it <= max_whole

proof fn sum_is_exact(a: Whole, b: Whole, sum: Whole) {
  require sum == a + b
  claim F64(a) + F64(b) == F64(sum) and F64(sum) - F64(b) == F64(a)
}

proof fn keeps_order(a: Whole, b: Whole) { claim (F64(a) < F64(b)) == (a < b) }

// Equal floats needn't be identical, since zero has two signs.
proof fn equals_add_alike(a: F64, b: F64, same_a: F64, same_b: F64) {
  require a == same_a, b == same_b, a.abs() < 1e20, b.abs() < 1e20
  claim a + b == same_a + same_b and a - b == same_a - same_b
}

pub proof fn adds(a: F64, b: F64) {
  claim if is_whole(a) and is_whole(b) and (value(a) + value(b)).abs() <= max_whole {
    holds(a + b, value(a) + value(b))
  } by {
    sum_is_exact(value(a), value(b), value(a) + value(b))
    converts(a + b, value(a) + value(b))
  }
}

pub proof fn subtracts(a: F64, b: F64) {
  claim if is_whole(a) and is_whole(b) and (value(a) - value(b)).abs() <= max_whole {
    holds(a - b, value(a) - value(b))
  } by {
    equals_add_alike(a, b, F64(value(a)), F64(value(b)))
    converts(a - b, value(a) - value(b))
  }
}

pub proof fn compares(a: F64, b: F64) {
  claim if is_whole(a) and is_whole(b) { (a < b) == (value(a) < value(b)) }
}

pub proof fn multiplies(a: F64, b: F64, c: F64) {
  require is_fused(), is_whole(a), is_whole(b), is_whole(c)
  require (value(a) * value(b) + value(c)).abs() <= max_whole
  claim holds(a.mul_add(b, c), value(a) * value(b) + value(c))

  prove MulAdd { a, b, c }.is_exact_if_whole()
}

proof fn floors(x: F64, number: Int) {
  require -(1 << 33) <= number <= 1 << 33, F64(number) < x < F64(number + 1)
  claim holds(x.floor(), number)

  prove x.floor().to_int() is some(found) and F64(found) == x.floor()

  found = x.floor().to_int() else 0
  sum_is_exact(found, 1, found + 1)
  equals_add_alike(x.floor(), 1.0, F64(found), 1.0)
  prove x <= x.floor() + 1.0 and x.floor() + 1.0 == F64(found + 1)
  prove x.abs() < 1e10
  prove x.floor() <= x
  prove F64(found) <= x
  prove F64(number) < F64(found + 1)
  prove F64(found) < F64(number + 1)
  keeps_order(number, found + 1)
  keeps_order(found, number + 1)
  prove found == number
  converts(x.floor(), number)
}

pub proof fn divides_weight(weight: u32) {
  claim holds((F64(weight) * per_one).floor(), weight / one)

  if weight > 0 {
    floors(F64(weight) * per_one, weight / one)
  } else {
    converts((F64(weight) * per_one).floor(), 0)
  }
}

// The half keeps every quotient further from a whole number than a float's error can take it.
pub proof fn divides_line(source: F64, rate: i16, shift: Int) {
  spec limit = (1 << 32) * one

  require is_whole(source), 0 <= value(source) <= limit, -one <= rate <= one
  require -limit <= value(source) * rate <= limit, -limit <= shift <= limit

  spec line = source.mul_add(F64(rate) * per_one, (F64(shift) + 0.5) * per_one)
  claim holds(line.floor(), (value(source) * rate + shift).floor_div(one))

  quotient = (value(source) * rate + shift).floor_div(one)
  if rate >= 0 {
    rising_line_is_between(source, value(source), rate, shift, quotient)
  } else {
    falling_line_is_between(source, value(source), rate, shift, quotient)
  }

  floors(line, quotient)
}

proof fn rising_line_is_between(source: F64, number: Int, rate: i16, shift: Int, quotient: Int) {
  spec limit = (1 << 32) * one

  require 0 <= number <= limit, 0 <= rate <= one, number * rate <= limit, -limit <= shift <= limit
  require source == F64(number), -(1 << 33) <= quotient <= 1 << 33
  require quotient * one <= number * rate + shift < (quotient + 1) * one

  spec line = source.mul_add(F64(rate) * per_one, (F64(shift) + 0.5) * per_one)
  claim F64(quotient) < line < F64(quotient + 1)
}

// The prover can only bound the error for one sign of the rate at a time.
proof fn falling_line_is_between(source: F64, number: Int, rate: i16, shift: Int, quotient: Int) {
  spec limit = (1 << 32) * one

  require 0 <= number <= limit, -one <= rate < 0, -limit <= number * rate, -limit <= shift <= limit
  require source == F64(number), -(1 << 33) <= quotient <= 1 << 33
  require quotient * one <= number * rate + shift < (quotient + 1) * one

  spec line = source.mul_add(F64(rate) * per_one, (F64(shift) + 0.5) * per_one)
  claim F64(quotient) < line < F64(quotient + 1)
}

// What a lane's amount is split by, so that the parts can be squared.
pub const split = 1 << 25

// The most that's left of an amount once the nearest multiple of `split` is taken out. It allows
// for a float's error in finding that multiple.
pub const max_rest = split / 2 + 16

pub proof fn divides_amount(amount: F64) {
  require is_whole(amount), 0 <= value(amount) <= 3 << 50

  spec high = amount.mul_add(1.0 / F64(split), 0.5).floor()
  claim is_whole(high) and (value(amount) - value(high) * split).abs() <= max_rest

  line = amount.mul_add(1.0 / F64(split), 0.5)
  prove 0.0 <= line < 1e9
  prove high.to_int() is some(found) and F64(found) == high
  quotient = high.to_int() else 0
  prove 0 <= quotient <= 1 << 30
  quotient_is_near(amount, value(amount), quotient)
  converts(high, quotient)
}

proof fn quotient_is_near(amount: F64, number: Int, quotient: Int) {
  require 0 <= number <= 3 << 50, amount == F64(number), 0 <= quotient <= 1 << 30
  require F64(quotient) == amount.mul_add(1.0 / F64(split), 0.5).floor()
  claim (number - quotient * split).abs() <= max_rest
}

pub proof fn drops_sign(x: F64) {
  claim if is_whole(x) { holds(x.abs(), value(x).abs()) } by {
    subtracts(0.0, x)
    prove x.abs() == if x < 0.0 { 0.0 - x } else { x }
  }
}

// Whether this stands for so many ten-thousandths.
pub spec fn is_fraction(x: F64, parts: Int) -> Bool {
  opaque

  0 <= parts < one and x == F64(parts) * per_one
}

pub proof fn makes_fraction(parts: F64) {
  require is_whole(parts), 0 <= value(parts) < one
  claim is_fraction(parts * per_one, value(parts))
}

// Adding a fraction of a tax to a sum that's near `rounder` takes a half cent away from zero.
pub proof fn rounds(tax: F64, fraction: F64, parts: Int, sum: F64) {
  require is_fused(), is_whole(tax), value(tax).abs() < 1 << 31
  require is_fraction(fraction, parts), is_near_rounder(sum)
  claim holds(tax.mul_add(fraction, sum), value(sum) + nearest(value(tax) * parts))

  near = i32(nearest(value(tax) * parts))
  product_is_near(tax, i32(value(tax)), fraction, u16(parts), near)
  prove MulAdd { a: tax, b: fraction, c: sum, near }.rounds_to_nearest()
}

proof fn product_is_near(tax: F64, cents: i32, fraction: F64, parts: u16, near: i32) {
  require tax == F64(cents), parts < one, fraction == F64(parts) * per_one
  require near == nearest(Int(cents) * parts)
  claim F64(near) - 0.5 < tax * fraction < F64(near) + 0.5

  if cents > 0 and parts > 0 {
    prove near >= 0 and -5000 < Int(near) * one - Int(cents) * parts <= 5000
    prove F64(near) - 0.5 < tax * fraction < F64(near) + 0.5
  } else if cents < 0 and parts > 0 {
    prove near <= 0 and -5000 <= Int(near) * one - Int(cents) * parts < 5000
    prove F64(near) - 0.5 < tax * fraction < F64(near) + 0.5
  } else {
    prove near == 0
  }
}
