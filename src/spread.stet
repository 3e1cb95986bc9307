// What the marks need to know about the sample households' amounts in a figure.
//
// The sums are exact, so a mark never depends on the order of the rows or the number of cores.
import big

const half_base: i128 = 1 << 63
const base: i128 = 1 << 126

pub spec fn square(number: Int) -> Int {
  opaque

  claim result >= 0 and if number == 0 { result == 0 }

  number * number
}

// A sum of squares, which can be too large for an i128.
pub type Squares { high: i128 = 0, low: i128 = 0 } where high >= 0 and 0 <= low < base

pub spec fn Squares.value(self) -> Int { @high * base + @low }

pub fn Squares.zero() -> Squares { Squares {} }

// For squares that have already been added up.
pub fn Squares.totaling(total: i128) -> Squares {
  require 0 <= total < base
  claim result.value() == total

  Squares { low: total }
}

pub fn Squares.of(amount: i128) -> Squares {
  claim result.value() == square(amount)

  (high, low) = (amount.abs() / half_base, amount.abs() % half_base)
  cross = 2 * high * low
  Squares { high: high * high, low: low * low }.plus(Squares {
    high: cross / half_base,
    low: cross % half_base * half_base,
  })
}

pub fn Squares.plus(self, other: Squares) -> Squares {
  claim result.value() == @value() + other.value()

  low = @low + other.low
  Squares { high: @high + other.high + low / base, low: low % base }
}

fn Squares.to_big(self) -> big.Integer {
  claim result.value() == @value()

  big.Integer.from_i128(@high).mul(big.Integer.from_i128(base)).add(big.Integer.from_i128(@low))
}

// The sum of each household's amount in a figure, without its sign, and the sum of their squares.
// That's all that is kept of weights, since no mark depends on the largest one.
pub data Spread { sum: i128 = 0, squares: Squares = Squares.zero() }

pub fn Spread.of(amount: i128) -> Spread {
  claim result.squares.value() == square(result.sum)

  Spread { sum: amount.abs(), squares: Squares.of(amount) }
}

pub fn Spread.plus(self, other: Spread) -> Spread {
  Spread { sum: @sum + other.sum, squares: @squares.plus(other.squares) }
}

pub fn Spread.among(amounts: [i128]) -> Spread {
  var spread = Spread {}
  for amount in amounts { spread = spread.plus(Spread.of(amount)) }
  spread
}

// Whether the effective sample is below the minimum, in exact arithmetic.
pub spec fn Spread.is_weak(self, min_sample: Int) -> Bool {
  2 * @sum * @sum < (2 * min_sample - 1) * @squares.value()
}

// The square of the sum over the sum of the squares, to the nearest whole number. There's none if
// all the amounts are zero.
pub fn Spread.effective_sample(self) -> Int? {
  claim (result is none) == (@squares.value() == 0)
  claim if result is some(sample) {
    (2 * sample - 1) * @squares.value() <= 2 * @sum * @sum < (2 * sample + 1) * @squares.value()
  }

  (sum, squares) = (big.Integer.from_i128(@sum), @squares.to_big())
  sample = try sum.mul(sum).div_rounded(squares, :half_up)
  sample.to_int() else panic("it's at most the number of households")
}

// The households' amounts in a figure of money, such as a revenue or the winners' gains.
pub data Amounts { spread: Spread = Spread {}, largest: i128 = 0 } where largest >= 0

pub fn Amounts.of(cents: i128) -> Amounts {
  Amounts { spread: Spread.of(cents), largest: cents.abs() }
}

pub fn Amounts.plus(self, other: Amounts) -> Amounts {
  Amounts { spread: @spread.plus(other.spread), largest: max(@largest, other.largest) }
}
