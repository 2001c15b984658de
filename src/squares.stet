// Squared lengths that can be compared exactly. Two legs can be within a rounding of equally near a
// house, and still disagree about its side.
import big { Integer }

// The fraction `first * second / divisor`, whose top may be too large for an i128.
pub type Square {
  pub readonly first: i128,
  pub readonly second: i128,
  pub readonly divisor: i128,
  pub readonly floor: i128,  // the fraction, rounded down
}
  claim @divisor >= 1 and @floor * @divisor <= @first * @second < (@floor + 1) * @divisor

pub fn Square.whole(value: i128) -> Square {
  Square { first: value, second: 1, divisor: 1, floor: value }
}

pub fn Square.new(first: i128, second: i128, divisor: i128) -> Square {
  require divisor >= 1

  floor = first.mul_div(second, divisor, :floor) else panic("no length is longer than the map")
  Square { first, second, divisor, floor }
}

pub fn Square.ceiling(self) -> i128 {
  claim is_ceiling(result, @value())

  @first.mul_div(@second, @divisor, :ceiling) else panic("no length is longer than the map")
}

pub spec data Fraction { top: Int, bottom: Int }

pub spec fn Square.value(self) -> Fraction { Fraction { top: @first * @second, bottom: @divisor } }

// For fractions whose bottoms are positive.
pub spec fn is_less(one: Fraction, other: Fraction) -> Bool {
  one.top * other.bottom < other.top * one.bottom
}

pub spec fn is_ceiling(whole: Int, exact: Fraction) -> Bool {
  (whole - 1) * exact.bottom < exact.top <= whole * exact.bottom
}

pub fn Square.is_below(self, other: Square) -> Bool {
  claim result == is_less(@value(), other.value())

  if @floor != other.floor { return @floor < other.floor }
  @top_times(other.divisor).compare(other.top_times(@divisor)) < 0
}

fn Square.top_times(self, factor: i128) -> Integer {
  Integer.from_i128(@first).mul(Integer.from_i128(@second)).mul(Integer.from_i128(factor))
}

pub proof fn order_is_transitive(low: Fraction, middle: Fraction, high: Fraction) {
  require low.bottom > 0, middle.bottom > 0, high.bottom > 0
  require not is_less(middle, low), not is_less(high, middle)
  claim not is_less(high, low)
  claim is_less(low, high) == (is_less(low, middle) or is_less(middle, high))
}

test "fractions with the same whole part are told apart, however large their tops" {
  huge = i128(1_000_000_000_000) * 1_000_000_000_000
  (under, over) = (Square(huge, huge, huge), Square(huge + 1, huge + 1, huge + 2))
  expect under.floor == over.floor
  expect under.is_below(over) and not over.is_below(under)
  expect not under.is_below(Square.whole(huge)) and not Square.whole(huge).is_below(under)
}
