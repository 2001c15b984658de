// House numbers, and the ranges of them that a routing system stores.

pub type Number = Int where 0 <= it <= 999_999_999
pub type Pattern = odd | even | all

// `first` is at the start of its piece of street and `last` is at the end, so numbers that count
// down have `first > last`. The routing system stores nothing else, so the two ends also have to
// give the pattern.
pub data Range { first: Number, last: Number }

pub fn Range.low(self) -> Number { min(@first, @last) }
pub fn Range.high(self) -> Number { max(@first, @last) }

pub fn Range.pattern(self) -> Pattern {
  if @first % 2 != @last % 2 { :all } else if @first % 2 == 1 { :odd } else { :even }
}

pub fn Range.has(self, number: Number) -> Bool {
  claim result
    == ((@first <= number <= @last or @last <= number <= @first)
      and (number % 2 == @first % 2 or number % 2 == @last % 2))

  @low() <= number <= @high() and (@pattern() is :all or (number - @first) % 2 == 0)
}

// How many numbers the range claims.
pub fn Range.size(self) -> Int {
  difference = @high() - @low()
  if @pattern() is :all { difference + 1 } else { difference / 2 + 1 }
}

pub fn Range.overlaps(self, other: Range) -> Bool {
  claim result == any number: Number { @has(number) and other.has(number) }

  @has(other.first) or @has(other.last) or other.has(@first) or other.has(@last)
}

// Where the routing system puts one of the range's numbers, from 0 at the start to 1 at the end.
pub fn Range.fraction(self, number: Number) -> F64 {
  claim if @has(number) { 0.0 <= result <= 1.0 }
  claim if @first == @last { result == 0.5 }
  claim if @has(number) {
    (result * F64(@last - @first) - F64(number - @first)).abs() <= 1e-15 * F64(@high() - @low())
  }

  if @first == @last { 0.5 } else { F64(number - @first) / F64(@last - @first) }
}
