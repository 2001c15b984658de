// The numbers that really exist on a street, and the gap rule: a range may claim at most 1,000
// nonexistent numbers in a row. That keeps it from reaching out to a mistyped number.
//
// `has_long_gap` is the check that runs. `obeys_gap_rule` states the rule for the proofs, in its
// own terms, and never runs.
import ./numbering { Number, Range }
import ./street { Address }

// A range may claim this many nonexistent numbers in a row, counted in its own pattern.
pub const longest_gap = 1000

// An exception's number is real too, but 12A doesn't make 12 real.
pub type RealNumbers { pub readonly sorted: List<Number> }

pub fn RealNumbers.new(addresses: [Address]) -> RealNumbers {
  claim every number in result.sorted {
    any address in addresses { address.number == number }
  }

  RealNumbers { sorted: addresses.filter_map(address => address.number).sorted() }
}

// How many of the range's numbers no address has.
pub fn RealNumbers.nonexistent_in(self, range: Range) -> Int {
  start = @sorted.partition_point(number => number < range.low())
  end = @sorted.partition_point(number => number <= range.high())
  range.size() - @sorted[start..end].count(number => range.has(number))
}

pub fn RealNumbers.has_long_gap(self, side: Range?) -> Bool {
  claim result or obeys_gap_rule(side, @sorted)

  range = side else return false
  step = if range.pattern() is :all { 1 } else { 2 }
  var unseen: Int = range.low()  // the range's first number after the real ones so far
  for number in @sorted[@sorted.partition_point(number => number < range.low())..] {
    invariant obeys_gap_rule_below(unseen, range, @sorted)

    if number > range.high() or number > unseen + longest_gap * step { break }
    if range.has(number) { unseen = number + step }
  }

  unseen + longest_gap * step <= range.high()
}

// Of any 1,001 numbers in a row in the range's own pattern, at least one is real.
pub spec fn obeys_gap_rule(side: Range?, real: [Number]) -> Bool {
  range = side else return true
  obeys_gap_rule_below(range.high() + 1, range, real)
}

// The same, for just the stretches of 1,001 that begin below `end`.
spec fn obeys_gap_rule_below(end: Int, range: Range, real: [Number]) -> Bool {
  reach = if range.first % 2 == range.last % 2 { 2000 } else { 1000 }
  every from: Number {
    if from < end and range.has(from) and from + reach <= range.high() {
      any number in real { range.has(number) and from <= number <= from + reach }
    }
  }
}
