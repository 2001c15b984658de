// Keeps a range from claiming a long stretch of numbers that don't exist, as it would if it ended
// at a mistyped one.
import ./numbering { Number, Range }
import ./registry { Address }

// A range may claim this many nonexistent numbers in a row, counted in its own pattern.
pub const longest_gap = 1000

// In order. An exception's number is real too, but 12A doesn't make 12 real.
pub fn real_numbers_among(addresses: [Address]) -> List<Number> {
  claim every number in result {
    any address in addresses { address.number == number }
  }

  addresses.filter_map(address => address.number).sorted()
}

// `real` is in order.
pub fn has_long_gap(range: Range, real: [Number]) -> Bool {
  claim result or is_filled(range, real)

  step = if range.pattern() is :all { 1 } else { 2 }
  var unseen: Int = range.low()  // the range's first number after the real ones so far
  for number in real[real.partition_point(number => number < range.low())..] {
    invariant is_filled_below(unseen, range, real)

    if number > range.high() or number > unseen + longest_gap * step { break }
    if range.has(number) { unseen = number + step }
  }

  unseen + longest_gap * step <= range.high()
}

pub spec fn is_filled(side: Range?, real: [Number]) -> Bool {
  range = side else return true
  is_filled_below(range.high() + 1, range, real)
}

// Wherever 1,001 of the range's numbers in a row begin below `end`, one of them is real.
spec fn is_filled_below(end: Int, range: Range, real: [Number]) -> Bool {
  span = if range.pattern() is :all { 1000 } else { 2000 }
  every from: Number {
    if from < end and range.has(from) and from + span <= range.high() {
      any number in real { range.has(number) and from <= number <= from + span }
    }
  }
}

// The most of the sorted numbers that have no long gap between them, if counted in those steps.
pub fn largest_group(sorted: [Number], step: Int) -> [Number] {
  var best = sorted[..0], start = 0
  for end in 1..=sorted.size {
    if end < sorted.size and sorted[end] - sorted[end - 1] <= (longest_gap + 1) * step { continue }
    if end - start > best.size { best = sorted[start..end] }
    start = end
  }

  best
}
