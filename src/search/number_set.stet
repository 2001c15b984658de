// A set of house numbers that the search can change, and count by range.
import ../numbering { Number, Range }

// The numbers are all different, and are sorted so that those in a range can be counted quickly.
pub type NumberSet { odd: List<Number>, even: List<Number> }

pub fn NumberSet.new(numbers: [Number]) -> NumberSet {
  NumberSet {
    odd: numbers.filter(number => number % 2 == 1).sorted(),
    even: numbers.filter(number => number % 2 == 0).sorted(),
  }
}

// Adds the number or removes it.
pub fn NumberSet.set(edit self, number: Number, is_member: Bool) {
  edit sorted = if number % 2 == 1 { @odd } else { @even }
  index = sorted.partition_point(other => other < number)
  if (sorted.get(index) == number) == is_member { return }
  if is_member { sorted.insert(index, number) } else { _ = sorted.remove(index) }
}

pub fn NumberSet.count_in(self, range: Range) -> Int {
  match range.pattern() {
    :odd => count_between(@odd, range)
    :even => count_between(@even, range)
    :all => count_between(@odd, range) + count_between(@even, range)
  }
}

// Muddled streets spend much of their time here. Both searches cover the whole list, so that the
// processor can overlap them. Starting one where the other ends takes fewer steps, but more time.
fn count_between(sorted: [Number], range: Range) -> Int {
  sorted.partition_point(number => number <= range.high())
    - sorted.partition_point(number => number < range.low())
}
