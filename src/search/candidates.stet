// Lists the ranges that are worth trying for one side of a stretch. Each ends at two of its houses
// that are in sequence.
import ../numbering { Number, Range }
import ../real_numbers { longest_gap }
import ./care { longest_end_run }
import ./houses { House, longest_run, stand_together }

// The houses at a stretch's very ends may be out of order, so this many are tried at each.
const end_choices = 3

// `houses` are in order along the street, and a range may cost at most `max_rows`. Of two ranges
// that cost the same, the one that's visited first is chosen.
pub fn for_each_candidate(houses: [House], max_rows: Int, visit: fn(Range)) {
  numbers = houses.filter_map(house => if house.is_stray { none } else { some(house.number) })
  between_end_houses(houses, numbers, visit)
  between_extremes(numbers, visit)
  without_end_runs(houses, numbers, max_rows, visit)
  without_long_gaps(numbers, visit)
}

// From one of the first houses along the street to one of the last, which suits a row of houses.
fn between_end_houses(houses: [House], numbers: [Number], visit: fn(Range)) {
  firsts = numbers.first_items(choices_among(houses.first_items(longest_run + 1)))
  lasts = numbers.last_items(choices_among(houses.last_items(longest_run + 1)))
  for first in firsts {
    for last in reverse lasts { visit(Range { first, last }) }
  }
}

// No cut can take a run of strays away from flats, so a range has to be able to end beyond it.
fn choices_among(end: [House]) -> Size {
  is_together = end.all(house => stand_together(house.front, end[0].front))
  if is_together { longest_run + 1 } else { end_choices }
}

// From the lowest number to the highest, which suits flats in no clear order.
fn between_extremes(numbers: [Number], visit: fn(Range)) {
  (some(low), some(high)) = (numbers.min(), numbers.max()) else return
  both_ways(low, high, visit)

  // Two odd ends would leave out the even numbers, so one of them may have to give way.
  if low % 2 != high % 2 { return }
  others = numbers.filter(number => number % 2 != low % 2)
  (some(other_low), some(other_high)) = (others.min(), others.max()) else return
  both_ways(low, other_high, visit)
  both_ways(other_low, high, visit)
}

fn both_ways(low: Number, high: Number, visit: fn(Range)) {
  visit(Range { first: low, last: high })
  visit(Range { first: high, last: low })
}

// Leaves out a few of the lowest or the highest numbers, for a row each, if care allows that.
fn without_end_runs(houses: [House], numbers: [Number], max_rows: Int, visit: fn(Range)) {
  if max_rows == 0 { return }
  most = min(longest_end_run(houses), max_rows)
  if most == 0 { return }
  sorted = numbers.sorted()
  for count in 1..=min(most, sorted.size - 1) {
    between_extremes(sorted[count..], visit)
    between_extremes(sorted[..sorted.size - count], visit)
  }
}

// No range reaches across a long gap, such as the one before a mistyped number.
fn without_long_gaps(numbers: [Number], visit: fn(Range)) {
  (some(low), some(high)) = (numbers.min(), numbers.max()) else return
  if high - low - numbers.size < longest_gap { return }
  sorted = numbers.sorted()
  for step in 1..=2 {
    group = largest_group(sorted, step)
    if group.size < numbers.size { between_extremes(group, visit) }
  }
}

// The most of the sorted numbers that have no long gap between them, if counted in those steps.
fn largest_group(sorted: [Number], step: Int) -> [Number] {
  var best = sorted[..0], start = 0
  for end in 1..=sorted.size {
    if end < sorted.size and sorted[end] - sorted[end - 1] <= (longest_gap + 1) * step { continue }
    if end - start > best.size { best = sorted[start..end] }
    start = end
  }

  best
}
