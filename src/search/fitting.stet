// Chooses the range for one side of one stretch of a segment.
import ../geometry { Line }
import ../numbering { Number, Range }
import ../outcome { Allowed, is_close }
import ../real_numbers { RealNumbers, longest_gap }
import ../registry { Segment }
import ./houses { House, longest_run, stand_together }
import ./number_set { NumberSet }

// The houses at a stretch's very ends may be out of order, so this many are tried at each.
const end_choices = 3

// Smaller is better, and an earlier field matters more than all the later ones.
pub data Cost {
  rows: Int = 0,  // pieces and exceptions, which the customer has to store
  exceptions: Int = 0,
  nonexistent: Int = 0,
  error: Int = 0,  // summed along the street, in whole millimetres so that ties are exact
}

pub Cost is Ordered

pub fn Cost.plus(self, other: Cost) -> Cost {
  Cost {
    rows: @rows + other.rows,
    exceptions: @exceptions + other.exceptions,
    nonexistent: @nonexistent + other.nonexistent,
    error: @error + other.error,
  }
}

pub data Fit { range: Range?, cost: Cost }

// What stays the same throughout the search of one street.
pub data StreetFacts { segments: [Segment], real: read RealNumbers, allowed: Allowed }

pub fn StreetFacts.fitter(self, segment: Size, in_sequence: NumberSet) -> Fitter {
  Fitter { line: @segments[segment].line, in_sequence, real: @real, allowed: @allowed }
}

// What stays the same for every stretch of one segment.
pub data Fitter {
  line: read Line,
  // the numbers of the whole street's houses, apart from strays
  in_sequence: read NumberSet,
  real: read RealNumbers,
  allowed: Allowed,
  is_trial: Bool = false,  // its ranges are never written, so they may overlap
}

// `houses` are those on one side between `start` and `end`, in order along the street. The range's
// direction and pattern follow from which two of them are its ends. Returns none if every choice
// costs more than `max_rows`.
pub fn Fitter.fit(self, houses: [House], start: F64, end: F64, max_rows: Int) -> Fit? {
  if max_rows < 0 { return none }
  var best = Fit { range: none, cost: Cost { rows: houses.size, exceptions: houses.size } }
  for_each_candidate(houses, max_rows, range => {
    limit = min(max_rows, best.cost.rows)
    if @cost_of(range, houses, start, end, limit) is some(cost) and cost < best.cost {
      best = Fit { range, cost }
    }
  })

  if best.cost.rows <= max_rows { best } else { none }
}

fn for_each_candidate(houses: [House], max_rows: Int, visit: fn(Range)) {
  numbers = houses.filter_map(house => if house.is_stray { none } else { some(house.number) })
  firsts = numbers.first_items(choices_among(houses.first_items(longest_run + 1)))
  lasts = numbers.last_items(choices_among(houses.last_items(longest_run + 1)))
  for first in firsts {
    for last in reverse lasts { visit(Range { first, last }) }
  }

  for_each_span(numbers, visit)

  // The lowest or highest numbers may be a misplaced run from another building.
  if max_rows > 0 and houses.all(house => house.needs_care) {
    in_order = numbers.sorted()
    for count in 1..=min(min(longest_run, max_rows), in_order.size - 1) {
      for_each_span(in_order[count..], visit)
      for_each_span(in_order[..in_order.size - count], visit)
    }
  }

  // No range reaches across a long gap, such as the one before a mistyped number.
  (some(low), some(high)) = (numbers.min(), numbers.max()) else return
  if high - low - numbers.size < longest_gap { return }
  sorted = numbers.sorted()
  for step in 1..=2 {
    group = largest_group(sorted, step)
    if group.size < numbers.size { for_each_span(group, visit) }
  }
}

// The most of the sorted numbers that have no long gap between them, if counted in those steps.
fn largest_group(sorted: [Number], step: Int) -> [Number] {
  var best = sorted[..0], start = 0
  for end in 1..=sorted.size {
    if end < sorted.size and sorted[end] - sorted[end - 1] <= (longest_gap + 1) * step { continue }
    if end - start > best.size { best = sorted[start..end] }
    start = end
  }

  best
}

// These suit houses that are huddled together in no clear order.
fn for_each_span(numbers: [Number], visit: fn(Range)) {
  (some(low), some(high)) = (numbers.min(), numbers.max()) else return
  visit_both_ways(low, high, visit)

  // Two odd ends would leave out the even numbers, so one of them may have to give way.
  if low % 2 != high % 2 { return }
  others = numbers.filter(number => number % 2 != low % 2)
  (some(other_low), some(other_high)) = (others.min(), others.max()) else return
  visit_both_ways(low, other_high, visit)
  visit_both_ways(other_low, high, visit)
}

fn visit_both_ways(low: Number, high: Number, visit: fn(Range)) {
  visit(Range { first: low, last: high })
  visit(Range { first: high, last: low })
}

// No cut can take a misplaced run away from flats, so a range has to be able to end beyond it.
fn choices_among(end: [House]) -> Size {
  if end.all(house => stand_together(house.front, end[0].front)) {
    longest_run + 1
  } else {
    end_choices
  }
}

// Returns none if the range costs too many rows, or claims what it may not.
fn Fitter.cost_of(
  self,
  range: Range,
  houses: [House],
  start: F64,
  end: F64,
  max_rows: Int,
) -> Cost? {
  // Among flats in no clear order, most candidates can be refused without placing any number.
  if houses[0].needs_care
      and @in_sequence.count_in(range) - houses.size > min(@max_elsewhere(houses), max_rows) {
    return none
  }

  var claimed = 0, claimed_in_sequence = 0, exceptions = 0, error = 0
  for house in houses {
    if range.has(house.number) {
      claimed += 1
      if not house.is_stray { claimed_in_sequence += 1 }
      along = start + (end - start) * range.fraction(house.number)
      if is_close(() => @line.point_at(along), along, house.position, house.front, @allowed) {
        error += (along - house.front.along).abs().round().to_int() else panic("it's close")
        continue
      }
    }

    exceptions += 1
    if exceptions > max_rows { return none }
  }

  // A range may not claim a house that's in sequence somewhere else. That keeps a street's ranges
  // apart: each ends at such houses of its own, and of two that overlap, one has an end of the
  // other. In a trial it may claim a few, for a row each.
  elsewhere = @in_sequence.count_in(range) - claimed_in_sequence
  rows = exceptions + elsewhere
  if elsewhere > @max_elsewhere(houses) or rows > max_rows { return none }

  nonexistent = range.size() - claimed
  if nonexistent > longest_gap and @real.has_long_gap(range) { return none }
  Cost { rows, exceptions, nonexistent, error }
}

fn Fitter.max_elsewhere(self, houses: [House]) -> Int {
  if @is_trial { max(longest_run, houses.size / 3) } else { 0 }
}
