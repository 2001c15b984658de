// Chooses the range for one side of one stretch of a segment.
import ./geometry { Line }
import ./houses { House, NumberSet, are_flats, longest_run }
import ./numbering { Number, Range }
import ./outcome { Allowed, is_close }

// The houses at a stretch's very ends may be out of order, so this many are tried at each.
const end_choices = 3

// Smaller is better, and an earlier field matters more than all the later ones.
pub data Cost {
  rows: Int = 0,  // pieces and exceptions, which the customer has to store
  exceptions: Int = 0,
  nonexistent: Int = 0,
  error: Int = 0,  // summed along the street, in whole millimetres so that ties are exact
}

pub Cost is Ordered

pub fn Cost.plus(self, other: Cost) -> Cost {
  Cost {
    rows: @rows + other.rows,
    exceptions: @exceptions + other.exceptions,
    nonexistent: @nonexistent + other.nonexistent,
    error: @error + other.error,
  }
}

pub data Fit { range: Range?, cost: Cost }

// What stays the same for every stretch of one segment.
pub data Fitter {
  line: read Line,
  in_sequence: read NumberSet,  // the numbers of the whole street's houses, apart from strays
  allowed: Allowed,
}

// `houses` are those on one side between `start` and `end`, in order along the street. The range's
// direction and pattern follow from which two of them are its ends. Returns none if every choice
// leaves more than `max_exceptions`.
pub fn Fitter.fit(self, houses: [House], start: F64, end: F64, max_exceptions: Int) -> Fit? {
  if max_exceptions < 0 { return none }
  var best = Fit { range: none, cost: Cost { rows: houses.size, exceptions: houses.size } }
  for_each_candidate(houses, range => {
    limit = min(max_exceptions, best.cost.exceptions)
    if @cost_of(range, houses, start, end, limit) is some(cost) and cost < best.cost {
      best = Fit { range, cost }
    }
  })

  if best.cost.exceptions <= max_exceptions { best } else { none }
}

fn for_each_candidate(houses: [House], visit: fn(Range)) {
  numbers = houses.filter_map(house => if house.is_stray { none } else { some(house.number) })
  firsts = numbers.first_items(choices_among(houses.first_items(longest_run + 1)))
  lasts = numbers.last_items(choices_among(houses.last_items(longest_run + 1)))
  for first in firsts {
    for last in reverse lasts { visit(Range { first, last }) }
  }

  // These suit houses that are huddled together in no clear order.
  if (numbers.min(), numbers.max()) is (some(low), some(high)) {
    visit(Range { first: low, last: high })
    visit(Range { first: high, last: low })
  }
}

// No cut can take a misplaced run away from flats, so a range has to be able to end beyond it.
fn choices_among(end: [House]) -> Size {
  if end.all(house => are_flats(house.front, end[0].front)) { longest_run + 1 } else { end_choices }
}

// Returns none if the range leaves too many exceptions.
fn Fitter.cost_of(
  self,
  range: Range,
  houses: [House],
  start: F64,
  end: F64,
  max_exceptions: Int,
) -> Cost? {
  var claimed = 0, claimed_in_sequence = 0, exceptions = 0, error = 0
  for house in houses {
    if range.has(house.number) {
      claimed += 1
      if not house.is_stray { claimed_in_sequence += 1 }
      along = start + (end - start) * range.fraction(house.number)
      if is_close(() => @line.point_at(along), along, house.position, house.front, @allowed) {
        error += (along - house.front.along).abs().round().to_int() else panic("it's close")
        continue
      }
    }

    exceptions += 1
    if exceptions > max_exceptions { return none }
  }

  // A range may not claim a house that's in sequence somewhere else. That keeps a street's ranges
  // apart: each ends at such houses of its own, and of two that overlap, one has an end of the
  // other.
  if @in_sequence.count_in(range) > claimed_in_sequence { return none }
  Cost { rows: exceptions, exceptions, nonexistent: range.size() - claimed, error }
}
