// Chooses the range for one side of one stretch of a segment.
import ../geometry { Line }
import ../numbering { Number, Range }
import ../outcome { Allowed, is_close }
import ../real_numbers { RealNumbers, longest_gap }
import ../street { Segment }
import ./candidates { for_each_candidate }
import ./care { counts_before_placing }
import ./houses { House, longest_run }
import ./number_set { NumberSet }

// A trial's range may claim one house from elsewhere for this many of its own, which is a quarter
// of a building. That allows for several runs, and still leaves no doubt where the building is.
const flats_per_stray = 3

// Smaller is better, and an earlier field matters more than all the later ones.
pub data Cost {
  rows: Int = 0,  // pieces and exceptions, which the customer has to store
  exceptions: Int = 0,
  nonexistent: Int = 0,
  error: Int = 0,  // summed along the street, in whole millimetres so that ties are exact
}

pub Cost is Ordered

pub fn Cost.plus(self, other: Cost) -> Cost {
  Cost {
    rows: @rows + other.rows,
    exceptions: @exceptions + other.exceptions,
    nonexistent: @nonexistent + other.nonexistent,
    error: @error + other.error,
  }
}

pub data Fit { range: Range?, cost: Cost }

// What stays the same throughout the search of one street.
pub data StreetFacts { segments: [Segment], real: read RealNumbers, allowed: Allowed }

pub fn StreetFacts.fitter(self, segment: Size, in_sequence: NumberSet) -> Fitter {
  Fitter { line: @segments[segment].line, in_sequence, real: @real, allowed: @allowed }
}

// What stays the same for every stretch of one segment.
pub data Fitter {
  line: read Line,
  in_sequence: read NumberSet,  // the numbers of the whole street's houses, apart from strays
  real: read RealNumbers,
  allowed: Allowed,
  is_trial: Bool = false,  // its ranges are never written, so they may overlap
}

// `houses` are those on one side between `start` and `end`, in order along the street. The range's
// direction and pattern follow from which two of them are its ends. Returns none if every choice
// costs more than `max_rows`.
pub fn Fitter.fit(self, houses: [House], start: F64, end: F64, max_rows: Int) -> Fit? {
  if max_rows < 0 { return none }
  var best = Fit { range: none, cost: Cost { rows: houses.size, exceptions: houses.size } }
  for_each_candidate(houses, max_rows, range => {
    limit = min(max_rows, best.cost.rows)
    if @cost_of(range, houses, start, end, limit) is some(cost) and cost < best.cost {
      best = Fit { range, cost }
    }
  })

  if best.cost.rows <= max_rows { best } else { none }
}

// Returns none if the range costs too many rows, or claims what it may not.
fn Fitter.cost_of(
  self,
  range: Range,
  houses: [House],
  start: F64,
  end: F64,
  max_rows: Int,
) -> Cost? {
  if counts_before_placing(houses) and @claims_too_many(range, houses, max_rows) { return none }

  var claimed = 0, claimed_in_sequence = 0, exceptions = 0, error = 0
  for house in houses {
    if range.has(house.number) {
      claimed += 1
      if not house.is_stray { claimed_in_sequence += 1 }
      along = start + (end - start) * range.fraction(house.number)
      if is_close(() => @line.point_at(along), along, house.position, house.front, @allowed) {
        error += (along - house.front.along).abs().round().to_int() else panic("it's close")
        continue
      }
    }

    exceptions += 1
    if exceptions > max_rows { return none }
  }

  // A range may not claim a house that's in sequence somewhere else. That keeps a street's ranges
  // apart: each ends at such houses of its own, and of two that overlap, one has an end of the
  // other. In a trial it may claim a few, for a row each.
  elsewhere = @in_sequence.count_in(range) - claimed_in_sequence
  rows = exceptions + elsewhere
  if elsewhere > @max_elsewhere(houses) or rows > max_rows { return none }

  nonexistent = range.size() - claimed
  if nonexistent > longest_gap and @real.has_long_gap(range) { return none }
  Cost { rows, exceptions, nonexistent, error }
}

// True if the range claims too many houses from elsewhere, even if it has all of these.
fn Fitter.claims_too_many(self, range: Range, houses: [House], max_rows: Int) -> Bool {
  @in_sequence.count_in(range) - houses.size > min(@max_elsewhere(houses), max_rows)
}

// How many houses that are in sequence somewhere else a range for these houses may claim.
fn Fitter.max_elsewhere(self, houses: [House]) -> Int {
  if @is_trial { max(longest_run, houses.size / flats_per_stray) } else { 0 }
}
