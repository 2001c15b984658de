// Finds the flats that a search has served badly.
//
// One range has to serve all of a building's flats, since no cut can part their numbers. So where a
// row of houses would take one more piece, a building can take an exception for every other flat.
import ../frontage { Frontage }
import ../outcome { Allowed, Outcome, outcome_at }
import ../routing { RangeTable }
import ./houses { House, are_within, longest_run, stand_together, widest_building }

// A flat has another at its own place within this many numbers, such as the one on the next floor.
const nearby_numbers = 32

// A flat at a building's edge is at most this many millimetres from its middle.
const edge_distance = widest_building / 2.0

// The pieces, and the exceptions among the houses.
pub fn rows_for(houses: [House], ranges: RangeTable, allowed: Allowed) -> Int {
  ranges.pieces.size + houses.count(house => outcome_for(house, ranges, allowed) is :exception(_))
}

fn outcome_for(house: House, ranges: RangeTable, allowed: Allowed) -> Outcome {
  outcome_at(house.number, house.position, house.front, ranges, allowed)
}

// Flats that are exceptions, or are cut off from others close by. `houses` are in order of number.
pub fn badly_served_flats(houses: [House], ranges: RangeTable, allowed: Allowed) -> List<House> {
  var suspects = List<House>(), last_served: (Frontage, Size)? = none
  for flat in flats_among(houses) {
    :in_range(stop) = outcome_for(flat, ranges, allowed) else {
      suspects.push(flat)
      continue
    }

    if last_served is some((front, piece))
        and piece != stop.piece
        and are_within(front, flat.front, F64(allowed.error)) {
      suspects.push(flat)
    }

    last_served = (flat.front, stop.piece)
  }

  // One alone is usual, since a building with two odd ends has to leave one out.
  var pairs = List<House>()
  for index in 1..suspects.size {
    (one, next) = (suspects[index - 1], suspects[index])
    if are_within(one.front, next.front, widest_building) { pairs.extend([one, next]) }
  }

  pairs
}

// Returns them in order along each side of each segment.
fn flats_among(houses: [House]) -> List<House> {
  crowded = List.filled_by(houses.size, index => has_company(houses, index))
  var flats = List<House>()
  for index, house in houses {
    // A flat at the edge of a small building may stand alone, but the numbers around it don't.
    for other in max(index - 2, 0)..min(index + 3, houses.size) {
      if crowded[other] and are_within(house.front, houses[other].front, edge_distance) {
        flats.push(house)
        break
      }
    }
  }

  flats.sort_by(flat => (flat.front.segment, flat.front.side == :left, flat.front.along))
  flats
}

fn has_company(houses: [House], index: Size) -> Bool {
  if not houses[index].is_stray { return company_within(nearby_numbers, houses, index) > 0 }

  // A stray often lands beside some house, so it takes more to show that it's where it belongs.
  company_within(nearby_numbers, houses, index) > 1
    or company_within(longest_run + 1, houses, index) > 0
}

// How many houses at the same place are within that many numbers. Strays don't count, since they
// may have been misplaced together.
fn company_within(numbers: Size, houses: [House], index: Size) -> Int {
  own = houses[index]
  houses[max(index - numbers, 0)..min(index + numbers + 1, houses.size)].count(other => {
    stand_together(other.front, own.front) and not other.is_stray and other.number != own.number
  })
}
