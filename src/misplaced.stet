// Finds the misplaced flats that keep a building from its range.
//
// A flat can't be judged by the numbers next to it, which may be at the other end of its building.
// So the segment is divided on trial, with ranges that may claim a few houses from elsewhere. Those
// that they do claim are misplaced.
import ./dividing { divide }
import ./fitting { Fitter }
import ./geometry { Side }
import ./houses { House, flat_spread, in_sequence_among, longest_run }
import ./numbering { Number }
import ./outcome { Allowed }
import ./registry { Segment }
import ./routing { Piece }

// `houses` are in order of number, and only those that need care are tried.
pub fn misplaced_among(
  houses: [House],
  segments: [Segment],
  real: [Number],
  allowed: Allowed,
) -> Set<Number> {
  in_sequence = in_sequence_among(houses)
  tried = houses.filter(house => house.needs_care).sorted_by(house => house.front.along)
  var misplaced = Set<Number>()
  for segment, own in tried.group_by(house => house.front.segment) {
    fitter = Fitter { line: segments[segment].line, in_sequence, real, allowed, may_overlap: true }
    for piece in divide(segment, fitter, own) {
      for side in Side.all {
        range = piece.range(side) else continue
        claimed = houses.filter(house => range.has(house.number))
        runs = runs_elsewhere(claimed, piece, side)
        misplaced.add_all(runs)
        misplaced.extend(stragglers(claimed, piece, side, runs))
      }
    }
  }

  misplaced
}

// The numbers of the claimed houses that aren't on the piece's side, unless too many odd or even
// ones in a row aren't.
fn runs_elsewhere(claimed: [House], piece: Piece, side: Side) -> Set<Number> {
  var numbers = Set<Number>()
  for parity in 0..2 {
    sequence = claimed.filter(house => house.number % 2 == parity)
    for run in sequence.chunks_by(house => is_on(house, piece, side)) {
      if run.size <= longest_run and not is_on(run[0], piece, side) {
        numbers.extend(run.map(house => house.number))
      }
    }
  }

  numbers
}

// The trial may stretch a piece to take in the nearer flats of a misplaced run. They show as
// numbers next to the rest of the run that stand beyond all the others.
fn stragglers(claimed: [House], piece: Piece, side: Side, runs: Set<Number>) -> List<Number> {
  var suspects = List<House>(), low = piece.end, high = piece.start
  for index, house in claimed {
    if not is_on(house, piece, side) { continue }
    is_range_end = index == 0 or index == claimed.size - 1
    nearby = claimed[max(index + 1 - longest_run, 0)..min(index + longest_run, claimed.size)]
    if not is_range_end and nearby.any(other => runs.has(other.number)) {
      suspects.push(house)
    } else {
      (low, high) = (min(low, house.front.along), max(high, house.front.along))
    }
  }

  suspects
    .filter(house => not (low - flat_spread <= house.front.along <= high + flat_spread))
    .map(house => house.number)
}

fn is_on(house: House, piece: Piece, side: Side) -> Bool {
  house.front.segment == piece.segment
    and house.front.side == side
    and piece.start <= house.front.along <= piece.end
}
