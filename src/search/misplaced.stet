// Finds the misplaced flats that keep a building from its range.
//
// A flat can't be judged by the numbers next to it, which may be at the other end of its building.
// So the segment is divided on trial, with ranges that may claim a few houses from elsewhere. Those
// that they do claim are misplaced.
import ../geometry { Side }
import ../numbering { Number }
import ../routing { Piece }
import ./dividing { divide }
import ./fitting { Fitter, StreetFacts }
import ./houses { House, in_sequence_among, longest_run, together_distance }

// Numbers that the trial can't judge are in neither set.
pub data Verdict { misplaced: Set<Number> = Set(), sound: Set<Number> = Set() }

// One of the trial's ranges, with every house that it claims, in order of number.
data Span { piece: Piece, side: Side, claimed: List<House> }

// `houses` are in order of number, and only those that need care are tried.
pub fn judge_flats(houses: [House], street: StreetFacts) -> Verdict {
  in_sequence = in_sequence_among(houses)
  tried = houses.filter(house => house.needs_care).sorted_by(house => house.front.along)
  var spans = List<Span>()
  for segment, own in tried.group_by(house => house.front.segment) {
    fitter = Fitter { ..street.fitter(segment, in_sequence), may_overlap: true }
    for piece in divide(segment, fitter, own) {
      for side in Side.all {
        range = piece.range(side) else continue
        spans.push(Span { piece, side, claimed: houses.filter(house => range.has(house.number)) })
      }
    }
  }

  // Where two ranges claim each other's houses, the larger is believed.
  var verdict = Verdict {}
  for span in spans.sorted_by(span => -span.claimed.size) {
    ends = [span.claimed[0], span.claimed[span.claimed.size - 1]]
    if ends.any(house => verdict.misplaced.has(house.number)) { continue }
    runs = span.runs_elsewhere()
    verdict.misplaced.add_all(runs)
    verdict.misplaced.extend(span.stragglers(runs))

    // Too many to be a misplaced run, though their odd and even numbers may each look like one.
    held = span.claimed.filter(house => span.holds(house))
    if held.size > longest_run { verdict.sound.extend(held.map(house => house.number)) }
  }

  verdict
}

// The numbers of the claimed houses that aren't on the piece's side, unless too many odd or even
// ones in a row aren't.
fn Span.runs_elsewhere(self) -> Set<Number> {
  var numbers = Set<Number>()
  for parity in 0..2 {
    sequence = @claimed.filter(house => house.number % 2 == parity)
    for run in sequence.chunks_by(house => @holds(house)) {
      if run.size <= longest_run and not @holds(run[0]) {
        numbers.extend(run.map(house => house.number))
      }
    }
  }

  numbers
}

// The trial may stretch a piece to take in the nearer flats of a misplaced run. They show as
// numbers next to the rest of the run that stand beyond all the others.
fn Span.stragglers(self, runs: Set<Number>) -> List<Number> {
  var suspects = List<House>(), low = @piece.end, high = @piece.start
  for index, house in @claimed {
    if not @holds(house) { continue }
    is_range_end = index == 0 or index == @claimed.size - 1
    nearby = @claimed[max(index + 1 - longest_run, 0)..min(index + longest_run, @claimed.size)]
    if not is_range_end and nearby.any(other => runs.has(other.number)) {
      suspects.push(house)
    } else {
      (low, high) = (min(low, house.front.along), max(high, house.front.along))
    }
  }

  suspects
    .filter(house => not (low - together_distance <= house.front.along <= high + together_distance))
    .map(house => house.number)
}

fn Span.holds(self, house: House) -> Bool {
  house.front.segment == @piece.segment
    and house.front.side == @side
    and @piece.start <= house.front.along <= @piece.end
}
