// Chooses the pieces and ranges of one street. `choose_ranges` has the steps, and search/ has the
// modules that they call. All of them use these words:
// - A house is an address that a range could serve.
// - A stray is a house that the search takes to be misplaced. Any other house is in sequence.
// - A run is up to three houses in a row, by number, that may be strays together.
// - A range spans a stray if it claims its number, which mostly makes the stray an exception.
// - A flat is a house that stands together with another whose number is near its own.
// - A trial is a division whose ranges may overlap. It only serves to find the strays among flats.
// - Care is the slower dividing that the second search does near badly served flats.
import ./frontage { Frontage }
import ./outcome { Allowed }
import ./real_numbers { RealNumbers, obeys_gap_rule }
import ./routing { Piece, RangeTable, covers_each, is_on, pieces_on }
import ./search/buildings { badly_served_flats, rows_for }
import ./search/care { with_care_near }
import ./search/dividing { divide }
import ./search/fitting { StreetFacts }
import ./search/houses { House, houses_among, in_sequence_among }
import ./search/strays { with_flats_retried, with_strays }
import ./street { Street }

// `fronts` has the frontage of each of the street's addresses.
pub fn choose_ranges(
  street: Street,
  fronts: [Frontage?],
  real: RealNumbers,
  allowed: Allowed,
) -> RangeTable {
  claim every piece in result.pieces { is_on(piece, street.segments) }
  claim covers_each(result.pieces, street.segments)
  claim every piece in result.pieces {
    obeys_gap_rule(piece.left, real.sorted) and obeys_gap_rule(piece.right, real.sorted)
  }

  facts = StreetFacts { segments: street.segments, real, allowed }

  // The first search: mark the strays, and divide each segment. That's enough for most streets.
  houses = with_strays(houses_among(street.addresses, fronts, allowed), facts)
  first = ranges_for(houses, facts)
  flats = badly_served_flats(houses, first, allowed)
  if flats.is_empty() { return first }

  // The second search: take care near those flats, look for their strays again, and divide again.
  careful = with_care_near(flats, houses)
  second = ranges_for(with_flats_retried(careful, facts), facts)

  // It's only kept if it saves a row.
  if rows_for(houses, second, allowed) < rows_for(houses, first, allowed) { second } else { first }
}

// Divides every segment, and checks what's proposed. A piece that breaks a rule is a bug.
fn ranges_for(houses: [House], street: StreetFacts) -> RangeTable {
  claim every piece in result.pieces { is_on(piece, street.segments) }
  claim covers_each(result.pieces, street.segments)
  claim every piece in result.pieces {
    obeys_gap_rule(piece.left, street.real.sorted)
      and obeys_gap_rule(piece.right, street.real.sorted)
  }

  var ranges = RangeTable.new()
  proposed = propose_pieces(houses, street)
  for index, piece in proposed {
    invariant identical(ranges.pieces, proposed[..index])

    if street.real.has_long_gap(piece.left) or street.real.has_long_gap(piece.right) {
      panic("no range with a long gap is proposed")
    }

    if not ranges.add(piece) { panic("no range claims an end of another") }
  }

  ranges
}

fn propose_pieces(houses: [House], street: StreetFacts) -> List<Piece> {
  claim every piece in result { is_on(piece, street.segments) }
  claim covers_each(result, street.segments)

  in_sequence = in_sequence_among(houses)
  var by_segment = List.filled(street.segments.size, List<House>())
  for house in houses.sorted_by(house => house.front.along) {
    by_segment[house.front.segment].push(house)
  }

  var pieces = List<Piece>()
  for index in 0..street.segments.size {
    // The segments so far are covered, and this one's pieces go after theirs.
    invariant every piece in pieces { piece.segment < index }
    invariant covers_each(pieces, street.segments[..index])

    parts = divide(index, street.fitter(index, in_sequence), by_segment[index])
    prove identical(pieces_on(pieces + parts, index), parts)
    prove every earlier in 0..index {
      identical(pieces_on(pieces + parts, earlier), pieces_on(pieces, earlier))
    }

    pieces.append(parts)
  }

  pieces
}
