// Chooses the pieces and ranges of one street.
import ./frontage { Frontage }
import ./outcome { Allowed }
import ./real_numbers { RealNumbers, obeys_gap_rule }
import ./registry { Street }
import ./routing { Piece, RangeTable, covers_each, is_on, pieces_on }
import ./search/buildings { lost_flats, rows_for, with_care_near }
import ./search/dividing { divide }
import ./search/fitting { StreetFacts }
import ./search/houses { House, houses_among, in_sequence_among }
import ./search/misplaced { judge_flats }
import ./search/strays { with_strays }

// A street on which flats lose their range is searched a second time, with more care around them
// and without any that are misplaced.
pub fn choose_ranges(
  street: Street,
  fronts: [Frontage?],
  real: RealNumbers,
  allowed: Allowed,
) -> RangeTable {
  claim every piece in result.pieces { is_on(piece, street.segments) }
  claim covers_each(result.pieces, street.segments)
  claim every piece in result.pieces {
    obeys_gap_rule(piece.left, real.sorted) and obeys_gap_rule(piece.right, real.sorted)
  }

  facts = StreetFacts { segments: street.segments, real, allowed }
  houses = houses_among(street.addresses, fronts, allowed)
  marked = with_strays(houses, facts)
  first = ranges_for(marked, facts)
  lost = lost_flats(marked, first, allowed)
  if lost.is_empty() { return first }

  verdict = judge_flats(with_care_near(lost, houses), facts)
  var again = with_care_near(lost, marked)
  again.retain(house => not verdict.misplaced.has(house.number))
  for edit house in again {
    if verdict.sound.has(house.number) { house.is_stray = false }
  }

  second = ranges_for(again, facts)
  if rows_for(houses, second, allowed) < rows_for(houses, first, allowed) { second } else { first }
}

fn ranges_for(houses: [House], street: StreetFacts) -> RangeTable {
  claim every piece in result.pieces { is_on(piece, street.segments) }
  claim covers_each(result.pieces, street.segments)
  claim every piece in result.pieces {
    obeys_gap_rule(piece.left, street.real.sorted)
      and obeys_gap_rule(piece.right, street.real.sorted)
  }

  var ranges = RangeTable.new()
  proposed = propose_pieces(houses, street)
  for index, piece in proposed {
    invariant identical(ranges.pieces, proposed[..index])

    if street.real.has_long_gap(piece.left) or street.real.has_long_gap(piece.right) {
      panic("no range with a long gap is proposed")
    }

    if not ranges.add(piece) { panic("no range claims an end of another") }
  }

  ranges
}

fn propose_pieces(houses: [House], street: StreetFacts) -> List<Piece> {
  claim every piece in result { is_on(piece, street.segments) }
  claim covers_each(result, street.segments)

  in_sequence = in_sequence_among(houses)
  var by_segment = List.filled(street.segments.size, List<House>())
  for house in houses.sorted_by(house => house.front.along) {
    by_segment[house.front.segment].push(house)
  }

  var pieces = List<Piece>()
  for index in 0..street.segments.size {
    // The segments so far are covered, and this one's pieces go after theirs.
    invariant every piece in pieces { piece.segment < index }
    invariant covers_each(pieces, street.segments[..index])

    parts = divide(index, street.fitter(index, in_sequence), by_segment[index])
    prove identical(pieces_on(pieces + parts, index), parts)
    prove every earlier in 0..index {
      identical(pieces_on(pieces + parts, earlier), pieces_on(pieces, earlier))
    }

    pieces.append(parts)
  }

  pieces
}
