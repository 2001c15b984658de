// Condenses one street.
import ./buildings { lost_flats, rows_for, with_care_near }
import ./dividing { divide }
import ./fitting { StreetFacts }
import ./frontage { Frontage }
import ./gates { attach }
import ./houses { House, houses_among, in_sequence_among }
import ./misplaced { judge_flats }
import ./outcome { Allowed, Outcome, is_right_place, outcome_of }
import ./real_numbers { RealNumbers, obeys_gap_rule }
import ./registry { Address, Segment, Street }
import ./routing { Piece, RangeTable, covers, is_placed }
import ./runs { with_strays }

pub data Entry { address: Address, front: Frontage?, outcome: Outcome }

// `entries` has the street's addresses, in the order they were read.
pub data Plan { ranges: RangeTable, entries: List<Entry>, real: RealNumbers }

// The search for ranges only proposes. An overlap or a long gap is refused, and each address is
// then looked up as the routing system would, so a mistake in the search can't misdirect anyone.
pub fn condense(street: Street, allowed: Allowed, drops_letters: Bool = false) -> Plan {
  // Each address has exactly one outcome.
  claim result.entries.size == street.addresses.size
  claim every index, entry in result.entries { entry.address == street.addresses[index] }

  // It's attached to its own street, even if it's an exception.
  claim every entry in result.entries {
    identical(entry.front, attach(entry.address, street.segments))
  }

  // If it isn't an exception, the routing system finds its place on its own street.
  claim every entry in result.entries {
    if entry.outcome is :in_range(stop) {
      entry.address.sought_number(drops_letters) is some(number)
        and identical(result.ranges.look_up(number), some(stop))
        and stop.piece < result.ranges.pieces.size
        and is_placed(stop, result.ranges.pieces[stop.piece], number)
        and is_right_place(stop, entry.address.destination(), entry.front, allowed)
    }
  }

  // It's only an exception if the ranges have no place for it, or a wrong one.
  claim every entry in result.entries {
    if entry.address.sought_number(drops_letters) is some(number)
        and result.ranges.look_up(number) is some(stop) {
      if is_right_place(stop, entry.address.destination(), entry.front, allowed) {
        entry.outcome is :in_range(_)
      }
    }
  }

  // Every piece is a part of one of the street's own segments.
  claim every piece in result.ranges.pieces { is_on(piece, street.segments) }

  // No stretch of a segment is lost from the network, or is in it twice.
  claim covers_each(result.ranges.pieces, street.segments)

  // No range claims more than 1,000 nonexistent numbers in a row.
  spec numbers = street.addresses.filter_map(address => address.number)
  claim every piece in result.ranges.pieces {
    obeys_gap_rule(piece.left, numbers) and obeys_gap_rule(piece.right, numbers)
  }

  // Dropping letters changes no range or cut. All it can do is put a lettered address in a range.
  claim identical(
    result.ranges,
    choose_ranges(street, fronts_of(street), RealNumbers(street.addresses), allowed),
  )
  claim every entry in result.entries {
    if entry.address.number is not none or entry.outcome is :exception(_) {
      identical(
        entry.outcome,
        outcome_of(entry.address, entry.front, result.ranges, allowed, drops_letters: false),
      )
    }
  }

  fronts = fronts_of(street)
  real = RealNumbers(street.addresses)
  ranges = choose_ranges(street, fronts, real, allowed)
  var entries = List<Entry>()
  for index, address in street.addresses {
    front = fronts[index]
    outcome = outcome_of(address, front, ranges, allowed, drops_letters)
    entries.push(Entry { address, front, outcome })
  }

  Plan { ranges, entries, real }
}

fn fronts_of(street: Street) -> List<Frontage?> {
  street.addresses.map(address => attach(address, street.segments))
}

// A street on which flats lose their range is searched a second time, with more care around them
// and without any that are misplaced.
fn choose_ranges(
  street: Street,
  fronts: [Frontage?],
  real: RealNumbers,
  allowed: Allowed,
) -> RangeTable {
  claim every piece in result.pieces { is_on(piece, street.segments) }
  claim covers_each(result.pieces, street.segments)
  claim every piece in result.pieces {
    obeys_gap_rule(piece.left, real.sorted) and obeys_gap_rule(piece.right, real.sorted)
  }

  facts = StreetFacts { segments: street.segments, real, allowed }
  houses = houses_among(street.addresses, fronts, allowed)
  marked = with_strays(houses, facts)
  first = ranges_for(marked, facts)
  lost = lost_flats(marked, first, allowed)
  if lost.is_empty() { return first }

  verdict = judge_flats(with_care_near(lost, houses), facts)
  var again = with_care_near(lost, marked)
  again.retain(house => not verdict.misplaced.has(house.number))
  for edit house in again {
    if verdict.sound.has(house.number) { house.is_stray = false }
  }

  second = ranges_for(again, facts)
  if rows_for(houses, second, allowed) < rows_for(houses, first, allowed) { second } else { first }
}

fn ranges_for(houses: [House], street: StreetFacts) -> RangeTable {
  claim every piece in result.pieces { is_on(piece, street.segments) }
  claim covers_each(result.pieces, street.segments)
  claim every piece in result.pieces {
    obeys_gap_rule(piece.left, street.real.sorted)
      and obeys_gap_rule(piece.right, street.real.sorted)
  }

  var ranges = RangeTable.new()
  proposed = propose_pieces(houses, street)
  for index, piece in proposed {
    invariant identical(ranges.pieces, proposed[..index])

    if street.real.has_long_gap(piece.left) or street.real.has_long_gap(piece.right) {
      panic("no range with a long gap is proposed")
    }

    if not ranges.add(piece) { panic("no range claims an end of another") }
  }

  ranges
}

fn propose_pieces(houses: [House], street: StreetFacts) -> List<Piece> {
  claim every piece in result { is_on(piece, street.segments) }
  claim covers_each(result, street.segments)

  in_sequence = in_sequence_among(houses)
  var by_segment = List.filled(street.segments.size, List<House>())
  for house in houses.sorted_by(house => house.front.along) {
    by_segment[house.front.segment].push(house)
  }

  var pieces = List<Piece>()
  for index in 0..street.segments.size {
    // The segments so far are covered, and this one's pieces go after theirs.
    invariant every piece in pieces { piece.segment < index }
    invariant covers_each(pieces, street.segments[..index])

    parts = divide(index, street.fitter(index, in_sequence), by_segment[index])
    prove identical(pieces_on(pieces + parts, index), parts)
    prove every earlier in 0..index {
      identical(pieces_on(pieces + parts, earlier), pieces_on(pieces, earlier))
    }

    pieces.append(parts)
  }

  pieces
}

spec fn pieces_on(pieces: [Piece], segment: Int) -> List<Piece> {
  pieces.filter(piece => piece.segment == segment)
}

spec fn covers_each(pieces: [Piece], segments: [Segment]) -> Bool {
  every index, segment in segments { covers(pieces_on(pieces, index), segment.line.length()) }
}

spec fn is_on(piece: Piece, segments: [Segment]) -> Bool {
  piece.segment < segments.size and piece.is_part_of(segments[piece.segment].line)
}
