// Condenses one street.
import ./buildings { lost_flats, rows_for, with_care_near }
import ./dividing { divide }
import ./fitting { Fitter }
import ./frontage { Frontage }
import ./gaps { has_long_gap, is_filled, real_numbers_among }
import ./gates { attach }
import ./houses { House, houses_among, in_sequence_among }
import ./misplaced { judge_flats }
import ./numbering { Number, Range }
import ./outcome { Allowed, Outcome, is_right_place, outcome_of }
import ./registry { Address, Segment, Street }
import ./routing { Piece, RangeTable, covers, is_placed }
import ./runs { with_strays }

pub data Entry { address: Address, front: Frontage?, outcome: Outcome }

// `entries` has the street's addresses, in the order they were read.
pub data Plan { ranges: RangeTable, entries: List<Entry> }

// The search for ranges only proposes. An overlap or a long gap is refused, and each address is
// then looked up as the routing system would, so a mistake in the search can't misdirect anyone.
pub fn condense(street: Street, allowed: Allowed, drops_letters: Bool = false) -> Plan {
  // Each address has exactly one outcome.
  claim result.entries.size == street.addresses.size
  claim every index, entry in result.entries { entry.address == street.addresses[index] }

  // It's attached to its own street, even if it's an exception.
  claim every entry in result.entries {
    identical(entry.front, attach(entry.address, street.segments))
  }

  // If it isn't an exception, the routing system finds its place on its own street.
  claim every entry in result.entries {
    if entry.outcome is :in_range(stop) {
      entry.address.sought_number(drops_letters) is some(number)
        and identical(result.ranges.look_up(number), some(stop))
        and stop.piece < result.ranges.pieces.size
        and is_placed(stop, result.ranges.pieces[stop.piece], number)
        and is_right_place(stop, entry.address.destination(), entry.front, allowed)
    }
  }

  // It's only an exception if the ranges have no place for it, or a wrong one.
  claim every entry in result.entries {
    if entry.address.sought_number(drops_letters) is some(number)
        and result.ranges.look_up(number) is some(stop) {
      if is_right_place(stop, entry.address.destination(), entry.front, allowed) {
        entry.outcome is :in_range(_)
      }
    }
  }

  // Every piece is a part of one of the street's own segments.
  claim every piece in result.ranges.pieces { is_on(piece, street.segments) }

  // No stretch of a segment is lost from the network, or is in it twice.
  claim covers_each(result.ranges.pieces, street.segments)

  // No range claims more than 1,000 nonexistent numbers in a row.
  claim every piece in result.ranges.pieces { skips_few(piece, street.addresses) }

  // Dropping letters changes no range or cut. All it can do is put a lettered address in a range.
  claim identical(result.ranges, choose_ranges(street, fronts_of(street), allowed))
  claim every entry in result.entries {
    if entry.address.number is not none or entry.outcome is :exception(_) {
      identical(
        entry.outcome,
        outcome_of(entry.address, entry.front, result.ranges, allowed, drops_letters: false),
      )
    }
  }

  fronts = fronts_of(street)
  ranges = choose_ranges(street, fronts, allowed)
  var entries = List<Entry>()
  for index, address in street.addresses {
    front = fronts[index]
    outcome = outcome_of(address, front, ranges, allowed, drops_letters)
    entries.push(Entry { address, front, outcome })
  }

  Plan { ranges, entries }
}

fn fronts_of(street: Street) -> List<Frontage?> {
  street.addresses.map(address => attach(address, street.segments))
}

// A street on which flats lose their range is searched a second time, with more care around them
// and without any that are misplaced.
fn choose_ranges(street: Street, fronts: [Frontage?], allowed: Allowed) -> RangeTable {
  claim every piece in result.pieces { is_on(piece, street.segments) }
  claim covers_each(result.pieces, street.segments)
  claim every piece in result.pieces { skips_few(piece, street.addresses) }

  real = real_numbers_among(street.addresses)
  houses = houses_among(street.addresses, fronts, allowed)
  marked = with_strays(houses, street.segments, real, allowed)
  first = ranges_for(street.segments, marked, real, allowed)
  lost = lost_flats(marked, first, allowed)
  if lost.is_empty() { return first }

  verdict = judge_flats(with_care_near(lost, houses), street.segments, real, allowed)
  var again = with_care_near(lost, marked)
  again.retain(house => not verdict.misplaced.has(house.number))
  for edit house in again {
    if verdict.sound.has(house.number) { house.is_stray = false }
  }

  second = ranges_for(street.segments, again, real, allowed)
  if rows_for(houses, second, allowed) < rows_for(houses, first, allowed) { second } else { first }
}

fn ranges_for(
  segments: [Segment],
  houses: [House],
  real: [Number],
  allowed: Allowed,
) -> RangeTable {
  claim every piece in result.pieces { is_on(piece, segments) }
  claim covers_each(result.pieces, segments)
  claim every piece in result.pieces {
    is_filled(piece.left, real) and is_filled(piece.right, real)
  }

  var ranges = RangeTable.new()
  proposed = propose_pieces(segments, houses, real, allowed)
  for index, piece in proposed {
    invariant identical(ranges.pieces, proposed[..index])

    if skips_many(piece.left, real) or skips_many(piece.right, real) {
      panic("no range with a long gap is proposed")
    }

    if not ranges.add(piece) { panic("no range claims an end of another") }
  }

  ranges
}

fn skips_many(side: Range?, real: [Number]) -> Bool {
  side is some(range) and has_long_gap(range, real)
}

fn propose_pieces(
  segments: [Segment],
  houses: [House],
  real: [Number],
  allowed: Allowed,
) -> List<Piece> {
  claim every piece in result { is_on(piece, segments) }
  claim covers_each(result, segments)

  in_sequence = in_sequence_among(houses)
  var by_segment = List.filled(segments.size, List<House>())
  for house in houses.sorted_by(house => house.front.along) {
    by_segment[house.front.segment].push(house)
  }

  var pieces = List<Piece>()
  for index, segment in segments {
    // The segments so far are covered, and this one's pieces go after theirs.
    invariant every piece in pieces { piece.segment < index }
    invariant covers_each(pieces, segments[..index])

    fitter = Fitter { line: segment.line, in_sequence, real, allowed }
    parts = divide(index, fitter, by_segment[index])
    prove identical(pieces_on(pieces + parts, index), parts)
    prove every earlier in 0..index {
      identical(pieces_on(pieces + parts, earlier), pieces_on(pieces, earlier))
    }

    pieces.append(parts)
  }

  pieces
}

spec fn pieces_on(pieces: [Piece], segment: Int) -> List<Piece> {
  pieces.filter(piece => piece.segment == segment)
}

spec fn covers_each(pieces: [Piece], segments: [Segment]) -> Bool {
  every index, segment in segments { covers(pieces_on(pieces, index), segment.line.length()) }
}

spec fn is_on(piece: Piece, segments: [Segment]) -> Bool {
  piece.segment < segments.size and piece.is_part_of(segments[piece.segment].line)
}

spec fn skips_few(piece: Piece, addresses: [Address]) -> Bool {
  has_real_numbers(piece.left, addresses) and has_real_numbers(piece.right, addresses)
}

// Of any 1,001 numbers in a row in the range's own pattern, an address has at least one.
spec fn has_real_numbers(side: Range?, addresses: [Address]) -> Bool {
  range = side else return true
  span = if range.first % 2 == range.last % 2 { 2000 } else { 1000 }
  every from: Number {
    if range.has(from) and from + span <= range.high() {
      any address in addresses {
        address.number is some(real) and range.has(real) and from <= real <= from + span
      }
    }
  }
}
