// Condenses one street.
import ./frontage { Frontage }
import ./gates { attach }
import ./outcome { Allowed, Outcome, is_right_place, outcome_of }
import ./real_numbers { RealNumbers, obeys_gap_rule }
import ./routing { RangeTable, covers_each, is_on, is_placed }
import ./search { choose_ranges }
import ./street { Address, Street }

pub data Entry { address: Address, front: Frontage?, outcome: Outcome }

// `entries` has the street's addresses, in the order they were read.
pub data Plan { ranges: RangeTable, entries: List<Entry>, real: RealNumbers }

// The search for ranges only proposes. An overlap or a long gap is refused, and each address is
// then looked up as the routing system would, so a mistake in the search can't misdirect anyone.
pub fn condense(street: Street, allowed: Allowed, drops_letters: Bool = false) -> Plan {
  // Each address has exactly one outcome.
  claim result.entries.size == street.addresses.size
  claim every index, entry in result.entries { entry.address == street.addresses[index] }

  // It's attached to its own street, even if it's an exception.
  claim every entry in result.entries {
    identical(entry.front, attach(entry.address, street.segments))
  }

  // If it isn't an exception, the routing system finds its place on its own street.
  claim every entry in result.entries {
    if entry.outcome is :in_range(stop) {
      entry.address.sought_number(drops_letters) is some(number)
        and identical(result.ranges.look_up(number), some(stop))
        and stop.piece < result.ranges.pieces.size
        and is_placed(stop, result.ranges.pieces[stop.piece], number)
        and is_right_place(stop, entry.address.destination(), entry.front, allowed)
    }
  }

  // It's only an exception if the ranges have no place for it, or a wrong one.
  claim every entry in result.entries {
    if entry.address.sought_number(drops_letters) is some(number)
        and result.ranges.look_up(number) is some(stop) {
      if is_right_place(stop, entry.address.destination(), entry.front, allowed) {
        entry.outcome is :in_range(_)
      }
    }
  }

  // Every piece is a part of one of the street's own segments.
  claim every piece in result.ranges.pieces { is_on(piece, street.segments) }

  // No stretch of a segment is lost from the network, or is in it twice.
  claim covers_each(result.ranges.pieces, street.segments)

  // No range claims more than 1,000 nonexistent numbers in a row.
  spec numbers = street.addresses.filter_map(address => address.number)
  claim every piece in result.ranges.pieces {
    obeys_gap_rule(piece.left, numbers) and obeys_gap_rule(piece.right, numbers)
  }

  // Dropping letters changes no range or cut. All it can do is put a lettered address in a range.
  claim identical(
    result.ranges,
    choose_ranges(street, fronts_of(street), RealNumbers(street.addresses), allowed),
  )
  claim every entry in result.entries {
    if entry.address.number is not none or entry.outcome is :exception(_) {
      identical(
        entry.outcome,
        outcome_of(entry.address, entry.front, result.ranges, allowed, drops_letters: false),
      )
    }
  }

  fronts = fronts_of(street)
  real = RealNumbers(street.addresses)
  ranges = choose_ranges(street, fronts, real, allowed)
  var entries = List<Entry>()
  for index, address in street.addresses {
    front = fronts[index]
    outcome = outcome_of(address, front, ranges, allowed, drops_letters)
    entries.push(Entry { address, front, outcome })
  }

  Plan { ranges, entries, real }
}

fn fronts_of(street: Street) -> List<Frontage?> {
  street.addresses.map(address => attach(address, street.segments))
}
