// The addresses of one street that a range could serve, arranged for fitting.
import ../frontage { Frontage }
import ../geometry { Point }
import ../numbering { Number, Range }
import ../outcome { Allowed, is_far_from_street }
import ../registry { Address }
import ./number_set { NumberSet }

// This many misplaced numbers in a row don't cost flats their range.
pub const longest_run = 3

// Numbers that are within this many millimetres along the street are taken to be flats.
pub const flat_spread = 5000.0

// Flats that are farther apart than this, in millimetres, aren't looked for as one building.
pub const widest_building = 100_000.0

// A stray is out of sequence. A range may span its number from elsewhere, and may not end at it.
// Every other house may only be claimed by a range on its own piece and side. `position` is its
// gate's, if it has one.
pub data House {
  number: Number,
  position: Point,
  front: Frontage,
  is_stray: Bool = false,
  needs_care: Bool = false,  // it's near flats that lost their range, so the search tries more here
}

// Returns them in order of number. The rest are exceptions, whatever the ranges are.
pub fn houses_among(addresses: [Address], fronts: [Frontage?], allowed: Allowed) -> List<House> {
  var houses = List<House>()
  for index, address in addresses {
    number = address.number else continue
    front = fronts[index] else continue
    if front.side is not none and not is_far_from_street(front, allowed) {
      houses.push(House { number, position: address.destination(), front })
    }
  }

  houses.sort_by_int(house => house.number)
  houses
}

// `houses` are in order of number.
pub fn mark_lone_strays(edit houses: [House], allowed: Allowed) {
  for parity in 0..2 { mark_strays(edit houses, parity, allowed) }
}

// Follows the odd or the even numbers up the street, and compares each with those on either side.
fn mark_strays(edit houses: [House], parity: Int, allowed: Allowed) {
  var indexes = List<Size>()
  for index, house in houses {
    if house.number % 2 == parity { indexes.push(index) }
  }

  sequence = indexes.map(index => houses[index])
  var before = sequence.first()?.front else return
  for step in 1..sequence.size - 1 {
    (own, after) = (sequence[step].front, sequence[step + 1].front)

    // `before` may be at the far end of another block, or misplaced itself. So a stray also has to
    // be out of line with its nearest numbers, and can't be the first or last house of an even row.
    if is_out_of_sequence(before, own, after, allowed)
        and is_out_of_sequence(sequence[step - 1].front, own, after, allowed)
        and not ends_even_row(sequence, step, allowed) {
      houses[indexes[step]].is_stray = true
    } else {
      before = own
    }
  }
}

// True if the house is the first or the last of three that are evenly spaced.
pub fn ends_even_row(sequence: [House], index: Size, allowed: Allowed) -> Bool {
  is_even_row(sequence[index..].first_items(3), allowed)
    or is_even_row(sequence[..index + 1].last_items(3), allowed)
}

// True for three houses on one block face, if a range between the outer two would suit the other.
pub fn is_even_row(houses: [House], allowed: Allowed) -> Bool {
  [first, middle, last] = houses else return false
  share = Range { first: first.number, last: last.number }.fraction(middle.number)
  along = first.front.along + (last.front.along - first.front.along) * share
  is_same_block_face(first.front, middle.front)
    and is_same_block_face(middle.front, last.front)
    and (along - middle.front.along).abs() <= F64(allowed.error)
}

// True if the numbers before and after are on one side of one segment, and this one isn't between.
pub fn is_out_of_sequence(
  before: Frontage,
  own: Frontage,
  after: Frontage,
  allowed: Allowed,
) -> Bool {
  if not is_same_block_face(before, after) { return false }
  low = min(before.along, after.along) - F64(allowed.error)
  high = max(before.along, after.along) + F64(allowed.error)
  not (is_same_block_face(before, own) and low <= own.along <= high)
}

pub fn are_flats(one: Frontage, other: Frontage) -> Bool {
  is_same_block_face(one, other) and (one.along - other.along).abs() <= flat_spread
}

pub fn is_same_block_face(one: Frontage, other: Frontage) -> Bool {
  one.segment == other.segment and one.side == other.side
}

pub fn in_sequence_among(houses: [House]) -> NumberSet {
  NumberSet(houses.filter(house => not house.is_stray).map(house => house.number))
}
