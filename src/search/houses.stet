// The addresses of one street that a range could serve, and how they stand to each other.
import ../frontage { Frontage }
import ../geometry { Point }
import ../numbering { Number }
import ../outcome { Allowed, is_far_from_street }
import ../street { Address }
import ./care { Effort }
import ./number_set { NumberSet }

// A range can span this many strays in a row.
pub const longest_run = 3

// Houses stand together if they're within this many millimetres along one side of a segment.
pub const together_distance = 5000.0

// Flats that are farther apart than this, in millimetres, aren't looked for as one building.
pub const widest_building = 100_000.0

// A range may span a stray's number from elsewhere, and may not end at it. Every other house is in
// sequence, and may only be claimed by a range on its own piece and side. `position` is its
// gate's, if it has one.
pub data House {
  number: Number,
  position: Point,
  front: Frontage,
  is_stray: Bool = false,
  effort: Effort = :ordinary,
}

// Returns them in order of number. The rest are exceptions, whatever the ranges are.
pub fn houses_among(addresses: [Address], fronts: [Frontage?], allowed: Allowed) -> List<House> {
  var houses = List<House>()
  for index, address in addresses {
    number = address.number else continue
    front = fronts[index] else continue
    if front.side is not none and not is_far_from_street(front, allowed) {
      houses.push(House { number, position: address.destination(), front })
    }
  }

  houses.sort_by_int(house => house.number)
  houses
}

pub fn in_sequence_among(houses: [House]) -> NumberSet {
  NumberSet(houses.filter(house => not house.is_stray).map(house => house.number))
}

pub fn is_same_block_face(one: Frontage, other: Frontage) -> Bool {
  one.segment == other.segment and one.side == other.side
}

pub fn are_within(one: Frontage, other: Frontage, distance: F64) -> Bool {
  is_same_block_face(one, other) and (one.along - other.along).abs() <= distance
}

pub fn stand_together(one: Frontage, other: Frontage) -> Bool {
  are_within(one, other, together_distance)
}
