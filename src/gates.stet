// Attaches an address to its street: at its gate if it has one, and otherwise at its house.
import ./frontage { Frontage, frontage_of }
import ./street { Address, Segment }

// Registries often snap gates to the centre line, so within this many millimetres of it, a gate's
// own side means nothing.
const snapped = 1000

// `segments` are those of the address's named street. Returns none if there are none.
pub fn attach(address: Address, segments: [Segment]) -> Frontage? {
  claim (result is none) == segments.is_empty()
  claim if address.gate is none { identical(result, frontage_of(address.position, segments)) }

  // All but the side is the gate's. So is the side, unless the gate is 1 m or less from the street.
  claim if address.gate is some(gate) and frontage_of(gate, segments) is some(own) {
    result is some(front)
      and identical(front, Frontage { ..own, side: front.side })
      and if own.squared_setback > 1000 * 1000 {
        front.side == own.side
      } else {
        frontage_of(address.position, segments) is some(house)
          and if house.segment == own.segment {
            front.side == house.side
          } else {
            front.side is none
          }
      }
  }

  front = try frontage_of(address.destination(), segments)
  if address.gate is none or not front.is_within(snapped) { return front }

  house = frontage_of(address.position, segments) else panic("the gate found a segment")
  Frontage { ..front, side: if house.segment == front.segment { house.side } else { none } }
}
