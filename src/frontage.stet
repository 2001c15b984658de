// Attaches a house to its street.
import ./geometry {
  Distance, Leg, Point, Side, exact_distance, is_as_near, is_outside_corners, is_preferred,
  preference_is_transitive, preferred_is_believed,
}
import ./squares { Square, is_ceiling }
import ./street { Segment }

// Where a street comes closest to a house. Lengths are millimetres.
pub data Frontage {
  segment: Size,  // an index into the street's segments
  along: F64,
  side: Side?,            // none for a house on the centre line, or straight ahead of its end
  squared_setback: i128,  // rounded up to a whole number
  is_rounded: Bool,       // the exact square is less than that, by a fraction
}

// This is exact. A limit's square is whole, so rounding up can't take a setback past it.
pub fn Frontage.is_within(self, setback: Distance) -> Bool {
  @squared_setback <= i128(setback) * setback
}

// This isn't exact, so a setback that's the least bit beyond a limit may come out as at it.
pub fn Frontage.setback_rounded_down(self) -> F64 {
  F64(@squared_setback - i128(Int(@is_rounded))).sqrt()
}

data Nearest { segment: Size, leg_index: Size, leg: Leg, squared_distance: Square }

// `segments` are those of the house's named street. Returns none if there are none.
pub fn frontage_of(house: Point, segments: [Segment]) -> Frontage? {
  claim (result is none) == segments.is_empty()

  // The side, the place and the setback are those of one leg of the segment. No leg of the street
  // is nearer, and where legs meet, the house is outside the corner.
  claim if result is some(front) {
    front.segment < segments.size and any index, own in segments[front.segment].line.legs {
      front.side == own.side_of(house)
        and identical(front.along, segments[front.segment].line.along_to(index, house))
        and is_ceiling(front.squared_setback, exact_distance(own, house))
        and every segment in segments {
          every leg in segment.line.legs {
            is_as_near(house, own, leg) and is_outside_corners(house, own, leg)
          }
        }
    }
  }

  nearest = try nearest_leg(house, segments)
  proof preferred_is_believed(house, nearest.leg)
  squared_setback = nearest.squared_distance.ceiling()
  Frontage {
    segment: nearest.segment,
    along: segments[nearest.segment].line.along_to(nearest.leg_index, house),
    side: nearest.leg.side_of(house),
    squared_setback,
    is_rounded: squared_setback != nearest.squared_distance.floor,
  }
}

fn nearest_leg(house: Point, segments: [Segment]) -> Nearest? {
  claim (result is none) == segments.is_empty()
  claim if result is some(found) { is_leg_of(found, house, segments) }
  claim every segment in segments { is_no_worse(result, house, segment.line.legs) }

  var nearest: Nearest? = none
  for index, segment in segments {
    for leg_index, leg in segment.line.legs {
      invariant every done in segments[..index] { is_no_worse(nearest, house, done.line.legs) }
      invariant is_no_worse(nearest, house, segment.line.legs[..leg_index])

      candidate = Nearest {
        segment: index,
        leg_index,
        leg,
        squared_distance: leg.squared_distance(house),
      }

      proof preference_is_transitive(house, leg, (nearest else candidate).leg)
      if nearest is some(best) and not is_better(house, candidate, best) { continue }
      nearest = candidate
    }
  }

  nearest
}

// A house outside a corner is equally far from both legs. If the corner is sharp, the two disagree
// about its side, and the one to believe is the one that it's more squarely beside.
fn is_better(house: Point, one: Nearest, other: Nearest) -> Bool {
  proved require one.squared_distance.value() == exact_distance(one.leg, house)
  proved require other.squared_distance.value() == exact_distance(other.leg, house)
  claim result == not is_preferred(house, other.leg, one.leg)

  if other.squared_distance.is_below(one.squared_distance) { return false }
  one.squared_distance.is_below(other.squared_distance)
    or other.leg.squared_offset(house).is_below(one.leg.squared_offset(house))
}

spec fn is_leg_of(found: Nearest, house: Point, segments: [Segment]) -> Bool {
  found.segment < segments.size
    and segments[found.segment].line.legs.get(found.leg_index) == found.leg
    and found.squared_distance.value() == exact_distance(found.leg, house)
}

spec fn is_no_worse(nearest: Nearest?, house: Point, legs: [Leg]) -> Bool {
  every leg in legs {
    nearest is some(found) and is_preferred(house, found.leg, leg)
  }
}
