// Attaches a house to its street.
import ./geometry { Leg, Point, Side, exact_distance }
import ./registry { Segment }
import ./squares { Square, is_less, order_is_transitive }

// Where a street comes closest to a house. Lengths are millimetres.
pub data Frontage {
  segment: Size,  // an index into the street's segments
  along: F64,
  side: Side?,  // none for a house on the centre line, or straight ahead of its end
  setback: F64,
}

data Nearest { segment: Size, leg_index: Size, leg: Leg, squared_distance: Square }

// `segments` are those of the house's named street. Returns none if there are none.
pub fn frontage_of(house: Point, segments: [Segment]) -> Frontage? {
  claim (result is none) == segments.is_empty()

  // The segment has a leg that's as near as any on the street, and the side is that leg's.
  claim if result is some(front) {
    front.segment < segments.size and any own in segments[front.segment].line.legs {
      front.side == own.side_of(house) and every segment in segments {
        every leg in segment.line.legs { is_as_near(house, own, leg) }
      }
    }
  }

  nearest = try nearest_leg(house, segments)
  Frontage {
    segment: nearest.segment,
    along: segments[nearest.segment].line.along_to(nearest.leg_index, house),
    side: nearest.leg.side_of(house),
    setback: F64(nearest.squared_distance.floor).sqrt(),
  }
}

fn nearest_leg(house: Point, segments: [Segment]) -> Nearest? {
  claim (result is none) == segments.is_empty()
  claim if result is some(found) { is_leg_of(found, house, segments) }
  claim every segment in segments { is_no_farther(result, house, segment.line.legs) }

  var nearest: Nearest? = none
  for index, segment in segments {
    for leg_index, leg in segment.line.legs {
      invariant every done in segments[..index] { is_no_farther(nearest, house, done.line.legs) }
      invariant is_no_farther(nearest, house, segment.line.legs[..leg_index])

      candidate = Nearest {
        segment: index,
        leg_index,
        leg,
        squared_distance: leg.squared_distance(house),
      }

      if nearest is some(best) and not is_better(house, candidate, best) { continue }
      proof if nearest is some(best) { nearer_is_transitive(house, leg, best.leg) }
      nearest = candidate
    }
  }

  nearest
}

// A house outside a corner is equally far from both legs. If the corner is sharp, the two disagree
// about its side, and the one to believe is the one that it's more squarely beside.
fn is_better(house: Point, one: Nearest, other: Nearest) -> Bool {
  if other.squared_distance.is_below(one.squared_distance) { return false }
  one.squared_distance.is_below(other.squared_distance)
    or other.leg.squared_offset(house).is_below(one.leg.squared_offset(house))
}

spec fn is_leg_of(found: Nearest, house: Point, segments: [Segment]) -> Bool {
  found.segment < segments.size
    and segments[found.segment].line.legs.get(found.leg_index) == found.leg
    and found.squared_distance.value() == exact_distance(found.leg, house)
}

spec fn is_no_farther(nearest: Nearest?, house: Point, legs: [Leg]) -> Bool {
  every leg in legs { nearest is some(found) and is_as_near(house, found.leg, leg) }
}

proof fn nearer_is_transitive(house: Point, one: Leg, other: Leg) {
  claim every third: Leg {
    if is_as_near(house, one, other) and is_as_near(house, other, third) {
      is_as_near(house, one, third)
    }
  } by {
    order_is_transitive(
      exact_distance(one, house),
      exact_distance(other, house),
      exact_distance(third, house),
    )
  }
}

spec fn is_as_near(house: Point, one: Leg, other: Leg) -> Bool {
  not is_less(exact_distance(other, house), exact_distance(one, house))
}
