// What left and right mean, and which of the legs that meet at a corner can be believed about them.
part of geometry

// Go any way along the leg's line, and then make a quarter turn anticlockwise, as from east to
// north. That leads to the left, and the opposite way leads to the right.
pub proof fn left_is_anticlockwise(leg: Leg, point: Point, ahead: Int, aside: Int, scale: Int) {
  require scale > 0
  require scale * (point.x - leg.start.x)
    == ahead * (leg.end.x - leg.start.x) - aside * (leg.end.y - leg.start.y)
  require scale * (point.y - leg.start.y)
    == ahead * (leg.end.y - leg.start.y) + aside * (leg.end.x - leg.start.x)
  claim (leg.side_of(point) == :left) == (aside > 0)
  claim (leg.side_of(point) == :right) == (aside < 0)

  way = vector(leg.start, leg.end)
  prove leg.cross(point) * scale == aside * dot(way, way)
  square_is_positive(way.x)
  scaling_keeps_order(leg.cross(point), 0, scale)
}

// Two arms leave a corner, and neither gets any nearer to the house. If the house is at least as
// far from the line of `own`, then `other` turns away from it.
proof fn arm_turns_away(own: Vector, other: Vector, house: Vector) {
  require dot(own, own) > 0, dot(other, other) > 0, dot(house, house) > 0
  require dot(own, house) <= 0, dot(other, house) <= 0
  require cross(other, house) * cross(other, house) * dot(own, own)
    <= cross(own, house) * cross(own, house) * dot(other, other)
  claim if cross(own, other) > 0 { cross(own, house) < 0 }
  claim if cross(own, other) < 0 { cross(own, house) > 0 }

  first = cross(own, house) * dot(other, house)
  second = cross(other, house) * dot(own, house)
  spare = cross(own, house) * cross(own, house) * dot(other, other)
    - cross(other, house) * cross(other, house) * dot(own, own)
  prove first * first - second * second == spare * dot(house, house)
  squares_keep_order(first, second)

  // So `first`, which is the larger, decides the sign of the turn.
  prove cross(own, other) * dot(house, house) == first - second
}

proof fn squares_keep_order(larger: Int, smaller: Int) {
  require smaller * smaller <= larger * larger
  claim smaller.abs() <= larger.abs()
}

// A leg's measures, as seen from either of its ends.
proof fn seen_from(leg: Leg, corner: Point, far: Point, house: Point) {
  require has_end(leg, corner), far == far_end(leg, corner)
  claim dot(vector(corner, far), vector(corner, far)) > 0
  claim not is_less(corner_distance(corner, house), exact_distance(leg, house))
  claim is_less(exact_distance(leg, house), corner_distance(corner, house))
    == (dot(vector(corner, far), vector(corner, house)) > 0)
  claim exact_offset(leg, house) == Fraction {
    top: cross(vector(corner, far), vector(corner, house))
      * cross(vector(corner, far), vector(corner, house)),
    bottom: dot(vector(corner, far), vector(corner, far)),
  }

  (arm, reach) = (vector(corner, far), vector(corner, house))
  square_is_positive(arm.x)
  prove leg.start.squared_distance(leg.end) == dot(arm, arm)
  prove corner.squared_distance(house) == dot(reach, reach)
  prove far.squared_distance(house) == dot(reach, reach) - 2 * dot(arm, reach) + dot(arm, arm)
  prove leg.dot(house)
    == if leg.start == corner { dot(arm, reach) } else { dot(arm, arm) - dot(arm, reach) }
  prove leg.cross(house) * leg.cross(house) == cross(arm, reach) * cross(arm, reach)
  prove cross(arm, reach) * cross(arm, reach) + dot(arm, reach) * dot(arm, reach)
    == dot(reach, reach) * dot(arm, arm)
}

proof fn believed_at_corner(house: Point, own: Leg, other: Leg, corner: Point) {
  require is_preferred(house, own, other)
  claim is_outside(house, corner, own, other)

  if is_nearest_corner(house, corner, own) and has_end(other, corner) {
    (own_end, other_end) = (far_end(own, corner), far_end(other, corner))
    (arm, branch, reach) =
      (vector(corner, own_end), vector(corner, other_end), vector(corner, house))
    seen_from(own, corner, own_end, house)
    seen_from(other, corner, other_end, house)
    order_is_transitive(
      corner_distance(corner, house),
      exact_distance(own, house),
      exact_distance(other, house),
    )
    order_is_transitive(
      exact_distance(other, house),
      corner_distance(corner, house),
      exact_distance(own, house),
    )
    square_is_positive(reach.x)
    square_is_positive(reach.y)
    arm_turns_away(arm, branch, reach)
    prove own.cross(house)
      == if own.start == corner { cross(arm, reach) } else { -cross(arm, reach) }
    prove own.cross(other_end)
      == if own.start == corner { cross(arm, branch) } else { -cross(arm, branch) }
  }
}

pub proof fn preferred_is_believed(house: Point, own: Leg) {
  claim every other: Leg {
    if is_preferred(house, own, other) {
      is_as_near(house, own, other) and is_outside_corners(house, own, other)
    }
  } by {
    believed_at_corner(house, own, other, own.start)

    // The argument is the same at either end.
    believed_at_corner(house, own, other, own.end)
  }
}

pub proof fn preference_is_transitive(house: Point, one: Leg, other: Leg) {
  claim is_preferred(house, one, one)
    and (is_preferred(house, one, other) or is_preferred(house, other, one))
  claim every third: Leg {
    if is_preferred(house, one, other) and is_preferred(house, other, third) {
      is_preferred(house, one, third)
    }
  }
}
