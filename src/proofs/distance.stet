// A leg's distance from a point is the least distance of any place on the leg.
part of geometry

spec data Vector { x: Int, y: Int }

spec fn vector(from: Point, to: Point) -> Vector { Vector { x: to.x - from.x, y: to.y - from.y } }
spec fn dot(a: Vector, b: Vector) -> Int { a.x * b.x + a.y * b.y }
spec fn cross(a: Vector, b: Vector) -> Int { a.x * b.y - a.y * b.x }

spec fn is_share(share: Fraction) -> Bool { 0 <= share.top <= share.bottom and share.bottom > 0 }

// The squared distance to `point` from the place that's `share` of the way along the leg.
spec fn distance_from(leg: Leg, share: Fraction, point: Point) -> Fraction {
  dx = share.bottom * (point.x - leg.start.x) - share.top * (leg.end.x - leg.start.x)
  dy = share.bottom * (point.y - leg.start.y) - share.top * (leg.end.y - leg.start.y)
  Fraction { top: dx * dx + dy * dy, bottom: share.bottom * share.bottom }
}

pub proof fn no_place_is_nearer(leg: Leg, share: Fraction, point: Point) {
  require is_share(share)
  claim not is_less(distance_from(leg, share, point), exact_distance(leg, point))

  (top, bottom) = (share.top, share.bottom)
  (ahead, length) = (leg.dot(point), leg.start.squared_distance(leg.end))
  found = distance_from(leg, share, point).top
  if ahead <= 0 {
    // The place is as far as the start is, plus a product that can't be negative.
    prove found
      == bottom * bottom * leg.start.squared_distance(point)
        + top * (top * length - 2 * bottom * ahead)
    mul_nonnegative(top, top * length - 2 * bottom * ahead)
  } else if ahead >= length {
    // The same, from the other end.
    rest = bottom - top
    prove found
      == bottom * bottom * leg.end.squared_distance(point)
        + rest * (rest * length + 2 * bottom * (ahead - length))
    mul_nonnegative(rest, length)
    mul_nonnegative(bottom, ahead - length)
  } else {
    pythagoras(leg, share, point)
    square_is_positive(top * length - bottom * ahead)
  }
}

pub proof fn some_place_is_as_near(leg: Leg, point: Point) {
  claim any share: Fraction {
    is_share(share) and not is_less(exact_distance(leg, point), distance_from(leg, share, point))
  }

  (ahead, length) = (leg.dot(point), leg.start.squared_distance(leg.end))
  share = if ahead <= 0 {
    Fraction { top: 0, bottom: 1 }
  } else if ahead >= length {
    Fraction { top: 1, bottom: 1 }
  } else {
    Fraction { top: ahead, bottom: length }
  }

  if 0 < ahead < length {
    found = distance_from(leg, share, point)
    pythagoras(leg, share, point)
    nothing_along(found, exact_distance(leg, point), share, leg.cross(point), ahead, length)
  }

  // This is the place: the nearer end, or else the foot of the perpendicular.
  prove is_share(share)
    and not is_less(exact_distance(leg, point), distance_from(leg, share, point))
}

// A squared distance is the part that's across the leg, plus the part that's along it.
proof fn pythagoras(leg: Leg, share: Fraction, point: Point) {
  spec length = leg.start.squared_distance(leg.end)
  spec across = leg.cross(point) * share.bottom
  spec along = share.top * length - share.bottom * leg.dot(point)
  claim distance_from(leg, share, point).top * length == across * across + along * along
}

proof fn nothing_along(
  found: Fraction,
  offset: Fraction,
  share: Fraction,
  aside: Int,
  ahead: Int,
  length: Int,
) {
  spec across = aside * share.bottom
  spec along = share.top * length - share.bottom * ahead

  require share.top == ahead, share.bottom == length
  require found.top * length == across * across + along * along
  require found.bottom == share.bottom * share.bottom
  require offset.top == aside * aside, offset.bottom == length

  claim not is_less(offset, found)
}

proof fn square_is_positive(n: Int) { claim n * n >= 0 and (n * n == 0) == (n == 0) }
