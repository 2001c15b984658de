// Points and lines on a flat map. Coordinates are whole millimetres, so that questions such as
// "which side?" have exact answers.
import ./squares { Fraction, Square, is_less, order_is_transitive }

part proofs/distance, proofs/sides

// A million kilometres, which is beyond any map grid. It keeps products within an i128.
const max_coordinate = 1_000_000_000_000

// A thousand times that. Much farther along a line, a float can't tell one millimetre from the
// next.
pub const max_length = 1e15

pub type Coordinate = Int where -max_coordinate <= it <= max_coordinate
pub data Point { x: Coordinate, y: Coordinate }

// As seen by someone who follows a line from its first point to its last.
pub type Side = left | right

pub fn Point.squared_distance(self, other: Point) -> i128 {
  claim result == (@x - other.x) * (@x - other.x) + (@y - other.y) * (@y - other.y)

  (dx, dy) = (i128(@x - other.x), i128(@y - other.y))
  dx * dx + dy * dy
}

pub fn Point.distance(self, other: Point) -> F64 {
  (dx, dy) = (F64(@x - other.x), F64(@y - other.y))
  (dx * dx + dy * dy).sqrt()
}

// One straight stretch of a line.
pub data Leg { start: Point, end: Point } where start != end

// The leg's length, times how far the point is to its left.
fn Leg.cross(self, point: Point) -> i128 {
  i128(@end.x - @start.x) * (point.y - @start.y) - i128(@end.y - @start.y) * (point.x - @start.x)
}

// The leg's length, times how far the point is ahead of its start.
fn Leg.dot(self, point: Point) -> i128 {
  i128(@end.x - @start.x) * (point.x - @start.x) + i128(@end.y - @start.y) * (point.y - @start.y)
}

// Returns none for a point that's on the leg, or straight ahead of it or behind it.
pub fn Leg.side_of(self, point: Point) -> Side? {
  cross = @cross(point)
  if cross > 0 { :left } else if cross < 0 { :right } else { none }
}

// The squared distance from the endless line through the leg.
pub fn Leg.squared_offset(self, point: Point) -> Square {
  claim result.value() == exact_offset(self, point)

  cross = @cross(point)
  Square(cross, cross, @start.squared_distance(@end))
}

// The squared distance from the leg's nearest point.
pub fn Leg.squared_distance(self, point: Point) -> Square {
  claim result.value() == exact_distance(self, point)

  dot = @dot(point)
  if dot <= 0 { return Square.whole(@start.squared_distance(point)) }
  if dot >= @start.squared_distance(@end) { return Square.whole(@end.squared_distance(point)) }
  @squared_offset(point)
}

pub spec fn exact_offset(leg: Leg, point: Point) -> Fraction {
  opaque

  claim result.bottom > 0

  Fraction { top: leg.cross(point) * leg.cross(point), bottom: leg.start.squared_distance(leg.end) }
}

pub spec fn exact_distance(leg: Leg, point: Point) -> Fraction {
  opaque

  claim result.bottom > 0

  if leg.dot(point) <= 0 {
    Fraction { top: leg.start.squared_distance(point), bottom: 1 }
  } else if leg.dot(point) >= leg.start.squared_distance(leg.end) {
    Fraction { top: leg.end.squared_distance(point), bottom: 1 }
  } else {
    exact_offset(leg, point)
  }
}

pub spec fn is_as_near(house: Point, one: Leg, other: Leg) -> Bool {
  not is_less(exact_distance(other, house), exact_distance(one, house))
}

// True if `one` is nearer, or is as near and has the house at least as squarely beside it.
pub spec fn is_preferred(house: Point, one: Leg, other: Leg) -> Bool {
  opaque
  is_as_near(house, one, other)
    and if is_as_near(house, other, one) {
      not is_less(exact_offset(one, house), exact_offset(other, house))
    }
}

// A house that's nearest to a corner is outside it. So as seen along `own`, a leg that meets it
// there either stays in line with it, or turns off to the side that the house isn't on.
pub spec fn is_outside_corners(house: Point, own: Leg, other: Leg) -> Bool {
  opaque
  is_outside(house, own.start, own, other) and is_outside(house, own.end, own, other)
}

spec fn is_outside(house: Point, corner: Point, own: Leg, other: Leg) -> Bool {
  if is_nearest_corner(house, corner, own) and has_end(other, corner) {
    if own.side_of(far_end(other, corner)) is some(turn) {
      own.side_of(house) is some(side) and side != turn
    }
  }
}

spec fn is_nearest_corner(house: Point, corner: Point, leg: Leg) -> Bool {
  has_end(leg, corner)
    and house != corner
    and not is_less(exact_distance(leg, house), corner_distance(corner, house))
}

spec fn has_end(leg: Leg, corner: Point) -> Bool { leg.start == corner or leg.end == corner }

spec fn far_end(leg: Leg, corner: Point) -> Point {
  if leg.start == corner { leg.end } else { leg.start }
}

spec fn corner_distance(corner: Point, house: Point) -> Fraction {
  Fraction { top: corner.squared_distance(house), bottom: 1 }
}

// Rounded to the nearest millimetre.
fn Leg.point_at(self, fraction: F64) -> Point {
  Point { x: between(@start.x, @end.x, fraction), y: between(@start.y, @end.y, fraction) }
}

fn between(start: Coordinate, end: Coordinate, fraction: F64) -> Coordinate {
  (F64(start) + F64(end - start) * fraction).round().to_int(-max_coordinate, max_coordinate)
    else panic("a point between two others is on the map")
}

// A street's centre line. A place on it is given by `along`: how many millimetres it is from the
// start, following the bends.
pub type Line {
  pub readonly legs: List<Leg>,
  marks: List<F64>,  // How far along each leg starts, and then the whole length.
} where legs.size >= 1 and marks.size == legs.size + 1

// Skips a point that repeats the one before. Returns none if that leaves no line, or if the line is
// longer than `max_length`.
pub fn Line.through(points: [Point]) -> Line? {
  var legs = List<Leg>(), marks: List<F64> = [0.0], length = 0.0
  for index in 1..points.size {
    (start, end) = (points[index - 1], points[index])
    if start == end { continue }
    legs.push(Leg { start, end })
    length += start.distance(end)
    if length > max_length { return none }
    marks.push(length)
  }

  if legs.is_empty() { none } else { Line { legs, marks } }
}

pub fn Line.length(self) -> F64 { @marks[@legs.size] }

pub fn Line.points(self) -> List<Point> {
  var points: List<Point> = [@legs[0].start]
  for leg in @legs { points.push(leg.end) }
  points
}

// `along` has to be from 0 to the line's length.
pub fn Line.point_at(self, along: F64) -> Point {
  index = @marks[1..@legs.size].partition_point(mark => mark <= along)
  @legs[index].point_at((along - @marks[index]) / (@marks[index + 1] - @marks[index]))
}

// How far along the line the given leg comes closest to the point.
pub fn Line.along_to(self, leg_index: Size, point: Point) -> F64 {
  leg = @legs[leg_index]
  ahead = F64(leg.dot(point)) / leg.start.distance(leg.end)
  (@marks[leg_index] + ahead).clamp(@marks[leg_index], @marks[leg_index + 1])
}

// Returns the part between two places, with its bends, or none if it's too short to be a line.
pub fn Line.part(self, start: F64, end: F64) -> Line? {
  var points: List<Point> = [@point_at(start)]
  for index, leg in @legs {
    if start < @marks[index] < end { points.push(leg.start) }
  }

  points.push(@point_at(end))
  Line.through(points)
}
