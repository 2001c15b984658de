// Points and lines on a flat map. Coordinates are whole millimetres, so that questions such as
// "which side?" have exact answers.
import ./squares { Fraction, Square, is_less, order_is_transitive }

part proofs/distance, proofs/places, proofs/sides

// A million kilometres, which is beyond any map grid. It keeps products within an i128.
const max_coordinate = 1_000_000_000_000

// A thousand times that. Much farther along a line, a float can't tell one millimetre from the
// next.
pub const max_length = 1e15

pub type Coordinate = Int where -max_coordinate <= it <= max_coordinate
pub type Distance = Coordinate where it >= 0
pub data Point { x: Coordinate, y: Coordinate }

// As seen by someone who follows a line from its first point to its last.
pub type Side = left | right

pub fn Point.squared_distance(self, other: Point) -> i128 {
  claim result == (@x - other.x) * (@x - other.x) + (@y - other.y) * (@y - other.y)

  (dx, dy) = (i128(@x - other.x), i128(@y - other.y))
  dx * dx + dy * dy
}

pub fn Point.distance(self, other: Point) -> F64 {
  spec east = F64(other.x - @x)
  spec north = F64(other.y - @y)
  claim (result * result - (east * east + north * north)).abs() <= 1e-14 * (1.0 + result * result)
  claim 0.0 <= result <= 3e12
  claim east.abs() <= 1.001 * result + 0.001 and north.abs() <= 1.001 * result + 0.001
  claim self == other or result >= 0.99

  (dx, dy) = (F64(other.x - @x), F64(other.y - @y))
  (dx * dx + dy * dy).sqrt()
}

// One straight stretch of a line.
pub data Leg { start: Point, end: Point } where start != end

// The leg's length, times how far the point is to its left.
fn Leg.cross(self, point: Point) -> i128 {
  i128(@end.x - @start.x) * (point.y - @start.y) - i128(@end.y - @start.y) * (point.x - @start.x)
}

// The leg's length, times how far the point is ahead of its start.
fn Leg.dot(self, point: Point) -> i128 {
  i128(@end.x - @start.x) * (point.x - @start.x) + i128(@end.y - @start.y) * (point.y - @start.y)
}

// Returns none for a point that's on the leg, or straight ahead of it or behind it.
pub fn Leg.side_of(self, point: Point) -> Side? {
  cross = @cross(point)
  if cross > 0 { :left } else if cross < 0 { :right } else { none }
}

// The squared distance from the endless line through the leg.
pub fn Leg.squared_offset(self, point: Point) -> Square {
  claim result.value() == exact_offset(self, point)

  cross = @cross(point)
  Square(cross, cross, @start.squared_distance(@end))
}

// The squared distance from the leg's nearest point.
pub fn Leg.squared_distance(self, point: Point) -> Square {
  claim result.value() == exact_distance(self, point)

  dot = @dot(point)
  if dot <= 0 { return Square.whole(@start.squared_distance(point)) }
  if dot >= @start.squared_distance(@end) { return Square.whole(@end.squared_distance(point)) }
  @squared_offset(point)
}

pub spec fn exact_offset(leg: Leg, point: Point) -> Fraction {
  opaque

  claim result.bottom > 0

  Fraction { top: leg.cross(point) * leg.cross(point), bottom: leg.start.squared_distance(leg.end) }
}

pub spec fn exact_distance(leg: Leg, point: Point) -> Fraction {
  opaque

  claim result.bottom > 0

  if leg.dot(point) <= 0 {
    Fraction { top: leg.start.squared_distance(point), bottom: 1 }
  } else if leg.dot(point) >= leg.start.squared_distance(leg.end) {
    Fraction { top: leg.end.squared_distance(point), bottom: 1 }
  } else {
    exact_offset(leg, point)
  }
}

pub spec fn is_as_near(house: Point, one: Leg, other: Leg) -> Bool {
  not is_less(exact_distance(other, house), exact_distance(one, house))
}

// True if `one` is nearer, or is as near and has the house at least as squarely beside it.
pub spec fn is_preferred(house: Point, one: Leg, other: Leg) -> Bool {
  opaque
  is_as_near(house, one, other)
    and if is_as_near(house, other, one) {
      not is_less(exact_offset(one, house), exact_offset(other, house))
    }
}

// A house that's nearest to a corner is outside it. So as seen along `own`, a leg that meets it
// there either stays in line with it, or turns off to the side that the house isn't on.
pub spec fn is_outside_corners(house: Point, own: Leg, other: Leg) -> Bool {
  opaque
  is_outside(house, own.start, own, other) and is_outside(house, own.end, own, other)
}

spec fn is_outside(house: Point, corner: Point, own: Leg, other: Leg) -> Bool {
  if is_nearest_corner(house, corner, own) and has_end(other, corner) {
    if own.side_of(far_end(other, corner)) is some(turn) {
      own.side_of(house) is some(side) and side != turn
    }
  }
}

spec fn is_nearest_corner(house: Point, corner: Point, leg: Leg) -> Bool {
  has_end(leg, corner)
    and house != corner
    and not is_less(exact_distance(leg, house), corner_distance(corner, house))
}

spec fn has_end(leg: Leg, corner: Point) -> Bool { leg.start == corner or leg.end == corner }

spec fn far_end(leg: Leg, corner: Point) -> Point {
  if leg.start == corner { leg.end } else { leg.start }
}

spec fn corner_distance(corner: Point, house: Point) -> Fraction {
  Fraction { top: corner.squared_distance(house), bottom: 1 }
}

// Rounded to the nearest millimetre.
fn Leg.point_at(self, fraction: F64) -> Point {
  Point { x: between(@start.x, @end.x, fraction), y: between(@start.y, @end.y, fraction) }
}

fn between(start: Coordinate, end: Coordinate, fraction: F64) -> Coordinate {
  claim if 0.0 <= fraction <= 1.0 {
    (F64(result - start) - F64(end - start) * fraction).abs() <= 0.51
  }

  (F64(start) + F64(end - start) * fraction).round().to_int(-max_coordinate, max_coordinate)
    else panic("a point between two others is on the map")
}

// A street's centre line. A place on it is given by `along`: how many millimetres it is from the
// start, following the bends.
pub type Line {
  pub readonly legs: List<Leg>,
  marks: List<F64>,  // How far along each leg starts, and then the whole length.
} where legs.size >= 1 and marks.size == legs.size + 1
  claim every index in 1..@legs.size { @legs[index].start == @legs[index - 1].end }
  claim @marks[0] == 0.0 and every mark in @marks { 0.0 <= mark <= max_length }
  claim every index, leg in @legs {
    @marks[index + 1] == @marks[index] + leg.start.distance(leg.end)
  }

// True if following the line for `along` leads to the point, to within a millimetre each way.
pub spec fn Line.reaches(self, along: F64, point: Point) -> Bool {
  opaque
  any index, leg in @legs {
    @marks[index] <= along <= @marks[index + 1] and leg.reaches(along - @marks[index], point)
  }
}

spec fn Leg.reaches(self, ahead: F64, point: Point) -> Bool {
  opaque
  length = @start.distance(@end)
  (F64(point.x - @start.x) - F64(@end.x - @start.x) / length * ahead).abs() <= 1.0
    and (F64(point.y - @start.y) - F64(@end.y - @start.y) / length * ahead).abs() <= 1.0
}

// Skips a point that repeats the one before. Returns none if that leaves no line, or if the line is
// longer than `max_length`.
pub fn Line.through(points: [Point]) -> Line? {
  claim if result is some(line) {
    line.legs[0].start == points.first() and line.legs[line.legs.size - 1].end == points.last()
  }

  var legs = List<Leg>(), marks: List<F64> = [0.0], length = 0.0
  for index in 1..points.size {
    invariant marks.size == legs.size + 1
      and marks[0] == 0.0
      and identical(marks[legs.size], length)
    invariant every mark in marks { 0.0 <= mark <= max_length }

    (start, end) = (points[index - 1], points[index])
    if start == end { continue }
    legs.push(Leg { start, end })
    length += start.distance(end)
    if length > max_length { return none }
    marks.push(length)
  }

  if legs.is_empty() { none } else { Line { legs, marks } }
}

pub fn Line.length(self) -> F64 {
  claim result == @marks.last()

  @marks[@legs.size]
}

pub fn Line.points(self) -> List<Point> {
  var points: List<Point> = [@legs[0].start]
  for leg in @legs { points.push(leg.end) }
  points
}

// `along` has to be from 0 to the line's length.
pub fn Line.point_at(self, along: F64) -> Point {
  claim if 0.0 <= along <= @length() { @reaches(along, result) }

  index = @marks[1..@legs.size].partition_point(mark => mark <= along)
  proof if 0.0 <= along <= @length() {
    leg_reaches(@legs[index], @marks[index], @marks[index + 1], along)
  }

  @legs[index].point_at((along - @marks[index]) / (@marks[index + 1] - @marks[index]))
}

// How far along the line the given leg comes closest to the point.
pub fn Line.along_to(self, leg_index: Size, point: Point) -> F64 {
  leg = @legs[leg_index]
  ahead = F64(leg.dot(point)) / leg.start.distance(leg.end)
  (@marks[leg_index] + ahead).clamp(@marks[leg_index], @marks[leg_index + 1])
}

// Returns the part between two places, with its bends, or none if it's too short to be a line.
pub fn Line.part(self, start: F64, end: F64) -> Line? {
  require 0.0 <= start <= end <= @length()

  claim if result is some(part) {
    @reaches(start, part.legs[0].start) and @reaches(end, part.legs[part.legs.size - 1].end)
  }

  var points: List<Point> = [@point_at(start)]
  for index, leg in @legs {
    if start < @marks[index] < end { points.push(leg.start) }
  }

  points.push(@point_at(end))
  Line.through(points)
}
