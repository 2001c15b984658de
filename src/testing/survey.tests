// A surveyor's geometry for tests: slow, in floats, and sharing nothing with the program's. A line
// is just a list of spots.
import ../geometry { Line, Point, Side }

pub data Spot { x: F64, y: F64 }

pub fn spot_of(point: Point) -> Spot { Spot { x: F64(point.x), y: F64(point.y) } }

pub fn spots_of(line: Line) -> List<Spot> {
  var spots: List<Spot> = [spot_of(line.legs[0].start)]
  for leg in line.legs { spots.push(spot_of(leg.end)) }
  spots
}

pub fn distance_between(a: Spot, b: Spot) -> F64 { (a.x - b.x).hypot(a.y - b.y) }

pub fn length_of(line: [Spot]) -> F64 {
  var length = 0.0
  for index in 1..line.size { length += distance_between(line[index - 1], line[index]) }
  length
}

// The spot that's `along` the line, and then `aside` to its left.
pub fn spot_at(line: [Spot], along: F64, aside: F64 = 0.0) -> Spot {
  var remaining = along, index = 1
  while index < line.size - 1 and remaining > distance_between(line[index - 1], line[index]) {
    remaining -= distance_between(line[index - 1], line[index])
    index += 1
  }

  (a, b) = (line[index - 1], line[index])
  (east, north) = ((b.x - a.x) / distance_between(a, b), (b.y - a.y) / distance_between(a, b))
  Spot { x: a.x + east * remaining - north * aside, y: a.y + north * remaining + east * aside }
}

// How far from `a` the leg comes nearest to the house.
fn foot(a: Spot, b: Spot, house: Spot) -> F64 {
  ahead = ((house.x - a.x) * (b.x - a.x) + (house.y - a.y) * (b.y - a.y)) / distance_between(a, b)
  ahead.clamp(0.0, distance_between(a, b))
}

fn distance_to_leg(a: Spot, b: Spot, house: Spot) -> F64 {
  distance_between(house, spot_at([a, b], foot(a, b, house)))
}

pub fn distance_to(lines: [List<Spot>], house: Spot) -> F64 {
  var distance = F64.infinity()
  for line in lines {
    for index in 1..line.size {
      distance = min(distance, distance_to_leg(line[index - 1], line[index], house))
    }
  }

  distance
}

// The places along `own` that are as near to the house as any place on the street.
pub fn nearest_places(lines: [List<Spot>], own: [Spot], house: Spot) -> List<F64> {
  var places = List<F64>()
  for index in 1..own.size {
    (a, b) = (own[index - 1], own[index])
    if distance_to_leg(a, b, house) < distance_to(lines, house) + 1e-7 {
      places.push(length_of(own[..index]) + foot(a, b, house))
    }
  }

  places
}

fn turn(a: Spot, b: Spot, c: Spot) -> F64 { (b.x - a.x) * (c.y - a.y) - (b.y - a.y) * (c.x - a.x) }

// What "the correct side" means to a visitor. Someone who stops there, on that side of the given
// line, can walk straight to the house without crossing any of the street's centre lines. They may
// first move one `step` along the line, to get clear of a corner.
pub fn can_walk(
  lines: [List<Spot>],
  own: [Spot],
  along: F64,
  side: Side,
  house: Spot,
  step: F64,
) -> Bool {
  aside = step / if side is :left { 1000.0 } else { -1000.0 }
  [along - step, along + step].any(place => {
    kerb = spot_at(own, place, aside)
    0.0 < place < length_of(own) and not lines.any(line => crosses(line, kerb, house))
  })
}

fn crosses(line: [Spot], from: Spot, to: Spot) -> Bool {
  for index in 1..line.size {
    (a, b) = (line[index - 1], line[index])
    if turn(a, b, from) * turn(a, b, to) < 0.0 and turn(from, to, a) * turn(from, to, b) <= 0.0 {
      return true
    }
  }

  false
}

// True if the house is on the street, or in line with every leg that comes nearest to it.
pub fn is_in_line(lines: [List<Spot>], house: Spot) -> Bool {
  nearest = distance_to(lines, house)
  for line in lines {
    for index in 1..line.size {
      (a, b) = (line[index - 1], line[index])
      if distance_to_leg(a, b, house) < nearest + 1e-7 and turn(a, b, house) != 0.0 { return false }
    }
  }

  true
}

test "a visitor can't walk to a house from the inside of the bend that it's outside" {
  hairpin: List<Spot> = [Spot { x: 0.0, y: 0.0 }, Spot { x: 9.0, y: 0.0 }, Spot { x: 0.0, y: 1.0 }]
  house = Spot { x: 10.0, y: each(-2.0, 0.0, 2.0) }
  expect can_walk([hairpin], hairpin, 9.0, :right, house, 0.001)
  expect not can_walk([hairpin], hairpin, 9.0, :left, house, 0.001)
}
