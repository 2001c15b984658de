import ./geometry { Line }
import ./testing/samples { at, segment }
import ./testing/survey {
  can_walk, distance_between, distance_to, is_in_line, spot_at, spot_of, spots_of,
}

fn front_at(segment: Size, along: F64, side: Side, setback: Int) -> Frontage {
  Frontage { segment, along, side, squared_setback: setback * setback, is_rounded: false }
}

test "a house is attached to the nearest segment" {
  segments = [segment([(0, 0), (100, 0)]), segment([(200, 0), (100, 0)])]
  expect frontage_of(at(30, 8), segments) == front_at(0, 30_000.0, :left, 8000)

  // This one is drawn westward, so north is on its right.
  expect frontage_of(at(130, 8), segments) == front_at(1, 70_000.0, :right, 8000)
  expect frontage_of(at(-3, -4), segments) == front_at(0, 0.0, :right, 5000)
  expect frontage_of(at(30, 8), []) is none
}

test "a setback that's the least bit beyond a limit isn't within it" {
  slope = Line.through([at(0, 0), Point { x: 1_000_000, y: 1 }]) else panic("it's a line")
  front = frontage_of(Point { x: 999_999, y: 50_001 }, [Segment { id: "s", line: slope }])
  expect front?.is_within(50_000) == false and front?.is_within(50_001) == true
  expect front?.setback_rounded_down() == 50_000.0
}

test "a house level with a junction goes to the segment that's listed first" {
  segments = [segment([(0, 0), (100, 0)]), segment([(100, 0), (200, 0)])]
  expect frontage_of(at(100, 8), segments)?.segment == 0
}

test "a house in line with the street has no side" {
  found = frontage_of(at(each(40, 110), 0), [segment([(0, 0), (100, 0)])]) else panic("no street")
  expect found.side is none
}

test "all round the outside of a sharp left turn is the right side" {
  house = at(110, each(-20..=20))
  expect frontage_of(house, [segment([(0, 0), (100, 0), (0, 20)])])?.side == :right
  expect frontage_of(house, [segment([(0, 0), (100, 0)]), segment([(100, 0), (0, 20)])])?.side
    == :right
}

test "a millimetre's difference between the arms of a spike decides the side" {
  spike = Line.through([at(0, 0), at(100, 0), Point { x: 0, y: 1 }]) else panic("it's a line")
  house = Point { x: each(99_998, 99_999, 100_000, 100_001, 150_000), y: each(-100, -1, 1, 100) }
  expect frontage_of(house, [Segment { id: "s", line: spike }])?.side == :right
}

// For points on a grid with this `spacing`, in millimetres.
fn check_frontage(house: Point, paths: [List<Point>], spacing: Int) {
  segments = paths.filter_map(path => Line.through(path)).map(line => Segment { id: "s", line })
  front = frontage_of(house, segments) else return
  (lines, spot) = (segments.map(found => spots_of(found.line)), spot_of(house))
  own = lines[front.segment]
  expect (distance_between(spot_at(own, front.along), spot) - distance_to(lines, spot)).abs() < 1e-7
  expect (front.setback_rounded_down() - distance_to(lines, spot)).abs() < 1.0
  expect (front.side is none) == is_in_line(lines, spot)
  if front.side is some(side) {
    expect can_walk(lines, own, front.along, side, spot, F64(spacing) / 1000.0)
  }
}

fn square_grid(reach: Int, spacing: Int) -> List<Point> {
  var points = List<Point>()
  for x in -reach..=reach {
    for y in -reach..=reach { points.push(Point { x: x * spacing, y: y * spacing }) }
  }

  points
}

test "at every bend and junction of two legs, the side is the one that a visitor can walk from" {
  spacing = each(1, 10_000)
  (grid, corner) = (square_grid(2, spacing), at(0, 0))
  for a in grid {
    for b in grid {
      for house in grid {
        check_frontage(house, [[a, corner, b]], spacing)
        check_frontage(house, [[a, corner], [corner, b]], spacing)
        check_frontage(house, [[a, corner], [b, corner]], spacing)
        check_frontage(house, [[corner, a], [corner, b]], spacing)
      }
    }
  }
}

type Cell = Int where -4 <= it <= 4

test "in any tangle, the side is the one that a visitor can walk from" (
  cells: List<List<(Cell, Cell)>>,
  is_tiny: Bool,
) {
  spacing = if is_tiny { 1 } else { 10_000 }
  paths = cells.first_items(4).map(path => {
    path.first_items(5).map(((x, y)) => Point { x: x * spacing, y: y * spacing })
  })

  for house in square_grid(5, spacing) { check_frontage(house, paths, spacing) }
}
