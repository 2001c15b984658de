import ./testing/samples { at_mm }

// 300 east, and then 400 north.
fn bend() -> Line {
  Line.through([at_mm(0, 0), at_mm(300, 0), at_mm(300, 400)]) else panic("it's a line")
}

test "a line needs two different points" {
  expect Line.through([]) is none
  expect Line.through([at_mm(1, 2), at_mm(1, 2)]) is none
  expect Line.through([at_mm(0, 0), at_mm(0, 0), at_mm(3, 4)]).map(line => line.length()) == 5.0
}

test "places are measured round the bends" {
  expect bend().length() == 700.0
  expect bend().point_at(0.0) == at_mm(0, 0)
  expect bend().point_at(300.0) == at_mm(300, 0)
  expect bend().point_at(450.0) == at_mm(300, 150)
  expect bend().point_at(700.0) == at_mm(300, 400)
  expect bend().along_to(1, at_mm(320, 100)) == 400.0
  expect bend().along_to(1, at_mm(320, 900)) == 700.0
  expect bend().along_to(0, at_mm(-50, 10)) == 0.0
}

test "a part keeps the bends inside it" {
  expect bend().part(100.0, 400.0)?.points() == [at_mm(100, 0), at_mm(300, 0), at_mm(300, 100)]
  expect bend().part(300.0, 700.0)?.points() == [at_mm(300, 0), at_mm(300, 400)]
  expect bend().part(0.0, 700.0)?.points() == bend().points()
}

test "going east, north is on the left" {
  east = Leg { start: at_mm(0, 0), end: at_mm(100, 0) }
  expect east.side_of(at_mm(50, 1)) == :left
  expect east.side_of(at_mm(50, -1)) == :right
  expect east.side_of(at_mm(50, 0)) is none
  expect east.side_of(at_mm(150, 0)) is none
}

test "a leg's distance is to its nearest point" {
  east = Leg { start: at_mm(0, 0), end: at_mm(100, 0) }
  expect east.squared_distance(at_mm(50, -7)).floor == 49
  expect east.squared_distance(at_mm(-3, 4)).floor == 25
  expect east.squared_distance(at_mm(106, 8)).floor == 100
}

test "no leg is farther than its ends, anywhere on the map" (leg: Leg, point: Point) {
  expect 0 <= leg.squared_distance(point).floor <= leg.start.squared_distance(point)
  expect leg.squared_distance(point).floor <= leg.end.squared_distance(point)
}

test "a line begins and ends at its own points" (points: List<Point>) {
  line = Line.through(points) else return
  expect line.point_at(0.0) == points.first()
  expect line.point_at(line.length()) == points.last()
}
