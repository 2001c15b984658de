import ./geometry { Point }
import ./testing/samples { at, segment }

// The street runs east to 100 0, and its second segment is drawn back to there from 200 0.
fn attached(house: Point, gate: Point) -> Text {
  segments = [segment([(0, 0), (100, 0)]), segment([(200, 0), (100, 0)])]
  address = Address { label: "1", number: 1, position: house, gate }
  front = attach(address, segments) else panic("there's a street")
  "{front.segment} {front.along / 1000.0} {front.side?.name else "no side"}"
}

test "a gate has its own segment, place and side, wherever its house is" {
  house = at(each(10, 190), each(-300, 0, 300))
  expect attached(house, at(30, 5)) == "0 30 left"
  expect attached(house, Point { x: 130_000, y: 1001 }) == "1 70 right"
  expect attached(house, at(-2, 0)) == "0 0 no side"
}

test "a gate within a metre of its street takes its house's side, if they share a segment" {
  gate = Point { x: 30_000, y: each(-1000, -1, 0, 1, 1000) }
  expect attached(at(90, 300), gate) == "0 30 left"
  expect attached(at(90, -300), gate) == "0 30 right"
  expect attached(at(110, 300), gate) == "0 30 no side"
  expect attached(at(-300, 0), gate) == "0 30 no side"
}

test "a gate just past the end of its street takes its house's side" {
  expect attached(at(-50, 20), at(-1, 0)) == "0 0 left"
}

test "a gate at a junction gets its segment as a house there would" {
  expect attached(at(90, 300), at(100, 0)) == "0 100 left"
  expect attached(at(110, 300), at(100, 0)) == "0 100 no side"
}
