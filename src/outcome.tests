import ./frontage { frontage_of }
import ./numbering { Number, Range }
import ./routing { Piece }
import ./street { Segment }
import ./testing/samples { at, segment }

// The first segment has 1 to 9 on its left, and an error of 20 m is allowed.
fn outcome_on(
  segments: [Segment],
  number: Number?,
  position: Point,
  setback: Distance? = none,
) -> Text {
  var ranges = RangeTable.new()
  if segments.first() is some(Segment { line, .. }) {
    left = Range { first: 1, last: 9 }
    _ = ranges.add(Piece { segment: 0, start: 0.0, end: line.length(), line, left, right: none })
  }

  address = Address { label: "", number, position }
  allowed = Allowed { error: 20_000, setback }
  match outcome_of(address, frontage_of(position, segments), ranges, allowed, false) {
    :in_range(_) => "in range"
    :exception(reason) => reason.name
  }
}

fn straight(number: Number?, position: Point, setback: Distance? = none) -> Text {
  outcome_on(
    [segment([(0, 0), (100, 0)]), segment([(100, 0), (200, 0)])],
    number,
    position,
    setback,
  )
}

test "a house may be exactly the allowed distance away, and no more" {
  expect straight(5, at(62, 16)) == "in range"
  expect straight(5, Point { x: 62_001, y: 16_000 }) == "wrong_place"
  expect straight(5, at(50, 20)) == "in range"
  expect straight(5, Point { x: 50_000, y: 20_001 }) == "far_from_street"
}

test "each exception says why" {
  expect outcome_on([], 5, at(50, 5)) == "unknown_street"
  expect straight(none, at(50, 5)) == "not_a_plain_number"
  expect straight(5, at(50, 0)) == "no_side"
  expect straight(5, at(50, -1)) == "wrong_side"
  expect straight(4, at(50, 5)) == "no_range"
  expect straight(4, at(50, 500)) == "far_from_street"
  expect straight(9, at(101, 5)) == "wrong_place"
}

test "the other arm of a hairpin is the wrong place, though it's near" {
  hairpin = [segment([(0, 0), (200, 0), (200, 10), (0, 10)])]
  expect outcome_on(hairpin, 1, at(1, 4)) == "in range"
  expect outcome_on(hairpin, 9, at(1, 4)) == "wrong_place"
}

test "with a setback limit, a house may be exactly at both limits, whichever is the larger" {
  limit = each(5000, 150_000)
  expect straight(5, Point { x: each(30_000, 70_000), y: limit }, limit) == "in range"
  expect straight(5, Point { x: each(29_999, 70_001), y: limit }, limit) == "wrong_place"
  expect straight(5, Point { x: 50_000, y: limit + 1 }, limit) == "far_from_street"
}

test "with a setback limit, reasons are chosen in the same order" {
  expect straight(5, at(50, -500), 150_000) == "wrong_side"
  expect straight(4, at(50, 100), 150_000) == "no_range"
  expect straight(4, at(50, 151), 150_000) == "far_from_street"
  expect straight(9, at(101, 100), 150_000) == "wrong_place"
}

test "a house beyond the end of its street is set back from that end" {
  expect straight(1, at(-90, 120), 150_000) == "in range"
  expect straight(1, at(-91, 120), 150_000) == "far_from_street"
}
