import ./testing/samples { at, segment }

// The stretch from 100 m to 200 m of a segment, which turns north halfway.
fn corner(left: Range?, right: Range?) -> Piece {
  line = segment([(100, 0), (150, 0), (150, 50)]).line
  Piece { segment: 0, start: 100_000.0, end: 200_000.0, line, left, right }
}

test "a number is placed between the ends of its piece, on its range's side" {
  var ranges = RangeTable.new()
  expect ranges.add(corner(Range { first: 1, last: 9 }, Range { first: 4, last: 4 }))
  expect ranges.look_up(7)
    == Stop { piece: 0, segment: 0, side: :left, along: 175_000.0, point: at(150, 25) }
  expect ranges.look_up(4)
    == Stop { piece: 0, segment: 0, side: :right, along: 150_000.0, point: at(150, 0) }
  expect ranges.look_up(each(0, 2, 11)) is none
}

test "a piece that would claim a number twice is refused" {
  var ranges = RangeTable.new()
  expect not ranges.add(corner(Range { first: 1, last: 9 }, Range { first: 2, last: 3 }))
  expect ranges.add(corner(Range { first: 1, last: 9 }, none))
  expect not ranges.add(corner(none, Range { first: 15, last: 9 }))
  expect ranges.add(corner(Range { first: 2, last: 10 }, Range { first: 15, last: 11 }))
  expect ranges.pieces.size == 2
}
