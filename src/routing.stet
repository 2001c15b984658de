// The customer's routing system: what it stores for one street, and where it sends a number.
import ./geometry { Line, Point, Side, max_length, share_stays_within }
import ./numbering { Number, Range }
import ./street { Segment }

// A segment, or a part of one that was divided. It runs the same way as its segment.
pub data Piece {
  segment: Size,  // an index into the street's segments
  start: F64,     // millimetres along the segment
  end: F64,
  line: Line,
  left: Range?,
  right: Range?,
} where 0.0 <= start <= end <= max_length

pub fn Piece.range(self, side: Side) -> Range? {
  match side {
    :left => @left
    :right => @right
  }
}

pub fn Piece.claims(self, side: Side, number: Number) -> Bool {
  @range(side) is some(range) and range.has(number)
}

// The piece's own line begins and ends where `start` and `end` say that it does.
pub spec fn Piece.is_part_of(self, whole: Line) -> Bool {
  @end <= whole.length()
    and whole.reaches(@start, @line.legs[0].start)
    and whole.reaches(@end, @line.legs[@line.legs.size - 1].end)
}

// The pieces run from the start of a line to its end, with no gap or overlap.
pub spec fn covers(pieces: [Piece], length: F64) -> Bool {
  pieces.size >= 1
    and pieces[0].start == 0.0
    and pieces[pieces.size - 1].end == length
    and every index in 1..pieces.size { pieces[index].start == pieces[index - 1].end }
}

pub spec fn pieces_on(pieces: [Piece], segment: Int) -> List<Piece> {
  pieces.filter(piece => piece.segment == segment)
}

pub spec fn covers_each(pieces: [Piece], segments: [Segment]) -> Bool {
  every index, segment in segments { covers(pieces_on(pieces, index), segment.line.length()) }
}

pub spec fn is_on(piece: Piece, segments: [Segment]) -> Bool {
  piece.segment < segments.size and piece.is_part_of(segments[piece.segment].line)
}

// Where the routing system sends someone. `along` is measured on the piece's segment.
pub data Stop { piece: Size, segment: Size, side: Side, along: F64, point: Point }

pub type RangeTable { pub readonly pieces: List<Piece> = [] }
  // No number is claimed by both sides of a piece, or by two pieces.
  claim every piece in @pieces { has_separate_sides(piece) }
  claim every later in 0..@pieces.size {
    every earlier in 0..later { share_no_number(@pieces[earlier], @pieces[later]) }
  }

spec fn has_separate_sides(piece: Piece) -> Bool {
  every number: Number {
    not (piece.claims(:left, number) and piece.claims(:right, number))
  }
}

spec fn share_no_number(one: Piece, other: Piece) -> Bool {
  every number: Number { not (has_number(one, number) and has_number(other, number)) }
}

pub spec fn has_number(piece: Piece, number: Number) -> Bool {
  piece.claims(:left, number) or piece.claims(:right, number)
}

pub fn RangeTable.new() -> RangeTable { RangeTable {} }

// Returns false, and adds nothing, if that would claim a number twice.
pub fn RangeTable.add(edit self, take piece: Piece) -> Bool {
  claim result
    == (has_separate_sides(old piece)
      and every other in old @pieces { share_no_number(other, old piece) })
  claim identical(@pieces, if result { old @pieces + [old piece] } else { old @pieces })

  if overlap(piece.left, piece.right) { return false }

  // A locality may have a great many unnamed segments, whose pieces can't clash with anything.
  has_range = piece.left is not none or piece.right is not none
  if has_range and @pieces.any(other => clash(other, piece)) { return false }
  @pieces.push(piece)
  true
}

fn overlap(one: Range?, other: Range?) -> Bool {
  one is some(first) and other is some(second) and first.overlaps(second)
}

fn clash(one: Piece, other: Piece) -> Bool {
  claim result == not share_no_number(one, other)

  overlap(one.left, other.left)
    or overlap(one.left, other.right)
    or overlap(one.right, other.left)
    or overlap(one.right, other.right)
}

// The stop is as far through the piece as the number is through its range, both by the distance
// along the segment and by following the piece's line.
pub spec fn is_placed(stop: Stop, piece: Piece, number: Number) -> Bool {
  stop.segment == piece.segment
    and piece.range(stop.side) is some(range)
    and range.has(number)
    and ((stop.along - piece.start) - (piece.end - piece.start) * range.fraction(number)).abs()
      <= 1.0
    and piece.line.reaches(piece.line.length() * range.fraction(number), stop.point)
}

pub fn RangeTable.look_up(self, number: Number) -> Stop? {
  claim (result is none) == every piece in @pieces { not has_number(piece, number) }
  claim if result is some(stop) {
    stop.piece < @pieces.size and is_placed(stop, @pieces[stop.piece], number)
  }

  index =
    try @pieces.find_where(piece => { piece.claims(:left, number) or piece.claims(:right, number) })
  piece = @pieces[index]
  side: Side = if piece.claims(:left, number) { :left } else { :right }
  fraction = (piece.range(side) else panic("that side claims the number")).fraction(number)
  proof share_stays_within(piece.start, piece.end, fraction)
  proof share_stays_within(0.0, piece.line.length(), fraction)
  Stop {
    piece: index,
    segment: piece.segment,
    side,
    along: piece.start + (piece.end - piece.start) * fraction,
    point: piece.line.point_at(piece.line.length() * fraction),
  }
}
