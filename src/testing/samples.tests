// Short ways to write streets in tests, and to condense them. Lengths are whole metres, unless a
// name says otherwise.
import ../geometry { Coordinate, Distance, Line, Point }
import ../numbering { Number, Range }
import ../outcome { Allowed }
import ../plan { condense }
import ../street { Address, Segment, Street }

pub fn at(x: Int, y: Int) -> Point { Point { x: x * 1000, y: y * 1000 } }

pub fn at_mm(x: Coordinate, y: Coordinate) -> Point { Point { x, y } }

pub fn segment(points: [(Int, Int)]) -> Segment {
  line = Line.through(points.map(((x, y)) => at(x, y))) else panic("a sample has a length")
  Segment { id: "s", line }
}

pub fn plain_address(number: Int, position: Point, gate: Point? = none) -> Address {
  Address { label: "{number}", number: Number(number), position, gate }
}

// It runs east from 0, with a segment ending at each of `junctions`.
pub fn straight_street(junctions: [Int], addresses: [Address]) -> Street {
  var street = Street { locality: "", name: "High Street", addresses }, start = 0
  for end in junctions {
    street.segments.push(segment([(start, 0), (end, 0)]))
    start = end
  }

  street
}

// A house's number, x and y.
pub type Sample = (Number, Int, Int)

// `count` houses, with `step` from one number to the next and `spacing` metres between them.
pub fn row(first: Int, step: Int, count: Int, x: Int, spacing: Int, y: Int) -> List<Sample> {
  List.filled_by(count, index => (Number(first + step * index), x + spacing * index, y))
}

// Condenses a straight street, with an error of 20 m allowed. Returns each piece's left and right
// ranges, and then the exceptions. `setback` is in millimetres.
pub fn condensed(junctions: [Int], samples: [Sample], setback: Distance? = none) -> List<Text> {
  addresses = samples.map(((number, x, y)) => plain_address(number, at(x, y)))
  condensed_addresses(junctions, addresses, setback)
}

pub fn condensed_addresses(
  junctions: [Int],
  addresses: [Address],
  setback: Distance?,
) -> List<Text> {
  plan = condense(straight_street(junctions, addresses), Allowed { error: 20_000, setback })
  var lines = plan.ranges.pieces.map(piece => "{shown(piece.left)} | {shown(piece.right)}")
  for entry in plan.entries {
    if entry.outcome is :exception(reason) { lines.push("{entry.address.label} {reason.name}") }
  }

  lines
}

fn shown(range: Range?) -> Text {
  if range is some(ends) { "{ends.first}-{ends.last}" } else { "none" }
}
