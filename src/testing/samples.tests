// Short ways to write streets in tests. Lengths here are whole metres.
import ../geometry { Line, Point }
import ../street { Segment }

pub fn at(x: Int, y: Int) -> Point { Point { x: x * 1000, y: y * 1000 } }

pub fn segment(points: [(Int, Int)]) -> Segment {
  line = Line.through(points.map(((x, y)) => at(x, y))) else panic("a sample has a length")
  Segment { id: "s", line }
}
