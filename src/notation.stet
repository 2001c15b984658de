// House numbers, lengths, points and lines as the files spell them. Lengths are in metres, and
// lines are WKT.
import ./geometry { Coordinate, Line, Point }
import ./numbering { Number }

pub type Metres = Decimal(3)

pub fn read_number(label: Str) -> Number? { Number.of(try label.parse_digits(10)) }

// Reads the 12 of 12A or 12 a.
pub fn read_lettered(label: Str) -> Number? {
  if not (try label.bytes.last()).is_letter() { return none }
  read_number(label[..label.size - 1].trim_suffix(" "))
}

// Reads metres, and rounds them to the millimetre.
pub fn read_millimetres(text: Str) -> Coordinate? {
  metres = try text.trim().to_float()
  Coordinate.of(try (metres * 1000.0).round().to_int())
}

pub fn read_point(x: Str, y: Str) -> Point? {
  Point { x: try read_millimetres(x), y: try read_millimetres(y) }
}

// Reads "LINESTRING (0 0, 100 0)".
pub fn read_linestring(text: Str) -> List<Point>? {
  (keyword, rest) = text.trim().cut('(')
  if not keyword.trim().equals_no_case_ascii("LINESTRING") { return none }

  var points = List<Point>()
  for pair in (try (try rest).strip_suffix(")")).split(',') {
    [x, y] = pair.words().list() else return none
    points.push(try read_point(x, y))
  }

  points
}

pub fn metres(millimetres: Int) -> Text {
  Metres.units(millimetres).text().without_trailing_zeros()
}

// For a measured length, which is rounded to the millimetre.
pub fn rounded_metres(millimetres: F64) -> Text {
  (millimetres / 1000.0).to_fixed(3).without_trailing_zeros()
}

pub fn linestring(line: Line) -> Text {
  pairs = line.points().map(point => "{metres(point.x)} {metres(point.y)}")
  "LINESTRING ({pairs.join(", ")})"
}
