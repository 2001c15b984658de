// Reads the two input files, and gathers their rows by street.
import csv
import unicode
import ./geometry { Line, Point }
import ./notation
import ./numbering { Number }

pub data Segment { id: Text, line: Line }

// `label` is the house number as written. A label such as 12A has no `number`.
pub data Address { label: Text, number: Number?, position: Point }

// All that the files say under one name in one locality. Every later step works on one Street, so
// an address can't end up on another street, however close that is.
pub data Street {
  locality: Text,
  name: Text,
  segments: List<Segment> = [],
  addresses: List<Address> = [],
}

pub data Registry {
  streets: List<Street>,
  repeats: Int,  // rows that repeated an address at the same position, and were left out
}

pub type Source = streets | addresses
pub data Problem { source: Source, line: Int, message: Text }
pub data BadInput { problems: List<Problem> }

type BadRow { message: Text }
data FirstSeen { line: Int, position: Point }

type Builder {
  streets: List<Street> = [],
  street_indexes: Map<(Text, Text), Size> = Map(),
  segment_lines: Map<Text, Int> = Map(),
  seen: Map<(Size, Text), FirstSeen> = Map(),
  repeats: Int = 0,
}

// Fails with every bad row, so that they can all be mended in one go.
pub fn read_registry(streets_csv: Str, addresses_csv: Str) -> Registry {
  var segment_rows = open_table(:streets, streets_csv, ["id", "street", "geometry"])
  var address_rows = open_table(:addresses, addresses_csv, ["street", "number", "x", "y"])
  if segment_rows.names.has("locality") != address_rows.names.has("locality") {
    source: Source = if segment_rows.names.has("locality") { :addresses } else { :streets }
    refuse(source, 1, "there's no locality column, but the other file has one")
  }

  var builder = Builder {}
  var problems = each_row(:streets, edit segment_rows, row => builder.add_segment(row))
  problems.append(each_row(:addresses, edit address_rows, row => builder.add_address(row)))
  if not problems.is_empty() { fail BadInput { problems } }
  if looks_like_degrees(builder.streets) {
    refuse(:streets, 1, "the coordinates look like degrees, but have to be metres on a map grid")
  }

  Registry { streets: take builder.streets, repeats: builder.repeats }
}

fn refuse(source: Source, line: Int, message: Str) -> never {
  fail BadInput { problems: [Problem { source, line, message }] }
}

fn open_table(source: Source, text: Str, columns: [Str]) -> csv.Reader {
  var rows = csv.named_reader(text, ',') catch e { refuse(source, e.line, "{e.kind.message()}") }
  rows.rename_columns(name => name.trim().lower_ascii()) catch e {
    refuse(source, e.line, "{e.kind.message()}")
  }

  for column in columns {
    if not rows.names.any(name => name == column) {
      refuse(source, 1, "there's no {column} column")
    }
  }

  rows
}

// Goes on past a bad row, but stops where the file is no longer CSV.
fn each_row(
  source: Source,
  edit rows: csv.Reader,
  add: fn(csv.Reader) fails BadRow,
) -> List<Problem> {
  var problems = List<Problem>()
  loop {
    has_row = rows.next() catch e {
      problems.push(Problem { source, line: e.line, message: "{e.kind.message()}" })
      break
    }

    if not has_row { break }
    add(rows) catch e {
      problems.push(Problem { source, line: rows.line, message: e.message })
    }
  }

  problems
}

fn required_cell(row: csv.Reader, column: Str) -> Str {
  cell = unicode.trim(row.get(column) else panic("open_table found the column"))
  if cell.is_empty() { fail BadRow { message: "{column} is blank" } }
  cell
}

// Names are the same if they differ only in case, spacing or how an accent is encoded.
fn name_key(name: Str) -> Text { unicode.name_key(unicode.words(name).list().join(" ")) }

fn Builder.street_index(edit self, row: csv.Reader) -> Size {
  name = required_cell(row, "street")
  locality = unicode.trim(row.get("locality") else "")
  key = (name_key(locality), name_key(name))
  if @street_indexes.get(key) is some(index) { return index }

  index = @streets.size
  @street_indexes[key] = index
  @streets.push(Street { locality, name })
  index
}

fn Builder.add_segment(edit self, row: csv.Reader) {
  id = required_cell(row, "id")
  if @segment_lines.get(id) is some(earlier) {
    fail BadRow { message: "the id {id} is also on line {earlier}" }
  }

  @segment_lines[id] = row.line
  points = notation.read_linestring(required_cell(row, "geometry"))
    else fail BadRow { message: "geometry isn't like LINESTRING (0 0, 100 0), in metres" }
  if points.all(point => point == points[0]) {
    fail BadRow { message: "geometry has no length (coordinates are in metres)" }
  }

  line = Line.through(points) else fail BadRow { message: "geometry is longer than 1e12 metres" }
  street = @street_index(row)
  @streets[street].segments.push(Segment { id, line })
}

fn Builder.add_address(edit self, row: csv.Reader) {
  label = required_cell(row, "number")
  position = notation.read_point(required_cell(row, "x"), required_cell(row, "y"))
    else fail BadRow { message: "x and y have to be metres, between -1e9 and 1e9" }
  street = @street_index(row)
  number = read_number(label)

  key = (street, if number is some(plain) { "{plain}" } else { name_key(label) })
  if @seen.get(key) is some(first) {
    // No one answer would be right for both places, and only the registry knows which is true.
    if first.position != position {
      fail BadRow {
        message: "{label} {@streets[street].name} is in another place on line {first.line}",
      }
    }

    @repeats += 1
    return
  }

  @seen[key] = FirstSeen { line: row.line, position }
  @streets[street].addresses.push(Address { label, number, position })
}

fn read_number(label: Str) -> Number? { Number.of(try label.parse_digits(10)) }

// Read as metres, longitudes and latitudes would put a whole town within any allowed distance, and
// every range would seem right. They show as a map near 0 0 with no segment as long as a metre.
fn looks_like_degrees(streets: [Street]) -> Bool {
  streets.any(street => not street.segments.is_empty())
    and streets.all(street => street.segments.all(segment => {
      start = segment.line.legs[0].start
      segment.line.length() < 1000.0 and start.x.abs() <= 360_000 and start.y.abs() <= 360_000
    }))
}
