// Reads the two input files, and gathers their rows by street.
import csv
import unicode
import ./gathering {
  AddressRow, Gatherer, SegmentRow, StreetName, address_count, are_distinct, has_address,
  has_segment, is_same_row, keeps_rows, segment_count,
}
import ./geometry { Line, Point }
import ./notation
import ./numbering { Number }

pub data Segment { id: Text, line: Line }

// `label` is the house number as written. A label such as 12A has no `number`.
pub data Address { label: Text, number: Number?, position: Point }

// All that the files say under one name in one locality. Every later step works on one Street, so
// an address can't end up on another street, however close that is.
pub data Street {
  locality: Text,
  name: Text,
  segments: List<Segment> = [],
  addresses: List<Address> = [],
}

pub data Registry {
  streets: List<Street>,
  repeats: Int,  // rows that repeated an address at the same position, and were left out
}

pub type Source = streets | addresses
pub data Problem { source: Source, line: Int, message: Text }
pub data BadInput { problems: List<Problem> }

type BadRow { message: Text }

// Fails with every bad row, so that they can all be mended in one go.
pub fn read_registry(streets_csv: Str, addresses_csv: Str) -> Registry {
  // Each row is filed under the street that it names, and only one street has that name.
  claim if succeeds {
    every read_segment(_, _) returned row { has_segment(result.streets, row) }
  }

  claim if succeeds {
    every read_address(_) returned row { has_address(result.streets, row) }
  }

  claim if succeeds { are_distinct(result.streets) }

  // Nothing else is filed, and no bad row is passed over.
  claim if succeeds {
    every filed: AddressRow {
      if has_address(result.streets, filed) {
        any read_address(_) returned row { is_same_row(filed, row) }
      }
    }
  }

  claim if succeeds { segment_count(result.streets) == read_segment.calls.size }
  claim if succeeds {
    address_count(result.streets) + result.repeats == read_address.calls.size
  }

  // Each step through a file gives one of those rows, but for the two that find the files' ends.
  claim never uses csv.Reader.next except [open_table, next_row]
  claim if succeeds {
    next_row.calls.size == read_segment.calls.size + read_address.calls.size + 2
  }

  var segment_rows = open_table(:streets, streets_csv, ["id", "street", "geometry"])
  var address_rows = open_table(:addresses, addresses_csv, ["street", "number", "x", "y"])
  if segment_rows.names.has("locality") != address_rows.names.has("locality") {
    source: Source = if segment_rows.names.has("locality") { :addresses } else { :streets }
    refuse(source, 1, "there's no locality column, but the other file has one")
  }

  var gatherer = Gatherer.new()
  var problems = gather_segments(edit segment_rows, edit gatherer)
  problems.append(gather_addresses(edit address_rows, edit gatherer))
  if not problems.is_empty() { fail BadInput { problems } }
  if looks_like_degrees(gatherer.streets) {
    refuse(:streets, 1, "the coordinates look like degrees, but have to be metres on a map grid")
  }

  gatherer.into_registry()
}

fn refuse(source: Source, line: Int, message: Str) -> never {
  fail BadInput { problems: [Problem { source, line, message }] }
}

fn open_table(source: Source, text: Str, columns: [Str]) -> csv.Reader {
  var rows = csv.named_reader(text, ',') catch e { refuse(source, e.line, "{e.kind.message()}") }
  rows.rename_columns(name => name.trim().lower_ascii()) catch e {
    refuse(source, e.line, "{e.kind.message()}")
  }

  for column in columns {
    if not rows.names.any(name => name == column) {
      refuse(source, 1, "there's no {column} column")
    }
  }

  rows
}

// Goes on past a bad row.
fn gather_segments(edit rows: csv.Reader, edit gatherer: Gatherer) -> List<Problem> {
  claim every read_segment(_, _) returned row { has_segment(gatherer.streets, row) }
  claim if result.is_empty() {
    segment_count(gatherer.streets) == segment_count(old gatherer.streets) + read_segment.calls.size
  }

  claim address_count(gatherer.streets) == address_count(old gatherer.streets)
    and gatherer.repeats == old gatherer.repeats

  // It reads every row, to the end of the file.
  claim if result.is_empty() { last csv.Reader.next returned false }
  claim next_row.calls.size == read_segment.calls.size + 1

  var problems = List<Problem>(), id_lines = Map<Text, Int>()
  while next_row(:streets, edit rows, edit problems) {
    invariant if problems.is_empty() {
      segment_count(gatherer.streets)
        == segment_count(old gatherer.streets) + read_segment.calls.size
    }

    row = read_segment(rows, edit id_lines) catch e {
      problems.push(Problem { source: :streets, line: rows.line, message: e.message })
      continue
    }

    gatherer.add_segment(row)
  }

  problems
}

fn gather_addresses(edit rows: csv.Reader, edit gatherer: Gatherer) -> List<Problem> {
  claim if result.is_empty() {
    every read_address(_) returned row { has_address(gatherer.streets, row) }
  }

  claim if result.is_empty() {
    address_count(gatherer.streets) + gatherer.repeats
      == address_count(old gatherer.streets) + old gatherer.repeats + read_address.calls.size
  }

  claim keeps_rows(old gatherer.streets, gatherer.streets)
    and segment_count(gatherer.streets) == segment_count(old gatherer.streets)

  // It reads every row, to the end of the file.
  claim if result.is_empty() { last csv.Reader.next returned false }
  claim next_row.calls.size == read_address.calls.size + 1

  claim every filed: AddressRow {
    if has_address(gatherer.streets, filed) {
      has_address(old gatherer.streets, filed)
        or any read_address(_) returned row { is_same_row(filed, row) }
    }
  }

  var problems = List<Problem>()
  while next_row(:addresses, edit rows, edit problems) {
    invariant if problems.is_empty() {
      every read_address(_) returned row { has_address(gatherer.streets, row) }
    }

    invariant if problems.is_empty() {
      address_count(gatherer.streets) + gatherer.repeats
        == address_count(old gatherer.streets) + old gatherer.repeats + read_address.calls.size
    }

    invariant keeps_rows(old gatherer.streets, gatherer.streets)
    invariant every filed: AddressRow {
      if has_address(gatherer.streets, filed) {
        has_address(old gatherer.streets, filed)
          or any read_address(_) returned row { is_same_row(filed, row) }
      }
    }

    row = read_address(rows) catch e {
      problems.push(Problem { source: :addresses, line: rows.line, message: e.message })
      continue
    }

    gatherer.add_address(row) catch e {
      message = "{e.label} {e.street} is in another place on line {e.line}"
      problems.push(Problem { source: :addresses, line: rows.line, message })
    }
  }

  problems
}

// Returns false at the end, or where the file is no longer CSV.
fn next_row(source: Source, edit rows: csv.Reader, edit problems: List<Problem>) -> Bool {
  claim csv.Reader.next.calls.size == 1

  rows.next() catch e {
    problems.push(Problem { source, line: e.line, message: "{e.kind.message()}" })
    false
  }
}

fn required_cell(row: csv.Reader, column: Str) -> Str {
  cell = unicode.trim(row.get(column) else panic("open_table found the column"))
  if cell.is_empty() { fail BadRow { message: "{column} is blank" } }
  cell
}

fn read_name(row: csv.Reader) -> StreetName {
  StreetName {
    locality: unicode.trim(row.get("locality") else ""),
    street: required_cell(row, "street"),
  }
}

// `id_lines` has the line on which each id so far was read.
fn read_segment(row: csv.Reader, edit id_lines: Map<Text, Int>) -> SegmentRow {
  id = required_cell(row, "id")
  if id_lines.get(id) is some(earlier) {
    fail BadRow { message: "the id {id} is also on line {earlier}" }
  }

  id_lines[id] = row.line
  points = notation.read_linestring(required_cell(row, "geometry"))
    else fail BadRow { message: "geometry isn't like LINESTRING (0 0, 100 0), in metres" }
  if points.all(point => point == points[0]) {
    fail BadRow { message: "geometry has no length (coordinates are in metres)" }
  }

  line = Line.through(points) else fail BadRow { message: "geometry is longer than 1e12 metres" }
  SegmentRow { name: read_name(row), segment: Segment { id, line } }
}

fn read_address(row: csv.Reader) -> AddressRow {
  label = required_cell(row, "number")
  position = notation.read_point(required_cell(row, "x"), required_cell(row, "y"))
    else fail BadRow { message: "x and y have to be metres, between -1e9 and 1e9" }
  address = Address { label, number: read_number(label), position }
  AddressRow { name: read_name(row), address, line: row.line }
}

fn read_number(label: Str) -> Number? { Number.of(try label.parse_digits(10)) }

// Read as metres, longitudes and latitudes would put a whole town within any allowed distance, and
// every range would seem right. They show as a map near 0 0 with no segment as long as a metre.
fn looks_like_degrees(streets: [Street]) -> Bool {
  streets.any(street => not street.segments.is_empty())
    and streets.all(street => street.segments.all(segment => {
      start = segment.line.legs[0].start
      segment.line.length() < 1000.0 and start.x.abs() <= 360_000 and start.y.abs() <= 360_000
    }))
}
