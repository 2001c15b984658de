// Reads the two input files, and gathers their rows by street.
import csv
import unicode
import ./gathering {
  AddressRow, Gatherer, SegmentRow, StreetName, address_count, are_distinct, has_address,
  has_no_unnamed_address, has_segment, is_same_row, keeps_rows, segment_count,
}
import ./geometry { Line, Point }
import ./notation { read_linestring, read_number, read_point }
import ./street { Address, Segment, Street }

pub data Registry {
  streets: List<Street>,
  repeats: Int,  // rows that repeated an address with the same position and gate, and were left out
  has_gate_columns: Bool,
}

pub type Source = streets | addresses | limits
pub data Problem { source: Source, line: Int, message: Text }
pub data BadInput { problems: List<Problem> }

pub data BadRow { message: Text }

// A file that's being read. It keeps its own header, since a `csv.named_reader` would stop for good
// at a row of the wrong length, and would refuse a name that's repeated among the ignored columns.
pub type Table { pub rows: csv.Reader, columns: List<Text>, header_line: Int }

// Fails with every bad row, so that they can all be mended in one go.
pub fn read_registry(streets_csv: Str, addresses_csv: Str) -> Registry {
  // Each row is filed under the street that it names, and only one street has that name.
  claim if succeeds {
    every read_segment(_, _) returned row { has_segment(result.streets, row) }
  }

  claim if succeeds {
    every read_address(_) returned row { has_address(result.streets, row) }
  }

  claim if succeeds { are_distinct(result.streets) }

  // No address is filed with the unnamed segments, so none can be attached to one.
  claim if succeeds { has_no_unnamed_address(result.streets) }

  // Nothing else is filed, and no bad row is passed over.
  claim if succeeds {
    every filed: AddressRow {
      if has_address(result.streets, filed) {
        any read_address(_) returned row { is_same_row(filed, row) }
      }
    }
  }

  claim if succeeds { segment_count(result.streets) == read_segment.calls.size }
  claim if succeeds {
    address_count(result.streets) + result.repeats == read_address.calls.size
  }

  // Each step through a file gives one of those rows, but for the two that find the files' ends.
  claim never uses csv.Reader.next except [open_table, next_row]
  claim if succeeds {
    next_row.calls.size == read_segment.calls.size + read_address.calls.size + 2
  }

  var streets = open_table(:streets, streets_csv, ["id", "street", "geometry"], ["locality"])
  var addresses = open_table(
    :addresses,
    addresses_csv,
    ["street", "number", "x", "y"],
    ["locality", "gate_x", "gate_y"],
  )
  if streets.columns.has("locality") != addresses.columns.has("locality") {
    message = "there's no locality column, but the other file has one"
    if streets.columns.has("locality") { refuse(:addresses, addresses.header_line, message) }
    refuse(:streets, streets.header_line, message)
  }

  has_gate_columns = addresses.columns.has("gate_x")
  if has_gate_columns != addresses.columns.has("gate_y") {
    refuse(:addresses, addresses.header_line, "there's only one of the gate_x and gate_y columns")
  }

  var gatherer = Gatherer.new()
  var problems = gather_segments(edit streets, edit gatherer)
  problems.append(gather_addresses(edit addresses, edit gatherer))
  if not problems.is_empty() { fail BadInput { problems } }
  if looks_like_degrees(gatherer.streets) {
    refuse(:streets, 1, "the coordinates look like degrees, but have to be metres on a map grid")
  }

  gatherer.into_registry(has_gate_columns)
}

fn refuse(source: Source, line: Int, message: Str) -> never {
  fail BadInput { problems: [Problem { source, line, message }] }
}

pub fn open_table(source: Source, text: Str, required: [Str], optional: [Str]) -> Table {
  var rows = csv.reader(text, ',')
  _ = rows.next() catch e { refuse(source, e.line, "{e.kind.message()}") }
  columns = rows.row.map(name => name.trim().lower_ascii())
  for name in required {
    if not columns.has(name) { refuse(source, rows.line, "there's no {name} column") }
  }

  for name in required + optional {
    if columns.count(column => column == name) > 1 {
      refuse(source, rows.line, "there's more than one {name} column")
    }
  }

  Table { columns, header_line: rows.line, rows }
}

// Goes on past a bad row.
fn gather_segments(edit file: Table, edit gatherer: Gatherer) -> List<Problem> {
  claim every read_segment(_, _) returned row { has_segment(gatherer.streets, row) }
  claim if result.is_empty() {
    segment_count(gatherer.streets) == segment_count(old gatherer.streets) + read_segment.calls.size
  }

  claim address_count(gatherer.streets) == address_count(old gatherer.streets)
    and gatherer.repeats == old gatherer.repeats

  // It reads every row, to the end of the file.
  claim if result.is_empty() { last csv.Reader.next returned false }
  claim next_row.calls.size == read_segment.calls.size + 1

  var problems = List<Problem>(), id_lines = Map<Text, Int>()
  while next_row(:streets, edit file.rows, edit problems) {
    invariant if problems.is_empty() {
      segment_count(gatherer.streets)
        == segment_count(old gatherer.streets) + read_segment.calls.size
    }

    row = read_segment(file, edit id_lines) catch e {
      problems.push(Problem { source: :streets, line: file.rows.line, message: e.message })
      continue
    }

    gatherer.add_segment(row)
  }

  problems
}

fn gather_addresses(edit file: Table, edit gatherer: Gatherer) -> List<Problem> {
  claim if result.is_empty() {
    every read_address(_) returned row { has_address(gatherer.streets, row) }
  }

  claim if result.is_empty() {
    address_count(gatherer.streets) + gatherer.repeats
      == address_count(old gatherer.streets) + old gatherer.repeats + read_address.calls.size
  }

  claim keeps_rows(old gatherer.streets, gatherer.streets)
    and segment_count(gatherer.streets) == segment_count(old gatherer.streets)

  // It reads every row, to the end of the file.
  claim if result.is_empty() { last csv.Reader.next returned false }
  claim next_row.calls.size == read_address.calls.size + 1

  claim every filed: AddressRow {
    if has_address(gatherer.streets, filed) {
      has_address(old gatherer.streets, filed)
        or any read_address(_) returned row { is_same_row(filed, row) }
    }
  }

  var problems = List<Problem>()
  while next_row(:addresses, edit file.rows, edit problems) {
    invariant if problems.is_empty() {
      every read_address(_) returned row { has_address(gatherer.streets, row) }
    }

    invariant if problems.is_empty() {
      address_count(gatherer.streets) + gatherer.repeats
        == address_count(old gatherer.streets) + old gatherer.repeats + read_address.calls.size
    }

    invariant keeps_rows(old gatherer.streets, gatherer.streets)
    invariant every filed: AddressRow {
      if has_address(gatherer.streets, filed) {
        has_address(old gatherer.streets, filed)
          or any read_address(_) returned row { is_same_row(filed, row) }
      }
    }

    row = read_address(file) catch e {
      problems.push(Problem { source: :addresses, line: file.rows.line, message: e.message })
      continue
    }

    gatherer.add_address(row) catch e {
      message = "{e.label} {e.street} {e.difference.phrase} on line {e.line}"
      problems.push(Problem { source: :addresses, line: file.rows.line, message })
    }
  }

  problems
}

// Returns false at the end, or where the file is no longer CSV.
pub fn next_row(source: Source, edit rows: csv.Reader, edit problems: List<Problem>) -> Bool {
  claim csv.Reader.next.calls.size == 1

  rows.next() catch e {
    problems.push(Problem { source, line: e.line, message: "{e.kind.message()}" })
    false
  }
}

// The current row's cell, or none if there's no such column.
pub fn Table.cell(self, column: Str) -> Str? {
  if @rows.row.size != @columns.size {
    fail BadRow { message: "{csv.ErrorKind.wrong_cell_count.message()}" }
  }

  unicode.trim(@rows.row[try @columns.find_where(name => name == column)])
}

fn Table.required_cell(self, column: Str) -> Str {
  cell = @cell(column) else panic("open_table found the column")
  if cell.is_empty() { fail BadRow { message: "{column} is blank" } }
  cell
}

fn read_name(file: Table, street: Str) -> StreetName {
  StreetName { locality: file.cell("locality") else "", street }
}

// `id_lines` has the line on which each id so far was read.
fn read_segment(file: Table, edit id_lines: Map<Text, Int>) -> SegmentRow {
  id = file.required_cell("id")
  if id_lines.get(id) is some(earlier) {
    fail BadRow { message: "the id {id} is also on line {earlier}" }
  }

  id_lines[id] = file.rows.line
  points = read_linestring(file.required_cell("geometry"))
    else fail BadRow { message: "geometry isn't like LINESTRING (0 0, 100 0), in metres" }
  if points.all(point => point == points[0]) {
    fail BadRow { message: "geometry has no length (coordinates are in metres)" }
  }

  line = Line.through(points) else fail BadRow { message: "geometry is longer than 1e12 metres" }
  street = file.cell("street") else panic("open_table found the column")
  SegmentRow { name: read_name(file, street), segment: Segment { id, line } }
}

fn read_address(file: Table) -> AddressRow {
  label = file.required_cell("number")
  position = read_point(file.required_cell("x"), file.required_cell("y"))
    else fail BadRow { message: "x and y have to be metres, between -1e9 and 1e9" }
  address = Address { label, number: read_number(label), position, gate: read_gate(file) }
  AddressRow { name: read_name(file, file.required_cell("street")), address, line: file.rows.line }
}

fn read_gate(file: Table) -> Point? {
  (x, y) = (try file.cell("gate_x"), try file.cell("gate_y"))
  if x.is_empty() and y.is_empty() { return none }
  gate = read_point(file.required_cell("gate_x"), file.required_cell("gate_y"))
    else fail BadRow { message: "gate_x and gate_y have to be metres, between -1e9 and 1e9" }
  gate
}

// Read as metres, longitudes and latitudes would put a whole town within any allowed distance, and
// every range would seem right. They show as a map near 0 0 with most segments under a metre long.
fn looks_like_degrees(streets: [Street]) -> Bool {
  var short = 0, long = 0
  for street in streets {
    for segment in street.segments {
      start = segment.line.legs[0].start
      if start.x.abs() > 360_000 or start.y.abs() > 360_000 { return false }
      if segment.line.length() < 1000.0 { short += 1 } else { long += 1 }
    }
  }

  short > long
}
