// Reads one row of the streets file or of the addresses file.
import ../geometry { Line, Point }
import ../notation { read_linestring, read_number, read_point }
import ../street { Address, Segment }
import ./csv_table { BadRow, Table }

// As one row spells it.
pub data StreetName { locality: Text, street: Text }

pub data SegmentRow { name: StreetName, segment: Segment }

pub data AddressRow { name: StreetName, address: Address, line: Int }
  where not name.street.is_empty()

// `id_lines` has the line on which each id so far was read.
pub fn read_segment(file: Table, edit id_lines: Map<Text, Int>) -> SegmentRow {
  id = file.filled_cell("id")
  if id_lines.get(id) is some(earlier) {
    fail BadRow { message: "the id {id} is also on line {earlier}" }
  }

  id_lines[id] = file.rows.line
  points = read_linestring(file.filled_cell("geometry"))
    else fail BadRow { message: "geometry isn't like LINESTRING (0 0, 100 0), in metres" }
  if points.all(point => point == points[0]) {
    fail BadRow { message: "geometry has no length (coordinates are in metres)" }
  }

  line = Line.through(points) else fail BadRow { message: "geometry is longer than 1e12 metres" }
  SegmentRow { name: read_name(file, file.cell("street")), segment: Segment { id, line } }
}

pub fn read_address(file: Table) -> AddressRow {
  label = file.filled_cell("number")
  position = read_point(file.filled_cell("x"), file.filled_cell("y"))
    else fail BadRow { message: "x and y have to be metres, between -1e9 and 1e9" }
  address = Address { label, number: read_number(label), position, gate: read_gate(file) }
  AddressRow { name: read_name(file, file.filled_cell("street")), address, line: file.rows.line }
}

fn read_name(file: Table, street: Str) -> StreetName {
  StreetName { locality: file.optional_cell("locality") else "", street }
}

fn read_gate(file: Table) -> Point? {
  (x, y) = (try file.optional_cell("gate_x"), try file.optional_cell("gate_y"))
  if x.is_empty() and y.is_empty() { return none }
  gate = read_point(file.filled_cell("gate_x"), file.filled_cell("gate_y"))
    else fail BadRow { message: "gate_x and gate_y have to be metres, between -1e9 and 1e9" }
  gate
}
