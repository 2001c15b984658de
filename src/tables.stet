// The three CSV files that a run writes.
import csv
import ./accuracy { miss_of }
import ./notation { linestring, metres, rounded_metres }
import ./numbering { Number, Range }
import ./outcome { Reason }
import ./plan { Entry, Plan }
import ./real_numbers { RealNumbers }
import ./routing { Piece, Stop }
import ./street { Address, Street }

const range_columns = "locality,street,segment,part,start,end,"
  + "left_first,left_last,left_pattern,left_nonexistent,"
  + "right_first,right_last,right_pattern,right_nonexistent,geometry"

const exception_columns = "locality,street,number,x,y,segment,along,side,reason"
const gate_columns = ",gate_x,gate_y"
const error_columns = "locality,street,number,segment,part,side,x,y,error,error_along"

pub type Tables {
  ranges: csv.Writer,
  exceptions: csv.Writer,
  errors: csv.Writer,
  has_gate_columns: Bool,
}
  claim is_plain(@ranges) and is_plain(@exceptions) and is_plain(@errors)

pub data File { name: Text, text: Text }

type Row = List<Text>

// What one street adds to each file.
data Rows { ranges: List<Row> = [], exceptions: List<Row> = [], errors: List<Row> = [] }

pub fn Tables.new(has_gate_columns: Bool) -> Tables {
  Tables {
    ranges: with_header(range_columns),
    exceptions: with_header(exception_columns + if has_gate_columns { gate_columns } else { "" }),
    errors: with_header(error_columns),
    has_gate_columns,
  }
}

fn with_header(columns: Str) -> csv.Writer {
  claim is_plain(result)

  var writer = csv.Writer.for_programs(',', line_ending: :lf)
  for column in columns.split(',') { writer.write_cell(column) }
  writer.end_row()
  writer
}

pub fn Tables.add(edit self, street: Street, plan: Plan) {
  claim if rows_of(street, plan, @has_gate_columns) returns rows {
    adds_rows(old @ranges, @ranges, rows.ranges)
      and adds_rows(old @exceptions, @exceptions, rows.exceptions)
      and adds_rows(old @errors, @errors, rows.errors)
  }

  rows = rows_of(street, plan, @has_gate_columns)
  write_rows(edit @ranges, rows.ranges)
  write_rows(edit @exceptions, rows.exceptions)
  write_rows(edit @errors, rows.errors)
}

fn write_rows(edit writer: csv.Writer, rows: [Row]) {
  proved require is_plain(writer)
  claim is_plain(writer) and adds_rows(old writer, writer, rows)

  for index, row in rows {
    invariant is_plain(writer) and adds_rows(old writer, writer, rows[..index])

    writer.write_row(row)
  }
}

spec fn is_plain(writer: csv.Writer) -> Bool {
  not writer.escapes_formulas() and writer.separator_byte() == ',' and writer.row_ending() == :lf
}

spec fn adds_rows(before: csv.Writer, after: csv.Writer, rows: [Row]) -> Bool {
  after.pending_text()
    == before.pending_text() + rows.flat_map(row => csv.format_row(row, row.size, ',') + "\n")
}

pub fn Tables.files(take self) -> List<File> {
  claim result.size == 3
  claim result[0].name == "ranges.csv" and result[0].text == (old @ranges).pending_text()
  claim result[1].name == "exceptions.csv" and result[1].text == (old @exceptions).pending_text()
  claim result[2].name == "errors.csv" and result[2].text == (old @errors).pending_text()

  [
    File { name: "ranges.csv", text: @ranges.take_text() },
    File { name: "exceptions.csv", text: @exceptions.take_text() },
    File { name: "errors.csv", text: @errors.take_text() },
  ]
}

// Numbers the pieces of each segment from 1.
fn part_numbers(plan: Plan) -> List<Int> {
  var parts = List<Int>()
  for group in plan.ranges.pieces.chunks_by(piece => piece.segment) {
    for part in 1..=group.size { parts.push(part) }
  }

  parts
}

fn rows_of(street: Street, plan: Plan, has_gate_columns: Bool) -> Rows {
  // Each piece has one row.
  claim result.ranges.size == plan.ranges.pieces.size
  claim every index, row in result.ranges { is_range_row(row, street, plan.ranges.pieces[index]) }

  // Each address has one row, in one file or the other.
  spec served = plan.entries.filter(entry => entry.outcome is :in_range(_))
  spec excepted = plan.entries.filter(entry => entry.outcome is :exception(_))
  claim result.errors.size == served.size and result.exceptions.size == excepted.size
  claim every index, row in result.errors { is_address_row(row, street, served[index]) }
  claim every index, row in result.exceptions { is_address_row(row, street, excepted[index]) }

  parts = part_numbers(plan)
  var rows = Rows {}
  for index, piece in plan.ranges.pieces {
    rows.ranges.push(range_row(street, piece, parts[index], plan.real))
  }

  for entry in plan.entries {
    match entry.outcome {
      :in_range(stop) => rows.errors.push(error_row(street, entry, stop, parts[stop.piece]))
      :exception(reason) =>
        rows.exceptions.push(exception_row(street, entry, reason, has_gate_columns))
    }
  }

  rows
}

spec fn is_range_row(row: Row, street: Street, piece: Piece) -> Bool {
  row.size == 15
    and row[0] == street.locality
    and row[1] == street.name
    and street.segments.get(piece.segment)?.id == row[2]
    and spells(row[6], row[7], piece.left)
    and spells(row[10], row[11], piece.right)
}

spec fn spells(first: Text, last: Text, side: Range?) -> Bool {
  if side is some(range) {
    is_spelling(first, range.first) and is_spelling(last, range.last)
  } else {
    first == "" and last == ""
  }
}

spec fn is_address_row(row: Row, street: Street, entry: Entry) -> Bool {
  row.size >= 3
    and row[0] == street.locality
    and row[1] == street.name
    and if entry.address.number is some(number) {
      is_spelling(row[2], number)
    } else {
      row[2] == entry.address.label
    }
}

// A plain number has one spelling in all three files, since the customer may compare them as text.
spec fn is_spelling(cell: Text, number: Number) -> Bool {
  parsed_int(cell) == number and cell == "{number}"
}

fn range_row(street: Street, piece: Piece, part: Int, real: RealNumbers) -> Row {
  claim is_range_row(result, street, piece)

  var row: Row = [street.locality, street.name, street.segments[piece.segment].id]
  row.append(["{part}", rounded_metres(piece.start), rounded_metres(piece.end)])
  row.append(range_cells(piece.left, real))
  row.append(range_cells(piece.right, real))
  row.push(linestring(piece.line))
  row
}

fn range_cells(side: Range?, real: RealNumbers) -> List<Text> {
  range = side else return ["", "", "", ""]
  ["{range.first}", "{range.last}", range.pattern().name, "{real.nonexistent_in(range)}"]
}

fn number_cell(address: Address) -> Text {
  if address.number is some(number) { "{number}" } else { address.label }
}

fn error_row(street: Street, entry: Entry, stop: Stop, part: Int) -> Row {
  claim is_address_row(result, street, entry)

  miss = miss_of(entry) else panic("it's in a range")
  var row: Row = [street.locality, street.name, number_cell(entry.address)]
  row.append([street.segments[stop.segment].id, "{part}", stop.side.name])
  row.append([metres(stop.point.x), metres(stop.point.y)])
  row.append([rounded_metres(miss.straight), rounded_metres(miss.along)])
  row
}

fn exception_row(street: Street, entry: Entry, reason: Reason, has_gate_columns: Bool) -> Row {
  claim is_address_row(result, street, entry)

  var row: Row = [street.locality, street.name, number_cell(entry.address)]
  row.append([metres(entry.address.position.x), metres(entry.address.position.y)])
  if entry.front is some(front) {
    side = front.side?.name else ""
    row.append([street.segments[front.segment].id, rounded_metres(front.along), side])
  } else {
    row.append(["", "", ""])
  }

  row.push(reason.name)
  if has_gate_columns { row.append(gate_cells(entry.address)) }
  row
}

fn gate_cells(address: Address) -> List<Text> {
  gate = address.gate else return ["", ""]
  [metres(gate.x), metres(gate.y)]
}
