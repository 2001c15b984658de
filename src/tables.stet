// The three CSV files that a run writes.
import csv
import ./accuracy { miss_of, nonexistent_in, real_numbers }
import ./houses { NumberSet }
import ./notation { linestring, metres, rounded_metres }
import ./numbering { Range }
import ./plan { Plan }
import ./registry { Street }

const range_columns = "locality,street,segment,part,start,end,"
  + "left_first,left_last,left_pattern,left_nonexistent,"
  + "right_first,right_last,right_pattern,right_nonexistent,geometry"

const exception_columns = "locality,street,number,x,y,segment,along,side,reason"
const error_columns = "locality,street,number,segment,part,side,x,y,error,error_along"

pub type Tables { ranges: csv.Writer, exceptions: csv.Writer, errors: csv.Writer }
pub data File { name: Text, text: Text }

pub fn Tables.new() -> Tables {
  Tables {
    ranges: with_header(range_columns),
    exceptions: with_header(exception_columns),
    errors: with_header(error_columns),
  }
}

fn with_header(columns: Str) -> csv.Writer {
  var writer = csv.Writer.for_programs(',', line_ending: :lf)
  for column in columns.split(',') { writer.write_cell(column) }
  writer.end_row()
  writer
}

pub fn Tables.add(edit self, street: Street, plan: Plan) {
  parts = part_numbers(plan)
  @add_ranges(street, plan, parts)
  @add_addresses(street, plan, parts)
}

pub fn Tables.files(take self) -> List<File> {
  [
    File { name: "ranges.csv", text: @ranges.take_text() },
    File { name: "exceptions.csv", text: @exceptions.take_text() },
    File { name: "errors.csv", text: @errors.take_text() },
  ]
}

// Numbers the pieces of each segment from 1.
fn part_numbers(plan: Plan) -> List<Int> {
  var parts = List<Int>()
  for group in plan.ranges.pieces.chunks_by(piece => piece.segment) {
    for part in 1..=group.size { parts.push(part) }
  }

  parts
}

fn Tables.add_ranges(edit self, street: Street, plan: Plan, parts: [Int]) {
  real = real_numbers(plan)
  for index, piece in plan.ranges.pieces {
    var row: List<Text> = [street.locality, street.name, street.segments[piece.segment].id]
    row.append(["{parts[index]}", rounded_metres(piece.start), rounded_metres(piece.end)])
    row.append(range_cells(piece.left, real))
    row.append(range_cells(piece.right, real))
    row.push(linestring(piece.line))
    @ranges.write_row(row)
  }
}

fn range_cells(side: Range?, real: NumberSet) -> List<Text> {
  range = side else return ["", "", "", ""]
  ["{range.first}", "{range.last}", range.pattern().name, "{nonexistent_in(range, real)}"]
}

fn Tables.add_addresses(edit self, street: Street, plan: Plan, parts: [Int]) {
  for entry in plan.entries {
    var row: List<Text> = [street.locality, street.name, entry.address.label]
    match entry.outcome {
      :in_range(stop) => {
        miss = miss_of(entry) else panic("it's in a range")
        row.append([street.segments[stop.segment].id, "{parts[stop.piece]}", stop.side.name])
        row.append([metres(stop.point.x), metres(stop.point.y)])
        row.append([rounded_metres(miss.straight), rounded_metres(miss.along)])
        @errors.write_row(row)
      }
      :exception(reason) => {
        row.append([metres(entry.address.position.x), metres(entry.address.position.y)])
        if entry.front is some(front) {
          side = front.side?.name else ""
          row.append([street.segments[front.segment].id, rounded_metres(front.along), side])
        } else {
          row.append(["", "", ""])
        }

        row.push(reason.name)
        @exceptions.write_row(row)
      }
    }
  }
}
