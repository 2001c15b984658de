// Reads the streets file and the addresses file from end to end, and lists every bad row.
import csv
import ../street { Street }
import ./csv_table { BadInput, Problem, Table, next_row, open_table, refuse }
import ./degrees { looks_like_degrees }
import ./gathering {
  Gatherer, address_count, are_distinct, has_address, has_no_unnamed_address, has_segment,
  is_same_row, keeps_rows, segment_count,
}
import ./rows { AddressRow, read_address, read_segment }

pub data Registry {
  streets: List<Street>,
  repeats: Int,  // rows that repeated an address with the same position and gate, and were left out
  has_gate_columns: Bool,
}

// Fails with every bad row, so that they can all be mended in one go.
pub fn read_registry(streets_csv: Str, addresses_csv: Str) -> Registry {
  // Each row is filed under the street that it names, and only one street has that name.
  claim if succeeds {
    every read_segment(_, _) returned row { has_segment(result.streets, row) }
  }

  claim if succeeds {
    every read_address(_) returned row { has_address(result.streets, row) }
  }

  claim if succeeds { are_distinct(result.streets) }

  // No address is filed with the unnamed segments, so none can be attached to one.
  claim if succeeds { has_no_unnamed_address(result.streets) }

  // Nothing else is filed, and no bad row is passed over.
  claim if succeeds {
    every filed: AddressRow {
      if has_address(result.streets, filed) {
        any read_address(_) returned row { is_same_row(filed, row) }
      }
    }
  }

  claim if succeeds { segment_count(result.streets) == read_segment.calls.size }
  claim if succeeds {
    address_count(result.streets) + result.repeats == read_address.calls.size
  }

  // Each step through a file gives one of those rows, but for the two that find the files' ends.
  claim never uses csv.Reader.next except [open_table, next_row]
  claim if succeeds {
    next_row.calls.size == read_segment.calls.size + read_address.calls.size + 2
  }

  var streets = open_table(:streets, streets_csv, ["id", "street", "geometry"], ["locality"])
  var addresses = open_table(
    :addresses,
    addresses_csv,
    ["street", "number", "x", "y"],
    ["locality", "gate_x", "gate_y"],
  )
  if streets.columns.has("locality") != addresses.columns.has("locality") {
    message = "there's no locality column, but the other file has one"
    if streets.columns.has("locality") { refuse(:addresses, addresses.header_line, message) }
    refuse(:streets, streets.header_line, message)
  }

  has_gate_columns = addresses.columns.has("gate_x")
  if has_gate_columns != addresses.columns.has("gate_y") {
    refuse(:addresses, addresses.header_line, "there's only one of the gate_x and gate_y columns")
  }

  var gatherer = Gatherer.new()
  var problems = gather_segments(edit streets, edit gatherer)
  problems.append(gather_addresses(edit addresses, edit gatherer))
  if not problems.is_empty() { fail BadInput { problems } }
  if looks_like_degrees(gatherer.streets) {
    refuse(:streets, 1, "the coordinates look like degrees, but have to be metres on a map grid")
  }

  gatherer.into_registry(has_gate_columns)
}

// Goes on past a bad row.
fn gather_segments(edit file: Table, edit gatherer: Gatherer) -> List<Problem> {
  claim every read_segment(_, _) returned row { has_segment(gatherer.streets, row) }
  claim if result.is_empty() {
    segment_count(gatherer.streets) == segment_count(old gatherer.streets) + read_segment.calls.size
  }

  claim address_count(gatherer.streets) == address_count(old gatherer.streets)
    and gatherer.repeats == old gatherer.repeats

  // It reads every row, to the end of the file.
  claim if result.is_empty() { last csv.Reader.next returned false }
  claim next_row.calls.size == read_segment.calls.size + 1

  var problems = List<Problem>(), id_lines = Map<Text, Int>()
  while next_row(:streets, edit file.rows, edit problems) {
    invariant if problems.is_empty() {
      segment_count(gatherer.streets)
        == segment_count(old gatherer.streets) + read_segment.calls.size
    }

    row = read_segment(file, edit id_lines) catch e {
      problems.push(Problem { source: :streets, line: file.rows.line, message: e.message })
      continue
    }

    gatherer.add_segment(row)
  }

  problems
}

fn gather_addresses(edit file: Table, edit gatherer: Gatherer) -> List<Problem> {
  claim if result.is_empty() {
    every read_address(_) returned row { has_address(gatherer.streets, row) }
  }

  claim if result.is_empty() {
    address_count(gatherer.streets) + gatherer.repeats
      == address_count(old gatherer.streets) + old gatherer.repeats + read_address.calls.size
  }

  claim keeps_rows(old gatherer.streets, gatherer.streets)
    and segment_count(gatherer.streets) == segment_count(old gatherer.streets)

  // It reads every row, to the end of the file.
  claim if result.is_empty() { last csv.Reader.next returned false }
  claim next_row.calls.size == read_address.calls.size + 1

  claim every filed: AddressRow {
    if has_address(gatherer.streets, filed) {
      has_address(old gatherer.streets, filed)
        or any read_address(_) returned row { is_same_row(filed, row) }
    }
  }

  var problems = List<Problem>()
  while next_row(:addresses, edit file.rows, edit problems) {
    invariant if problems.is_empty() {
      every read_address(_) returned row { has_address(gatherer.streets, row) }
    }

    invariant if problems.is_empty() {
      address_count(gatherer.streets) + gatherer.repeats
        == address_count(old gatherer.streets) + old gatherer.repeats + read_address.calls.size
    }

    invariant keeps_rows(old gatherer.streets, gatherer.streets)
    invariant every filed: AddressRow {
      if has_address(gatherer.streets, filed) {
        has_address(old gatherer.streets, filed)
          or any read_address(_) returned row { is_same_row(filed, row) }
      }
    }

    row = read_address(file) catch e {
      problems.push(Problem { source: :addresses, line: file.rows.line, message: e.message })
      continue
    }

    gatherer.add_address(row) catch e {
      message = "{e.label} {e.street} {e.difference.phrase} on line {e.line}"
      problems.push(Problem { source: :addresses, line: file.rows.line, message })
    }
  }

  problems
}
