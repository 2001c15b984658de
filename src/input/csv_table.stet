// Reads any of the input files as CSV with a header, and says where it's bad.
import csv
import unicode

pub type Source = streets | addresses | limits
pub data Problem { source: Source, line: Int, message: Text }
pub data BadInput { problems: List<Problem> }

pub data BadRow { message: Text }

// A file that's being read. It keeps its own header, since a `csv.named_reader` would stop for good
// at a row of the wrong length, and would refuse a name that's repeated among the ignored columns.
pub type Table {
  pub rows: csv.Reader,
  pub readonly columns: List<Text>,
  pub readonly header_line: Int,
}

pub fn refuse(source: Source, line: Int, message: Str) -> never {
  fail BadInput { problems: [Problem { source, line, message }] }
}

pub fn open_table(source: Source, text: Str, required: [Str], optional: [Str]) -> Table {
  var rows = csv.reader(text, ',')
  _ = rows.next() catch e { refuse(source, e.line, "{e.kind.message()}") }
  columns = rows.row.map(name => name.trim().lower_ascii())
  for name in required {
    if not columns.has(name) { refuse(source, rows.line, "there's no {name} column") }
  }

  for name in required + optional {
    if columns.count(column => column == name) > 1 {
      refuse(source, rows.line, "there's more than one {name} column")
    }
  }

  Table { columns, header_line: rows.line, rows }
}

// Returns false at the end, or where the file is no longer CSV.
pub fn next_row(source: Source, edit rows: csv.Reader, edit problems: List<Problem>) -> Bool {
  claim csv.Reader.next.calls.size == 1

  rows.next() catch e {
    problems.push(Problem { source, line: e.line, message: "{e.kind.message()}" })
    false
  }
}

// The current row's cell, or none if there's no such column.
pub fn Table.optional_cell(self, column: Str) -> Str? {
  if @rows.row.size != @columns.size {
    fail BadRow { message: "{csv.ErrorKind.wrong_cell_count.message()}" }
  }

  unicode.trim(@rows.row[try @columns.find_where(name => name == column)])
}

// For a column that's known to be there. The cell may be blank.
pub fn Table.cell(self, column: Str) -> Str {
  @optional_cell(column) else panic("open_table found the column")
}

// The same, but a blank cell makes the row bad.
pub fn Table.filled_cell(self, column: Str) -> Str {
  cell = @cell(column)
  if cell.is_empty() { fail BadRow { message: "{column} is blank" } }
  cell
}
