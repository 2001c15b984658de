// Reads the limits file, and finds the limits that hold in a locality.
import csv
import ../geometry { Distance }
import ../notation { Metres }
import ../outcome { Allowed }
import ./csv_table { BadInput, BadRow, Problem, Source, Table, next_row, open_table }
import ./gathering { name_key }

// What an option or a cell of the limits file may be.
pub type AllowedMetres = Metres where 0 < it <= 1_000_000_000

// A limit is none where its cell is blank.
pub data LimitsRow { key: Text, error: Distance?, setback: Distance? }

// `listed` has the file's rows, by the `name_key` of their localities.
pub data Limits { general: Allowed, listed: Map<Text, LimitsRow> }

pub fn Limits.allowed_in(self, locality: Str) -> Allowed {
  // Only the locality's own row counts, and the command line fills in whatever that leaves out.
  claim if @listed.get(name_key(locality)) is some(own) {
    (if own.error is some(error) { result.error == error } else { result.error == @general.error })
      and result.setback == if own.setback is none { @general.setback } else { own.setback }
  } else {
    result == @general
  }

  row = @listed.get(name_key(locality)) else return @general
  Allowed { error: row.error else @general.error, setback: row.setback else @general.setback }
}

// Fails with every bad row. The other two files only say which localities there are.
pub fn read_limits(limits_csv: Str, streets_csv: Str, addresses_csv: Str) -> Map<Text, LimitsRow> {
  read_rows(limits_csv, known_localities(streets_csv, addresses_csv))
}

fn read_rows(limits_csv: Str, known: Set<Text>?) -> Map<Text, LimitsRow> {
  // Each row is kept under its own locality, and nothing else is.
  claim if succeeds {
    every read_row(_, _, _) returned row { result.get(row.key) == row }
  }

  claim if succeeds {
    every key, kept in result {
      kept.key == key and any read_row(_, _, _) returned row { row == kept }
    }
  }

  // It reads every row, to the end of the file, and passes over none.
  claim if succeeds { last csv.Reader.next returned false }
  claim if succeeds { next_row.calls.size == result.size + 1 }

  var file = open_table(:limits, limits_csv, ["locality", "max_error", "max_setback"], [])
  var listed = Map<Text, LimitsRow>(), lines = Map<Text, Int>(), problems = List<Problem>()
  while next_row(:limits, edit file.rows, edit problems) {
    invariant every key, _ in listed { lines.has(key) }
    invariant every read_row(_, _, _) returned row { listed.get(row.key) == row }
    invariant if problems.is_empty() { next_row.calls.size == listed.size }

    row = read_row(file, known, edit lines) catch e {
      problems.push(Problem { source: :limits, line: file.rows.line, message: e.message })
      continue
    }

    listed[row.key] = row
  }

  if not problems.is_empty() { fail BadInput { problems } }
  listed
}

// `lines` has the line on which each locality so far was read.
fn read_row(file: Table, known: Set<Text>?, edit lines: Map<Text, Int>) -> LimitsRow {
  claim every key, _ in old lines { lines.has(key) }
  claim if succeeds { lines.has(result.key) and not (old lines).has(result.key) }

  locality = file.cell("locality")
  key = name_key(locality)
  named = if locality.is_empty() { "a blank locality" } else { "the locality {locality}" }
  if lines.get(key) is some(earlier) {
    fail BadRow { message: "{named} is also on line {earlier}" }
  }

  lines[key] = file.rows.line
  if known is some(keys) and not keys.has(key) {
    fail BadRow { message: "no segment or address has {named}" }
  }

  LimitsRow { key, error: read_limit(file, "max_error"), setback: read_limit(file, "max_setback") }
}

fn read_limit(file: Table, column: Str) -> Distance? {
  cell = file.cell(column)
  if cell.is_empty() { return none }
  if Metres.read(cell) is some(metres) and AllowedMetres.of(metres) is some(limit) {
    return limit.units
  }

  fail BadRow {
    message: "{column} has to be more than 0 and at most 1e9 metres, with at most 3 decimal places",
  }
}

// The keys of every row's locality, so that a bad row there doesn't make a limit bad too. Returns
// none if a row can't be split into its columns, since it might have any locality.
fn known_localities(streets_csv: Str, addresses_csv: Str) -> Set<Text>? {
  var spellings = Set<Text>()
  add_localities(:streets, streets_csv, edit spellings) catch _ { return none }
  add_localities(:addresses, addresses_csv, edit spellings) catch _ { return none }
  Set.of(spellings.map(spelling => name_key(spelling)))
}

fn add_localities(source: Source, text: Str, edit spellings: Set<Text>) {
  var file = open_table(source, text, [], ["locality"])
  while file.rows.next() { spellings.add(file.optional_cell("locality") else "") }
}
