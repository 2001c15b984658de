// street-ranges STREETS ADDRESSES --out FOLDER [--max-error METRES] [--max-setback METRES]
//   [--limits FILE] [--drop-letters]
import cli
import file_trees
import io
import system
import ./input/csv_table { BadInput, Problem }
import ./input/localities { AllowedMetres, Limits, read_limits }
import ./input/registry { Registry, read_registry }
import ./outcome { Allowed }
import ./plan { condense }
import ./summary { Summary }
import ./tables { File, Tables }

// Condenses address points into house number ranges along each side of their streets, with an
// exception wherever a range would send someone to the wrong place. Coordinates are in metres.
data Options {
  streets: cli.File,  // CSV with id, street, geometry (a WKT LINESTRING) and perhaps locality
  addresses: cli.File,  // CSV with street, number, x, y and perhaps locality, gate_x, gate_y
  out: cli.File,  // a new folder for ranges.csv, exceptions.csv and errors.csv
  max_error: AllowedMetres = 50,  // how far from a house a range may send someone
  // how far a house may be from its street; --max-error then only holds along the street
  max_setback: AllowedMetres?,
  limits: cli.File?,   // CSV with locality, max_error and max_setback, in place of those options
  drop_letters: Bool,  // let 12A go with the range that has 12, if that leads to the right place
}

Options is cli.Cli {
  streets as "STREETS",
  addresses as "ADDRESSES",
  out as "-o --out FOLDER",
  max_error as "--max-error METRES",
  max_setback as "--max-setback METRES",
  limits as "--limits FILE"
}

// Fails with the bad rows of all the files together.
fn load(options: Options) -> (Registry, Limits) {
  streets = io.read_text(options.streets.path())
  addresses = io.read_text(options.addresses.path())
  general = Allowed { error: options.max_error.units, setback: options.max_setback?.units }
  var limits = Limits { general, listed: Map() }, problems = List<Problem>()
  if options.limits is some(file) {
    text = io.read_text(file.path())
    { limits.listed = read_limits(text, streets, addresses) } catch e { problems = e.problems }
  }

  registry = read_registry(streets, addresses) catch e {
    fail BadInput { problems: e.problems + problems }
  }

  if not problems.is_empty() { fail BadInput { problems } }
  (registry, limits)
}

fn condense_all(registry: Registry, limits: Limits, drops_letters: Bool) -> (Tables, Summary) {
  // Each street is written once, with its own plan for its own locality's limits, and all to the
  // same tables.
  claim Tables.new.calls.size == 1
  claim Tables.add.calls.size == registry.streets.size
  claim before Tables.add(_, street, plan) {
    identical(registry.streets.get(Tables.add.calls.size), some(street))
      and identical(plan, condense(street, limits.allowed_in(street.locality), drops_letters))
  }

  var tables = Tables.new(registry.has_gate_columns), summary = Summary(registry.repeats)
  for street in registry.streets {
    plan = condense(street, limits.allowed_in(street.locality), drops_letters)
    tables.add(street, plan)
    summary.add(street, plan)
  }

  (tables, summary)
}

// Ranges are only right together with their own exceptions, so the folder appears whole or not at
// all.
fn save(folder: Path, files: [File]) {
  tree = system.TreeOptions {
    max_total_bytes: Size.largest(),
    mode: 0o666,
    allow_empty_target: true,
  }

  file_trees.save_tree_with(folder, tree, writer => {
    for file in files { writer.add_file(file.name, fill: add => add(file.text)) }
  })
}

fn report_error(exit_code: u8, message: Str) -> u8 {
  io.report(exit_code, "street-ranges: {system.unquoted_line(message)}")
}

fn report_bad_input(bad: BadInput, options: Options) -> u8 {
  for problem in bad.problems {
    file = match problem.source {
      :streets => options.streets.text()
      :addresses => options.addresses.text()
      :limits => options.limits?.text() else panic("a limits file was read")
    }

    _ = report_error(1, "{file}:{problem.line}: {problem.message}")
  }

  1
}

pub fn main() -> u8 {
  options = cli.read<Options>("street-ranges") catch e { return cli.report(e) }
  (registry, limits) = load(options) catch e {
    return match e {
      BadInput(bad) => report_bad_input(bad, options)
      io.Error(reason) => report_error(2, "{reason}")
    }
  }

  (tables, summary) = condense_all(registry, limits, options.drop_letters)
  save(options.out.path(), tables.files()) catch e {
    return report_error(3, "can't write {options.out.text()}: {e}")
  }

  io.write_stdout(summary.report()) catch e {
    return report_error(3, "the files were written, but the summary was lost: {e}")
  }

  0
}
