// Runs the command on generated towns, and has testing/audit.tests check all that it writes.
import csv
import server/scenarios { read_file, run_command, write_file }
import ./outcome { Reason }
import ./testing/audit { Output, TrueLimits, audit }
import ./testing/command { limits_header, with_tool }
import ./testing/towns { Town, TrueStreet, make_town }

table Allowance | metres: Int {
  strict        | 10
  usual         | 25
  loose         | 50
  boundless     | 500
}

fn output_of(town: Town, options: Str, out: Str) -> Output {
  write_file("streets.csv", town.streets_csv)
  write_file("addresses.csv", town.addresses_csv)
  run = run_command("streets.csv addresses.csv -o {out} {options}")
  expect run.exit_code == 0
  Output {
    ranges: read_file("{out}/ranges.csv") else panic("no ranges"),
    exceptions: read_file("{out}/exceptions.csv") else panic("no exceptions"),
    errors: read_file("{out}/errors.csv") else panic("no errors"),
    summary: run.stdout,
  }
}

fn Allowance.millimetres(self) -> F64 { F64(@metres * 1000) }

fn audit_run(town: Town, allowance: Allowance, out: Str) -> Map<Text, Int> {
  output = output_of(town, "--max-error {allowance.metres}", out)
  audit(town, output, drops_letters: false, _ => TrueLimits {
    error: allowance.millimetres(),
    setback: none,
  })
}

test "in any town, the files and the summary pass an audit" (seed: u64, allowance: Allowance)
    with scenarios {
  with_tool(() => { _ = audit_run(make_town(seed), allowance, "out") })
}

test "the audited towns have every kind of outcome, and most addresses are in ranges"
    with scenarios {
  has_gates = each(false, true)
  with_tool(() => {
    var totals = Map<Text, Int>()
    for seed in 0..30 {
      for label, count in audit_run(make_town(u64(seed), has_gates), :usual, "out{seed}") {
        totals.get_or_insert(label, 0) += count
      }
    }

    expect Reason.all.all(reason => totals.has(reason.name))
    expect totals["divided"] > 0 and totals["nonexistent numbers"] > 0
    expect totals["in ranges"] > totals["exceptions"]
  })
}

table Locality | spelling: Str {
  ash          | "ASH"
  ash_mill     | "Ash  mill"
  blank        | ""
}

fn locality_of(spelling: Str) -> Locality {
  if spelling.is_empty() { :blank } else if spelling.size == 3 { :ash } else { :ash_mill }
}

data Choice { error: Allowance?, setback: Allowance? }

// Writes the limits of those localities that the town has, and runs with them.
fn output_with(
  town: Town,
  general: Choice,
  listed: Map<Locality, Choice>,
  out: Str,
  drops_letters: Bool = false,
) -> Output {
  var text = Text(limits_header), options = "--limits limits.csv"
  for locality, choice in listed {
    if not town.streets.any(street => locality_of(street.locality) == locality) { continue }
    cells = [choice.error, choice.setback].map(limit => limit.map(own => "{own.metres}") else "")
    text += "{locality.spelling},{cells.join(",")}\n"
  }

  write_file("limits.csv", text)
  if general.error is some(limit) { options += " --max-error {limit.metres}" }
  if general.setback is some(limit) { options += " --max-setback {limit.metres}" }
  if drops_letters { options += " --drop-letters" }
  output_of(town, options, out)
}

fn true_limits(street: TrueStreet, general: Choice, listed: Map<Locality, Choice>) -> TrueLimits {
  choices = [listed.get(locality_of(street.locality)) else general, general]
  TrueLimits {
    error: choices.filter_map(choice => choice.error).first()?.millimetres() else 50_000.0,
    setback: choices.filter_map(choice => choice.setback).first()?.millimetres(),
  }
}

test "with any gates and limits, the files and the summary pass an audit" (
  seed: u64,
  has_gates: Bool,
  general: Choice,
  listed: Map<Locality, Choice>,
) with scenarios {
  town = make_town(seed, has_gates)
  with_tool(() => {
    output = output_with(town, general, listed, "out")
    _ = audit(town, output, drops_letters: false, street => true_limits(street, general, listed))
  })
}

fn Output.rows_outside(self, locality: Locality) -> List<Text> {
  [@ranges, @exceptions, @errors]
    .flat_map(file => file.lines()[1..].map(row => Text(row)))
    .filter(row => locality_of(row.cut(',').0) != locality)
}

test "one locality's limits don't change another's rows" (
  seed: u64,
  general: Choice,
  listed: Map<Locality, Choice>,
  changed: (Locality, Choice),
) with scenarios {
  town = make_town(seed, has_gates: true)
  var relisted = copy listed
  relisted[changed.0] = changed.1
  with_tool(() => {
    expect output_with(town, general, listed, "before").rows_outside(changed.0)
      == output_with(town, general, relisted, "after").rows_outside(changed.0)
  })
}

fn is_lettered(row: Str, column: Int = 2) -> Bool {
  cells = csv.rows(row, ',') catch _ { panic("the row isn't CSV") }
  cells[0][column].upper_ascii().ends_with("A")
}

test "--drop-letters passes an audit, and only moves lettered addresses into ranges" (
  seed: u64,
  has_gates: Bool,
  general: Choice,
  listed: Map<Locality, Choice>,
) with scenarios {
  town = make_town(seed, has_gates)
  with_tool(() => {
    before = output_with(town, general, listed, "before")
    after = output_with(town, general, listed, "after", drops_letters: true)
    _ = audit(town, after, drops_letters: true, street => true_limits(street, general, listed))

    expect after.ranges == before.ranges
    expect after.errors.lines().filter(row => not is_lettered(row)) == before.errors.lines()
    kept = after.exceptions.lines()
    expect kept == before.exceptions.lines().filter(row => kept.has(row) or not is_lettered(row))
  })
}

test "lettered addresses have no say in the ranges" (seed: u64, has_gates: Bool) with scenarios {
  town = make_town(seed, has_gates)
  column = Int(town.addresses_csv.starts_with("locality")) + 1
  plain_rows = town.addresses_csv.lines().filter(row => not is_lettered(row, column))
  plain_town = Town { ..town, addresses_csv: plain_rows.join("\n") }
  with_tool(() => {
    expect output_of(town, "--drop-letters", "all").ranges
      == output_of(plain_town, "--drop-letters", "plain").ranges
  })
}

test "the audited towns have lettered addresses both in ranges and out of them" with scenarios {
  with_tool(() => {
    var served = 0, excepted = 0
    for seed in 0..30 {
      output = output_of(make_town(u64(seed)), "--drop-letters", "out{seed}")
      served += output.errors.lines().count(row => is_lettered(row))
      excepted += output.exceptions.lines().count(row => is_lettered(row))
    }

    expect served >= 20 and excepted >= 20
  })
}
