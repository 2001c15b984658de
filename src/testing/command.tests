// Runs the real command on a simulated machine, and reads back what it wrote.
import server/scenarios { read_file, run_command, write_file }
import ../main

pub const default_streets = """
  id,street,geometry
  h1,High Street,"LINESTRING (0 0, 60 0)"
  m1,"Mill Lane, North","LINESTRING (0 0, 0 60)"

  """

// 1 High Street is 2 m from Mill Lane, and 12 m from its own street.
pub const default_addresses = """
  street,number,x,y
  High Street,1,2,12
  High Street,3,20,12
  High Street,3A,25,12
  High Street,7,60,12
  High Street,2,57,-4
  High Street,4,30,-400
  High Street,8,3,-4
  Lost Road,1,500,500

  """

pub const short_lane = "id,street,geometry\na,Mill Lane,\"LINESTRING (1000 1000, 1040 1000)\"\n"
pub const two_houses = "street,number,x,y\nMill Lane,1,1000,1010\nMill Lane,3,1040,1010\n"
pub const farm_road = "id,street,geometry\na,Farm Road,\"LINESTRING (1000 1000, 2000 1000)\"\n"

pub const gate_header = "street,number,x,y,gate_x,gate_y\n"
pub const limits_header = "locality,max_error,max_setback\n"

// The machine starts with the default streets.csv and addresses.csv.
pub fn with_tool(scene: fn()) {
  files = [("streets.csv", default_streets), ("addresses.csv", default_addresses)]
  scenarios.run(main.main, autostart: false, files: files.map(x => (x.0, x.1.bytes)), scene)
}

// Runs the command with `--out out`, and returns the summary's lines without their padding.
pub fn summary_of(streets_csv: Str, addresses_csv: Str, options: Str = "") -> List<Text> {
  write_file("streets.csv", streets_csv)
  write_file("addresses.csv", addresses_csv)
  run = run_command("streets.csv addresses.csv --out out {options}".trim())
  expect run.exit_code == 0
  run.stdout.lines().map(line => line.words().list().join(" "))
}

// The lines of a file, after its header.
pub fn written_rows(path: Str) -> List<Text> {
  (read_file(path) else panic("{path} is missing")).lines()[1..].map(line => Text(line))
}

// Each piece's `start` and `end`, and the first and last numbers on its left.
pub fn left_ranges() -> List<Text> {
  written_rows("out/ranges.csv").map(row => row.split(',').list()[4..8].join(","))
}

pub fn has_written_nothing() -> Bool {
  ["out/ranges.csv", "out/exceptions.csv", "out/errors.csv"].all(path => read_file(path) is none)
}
