// Streets whose numbers are in no order along them, which are the slowest to search.
import server/scenarios { CommandResult, run_command, write_file }
import ./testing/command { with_tool }
import ./testing/samples { Sample }

// Runs the command on one straight segment of 400 m.
fn expect_summary(houses: [Sample], summary: Str) {
  rows = houses.map(((number, x, y)) => "Street 1,{number},{x},{y}\n")
  with_tool(() => {
    write_file("streets.csv", "id,street,geometry\ns1,Street 1,\"LINESTRING (0 0, 400 0)\"\n")
    write_file("addresses.csv", "street,number,x,y\n{rows.join("")}")
    expect run_command("streets.csv addresses.csv --out out")
      == CommandResult { stdout: "{summary}\n" }
  })
}

test "houses that are scattered along the street are mostly exceptions" with scenarios {
  var houses = List<Sample>()
  for number in 1..=159 by 2 { houses.push((number, 37 * number % 400, 10)) }
  expect_summary(houses, """
    addresses                       80
      in ranges                     19
      exceptions                    61
        wrong_place                 61
    segments                         1
      divided                        0
      pieces in all                  1
    ranges                           1
      numbers claimed               80
      nonexistent numbers            0
    position error          mean 27.0 m, 95% within 50.0 m, largest 50.0 m
      along the street      mean 24.2 m, 95% within 48.9 m, largest 48.9 m
    """)
}

test "flats that are scattered over 40 m, and stand well back, mostly share a range"
    with scenarios {
  var flats = List<Sample>()
  for number in 1..=120 { flats.push((number, 100 + 17 * number % 40, 40)) }
  expect_summary(flats, """
    addresses                      120
      in ranges                    114
      exceptions                     6
        wrong_place                  6
    segments                         1
      divided                        1
      pieces in all                  3
    ranges                           1
      numbers claimed              120
      nonexistent numbers            0
    position error          mean 42.4 m, 95% within 48.5 m, largest 49.7 m
      along the street      mean 11.9 m, 95% within 27.4 m, largest 29.5 m
    """)
}

// Eight floors of eight flats, 40 m back from the street.
fn eight_floors() -> List<Sample> {
  var flats = List<Sample>()
  for floor in 1..=8 {
    for door in 1..=8 { flats.push((100 * floor + door, 100 + 5 * door, 40)) }
  }

  flats
}

test "flats that are numbered by floor, and stand well back, mostly share a range" with scenarios {
  expect_summary(eight_floors(), """
    addresses                       64
      in ranges                     62
      exceptions                     2
        wrong_place                  2
    segments                         1
      divided                        1
      pieces in all                  3
    ranges                           1
      numbers claimed              708
      nonexistent numbers          644
    position error          mean 42.7 m, 95% within 49.9 m, largest 49.9 m
      along the street      mean 12.3 m, 95% within 29.8 m, largest 29.8 m
    """)
}

test "one of those flats that's far along the street costs just its own row" with scenarios {
  flats = eight_floors().map(((number, x, y)) => (number, if number == 404 { 300 } else { x }, y))
  expect_summary(flats, """
    addresses                       64
      in ranges                     61
      exceptions                     3
        wrong_place                  3
    segments                         1
      divided                        1
      pieces in all                  3
    ranges                           1
      numbers claimed              708
      nonexistent numbers          644
    position error          mean 42.7 m, 95% within 49.9 m, largest 49.9 m
      along the street      mean 12.5 m, 95% within 29.8 m, largest 29.8 m
    """)
}
