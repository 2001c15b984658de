import server/scenarios { CommandResult, read_file, run_command, write_file }
import ./geometry { Point }
import ./testing/command { farm_road, gate_header, summary_of, with_tool, written_rows }
import ./testing/samples { at, segment }

// The street runs east to 100 0, and its second segment is drawn back to there from 200 0.
fn attached(house: Point, gate: Point) -> Text {
  segments = [segment([(0, 0), (100, 0)]), segment([(200, 0), (100, 0)])]
  address = Address { label: "1", number: 1, position: house, gate }
  front = attach(address, segments) else panic("there's a street")
  "{front.segment} {front.along / 1000.0} {front.side?.name else "no side"}"
}

test "a gate has its own segment, place and side, wherever its house is" {
  house = at(each(10, 190), each(-300, 0, 300))
  expect attached(house, at(30, 5)) == "0 30 left"
  expect attached(house, Point { x: 130_000, y: 1001 }) == "1 70 right"
  expect attached(house, at(-2, 0)) == "0 0 no side"
}

test "a gate within a metre of its street takes its house's side, if they share a segment" {
  gate = Point { x: 30_000, y: each(-1000, -1, 0, 1, 1000) }
  expect attached(at(90, 300), gate) == "0 30 left"
  expect attached(at(90, -300), gate) == "0 30 right"
  expect attached(at(110, 300), gate) == "0 30 no side"
  expect attached(at(-300, 0), gate) == "0 30 no side"
}

test "a gate just past the end of its street takes its house's side" {
  expect attached(at(-50, 20), at(-1, 0)) == "0 0 left"
}

test "a gate at a junction gets its segment as a house there would" {
  expect attached(at(90, 300), at(100, 0)) == "0 100 left"
  expect attached(at(110, 300), at(100, 0)) == "0 100 no side"
}

test "a gate stands for its house, and the errors are the gate's" with scenarios {
  farms = gate_header + """
    Farm Road,1,1200,1300,1000,1005
    Farm Road,3,1100,1400,1250,1000
    Farm Road,5,1700,1250,1500,999
    Farm Road,7,1750,1012,,
    Farm Road,9,1800,1500,1992,1006
    Farm Road,1,1200,1300,1000,1005
    """
  with_tool(() => {
    summary = summary_of(farm_road, farms)
    expect summary.has("repeated rows left out 1") and summary.has("exceptions 0")
    expect summary.has("position error mean 5.6 m, 95% within 12.0 m, largest 12.0 m")
    expect written_rows("out/errors.csv") == [
      ",Farm Road,1,a,1,left,1000,1000,5,0",
      ",Farm Road,3,a,1,left,1250,1000,0,0",
      ",Farm Road,5,a,1,left,1500,1000,1,0",
      ",Farm Road,7,a,1,left,1750,1000,12,0",
      ",Farm Road,9,a,1,left,2000,1000,10,8",
    ]
  })
}

test "an exception has its house's position and its gate's place, on its own street"
    with scenarios {
  roads = farm_road + """
    b,Farm Road,"LINESTRING (2000 1000, 3000 1000)"
    m,Mill Lane,"LINESTRING (1400 1000, 1400 500)"
    """
  farms = gate_header + """
    Farm Road,1,1000,1200,1000,1005
    Farm Road,3,1200,1200,1200,1005
    Farm Road,5,1400,1200,1400,998.999
    Farm Road,7,1600,1200,1600,1005
    Farm Road,9,1800,1200,1800,1005
    Farm Road,11,2300,1200,1988,1005
    Farm Road,13,2400,1200,1995,1000
    Farm Road,2,1450,960,1403,920
    """
  with_tool(() => {
    expect summary_of(roads, farms)
      .has("position error mean 6.6 m, 95% within 13.0 m, largest 13.0 m")
    expect written_rows("out/exceptions.csv") == [
      ",Farm Road,5,1400,1200,a,400,right,wrong_side,1400,998.999",
      ",Farm Road,13,2400,1200,a,995,,no_side,1995,1000",
      ",Farm Road,2,1450,960,a,403,right,far_from_street,1403,920",
    ]
  })
}

test "exceptions.csv ends with the gate columns exactly if the input has them" with scenarios {
  header = "locality,street,number,x,y,segment,along,side,reason"
  (input, output) = each(
    ("street,number,x,y\nAsh Road,1,5,9\n", "\n,Ash Road,1,5,9,,,,unknown_street\n"),
    (gate_header, ",gate_x,gate_y\n"),
    (
      gate_header + "Ash Road,1,5,9,,\nAsh Road,3,5,9,6.50,0\n",
      ",gate_x,gate_y\n,Ash Road,1,5,9,,,,unknown_street,,\n,Ash Road,3,5,9,,,,unknown_street,6.5,0\n",
    ),
  )
  with_tool(() => {
    _ = summary_of(farm_road, input)
    expect read_file("out/exceptions.csv") == header + output
  })
}

test "half of a gate, or a gate on just one of two rows, is listed as bad" with scenarios {
  with_tool(() => {
    write_file("streets.csv", farm_road)
    write_file(
      "addresses.csv",
      gate_header + """
        Farm Road,1,1200,1300,1000,1005
        Farm Road,3,1500,1300,1500,
        Farm Road,1,1200,1300,,
        """,
    )
    expect run_command("streets.csv addresses.csv -o out") == CommandResult {
      exit_code: 1,
      stderr: "street-ranges: addresses.csv:3: gate_y is blank\n"
        + "street-ranges: addresses.csv:4: 1 Farm Road doesn't have the same gate on line 2\n",
    }
  })
}
