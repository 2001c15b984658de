// The command's main job, from its input to its files and its summary.
import server/scenarios { CommandResult, read_file, run_command, write_file }
import ./testing/command {
  default_addresses, has_written_nothing, left_ranges, short_lane, summary_of, with_tool,
  written_rows,
}

test "it writes ranges, exceptions and errors, and a corner house keeps its street" with scenarios {
  with_tool(() => {
    expect run_command("streets.csv addresses.csv --out out").exit_code == 0
    expect written_rows("out/ranges.csv") == [
      `,High Street,h1,1,0,60,1,7,odd,1,8,2,even,1,"LINESTRING (0 0, 60 0)"`,
      `,"Mill Lane, North",m1,1,0,60,,,,,,,,,"LINESTRING (0 0, 0 60)"`,
    ]
    expect written_rows("out/exceptions.csv") == [
      ",High Street,3A,25,12,h1,25,left,not_a_plain_number",
      ",High Street,4,30,-400,h1,30,right,far_from_street",
      ",Lost Road,1,500,500,,,,unknown_street",
    ]
    expect written_rows("out/errors.csv") == [
      ",High Street,1,h1,1,left,0,0,12.166,2",
      ",High Street,3,h1,1,left,20,0,12,0",
      ",High Street,7,h1,1,left,60,0,12,0",
      ",High Street,2,h1,1,right,60,0,5,3",
      ",High Street,8,h1,1,right,0,0,5,3",
    ]
  })
}

test "it prints the totals" with scenarios {
  expected = """
    addresses                        8
      in ranges                      5
      exceptions                     3
        unknown_street               1
        not_a_plain_number           1
        far_from_street              1
    repeated rows left out           1
    segments                         2
      divided                        0
      pieces in all                  2
    ranges                           2
      numbers claimed                8
      nonexistent numbers            2
    position error          mean 9.2 m, 95% within 12.2 m, largest 12.2 m
      along the street      mean 1.6 m, 95% within 3.0 m, largest 3.0 m

    """
  with_tool(() => {
    write_file("addresses.csv", default_addresses + "high street,7,60,12\n")
    expect run_command("streets.csv addresses.csv -o out") == CommandResult { stdout: expected }
  })
}

test "a corner house stays with its street, and a repeated row counts once" with scenarios {
  roads = """
    id,street,geometry
    h,High Street,"LINESTRING (1000 1000, 1060 1000)"
    m,Mill Lane,"LINESTRING (1000 1000, 1000 1060)"
    """
  houses = """
    street,number,x,y
    High Street,1,1002,1012
    High Street,3,1030,1012
    High Street,5,1060,1012
    High Street,6,1000,990
    High Street,4,1030,990
    High Street,2,1060,990
    High Street,03,1030,1012
    """
  with_tool(() => {
    expect summary_of(roads, houses) == [
      "addresses 6",
      "in ranges 6",
      "exceptions 0",
      "repeated rows left out 1",
      "segments 2",
      "divided 0",
      "pieces in all 2",
      "ranges 2",
      "numbers claimed 6",
      "nonexistent numbers 0",
      "position error mean 11.0 m, 95% within 12.2 m, largest 12.2 m",
      "along the street mean 0.3 m, 95% within 2.0 m, largest 2.0 m",
    ]
    expect written_rows("out/ranges.csv") == [
      `,High Street,h,1,0,60,1,5,odd,0,6,2,even,0,"LINESTRING (1000 1000, 1060 1000)"`,
      `,Mill Lane,m,1,0,60,,,,,,,,,"LINESTRING (1000 1000, 1000 1060)"`,
    ]
  })
}

test "a segment whose spacing changes is written as two pieces" with scenarios {
  roads = """
    id,street,geometry
    a,Mill Lane,"LINESTRING (1000 1000, 1348 1000)"
    """
  houses = """
    street,number,x,y
    Mill Lane,1,1000,1010
    Mill Lane,3,1008,1010
    Mill Lane,5,1016,1010
    Mill Lane,7,1024,1010
    Mill Lane,9,1032,1010
    Mill Lane,11,1040,1010
    Mill Lane,13,1048,1010
    Mill Lane,15,1148,1010
    Mill Lane,17,1248,1010
    Mill Lane,19,1348,1010
    """
  with_tool(() => {
    expect summary_of(roads, houses, "--max-error 20") == [
      "addresses 10",
      "in ranges 10",
      "exceptions 0",
      "segments 1",
      "divided 1",
      "pieces in all 2",
      "ranges 2",
      "numbers claimed 10",
      "nonexistent numbers 0",
      "position error mean 10.3 m, 95% within 10.8 m, largest 10.8 m",
      "along the street mean 2.0 m, 95% within 4.0 m, largest 4.0 m",
    ]
    expect left_ranges() == ["0,44,1,11", "44,348,13,19"]
  })
}

test "a house on the other arm of a hairpin is an exception" with scenarios {
  roads = """
    id,street,geometry
    a,Mill Lane,"LINESTRING (1000 1000, 1200 1000, 1200 1010, 1000 1010)"
    """
  houses = """
    street,number,x,y
    Mill Lane,1,1000,990
    Mill Lane,3,1102.5,990
    Mill Lane,5,1210,1005
    Mill Lane,7,1104,990
    Mill Lane,9,1000,1020
    """
  with_tool(() => {
    expect summary_of(roads, houses) == [
      "addresses 5",
      "in ranges 4",
      "exceptions 1",
      "wrong_place 1",
      "segments 1",
      "divided 0",
      "pieces in all 1",
      "ranges 1",
      "numbers claimed 5",
      "nonexistent numbers 0",
      "position error mean 10.0 m, 95% within 10.0 m, largest 10.0 m",
      "along the street mean 0.0 m, 95% within 0.0 m, largest 0.0 m",
    ]
    expect written_rows("out/exceptions.csv") == [",Mill Lane,7,1104,990,a,104,right,wrong_place"]
  })
}

test "the numbers 1 to 5 are written as two pieces" with scenarios {
  houses = """
    street,number,x,y
    Mill Lane,1,1000,1012
    Mill Lane,2,1010,1012
    Mill Lane,3,1020,1012
    Mill Lane,4,1030,1012
    Mill Lane,5,1040,1012
    """
  with_tool(() => {
    expect summary_of(short_lane, houses) == [
      "addresses 5",
      "in ranges 5",
      "exceptions 0",
      "segments 1",
      "divided 1",
      "pieces in all 2",
      "ranges 2",
      "numbers claimed 5",
      "nonexistent numbers 0",
      "position error mean 12.4 m, 95% within 13.0 m, largest 13.0 m",
      "along the street mean 2.5 m, 95% within 5.0 m, largest 5.0 m",
    ]
    expect left_ranges() == ["0,35,1,4", "35,40,5,5"]
  })
}

test "a map in degrees is refused, and nothing is written" with scenarios {
  with_tool(() => {
    write_file(
      "streets.csv",
      short_lane.replace("1000 1000, 1040 1000", "4.890 52.370, 4.893 52.370"),
    )
    write_file("addresses.csv", "street,number,x,y\nMill Lane,1,4.891,52.371\n")
    expect run_command("streets.csv addresses.csv --out out") == CommandResult {
      exit_code: 1,
      stderr: "street-ranges: streets.csv:1: "
        + "the coordinates look like degrees, but have to be metres on a map grid\n",
    }

    expect has_written_nothing()
  })
}

test "a plain number is written without its leading zeros" with scenarios {
  lane = """
    id,street,geometry
    a,Mill Lane,"LINESTRING (1000 1000, 1100 1000)"
    """
  padded = """
    street,number,x,y
    Mill Lane,001,1000,1010
    Mill Lane,003,1020,1010
    Mill Lane,005,1040,1010
    Mill Lane,007,1060,990
    Mill Lane,009,1080,1010
    Mill Lane,011,1100,1010
    Mill Lane,007A,1062,990
    Ash Road,000,2000,2000
    Ash Road,01000000000,2000,2000
    """
  with_tool(() => {
    expect summary_of(lane, padded).has("numbers claimed 6")
    expect written_rows("out/exceptions.csv") == [
      ",Mill Lane,7,1060,990,a,60,right,wrong_side",
      ",Mill Lane,007A,1062,990,a,62,right,not_a_plain_number",
      ",Ash Road,0,2000,2000,,,,unknown_street",
      ",Ash Road,01000000000,2000,2000,,,,unknown_street",
    ]
    expect written_rows("out/errors.csv").map(row => Text(row.split(',').list()[2]))
      == ["1", "3", "5", "9", "11"]
  })
}

test "an unnamed segment is written whole, and gets no address however near it is" with scenarios {
  roads = """
    id,street,geometry
    r1,,"LINESTRING (1000 1015, 1100 1015)"
    a,Mill Lane,"LINESTRING (1000 1000, 1100 1000)"
    r2,  ,"LINESTRING (1100 1015, 1150 1040, 1200 1040)"
    """
  houses = """
    street,number,x,y
    Mill Lane,1,1005,1012
    Mill Lane,3,1050,1012
    Mill Lane,5,1095,1012
    Ash Road,2,1050,1020
    """
  with_tool(() => {
    summary = summary_of(roads, houses)
    expect summary.has("segments 3") and summary.has("pieces in all 3")
    expect written_rows("out/ranges.csv") == [
      `,,r1,1,0,100,,,,,,,,,"LINESTRING (1000 1015, 1100 1015)"`,
      `,,r2,1,0,105.902,,,,,,,,,"LINESTRING (1100 1015, 1150 1040, 1200 1040)"`,
      `,Mill Lane,a,1,0,100,1,5,odd,0,,,,,"LINESTRING (1000 1000, 1100 1000)"`,
    ]
    expect written_rows("out/exceptions.csv") == [",Ash Road,2,1050,1020,,,,unknown_street"]
  })
}

test "a locality's unnamed segments come together, where the first of them is" with scenarios {
  roads = """
    id,locality,street,geometry
    r1,Aston,,"LINESTRING (1000 1015, 1100 1015)"
    a,Aston,Mill Lane,"LINESTRING (1000 1000, 1100 1000)"
    r2,Burley,,"LINESTRING (5000 1000, 5100 1000)"
    r3,Aston,,"LINESTRING (1100 1015, 1200 1015)"
    """
  houses = """
    locality,street,number,x,y
    Aston,Mill Lane,2,1040,990
    Burley,Mill Lane,2,5050,990
    """
  with_tool(() => {
    expect summary_of(roads, houses).has("pieces in all 4")
    expect written_rows("out/ranges.csv").map(row => row.split(',').list()[..3].join(","))
      == ["Aston,,r1", "Aston,,r3", "Aston,Mill Lane,a", "Burley,,r2"]
    expect written_rows("out/exceptions.csv") == ["Burley,Mill Lane,2,5050,990,,,,unknown_street"]
  })
}

test "bad input is listed, and nothing is written" with scenarios {
  with_tool(() => {
    write_file("bad.csv", "street,number,x,y\nA,1,0,0\nA,1,5,5\nA,,0,0\n")
    expect run_command("streets.csv bad.csv -o out") == CommandResult {
      exit_code: 1,
      stderr: "street-ranges: bad.csv:3: 1 A is in another place on line 2\n"
        + "street-ranges: bad.csv:4: number is blank\n",
    }

    expect run_command("streets.csv x -o out")
      == CommandResult { exit_code: 2, stderr: "street-ranges: \"x\": no such file or folder\n" }
    expect read_file("out/ranges.csv") is none
  })
}
