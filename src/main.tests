// These tests run the real main on a simulated machine.
import server/scenarios { CommandResult, read_file, run_command, write_file }
import ./testing/command {
  default_addresses, farm_road, gate_header, has_written_nothing, left_ranges, limits_header,
  short_lane, summary_of, with_tool, written_rows,
}

test "it writes ranges, exceptions and errors, and a corner house keeps its street" with scenarios {
  with_tool(() => {
    expect run_command("streets.csv addresses.csv --out out").exit_code == 0
    expect written_rows("out/ranges.csv") == [
      `,High Street,h1,1,0,60,1,7,odd,1,8,2,even,1,"LINESTRING (0 0, 60 0)"`,
      `,"Mill Lane, North",m1,1,0,60,,,,,,,,,"LINESTRING (0 0, 0 60)"`,
    ]
    expect written_rows("out/exceptions.csv") == [
      ",High Street,3A,25,12,h1,25,left,not_a_plain_number",
      ",High Street,4,30,-400,h1,30,right,far_from_street",
      ",Lost Road,1,500,500,,,,unknown_street",
    ]
    expect written_rows("out/errors.csv") == [
      ",High Street,1,h1,1,left,0,0,12.166,2",
      ",High Street,3,h1,1,left,20,0,12,0",
      ",High Street,7,h1,1,left,60,0,12,0",
      ",High Street,2,h1,1,right,60,0,5,3",
      ",High Street,8,h1,1,right,0,0,5,3",
    ]
  })
}

test "it prints the totals" with scenarios {
  expected = """
    addresses                        8
      in ranges                      5
      exceptions                     3
        unknown_street               1
        not_a_plain_number           1
        far_from_street              1
    repeated rows left out           1
    segments                         2
      divided                        0
      pieces in all                  2
    ranges                           2
      numbers claimed                8
      nonexistent numbers            2
    position error          mean 9.2 m, 95% within 12.2 m, largest 12.2 m
      along the street      mean 1.6 m, 95% within 3.0 m, largest 3.0 m

    """
  with_tool(() => {
    write_file("addresses.csv", default_addresses + "high street,7,60,12\n")
    expect run_command("streets.csv addresses.csv -o out") == CommandResult { stdout: expected }
  })
}

test "a corner house stays with its street, and a repeated row counts once" with scenarios {
  roads = """
    id,street,geometry
    h,High Street,"LINESTRING (1000 1000, 1060 1000)"
    m,Mill Lane,"LINESTRING (1000 1000, 1000 1060)"
    """
  houses = """
    street,number,x,y
    High Street,1,1002,1012
    High Street,3,1030,1012
    High Street,5,1060,1012
    High Street,6,1000,990
    High Street,4,1030,990
    High Street,2,1060,990
    High Street,03,1030,1012
    """
  with_tool(() => {
    expect summary_of(roads, houses) == [
      "addresses 6",
      "in ranges 6",
      "exceptions 0",
      "repeated rows left out 1",
      "segments 2",
      "divided 0",
      "pieces in all 2",
      "ranges 2",
      "numbers claimed 6",
      "nonexistent numbers 0",
      "position error mean 11.0 m, 95% within 12.2 m, largest 12.2 m",
      "along the street mean 0.3 m, 95% within 2.0 m, largest 2.0 m",
    ]
    expect written_rows("out/ranges.csv") == [
      `,High Street,h,1,0,60,1,5,odd,0,6,2,even,0,"LINESTRING (1000 1000, 1060 1000)"`,
      `,Mill Lane,m,1,0,60,,,,,,,,,"LINESTRING (1000 1000, 1000 1060)"`,
    ]
  })
}

test "a segment whose spacing changes is written as two pieces" with scenarios {
  roads = """
    id,street,geometry
    a,Mill Lane,"LINESTRING (1000 1000, 1348 1000)"
    """
  houses = """
    street,number,x,y
    Mill Lane,1,1000,1010
    Mill Lane,3,1008,1010
    Mill Lane,5,1016,1010
    Mill Lane,7,1024,1010
    Mill Lane,9,1032,1010
    Mill Lane,11,1040,1010
    Mill Lane,13,1048,1010
    Mill Lane,15,1148,1010
    Mill Lane,17,1248,1010
    Mill Lane,19,1348,1010
    """
  with_tool(() => {
    expect summary_of(roads, houses, "--max-error 20") == [
      "addresses 10",
      "in ranges 10",
      "exceptions 0",
      "segments 1",
      "divided 1",
      "pieces in all 2",
      "ranges 2",
      "numbers claimed 10",
      "nonexistent numbers 0",
      "position error mean 10.3 m, 95% within 10.8 m, largest 10.8 m",
      "along the street mean 2.0 m, 95% within 4.0 m, largest 4.0 m",
    ]
    expect left_ranges() == ["0,44,1,11", "44,348,13,19"]
  })
}

test "a house on the other arm of a hairpin is an exception" with scenarios {
  roads = """
    id,street,geometry
    a,Mill Lane,"LINESTRING (1000 1000, 1200 1000, 1200 1010, 1000 1010)"
    """
  houses = """
    street,number,x,y
    Mill Lane,1,1000,990
    Mill Lane,3,1102.5,990
    Mill Lane,5,1210,1005
    Mill Lane,7,1104,990
    Mill Lane,9,1000,1020
    """
  with_tool(() => {
    expect summary_of(roads, houses) == [
      "addresses 5",
      "in ranges 4",
      "exceptions 1",
      "wrong_place 1",
      "segments 1",
      "divided 0",
      "pieces in all 1",
      "ranges 1",
      "numbers claimed 5",
      "nonexistent numbers 0",
      "position error mean 10.0 m, 95% within 10.0 m, largest 10.0 m",
      "along the street mean 0.0 m, 95% within 0.0 m, largest 0.0 m",
    ]
    expect written_rows("out/exceptions.csv") == [",Mill Lane,7,1104,990,a,104,right,wrong_place"]
  })
}

test "a house with no side still ends a gap in the numbers" with scenarios {
  houses = """
    street,number,x,y
    Mill Lane,1,1000,1010
    Mill Lane,1501,1020,1000
    Mill Lane,3001,1040,1010
    """
  with_tool(() => {
    expect summary_of(short_lane, houses) == [
      "addresses 3",
      "in ranges 2",
      "exceptions 1",
      "no_side 1",
      "segments 1",
      "divided 0",
      "pieces in all 1",
      "ranges 1",
      "numbers claimed 1,501",
      "nonexistent numbers 1,498",
      "position error mean 10.0 m, 95% within 10.0 m, largest 10.0 m",
      "along the street mean 0.0 m, 95% within 0.0 m, largest 0.0 m",
    ]
    expect left_ranges() == ["0,40,1,3001"]
    expect written_rows("out/exceptions.csv") == [",Mill Lane,1501,1020,1000,a,20,,no_side"]
  })
}

test "the numbers 1 to 5 are written as two pieces" with scenarios {
  houses = """
    street,number,x,y
    Mill Lane,1,1000,1012
    Mill Lane,2,1010,1012
    Mill Lane,3,1020,1012
    Mill Lane,4,1030,1012
    Mill Lane,5,1040,1012
    """
  with_tool(() => {
    expect summary_of(short_lane, houses) == [
      "addresses 5",
      "in ranges 5",
      "exceptions 0",
      "segments 1",
      "divided 1",
      "pieces in all 2",
      "ranges 2",
      "numbers claimed 5",
      "nonexistent numbers 0",
      "position error mean 12.4 m, 95% within 13.0 m, largest 13.0 m",
      "along the street mean 2.5 m, 95% within 5.0 m, largest 5.0 m",
    ]
    expect left_ranges() == ["0,35,1,4", "35,40,5,5"]
  })
}

test "a map in degrees is refused, and nothing is written" with scenarios {
  with_tool(() => {
    write_file(
      "streets.csv",
      short_lane.replace("1000 1000, 1040 1000", "4.890 52.370, 4.893 52.370"),
    )
    write_file("addresses.csv", "street,number,x,y\nMill Lane,1,4.891,52.371\n")
    expect run_command("streets.csv addresses.csv --out out") == CommandResult {
      exit_code: 1,
      stderr: "street-ranges: streets.csv:1: "
        + "the coordinates look like degrees, but have to be metres on a map grid\n",
    }

    expect has_written_nothing()
  })
}

test "two houses up a spur keep their own range" with scenarios {
  lane = """
    id,street,geometry
    a,Mill Lane,"LINESTRING (1000 1000, 1200 1000)"
    b,Mill Lane,"LINESTRING (1100 1000, 1100 900)"
    """
  var houses = "street,number,x,y\nMill Lane,11,1110,960\nMill Lane,13,1110,920\n"
  for index, number in [1, 3, 5, 7, 9, 15, 17, 19, 21, 23] {
    houses += "Mill Lane,{number},{1010 + 20 * index},1010\n"
  }

  with_tool(() => {
    expect summary_of(lane, houses).has("exceptions 0")
    expect written_rows("out/ranges.csv").map(row => row.split(',').list()[2..8].join(","))
      == ["a,1,0,100,1,9", "a,2,100,200,15,23", "b,1,0,100,11,13"]
  })
}

test "a mistyped number doesn't stretch a range over thousands that don't exist" with scenarios {
  var houses = "street,number,x,y\n"
  for index, number in [1, 3, 90210, 7, 9] {
    houses += "Mill Lane,{number},{1000 + 10 * index},1010\n"
  }

  with_tool(() => {
    expect summary_of(short_lane, houses).has("nonexistent numbers 1")
    expect left_ranges() == ["0,40,1,9"]
    expect written_rows("out/exceptions.csv") == [",Mill Lane,90210,1020,1010,a,20,left,no_range"]
  })
}

test "a range may claim 1,000 nonexistent numbers in a row, in its own pattern, but no more"
    with scenarios {
  (first, last, is_one_range) = each(
    (1, 2003, true),
    (1, 2005, false),
    (2004, 2, true),
    (2006, 2, false),
    (1, 1002, true),
    (1, 1004, false),
  )
  houses = "street,number,x,y\nMill Lane,{first},1010,1010\nMill Lane,{last},1030,1010\n"
  with_tool(() => {
    expect summary_of(short_lane, houses).has("exceptions 0")
    if is_one_range {
      expect left_ranges() == ["0,40,{first},{last}"]
    } else {
      expect left_ranges() == ["0,20,{first},{first}", "20,40,{last},{last}"]
    }
  })
}

test "a plain number is written without its leading zeros" with scenarios {
  lane = """
    id,street,geometry
    a,Mill Lane,"LINESTRING (1000 1000, 1100 1000)"
    """
  padded = """
    street,number,x,y
    Mill Lane,001,1000,1010
    Mill Lane,003,1020,1010
    Mill Lane,005,1040,1010
    Mill Lane,007,1060,990
    Mill Lane,009,1080,1010
    Mill Lane,011,1100,1010
    Mill Lane,007A,1062,990
    Ash Road,000,2000,2000
    Ash Road,01000000000,2000,2000
    """
  with_tool(() => {
    expect summary_of(lane, padded).has("numbers claimed 6")
    expect written_rows("out/exceptions.csv") == [
      ",Mill Lane,7,1060,990,a,60,right,wrong_side",
      ",Mill Lane,007A,1062,990,a,62,right,not_a_plain_number",
      ",Ash Road,0,2000,2000,,,,unknown_street",
      ",Ash Road,01000000000,2000,2000,,,,unknown_street",
    ]
    expect written_rows("out/errors.csv").map(row => Text(row.split(',').list()[2]))
      == ["1", "3", "5", "9", "11"]
  })
}

test "an unnamed segment is written whole, and gets no address however near it is" with scenarios {
  roads = """
    id,street,geometry
    r1,,"LINESTRING (1000 1015, 1100 1015)"
    a,Mill Lane,"LINESTRING (1000 1000, 1100 1000)"
    r2,  ,"LINESTRING (1100 1015, 1150 1040, 1200 1040)"
    """
  houses = """
    street,number,x,y
    Mill Lane,1,1005,1012
    Mill Lane,3,1050,1012
    Mill Lane,5,1095,1012
    Ash Road,2,1050,1020
    """
  with_tool(() => {
    summary = summary_of(roads, houses)
    expect summary.has("segments 3") and summary.has("pieces in all 3")
    expect written_rows("out/ranges.csv") == [
      `,,r1,1,0,100,,,,,,,,,"LINESTRING (1000 1015, 1100 1015)"`,
      `,,r2,1,0,105.902,,,,,,,,,"LINESTRING (1100 1015, 1150 1040, 1200 1040)"`,
      `,Mill Lane,a,1,0,100,1,5,odd,0,,,,,"LINESTRING (1000 1000, 1100 1000)"`,
    ]
    expect written_rows("out/exceptions.csv") == [",Ash Road,2,1050,1020,,,,unknown_street"]
  })
}

test "a locality's unnamed segments come together, where the first of them is" with scenarios {
  roads = """
    id,locality,street,geometry
    r1,Aston,,"LINESTRING (1000 1015, 1100 1015)"
    a,Aston,Mill Lane,"LINESTRING (1000 1000, 1100 1000)"
    r2,Burley,,"LINESTRING (5000 1000, 5100 1000)"
    r3,Aston,,"LINESTRING (1100 1015, 1200 1015)"
    """
  houses = """
    locality,street,number,x,y
    Aston,Mill Lane,2,1040,990
    Burley,Mill Lane,2,5050,990
    """
  with_tool(() => {
    expect summary_of(roads, houses).has("pieces in all 4")
    expect written_rows("out/ranges.csv").map(row => row.split(',').list()[..3].join(","))
      == ["Aston,,r1", "Aston,,r3", "Aston,Mill Lane,a", "Burley,,r2"]
    expect written_rows("out/exceptions.csv") == ["Burley,Mill Lane,2,5050,990,,,,unknown_street"]
  })
}

test "a gate stands for its house, and the errors are the gate's" with scenarios {
  farms = gate_header + """
    Farm Road,1,1200,1300,1000,1005
    Farm Road,3,1100,1400,1250,1000
    Farm Road,5,1700,1250,1500,999
    Farm Road,7,1750,1012,,
    Farm Road,9,1800,1500,1992,1006
    Farm Road,1,1200,1300,1000,1005
    """
  with_tool(() => {
    summary = summary_of(farm_road, farms)
    expect summary.has("repeated rows left out 1") and summary.has("exceptions 0")
    expect summary.has("position error mean 5.6 m, 95% within 12.0 m, largest 12.0 m")
    expect written_rows("out/errors.csv") == [
      ",Farm Road,1,a,1,left,1000,1000,5,0",
      ",Farm Road,3,a,1,left,1250,1000,0,0",
      ",Farm Road,5,a,1,left,1500,1000,1,0",
      ",Farm Road,7,a,1,left,1750,1000,12,0",
      ",Farm Road,9,a,1,left,2000,1000,10,8",
    ]
  })
}

test "an exception has its house's position and its gate's place, on its own street"
    with scenarios {
  roads = farm_road + """
    b,Farm Road,"LINESTRING (2000 1000, 3000 1000)"
    m,Mill Lane,"LINESTRING (1400 1000, 1400 500)"
    """
  farms = gate_header + """
    Farm Road,1,1000,1200,1000,1005
    Farm Road,3,1200,1200,1200,1005
    Farm Road,5,1400,1200,1400,998.999
    Farm Road,7,1600,1200,1600,1005
    Farm Road,9,1800,1200,1800,1005
    Farm Road,11,2300,1200,1988,1005
    Farm Road,13,2400,1200,1995,1000
    Farm Road,2,1450,960,1403,920
    """
  with_tool(() => {
    expect summary_of(roads, farms)
      .has("position error mean 6.6 m, 95% within 13.0 m, largest 13.0 m")
    expect written_rows("out/exceptions.csv") == [
      ",Farm Road,5,1400,1200,a,400,right,wrong_side,1400,998.999",
      ",Farm Road,13,2400,1200,a,995,,no_side,1995,1000",
      ",Farm Road,2,1450,960,a,403,right,far_from_street,1403,920",
    ]
  })
}

test "exceptions.csv ends with the gate columns exactly if the input has them" with scenarios {
  header = "locality,street,number,x,y,segment,along,side,reason"
  (input, output) = each(
    ("street,number,x,y\nAsh Road,1,5,9\n", "\n,Ash Road,1,5,9,,,,unknown_street\n"),
    (gate_header, ",gate_x,gate_y\n"),
    (
      gate_header + "Ash Road,1,5,9,,\nAsh Road,3,5,9,6.50,0\n",
      ",gate_x,gate_y\n,Ash Road,1,5,9,,,,unknown_street,,\n,Ash Road,3,5,9,,,,unknown_street,6.5,0\n",
    ),
  )
  with_tool(() => {
    _ = summary_of(farm_road, input)
    expect read_file("out/exceptions.csv") == header + output
  })
}

test "half of a gate, or a gate on just one of two rows, is listed as bad" with scenarios {
  with_tool(() => {
    write_file("streets.csv", farm_road)
    write_file(
      "addresses.csv",
      gate_header + """
        Farm Road,1,1200,1300,1000,1005
        Farm Road,3,1500,1300,1500,
        Farm Road,1,1200,1300,,
        """,
    )
    expect run_command("streets.csv addresses.csv -o out") == CommandResult {
      exit_code: 1,
      stderr: "street-ranges: addresses.csv:3: gate_y is blank\n"
        + "street-ranges: addresses.csv:4: 1 Farm Road doesn't have the same gate on line 2\n",
    }
  })
}

test "a name in Turkish or Greek capitals, or with a curly apostrophe, is the same street"
    with scenarios {
  (name, other) = each(
    ("Işık Sokak", "IŞIK SOKAK"),
    ("İnönü Caddesi", "İNÖNÜ CADDESİ"),
    ("Οδός Αθηνάς", "ΟΔΟΣ ΑΘΗΝΑΣ"),
    ("St. John's Road", "St. John’s Road"),
  )
  houses = "street,number,x,y\n{name},1,1000,1010\n{name},5,1040,1010\n{other},3,1020,990\n"
  with_tool(() => {
    expect summary_of(short_lane.replace("Mill Lane", name), houses).has("nonexistent numbers 0")
    expect written_rows("out/exceptions.csv") == [",{name},3,1020,990,a,20,right,wrong_side"]
  })
}

test "a locality matches its capitals in all three files, but 12I and 12İ are two houses"
    with scenarios {
  lane = "id,locality,street,geometry\na,Diyarbakır,Rue Émile,\"LINESTRING (1000 1000, 1040 1000)\""
  houses = """
    locality,street,number,x,y
    DİYARBAKIR,RUE ÉMILE,1,1000,1080
    DİYARBAKIR,Rue Émile,3,1040,1080
    DİYARBAKIR,RUE EMILE,7,1020,1010
    DİYARBAKIR,RueÉmile,9,1020,1010
    DİYARBAKIR,Rue Émile,12I,1010,990
    DİYARBAKIR,Rue Émile,12İ,1030,990
    """
  with_tool(() => {
    write_file("limits.csv", limits_header + "DIYARBAKIR,,100\n")
    expect summary_of(lane, houses, "--limits limits.csv").has("in ranges 2")
    expect written_rows("out/exceptions.csv") == [
      "Diyarbakır,Rue Émile,12I,1010,990,a,10,right,not_a_plain_number",
      "Diyarbakır,Rue Émile,12İ,1030,990,a,30,right,not_a_plain_number",
      "DİYARBAKIR,RUE EMILE,7,1020,1010,,,,unknown_street",
      "DİYARBAKIR,RueÉmile,9,1020,1010,,,,unknown_street",
    ]
  })
}

test "bad input is listed, and nothing is written" with scenarios {
  with_tool(() => {
    write_file("bad.csv", "street,number,x,y\nA,1,0,0\nA,1,5,5\nA,,0,0\n")
    expect run_command("streets.csv bad.csv -o out") == CommandResult {
      exit_code: 1,
      stderr: "street-ranges: bad.csv:3: 1 A is in another place on line 2\n"
        + "street-ranges: bad.csv:4: number is blank\n",
    }

    expect run_command("streets.csv x -o out")
      == CommandResult { exit_code: 2, stderr: "street-ranges: \"x\": no such file or folder\n" }
    expect read_file("out/ranges.csv") is none
  })
}
