// Numbers with a letter, with and without --drop-letters.
import server/scenarios { CommandResult, run_command, write_file }
import ./testing/command { gate_header, summary_of, with_tool, written_rows }

const elm_street = "id,street,geometry\na,Elm Street,\"LINESTRING (0 0, 100 0)\"\n"

const two_four_six = """
  street,number,x,y
  Elm Street,2,0,-10
  Elm Street,4,50,-10
  Elm Street,6,100,-10

  """

test "--drop-letters lets 4A go with the range that has 4, with errors of its own" with scenarios {
  houses = two_four_six + "Elm Street,4A,55,-12\nElm Street,4B,58,-15\n"
  with_tool(() => {
    expect summary_of(elm_street, houses, "--drop-letters") == [
      "addresses 5",
      "in ranges 5",
      "exceptions 0",
      "segments 1",
      "divided 0",
      "pieces in all 1",
      "ranges 1",
      "numbers claimed 3",
      "nonexistent numbers 0",
      "position error mean 12.0 m, 95% within 17.0 m, largest 17.0 m",
      "along the street mean 2.6 m, 95% within 8.0 m, largest 8.0 m",
    ]
    expect written_rows("out/errors.csv").last_items(2)
      == [",Elm Street,4A,a,1,right,50,0,13,5", ",Elm Street,4B,a,1,right,50,0,17,8"]
  })
}

test "without --drop-letters, which takes no value, 4A is an exception" with scenarios {
  houses = two_four_six + "Elm Street,4A,55,-12\nElm Street,4B,58,-15\n"
  with_tool(() => {
    summary = summary_of(elm_street, houses)
    expect summary[1..4] == ["in ranges 3", "exceptions 2", "not_a_plain_number 2"]
    expect summary.has("position error mean 10.0 m, 95% within 10.0 m, largest 10.0 m")
    expect run_command("streets.csv addresses.csv -o other --drop-letters=yes").exit_code == 2
  })
}

test "4A needs no plain 4, which then still counts as nonexistent" with scenarios {
  houses = """
    street,number,x,y
    Elm Street,2,0,-10
    Elm Street,6,100,-10
    Elm Street,4A,44,-8
    Elm Street,4B,60,-24
    """
  with_tool(() => {
    summary = summary_of(elm_street, houses, "--drop-letters")
    expect summary.has("in ranges 4") and summary.has("exceptions 0")
    expect summary.last_items(3) == [
      "nonexistent numbers 1",
      "position error mean 14.0 m, 95% within 26.0 m, largest 26.0 m",
      "along the street mean 4.0 m, 95% within 10.0 m, largest 10.0 m",
    ]
  })
}

test "only a single letter is dropped, and the row keeps its spelling" with scenarios {
  houses = two_four_six + """
    Elm Street,4a,53,-4
    Elm Street,004B,56,-8
    Elm Street,4 c,45,-12
    Elm Street,4AB,51,-10
    Elm Street,A4,52,-10
    Elm Street,4-6,54,-10
    Elm Street,4/1,49,-10
    """
  with_tool(() => {
    summary = summary_of(elm_street, houses, "--drop-letters")
    expect summary[1..4] == ["in ranges 6", "exceptions 4", "not_a_plain_number 4"]
    expect summary.last_items(2) == [
      "position error mean 9.7 m, 95% within 13.0 m, largest 13.0 m",
      "along the street mean 2.3 m, 95% within 6.0 m, largest 6.0 m",
    ]
    expect written_rows("out/errors.csv").map(row => Text(row.split(',').list()[2]))
      == ["2", "4", "6", "4a", "004B", "4 c"]
  })
}

test "a lettered address that no range claims keeps its row and reason" with scenarios {
  houses = two_four_six + """
    Elm Street,6A,88,-16
    Elm Street,8A,99,-12
    Elm Street,3A,25,-10
    Oak Street,2A,1,-10
    """
  with_tool(() => {
    expect summary_of(elm_street, houses, "--drop-letters").last_items(2) == [
      "position error mean 12.5 m, 95% within 20.0 m, largest 20.0 m",
      "along the street mean 3.0 m, 95% within 12.0 m, largest 12.0 m",
    ]
    expect written_rows("out/exceptions.csv") == [
      ",Elm Street,8A,99,-12,a,99,right,not_a_plain_number",
      ",Elm Street,3A,25,-10,a,25,right,not_a_plain_number",
      ",Oak Street,2A,1,-10,,,,unknown_street",
    ]
  })
}

test "a lettered address stays an exception if the range would lead to the wrong place"
    with scenarios {
  roads = elm_street + "b,Elm Street,\"LINESTRING (100 0, 200 0)\"\n"
  houses = two_four_six + """
    Elm Street,4A,50,10
    Elm Street,4B,50,0
    Elm Street,6A,101,-10
    Elm Street,2A,30,-40
    Elm Street,2B,30.001,-40
    Elm Street,4C,50,-50.001
    """
  with_tool(() => {
    _ = summary_of(roads, houses, "--drop-letters")
    expect written_rows("out/errors.csv")[3..] == [",Elm Street,2A,a,1,right,0,0,50,30"]
    expect written_rows("out/exceptions.csv") == [
      ",Elm Street,4A,50,10,a,50,left,not_a_plain_number",
      ",Elm Street,4B,50,0,a,50,,not_a_plain_number",
      ",Elm Street,6A,101,-10,b,1,right,not_a_plain_number",
      ",Elm Street,2B,30.001,-40,a,30.001,right,not_a_plain_number",
      ",Elm Street,4C,50,-50.001,a,50,right,not_a_plain_number",
    ]
  })
}

test "4A can be in a range while 4 is an exception" with scenarios {
  houses = two_four_six.replace("4,50,-10", "4,50,-400") + "Elm Street,4A,55,-12\n"
  with_tool(() => {
    _ = summary_of(elm_street, houses, "--drop-letters")
    expect written_rows("out/exceptions.csv")
      == [",Elm Street,4,50,-400,a,50,right,far_from_street"]
    expect written_rows("out/errors.csv").last() == ",Elm Street,4A,a,1,right,50,0,13,5"
  })
}

test "a lettered address only goes with a range in its own locality, and makes none"
    with scenarios {
  roads = """
    id,locality,street,geometry
    a,Ashby,Elm Street,"LINESTRING (0 0, 100 0)"
    b,Ashby,Elm Street,"LINESTRING (200 0, 100 0)"
    c,Brook,Elm Street,"LINESTRING (0 900, 100 900)"
    """
  houses = """
    locality,street,number,x,y
    Ashby,Elm Street,1,0,10
    Ashby,Elm Street,3,50,10
    Ashby,Elm Street,5,97,4
    Ashby,Elm Street,7,103,4
    Ashby,Elm Street,9,150,10
    Ashby,Elm Street,11,200,10
    Ashby,Elm Street,11A,188,16
    Brook,Elm Street,1A,0,910
    Brook,Elm Street,3A,50,910
    """
  with_tool(() => {
    summary = summary_of(roads, houses, "--drop-letters")
    expect summary[1..4] == ["in ranges 7", "exceptions 2", "not_a_plain_number 2"]
    expect summary.has("ranges 2")
    expect summary.has("position error mean 10.0 m, 95% within 20.0 m, largest 20.0 m")
    expect written_rows("out/errors.csv").last() == "Ashby,Elm Street,11A,b,1,right,200,0,20,12"
  })
}

test "a lettered address is judged at its own gate, and by the setback limit" with scenarios {
  road = "id,street,geometry\nf,Farm Road,\"LINESTRING (0 0, 1000 0)\"\n"
  farms = gate_header + """
    Farm Road,1,0,80,,
    Farm Road,3,500,120,,
    Farm Road,5,1000,60,,
    Farm Road,3A,535,120,,
    Farm Road,3B,700,400,520,0
    """
  with_tool(() => {
    expect summary_of(road, farms, "--drop-letters --max-setback 150").last_items(2) == [
      "position error mean 81.0 m, 95% within 125.0 m, largest 125.0 m",
      "along the street mean 11.0 m, 95% within 35.0 m, largest 35.0 m",
    ]
    expect written_rows("out/errors.csv")[3..]
      == [",Farm Road,3A,f,1,left,500,0,125,35", ",Farm Road,3B,f,1,left,500,0,20,20"]
  })
}

test "4A and 4a in two places are still bad input" with scenarios {
  with_tool(() => {
    write_file("streets.csv", elm_street)
    write_file("addresses.csv", two_four_six + "Elm Street,4A,55,-12\nElm Street,4a,56,-12\n")
    expect run_command("streets.csv addresses.csv -o out --drop-letters") == CommandResult {
      exit_code: 1,
      stderr: "street-ranges: addresses.csv:6: 4a Elm Street is in another place on line 5\n",
    }
  })
}
