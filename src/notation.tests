test "metres are rounded to the millimetre" {
  expect read_millimetres(" 12.3456 ") == 12_346
  expect read_millimetres("-0.5") == -500
  expect read_millimetres("5.4e6") == 5_400_000_000
  expect read_millimetres(each("", "1,5", "NaN", "inf", "1e10", "1e300", "3 m")) is none
  expect metres(-500) == "-0.5" and metres(100_000) == "100" and metres(0) == "0"
  expect rounded_metres(10_000.4) == "10" and rounded_metres(1234.6) == "1.235"
}

test "only a flat LINESTRING is read" {
  expect read_linestring(" linestring(0 0,  1.5 -2 ) ")
    == [Point { x: 0, y: 0 }, Point { x: 1500, y: -2000 }]
  expect read_linestring(
    each("", "POINT (0 0)", "LINESTRING ()", "LINESTRING (0 0, 1 1", "LINESTRING (0 0 0, 1 1 1)")
  ) is none
}

test "a line reads back as it was written" (points: List<Point>) {
  line = Line.through(points) else return
  expect read_linestring(linestring(line)) == line.points()
}
