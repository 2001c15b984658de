test "metres are rounded to the millimetre" {
  expect read_millimetres(" 12.3456 ") == 12_346
  expect read_millimetres("-0.5") == -500
  expect read_millimetres("5.4e6") == 5_400_000_000
  expect read_millimetres(each("", "1,5", "NaN", "inf", "1e10", "1e300", "3 m")) is none
  expect metres(-500) == "-0.5" and metres(100_000) == "100" and metres(0) == "0"
  expect rounded_metres(10_000.4) == "10" and rounded_metres(1234.6) == "1.235"
}

test "only a flat LINESTRING is read" {
  expect read_linestring(" linestring(0 0,  1.5 -2 ) ")
    == [Point { x: 0, y: 0 }, Point { x: 1500, y: -2000 }]
  expect read_linestring(
    each("", "POINT (0 0)", "LINESTRING ()", "LINESTRING (0 0, 1 1", "LINESTRING (0 0 0, 1 1 1)")
  ) is none
}

test "a line reads back as it was written" (points: List<Point>) {
  line = Line.through(points) else return
  expect read_linestring(linestring(line)) == line.points()
}

test "only digits make a plain number" {
  expect read_number("0") == 0 and read_number("999999999") == 999_999_999
  expect read_number(each("-3", "+3", "3.0", "12-14", "12 1/2", "1000000000")) is none
}

test "a lettered number is a plain one, perhaps a space, and a letter from A to Z" {
  expect read_lettered(each("12A", "12a", "12Z", "12z", "12 A", "012A")) == 12
  expect read_lettered("0A") == 0 and read_lettered("999999999 z") == 999_999_999
}

test "no other number is lettered" {
  expect read_lettered(each("", "A", "12", "12AB", "12 A B", "A12", "12-14", "12-14A")) is none
  expect read_lettered(each("+12A", "1000000000A", "12@", "12[", "12\u{c9}", "12\u{212a}")) is none
  expect read_lettered(each("12-A", "1 2A", "12  A", "12\tA", "12\u{a0}A")) is none
}
