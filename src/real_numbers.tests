import server/scenarios
import ./testing/command { left_ranges, short_lane, summary_of, with_tool, written_rows }
import ./testing/samples { Sample, at, condensed, plain_address }

fn real_among(numbers: Set<Number>) -> RealNumbers {
  RealNumbers(numbers.map(number => plain_address(number, at(0, 0))))
}

type Small = Int where 0 <= it < 12

test "a range's nonexistent numbers are those that no address has" (
  numbers: Set<Small>,
  first: Small,
  last: Small,
) {
  range = Range { first, last }
  var missing = 0
  for number in 0..12 {
    if range.has(number) and not numbers.has(number) { missing += 1 }
  }

  expect real_among(Set.of(numbers.map(number => Number(number)))).nonexistent_in(range) == missing
}

// A number that's close to a multiple of 1,000, so that many gaps are close to the limit.
data NearLimit { thousands: Few, units: Few }

type Few = Int where 0 <= it <= 5

fn NearLimit.number(self) -> Number { 1000 * @thousands + @units }

test "a gap is long just when it has over 1,000 of the range's numbers" (
  first: NearLimit,
  last: NearLimit,
  others: List<NearLimit>,
) {
  range = Range { first: first.number(), last: last.number() }
  real = Set.of(others.map(other => other.number()) + [range.first, range.last])
  var in_a_row = 0, most = 0
  for number in range.low()..=range.high() {
    if range.has(number) {
      in_a_row = if real.has(number) { 0 } else { in_a_row + 1 }
    }

    most = max(most, in_a_row)
  }

  expect real_among(real).has_long_gap(range) == (most > 1000)
}

test "an exception's number ends a gap, but not if it's outside the range's pattern" {
  ends: List<Sample> = [(1, 5, 8), (3001, 15, 8)]
  expect condensed([20], ends + [(1501, 10, 90)]) == ["1-3001 | none", "1501 far_from_street"]
  expect condensed([20], ends + [(1500, 10, 90)])
    == ["1-1 | none", "3001-3001 | none", "1500 far_from_street"]
}

test "a house with no side still ends a gap in the numbers" with scenarios {
  houses = """
    street,number,x,y
    Mill Lane,1,1000,1010
    Mill Lane,1501,1020,1000
    Mill Lane,3001,1040,1010
    """
  with_tool(() => {
    expect summary_of(short_lane, houses) == [
      "addresses 3",
      "in ranges 2",
      "exceptions 1",
      "no_side 1",
      "segments 1",
      "divided 0",
      "pieces in all 1",
      "ranges 1",
      "numbers claimed 1,501",
      "nonexistent numbers 1,498",
      "position error mean 10.0 m, 95% within 10.0 m, largest 10.0 m",
      "along the street mean 0.0 m, 95% within 0.0 m, largest 0.0 m",
    ]
    expect left_ranges() == ["0,40,1,3001"]
    expect written_rows("out/exceptions.csv") == [",Mill Lane,1501,1020,1000,a,20,,no_side"]
  })
}

test "a mistyped number doesn't stretch a range over thousands that don't exist" with scenarios {
  var houses = "street,number,x,y\n"
  for index, number in [1, 3, 90210, 7, 9] {
    houses += "Mill Lane,{number},{1000 + 10 * index},1010\n"
  }

  with_tool(() => {
    expect summary_of(short_lane, houses).has("nonexistent numbers 1")
    expect left_ranges() == ["0,40,1,9"]
    expect written_rows("out/exceptions.csv") == [",Mill Lane,90210,1020,1010,a,20,left,no_range"]
  })
}

test "a range may claim 1,000 nonexistent numbers in a row, in its own pattern, but no more"
    with scenarios {
  (first, last, is_one_range) = each(
    (1, 2003, true),
    (1, 2005, false),
    (2004, 2, true),
    (2006, 2, false),
    (1, 1002, true),
    (1, 1004, false),
  )
  houses = "street,number,x,y\nMill Lane,{first},1010,1010\nMill Lane,{last},1030,1010\n"
  with_tool(() => {
    expect summary_of(short_lane, houses).has("exceptions 0")
    if is_one_range {
      expect left_ranges() == ["0,40,{first},{last}"]
    } else {
      expect left_ranges() == ["0,20,{first},{first}", "20,40,{last},{last}"]
    }
  })
}
