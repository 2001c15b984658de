import ./testing/samples { at, plain_address }

fn real_among(numbers: Set<Number>) -> RealNumbers {
  RealNumbers(numbers.map(number => plain_address(number, at(0, 0))))
}

type Small = Int where 0 <= it < 12

test "a range's nonexistent numbers are those that no address has" (
  numbers: Set<Small>,
  first: Small,
  last: Small,
) {
  range = Range { first, last }
  var missing = 0
  for number in 0..12 {
    if range.has(number) and not numbers.has(number) { missing += 1 }
  }

  expect real_among(Set.of(numbers.map(number => Number(number)))).nonexistent_in(range) == missing
}

// A number that's close to a multiple of 1,000, so that many gaps are close to the limit.
data NearLimit { thousands: Few, units: Few }

type Few = Int where 0 <= it <= 5

fn NearLimit.number(self) -> Number { 1000 * @thousands + @units }

test "a gap is long just when it has over 1,000 of the range's numbers" (
  first: NearLimit,
  last: NearLimit,
  others: List<NearLimit>,
) {
  range = Range { first: first.number(), last: last.number() }
  real = Set.of(others.map(other => other.number()) + [range.first, range.last])
  var in_a_row = 0, most = 0
  for number in range.low()..=range.high() {
    if range.has(number) {
      in_a_row = if real.has(number) { 0 } else { in_a_row + 1 }
    }

    most = max(most, in_a_row)
  }

  expect real_among(real).has_long_gap(range) == (most > 1000)
}
