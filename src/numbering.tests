fn listed(range: Range) -> List<Int> {
  var numbers = List<Int>()
  for number in 0..20 {
    if range.has(number) { numbers.push(number) }
  }

  numbers
}

test "the ends give the pattern, in either direction" {
  expect listed(Range { first: 1, last: 7 }) == [1, 3, 5, 7]
  expect listed(Range { first: 8, last: 4 }) == [4, 6, 8]
  expect listed(Range { first: 6, last: 3 }) == [3, 4, 5, 6]
  expect listed(Range { first: 0, last: 0 }) == [0]
  expect Range { first: 1, last: 7 }.pattern() == :odd
  expect Range { first: 8, last: 4 }.pattern() == :even
  expect Range { first: 6, last: 3 }.pattern() == :all
}

test "a range's size is how many numbers it has" {
  range = Range { first: each(0..8), last: each(0..8) }
  expect range.size() == listed(range).size
}

test "ranges overlap when they share a number" {
  one = Range { first: each(0..6), last: each(0..6) }
  other = Range { first: each(0..6), last: each(0..6) }
  expect one.overlaps(other) == listed(one).any(number => listed(other).has(number))
}

test "numbers are spread evenly from the first to the last" {
  down = Range { first: 9, last: 1 }
  expect down.fraction(9) == 0.0 and down.fraction(7) == 0.25 and down.fraction(1) == 1.0
  expect Range { first: 4, last: 4 }.fraction(4) == 0.5
}
