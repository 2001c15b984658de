type Small = Int where 0 <= it < 12

test "a set counts the numbers that a range has" (numbers: Set<Small>, first: Small, last: Small) {
  range = Range { first, last }
  expect NumberSet(numbers.map(number => Number(number))).count_in(range)
    == numbers.count(number => range.has(number))
}
