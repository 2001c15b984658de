import ./number_set

type Small = Int where 0 <= it < 12

test "a set counts the numbers that a range has" (numbers: Set<Small>, first: Small, last: Small) {
  range = Range { first, last }
  expect number_set.NumberSet(numbers.map(number => Number(number))).count_in(range)
    == numbers.count(number => range.has(number))
}

test "a set has the numbers that were last added" (changes: List<(Small, Bool)>) {
  var numbers = number_set.NumberSet([]), model = Set<Int>()
  for (number, is_member) in changes {
    numbers.set(number, is_member)
    if is_member { model.add(number) } else { model.swap_remove(number) }
  }

  expect numbers == number_set.NumberSet(model.map(number => Number(number)))
}
