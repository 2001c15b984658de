import ./samples { at, segment }

test "a house is attached to the nearest segment" {
  segments = [segment([(0, 0), (100, 0)]), segment([(200, 0), (100, 0)])]
  expect frontage_of(at(30, 8), segments)
    == Frontage { segment: 0, along: 30_000.0, side: :left, setback: 8000.0 }

  // This one is drawn westward, so north is on its right.
  expect frontage_of(at(130, 8), segments)
    == Frontage { segment: 1, along: 70_000.0, side: :right, setback: 8000.0 }
  expect frontage_of(at(-3, -4), segments)
    == Frontage { segment: 0, along: 0.0, side: :right, setback: 5000.0 }
  expect frontage_of(at(30, 8), []) is none
}

test "a house level with a junction goes to the segment that's listed first" {
  segments = [segment([(0, 0), (100, 0)]), segment([(100, 0), (200, 0)])]
  expect frontage_of(at(100, 8), segments)?.segment == 0
}

test "a house in line with the street has no side" {
  found = frontage_of(at(each(40, 110), 0), [segment([(0, 0), (100, 0)])]) else panic("no street")
  expect found.side is none
}

test "all round the outside of a sharp left turn is the right side" {
  house = at(110, each(-20..=20))
  expect frontage_of(house, [segment([(0, 0), (100, 0), (0, 20)])])?.side == :right
  expect frontage_of(house, [segment([(0, 0), (100, 0)]), segment([(100, 0), (0, 20)])])?.side
    == :right
}
