// How well rows of houses are condensed. Flats have tests of their own, in flats.tests.
import random
import server/scenarios
import ./geometry { Distance }
import ./numbering { Number }
import ./testing/command { summary_of, with_tool, written_rows }
import ./testing/samples { Sample, at, condensed, condensed_addresses, plain_address, row }

test "each side has its own direction and pattern" {
  odd_up = row(1, 2, 10, 5, 10, 8)
  expect condensed([100], odd_up + row(2, 2, 10, 5, 10, -8)) == ["1-19 | 2-20"]
  expect condensed([100], odd_up + row(20, -2, 10, 5, 10, -8)) == ["1-19 | 20-2"]
}

test "numbers may run up one side and back down the other" {
  expect condensed([100], row(1, 1, 10, 5, 10, 8) + row(20, -1, 10, 5, 10, -8)) == ["1-10 | 20-11"]
}

test "each segment has its own ranges, and an empty one has none" {
  expect condensed([100, 200, 300], row(1, 2, 20, 5, 10, 8))
    == ["1-19 | none", "21-39 | none", "none | none"]
}

test "a range may skip numbers that don't exist" {
  expect condensed([100], [(100, 5, 8), (124, 25, 8), (170, 70, 8), (198, 95, 8)])
    == ["100-198 | none"]
}

test "neighbours that are slightly out of order share a range" {
  expect condensed([100], [(3, 4, 8), (1, 6, 8)] + row(5, 2, 8, 25, 10, 8)) == ["1-19 | none"]
}

test "a house far from the street is an exception, inside its block's range" {
  var houses = row(1, 2, 10, 5, 10, 8)
  houses[3] = (7, 35, 90)
  expect condensed([100], houses) == ["1-19 | none", "7 far_from_street"]
}

test "the order of the addresses doesn't matter" {
  expect condensed([100], row(1, 2, 10, 5, 10, 8).reversed()) == ["1-19 | none"]
}

test "a street with no segments has only exceptions" {
  expect condensed([], [(1, 5, 8)]) == ["1 unknown_street"]
}

test "a segment is divided where the spacing changes, through both sides" {
  terrace = row(1, 2, 20, 3, 6, 8)
  villas = row(41, 2, 6, 130, 50, 8)
  expect condensed([390], terrace + villas) == ["1-39 | none", "41-51 | none"]
  expect condensed([390], terrace + villas + row(2, 2, 39, 5, 10, -8))
    == ["1-39 | 2-24", "41-51 | 26-78"]
}

test "an empty stretch becomes a piece with no range" {
  expect condensed([1000], row(1, 2, 8, 400, 10, 8))
    == ["none | none", "1-15 | none", "none | none"]
  expect condensed([500], row(1, 2, 8, 5, 10, 8) + row(17, 2, 8, 425, 10, 8))
    == ["1-15 | none", "none | none", "17-31 | none"]
}

test "a lone house is an exception, where a range would take more rows" {
  expect condensed([1000], [(1, 300, 8)]) == ["none | none", "1 no_range"]
  expect condensed([1000], [(1, 510, 8)]) == ["1-1 | none"]
}

test "a segment is divided where the numbering turns round" {
  expect condensed([200], row(1, 2, 10, 5, 10, 8) + row(39, -2, 10, 105, 10, 8))
    == ["1-19 | none", "39-21 | none"]
}

test "a segment is divided where odd and even change sides" {
  west = row(1, 2, 10, 5, 10, 8) + row(2, 2, 10, 5, 10, -8)
  east = row(22, 2, 10, 105, 10, 8) + row(21, 2, 10, 105, 10, -8)
  expect condensed([200], west + east) == ["1-19 | 2-20", "22-40 | 21-39"]
}

test "a piece can be far longer than the search's window" {
  expect condensed([6000], row(1, 2, 300, 5, 10, 8)) == ["1-599 | none", "none | none"]
}

test "five numbers in a row aren't written as 1 to 5, which would mean the odd ones" {
  expect condensed([50], row(1, 1, 5, 5, 10, 8)) == ["1-4 | none", "5-5 | none"]
}

test "a house on the wrong side is an exception, and both ranges stay whole" {
  var houses = row(1, 2, 10, 5, 10, 8) + row(2, 2, 10, 5, 10, -8)
  houses[4] = (9, 45, -8)
  expect condensed([100], houses) == ["1-19 | 2-20", "9 wrong_side"]
}

test "a house on another block is an exception, and both ranges stay whole" {
  var houses = row(1, 2, 20, 5, 10, 8)
  houses[4] = (9, each(101, 150, 199), 8)
  expect condensed([100, 200], houses) == ["1-19 | none", "21-39 | none", "9 wrong_place"]
}

test "a stray house doesn't get a range of its own inside another" {
  var houses = row(1, 2, 10, 5, 10, 8)
  houses[4] = (9, 50, -8)
  expect condensed([100], houses) == ["1-19 | none", "9 wrong_side"]
}

test "a house that's out of place on a divided segment is an exception" {
  var houses = row(1, 2, 10, 5, 10, 8) + row(21, 2, 6, 130, 50, 8)
  houses[4] = (9, 300, 8)
  expect condensed([390], houses) == ["1-17 | none", "19-31 | none", "9 wrong_place"]
}

test "one high number at a block's end doesn't claim the next block's numbers" {
  expect condensed([30, 130], row(1, 2, 3, 5, 5, 8) + [(99, 29, 8)] + row(7, 2, 10, 35, 10, 8))
    == ["1-5 | none", "99-99 | none", "7-25 | none"]
}

test "one misplaced house doesn't make exceptions of the widely spaced houses after it" {
  houses = [(Number(1), 1190, 8)] + row(3, 2, 20, 5, 30, 8)
  expect condensed([1200], houses) == ["3-41 | none", "none | none", "1-1 | none"]
}

test "a segment is divided where the numbering of widely spaced houses turns round" {
  expect condensed([570], row(1, 2, 10, 5, 30, 8) + row(39, -2, 10, 295, 30, 8))
    == ["1-19 | none", "39-21 | none"]
}

test "a misplaced house doesn't make a stray of the one before it, at a jump in the numbering" {
  var houses = row(401, 1, 8, 1, 38, 8) + row(101, 1, 8, 269, 16, 8)
  houses[2] = (403, 269, 8)
  expect condensed([382], houses) == ["401-408 | none", "101-108 | none", "403 wrong_place"]
}

test "a block's first house ends its range, though it looks as misplaced as the second" {
  var houses = row(101, 2, 12, 113, -8, 8) + row(201, 1, 8, 513, -57, 8)
  houses[14] = (203, 0, 8)
  expect condensed([514], houses).last_items(2) == ["208-201 | none", "203 wrong_place"]
}

test "the houses after a misplaced one aren't strays, though it's close to the next block" {
  var houses = row(408, -1, 8, 1, 2, 8) + row(302, 2, 12, 17, 17, -8)
  houses[16] = (318, 10, 8)
  expect condensed([205], houses) == ["408-401 | none", "none | 302-324", "318 wrong_side"]
}

// Evenly spaced houses, for which one piece is enough.
data Block {
  count: BlockSize,
  spacing: Spacing,
  is_backward: Bool,
  numbering: Numbering,
  // The blocks are numbered in this order, which needn't be their order on the street.
  hundred: u8,
  ends_segment: Bool,
}

type BlockSize = Int where 4 <= it <= 12
type Spacing = Int where 2 <= it <= 120
type Numbering = odd_on_left | even_on_right | facing | consecutive

fn Block.houses(self, base: Int, start: Int) -> List<Sample> {
  (x, spacing) = if @is_backward {
    (start + @length() - 1, -@spacing)
  } else {
    (start + 1, @spacing)
  }

  odd = row(base + 1, 2, 2 * @count, x, spacing, 8)
  even = row(base + 2, 2, 2 * @count, x, spacing, -8)
  match @numbering {
    :odd_on_left => odd
    :even_on_right => even
    :facing => odd + even
    :consecutive => row(base + 1, 1, 2 * @count, x, spacing, 8)
  }
}

fn Block.length(self) -> Int { (2 * @count - 1) * @spacing + 2 }

data Misplaced { house: u8, thousandths: Thousandths, is_left: Bool }

type Thousandths = Int where 0 <= it <= 1000

// Returns the junctions and the houses of a street with up to four of the blocks.
fn lay_out(blocks: [Block], misplaced: Misplaced?) -> (List<Int>, List<Sample>) {
  var junctions = List<Int>(), houses = List<Sample>(), length = 0
  for index, block in blocks.first_items(4) {
    houses.append(block.houses(Int(block.hundred) * 400 + index * 100, length))
    length += block.length()
    if block.ends_segment { junctions.push(length) }
  }

  junctions.push_unique(length)
  if misplaced is some(moved) {
    edit house = houses[Int(moved.house) % houses.size]
    house = (house.0, length * moved.thousandths / 1000, if moved.is_left { 8 } else { -8 })
  }

  (junctions, houses)
}

test "a street takes a row for each even block, and a misplaced house only adds a few" (
  blocks: List<Block>,
  misplaced: Misplaced?,
) {
  if blocks.is_empty() { return }
  (junctions, houses) = lay_out(blocks, misplaced)
  rows = min(blocks.size, 4) + if misplaced is none { 0 } else { 4 }
  expect condensed(junctions, houses).size <= rows
  expect condensed(junctions, houses, setback: 8000).size <= rows
}

test "a mistyped number adds few rows, and no range reaches out to it" (
  blocks: List<Block>,
  house: u8,
  is_odd: Bool,
) {
  if blocks.is_empty() { return }
  var (junctions, houses) = lay_out(blocks, none)
  mistyped = 900_000 + Int(is_odd)
  houses[Int(house) % houses.size].0 = mistyped
  lines = condensed(junctions, houses)
  expect lines.size <= min(blocks.size, 4) + 2
  for cell in lines.flat_map(line => line.words().list()) {
    expect not cell.contains("{mistyped}") or ["{mistyped}", "{mistyped}-{mistyped}"].has(cell)
  }
}

test "within the setback limit, how far back the houses stand makes no difference" (
  blocks: List<Block>,
  misplaced: Misplaced?,
  seed: u64,
) {
  if blocks.is_empty() { return }
  (junctions, houses) = lay_out(blocks, misplaced)
  var rng = random.new(seed)
  farms = houses.map(((number, x, y)) => (number, x, y.sign() * (1 + rng.below(150))))
  expect condensed(junctions, farms, setback: 150_000)
    == condensed(junctions, houses, setback: 8000)
}

test "gates get the ranges that houses in their places would, wherever their own houses are" (
  blocks: List<Block>,
  misplaced: Misplaced?,
  has_setback: Bool,
  seed: u64,
) {
  if blocks.is_empty() { return }
  (junctions, houses) = lay_out(blocks, misplaced)
  var rng = random.new(seed)
  farms = houses.map(((number, x, y)) => {
    position = at(rng.below(9000) - 1000, rng.below(2000) - 1000)
    plain_address(number, position, gate: at(x, y))
  })

  setback: Distance? = if has_setback { 8000 } else { none }
  expect condensed_addresses(junctions, farms, setback) == condensed(junctions, houses, setback)
}

test "a house or gate exactly at the limit along the street is within it, anywhere in its range" {
  (count, offset) = (each(4..=26), each(-20, 20))
  var houses = row(1, 2, count, 0, 100, 90)
  for edit house in houses[1..count - 1] { house.1 += offset }
  expect condensed([100 * (count - 1)], houses, setback: 90_000) == ["1-{2 * count - 1} | none"]

  farms = houses.map(((number, x, y)) => plain_address(number, at(x, y), gate: at(x, 0)))

  expect condensed_addresses([100 * (count - 1)], farms, none) == ["1-{2 * count - 1} | none"]
}

test "a range spans a run among houses too, where that takes fewer rows" {
  var houses = row(1, 2, 20, 5, 10, 8)
  for index in 4..6 { houses[index].1 += 100 }
  expect condensed([100, 200], houses)
    == ["1-19 | none", "21-39 | none", "9 wrong_place", "11 wrong_place"]
}

test "two houses up a spur keep their own range" with scenarios {
  lane = """
    id,street,geometry
    a,Mill Lane,"LINESTRING (1000 1000, 1200 1000)"
    b,Mill Lane,"LINESTRING (1100 1000, 1100 900)"
    """
  var houses = "street,number,x,y\nMill Lane,11,1110,960\nMill Lane,13,1110,920\n"
  for index, number in [1, 3, 5, 7, 9, 15, 17, 19, 21, 23] {
    houses += "Mill Lane,{number},{1010 + 20 * index},1010\n"
  }

  with_tool(() => {
    expect summary_of(lane, houses).has("exceptions 0")
    expect written_rows("out/ranges.csv").map(row => row.split(',').list()[2..8].join(","))
      == ["a,1,0,100,1,9", "a,2,100,200,15,23", "b,1,0,100,11,13"]
  })
}
