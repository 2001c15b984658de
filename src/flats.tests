// How well flats are condensed: cases for the whole command, then flats at one point, and then
// buildings whose flats each have their own.
import random
import server/scenarios
import ./geometry { Point }
import ./street { Address }
import ./testing/buildings { Building, Mishap, Numbering, flat, row_count }
import ./testing/command { left_ranges, short_lane, summary_of, with_tool, written_rows }
import ./testing/samples { Sample, condensed, row }

// The whole command

const long_lane = "id,street,geometry\na,Mill Lane,\"LINESTRING (1000 1000, 1400 1000)\"\n"

// The odd numbers 1 to 99 are at one point, apart from those that are given another.
fn flats_except(misplaced: [(Int, Str)]) -> Text {
  var text = "street,number,x,y\n"
  for number in 1..=99 by 2 {
    position = misplaced.first_where(house => house.0 == number)?.1 else "1020,1010"
    text += "Mill Lane,{number},{position}\n"
  }

  text
}

const whole_block = `,Mill Lane,a,1,0,40,1,99,odd,0,,,,,"LINESTRING (1000 1000, 1040 1000)"`

// Ten floors, with flats from 101 up. Door d is at `x + spacing * d`, unless it's given a place.
fn floors_of(doors: Int, x: Int, spacing: Int, misplaced: [(Int, Str)] = []) -> Text {
  var text = "street,number,x,y\n"
  for floor in 1..=10 {
    for door in 1..=doors {
      number = 100 * floor + door
      own = "{x + spacing * door},1010"
      text += "Mill Lane,{number},{misplaced.first_where(flat => flat.0 == number)?.1 else own}\n"
    }
  }

  text
}

test "flats keep their range when two in a row are across the street" with scenarios {
  with_tool(() => {
    expect summary_of(short_lane, flats_except([(49, "1020,990"), (51, "1020,990")]))
      .has("position error mean 15.1 m, 95% within 21.6 m, largest 22.4 m")
    expect written_rows("out/ranges.csv") == [whole_block]
    expect written_rows("out/exceptions.csv") == [
      ",Mill Lane,49,1020,990,a,20,right,wrong_side",
      ",Mill Lane,51,1020,990,a,20,right,wrong_side",
    ]
  })
}

test "flats keep their range when three in a row are on another segment" with scenarios {
  lane = short_lane + "b,Mill Lane,\"LINESTRING (1040 1000, 1240 1000)\"\n"
  flats = flats_except([(21, "1200,1010"), (23, "1210,1010"), (25, "1220,1010")])
  with_tool(() => {
    expect summary_of(lane, flats)
      .has("position error mean 14.9 m, 95% within 21.6 m, largest 22.4 m")
    expect written_rows("out/ranges.csv")
      == [whole_block, `,Mill Lane,b,1,0,200,,,,,,,,,"LINESTRING (1040 1000, 1240 1000)"`]
    expect written_rows("out/exceptions.csv") == [
      ",Mill Lane,21,1200,1010,b,160,left,wrong_place",
      ",Mill Lane,23,1210,1010,b,170,left,wrong_place",
      ",Mill Lane,25,1220,1010,b,180,left,wrong_place",
    ]
  })
}

test "a building from 101 to 1005 keeps its even flats, for one more row" with scenarios {
  with_tool(() => {
    expect summary_of(short_lane, floors_of(5, 1011, 3))
      .has("position error mean 15.7 m, 95% within 25.0 m, largest 27.9 m")
    expect left_ranges() == ["0,40,1004,101"]
    expect written_rows("out/exceptions.csv") == [",Mill Lane,1005,1026,1010,a,26,left,no_range"]
  })
}

test "the flats 1 to 99 take one more row when they're scattered over a metre" with scenarios {
  var flats = "street,number,x,y\n"
  for number in 1..=99 {
    flats += "Mill Lane,{number},1020.{(37 * number % 100).zero_pad(2)},1010\n"
  }

  with_tool(() => {
    summary = summary_of(short_lane, flats)
    expect summary.has("exceptions 1") and summary.has("pieces in all 1")
  })
}

test "a building that's numbered by floor keeps its range when 702 is far along the street"
    with scenarios {
  with_tool(() => {
    expect summary_of(long_lane, floors_of(6, 1185, 5, [(702, "1350,1010")]))
      .has("position error mean 14.6 m, 95% within 24.3 m, largest 26.9 m")
    expect left_ranges() == ["0,189.9,,", "189.9,215.1,101,1006", "215.1,400,,"]
    expect written_rows("out/exceptions.csv") == [",Mill Lane,702,1350,1010,a,350,left,wrong_place"]
  })
}

test "a range isn't stretched from its flats to a near mistake that's next to a far one"
    with scenarios {
  flats = flats_except([(49, "1320,1010"), (51, "1240,1010")]).replace("1020,1010", "1200,1010")
  with_tool(() => {
    expect summary_of(long_lane, flats)
      .has("position error mean 10.6 m, 95% within 10.0 m, largest 41.2 m")
    expect left_ranges() == ["0,199.9,,", "199.9,200.1,1,99", "200.1,400,,"]
    expect written_rows("out/exceptions.csv") == [",Mill Lane,49,1320,1010,a,320,left,wrong_place"]
  })
}

test "flats that stand well back keep their range when one is a little way along the street"
    with scenarios {
  var flats = "street,number,x,y\n"
  for number in 1..=100 {
    flats += "Mill Lane,{number},{if number == 50 { 1245 } else { 1200 }},1040\n"
  }

  with_tool(() => {
    expect summary_of(long_lane, flats)
      .has("position error mean 40.0 m, 95% within 40.0 m, largest 40.0 m")
    expect left_ranges() == ["0,199.9,,", "199.9,200.1,1,100", "200.1,400,,"]
    expect written_rows("out/exceptions.csv") == [",Mill Lane,50,1245,1040,a,245,left,wrong_place"]
  })
}

// Flats at one point

// The flats are at 15 8, apart from those that are across the street.
fn at_one_point(first: Int, step: Int, count: Int, across: [Int]) -> List<Sample> {
  row(first, step, count, 15, 0, 8).map(((number, x, y)) => {
    (number, x, if across.has(number) { -y } else { y })
  })
}

test "flats at one point share a range" {
  expect condensed([20], row(1, 1, 12, 10, 0, 8)) == ["1-12 | none"]
}

// Where a flat is misplaced to. The flats are at 15 8, on the first of three segments.
table Elsewhere | x: Int | y: Int {
  across        | 15     | -8
  up_the_street | 29     | -8
  next_segment  | 45     | 8
  next_across   | 45     | -8
  far_segment   | 300    | 8
}

// Some flats that are where they belong, and then one to three in a row that aren't.
data Stretch { sound: SoundCount, first: Elsewhere, second: Elsewhere?, third: Elsewhere? }

type SoundCount = Int where 1 <= it <= 6

test "flats keep one range, whichever short runs of their numbers are misplaced" (
  stretches: List<Stretch>,
  is_consecutive: Bool,
  faces_flats: Bool,
) {
  // There are enough at each end that it never takes fewer rows to give them up.
  var places = List<Elsewhere?>.filled(12, none)
  for stretch in stretches.first_items(5) {
    // A stretch's odd or even numbers don't run on from those of the one before.
    places.grow_by(stretch.sound + Int(is_consecutive), none)
    places.push(stretch.first)
    for place in [stretch.second, stretch.third] {
      if place is not none { places.push(place) }
    }
  }

  places.grow_by(12 + places.size % 2, none)
  step = if is_consecutive { 1 } else { 2 }
  var houses = row(1, step, places.size, 15, 0, 8), misplaced = List<Text>()
  for index, place in places {
    if place is some(elsewhere) {
      houses[index] = (houses[index].0, elsewhere.x, elsewhere.y)
      misplaced.push("{houses[index].0}")
    }
  }

  var opposite = "none"
  if faces_flats and not is_consecutive {
    houses.append(row(2, 2, 30, 15, 0, -8))
    opposite = "2-60"
  }

  lines = condensed([30, 60, 400], houses).map(line => line.replace("60-2", "2-60"))
  last = 1 + step * (places.size - 1)
  expect ["1-{last} | {opposite}", "{last}-1 | {opposite}"].has(lines[0])
  expect lines[1..3] == ["none | none", "none | none"]
  expect lines[3..].map(line => Text(line.cut(' ').0)) == misplaced
}

test "flats keep their range, whichever short run of another block's numbers is among them" {
  (size, start) = (each(1..=3), each(0..10))
  (own, other) = each((1, 101), (101, 1))
  var houses = row(other, 2, 12, 15, 0, 8) + row(own, 2, 20, 45, 0, 8)
  for index in start..start + size { houses[index].1 = 45 }
  lines = condensed([30, 60], houses)
  expect lines.size <= 2 + size
}

test "of flats with a long gap in their numbers, the larger group has the range" {
  step = each(1, 2)
  (few, many) = each((1, 5001), (5001, 1))
  lines = condensed([30], row(few, step, 10, 15, 0, 8) + row(many, step, 20, 15, 0, 8))
  expect lines[0] == "{many}-{many + 19 * step} | none" and lines.size == 1 + 10
}

test "flats only give way to a run if that saves a row" {
  expect condensed([30], at_one_point(1, 2, 20, [3, 5])) == ["7-39 | 3-5", "1 no_range"]
  expect condensed([30], at_one_point(1, 2, 20, [5, 7]))
    == ["1-39 | none", "5 wrong_side", "7 wrong_side"]
}

test "flats keep their range when the first even one is in the run" {
  expect condensed([30], at_one_point(1, 1, 20, [2, 3]))
    == ["1-20 | none", "2 wrong_side", "3 wrong_side"]
}

test "the last flats of a block aren't taken for strays from the next" {
  var houses = row(1, 2, 20, 15, 0, 8) + row(101, 2, 20, 45, 0, 8)
  for index in 16..18 { houses[index].1 = 45 }
  expect condensed([30, 60], houses)
    == ["1-39 | none", "101-139 | none", "33 wrong_place", "35 wrong_place"]
}

test "the last odd and even flats of a block aren't taken for strays from the next" {
  var houses = row(1, 1, 20, 15, 0, 8) + row(101, 2, 20, 45, 0, 8)
  for index in 16..18 { houses[index].1 = 45 }
  expect condensed([30, 60], houses)
    == ["1-20 | none", "101-139 | none", "17 wrong_place", "18 wrong_place"]
}

test "flats keep their range when the first three numbers of another block are among them" {
  houses = row(1, 2, 3, 45, 0, 8) + row(7, 2, 10, 15, 0, 8) + row(101, 2, 20, 45, 0, 8)
  expect condensed([30, 60], houses)
    == ["7-25 | none", "101-139 | none", "1 no_range", "3 no_range", "5 no_range"]
}

test "flats keep their range when their runs are only two flats apart" {
  var houses = at_one_point(1, 1, 38, [15, 16, 17, 20, 21, 24, 25, 26])
  for number in [15, 16, 20, 24, 25, 26] { houses[number - 1].1 = 45 }
  houses[16].1 = 29
  expect condensed([30, 60], houses)[..2] == ["1-38 | none", "none | none"]
}

test "a run in a long block of flats is spanned, but not one of four" {
  expect condensed([30], at_one_point(1, 2, 500, [601, 603, 605]))[0] == "1-999 | none"
  expect condensed([30], at_one_point(1, 2, 50, [47, 49, 51, 53]))[0] == "none | 47-53"
}

test "on one street, a run among flats is spanned and another keeps its range" {
  houses = at_one_point(1, 2, 20, [19, 21])
    + row(41, 2, 4, 35, 10, 8)
    + row(49, 2, 2, 110, 10, 8)
    + row(53, 2, 3, 75, 10, 8)
  expect condensed([30, 100, 130], houses) == [
    "1-39 | none", "41-47 | none", "53-57 | none", "49-51 | none", "19 wrong_side", "21 wrong_side",
  ]
}

test "the last of a few flats isn't taken for a stray between their run and the next block" {
  var houses = row(1, 1, 6, 15, 0, 8) + row(101, 2, 20, 55, 0, 8)
  for index in 1..3 { houses[index].1 = 35 }
  expect condensed([30, 230], houses).first() == "1-6 | none"
}

test "a large block keeps its range, with runs close together for more numbers than are compared" {
  (misplaced, sound) = (each(2, 3), each(1, 2, 3))
  var houses = row(1, 2, 400, 15, 0, 8), count = 0
  for index in 130..270 {
    if index % (misplaced + sound) < misplaced {
      houses[index].2 = -8
      count += 1
    }
  }

  lines = condensed([30], houses)
  expect lines[0] == "1-799 | none" and lines.size == 1 + count
}

// Buildings

test "a building on a short street takes one row, and one more if its ends are alike" (
  drawn: Building,
) {
  building = Building { ..drawn, setback: 10_000, width: drawn.width * 3 / 4 }
  expect row_count([40], building.flats(1000)) == 1 + Int(building.has_odd_one_out())
}

test "a building on a long street takes three pieces, and one more row if its ends are alike" (
  building: Building,
) {
  expect row_count([400], building.flats(180_000)) == 3 + Int(building.has_odd_one_out())
}

test "flats that are scattered over more gaps than the search's window keep their range" {
  (floors, numbering, width, seed) =
    each((7, Numbering.consecutive, 85, 0), (6, Numbering.odd_only, 83, 1001))
  building = Building {
    floors,
    doors: 9,
    numbering,
    layout: :scattered,
    setback: 2000,
    width,
    seed: u64(seed),
  }

  expect row_count([400], building.flats(180_000)) == 3 + Int(building.has_odd_one_out())
}

test "up to three misplaced flats in a row cost their building at most two rows each" (
  building: Building,
  mishap: Mishap,
) {
  var flats = building.flats(180_000)
  misplaced = mishap.misplace(edit flats)
  expect row_count([400, 500], flats) <= 4 + Int(building.has_odd_one_out()) + 2 * misplaced
}

test "flats that are entered at the next building don't cost either one its range" (
  own: Building,
  next: Building,
  inset: u8,
  is_from_top: Bool,
) {
  misplaced = each(1..=3)
  var flats = own.flats(180_000)
  others = next.flats(400_000).map(other => {
    flat((other.number else panic("it's plain")) + 1300, other.position.x, other.position.y)
  })

  start = Int(inset) % (flats.size - misplaced + 1)
  for index in start..start + misplaced {
    flats[if is_from_top { flats.size - 1 - index } else { index }].position =
      others[index % others.size].position
  }

  sound_rows = 5 + Int(own.has_odd_one_out()) + Int(next.has_odd_one_out())
  expect row_count([600], flats + others) <= sound_rows + 2 * misplaced
}

test "the top floor keeps its range when the three flats before it are in the next building" {
  var flats = List<Address>()
  for index in 0..36 {
    number = 101 + 100 * (index / 6) + index % 6
    x = if 504 <= number <= 506 { 400_000 } else { 180_000 + 250 * (7 * index % 36) }
    flats.push(flat(number, x, 2000))
  }

  for number in 1401..=1408 { flats.push(flat(number, 400_000, 2000)) }
  expect row_count([600], flats) == 5 + 3
}

test "a range isn't stretched to the next building when one of its lowest flats is there" {
  var flats = List<Address>()
  for (number, x) in [
    (101, 196),
    (102, 400),
    (103, 183),
    (104, 191),
    (201, 200),
    (202, 207),
    (203, 191),
    (204, 195),
  ] {
    flats.push(flat(number, x * 1000, 2000))
  }

  for number in [1401, 1402, 1403, 1501, 1502, 1503] { flats.push(flat(number, 400_000, 2000)) }
  expect row_count([600], flats) == 5 + 2
}

test "six flats aren't taken for two runs when the two before them are in the next building" {
  var flats = List<Address>()
  for number in 103..=108 { flats.push(flat(number, 180_000, 2000)) }
  for index, number in [1403, 1406, 101, 1401, 102, 1405, 1402, 1404] {
    flats.push(flat(number, 400_000 + 100 * index, 2000))
  }

  expect row_count([600], flats) == 5 + 2
}

test "a small building is searched again when it's a flat at its edge that's cut off" {
  var flats = List<Address>()
  for index, x in [1871, 2047, 1920, 2065, 1861, 2560, 1931, 1996, 1810] {
    flats.push(flat(101 + 2 * index, 100 * x, 23_452))
  }

  expect row_count([400], flats) == 3 + 1
}

test "a small building keeps its even flats when the first of them is in the next building" {
  var flats = List<Address>()
  for index, x in [1800, 4000, 1904, 1800, 1852, 1904] {
    flats.push(flat(101 + index, 100 * x, 2000))
  }

  for number in 1401..=1406 { flats.push(flat(number, 400_000, 2000)) }
  expect row_count([600], flats) == 5 + 1
}

test "two buildings that share a range over 100 m keep it when a run is misplaced" {
  var rng = random.new(10), flats = List<Address>()
  for number in 101..=171 {
    flats.push(flat(number, 127_000 + rng.below(31_000), 10_000))
  }

  for number in 172..=238 {
    flats.push(flat(number, 193_000 + rng.below(38_000), 10_000))
  }

  sound_rows = row_count([400], flats)
  flats[41].position = Point { x: 123_000, y: -10_000 }
  flats[42].position = Point { x: 211_000, y: 10_000 }
  flats[43].position = Point { x: 370_000, y: 10_000 }
  expect row_count([400], flats) <= sound_rows + 2 * 3
}

test "among houses too, any one flat costs two rows at most, wherever it's misplaced to" {
  var addresses = List<Address>()
  for index in 0..10 {
    addresses.push(flat(91 + index, 30_000 + 15_000 * index, 10_000))
    addresses.push(flat(405 + index, 210_000 + 15_000 * index, 10_000))
  }

  for floor in 1..=4 {
    for door in 1..=4 {
      addresses.push(flat(100 * floor + door, 176_000 + 4000 * door, 45_000))
    }
  }

  sound_rows = row_count([400], addresses)
  addresses[each(20..36)].position = Point { x: 20_000 * each(1..20), y: each(45_000, -45_000) }
  expect row_count([400], addresses) <= sound_rows + 2
}

test "a mistyped number costs its building two rows at most" (building: Building, index: u8) {
  var flats = building.flats(180_000)
  edit mistyped = flats[Int(index) % flats.size]
  mistyped = flat(each(90_210, 90_211), mistyped.position.x, mistyped.position.y)
  expect row_count([400], flats) <= 3 + Int(building.has_odd_one_out()) + 2
}

// Ten floors of six flats, with those numbers at one place far along the street.
fn tower_without(misplaced: [Int]) -> List<Address> {
  List.filled_by(60, index => {
    number = 101 + 100 * (index / 6) + index % 6
    flat(number, if misplaced.has(number) { 350_000 } else { 190_000 + 5000 * (index % 6) }, 10_000)
  })
}

test "a building keeps its range around several misplaced runs, but not one of four" {
  expect row_count([400], tower_without([202, 401, 402, 403, 605, 606, 802, 804, 806])) == 3 + 9
  expect row_count([400], tower_without([502, 504, 506, 602])) > 3 + 2 * 4
}
