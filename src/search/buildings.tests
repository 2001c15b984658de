// Made-up buildings. Each is narrow enough that a range on the piece in front of it serves every
// flat, wherever it puts them, so the rows that it should take are known without a search.
import random
import ../geometry { Point }
import ../plan { condense }
import ../street { Address }
import ../testing/samples { at_mm, plain_address, straight_street }

// In millimetres.
const max_error = 50_000

type Floors = Int where 2 <= it <= 12
type Doors = Int where 3 <= it <= 9
type Percent = Int where 0 <= it <= 100
type Setback = Int where 2000 <= it <= 49_900

type Numbering = by_floor | consecutive | odd_only
type Layout = one_point | by_door | near_doors | scattered

// `width` is a share of the most that its setback leaves room for.
data Building {
  floors: Floors,
  doors: Doors,
  numbering: Numbering,
  layout: Layout,
  setback: Setback,
  width: Percent,
  seed: u64,
}

fn flat(number: Int, x: Int, y: Int) -> Address { plain_address(number, at_mm(x, y)) }

// In order of number, on the left of the street and from `start` along it.
fn Building.flats(self, start: Int) -> List<Address> {
  reach = (max_error * max_error - @setback * @setback).isqrt()
  width = (reach - 500) * @width / 100
  var rng = random.new(@seed), flats = List<Address>()
  for index in 0..@floors * @doors {
    (floor, door) = (index / @doors, index % @doors)
    number = match @numbering {
      :by_floor => 101 + 100 * floor + door
      :consecutive => 101 + index
      :odd_only => 101 + 2 * index
    }

    along = match @layout {
      :one_point => 0
      :by_door => width * door / (@doors - 1)
      :near_doors => (width * door + rng.below(width / 2 + 1)) / @doors
      :scattered => rng.below(width + 1)
    }

    flats.push(flat(number, start + along, @setback))
  }

  flats
}

// If it has odd and even flats, a range needs one of each for its ends.
fn Building.has_odd_one_out(self) -> Bool {
  match @numbering {
    :by_floor => @doors % 2 == 1
    :consecutive => @floors * @doors % 2 == 1
    :odd_only => false
  }
}

// How many pieces and exceptions a straight street takes.
fn row_count(junctions: [Int], addresses: [Address]) -> Int {
  plan = condense(straight_street(junctions, addresses), Allowed { error: max_error })
  plan.ranges.pieces.size + plan.entries.count(entry => entry.outcome is :exception(_))
}

test "a building on a short street takes one row, and one more if its ends are alike" (
  drawn: Building,
) {
  building = Building { ..drawn, setback: 10_000, width: drawn.width * 3 / 4 }
  expect row_count([40], building.flats(1000)) == 1 + Int(building.has_odd_one_out())
}

test "a building on a long street takes three pieces, and one more row if its ends are alike" (
  building: Building,
) {
  expect row_count([400], building.flats(180_000)) == 3 + Int(building.has_odd_one_out())
}

test "flats that are scattered over more gaps than the search's window keep their range" {
  (floors, numbering, width, seed) =
    each((7, Numbering.consecutive, 85, 0), (6, Numbering.odd_only, 83, 1001))
  building = Building {
    floors,
    doors: 9,
    numbering,
    layout: :scattered,
    setback: 2000,
    width,
    seed: u64(seed),
  }

  expect row_count([400], building.flats(180_000)) == 3 + Int(building.has_odd_one_out())
}

// Where a flat is misplaced to: how far from where it belongs, which way, and how far back.
data Slip { distance: Distance, share: Percent, is_forward: Bool, kerb: Kerb }

table Distance | most: Int {
  near         | 12_000
  within_limit | 60_000
  far          | 300_000
}

type Kerb = as_far_back | roadside | across | out_of_reach

// One to three flats in a row, or every other one, that are misplaced. The first is `inset` from
// one end of the numbers, so that small values try the ends.
data Mishap {
  inset: u8,
  is_from_top: Bool,
  is_alternate: Bool,
  first: Slip,
  second: Slip?,
  third: Slip?,
}

// Returns how many flats it moved.
fn Mishap.misplace(self, edit flats: [Address]) -> Int {
  slips = [some(@first), @second, @third].filter_map(slip => slip)
  step = 1 + Int(@is_alternate)
  inset = Int(@inset) % (flats.size - (slips.size - 1) * step)
  for count, slip in slips {
    index = inset + count * step
    edit place = flats[if @is_from_top { flats.size - 1 - index } else { index }].position
    x = place.x + slip.distance.most * slip.share / if slip.is_forward { 100 } else { -100 }
    y = match slip.kerb {
      :as_far_back => place.y
      :roadside => 5000
      :across => -place.y
      :out_of_reach => 200_000
    }

    place = Point { x, y }
  }

  slips.size
}

test "up to three misplaced flats in a row cost their building at most two rows each" (
  building: Building,
  mishap: Mishap,
) {
  var flats = building.flats(180_000)
  misplaced = mishap.misplace(edit flats)
  expect row_count([400, 500], flats) <= 4 + Int(building.has_odd_one_out()) + 2 * misplaced
}

test "flats that are entered at the next building don't cost either one its range" (
  own: Building,
  next: Building,
  inset: u8,
  is_from_top: Bool,
) {
  misplaced = each(1..=3)
  var flats = own.flats(180_000)
  others = next.flats(400_000).map(other => {
    flat((other.number else panic("it's plain")) + 1300, other.position.x, other.position.y)
  })

  start = Int(inset) % (flats.size - misplaced + 1)
  for index in start..start + misplaced {
    flats[if is_from_top { flats.size - 1 - index } else { index }].position =
      others[index % others.size].position
  }

  sound_rows = 5 + Int(own.has_odd_one_out()) + Int(next.has_odd_one_out())
  expect row_count([600], flats + others) <= sound_rows + 2 * misplaced
}

test "the top floor keeps its range when the three flats before it are in the next building" {
  var flats = List<Address>()
  for index in 0..36 {
    number = 101 + 100 * (index / 6) + index % 6
    x = if 504 <= number <= 506 { 400_000 } else { 180_000 + 250 * (7 * index % 36) }
    flats.push(flat(number, x, 2000))
  }

  for number in 1401..=1408 { flats.push(flat(number, 400_000, 2000)) }
  expect row_count([600], flats) == 5 + 3
}

test "a range isn't stretched to the next building when one of its lowest flats is there" {
  var flats = List<Address>()
  for (number, x) in [
    (101, 196),
    (102, 400),
    (103, 183),
    (104, 191),
    (201, 200),
    (202, 207),
    (203, 191),
    (204, 195),
  ] {
    flats.push(flat(number, x * 1000, 2000))
  }

  for number in [1401, 1402, 1403, 1501, 1502, 1503] { flats.push(flat(number, 400_000, 2000)) }
  expect row_count([600], flats) == 5 + 2
}

test "six flats aren't taken for two runs when the two before them are in the next building" {
  var flats = List<Address>()
  for number in 103..=108 { flats.push(flat(number, 180_000, 2000)) }
  for index, number in [1403, 1406, 101, 1401, 102, 1405, 1402, 1404] {
    flats.push(flat(number, 400_000 + 100 * index, 2000))
  }

  expect row_count([600], flats) == 5 + 2
}

test "a small building is searched again when it's a flat at its edge that's cut off" {
  var flats = List<Address>()
  for index, x in [1871, 2047, 1920, 2065, 1861, 2560, 1931, 1996, 1810] {
    flats.push(flat(101 + 2 * index, 100 * x, 23_452))
  }

  expect row_count([400], flats) == 3 + 1
}

test "a small building keeps its even flats when the first of them is in the next building" {
  var flats = List<Address>()
  for index, x in [1800, 4000, 1904, 1800, 1852, 1904] {
    flats.push(flat(101 + index, 100 * x, 2000))
  }

  for number in 1401..=1406 { flats.push(flat(number, 400_000, 2000)) }
  expect row_count([600], flats) == 5 + 1
}

test "two buildings that share a range over 100 m keep it when a run is misplaced" {
  var rng = random.new(10), flats = List<Address>()
  for number in 101..=171 {
    flats.push(flat(number, 127_000 + rng.below(31_000), 10_000))
  }

  for number in 172..=238 {
    flats.push(flat(number, 193_000 + rng.below(38_000), 10_000))
  }

  sound_rows = row_count([400], flats)
  flats[41].position = Point { x: 123_000, y: -10_000 }
  flats[42].position = Point { x: 211_000, y: 10_000 }
  flats[43].position = Point { x: 370_000, y: 10_000 }
  expect row_count([400], flats) <= sound_rows + 2 * 3
}

test "among houses too, any one flat costs two rows at most, wherever it's misplaced to" {
  var addresses = List<Address>()
  for index in 0..10 {
    addresses.push(flat(91 + index, 30_000 + 15_000 * index, 10_000))
    addresses.push(flat(405 + index, 210_000 + 15_000 * index, 10_000))
  }

  for floor in 1..=4 {
    for door in 1..=4 {
      addresses.push(flat(100 * floor + door, 176_000 + 4000 * door, 45_000))
    }
  }

  sound_rows = row_count([400], addresses)
  addresses[each(20..36)].position = Point { x: 20_000 * each(1..20), y: each(45_000, -45_000) }
  expect row_count([400], addresses) <= sound_rows + 2
}

test "a mistyped number costs its building two rows at most" (building: Building, index: u8) {
  var flats = building.flats(180_000)
  edit mistyped = flats[Int(index) % flats.size]
  mistyped = flat(each(90_210, 90_211), mistyped.position.x, mistyped.position.y)
  expect row_count([400], flats) <= 3 + Int(building.has_odd_one_out()) + 2
}

// Ten floors of six flats, with those numbers at one place far along the street.
fn tower_without(misplaced: [Int]) -> List<Address> {
  List.filled_by(60, index => {
    number = 101 + 100 * (index / 6) + index % 6
    flat(number, if misplaced.has(number) { 350_000 } else { 190_000 + 5000 * (index % 6) }, 10_000)
  })
}

test "a building keeps its range around several misplaced runs, but not one of four" {
  expect row_count([400], tower_without([202, 401, 402, 403, 605, 606, 802, 804, 806])) == 3 + 9
  expect row_count([400], tower_without([502, 504, 506, 602])) > 3 + 2 * 4
}
