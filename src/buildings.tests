// Made-up buildings. Each is narrow enough that a range on the piece in front of it serves every
// flat, wherever it puts them, so the rows that it should take are known without a search.
import random
import ./geometry { Point }
import ./numbering { Number }
import ./plan { condense }
import ./registry { Address, Street }
import ./samples { segment }

// In millimetres.
const max_error = 50_000

type Floors = Int where 2 <= it <= 12
type Doors = Int where 3 <= it <= 9
type Percent = Int where 0 <= it <= 100
type Setback = Int where 2000 <= it <= 49_900

type Numbering = by_floor | consecutive | odd_only
type Layout = one_point | by_door | near_doors | scattered

// `width` is a share of the most that its setback leaves room for.
data Building {
  floors: Floors,
  doors: Doors,
  numbering: Numbering,
  layout: Layout,
  setback: Setback,
  width: Percent,
  seed: u64,
}

fn flat(number: Int, x: Int, y: Int) -> Address {
  Address { label: "{number}", number: Number(number), position: Point { x, y } }
}

// In order of number, on the left of the street and from `start` along it.
fn Building.flats(self, start: Int) -> List<Address> {
  reach = (max_error * max_error - @setback * @setback).isqrt()
  width = (reach - 500) * @width / 100
  var rng = random.new(@seed), flats = List<Address>()
  for index in 0..@floors * @doors {
    (floor, door) = (index / @doors, index % @doors)
    number = match @numbering {
      :by_floor => 101 + 100 * floor + door
      :consecutive => 101 + index
      :odd_only => 101 + 2 * index
    }

    along = match @layout {
      :one_point => 0
      :by_door => width * door / (@doors - 1)
      :near_doors => (width * door + rng.below(width / 2 + 1)) / @doors
      :scattered => rng.below(width + 1)
    }

    flats.push(flat(number, start + along, @setback))
  }

  flats
}

// If it has odd and even flats, a range needs one of each for its ends.
fn Building.has_odd_one_out(self) -> Bool {
  match @numbering {
    :by_floor => @doors % 2 == 1
    :consecutive => @floors * @doors % 2 == 1
    :odd_only => false
  }
}

// The pieces and exceptions of a street of one segment, whose length is in metres.
fn rows_of(length: Int, addresses: [Address]) -> Int {
  segments = [segment([(0, 0), (length, 0)])]
  street = Street { locality: "", name: "Mill Lane", segments, addresses }
  plan = condense(street, Allowed { error: max_error })
  plan.ranges.pieces.size + plan.entries.count(entry => entry.outcome is :exception(_))
}

test "a building on a short street takes one row, and one more if its ends are alike" (
  drawn: Building,
) {
  building = Building { ..drawn, setback: 10_000, width: drawn.width * 3 / 4 }
  expect rows_of(40, building.flats(1000)) == 1 + Int(building.has_odd_one_out())
}

test "a building on a long street takes three pieces, and one more row if its ends are alike" (
  building: Building,
) {
  expect rows_of(400, building.flats(180_000)) == 3 + Int(building.has_odd_one_out())
}

test "flats that are scattered over more gaps than the search's window keep their range" {
  building = Building {
    floors: 7,
    doors: 9,
    numbering: :consecutive,
    layout: :scattered,
    setback: 2000,
    width: 85,
    seed: 0,
  }

  expect rows_of(400, building.flats(180_000)) == 4
}
