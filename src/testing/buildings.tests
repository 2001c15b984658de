// Made-up buildings. Each is narrow enough that a range on the piece in front of it serves every
// flat, wherever it puts them, so the rows that it should take are known without a search.
import random
import ../geometry { Point }
import ../outcome { Allowed }
import ../plan { condense }
import ../street { Address }
import ./samples { at_mm, plain_address, straight_street }

// In millimetres.
const max_error = 50_000

type Floors = Int where 2 <= it <= 12
type Doors = Int where 3 <= it <= 9
type Percent = Int where 0 <= it <= 100
type Setback = Int where 2000 <= it <= 49_900

pub type Numbering = by_floor | consecutive | odd_only
pub type Layout = one_point | by_door | near_doors | scattered

// `width` is a share of the most that its setback leaves room for.
pub data Building {
  floors: Floors,
  doors: Doors,
  numbering: Numbering,
  layout: Layout,
  setback: Setback,
  width: Percent,
  seed: u64,
}

// `x` and `y` are millimetres.
pub fn flat(number: Int, x: Int, y: Int) -> Address { plain_address(number, at_mm(x, y)) }

// In order of number, on the left of the street and from `start` along it.
pub fn Building.flats(self, start: Int) -> List<Address> {
  reach = (max_error * max_error - @setback * @setback).isqrt()
  width = (reach - 500) * @width / 100
  var rng = random.new(@seed), flats = List<Address>()
  for index in 0..@floors * @doors {
    (floor, door) = (index / @doors, index % @doors)
    number = match @numbering {
      :by_floor => 101 + 100 * floor + door
      :consecutive => 101 + index
      :odd_only => 101 + 2 * index
    }

    along = match @layout {
      :one_point => 0
      :by_door => width * door / (@doors - 1)
      :near_doors => (width * door + rng.below(width / 2 + 1)) / @doors
      :scattered => rng.below(width + 1)
    }

    flats.push(flat(number, start + along, @setback))
  }

  flats
}

// If it has odd and even flats, a range needs one of each for its ends.
pub fn Building.has_odd_one_out(self) -> Bool {
  match @numbering {
    :by_floor => @doors % 2 == 1
    :consecutive => @floors * @doors % 2 == 1
    :odd_only => false
  }
}

// Where a flat is misplaced to: how far from where it belongs, which way, and how far back.
data Slip { distance: Distance, share: Percent, is_forward: Bool, kerb: Kerb }

table Distance | most: Int {
  near         | 12_000
  within_limit | 60_000
  far          | 300_000
}

type Kerb = as_far_back | roadside | across | out_of_reach

// One to three flats in a row, or every other one, that are misplaced. The first is `inset` from
// one end of the numbers, so that small values try the ends.
pub data Mishap {
  inset: u8,
  is_from_top: Bool,
  is_alternate: Bool,
  first: Slip,
  second: Slip?,
  third: Slip?,
}

// Returns how many flats it moved.
pub fn Mishap.misplace(self, edit flats: [Address]) -> Int {
  slips = [some(@first), @second, @third].filter_map(slip => slip)
  step = 1 + Int(@is_alternate)
  inset = Int(@inset) % (flats.size - (slips.size - 1) * step)
  for count, slip in slips {
    index = inset + count * step
    edit place = flats[if @is_from_top { flats.size - 1 - index } else { index }].position
    x = place.x + slip.distance.most * slip.share / if slip.is_forward { 100 } else { -100 }
    y = match slip.kerb {
      :as_far_back => place.y
      :roadside => 5000
      :across => -place.y
      :out_of_reach => 200_000
    }

    place = Point { x, y }
  }

  slips.size
}

// How many pieces and exceptions a straight street takes.
pub fn row_count(junctions: [Int], addresses: [Address]) -> Int {
  plan = condense(straight_street(junctions, addresses), Allowed { error: max_error })
  plan.ranges.pieces.size + plan.entries.count(entry => entry.outcome is :exception(_))
}
