// The addresses of one street that a range could serve, arranged for fitting.
import ./frontage { Frontage }
import ./geometry { Point }
import ./numbering { Number, Range }
import ./outcome { Allowed }
import ./registry { Address }

// A stray is out of sequence. A range may span its number from elsewhere, and may not end at it.
// Every other house may only be claimed by a range on its own piece and side.
pub data House { number: Number, position: Point, front: Frontage, is_stray: Bool = false }

// Returns them in order of number. The rest are exceptions, whatever the ranges are.
pub fn houses_among(addresses: [Address], fronts: [Frontage?], allowed: Allowed) -> List<House> {
  var houses = List<House>()
  for index, address in addresses {
    number = address.number else continue
    front = fronts[index] else continue
    if front.side is not none and front.setback <= F64(allowed) {
      houses.push(House { number, position: address.position, front })
    }
  }

  houses.sort_by_int(house => house.number)
  for parity in 0..2 { mark_strays(edit houses, parity, allowed) }
  houses
}

// Follows the odd or the even numbers up the street, and compares each with those on either side.
fn mark_strays(edit houses: [House], parity: Int, allowed: Allowed) {
  var sequence = List<Size>()
  for index, house in houses {
    if house.number % 2 == parity { sequence.push(index) }
  }

  var before = sequence.first() else return
  for step in 1..sequence.size - 1 {
    (index, after) = (sequence[step], sequence[step + 1])
    if is_out_of_sequence(houses[before].front, houses[index].front, houses[after].front, allowed) {
      houses[index].is_stray = true
    } else {
      before = index
    }
  }
}

// True if the numbers before and after are on one side of one segment, and this one isn't between.
fn is_out_of_sequence(before: Frontage, own: Frontage, after: Frontage, allowed: Allowed) -> Bool {
  if not is_same_block_face(before, after) { return false }
  low = min(before.along, after.along) - F64(allowed)
  high = max(before.along, after.along) + F64(allowed)
  not (is_same_block_face(before, own) and low <= own.along <= high)
}

fn is_same_block_face(one: Frontage, other: Frontage) -> Bool {
  one.segment == other.segment and one.side == other.side
}

// Different house numbers, sorted so that those in a range can be counted quickly.
pub type NumberSet { odd: List<Number>, even: List<Number> }

pub fn NumberSet.new(numbers: [Number]) -> NumberSet {
  NumberSet {
    odd: numbers.filter(number => number % 2 == 1).sorted(),
    even: numbers.filter(number => number % 2 == 0).sorted(),
  }
}

pub fn NumberSet.count_in(self, range: Range) -> Int {
  match range.pattern() {
    :odd => count_between(@odd, range)
    :even => count_between(@even, range)
    :all => count_between(@odd, range) + count_between(@even, range)
  }
}

fn count_between(sorted: [Number], range: Range) -> Int {
  sorted.partition_point(number => number <= range.high())
    - sorted.partition_point(number => number < range.low())
}
