// The addresses of one street that a range could serve, arranged for fitting.
import ./frontage { Frontage }
import ./geometry { Point }
import ./numbering { Number, Range }
import ./outcome { Allowed }
import ./registry { Address }

pub data House { number: Number, position: Point, front: Frontage }

// Returns them in order of number. The rest are exceptions, whatever the ranges are.
pub fn houses_among(addresses: [Address], fronts: [Frontage?], allowed: Allowed) -> List<House> {
  var houses = List<House>()
  for index, address in addresses {
    number = address.number else continue
    front = fronts[index] else continue
    if front.side is not none and front.setback <= F64(allowed) {
      houses.push(House { number, position: address.position, front })
    }
  }

  houses.sort_by_int(house => house.number)
  houses
}

// Different house numbers, sorted so that those in a range can be counted quickly.
pub type NumberSet { odd: List<Number>, even: List<Number> }

pub fn NumberSet.new(numbers: [Number]) -> NumberSet {
  NumberSet {
    odd: numbers.filter(number => number % 2 == 1).sorted(),
    even: numbers.filter(number => number % 2 == 0).sorted(),
  }
}

pub fn NumberSet.count_in(self, range: Range) -> Int {
  match range.pattern() {
    :odd => count_between(@odd, range)
    :even => count_between(@even, range)
    :all => count_between(@odd, range) + count_between(@even, range)
  }
}

fn count_between(sorted: [Number], range: Range) -> Int {
  sorted.partition_point(number => number <= range.high())
    - sorted.partition_point(number => number < range.low())
}
