// A street with its segments and addresses, as the input gives them.
import ./geometry { Line, Point }
import ./notation { read_lettered }
import ./numbering { Number }

pub data Segment { id: Text, line: Line }

// `label` is the house number as written. A label such as 12A has no `number`. `gate` is where
// the house's drive meets the road.
pub data Address { label: Text, number: Number?, position: Point, gate: Point? = none }

// The place that a range has to lead to. A gate stands for its house.
pub fn Address.destination(self) -> Point {
  claim if @gate is some(gate) { result == gate } else { result == @position }

  @gate else @position
}

// The number that the routing system looks for in the ranges, if the address has no exception.
pub fn Address.sought_number(self, drops_letters: Bool) -> Number? {
  claim if @number is not none or not drops_letters {
    result == @number
  } else {
    every number: Number { (result == number) == is_lettered(@label, number) }
  }

  if drops_letters and @number is none { read_lettered(@label) } else { @number }
}

// The label is the number's digits, perhaps a space, and one letter.
spec fn is_lettered(label: [u8], number: Number) -> Bool {
  letter = label.last() else return false
  rest = label[..label.size - 1]
  digits = if rest.last() == ' ' { rest[..rest.size - 1] } else { rest }
  letter is 'A'..='Z' | 'a'..='z' and digits.parse_digits(10) == number
}

// All that the files say under one name in one locality. Every later step works on one Street, so
// an address can't end up on another street, however close that is. A locality's unnamed segments
// make one Street, whose name is empty and which has no addresses.
pub data Street {
  locality: Text,
  name: Text,
  segments: List<Segment> = [],
  addresses: List<Address> = [],
}
