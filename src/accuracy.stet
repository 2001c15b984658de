// Measures how far a street's ranges are from the truth.
import ./houses { NumberSet }
import ./numbering { Range }
import ./plan { Entry, Plan }

// How far from its house or gate an address in a range is placed, in millimetres.
pub data Miss { straight: F64, along: F64 }

// Returns none for an exception, which keeps its own position.
pub fn miss_of(entry: Entry) -> Miss? {
  :in_range(stop) = entry.outcome else return none
  front = entry.front else panic("an address in a range is on a segment")
  Miss {
    straight: stop.point.distance(entry.address.destination()),
    along: (stop.along - front.along).abs(),
  }
}

// An exception's number is real too, even where a range spans it.
pub fn real_numbers(plan: Plan) -> NumberSet {
  NumberSet(plan.entries.filter_map(entry => entry.address.number))
}

pub fn nonexistent_in(range: Range, real: NumberSet) -> Int { range.size() - real.count_in(range) }
