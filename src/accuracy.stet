// Measures how far from its house a range places an address.
import ./plan { Entry }

// How far from its house or gate an address in a range is placed, in millimetres.
pub data Miss { straight: F64, along: F64 }

// Returns none for an exception, which keeps its own position.
pub fn miss_of(entry: Entry) -> Miss? {
  :in_range(stop) = entry.outcome else return none
  front = entry.front else panic("an address in a range is on a segment")
  Miss {
    straight: stop.point.distance(entry.address.destination()),
    along: (stop.along - front.along).abs(),
  }
}
