// Decides whether the ranges serve an address, or it has to be kept as an exception.
import ./frontage { Frontage }
import ./geometry { Distance, Point }
import ./numbering { Number }
import ./routing { RangeTable, Stop }
import ./street { Address }

// The limits, in millimetres. With a `setback`, `error` only holds along the street. Without one,
// it's the single allowed distance, which also holds in a straight line.
pub data Allowed { error: Distance, setback: Distance? = none }

// Places along a street are floats, so one that's exactly at the limit can seem a hair beyond it.
const nanometre = 1e-6

pub type Reason =
  | unknown_street
  | not_a_plain_number
  | no_side
  | far_from_street
  | no_range
  | wrong_side
  | wrong_place

pub type Outcome = in_range(Stop) | exception(Reason)

// The two kinds of limit can disagree about a house that's the least bit beyond them.
// - A setback limit is a promise about the setback itself, so it's held exactly.
// - The single allowed distance is measured from a stop, whose point is rounded to the millimetre.
//   That may be just near enough, so the house gets the benefit of the doubt, and `is_close`
//   decides.
pub fn is_far_from_street(front: Frontage, allowed: Allowed) -> Bool {
  if allowed.setback is some(limit) { return not front.is_within(limit) }
  front.setback_rounded_down() > F64(allowed.error)
}

// Even with a single distance, a stop has to be close along the street. The other arm of a hairpin
// bend can be near the house, and still be a long way round. The stop's `point` is only worked out
// if it's needed, since the search spends most of its time here.
pub fn is_close(
  point: fn() -> Point,
  along: F64,
  house: Point,
  front: Frontage,
  allowed: Allowed,
) -> Bool {
  error = (along - front.along).abs()
  if not (error <= F64(allowed.error) + nanometre) { return false }
  if allowed.setback is some(limit) { return front.is_within(limit) }

  // Only a gate on the centre line can be at the limit along the street and in a straight line.
  (error <= F64(allowed.error) or front.is_within(0))
    and point().squared_distance(house) <= i128(allowed.error) * allowed.error
}

// The promise to the customer, in its own terms.
pub spec fn is_right_place(stop: Stop, house: Point, front: Frontage?, allowed: Allowed) -> Bool {
  own = front else return false
  (dx, dy) = (stop.point.x - house.x, stop.point.y - house.y)
  error = (stop.along - own.along).abs()
  stop.segment == own.segment
    and own.side == stop.side
    and if allowed.setback is some(limit) {
      error <= F64(allowed.error) + 1e-6 and own.squared_setback <= limit * limit
    } else {
      error <= F64(allowed.error) + (if own.squared_setback <= 0 { 1e-6 } else { 0.0 })
        and dx * dx + dy * dy <= allowed.error * allowed.error
    }
}

pub fn outcome_of(
  address: Address,
  front: Frontage?,
  ranges: RangeTable,
  allowed: Allowed,
  drops_letters: Bool,
) -> Outcome {
  // An address is left to a range only if the routing system then finds the right place.
  claim if result is :in_range(stop) {
    address.sought_number(drops_letters) is some(number)
      and identical(ranges.look_up(number), some(stop))
      and is_right_place(stop, address.destination(), front, allowed)
  }

  // No exception is kept for an address that the ranges already serve.
  claim if address.sought_number(drops_letters) is some(number)
      and ranges.look_up(number) is some(stop) {
    if is_right_place(stop, address.destination(), front, allowed) { result is :in_range(_) }
  }

  // The reason for a number that isn't plain doesn't depend on the ranges.
  claim if address.number is none and result is :exception(reason) {
    reason == if front is none { :unknown_street } else { :not_a_plain_number }
  }

  own = front else return :exception(:unknown_street)
  number = address.sought_number(drops_letters) else return :exception(:not_a_plain_number)
  outcome = outcome_at(number, address.destination(), own, ranges, allowed)
  if outcome is :in_range(_) or address.number is not none { return outcome }
  :exception(:not_a_plain_number)
}

// What becomes of a house that's looked up by that number.
pub fn outcome_at(
  number: Number,
  house: Point,
  own: Frontage,
  ranges: RangeTable,
  allowed: Allowed,
) -> Outcome {
  side = own.side else return :exception(:no_side)
  is_far = is_far_from_street(own, allowed)
  stop =
    ranges.look_up(number) else return :exception(if is_far { :far_from_street } else { :no_range })

  is_on_segment = stop.segment == own.segment
  if is_on_segment and stop.side != side { return :exception(:wrong_side) }
  if is_on_segment and is_close(() => stop.point, stop.along, house, own, allowed) {
    return :in_range(stop)
  }

  :exception(if is_far { :far_from_street } else { :wrong_place })
}
