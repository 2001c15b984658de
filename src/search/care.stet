// Where the second search takes care, and all that care changes.
//
// Careful dividing tries more cuts, more starts for a piece and more ranges. It's much slower, so
// it's kept to the houses near badly served flats. The costs and the rules are the same either way.
import ../frontage { Frontage }
import ./dividing { window }
import ./houses { House, longest_run, widest_building }

pub type Effort = ordinary | careful

// Houses within this many millimetres of a badly served flat get care. Twice as far did no better.
const care_radius = 50_000.0

// A badly served flat may be a stray itself, so the numbers next to it need care too, wherever they
// are. `houses` are in order of number.
pub fn with_care_near(flats: [House], take houses: List<House>) -> List<House> {
  var places = List<Frontage>()
  for flat in flats {
    index = houses.partition_point(house => house.number < flat.number)
    for house in houses[max(index - 1, 0)..min(index + 2, houses.size)] { places.push(house.front) }
  }

  by_segment = places.group_by(place => place.segment)
  for edit house in houses {
    own = by_segment.get(house.front.segment) else continue
    if own.any(place => (place.along - house.front.along).abs() <= care_radius) {
      house.effort = :careful
    }
  }

  houses
}

// 1. More cuts. A gap that's wider than this has a cut beside each of its two houses, and not just
// one in the middle. Flats that stand well back have little of the allowed distance to spare, so
// their piece has to be able to end right beside them.
pub table wide_gap(effort: Effort, allowed: F64) -> F64 {
  :ordinary | _ => allowed / 2.0
  :careful  | _ => 0.0
}

// This many buildings in a row may share one range. A case with two needed more than the width of
// one, and this leaves room for as many again.
const buildings_in_a_row = 4

// A way to look for a piece's start before the window of recent cuts. It tries the `count` cuts in
// the widest gaps within `reach` millimetres, since a building is likely to begin in one of those.
// One building gets as many as the window has. A row's pieces are long and slow to fit, so it gets
// just two for each building.
pub table LookBack | reach: F64                                | count: Size {
  one_building     | widest_building                           | window
  row_of_buildings | F64(buildings_in_a_row) * widest_building | 2 * buildings_in_a_row
}

// 2. More starts. The ordinary search only looks back if the window is failing, and not as far.
pub table look_backs(effort: Effort, is_window_failing: Bool) -> [LookBack] {
  :ordinary | false => []
  :ordinary | true  => [:one_building]
  :careful  | _     => [:one_building, :row_of_buildings]
}

// 3. More ranges. A range for these houses may leave out this many of their lowest or highest
// numbers, which may be a run of strays from another building.
pub fn longest_end_run(houses: [House]) -> Size {
  if houses.all(house => house.effort is :careful) { longest_run } else { 0 }
}

// 4. A shortcut, which changes no answer. Among flats in no clear order, most ranges can be refused
// by counting their numbers, before any is placed. On ordinary streets, that costs more than it
// saves.
pub fn counts_before_placing(houses: [House]) -> Bool { houses[0].effort is :careful }
