// Divides a segment where its houses are too unevenly spaced for one range on each side.
//
// The routing system stores both sides of a piece in one row, so a cut goes through both. This is a
// shortest-path search over the places to cut, for the lowest `Cost`.
import ../numbering { Range }
import ../routing { Piece, covers }
import ./care { Effort, LookBack, look_backs, wide_gap }
import ./fitting { Cost, Fitter }
import ./houses { House }

// Millimetres between a cut and the nearest house, which keeps a piece from having no length.
const clearance = 100.0

// A gap has to be wider than this to be cut, so that its three cuts are clear of each other too.
const narrow_gap = 4.0 * clearance

// A piece may begin at any of this many cuts before its end, or where a piece to one of those
// begins. That allows pieces of any length, without trying every pair of cuts on a long segment.
pub const window = 32

// The window is failing if its cuts add this many exceptions, or one for every four of them. A run
// of strays or two adds fewer, so ordinary streets don't pay for looking back.
const failing_exceptions = window / 4

// A place to cut, and how many houses on each side come before it. `gap` is the distance between
// the houses around it, and `effort` is that of the house that it was made for.
data Cut { along: F64, gap: F64, effort: Effort, left: Size, right: Size }

// The best way found to reach a cut. Its last piece begins at the cut `start`.
data Step { start: Size, left: Range?, right: Range?, total: Cost }

data Sides { left: List<House>, right: List<House> }

// `houses` are those of the segment, in order along it. The pieces cover it from end to end.
pub fn divide(segment: Size, fitter: Fitter, houses: [House]) -> List<Piece> {
  claim every piece in result { piece.segment == segment and piece.is_part_of(fitter.line) }
  claim covers(result, fitter.line.length())

  (cuts, steps) = best_division(fitter, houses)
  pieces_of(segment, fitter, cuts, steps)
}

// What `divide`'s pieces and exceptions would cost.
pub fn cost_of_dividing(fitter: Fitter, houses: [House]) -> Cost {
  (_, steps) = best_division(fitter, houses)
  steps[steps.size - 1].total
}

// Returns the cuts that were tried, and a step for each.
fn best_division(fitter: Fitter, houses: [House]) -> (List<Cut>, List<Step>) {
  sides = Sides {
    left: houses.filter(house => house.front.side == :left),
    right: houses.filter(house => house.front.side == :right),
  }

  cuts = possible_cuts(houses, sides, fitter.line.length(), F64(fitter.allowed.error))

  // Most segments are served whole, and no division can beat that.
  ends: List<Cut> = [cuts[0], cuts[cuts.size - 1]]
  whole = search(fitter, sides, ends)
  if whole[1].total.exceptions == 0 { return (ends, whole) }

  steps = search(fitter, sides, cuts)
  (cuts, steps)
}

// The segment's two ends, and the middle of each gap between houses. There's also a cut beside a
// house that's first, last or next to a wide gap, so that an empty stretch can be its own piece.
fn possible_cuts(houses: [House], sides: Sides, length: F64, allowed: F64) -> List<Cut> {
  claim result.size >= 2
    and result[0].along == 0.0
    and identical(result[result.size - 1].along, length)

  var cuts: List<Cut> = [Cut { along: 0.0, gap: length, effort: :ordinary, left: 0, right: 0 }]
  for index, house in houses {
    along = house.front.along
    wide = max(wide_gap(house.effort, allowed), narrow_gap)
    is_first = index == 0
    is_last = index == houses.size - 1
    gap_before = along - if is_first { 0.0 } else { houses[index - 1].front.along }
    gap_after = if is_last { length - along } else { houses[index + 1].front.along - along }
    if gap_before > wide or (is_first and gap_before > narrow_gap) {
      cuts.push(sides.cut_at(along - clearance, gap_before, house))
    }

    if gap_after > wide or (is_last and gap_after > narrow_gap) {
      cuts.push(sides.cut_at(along + clearance, gap_after, house))
    }

    if gap_after > narrow_gap and not is_last {
      cuts.push(sides.cut_at(along + gap_after / 2.0, gap_after, house))
    }
  }

  cuts.push(Cut {
    along: length,
    gap: length,
    effort: houses.last()?.effort else :ordinary,
    left: sides.left.size,
    right: sides.right.size,
  })

  cuts
}

fn Sides.cut_at(self, along: F64, gap: F64, beside: House) -> Cut {
  Cut {
    along,
    gap,
    effort: beside.effort,
    left: @left.partition_point(house => house.front.along < along),
    right: @right.partition_point(house => house.front.along < along),
  }
}

// Returns a step for each cut.
fn search(fitter: Fitter, sides: Sides, cuts: [Cut]) -> List<Step> {
  var steps: List<Step> = [Step { start: 0, left: none, right: none, total: Cost {} }]
  for end in 1..cuts.size {
    var best: Step? = none
    for start in starts_to_try(steps, cuts) {
      (from, to, before) = (cuts[start], cuts[end], steps[start].total)
      spare = if best is some(step) { step.total.rows - before.rows - 1 } else { Int.max_value() }
      left = fitter.fit(sides.left[from.left..to.left], from.along, to.along, spare) else continue
      right = fitter.fit(
        sides.right[from.right..to.right],
        from.along,
        to.along,
        spare - left.cost.rows,
      ) else continue

      total = before.plus(Cost { rows: 1 }).plus(left.cost).plus(right.cost)
      if best is some(step) and step.total <= total { continue }
      best = Step { start, left: left.range, right: right.range, total }
    }

    steps.push(best else panic("the first start that's tried has no limit"))
  }

  steps
}

// For the next cut that has no step. The latest come first. Their pieces are short and quick to
// fit, and set a limit for the rest.
fn starts_to_try(steps: [Step], cuts: [Cut]) -> List<Size> {
  (oldest, end) = (max(steps.size - window, 0), cuts[steps.size])
  var starts = window_starts(steps, oldest)
  for look_back in look_backs(end.effort, is_failing(steps[oldest..])) {
    for start in in_widest_gaps(cuts[..oldest], end, look_back) { starts.push_unique(start) }
  }

  // The last cut also tries the whole segment as one piece.
  if steps.size == cuts.size - 1 { starts.push_unique(0) }
  starts
}

// The cuts from `oldest` on, and then the earlier ones at which their pieces begin.
fn window_starts(steps: [Step], oldest: Size) -> List<Size> {
  var starts = List<Size>()
  starts.reserve(2 * window)
  for index in reverse oldest..steps.size { starts.push(index) }
  for step in steps[oldest..] {
    if step.start < oldest { starts.push_unique(step.start) }
  }

  starts
}

// Flats in no clear order can fill the window with cuts that no range ends at, so nothing in it
// leads back to where their building begins.
fn is_failing(recent: [Step]) -> Bool {
  recent[recent.size - 1].total.exceptions - recent[0].total.exceptions >= failing_exceptions
}

// The cuts that a look back from `end` tries, from the widest gap down.
fn in_widest_gaps(cuts: [Cut], end: Cut, look_back: LookBack) -> List<Size> {
  var indexes = List<Size>()
  first = cuts.partition_point(cut => cut.along < end.along - look_back.reach)
  for index in reverse first..cuts.size { indexes.push(index) }
  indexes.sort_by(index => -cuts[index].gap)
  indexes.truncate(look_back.count)
  indexes
}

fn pieces_of(segment: Size, fitter: Fitter, cuts: [Cut], steps: [Step]) -> List<Piece> {
  claim every piece in result { piece.segment == segment and piece.is_part_of(fitter.line) }
  claim if cuts.size >= 2 and cuts[0].along == 0.0 { covers(result, cuts[cuts.size - 1].along) }

  var pieces = List<Piece>(), index = cuts.size - 1
  while index > 0 {
    invariant if pieces.is_empty() {
      index == cuts.size - 1
    } else {
      0 <= index < cuts.size
        and pieces[0].end == cuts[cuts.size - 1].along
        and pieces[pieces.size - 1].start == cuts[index].along
    }

    invariant every later in 1..pieces.size { pieces[later].end == pieces[later - 1].start }

    step = steps[index]
    (start, end) = (cuts[step.start].along, cuts[index].along)
    line = fitter.line.part(start, end) else panic("cuts are kept apart")
    pieces.push(Piece { segment, start, end, line, left: step.left, right: step.right })
    index = step.start
  }

  pieces.reverse()
  pieces
}
