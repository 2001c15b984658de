// Finds the strays: the houses that the search takes to be misplaced. It has three ways to do that,
// with a section for each.
// 1. A lone stray is out of sequence with the numbers next to it.
// 2. A short run that's out of sequence may be mistakes, or real houses up a spur. So its segments
//    are divided twice, with the run spanned and with it in sequence, and the costs are compared.
// 3. A flat can't be judged by the numbers next to it, which may be at the other end of its
//    building. So its segment is divided on trial, with ranges that may claim a few houses from
//    elsewhere. Those that they do claim are strays.
//
// Every list of houses here is in order of number, unless it's about to be divided.
import ../frontage { Frontage }
import ../geometry { Side }
import ../numbering { Number, Pattern, Range }
import ../outcome { Allowed }
import ../routing { Piece }
import ./dividing { cost_of_dividing, divide }
import ./fitting { Cost, Fitter, StreetFacts }
import ./houses {
  House, in_sequence_among, is_same_block_face, longest_run, stand_together, together_distance,
}
import ./number_set { NumberSet }

// Costs are compared for about this many of a segment's houses, so that the whole of a long segment
// isn't divided again for each of its runs.
const compared_houses = 100

// For the first search. It marks the lone strays, and then the runs that are better spanned.
pub fn with_strays(take houses: List<House>, street: StreetFacts) -> List<House> {
  for parity in 0..2 { mark_lone_strays(edit houses, parity, street.allowed) }
  with_runs_decided(houses, street)
}

// For the second search. It judges the houses that need care again, on trial. The strays that this
// finds are left out and not just marked, so that no cut or piece is drawn toward them.
pub fn with_flats_retried(take houses: List<House>, street: StreetFacts) -> List<House> {
  verdict = verdict_of(trial_ranges(houses, street))
  houses.retain(house => not verdict.strays.has(house.number))
  for edit house in houses {
    if verdict.in_sequence.has(house.number) { house.is_stray = false }
  }

  houses
}

// 1. Lone strays

// Follows the odd or the even numbers up the street, and compares each with those on either side.
fn mark_lone_strays(edit houses: [House], parity: Int, allowed: Allowed) {
  var indexes = List<Size>()
  for index, house in houses {
    if house.number % 2 == parity { indexes.push(index) }
  }

  sequence = indexes.map(index => houses[index])
  var before = sequence.first()?.front else return
  for step in 1..sequence.size - 1 {
    (own, after) = (sequence[step].front, sequence[step + 1].front)

    // `before` may be at the far end of another block, or misplaced itself. So a stray also has to
    // be out of line with its nearest numbers, and can't be the first or last house of an even row.
    if is_out_of_sequence(before, own, after, allowed)
        and is_out_of_sequence(sequence[step - 1].front, own, after, allowed)
        and not ends_even_row(sequence, step, allowed) {
      houses[indexes[step]].is_stray = true
    } else {
      before = own
    }
  }
}

// True if the house is the first or the last of three that are evenly spaced.
fn ends_even_row(sequence: [House], index: Size, allowed: Allowed) -> Bool {
  is_even_row(sequence[index..].first_items(3), allowed)
    or is_even_row(sequence[..index + 1].last_items(3), allowed)
}

// True for three houses on one block face, if a range between the outer two would suit the other.
fn is_even_row(houses: [House], allowed: Allowed) -> Bool {
  [first, middle, last] = houses else return false
  share = Range { first: first.number, last: last.number }.fraction(middle.number)
  along = first.front.along + (last.front.along - first.front.along) * share
  is_same_block_face(first.front, middle.front)
    and is_same_block_face(middle.front, last.front)
    and (along - middle.front.along).abs() <= F64(allowed.error)
}

// True if the numbers before and after are on one side of one segment, and this one isn't between.
fn is_out_of_sequence(before: Frontage, own: Frontage, after: Frontage, allowed: Allowed) -> Bool {
  if not is_same_block_face(before, after) { return false }
  low = min(before.along, after.along) - F64(allowed.error)
  high = max(before.along, after.along) + F64(allowed.error)
  not (is_same_block_face(before, own) and low <= own.along <= high)
}

// 2. Short runs

// Its houses are indexes into the street's.
data Run {
  members: List<Size>,
  beside: List<Size>,    // the houses just before and after it
  is_among_flats: Bool,  // those two stand together
  is_spanned: Bool = false,
}

fn with_runs_decided(take houses: List<House>, street: StreetFacts) -> List<House> {
  // Those among flats have the most at stake, so they're decided first.
  runs = [Pattern.odd, :even, :all]
    .flat_map(pattern => short_runs(houses, pattern, street.allowed))
    .sorted_by(run => not run.is_among_flats)
  if runs.is_empty() { return houses }
  var decider = RunDecider.new(houses, runs, street)

  // No cut parts flats, so they only get their range if it can span all of their runs at once.
  for index, run in runs { decider.set_spanned(index, run.is_among_flats) }
  for index in 0..runs.size { decider.decide(index) }
  take decider.houses
}

// Follows the pattern's numbers up the street. The runs may overlap.
fn short_runs(houses: [House], pattern: Pattern, allowed: Allowed) -> List<Run> {
  var indexes = List<Size>(), runs = List<Run>()
  for index, house in houses {
    if pattern is :all or (house.number % 2 == 1) == (pattern is :odd) { indexes.push(index) }
  }

  sequence = indexes.map(index => houses[index])
  for start in 1..sequence.size {
    for end in start + 1..min(start + longest_run + 1, sequence.size) {
      if not is_worth_comparing(sequence, start, end, pattern, allowed) { continue }
      (before, after) = (indexes[start - 1], indexes[end])
      is_among_flats = stand_together(houses[before].front, houses[after].front)
      runs.push(Run { members: indexes[start..end], beside: [before, after], is_among_flats })
    }
  }

  runs
}

// True if the houses from `start` to `end` are out of sequence, and one range might span them.
fn is_worth_comparing(
  sequence: [House],
  start: Size,
  end: Size,
  pattern: Pattern,
  allowed: Allowed,
) -> Bool {
  (before, run, after) = (sequence[start - 1].front, sequence[start..end], sequence[end].front)
  if not run.all(house => is_out_of_sequence(before, house.front, after, allowed)) { return false }
  if pattern is :all and (run.size == 1 or not stand_together(before, after)) { return false }

  // Strays have been found one at a time already, but the house beside one may have been blamed.
  is_beside_stray = sequence[start - 1].is_stray or sequence[end].is_stray
  if run.all(house => house.is_stray) and not is_beside_stray { return false }

  around = sequence[..start].last_items(2) + sequence[end..].first_items(2)
  if pattern is :all {
    // The other patterns miss 2 and 3 of the flats 1 to 20, since no even flat comes before them.
    // But unless the flats are both odd and even, the run is just the numbers across the street.
    flats = around.filter(house => stand_together(house.front, before))
    return flats.any(flat => flat.number % 2 != flats[0].number % 2)
  }

  if stand_together(before, after) { return true }
  if run.size == 1 {
    return is_beside_stray and not ends_even_row(sequence, start, allowed)
  }

  is_even_row(around.first_items(3), allowed) and is_even_row(around.last_items(3), allowed)
}

data Change { run: Size, is_spanned: Bool }

// One street, while its runs are being decided. A house is a stray if it's in a spanned run.
data RunDecider {
  houses: List<House>,
  runs: List<Run>,
  spanned_counts: List<Int>,  // for each house, how many of its runs are spanned
  in_sequence: NumberSet,
  by_segment: List<List<Size>>,
  street: StreetFacts,
}

// Each house that's a stray already is added as a run of its own.
fn RunDecider.new(
  take houses: List<House>,
  take runs: List<Run>,
  street: StreetFacts,
) -> RunDecider {
  var by_segment = List.filled(street.segments.size, List<Size>())
  for index, house in houses {
    by_segment[house.front.segment].push(index)
    if house.is_stray {
      runs.push(Run { members: [index], beside: [], is_among_flats: false, is_spanned: true })
    }
  }

  spanned_counts = houses.map(house => Int(house.is_stray))
  in_sequence = in_sequence_among(houses)
  RunDecider { houses, runs, spanned_counts, in_sequence, by_segment, street }
}

// Makes whichever of two changes is better, unless both would make things worse.
fn RunDecider.decide(edit self, index: Size) {
  run = @runs[index]

  // To be in sequence, its houses have to leave every run that they're in.
  holding = @spanned_with(run.members).filter(other => not @runs[other].beside.is_empty())
  to_keep = holding.map(other => Change { run: other, is_spanned: false })

  // The houses beside it may look like a run too, but if it's misplaced then they aren't.
  rivals = @spanned_with(run.beside)
  var to_span = rivals.map(other => Change { run: other, is_spanned: false })
  if not run.is_spanned { to_span.push(Change { run: index, is_spanned: true }) }

  var segments = Set<Size>()
  for other in holding + rivals + [index] {
    for house in @runs[other].members + @runs[other].beside {
      segments.add(@houses[house].front.segment)
    }
  }

  now = @cost_near(run, segments)
  kept = if to_keep.is_empty() { now } else { @cost_after(to_keep, run, segments) }
  spanned = if to_span.is_empty() { now } else { @cost_after(to_span, run, segments) }
  (changes, cost) = if should_span(run, spanned, kept, has_rival: not rivals.is_empty()) {
    (to_span, spanned)
  } else {
    (to_keep, kept)
  }

  if cost.rows > now.rows { return }
  for change in changes { @set_spanned(change.run, change.is_spanned) }
}

fn RunDecider.cost_after(edit self, changes: [Change], run: Run, segments: Set<Size>) -> Cost {
  for change in changes { @set_spanned(change.run, change.is_spanned) }
  cost = @cost_near(run, segments)
  for change in changes { @set_spanned(change.run, not change.is_spanned) }
  cost
}

fn RunDecider.spanned_with(self, houses: [Size]) -> List<Size> {
  var found = List<Size>()
  for index, run in @runs {
    if run.is_spanned and run.members.any(member => houses.has(member)) { found.push(index) }
  }

  found
}

// Flats only give up their range if that saves a row, and so does a rival, which may have flats.
fn should_span(run: Run, spanned: Cost, kept: Cost, has_rival: Bool) -> Bool {
  if run.is_among_flats == has_rival { return spanned < kept }
  if has_rival { spanned.rows < kept.rows } else { spanned.rows <= kept.rows }
}

fn RunDecider.set_spanned(edit self, index: Size, is_spanned: Bool) {
  edit run = @runs[index]
  for member in run.members {
    @spanned_counts[member] += Int(is_spanned) - Int(run.is_spanned)
    edit house = @houses[member]
    house.is_stray = @spanned_counts[member] > 0
    @in_sequence.set(house.number, not house.is_stray)
  }

  run.is_spanned = is_spanned
}

fn RunDecider.cost_near(self, run: Run, segments: Set<Size>) -> Cost {
  var total = Cost {}
  for segment in segments {
    houses = @houses_near(run, segment).sorted_by(house => house.front.along)
    total = total.plus(cost_of_dividing(@street.fitter(segment, @in_sequence), houses))
  }

  total
}

// The segment's houses that are nearest to the run in number. Flats are taken whole, since they all
// stand to lose their range.
fn RunDecider.houses_near(self, run: Run, segment: Size) -> List<House> {
  indexes = @by_segment[segment]
  middle = indexes.partition_point(index => index < run.members[0])
  nearest = indexes.first_items(max(middle + compared_houses / 2, compared_houses))
    .last_items(compared_houses)
  if not run.is_among_flats { return nearest.map(index => @houses[index]) }

  places = (run.members + run.beside).map(index => @houses[index].front)
  indexes
    .filter(index => {
      nearest[0] <= index <= nearest[nearest.size - 1]
        or places.any(place => stand_together(place, @houses[index].front))
    })
    .map(index => @houses[index])
}

// 3. Flats on trial

// One of the trial's ranges, with every house that it claims.
data TrialRange { piece: Piece, side: Side, claimed: List<House> }

// Numbers that the trial can't judge are in neither set. One that's in both is a stray.
data Verdict { strays: Set<Number> = Set(), in_sequence: Set<Number> = Set() }

// The trial starts with no strays, since the other two ways may have blamed the wrong flats.
fn trial_ranges(houses: [House], street: StreetFacts) -> List<TrialRange> {
  in_sequence = NumberSet(houses.map(house => house.number))
  tried = houses
    .filter(house => house.effort is :careful)
    .map(house => House { ..house, is_stray: false })
    .sorted_by(house => house.front.along)
  var ranges = List<TrialRange>()
  for segment, own in tried.group_by(house => house.front.segment) {
    fitter = Fitter { ..street.fitter(segment, in_sequence), is_trial: true }
    for piece in divide(segment, fitter, own) {
      for side in Side.all {
        range = piece.range(side) else continue
        claimed = houses.filter(house => range.has(house.number))
        ranges.push(TrialRange { piece, side, claimed })
      }
    }
  }

  ranges
}

// Where two ranges claim each other's houses, the larger is believed.
fn verdict_of(ranges: [TrialRange]) -> Verdict {
  var verdict = Verdict {}
  for range in ranges.sorted_by(range => -range.claimed.size) {
    ends = [range.claimed[0], range.claimed[range.claimed.size - 1]]
    if ends.any(house => verdict.strays.has(house.number)) { continue }
    elsewhere = range.strays_elsewhere()
    verdict.strays.add_all(elsewhere)
    verdict.strays.extend(range.strays_on_piece(elsewhere))

    // Too many to be a run of strays, though their odd and even numbers may each look like one.
    held = range.claimed.filter(house => range.holds(house))
    if held.size > longest_run { verdict.in_sequence.extend(held.map(house => house.number)) }
  }

  verdict
}

// The numbers of the claimed houses that aren't on the piece's side, unless too many odd or even
// ones in a row aren't.
fn TrialRange.strays_elsewhere(self) -> Set<Number> {
  var numbers = Set<Number>()
  for parity in 0..2 {
    sequence = @claimed.filter(house => house.number % 2 == parity)
    for run in sequence.chunks_by(house => @holds(house)) {
      if run.size <= longest_run and not @holds(run[0]) {
        numbers.extend(run.map(house => house.number))
      }
    }
  }

  numbers
}

// The trial may stretch a piece to take in the nearer strays of a run. They show as numbers next to
// the rest of the run, which is `elsewhere`, that stand beyond all the other flats.
fn TrialRange.strays_on_piece(self, elsewhere: Set<Number>) -> List<Number> {
  var suspects = List<House>(), low = @piece.end, high = @piece.start
  for index, house in @claimed {
    if not @holds(house) { continue }
    is_range_end = index == 0 or index == @claimed.size - 1
    nearby = @claimed[max(index + 1 - longest_run, 0)..min(index + longest_run, @claimed.size)]
    if not is_range_end and nearby.any(other => elsewhere.has(other.number)) {
      suspects.push(house)
    } else {
      (low, high) = (min(low, house.front.along), max(high, house.front.along))
    }
  }

  suspects
    .filter(house => not (low - together_distance <= house.front.along <= high + together_distance))
    .map(house => house.number)
}

fn TrialRange.holds(self, house: House) -> Bool {
  house.front.segment == @piece.segment
    and house.front.side == @side
    and @piece.start <= house.front.along <= @piece.end
}
