// Decides which short runs of numbers that are out of sequence should be strays.
//
// Two or three in a row may be mistakes, or real houses up a spur. So their segments are divided on
// trial, once with the run as strays that a range may span, and once with it in sequence.
import ../numbering { Pattern }
import ../outcome { Allowed }
import ./dividing { cost_of_dividing }
import ./fitting { Cost, StreetFacts }
import ./houses {
  House, are_flats, ends_even_row, in_sequence_among, is_even_row, is_out_of_sequence, longest_run,
  mark_lone_strays,
}
import ./number_set { NumberSet }

// A trial takes about this many of a segment's houses, so that the whole of a long segment isn't
// divided again for each of its runs.
const trial_size = 100

// Its houses are indexes into the street's.
data Run {
  members: List<Size>,
  beside: List<Size>,  // the houses just before and after it
  is_among_flats: Bool,
  is_spanned: Bool = false,
}

data Change { run: Size, is_spanned: Bool }

// One street, while its runs are being decided. A house is a stray if it's in a spanned run.
data Trial {
  houses: List<House>,
  runs: List<Run>,
  spanned_counts: List<Int>,  // for each house, how many of its runs are spanned
  in_sequence: NumberSet,
  by_segment: List<List<Size>>,
  street: StreetFacts,
}

// `houses` are in order of number.
pub fn with_strays(take houses: List<House>, street: StreetFacts) -> List<House> {
  mark_lone_strays(edit houses, street.allowed)

  // Those among flats have the most at stake, so they're decided first.
  runs = [Pattern.odd, :even, :all]
    .flat_map(pattern => short_runs(houses, pattern, street.allowed))
    .sorted_by(run => not run.is_among_flats)
  if runs.is_empty() { return houses }
  var trial = Trial.new(houses, runs, street)

  // No cut parts flats, so they only get their range if it can span all of their runs at once.
  for index, run in runs { trial.set_spanned(index, run.is_among_flats) }
  for index in 0..runs.size { trial.decide(index) }
  take trial.houses
}

// Each house that's a stray already is added as a run of its own.
fn Trial.new(take houses: List<House>, take runs: List<Run>, street: StreetFacts) -> Trial {
  var by_segment = List.filled(street.segments.size, List<Size>())
  for index, house in houses {
    by_segment[house.front.segment].push(index)
    if house.is_stray {
      runs.push(Run { members: [index], beside: [], is_among_flats: false, is_spanned: true })
    }
  }

  spanned_counts = houses.map(house => Int(house.is_stray))
  in_sequence = in_sequence_among(houses)
  Trial { houses, runs, spanned_counts, in_sequence, by_segment, street }
}

// Makes whichever of two changes is better, unless both would make things worse.
fn Trial.decide(edit self, index: Size) {
  run = @runs[index]

  // To be in sequence, its houses have to leave every run that they're in.
  holding = @spanned_with(run.members).filter(other => not @runs[other].beside.is_empty())
  keep = holding.map(other => Change { run: other, is_spanned: false })

  // The houses beside it may look like a run too, but if it's misplaced then they aren't.
  rivals = @spanned_with(run.beside)
  var span = rivals.map(other => Change { run: other, is_spanned: false })
  if not run.is_spanned { span.push(Change { run: index, is_spanned: true }) }

  var segments = Set<Size>()
  for other in holding + rivals + [index] {
    for house in @runs[other].members + @runs[other].beside {
      segments.add(@houses[house].front.segment)
    }
  }

  now = @cost_near(run, segments)
  kept = if keep.is_empty() { now } else { @cost_after(keep, run, segments) }
  spanned = if span.is_empty() { now } else { @cost_after(span, run, segments) }
  (changes, cost) = if should_span(run, spanned, kept, has_rival: not rivals.is_empty()) {
    (span, spanned)
  } else {
    (keep, kept)
  }

  if cost.rows > now.rows { return }
  for change in changes { @set_spanned(change.run, change.is_spanned) }
}

fn Trial.cost_after(edit self, changes: [Change], run: Run, segments: Set<Size>) -> Cost {
  for change in changes { @set_spanned(change.run, change.is_spanned) }
  cost = @cost_near(run, segments)
  for change in changes { @set_spanned(change.run, not change.is_spanned) }
  cost
}

fn Trial.spanned_with(self, houses: [Size]) -> List<Size> {
  var found = List<Size>()
  for index, run in @runs {
    if run.is_spanned and run.members.any(member => houses.has(member)) { found.push(index) }
  }

  found
}

// Flats only give up their range if that saves a row, and so does a rival, which may have flats.
fn should_span(run: Run, spanned: Cost, kept: Cost, has_rival: Bool) -> Bool {
  if run.is_among_flats == has_rival { return spanned < kept }
  if has_rival { spanned.rows < kept.rows } else { spanned.rows <= kept.rows }
}

fn Trial.set_spanned(edit self, index: Size, is_spanned: Bool) {
  edit run = @runs[index]
  for member in run.members {
    @spanned_counts[member] += Int(is_spanned) - Int(run.is_spanned)
    edit house = @houses[member]
    house.is_stray = @spanned_counts[member] > 0
    @in_sequence.set(house.number, not house.is_stray)
  }

  run.is_spanned = is_spanned
}

fn Trial.cost_near(self, run: Run, segments: Set<Size>) -> Cost {
  var total = Cost {}
  for segment in segments {
    houses = @houses_near(run, segment).sorted_by(house => house.front.along)
    total = total.plus(cost_of_dividing(@street.fitter(segment, @in_sequence), houses))
  }

  total
}

// The segment's houses that are nearest to the run in number. Flats are taken whole, since they all
// stand to lose their range.
fn Trial.houses_near(self, run: Run, segment: Size) -> List<House> {
  indexes = @by_segment[segment]
  middle = indexes.partition_point(index => index < run.members[0])
  nearest = indexes.first_items(max(middle + trial_size / 2, trial_size)).last_items(trial_size)
  if not run.is_among_flats { return nearest.map(index => @houses[index]) }

  places = (run.members + run.beside).map(index => @houses[index].front)
  indexes
    .filter(index => {
      nearest[0] <= index <= nearest[nearest.size - 1]
        or places.any(place => are_flats(place, @houses[index].front))
    })
    .map(index => @houses[index])
}

// Follows the pattern's numbers up the street. The runs may overlap.
fn short_runs(houses: [House], pattern: Pattern, allowed: Allowed) -> List<Run> {
  var indexes = List<Size>(), runs = List<Run>()
  for index, house in houses {
    if pattern is :all or (house.number % 2 == 1) == (pattern is :odd) { indexes.push(index) }
  }

  sequence = indexes.map(index => houses[index])
  for start in 1..sequence.size {
    for end in start + 1..min(start + longest_run + 1, sequence.size) {
      if not is_worth_trying(sequence, start, end, pattern, allowed) { continue }
      (before, after) = (indexes[start - 1], indexes[end])
      is_among_flats = are_flats(houses[before].front, houses[after].front)
      runs.push(Run { members: indexes[start..end], beside: [before, after], is_among_flats })
    }
  }

  runs
}

// True if the houses from `start` to `end` are out of sequence, and one range might span them.
fn is_worth_trying(
  sequence: [House],
  start: Size,
  end: Size,
  pattern: Pattern,
  allowed: Allowed,
) -> Bool {
  (before, run, after) = (sequence[start - 1].front, sequence[start..end], sequence[end].front)
  if not run.all(house => is_out_of_sequence(before, house.front, after, allowed)) { return false }
  if pattern is :all and (run.size == 1 or not are_flats(before, after)) { return false }

  // Strays have been found one at a time already, but the house beside one may have been blamed.
  is_beside_stray = sequence[start - 1].is_stray or sequence[end].is_stray
  if run.all(house => house.is_stray) and not is_beside_stray { return false }

  around = sequence[..start].last_items(2) + sequence[end..].first_items(2)
  if pattern is :all {
    // The other patterns miss 2 and 3 of the flats 1 to 20, since no even flat comes before them.
    // But unless the flats are both odd and even, the run is just the numbers across the street.
    flats = around.filter(house => are_flats(house.front, before))
    return flats.any(flat => flat.number % 2 != flats[0].number % 2)
  }

  if are_flats(before, after) { return true }
  if run.size == 1 {
    return is_beside_stray and not ends_even_row(sequence, start, allowed)
  }

  is_even_row(around.first_items(3), allowed) and is_even_row(around.last_items(3), allowed)
}
