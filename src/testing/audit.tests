// Checks every cell of a run's files, and every figure of its summary, against the truth about a
// town. It reads them as the customer would, and uses none of the program's own rules.
import csv
import ../geometry { Side }
import ./survey {
  Spot, can_walk, distance_between, distance_to, is_in_line, length_of, nearest_places, spot_at,
}
import ./towns { Town, TrueHouse, TrueStreet }

// In millimetres. A cut and a stop are each rounded to the millimetre, and so is what's written.
const rounding = 1.5
const step = 10.0

pub data Output { ranges: Text, exceptions: Text, errors: Text, summary: Text }

// In millimetres.
pub data TrueLimits { error: F64, setback: F64? }

// How far a stop is beyond the limits, which is negative if it's well within them. A setback
// doesn't depend on the stop, so it's left to `is_far`.
fn TrueLimits.excess(self, straight: F64, along: F64) -> F64 {
  (if @setback is none { max(straight, along) } else { along }) - @error
}

fn TrueLimits.is_far(self, setback: F64) -> Bool { setback > (@setback else @error) + 1e-6 }

type Row = Map<Text, Text>

// Where the written ranges send a number.
data Stop { segment: Text, part: Text, side: Side, along: F64, spot: Spot }

data Totals { counts: Map<Text, Int> = Map(), straight: List<F64> = [], along: List<F64> = [] }

fn Totals.count(edit self, label: Str, amount: Int = 1) {
  @counts.get_or_insert(label, 0) += amount
}

fn rows_in(text: Str) -> List<Row> {
  all = csv.rows(text, ',') catch _ { panic("the output isn't CSV") }
  all[1..].map(cells => Map.of_pairs(List.filled_by(cells.size, at => (all[0][at], cells[at]))))
}

fn rows_for(rows: [Row], street: TrueStreet) -> List<Row> {
  rows.filter(row => row["locality"] == street.locality and row["street"] == street.name)
}

fn millimetres(metres: Str) -> F64 { (metres.to_float() else panic("not metres")) * 1000.0 }

fn whole(text: Str) -> Int {
  text.replace(",", "").to_int() else panic("not a whole number")
}

fn spot_in(row: Row) -> Spot { Spot { x: millimetres(row["x"]), y: millimetres(row["y"]) } }

fn gate_in(row: Row) -> Spot? {
  if (try row.get("gate_x")) + row["gate_y"] == "" { return none }
  Spot { x: millimetres(row["gate_x"]).round(), y: millimetres(row["gate_y"]).round() }
}

fn line_in(row: Row) -> List<Spot> {
  row["geometry"].trim_prefix("LINESTRING (").trim_suffix(")").split(',').map(pair => {
    [x, y] = pair.words().list() else panic("not a point")
    Spot { x: millimetres(x), y: millimetres(y) }
  })
}

// However the registry pads a plain number, the files don't.
fn TrueHouse.written(self) -> Text {
  if @is_plain { "{@number}" } else { @label }
}

fn TrueHouse.target(self) -> Spot { @gate else @spot }

// Returns the counts that the summary should have, by their labels.
pub fn audit(
  town: Town,
  output: Output,
  drops_letters: Bool,
  limits_of: fn(TrueStreet) -> TrueLimits,
) -> Map<Text, Int> {
  (pieces, exceptions) = (rows_in(output.ranges), rows_in(output.exceptions))
  errors = rows_in(output.errors)
  var totals = Totals {}
  totals.count("repeated rows left out", town.repeats)
  for street in town.streets {
    allowed = limits_of(street)
    stops = audit_pieces(street, rows_for(pieces, street), edit totals)
    listed = rows_for(exceptions + errors, street)
    expect listed.map(row => row["number"]).sorted()
      == street.houses.map(house => house.written()).sorted()
    for house in street.houses {
      row = listed.first_where(row => row["number"] == house.written()) else panic("it's listed")

      // A town's numbers are all plain or lettered.
      stop = if house.is_plain or drops_letters { stops.get(house.number) } else { none }
      totals.count("addresses")
      if row.has("reason") {
        audit_exception(street, house, row, stop, allowed)
        totals.count("exceptions")
        totals.count(row["reason"])
      } else {
        audit_error(street, house, row, stop else panic("no range has it"), allowed, edit totals)
        totals.count("in ranges")
      }
    }
  }

  // There are no rows for any other street.
  expect pieces.size == (totals.counts.get("pieces in all") else 0)
  expect exceptions.size + errors.size == (totals.counts.get("addresses") else 0)
  expect pieces.filter(row => row["part"] == "1").map(row => row["segment"]) == ids_in_order(town)
  audit_summary(output.summary, totals)
  totals.counts
}

// A street's segments come together in the file's order, where the first of them is.
fn ids_in_order(town: Town) -> List<Text> {
  var by_street = Map<Int, List<Text>>()
  for row in rows_in(town.streets_csv) {
    street = town.streets.find_where(own => own.segments.any(segment => segment.id == row["id"]))
    by_street.get_or_insert(street else panic("it's on no street"), []).push(row["id"])
  }

  by_street.values().flat_map(ids => ids)
}

fn audit_pieces(street: TrueStreet, rows: [Row], edit totals: Totals) -> Map<Int, Stop> {
  var stops = Map<Int, Stop>()
  for segment in street.segments {
    parts = rows.filter(row => row["segment"] == segment.id)
    var reached = "0"
    for index, row in parts {
      expect whole(row["part"]) == index + 1 and row["start"] == reached
      reached = row["end"]
      audit_line(row, segment.line)
      for side in Side.all { audit_range(street, row, side, edit stops, edit totals) }
    }

    expect (millimetres(reached) - length_of(segment.line)).abs() <= rounding
    expect parts.size == 1 or not street.name.is_empty()
    totals.count("segments")
    totals.count("divided", Int(parts.size > 1))
    totals.count("pieces in all", parts.size)
  }

  stops
}

// The piece follows its segment from `start` to `end`, round every bend.
fn audit_line(row: Row, segment: [Spot]) {
  (line, start, end) = (line_in(row), millimetres(row["start"]), millimetres(row["end"]))
  expect (length_of(line) - (end - start)).abs() <= 2.0 * rounding
  for index, spot in line {
    expect distance_between(spot, spot_at(segment, start + length_of(line[..index + 1])))
      <= 2.0 * rounding
  }
}

fn audit_range(
  street: TrueStreet,
  row: Row,
  side: Side,
  edit stops: Map<Int, Stop>,
  edit totals: Totals,
) {
  cells = ["first", "last", "pattern", "nonexistent"].map(column => row["{side.name}_{column}"])
  if cells.all(cell => cell.is_empty()) { return }
  (first, last) = (whole(cells[0]), whole(cells[1]))
  expect cells[0] == "{first}" and cells[1] == "{last}"
  is_mixed = (last - first) % 2 != 0
  expect cells[2] == if is_mixed { "all" } else if first % 2 == 0 { "even" } else { "odd" }

  real = street.houses.filter(house => house.is_plain).map(house => house.number)
  expect real.has(first) and real.has(last)
  (line, start, end) = (line_in(row), millimetres(row["start"]), millimetres(row["end"]))
  var nonexistent = 0
  for number in min(first, last)..=max(first, last) by if is_mixed { 1 } else { 2 } {
    expect not stops.has(number)
    share = if first == last { 0.5 } else { F64(number - first) / F64(last - first) }
    stops[number] = Stop {
      segment: row["segment"],
      part: row["part"],
      side,
      along: start + (end - start) * share,
      spot: spot_at(line, length_of(line) * share),
    }

    totals.count("numbers claimed")
    if not real.has(number) { nonexistent += 1 }
  }

  expect whole(cells[3]) == nonexistent
  totals.count("ranges")
  totals.count("nonexistent numbers", nonexistent)
}

fn TrueStreet.lines(self) -> List<List<Spot>> { @segments.map(segment => segment.line) }

fn TrueStreet.line(self, id: Str) -> List<Spot> {
  @segments.first_where(segment => segment.id == id)?.line else panic("it's on another street")
}

// True if that's the address's side, given that it's attached to that place on `own`.
fn is_true_side(
  lines: [List<Spot>],
  own: [Spot],
  along: F64,
  house: TrueHouse,
  side: Side?,
) -> Bool {
  if house.gate is none or distance_to(lines, house.target()) > 1000.0 + 1e-6 {
    return is_side_at(lines, own, along, house.target(), side)
  }

  places = nearest_places(lines, own, house.spot)
  nearest = lines.count(line => not nearest_places(lines, line, house.spot).is_empty())
  may_be_elsewhere = places.is_empty() or nearest > 1
  (side is none and may_be_elsewhere)
    or places.any(place => is_side_at(lines, own, place, house.spot, side))
}

fn is_side_at(lines: [List<Spot>], own: [Spot], along: F64, spot: Spot, side: Side?) -> Bool {
  kerb = side else return is_in_line(lines, spot)
  not is_in_line(lines, spot) and can_walk(lines, own, along, kerb, spot, step)
}

fn audit_error(
  street: TrueStreet,
  house: TrueHouse,
  row: Row,
  stop: Stop,
  allowed: TrueLimits,
  edit totals: Totals,
) {
  expect (row["segment"], row["part"], row["side"]) == (stop.segment, stop.part, stop.side.name)
  expect distance_between(spot_in(row), stop.spot) <= rounding
  straight = distance_between(stop.spot, house.target())
  expect (millimetres(row["error"]) - straight).abs() <= rounding

  // Several places may be equally near the house, and any of them will do.
  (lines, own) = (street.lines(), street.line(stop.segment))
  places = nearest_places(lines, own, house.target())
    .filter(place => is_true_side(lines, own, place, house, stop.side))
  expect not places.is_empty()
  along = places
      .map(place => (place - stop.along).abs())
      .first_where(error => (millimetres(row["error_along"]) - error).abs() <= rounding)
    else panic("error_along isn't the way from the stop to the house")

  expect allowed.excess(straight, along) <= rounding
  expect allowed.setback is none or not allowed.is_far(distance_to(lines, house.target()))
  totals.straight.push(straight)
  totals.along.push(along)
}

fn audit_exception(
  street: TrueStreet,
  house: TrueHouse,
  row: Row,
  stop: Stop?,
  allowed: TrueLimits,
) {
  expect spot_in(row) == house.spot and gate_in(row) == house.gate
  if street.segments.is_empty() {
    expect row["segment"] + row["along"] + row["side"] == "" and row["reason"] == "unknown_street"
    return
  }

  (lines, own, along) = (street.lines(), street.line(row["segment"]), millimetres(row["along"]))
  expect nearest_places(lines, own, house.target()).any(place => (place - along).abs() <= rounding)
  side = Side.from_name(row["side"])
  expect row["side"] == (side?.name else "") and is_true_side(lines, own, along, house, side)
  is_far = allowed.is_far(distance_to(lines, house.target()))

  // It isn't an exception for nothing.
  if stop is some(near) and near.segment == row["segment"] and near.side == side {
    expect allowed.excess(distance_between(near.spot, house.target()), (near.along - along).abs())
        > -rounding
      or (is_far and allowed.setback is not none)
  }

  expect row["reason"]
    == if not house.is_plain {
      "not_a_plain_number"
    } else if side is none {
      "no_side"
    } else if stop is some(across) and across.segment == row["segment"] and across.side != side {
      "wrong_side"
    } else if is_far {
      "far_from_street"
    } else if stop is none {
      "no_range"
    } else {
      "wrong_place"
    }
}

fn audit_summary(summary: Str, totals: Totals) {
  var counts = Map<Text, Int>(), figures = Map<Text, Text>()
  for line in summary.lines() {
    (label, rest) = (line[..24].trim(), line[24..].trim())
    if rest.starts_with("mean") { figures[label] = rest } else { counts[label] = whole(rest) }
  }

  for label in counts.keys() + totals.counts.keys() {
    expect (label, counts.get(label) else 0) == (label, totals.counts.get(label) else 0)
  }

  expect figures.size == if totals.straight.is_empty() { 0 } else { 2 }
  if figures.is_empty() { return }
  audit_figures(figures["position error"], totals.straight)
  audit_figures(figures["along the street"], totals.along)
}

fn audit_figures(text: Str, errors: [F64]) {
  ["mean", mean, "m,", "95%", "within", most, "m,", "largest", largest, "m"] =
    text.words().list() else panic("the figures are worded wrongly")
  var (true_most, true_largest) = (F64.infinity(), 0.0)
  for error in errors {
    true_largest = max(true_largest, error)
    is_enough = errors.count(other => other <= error) * 100 >= errors.size * 95
    if is_enough { true_most = min(true_most, error) }
  }

  // They're shown to a tenth of a metre.
  expect (millimetres(mean) - errors.sum() / F64(errors.size)).abs() <= 50.0 + rounding
  expect (millimetres(most) - true_most).abs() <= 50.0 + rounding
  expect (millimetres(largest) - true_largest).abs() <= 50.0 + rounding
}
