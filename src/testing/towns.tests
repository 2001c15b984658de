// Made-up towns, as input files and as the truth behind them. All of a town's streets are on the
// same small grid, so they cross, bend sharply, and have many houses that are nearer to another
// street.
import csv
import random { Rng }
import unicode
import ./survey { Spot, distance_to, length_of, nearest_places, spot_at }

// In millimetres.
const cell = 5000

// Each list has the spellings of one name. Some names are nearly another, or nearly are when
// they're joined to a locality.
const localities: List<List<Text>> = [["Ash", " ASH"], ["Ash Mill", "ash  mill"], ["", " "]]

const unnamed: List<Text> = ["", "  ", "\u{a0}"]

const names: List<List<Text>> = [
  ["Mill Road", "MILL  ROAD", " mill\u{a0}road\t"],
  ["Millroad"],
  ["Mill Rd", "mill rd"],
  ["Road", "ROAD"],
  ["Rue \u{c9}mile, \"Nord\"", "rue e\u{301}mile, \"nord\""],
  ["Rue Emile, \"Nord\""],
  unnamed,
]

pub data TrueSegment { id: Text, line: List<Spot> }
pub data TrueHouse { label: Text = "", number: Int, is_plain: Bool, spot: Spot, gate: Spot? = none }

// The locality, the name and each label are as they were first spelled.
pub data TrueStreet {
  locality: Text = "",
  name: Text = "",
  is_spelled: Bool = false,
  segments: List<TrueSegment>,
  houses: List<TrueHouse>,
}

pub data Town { streets: List<TrueStreet>, repeats: Int, streets_csv: Text, addresses_csv: Text }

data Spellings { locality: List<Text>, name: List<Text> }

pub fn make_town(seed: u64, has_gates: Bool = false) -> Town {
  var rng = random.new(seed)
  has_localities = rng.below(3) > 0
  var spellings = List<Spellings>()
  for locality in if has_localities { localities[..] } else { localities[2..] } {
    for name in names { spellings.push(Spellings { locality, name }) }
  }

  rng.shuffle(edit spellings)
  var streets = List<TrueStreet>()
  var segment_rows = List<(Size, Size)>(), address_rows = List<(Size, Size)>(), repeats = 0
  for index in 0..1 + rng.below(6) {
    var street = if spellings[index].name == unnamed {
      make_ramps(edit rng, index)
    } else {
      make_street(edit rng, index)
    }

    if has_gates { add_gates(edit rng, edit street) }
    for segment in 0..street.segments.size { segment_rows.push((index, segment)) }
    for house in 0..street.houses.size {
      address_rows.push((index, house))
      if rng.below(10) == 0 {
        address_rows.push((index, house))
        repeats += 1
      }
    }

    streets.push(street)
  }

  rng.shuffle(edit segment_rows)
  rng.shuffle(edit address_rows)
  skipped = if has_localities { 0 } else { 1 }
  var streets_csv = "", addresses_csv = ""
  add_row(edit streets_csv, ["locality", "street", "id", "geometry"], skipped)
  for (index, position) in segment_rows {
    segment = streets[index].segments[position]
    pairs = segment.line.map(spot => "{spot.x / 1000.0} {spot.y / 1000.0}").join(", ")
    name = spell_name(edit rng, spellings[index], edit streets[index])
    add_row(edit streets_csv, name + [segment.id, "LINESTRING ({pairs})"], skipped)
  }

  var columns: List<Text> = ["locality", "street", "number", "y", "x"]
  if has_gates { columns.append(["gate_y", "gate_x"]) }
  add_row(edit addresses_csv, columns, skipped)
  for (index, position) in address_rows {
    name = spell_name(edit rng, spellings[index], edit streets[index])
    edit house = streets[index].houses[position]
    label = spell_label(edit rng, edit house)
    var cells = [label] + y_and_x(house.spot)
    if has_gates { cells.append(y_and_x(house.gate)) }
    add_row(edit addresses_csv, name + cells, skipped)
  }

  Town { streets, repeats, streets_csv, addresses_csv }
}

fn y_and_x(place: Spot?) -> List<Text> {
  spot = place else return ["", ""]
  ["{spot.y / 1000.0}", "{spot.x / 1000.0}"]
}

fn add_row(edit text: Text, cells: List<Text>, skipped: Size) {
  csv.add_exact_row(edit text, cells[skipped..], ',')
}

fn spell_name(edit rng: Rng, spellings: Spellings, edit street: TrueStreet) -> List<Text> {
  locality = spellings.locality[rng.below(spellings.locality.size)]
  name = spellings.name[rng.below(spellings.name.size)]
  if not street.is_spelled {
    street.locality = locality.trim()
    street.name = unicode.trim(name)
    street.is_spelled = true
  }

  [locality, name]
}

fn spell_label(edit rng: Rng, edit house: TrueHouse) -> Text {
  label = if house.is_plain {
    house.number.zero_pad(if rng.below(5) == 0 { 3 } else { 1 })
  } else {
    "{house.number}{if rng.below(2) == 0 { "a" } else { "A" }}"
  }

  if house.label.is_empty() { house.label = label }
  label
}

// Up to three segments, which mostly join up and are drawn either way.
fn make_street(edit rng: Rng, index: Int) -> TrueStreet {
  var street = TrueStreet { segments: [], houses: [] }, corner = anywhere(edit rng), next = [1, 2]
  for segment in 0..rng.below(4) {
    var line: List<Spot> = [if rng.below(5) == 0 { anywhere(edit rng) } else { corner }]
    legs = 1 + rng.below(3)
    while line.size <= legs {
      corner = anywhere(edit rng)
      if corner != line.last() { line.push(corner) }
    }

    for side in 0..2 {
      add_houses(edit rng, line, side == 0, edit next[side], edit street.houses)
    }

    if rng.below(2) == 0 { line.reverse() }
    street.segments.push(TrueSegment { id: "s{index}-{segment}", line })
  }

  // This one is numbered where no range is, and is all that a street with no segments has.
  number = max(next[0], next[1])
  street.houses.push(TrueHouse { number, is_plain: true, spot: anywhere(edit rng) })
  street
}

// A locality's unnamed segments, which run among the houses of its streets.
fn make_ramps(edit rng: Rng, index: Int) -> TrueStreet {
  loop {
    segments = make_street(edit rng, index).segments
    if not segments.is_empty() { return TrueStreet { segments, houses: [] } }
  }
}

// Unevenly spaced, with some numbers skipped, and some houses misplaced or given a letter.
fn add_houses(
  edit rng: Rng,
  line: [Spot],
  is_left: Bool,
  edit number: Int,
  edit houses: List<TrueHouse>,
) {
  var along = 0.0, spacing = 15_000.0
  for _ in 0..rng.below(9) {
    if along > length_of(line) { return }
    aside = F64(rng.below(3) * cell + cell)
      * if is_left == (rng.below(12) > 0) { 1.0 } else { -1.0 }
    spot = if rng.below(12) == 0 {
      anywhere(edit rng)
    } else {
      on_grid(spot_at(line, along, aside))
    }

    kind = rng.below(15)
    if kind != 0 { houses.push(TrueHouse { number, is_plain: true, spot }) }
    if kind <= 1 { houses.push(TrueHouse { number, is_plain: false, spot }) }
    number += if rng.below(6) == 0 { 4 } else { 2 }
    if rng.below(4) == 0 { spacing = F64(rng.below(12) * cell) }
    along += spacing
  }
}

// Some houses move away and leave a gate behind, and some get one within about a metre of the
// street.
fn add_gates(edit rng: Rng, edit street: TrueStreet) {
  lines = street.segments.map(segment => segment.line)
  for edit house in street.houses {
    kind = rng.below(3)
    if kind == 0 {
      house.gate = house.spot
      house.spot = anywhere(edit rng)
    } else if kind == 1 and lines.min_by(line => distance_to([line], house.spot)) is some(own) {
      along = nearest_places([own], own, house.spot)[0]
      gate = spot_at(own, along, [-1001.0, -1000.0, 0.0, 0.0, 1000.0, 1001.0][rng.below(6)])
      house.gate = Spot { x: gate.x.round(), y: gate.y.round() }
      if rng.below(4) == 0 { house.spot = anywhere(edit rng) }
    }
  }
}

fn anywhere(edit rng: Rng) -> Spot {
  Spot { x: F64((rng.below(33) - 16) * cell), y: F64((rng.below(33) - 16) * cell) }
}

fn on_grid(spot: Spot) -> Spot {
  size = F64(cell)
  Spot { x: (spot.x / size).round() * size, y: (spot.y / size).round() * size }
}
