import ../geometry { Point }
import ../street { Address }
import ../testing/survey { spot_of, spots_of }
import ../testing/towns { make_town }

const high_street = "id,street,geometry\nh1,High Street,\"LINESTRING (0 0, 100 0)\"\n"
pub const no_addresses = "street,number,x,y\n"

pub fn problems(streets: Str, addresses: Str) -> List<Text> {
  _ = read_registry(streets, addresses) catch e {
    return e.problems.map(problem => "{problem.source.name} {problem.line}: {problem.message}")
  }

  []
}

test "rows are gathered by street, whatever the case, spacing and order of columns" {
  registry = read_registry(
    high_street,
    "Y, X ,Number,Street,note\n9,5,007, high  STREET ,a\n9,6,7A,High Street,\n1,1,3,Low Road,\n",
  )
  expect registry.streets.map(street => street.name) == ["High Street", "Low Road"]
  expect registry.streets[0].addresses == [
    Address { label: "007", number: 7, position: Point { x: 5000, y: 9000 } },
    Address { label: "7A", number: none, position: Point { x: 6000, y: 9000 } },
  ]
  expect registry.streets[1].segments.is_empty()
}

test "a name in two localities is two streets" {
  registry = read_registry(
    "id,locality,street,geometry\nh1,Ash,High Street,\"LINESTRING (0 0, 100 0)\"\n",
    "locality,street,number,x,y\nash,High Street,1,5,9\nBirch,High Street,1,9000,9\n",
  )
  expect registry.streets.map(street => (street.segments.size, street.addresses.size))
    == [(1, 1), (0, 1)]
}

test "a repeated address counts once, unless it's in another place" {
  rows = no_addresses + "High Street,7,5,9\nHigh Street,7a,6,9\n"
  registry = read_registry(high_street, rows + "High Street,07,5.0,9\nHigh Street,7A,6,9\n")
  expect registry.repeats == 2 and registry.streets[0].addresses.size == 2
  expect problems(high_street, rows + "High Street,07,50,9\n")
    == ["addresses 4: 07 High Street is in another place on line 2"]
}

const no_gates = "street,number,x,y,gate_x,gate_y\n"

test "a gate is read like a position, and two blank cells mean that there's none" {
  addresses = " Gate_Y,street,number,x,y,GATE_X\n 1.0004 ,A,1,5,9,2e1\n ,A,3,5,9,\n"
  registry = read_registry(high_street, addresses)
  expect registry.streets[1].addresses.map(address => address.gate)
    == [Point { x: 20_000, y: 1000 }, none]
}

test "half of a gate is bad input" {
  expect problems(high_street, no_gates + "A,1,5,9,5,\nA,3,5,9, ,1\nA,5,5,9,east,1\nA,7,,,5,1\n")
    == [
      "addresses 2: gate_y is blank",
      "addresses 3: gate_x is blank",
      "addresses 4: gate_x and gate_y have to be metres, between -1e9 and 1e9",
      "addresses 5: x is blank",
    ]
  expect problems(high_street, "street,number,x,y,{each("gate_x", "gate_y")}\n")
    == ["addresses 1: there's only one of the gate_x and gate_y columns"]
}

test "a gate column has to be there just once, but the streets file's are ignored" {
  expect problems(high_street, "gate_y," + no_gates)
    == ["addresses 1: there's more than one gate_y column"]
  expect problems("id,street,geometry,gate_x,gate_x\n", no_addresses) == []
}

test "a repeated address counts once only if its gate agrees too" {
  (first, second) = (each("5,1", "5,2", "6,1", ","), each("5,1", ","))
  rows = no_gates + "A,7,5,9,{first}\nA,07,5,9,{second}\n"
  if first == second {
    expect read_registry(high_street, rows).repeats == 1
  } else {
    expect problems(high_street, rows) == ["addresses 3: 07 A doesn't have the same gate on line 2"]
  }

  expect problems(high_street, no_gates + "A,7,5,9,5,1\nA,7,6,9,5,1\n")
    == ["addresses 3: 7 A is in another place on line 2"]
}

test "every bad row is reported" {
  expect problems(
    high_street + "h1,A,x\nh2,A,POINT (0 0)\nh3,A,\"LINESTRING (1 1, 1 1)\"\n",
    no_addresses + ",1,0,0\nA, ,0,0\nA,1,east,0\nA,2\n",
  )
    == [
      "streets 3: the id h1 is also on line 2",
      "streets 4: geometry isn't like LINESTRING (0 0, 100 0), in metres",
      "streets 5: geometry has no length (coordinates are in metres)",
      "addresses 2: street is blank",
      "addresses 3: number is blank",
      "addresses 4: x and y have to be metres, between -1e9 and 1e9",
      "addresses 5: {csv.ErrorKind.wrong_cell_count.message()}",
    ]
}

test "an unnamed segment is held to the same rules as any other" {
  unnamed = "id,street,geometry\nr1,,\"LINESTRING (4.89 52.37, 4.9 52.38)\"\n"
  expect problems(unnamed, no_addresses)
    == ["streets 1: the coordinates look like degrees, but have to be metres on a map grid"]
  expect problems(
    high_street + "h1,,\"LINESTRING (0 0, 9 0)\"\nr1, ,\"LINESTRING (1 1, 1 1)\"\n",
    no_addresses,
  )
    == [
      "streets 3: the id h1 is also on line 2",
      "streets 4: geometry has no length (coordinates are in metres)",
    ]
}

test "no address is filed with the unnamed segments, even if its street's name can't be seen" {
  streets = high_street + "r1,,\"LINESTRING (0 9, 100 9)\"\n"
  expect problems(streets, no_addresses + "{each("", " ", "\u{a0}")},7,5,10\n")
    == ["addresses 2: street is blank"]
  registry = read_registry(streets, no_addresses + "\u{200b},7,5,10\n")
  expect registry.streets.map(street => (street.segments.size, street.addresses.size))
    == [(1, 0), (1, 0), (0, 1)]
}

test "a missing column is refused" {
  expect problems("", no_addresses) == ["streets 1: there's no id column"]
  expect problems(high_street, "street,number,x\n") == ["addresses 1: there's no y column"]
  expect problems(high_street, "locality," + no_addresses)
    == ["streets 1: there's no locality column, but the other file has one"]
}

test "a column that's read has to be there just once" {
  name = each("x", "locality")
  expect problems(high_street, "\nlocality,street,number,x,y,{name.upper_ascii()}\n")
    == ["addresses 2: there's more than one {name} column"]
}

// Goes across the whole map and back, `count` times.
fn zigzag(count: Int) -> Text {
  "id,street,geometry\n1,A,\"LINESTRING (1e9 0{", -1e9 0, 1e9 0".repeat(count)})\"\n"
}

test "a segment that's too long to measure in millimetres is refused" {
  expect problems(zigzag(250), no_addresses) == []
  expect problems(zigzag(each(251, 6000)), no_addresses)
    == ["streets 2: geometry is longer than 1e12 metres"]
}

test "in any town, each row reaches the street that it names, however that's spelled" (
  seed: u64,
  has_gates: Bool,
) {
  town = make_town(seed, has_gates)
  registry = read_registry(town.streets_csv, town.addresses_csv)
  expect registry.streets.size == town.streets.size and registry.repeats == town.repeats
  for truth in town.streets {
    street = registry.streets.first_where(found => {
      found.locality == truth.locality and found.name == truth.name
    }) else panic("{truth.name} is missing")

    expect Map.of(street.segments, segment => (segment.id, spots_of(segment.line)))
      == Map.of(truth.segments, segment => (segment.id, segment.line))
    expect Map.of(street.addresses, address => (address.label, spot_of(address.position)))
      == Map.of(truth.houses, house => (house.label, house.spot))
    expect Map.of(
      street.addresses,
      address => (address.label, address.gate.map(gate => spot_of(gate))),
    ) == Map.of(truth.houses, house => (house.label, house.gate))
  }
}

test "spellings of one name match, and names that are only alike don't" {
  for (one, other, is_same) in [
    ("Ash,Mill Road", "ASH , mill\u{a0} road", true),
    ("Ash,Rue \u{c9}mile", "Ash,rue e\u{301}mile", true),
    ("Ash,Rue \u{c9}mile", "Ash,Rue Emile", false),
    ("Ash,Mill Road", "Ash,Millroad", false),
    ("Ash,Mill Road", "Ash Mill,Road", false),
    ("Ash,Mill Road", ",Mill Road", false),
  ] {
    registry = read_registry(
      "locality,street,id,geometry\n{one},1,\"LINESTRING (0 0, 100 0)\"\n",
      "locality,street,number,x,y\n{other},1,5,9\n",
    )
    expect (registry.streets.size == 1) == is_same
  }
}

test "a row with a stray comma doesn't hide the bad rows after it" {
  expect problems(high_street, no_addresses + "Mill Lane, North,1,5,9\nA,3,east,0\n") == [
    "addresses 2: {csv.ErrorKind.wrong_cell_count.message()}",
    "addresses 3: x and y have to be metres, between -1e9 and 1e9",
  ]
}

test "other columns are ignored, even two with the same name" {
  expect problems(high_street, "street,number,note,x,y,Note\nHigh Street,1,a,5,9,b\n") == []
}

// A row of each file, with # for a number of its own.
table Sample | segment: Str                  | address: Str {
  good       | `#,A,"LINESTRING (0 0, 9 0)"` | "A,#,5,9"
  short      | "#,A"                         | "A,#,5"
  long       | "#,A,LINESTRING (0 0, 9 0)"   | "A, North,#,5,9"
  nameless   | `#,,"LINESTRING (0 0, 9 0)"`  | ",#,5,9"
  garbled    | "#,A,POINT (0 0)"             | "A,#,east,9"
}

type Extra = note | remark

test "exactly the bad rows are listed, wherever they are and whatever other columns there are" (
  samples: List<Sample>,
  extras: List<Extra>,
) {
  (headings, cells) = (extras.map(extra => "{extra.name},").join(""), "a,".repeat(extras.size))
  var streets = "{headings}id,street,geometry\n", addresses = "{headings}street,number,x,y\n"
  var bad_streets = List<Text>(), bad_addresses = List<Text>()
  for index, sample in samples {
    streets += "{cells}{sample.segment.replace("#", "{index}")}\n"
    addresses += "{cells}{sample.address.replace("#", "{index}")}\n"
    if sample is not :good { bad_addresses.push("addresses {index + 2}") }
    if sample is not :good | :nameless { bad_streets.push("streets {index + 2}") }
  }

  expect problems(streets, addresses).map(problem => Text(problem.cut(':').0))
    == bad_streets + bad_addresses
}
