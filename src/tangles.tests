// Generated streets on a coarse grid, which are full of ties, loops, hairpins and muddled numbers.
// The model here uses none of the program's geometry or numbering.
import tasks
import ./geometry { Line, Point, Side }
import ./input/registry { read_registry }
import ./outcome { Allowed }
import ./plan { condense }
import ./routing { Piece }
import ./street { Address, Segment, Street }
import ./testing/samples { plain_address }
import ./testing/survey { can_walk, nearest_places, spot_of, spots_of }

type Cell = Int where 0 <= it <= 8
type SmallNumber = Int where 0 <= it <= 24

// The grid's spacing and the allowed distance, in millimetres.
table Scale | spacing: Int | allowed: Int {
  tiny      | 1            | 3
  cramped   | 150          | 400
  town      | 10_000       | 25_000
  generous  | 10_000       | 500_000
}

fn on_grid(cell: (Cell, Cell), scale: Scale) -> Point {
  Point { x: cell.0 * scale.spacing, y: cell.1 * scale.spacing }
}

fn tangle(
  paths: [List<(Cell, Cell)>],
  houses: Map<SmallNumber, (Cell, Cell)>,
  scale: Scale,
) -> Street {
  var street = Street { locality: "", name: "Tangle" }
  for path in paths.first_items(3) {
    line = Line.through(path.first_items(6).map(cell => on_grid(cell, scale))) else continue
    street.segments.push(Segment { id: "s", line })
  }

  for number, cell in houses {
    street.addresses.push(plain_address(number, on_grid(cell, scale)))
  }

  street
}

fn distance_between(a: Point, b: Point) -> F64 { F64(a.x - b.x).hypot(F64(a.y - b.y)) }

// How far the house is from the point that's `share` of the way along the piece.
fn model_error(piece: Piece, share: F64, house: Point) -> F64 {
  var left = piece.line.legs.sum(leg => distance_between(leg.start, leg.end)) * share
  for leg in piece.line.legs {
    part = left / distance_between(leg.start, leg.end)
    if part <= 1.0 + 1e-9 {
      x = F64(leg.start.x) + F64(leg.end.x - leg.start.x) * part
      y = F64(leg.start.y) + F64(leg.end.y - leg.start.y) * part
      return (x - F64(house.x)).hypot(y - F64(house.y))
    }

    left -= distance_between(leg.start, leg.end)
  }

  panic("a share is at most the whole")
}

// Lists each range's numbers, with their piece, their share of the way along it, and their side.
fn model_claims(pieces: [Piece]) -> List<(Int, Int, F64, Side)> {
  var claims = List<(Int, Int, F64, Side)>()
  for index, piece in pieces {
    for (side, ends) in [(Side.left, piece.left), (Side.right, piece.right)] {
      range = ends else continue
      gap = range.last - range.first
      for offset in 0..=gap.abs() by if gap % 2 == 0 { 2 } else { 1 } {
        share = if gap == 0 { 0.5 } else { F64(offset) / F64(gap.abs()) }
        claims.push((range.first + offset * gap.sign(), index, share, side))
      }
    }
  }

  claims
}

test "any street is condensed, with each number claimed once, near its house and on its side" (
  paths: List<List<(Cell, Cell)>>,
  houses: Map<SmallNumber, (Cell, Cell)>,
  scale: Scale,
) {
  street = tangle(paths, houses, scale)
  plan = condense(street, Allowed { error: scale.allowed })
  claims = model_claims(plan.ranges.pieces)
  expect Set.of(claims.map(found => found.0)).size == claims.size

  for entry in plan.entries {
    if entry.outcome is :exception(_) { continue }
    (_, index, share, side) = claims.first_where(found => found.0 == entry.address.number)
      else panic("no range has this address")

    // Rounding a point to the millimetre moves it by less than one.
    expect model_error(plan.ranges.pieces[index], share, entry.address.position)
      < F64(scale.allowed) + 1.0

    lines = street.segments.map(segment => spots_of(segment.line))
    (own, house) = (lines[plan.ranges.pieces[index].segment], spot_of(entry.address.position))
    step = F64(scale.spacing) / 1000.0
    expect nearest_places(lines, own, house)
      .any(place => can_walk(lines, own, place, side, house, step))
  }
}

test "the pieces of a segment join up from its start to its end" (
  paths: List<List<(Cell, Cell)>>,
  houses: Map<SmallNumber, (Cell, Cell)>,
  scale: Scale,
) {
  street = tangle(paths, houses, scale)
  plan = condense(street, Allowed { error: scale.allowed })
  for index, segment in street.segments {
    var reached = segment.line.legs[0].start
    for piece in plan.ranges.pieces.filter(piece => piece.segment == index) {
      for leg in piece.line.legs {
        expect leg.start == reached
        reached = leg.end
      }
    }

    expect reached == segment.line.points().last()
  }
}

test "a damaged file is refused or condensed, with no panic or hang" (
  damages_streets: Bool,
  position: u8,
  new_byte: u8?,
) {
  var streets = copy "id,street,geometry\n1,A,\"LINESTRING (0 0, 90 0, 90 1e2)\"\n".bytes
  var addresses = copy "street,number,x,y\nA,1,5,9\nA,3,20.5,9\nA,3a,22,9\nA,4,95,80\n".bytes
  edit file = if damages_streets { streets } else { addresses }
  index = Int(position) % file.size
  if new_byte is some(byte) { file[index] = byte } else { file.truncate(index) }

  registry = read_registry(streets.utf8_lossy(), addresses.utf8_lossy()) catch _ { return }
  _ = tasks.isolated(
    limits: tasks.Limits { cpu: :total(1s), memory: 1 << 28 },
    () => registry.streets.sum(street => condense(street, Allowed { error: 50_000 }).entries.size),
  )
}
