import ./registry { no_addresses, problems }

test "longitudes and latitudes are refused" {
  expect problems("id,street,geometry\n1,A,\"LINESTRING (4.89 52.37, 4.9 52.38)\"\n", no_addresses)
    == ["streets 1: the coordinates look like degrees, but have to be metres on a map grid"]
  expect problems("id,street,geometry\n", no_addresses) == []
}

test "longitudes and latitudes are refused, even with a ferry that's several degrees long" {
  streets = """
    id,street,geometry
    1,A,"LINESTRING (4.89 52.37, 4.93 52.37)"
    2,B,"LINESTRING (4.89 52.37, 4.89 52.39)"
    3,Ferry,"LINESTRING (4.6 52.46, -1.4 55)"
    """
  expect problems(streets, no_addresses)
    == ["streets 1: the coordinates look like degrees, but have to be metres on a map grid"]
}

type Longitude = Int where -180 <= it < 180
type Latitude = Int where -90 <= it < 90

// Hundredths of a degree, each about a kilometre.
type RoadLength = Int where 1 <= it <= 50

// Two roads and a ferry to 0 0 leave each place.
fn roads_and_ferries(places: [(Longitude, Latitude, RoadLength)], units_per_degree: F64) -> Text {
  var streets = "id,street,geometry\n"
  for index, (longitude, latitude, hundredths) in places {
    (x, y, length) = (F64(longitude) + 0.5, F64(latitude), F64(hundredths) / 100.0)
    for part, (end_x, end_y) in [(x + length, y), (x, y + length), (0.0, 0.0)] {
      start = "{x * units_per_degree} {y * units_per_degree}"
      end = "{end_x * units_per_degree} {end_y * units_per_degree}"
      streets += "{index}-{part},A,\"LINESTRING ({start}, {end})\"\n"
    }
  }

  streets
}

test "any network of roads and ferries is refused in degrees, and accepted in metres" (
  places: List<(Longitude, Latitude, RoadLength)>,
) {
  expect problems(roads_and_ferries(places, 1.0), no_addresses).is_empty() == places.is_empty()
  expect problems(roads_and_ferries(places, 111_000.0), no_addresses) == []
}
