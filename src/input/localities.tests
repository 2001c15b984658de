const streets = """
  id,locality,street,geometry
  1,Long Vale,Farm Road,"LINESTRING (0 0, 100 0)"
  2,Bypass,,"LINESTRING (0 9, 100 9)"

  """

const addresses = "locality,street,number,x,y\n\u{c9}cluse,Quay,1,5,9\n"
const header = "locality,max_error,max_setback\n"

fn problems(limits_csv: Str, addresses_csv: Str = addresses) -> List<Text> {
  _ = read_limits(limits_csv, streets, addresses_csv) catch e {
    return e.problems.map(problem => "{problem.line}: {problem.message}")
  }

  []
}

test "a blank limit, or a locality that isn't listed, takes the command line's" {
  general = Allowed { error: 30_000, setback: each(none, 70_000) }
  rows =
    "note, MAX_SETBACK,locality,max_error\na,150,long  VALE,\nb, ,e\u{301}cluse, 1e1 \nc,,Bypass,\n"
  limits = Limits { general, listed: read_limits(rows, streets, addresses) }
  expect limits.allowed_in("Long Vale") == Allowed { error: 30_000, setback: 150_000 }
  expect limits.allowed_in("\u{c9}cluse") == Allowed { error: 10_000, setback: general.setback }
  expect limits.allowed_in(each("Bypass", "Longvale", "")) == general
}

test "a blank locality is only the streets that have none, and there have to be some" {
  listed = read_limits(header + " ,5,6\n", streets, addresses + ",Quay,1,5,9\n")
  limits = Limits { general: Allowed { error: 30_000 }, listed }
  expect limits.allowed_in("") == Allowed { error: 5000, setback: 6000 }
  expect limits.allowed_in("Long Vale") == limits.general
  expect problems(header + ",5,6\n") == ["2: no segment or address has a blank locality"]
}

test "files with no locality column have just the blank locality" {
  (roads, houses) = ("id,street,geometry\n", "street,number,x,y\nQuay,1,5,9\n")
  expect read_limits(header + ",5,\n", roads, houses).size == 1
  expect read_limits(header + "Quay,5,\n", roads, houses) fails BadInput { .. }
}

test "every bad row is reported" {
  refusal = "has to be more than 0 and at most 1e9 metres, with at most 3 decimal places"
  expect problems(header + "Long Vale,0,\nLONG VALE,5,\nLong Vail,5,\nBypass,5\n\u{c9}cluse,,far\n")
    == [
      "2: max_error {refusal}",
      "3: the locality LONG VALE is also on line 2",
      "4: no segment or address has the locality Long Vail",
      "5: {csv.ErrorKind.wrong_cell_count.message()}",
      "6: max_setback {refusal}",
    ]
  expect problems(header + "Bypass,5,\n\"Long Vale,5,\n").size == 1
}

test "each column has to be there just once" {
  expect problems(header) == []
  expect problems("") == ["1: there's no locality column"]
  expect problems("locality,max_error\n") == ["1: there's no max_setback column"]
  expect problems("Max_Error," + header) == ["1: there's more than one max_error column"]
}

test "a limit isn't blamed for a bad row in another file" {
  row = each("Hill,Quay,,east,9", "Hill,Quay, North,1,5,9", "\"Hill,Quay,1,5,9")
  expect problems(header + "Hill,5,\n", "{addresses}{row}\n") == []
}
