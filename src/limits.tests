// The limits that --max-error, --max-setback and --limits set.
import server/scenarios { CommandResult, read_file, run_command, write_file }
import ./testing/command {
  farm_road, has_written_nothing, limits_header, short_lane, summary_of, two_houses, with_tool,
  written_rows,
}

test "--max-error sets the allowed distance" with scenarios {
  with_tool(() => {
    expect run_command("streets.csv addresses.csv -o out --max-error 11.5").exit_code == 0
    expect written_rows("out/errors.csv").size == 2
    for wrong in ["0", "-1", "far"] {
      expect run_command("streets.csv addresses.csv -o other --max-error={wrong}").exit_code == 2
    }
  })
}

test "a limit of 0 is refused, and nothing is written" with scenarios {
  with_tool(() => {
    write_file("streets.csv", short_lane)
    write_file("addresses.csv", two_houses)
    expect run_command("streets.csv addresses.csv --out out --max-error 0") == CommandResult {
      exit_code: 2,
      stderr: "street-ranges: --max-error must be more than 0 and at most 1000000000 (see --help)\n",
    }

    expect has_written_nothing()
  })
}

test "--max-setback lets houses stand far back, and the errors are still to the house"
    with scenarios {
  farms = """
    street,number,x,y
    Farm Road,1,1000,1080
    Farm Road,3,1300,1120
    Farm Road,5,1530,1040
    Farm Road,7,1750,1150
    Farm Road,9,2000,1060
    Farm Road,2,1500,849.999
    """
  with_tool(() => {
    expect summary_of(farm_road, farms, "--max-setback 150").last_items(2) == [
      "position error mean 94.0 m, 95% within 150.0 m, largest 150.0 m",
      "along the street mean 16.0 m, 95% within 50.0 m, largest 50.0 m",
    ]
    expect written_rows("out/ranges.csv")
      == [`,Farm Road,a,1,0,1000,1,9,odd,0,,,,,"LINESTRING (1000 1000, 2000 1000)"`]
    expect written_rows("out/exceptions.csv")
      == [",Farm Road,2,1500,849.999,a,500,right,far_from_street"]
  })
}

test "--max-setback may be less than --max-error, and takes the same values" with scenarios {
  houses = """
    street,number,x,y
    Farm Road,1,1000,1010
    Farm Road,3,1250,1020
    Farm Road,5,1900,1010
    Farm Road,7,1750,1015
    Farm Road,9,2000,1010
    Farm Road,2,1500,970
    """
  with_tool(() => {
    expect summary_of(farm_road, houses, "--max-setback 20")
      .has("position error mean 13.8 m, 95% within 20.0 m, largest 20.0 m")
    expect written_rows("out/exceptions.csv") == [
      ",Farm Road,5,1900,1010,a,900,left,wrong_place",
      ",Farm Road,2,1500,970,a,500,right,far_from_street",
    ]
    for wrong in ["0", "-1", "far", "0.0001", "1000000001"] {
      expect run_command("streets.csv addresses.csv -o other --max-setback={wrong}").exit_code == 2
    }
  })
}

test "a house that's the least bit over 50 m back is only far_from_street by a setback limit"
    with scenarios {
  road = "id,street,geometry\na,Mill Lane,\"LINESTRING (0 0, 1000 0.001)\"\n"
  house = "street,number,x,y\nMill Lane,1,999.999,50.001\n"
  (options, reason) = each(("", "no_range"), ("--max-setback 50", "far_from_street"))
  with_tool(() => {
    _ = summary_of(road, house, options)
    expect written_rows("out/exceptions.csv")
      == [",Mill Lane,1,999.999,50.001,a,999.999,left,{reason}"]
  })
}

const three_high_streets = """
  id,locality,street,geometry
  t,Town,High Street,"LINESTRING (1000 1000, 1100 1000)"
  v,Long Vale,High Street,"LINESTRING (1000 3000, 2000 3000)"
  h,Hill,High Street,"LINESTRING (1000 5000, 1100 5000)"
  """

const town_and_country = """
  locality,street,number,x,y
  Town,High Street,1,1000,1008
  Town,High Street,3,1050,1012
  Town,High Street,5,1100,1008
  Long Vale,High Street,1,1000,3100
  Long Vale,High Street,3,1525,3060
  Long Vale,High Street,5,2000,3140
  Hill,High Street,1,1000,5025
  Hill,High Street,3,1050,5040
  Hill,High Street,5,1100,5030

  """

test "--limits gives each locality its own limits" with scenarios {
  with_tool(() => {
    write_file("limits.csv", limits_header + "TOWN,10,\nlong  vale,,150\n")
    expect summary_of(three_high_streets, town_and_country, "--max-error 30 --limits limits.csv")
      .has("position error mean 53.7 m, 95% within 140.0 m, largest 140.0 m")
    expect written_rows("out/exceptions.csv") == [
      "Town,High Street,3,1050,1012,t,50,left,far_from_street",
      "Hill,High Street,3,1050,5040,h,50,left,far_from_street",
    ]
  })
}

test "bad limits are listed after any other bad rows, and nothing is written" with scenarios {
  command = "streets.csv addresses.csv -o out --max-error 30 --limits limits.csv"
  unknown = "street-ranges: limits.csv:3: no segment or address has the locality Long Vail\n"
  with_tool(() => {
    write_file("streets.csv", three_high_streets)
    write_file("addresses.csv", town_and_country)
    write_file("limits.csv", limits_header + "Town,10,\nLong Vail,,150\n")
    expect run_command(command) == CommandResult { exit_code: 1, stderr: unknown }

    write_file("addresses.csv", town_and_country + "Hill,High Street,,0,0\n")
    expect run_command(command) == CommandResult {
      exit_code: 1,
      stderr: "street-ranges: addresses.csv:11: number is blank\n" + unknown,
    }

    expect run_command("streets.csv addresses.csv -o out --limits x")
      == CommandResult { exit_code: 2, stderr: "street-ranges: \"x\": no such file or folder\n" }
    expect read_file("out/ranges.csv") is none
  })
}

test "a limit in the file is refused or taken just as the option's would be" with scenarios {
  value = each(
    "12",
    "+11.999",
    "1.2e1",
    "12.0000",
    ".001",
    "12.",
    "1e9",
    "0",
    "-1",
    "12.0001",
    "1000000000.001",
    "inf",
    "12m",
  )
  (option, row) = each(("max-error", ",{value},"), ("max-setback", ",,{value}"))
  with_tool(() => {
    write_file("limits.csv", limits_header + row)
    by_option = run_command("streets.csv addresses.csv -o one --{option}={value}")
    by_file = run_command("streets.csv addresses.csv -o other --limits limits.csv")
    expect [(0, 0), (2, 1)].has((Int(by_option.exit_code), Int(by_file.exit_code)))
    expect by_file.stdout == by_option.stdout
  })
}
