// The output folder gets all three files or none, and nothing that's there is lost.
import server/scenarios {
  CommandResult, check_all_or_nothing, check_concurrent, read_file, run_command, write_file,
}
import ./testing/command { default_streets, has_written_nothing, short_lane, two_houses, with_tool }

test "a folder that isn't empty is refused, and is left as it was" with scenarios {
  with_tool(() => {
    write_file("streets.csv", short_lane)
    write_file("addresses.csv", two_houses)
    write_file("out/keep.txt", "Keep this.\n")
    expect run_command("streets.csv addresses.csv --out out") == CommandResult {
      exit_code: 3,
      stderr: "street-ranges: can't write out: it already exists\n",
    }

    expect has_written_nothing() and read_file("out/keep.txt") == "Keep this.\n"
  })
}

test "what's already there isn't replaced" with scenarios {
  with_tool(() => {
    expect run_command("streets.csv addresses.csv -o out").exit_code == 0
    before = read_file("out/ranges.csv")
    expect run_command("streets.csv addresses.csv -o out --max-error 1").exit_code == 3
    expect run_command("streets.csv addresses.csv -o streets.csv").exit_code == 3
    expect read_file("out/ranges.csv") == before and read_file("streets.csv") == default_streets
  })
}

test "whatever fails, the folder has all three files or isn't there" with scenarios {
  with_tool(() => check_all_or_nothing("streets.csv addresses.csv -o out"))
}

test "two runs at once don't mix their files" with scenarios {
  command = "streets.csv addresses.csv -o out"
  with_tool(() => check_concurrent(command, "{command} --max-error 6", busy: ["busy"]))
}
