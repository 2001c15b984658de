// The examples in README.md run as they're shown.
import server/scenarios { read_file, run_command, write_file }
import ./testing/command { with_tool, written_rows }

const readme: [u8] = embed "../README.md"
const example_streets: [u8] = embed "../example/streets.csv"
const example_addresses: [u8] = embed "../example/addresses.csv"
const valley = embed "../example/valley/"

// True if README.md has the text as an indented block.
fn shows(text: Str) -> Bool {
  readme.contains("\n\n{text.lines().map(line => "    {line}\n").join("")}\n")
}

test "the example reads, writes and prints what README.md says" with scenarios {
  with_tool(() => {
    write_file("streets.csv", example_streets)
    write_file("addresses.csv", example_addresses)
    run = run_command("streets.csv addresses.csv --out out --max-error 30")
    expect shows(run.stdout)
    expect shows(example_addresses.utf8_lossy().lines().first_items(5).join("\n"))
    for path in ["streets.csv", "out/ranges.csv", "out/exceptions.csv"] {
      expect shows(read_file(path) else panic("{path} is missing"))
    }

    _ = run_command("streets.csv addresses.csv --out lettered --max-error 30 --drop-letters")
    expect written_rows("lettered/errors.csv").has(",High Street,6A,h1,1,right,50,0,26.249,8")
    expect written_rows("lettered/exceptions.csv").size == 2
  })
}

test "the example of town and country prints what README.md says" with scenarios {
  with_tool(() => {
    for (name, bytes) in valley { write_file(name, bytes) }
    run = run_command("streets.csv addresses.csv --out out --limits limits.csv")
    expect shows(run.stdout)
    expect shows(read_file("limits.csv") else panic("it's in the example"))
    expect written_rows("out/exceptions.csv")
      == ["Ashby,High Street,4,60,-45,h1,60,right,far_from_street,,"]
  })
}
