// These tests run the real main on a simulated machine.
import server/scenarios { CommandResult, run_command, start_command }
import ./sample

fn with_tool(scene: fn()) {
  scenarios.run(main, autostart: false, files: [("airport.json", sample.text)], scene)
}

const sample_rules = """
  Aircraft types, narrowest first
    small, medium, large

  What each stand can take
    1: any type
    2: small, medium
      too close to wall: large
    remote: any type

  Blocking rules
    large on 1 blocks medium on 2

  """

test "the report comes from a file or from standard input" with scenarios {
  with_tool(() => {
    expect run_command("report airport.json") == CommandResult { stdout: sample_rules }
    expect run_command("report -", input: sample.text) == CommandResult { stdout: sample_rules }
  })
}

test "a mistake in the airport exits with 1, and prints no table" with scenarios {
  with_tool(() => {
    expect run_command("report -", input: sample.text.replace("450", "-450")) == CommandResult {
      exit_code: 1,
      stderr: "standclear: line 5: aircraft[2].clearance: must be 0 to 2147483647\n",
    }

    scenarios.write_file("latin", [u8(0xe9)][..])
    expect run_command("report latin")
      == CommandResult { exit_code: 1, stderr: "standclear: the airport file isn't UTF-8\n" }
  })
}

test "a missing file or a wrong option exits with 2" with scenarios {
  with_tool(() => {
    expect run_command("report x")
      == CommandResult { exit_code: 2, stderr: "standclear: \"x\": no such file or folder\n" }
    expect run_command("report airport.json --margin 0").exit_code == 2
    expect run_command("--help").stdout.contains("usage")
  })
}

test "a reader that goes away ends the tool with 141" with scenarios {
  with_tool(() => {
    process = start_command("report airport.json")
    process.close_output()
    expect process.wait_for_exit(1m) == 141
  })
}
