// Runs the real main on a simulated machine, and tests what its commands share. The tests of each
// command are beside its module: report, full_table, draw, check, and compass for `heading`.
import server/scenarios { CommandResult, run_command, start_command }
import ./airport_json { body, in_a_row }
import ./sample { dart, fenced }

pub fn with_tool(scene: fn()) {
  scenarios.run(main, autostart: false, files: [("airport.json", sample.text)], scene)
}

// Returns the output of a command that succeeds.
pub fn printed(command: Str, input: Str = "") -> Text {
  result = run_command(command, input: input)
  expect result.exit_code == 0 and result.stderr == ""
  result.stdout
}

test "the help says what each command does" with scenarios {
  with_tool(() => {
    commands = printed("--help").lines()[2..].filter(line => not line.contains("--help"))
    expect commands.size == 5
    for line in commands { expect line.trim().contains("  ") }
  })
}

test "a missing file or a wrong option exits with 2" with scenarios {
  with_tool(() => {
    expect run_command("report x")
      == CommandResult { exit_code: 2, stderr: "standclear: \"x\": no such file or folder\n" }
    expect run_command("report airport.json --margin 0").exit_code == 2
    expect printed("--help").contains("usage")
  })
}

test "a reader that goes away ends the tool with 141" with scenarios {
  with_tool(() => {
    process = start_command("report airport.json")
    process.close_output()
    expect process.wait_for_exit(1m) == 141
  })
}

test "a mistake in the airport exits with 1, and prints no table" with scenarios {
  command = each("report -", "table -", "draw - 1 small wall")
  with_tool(() => {
    expect run_command(command, input: sample.text.replace("450", "-450")) == CommandResult {
      exit_code: 1,
      stderr: "standclear: line 5: aircraft[2].clearance: must be 0 to 2147483647\n",
    }
  })
}

test "a mistake in a stand's clearance exits with 1, and prints no table" with scenarios {
  (value, reason) = each(("-1", "must be 0 to 2147483647"), ("null", "is null"))
  with_tool(() => {
    airport = in_a_row([dart], [(0, 600)]).replace("600", value)
    stderr = "standclear: line 1: stands[0].clearance: {reason}\n"
    expect run_command("table -", input: airport) == CommandResult { exit_code: 1, stderr }
  })
}

test "a solid obstacle can't cross itself" with scenarios {
  hangar = body("Hangar", 0, [(9000, 0), (9900, 900), (9900, 0), (9000, 900)])
  with_tool(() => {
    result = run_command("table -", input: in_a_row([dart], [(0, none)], [hangar]))
    expect result.exit_code == 1 and result.stdout == ""
    expect result.stderr.starts_with(`standclear: obstacle "Hangar": the outline meets itself`)
  })
}

test "an aircraft can't be open" with scenarios {
  open_dart = dart.replace("]]", `]], "open": true`)
  with_tool(() => {
    result = run_command("table -", input: fenced([(0, 9)], aircraft: [open_dart]))
    expect result.exit_code == 1 and result.stdout == ""
  })
}

test "every command refuses an aircraft that's drawn far from its [0, 0]" with scenarios {
  airport = `
    {
      "aircraft": [
        {"name": "north-east", "clearance": 300, "outline": [[2000, 3000], [3000, 1000], [1000, 1000]]},
        {"name": "south-west", "clearance": 300, "outline": [[-2000, -1000], [-1000, -3000], [-3000, -3000]]},
        {"name": "stray", "clearance": 300, "outline": [[0, -1001], [1000, -3001], [-1000, -3001]]}
      ],
      "stands": [{"name": "1", "stop": [0, 0], "heading": {"cos": "1", "sin": "0"}}],
      "obstacles": []
    }
    `
  command = each("report -", "table -", "draw - 1 north-east Mast", "check - plan.csv")
  with_tool(() => {
    scenarios.write_file("plan.csv", "flight,type,stand,on,off\n")
    result = run_command(command, input: airport)
    expect result.exit_code == 1 and result.stdout == ""
    expect result.stderr.starts_with(
      `standclear: aircraft "stray": the outline is too far from [0, 0]`
    )
  })
}

test "a file that isn't UTF-8 is refused with the line of its first wrong byte" with scenarios {
  with_tool(() => {
    (before, some(after)) = sample.text.cut_text("remote") else panic("the sample has that stand")
    scenarios.write_file("latin", concat([before, "S", [u8(0xfc)][..], "d", after])[..])
    expect run_command("report latin") == CommandResult {
      exit_code: 1,
      stderr: "standclear: line 10: the airport file isn't UTF-8\n",
    }
  })
}

test "whichever byte of the file is damaged, a refusal names a line or an entry" (
  position: u16,
  byte: u8,
) with scenarios {
  var damaged = copy sample.text.bytes
  damaged[Int(position) % damaged.size] = byte
  with_tool(() => {
    scenarios.write_file("damaged", damaged[..])
    result = run_command("table damaged")
    if result.exit_code == 0 { return }
    expect result.exit_code == 1 and result.stdout == ""
    places = ["line ", `aircraft "`, `stand "`, `obstacle "`]
    expect places.any(place => result.stderr.starts_with("standclear: {place}"))
  })
}

test "with one or two corners, open changes nothing that's printed" with scenarios {
  command = each("report -", "table -", "draw - 1 dart Fence")
  outline: List<(i32, i32)> =
    each([(70, 310)], [(-900, 700), (800, 100)], [(-900, -700), (800, -100)])
  with_tool(() => {
    expect printed(command, fenced(outline)) == printed(command, fenced(outline, is_open: false))
  })
}

test "every length in the file may be as large as 32 bits allow" with scenarios {
  airport = `
    {
      "aircraft": [{"name": "vast", "clearance": M, "outline": [[M, M], [M, 0], [0, M]]}],
      "stands": [
        {"name": "1", "stop": [M, M], "heading": {"cos": "1", "sin": "0"}},
        {"name": "2", "stop": [-M, -M], "heading": {"cos": "-1", "sin": "0"}}
      ]
    }
    `.replace("M", "2147483647")
  with_tool(() => {
    // The distance is 3 × √2 × 2,147,483,647, whose square doesn't fit in 64 bits.
    verdict = "Allowed: 9111001495.6 cm apart, and 2147483647 cm is required"
    expect printed("draw - 1 vast 2 vast", airport).lines()[1].contains(verdict)
    expect printed("report - --margin 100000000000", airport).contains(verdict)
  })
}

test "the largest clearance reaches across the map, whichever stand is first" with scenarios {
  with_tool(() => {
    airport = in_a_row([dart], [(0, none), (2147483647, 2147483647)])
    command = each("report -", "draw - 1 dart 2 dart", "draw - 2 dart 1 dart")
    expect printed(command, airport)
      .contains("Conflict: 2147481647.0 cm apart, and 2147483647 cm is required")
  })
}
