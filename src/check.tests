import server/scenarios { CommandResult, run_command }
import ./airport_json { body, in_a_row, stand }
import ./main { with_tool }
import ./sample { big_jet, dart }

// Big jets are exactly clear on 1 and 2, and a centimeter short on 2 and 3. Stand 4 can't take one.
const row_of_stands = airport_json.file(
  [dart, big_jet],
  [
    stand("1", (0, 0)),
    stand("2", (6500, 0)),
    stand("3", (12999, 0)),
    stand("3 rear", (12999, -2500)),
    stand("4", (19399, 0)),
  ],
  [
    body("Service road", 100, [(18000, -5400), (25000, -5400)]),
    body("Mast", 100, [(22500, -5000)]),
  ],
)

const plan_header = "flight,type,stand,on,off\n"

fn checked(plan: Str, options: Str = "", airport: Str = row_of_stands) -> CommandResult {
  scenarios.write_file("row.json", airport)
  run_command("check row.json - {options}", input: plan)
}

test "a plan passes if visits are exactly clear, or one comes as another goes" with scenarios {
  with_tool(() => {
    plan = """
      flight,type,stand,on,off
      XA1,big jet,1,2027-03-01 06:00,2027-03-01 08:00
      XA2,big jet,2,2027-03-01 06:00,2027-03-01 08:00
      XA3,big jet,3,2027-03-01 08:00,2027-03-01 09:00
      XA4,dart,2,2027-03-01 08:00,2027-03-01 09:00

      """
    stdout = "Visits with a problem: 0 of 4\n"
    expect checked(plan) == CommandResult { exit_code: 0, stdout }
  })
}

test "a plan may have no visits" with scenarios {
  with_tool(() => {
    expect checked(plan_header)
      == CommandResult { exit_code: 0, stdout: "Visits with a problem: 0 of 0\n" }
  })
}

test "the buffer holds a stand into the next year, but isn't printed" with scenarios {
  with_tool(() => {
    plan = """
      flight,type,stand,on,off
      XA1,big jet,2,2027-12-31 22:00,2027-12-31 23:55
      XA2,big jet,3,2028-01-01 00:04,2028-01-01 02:00
      XA3,dart,2,2028-01-01 00:05,2028-01-01 01:00

      """
    stdout = """
      Line 2: XA1, "big jet" on 2, 2027-12-31 22:00 to 2027-12-31 23:55
        clashes with line 3: XA2, "big jet" on 3: 499.0 cm apart, and 500 cm is required
        could use: 1

      Line 3: XA2, "big jet" on 3, 2028-01-01 00:04 to 2028-01-01 02:00
        clashes with line 2: XA1, "big jet" on 2: 499.0 cm apart, and 500 cm is required
        could use: 1, "3 rear"

      Visits with a problem: 2 of 3

      """
    expect checked(plan, "--buffer 10") == CommandResult { exit_code: 4, stdout }
  })
}

test "a visit on a stand that can't take it lists the obstacles, and then its clashes"
    with scenarios {
  with_tool(() => {
    plan = """
      flight,type,stand,on,off
      XA1,big jet,4,2027-03-01 06:00,2027-03-01 09:00
      XA2,dart,4,2027-03-01 08:00,2027-03-01 10:00
      XA3,big jet,3,2027-03-01 05:00,2027-03-01 07:00

      """
    stdout = """
      Line 2: XA1, "big jet" on 4, 2027-03-01 06:00 to 2027-03-01 09:00
        too close to Service road
        too close to Mast
        clashes with line 3: XA2, dart on 4: same stand
        clashes with line 4: XA3, "big jet" on 3: 400.0 cm apart, and 500 cm is required
        could use: 1

      Line 3: XA2, dart on 4, 2027-03-01 08:00 to 2027-03-01 10:00
        clashes with line 2: XA1, "big jet" on 4: same stand
        could use: 1, 2, 3, "3 rear"

      Line 4: XA3, "big jet" on 3, 2027-03-01 05:00 to 2027-03-01 07:00
        clashes with line 2: XA1, "big jet" on 4: 400.0 cm apart, and 500 cm is required
        could use: 1, 2, "3 rear"

      Visits with a problem: 3 of 3

      """
    expect checked(plan) == CommandResult { exit_code: 4, stdout }
  })
}

test "a clash says if the outlines cross, or one is inside the other" with scenarios {
  with_tool(() => {
    plan = """
      flight,type,stand,on,off
      XA1,big jet,3,2027-03-01 06:00,2027-03-01 12:00
      XA2,dart,3 rear,2027-03-01 06:30,2027-03-01 07:30
      XA3,big jet,3 rear,2027-03-01 10:00,2027-03-01 11:00
      XA4,dart,1,2027-03-01 11:59,2027-03-01 13:00

      """
    stdout = """
      Line 2: XA1, "big jet" on 3, 2027-03-01 06:00 to 2027-03-01 12:00
        clashes with line 3: XA2, dart on "3 rear": one outline lies inside the other
        clashes with line 4: XA3, "big jet" on "3 rear": the outlines touch or cross
        could use: 2

      Line 3: XA2, dart on "3 rear", 2027-03-01 06:30 to 2027-03-01 07:30
        clashes with line 2: XA1, "big jet" on 3: one outline lies inside the other
        could use: 1, 2, 4

      Line 4: XA3, "big jet" on "3 rear", 2027-03-01 10:00 to 2027-03-01 11:00
        clashes with line 2: XA1, "big jet" on 3: the outlines touch or cross
        could use: 1

      Visits with a problem: 3 of 4

      """
    expect checked(plan) == CommandResult { exit_code: 4, stdout }
  })
}

test "a stand's clearance counts in a plan's obstacles, clashes and offers" with scenarios {
  with_tool(() => {
    plan = """
      flight,type,stand,on,off
      XA1,jet,1,2027-03-01 06:00,2027-03-01 07:00
      XA2,jet,2,2027-03-01 06:30,2027-03-01 08:00
      XA3,jet,4,2027-03-01 07:30,2027-03-01 09:00
      XA4,dart,,2027-03-01 06:00,2027-03-01 07:00

      """
    stdout = """
      Line 2: XA1, jet on 1, 2027-03-01 06:00 to 2027-03-01 07:00
        clashes with line 3: XA2, jet on 2: 550.0 cm apart, and 600 cm is required
        could use: 3

      Line 3: XA2, jet on 2, 2027-03-01 06:30 to 2027-03-01 08:00
        clashes with line 2: XA1, jet on 1: 550.0 cm apart, and 600 cm is required
        could use: 3

      Line 4: XA3, jet on 4, 2027-03-01 07:30 to 2027-03-01 09:00
        too close to Mast
        could use: 3

      Line 5: XA4, dart with no stand, 2027-03-01 06:00 to 2027-03-01 07:00
        could use: 3, 4

      Visits with a problem: 4 of 4

      """
    scenarios.write_file("plan.csv", plan)
    expect run_command("check - plan.csv", input: sample.unguided_stands)
      == CommandResult { exit_code: 4, stdout }
  })
}

test "no stand may be free, from the first minute that can be written to the last" with scenarios {
  with_tool(() => {
    plan = """
      flight,type,stand,on,off
      XA1,big jet,,0000-01-01 00:00,9999-12-31 23:59
      XA2,dart,1,0000-01-01 00:00,0000-01-01 00:01
      XA3,big jet,3,9999-12-31 23:58,9999-12-31 23:59
      """
    expect checked(plan, "--buffer 1440").stdout == """
      Line 2: XA1, "big jet" with no stand, 0000-01-01 00:00 to 9999-12-31 23:59
        no stand is free

      Visits with a problem: 1 of 3

      """
  })
}

test "a spreadsheet's unallocated visits are offered stands" with scenarios {
  lines = [
    "\u{feff}stand,note,off,on,type,flight",
    `2,"late,`,
    `towed in",2028-03-01T06:00,2028-02-28T22:00,big jet,XA 1`,
    "",
    ",,,,,",
    `,,2028-02-29T13:00,2028-02-29T12:00,"big jet",XA 1`,
    ",,2028-02-29 13:00,2028-02-29 12:00,dart,XA2",
  ]
  with_tool(() => {
    scenarios.write_file("plan.csv", lines.join("\r\n") + "\r\n")
    stdout = """
      Line 6: "XA 1", "big jet" with no stand, 2028-02-29 12:00 to 2028-02-29 13:00
        could use: 1, "3 rear"

      Line 7: XA2, dart with no stand, 2028-02-29 12:00 to 2028-02-29 13:00
        could use: 1, 3, "3 rear", 4

      Visits with a problem: 2 of 3

      """
    expect run_command("check - plan.csv", input: row_of_stands)
      == CommandResult { exit_code: 4, stdout }
  })
}

const two_stands = in_a_row([dart], [(0, none), (6500, none)])

test "ditto marks that would join two rows are refused, at the first of them" with scenarios {
  in_last_column = `
    flight,type,stand,on,off,note
    X0,dart,2,2027-03-01 06:00,2027-03-01 07:00,charter
    X1,dart,1,2027-03-01 06:00,2027-03-01 07:00,"
    X2,dart,1,2027-03-01 06:30,2027-03-01 08:00,"

    `
  in_second_column = `
    flight,note,type,stand,on,off
    X0,"two
    lines",dart,2,2027-03-01 06:00,2027-03-01 07:00
    X1,",dart,1,2027-03-01 06:00,2027-03-01 07:00
    X2,",dart,1,2027-03-01 06:30,2027-03-01 08:00

    `
  (plan, line) = each((in_last_column, 3), (in_second_column, 4))
  with_tool(() => {
    result = checked(plan.replace("\n", each("\n", "\r\n")), airport: two_stands)
    expect result.exit_code == 1 and result.stdout == ""
    expect result.stderr.starts_with("standclear: plan line {line}: ")
  })
}

test "other quoted cells may hold line breaks, commas and quotes" with scenarios {
  plan = `
    flight,type,stand,on,off,note
    X1,dart,1,2027-03-01 06:00,2027-03-01 07:00,"late,
    , ask the tower
    "
    X2,dart,1,2027-03-01 06:30,2027-03-01 08:00,", and fuel"
    X3,dart,2,2027-03-01 07:00,2027-03-01 09:00,""""

    `
  stdout = """
    Line 2: X1, dart on 1, 2027-03-01 06:00 to 2027-03-01 07:00
      clashes with line 5: X2, dart on 1: same stand
      could use: 2

    Line 5: X2, dart on 1, 2027-03-01 06:30 to 2027-03-01 08:00
      clashes with line 2: X1, dart on 1: same stand
      no stand is free

    Visits with a problem: 2 of 3

    """
  with_tool(() => {
    expect checked(plan, airport: two_stands) == CommandResult { exit_code: 4, stdout }
  })
}

test "a plan's first mistake exits with 1, and prints no answer" with scenarios {
  impossible = """
    XA1,big jet,4,2027-03-01 06:00,2027-03-01 08:00
    XA2,dart,1,2027-02-29 06:00,2027-03-01 08:00
    XA3,dart,9,2027-03-01 06:00,2027-03-01 08:00
    """
  (rows, line) = each((impossible, 3), ("XA1,dart,1,2027-03-01 06:00,2027-03-01 06:00", 2))
  with_tool(() => {
    scenarios.write_file("row.json", row_of_stands)
    scenarios.write_file("plan.csv", "{plan_header}{rows}\n")
    result = run_command("check row.json plan.csv")
    expect result.exit_code == 1 and result.stdout == ""
    expect result.stderr.lines() is [only] and only.starts_with("standclear: plan line {line}: ")
  })
}

test "the airport's mistake comes before anything that's wrong with the plan" with scenarios {
  with_tool(() => {
    scenarios.write_file("wrong.csv", "flight\n")
    input = sample.text.replace("450", "-450")
    expect run_command("check - {each("wrong.csv", "missing.csv")}", input: input)
      == run_command("report -", input: input)
  })
}

test "check exits with 2 for a wrong buffer, a missing plan or two dashes" with scenarios {
  with_tool(() => {
    expect checked(plan_header, "--buffer {each("-1", "1441", "1.5", "10m")}").exit_code == 2
    expect run_command("check airport.json x")
      == CommandResult { exit_code: 2, stderr: "standclear: \"x\": no such file or folder\n" }
    expect run_command("check - -", input: sample.text) == CommandResult {
      exit_code: 2,
      stderr: "standclear: the airport and the plan can't both be standard input\n",
    }
  })
}
