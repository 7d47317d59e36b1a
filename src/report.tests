import server/scenarios { run_command }
import ./airport_json { body, in_a_row }
import ./main { printed, with_tool }
import ./sample { big_jet, dart, fenced, perimeter }

// The report, from a survey that goes no further than this limit.
pub fn report_with_limit(take airport: Airport, margin: Margin, survey_limit: Margin) -> Text {
  describe_airport(SpotFinder(airport, margin, survey_limit))
}

fn without_pictures(output: Str) -> Text { output.cut_text("\n  Overview").0 }

const sample_report = """
  Aircraft types, narrowest first
    small, medium, large

  What each stand can take
    1: any type
    2: small, medium
      too close to wall: large
    remote: any type

  Blocking rules
    large on 1 blocks medium on 2

  Tightest spot
    medium at 2 and wall
    Allowed: 500.0 cm apart, and 450 cm is required, which leaves 50.0 cm
    A is (7000.0, -3000.0), on medium at 2
    B is (7500.0, -3000.0), on wall

  """

test "the report comes from a file or from standard input" with scenarios {
  with_tool(() => {
    result = run_command("report airport.json")
    expect result.exit_code == 0 and result.stderr == ""
    expect without_pictures(result.stdout) == sample_report
    expect run_command("report -", input: sample.text) == result
  })
}

test "a stand within a perimeter fence takes every type" with scenarios {
  airport = fenced(perimeter, name: "Perimeter", aircraft: [dart, big_jet])
  with_tool(() => {
    expect printed("report -", airport) == """
      Aircraft types, narrowest first
        dart, "big jet"

      What each stand can take
        1: any type

      Blocking rules
        No stand blocks another.

      Tightest spot
        Every allowed pairing has at least 500 cm to spare. A larger --margin looks further.

      """
  })
}

test "a stand's clearance counts in each part of the report" with scenarios {
  with_tool(() => {
    expect printed("report -", sample.unguided_stands) == """
      Aircraft types, narrowest first
        dart, jet

      What each stand can take
        1: any type
        2: any type
        3: any type
        4: dart
          too close to Mast: jet

      Blocking rules
        jet on 1 blocks jet on 2

      Tightest spot
        jet at 2 and jet at 3
        Allowed: 650.0 cm apart, and 600 cm is required, which leaves 50.0 cm
        A is (9550.0, -5000.0), on jet at 2
        B is (10200.0, -5000.0), on jet at 3

        Overview, 129.2 m across, north up
        ┌────────────────────────────────────────────────────────────────────────┐
        │                 ⣤                                    ⣤                 │
        │               ⢀⠎ ⠣⡀                                ⢀⠜ ⠱⡀               │
        │              ⢠⠊   ⠱⡀                              ⢀⠎   ⠑⡄              │
        │             ⡠⠃     ⠘⡄                            ⢠⠃     ⠘⢄             │
        │            ⡰⠁       ⠈⢆                          ⡰⠁       ⠈⢆            │
        │           ⡜          ⠈⢢                        ⡔⠁          ⢣           │
        │         ⢀⠎             ⠣⡀                    ⢀⠜             ⠱⡀         │
        │        ⢠⠊               ⠱⡀                  ⢀⠎               ⠑⡄        │
        │       ⡠⠃                 ⠘⡄                ⢠⠃                 ⠘⢄       │
        │      ⡰⠁                   ⠈⢆              ⡰⠁                   ⠈⢆      │
        │     ⡜                      ⠈⢢            ⡔⠁                      ⢣     │
        │   ⢀⠎                         ⠣⡀        ⢀⠜                         ⠱⡀   │
        │  ⢠⠊                           ⠱⡀      ⢀⠎                           ⠑⡄  │
        │ ⡠⠃                             ⠘⡄    ⢠⠃                             ⠘⢄ │
        │⠐⠓⠒⠒⠒⠒⠒⠒⠒⠒⠒⠒⠒⠒⠒⠒⠒⠒⠒⠒⠒⠒⠒⠒⠒⠒⠒⠒⠒⠒⠒⠒⠒⠚A ⠂B⠓⠒⠒⠒⠒⠒⠒⠒⠒⠒⠒⠒⠒⠒⠒⠒⠒⠒⠒⠒⠒⠒⠒⠒⠒⠒⠒⠒⠒⠒⠒⠒⠚⠂│
        └────────────────────────────────────────────────────────────────────────┘

        Close-up, 19.2 m across, north up
        ┌────────────────────────────────────────────────────────────────────────┐
        │                ⠈⢆                                    ⡰⠁                │
        │                 ⠈⢢                                  ⡔⠁                 │
        │                   ⠣⡀                              ⢀⠜                   │
        │                    ⠱⡀                            ⢀⠎                    │
        │                     ⠘⡄                          ⢠⠃                     │
        │                      ⠈⢆                        ⡰⠁                      │
        │⠉⠉⠉⠉⠉⠉⠉⠉⠉⠉⠉⠉⠉⠉⠉⠉⠉⠉⠉⠉⠉⠉⠉A⠁⠈ ⠁⠈ ⠁⠈ ⠁⠈ ⠁⠈ ⠁⠈ ⠁⠈ ⠁⠈ B⠉⠉⠉⠉⠉⠉⠉⠉⠉⠉⠉⠉⠉⠉⠉⠉⠉⠉⠉⠉⠉⠉⠉│
        │                                                                        │
        │                                                                        │
        │                                                                        │
        │                                                                        │
        │                                                                        │
        └────────────────────────────────────────────────────────────────────────┘

      """
  })
}

test "the widest margin finds the first of the far pairings that tie" with scenarios {
  with_tool(() => {
    airport = in_a_row([dart], [(0, none), (30000, none), (42000, none), (54000, none)])
    expect printed("report - --margin 100000000000", airport) == """
      Aircraft types, narrowest first
        dart

      What each stand can take
        1: dart
        2: dart
        3: dart
        4: dart

      Blocking rules
        No stand blocks another.

      Tightest spot
        dart at 2 and dart at 3
        Allowed: 10000.0 cm apart, and 300 cm is required, which leaves 9700.0 cm
        A is (31000.0, -2000.0), on dart at 2
        B is (41000.0, -2000.0), on dart at 3

        Overview, 143.0 m across, north up
        ┌────────────────────────────────────────────────────────────────────────┐
        │     ⡰⡀                                                          ⢀⢆     │
        │    ⡰⠁⠱⡀                                                        ⢀⠎⠈⢆    │
        │   ⡰⠁  ⠱⡀                                                      ⢀⠎  ⠈⢆   │
        │  ⡰⠁    ⠱⡀                                                    ⢀⠎    ⠈⢆  │
        │ ⡰⠁      ⠱⡀                                                  ⢀⠎      ⠈⢆ │
        │⠰⠥⠤⠤⠤⠤⠤⠤⠤⠤A ⠄⠠ ⠄⠠ ⠄⠠ ⠄⠠ ⠄⠠ ⠄⠠ ⠄⠠ ⠄⠠ ⠄⠠ ⠄⠠ ⠄⠠ ⠄⠠ ⠄⠠ ⠄⠠ ⠄⠠ ⠄⠠ ⠄B⠤⠤⠤⠤⠤⠤⠤⠤⠬⠆│
        └────────────────────────────────────────────────────────────────────────┘

        Close-up, 105.2 m across, north up
        ┌────────────────────────────────────────────────────────────────────────┐
        │⣈A ⡀⢀ ⡀⢀ ⡀⢀ ⡀⢀ ⡀⢀ ⡀⢀ ⡀⢀ ⡀⢀ ⡀⢀ ⡀⢀ ⡀⢀ ⡀⢀ ⡀⢀ ⡀⢀ ⡀⢀ ⡀⢀ ⡀⢀ ⡀⢀ ⡀⢀ ⡀⢀ ⡀⢀ ⡀⢀ ⡀B⣁│
        │                                                                        │
        └────────────────────────────────────────────────────────────────────────┘

      """
  })
}

// Two types that are alike, and that the file doesn't list in the order of their names.
const twins: List<Text> = [dart.replace("dart", "zulu"), dart.replace("dart", "alpha")]

test "in a tie, an obstacle comes before the neighbor of an earlier stand" with scenarios {
  mast = body("Mast", 100, [(22300, -2000)])
  airport = in_a_row(twins, [(0, none), (3300, none), (20000, none)], [mast])
  with_tool(() => {
    expect without_pictures(printed("report - --margin 1001", airport)) == """
      Aircraft types, narrowest first
        zulu, alpha

      What each stand can take
        1: any type
        2: any type
        3: any type

      Blocking rules
        No stand blocks another.

      Tightest spot
        zulu at 3 and Mast
        Allowed: 1300.0 cm apart, and 300 cm is required, which leaves 1000.0 cm
        A is (21000.0, -2000.0), on zulu at 3
        B is (22300.0, -2000.0), on Mast

      """
  })
}

test "in a tie between neighbors, the file's first stands and types win" with scenarios {
  airport = in_a_row(twins, [(0, none), (-2400, none), (2400, none)])
  with_tool(() => {
    expect without_pictures(printed("report -", airport)) == """
      Aircraft types, narrowest first
        zulu, alpha

      What each stand can take
        1: any type
        2: any type
        3: any type

      Blocking rules
        No stand blocks another.

      Tightest spot
        zulu at 1 and zulu at 2
        Allowed: 400.0 cm apart, and 300 cm is required, which leaves 100.0 cm
        A is (-1000.0, -2000.0), on zulu at 1
        B is (-1400.0, -2000.0), on zulu at 2

      """
  })
}

test "if a wide margin just misses every allowed pairing, a conflict is drawn" with scenarios {
  wingtips: List<(Str, i32)> = [
    ("F", 3100),
    ("A", 1000),
    ("D", 2750),
    ("B", 1200),
    ("E", 2900),
    ("C", 1400),
  ]
  aircraft = wingtips.map(((name, x)) => body(name, 300, [(0, 0), (x, -2000), (-x, -2000)]))
  airport = in_a_row(aircraft, [(0, none)], [body("Wall", 100, [(3000, 0), (3000, -4000)])])
  with_tool(() => {
    expect without_pictures(printed("report - --margin 1300", airport)) == """
      Aircraft types, narrowest first
        A, B, C, D, E, F

      What each stand can take
        1: A to C
          too close to Wall: D and up

      Blocking rules
        No stand blocks another.

      Tightest spot
        Every allowed pairing has at least 1300 cm to spare. This conflict misses by the least.
        D at 1 and Wall
        Conflict: 250.0 cm apart, and 300 cm is required
        A is (2750.0, -2000.0), on D at 1
        B is (3000.0, -2000.0), on Wall

      """
  })
}
