import server/scenarios { CommandResult, run_command }
import ./airport_json { body, in_a_row }
import ./main { printed, with_tool }
import ./sample { big_jet, dart, fenced, jet }

// What `draw` says above its pictures, and the first of those with its heading.
data Drawing { caption: Text, overview: Text }

fn drawn(arguments: Str, airport: Str = sample.text) -> Drawing {
  output = printed("draw - {arguments}", airport)
  paragraphs = output.split_text("\n\n")
  Drawing { caption: paragraphs[0], overview: paragraphs[1] }
}

test "draw describes any pairing, near or far" with scenarios {
  with_tool(() => {
    expect drawn("1 large 2 small").caption == """
      large at 1 and small at 2
      Allowed: 1000.0 cm apart, and 750 cm is required, which leaves 250.0 cm
      A is (3000.0, -3000.0), on large at 1
      B is (4000.0, -3000.0), on small at 2
      """
    expect drawn("2 large wall").caption == """
      Warning: 2 can't take large: too close to wall
      large at 2 and wall
      Conflict: the outlines touch or cross
      X is (7500.0, -2500.0), which both cover
      """
    expect drawn("2 medium wall", sample.text.replace("100,", "501,")).caption
      .contains("Conflict: 500.0 cm apart, and 501 cm is required\n")
    expect drawn(
      "1 small wall",
      sample.text.replace("[7500, 0], [7500, -9000]", "[0, -2000]"),
    ).caption.contains("Conflict: one outline lies inside the other\nX is (0.0, -2000.0)")
    expect drawn("remote small wall").caption.contains("Allowed: 97500.0 cm apart")
  })
}

test "a stand's clearance never lowers an aircraft's or an obstacle's" with scenarios {
  clearance = each(0, 100, 400)
  with_tool(() => {
    mast = body("Mast", 900, [(-3800, -5000)])
    airport = in_a_row([jet], [(0, clearance), (6400, clearance)], [mast])
    expect printed("draw - 1 jet 2 jet", airport).contains("Conflict: 400.0 cm apart, and 500 cm")
    expect printed("draw - 1 jet Mast", airport).contains("Conflict: 800.0 cm apart, and 900 cm")
  })
}

test "draw refuses a name that the airport doesn't have" with scenarios {
  (arguments, message) = each(
    ("9 small wall", `the airport has no stand "9"`),
    ("1 small 2 huge", `the airport has no aircraft "huge"`),
    ("2 large 1 huge", `the airport has no aircraft "huge"`),
    ("1 small 2", `the airport has no obstacle "2"`),
    ("1 small 1 large", "a stand can't be beside itself"),
  )
  with_tool(() => {
    expect run_command("draw airport.json {arguments}")
      == CommandResult { exit_code: 2, stderr: "standclear: {message}\n" }
  })
}

// The big jet is too close to the road on both stands, and to the mast on stand 2.
const crowded = in_a_row(
  [dart, big_jet],
  [(0, none), (9000, none)],
  [
    body("Road", 100, [(-5000, -5400), (15000, -5400)]),
    body("Mast", 100, [(12000, -4900)]),
    body("Pier", 200, [(-5000, 500), (15000, 500), (15000, 2000), (-5000, 2000)]),
  ],
)

test "draw warns of the first aircraft first, and of the obstacles in the file's order"
    with scenarios {
  with_tool(() => {
    expect printed(`draw - 2 "big jet" 1 "big jet"`, crowded) == """
      Warning: 2 can't take "big jet": too close to Road
      Warning: 2 can't take "big jet": too close to Mast
      Warning: 1 can't take "big jet": too close to Road
      "big jet" at 2 and "big jet" at 1
      Allowed: 3000.0 cm apart, and 500 cm is required, which leaves 2500.0 cm
      A is (6000.0, -5000.0), on "big jet" at 2
      B is (3000.0, -5000.0), on "big jet" at 1

      Overview, 153.2 m across, north up
      ┌────────────────────────────────────────────────────────────────────────┐
      │              ⢠⡀                                        ⢀⡄              │
      │             ⡰⠁⠑⡄                                      ⢠⠊⠈⢆             │
      │            ⡔⠁  ⠘⢄                                    ⡠⠃  ⠈⢢            │
      │          ⢀⠜     ⠈⢆                                  ⡰⠁     ⠣⡀          │
      │         ⢀⠎        ⢣                                ⡜        ⠱⡀         │
      │        ⢠⠃          ⠱⡀                            ⢀⠎          ⠘⡄        │
      │       ⡰⠁            ⠑⡄                          ⢠⠊            ⠈⢆       │
      │      ⡔⠁              ⠘⢄                        ⡠⠃              ⠈⢢      │
      │    ⢀⠜                 ⠈⢆                      ⡰⠁                 ⠣⡀    │
      │   ⢀⠎                    ⢣                    ⡜                    ⠱⡀   │
      │  ⢠⠃                      ⠱⡀                ⢀⠎                      ⠘⡄  │
      │ ⡰⠁                        ⠑⡄              ⢠⠊                        ⠈⢆ │
      │⠐⠓⠒⠒⠒⠒⠒⠒⠒⠒⠒⠒⠒⠒⠒⠒⠒⠒⠒⠒⠒⠒⠒⠒⠒⠒⠒⠒B ⠂⠐ ⠂⠐ ⠂⠐ ⠂⠐ ⠂A⠒⠒⠒⠒⠒⠒⠒⠒⠒⠒⠒⠒⠒⠒⠒⠒⠒⠒⠒⠒⠒⠒⠒⠒⠒⠒⠚⠂│
      └────────────────────────────────────────────────────────────────────────┘

      Close-up, 35.7 m across, north up
      ┌────────────────────────────────────────────────────────────────────────┐
      │  ⠱⡀                                                                ⢀⠎  │
      │   ⠘⡄                                                              ⢠⠃   │
      │⣀⣀⣀⣀⣈B⡀⢀ ⡀⢀ ⡀⢀ ⡀⢀ ⡀⢀ ⡀⢀ ⡀⢀ ⡀⢀ ⡀⢀ ⡀⢀ ⡀⢀ ⡀⢀ ⡀⢀ ⡀⢀ ⡀⢀ ⡀⢀ ⡀⢀ ⡀⢀ ⡀⢀ ⡀⢀ A⣁⣀⣀⣀⣀│
      │                                                                        │
      │                                                                        │
      │                                                                        │
      └────────────────────────────────────────────────────────────────────────┘

      """
  })
}

test "draw warns of an obstacle that isn't drawn, and not of one that's exactly clear"
    with scenarios {
  with_tool(() => {
    expect printed(`draw - 1 "big jet" Pier`, crowded) == """
      Warning: 1 can't take "big jet": too close to Road
      "big jet" at 1 and Pier
      Allowed: 500.0 cm apart, and 500 cm is required, which leaves 0.0 cm
      A is (0.0, 0.0), on "big jet" at 1
      B is (0.0, 500.0), on Pier

      Overview, 102.9 m across, north up
      ┌────────────────────────────────────────────────────────────────────────┐
      │ ⠓⠒⠒⠒⠒⠒⠒⠒⠒⠒⠒⠒⠒⠒⠒⠒⠒⠒⠒⠒⠒⠒⠒⠒⠒⠒⠒⠒⠒⠒⠒⠒⠒⠒⠒B⠒⠒⠒⠒⠒⠒⠒⠒⠒⠒⠒⠒⠒⠒⠒⠒⠒⠒⠒⠒⠒⠒⠒⠒⠒⠒⠒⠒⠒⠒⠒⠒⠒⠒⠒│
      │                                    ⠄                                   │
      │                                   ⡔A                                   │
      │                                 ⢀⠜  ⠱⡀                                 │
      │                                ⢀⠎    ⠑⡄                                │
      │                               ⢠⠃      ⠘⢄                               │
      │                              ⡰⠁        ⠈⢆                              │
      │                             ⡔⠁           ⢣                             │
      │                           ⢀⠜              ⠱⡀                           │
      │                          ⢀⠎                ⠑⡄                          │
      │                         ⢠⠃                  ⠘⢄                         │
      │                        ⡰⠁                    ⠈⢆                        │
      │                       ⡔⠁                       ⢣                       │
      │                     ⢀⠜                          ⠱⡀                     │
      │                    ⢀⠎                            ⠑⡄                    │
      │                   ⢠⠃                              ⠘⢄                   │
      │                  ⡰⠁                                ⠈⢆                  │
      │                 ⡔⠁                                   ⢣                 │
      │               ⢀⠜                                      ⠱⡀               │
      │               ⠮⠤⠤⠤⠤⠤⠤⠤⠤⠤⠤⠤⠤⠤⠤⠤⠤⠤⠤⠤⠤⠤⠤⠤⠤⠤⠤⠤⠤⠤⠤⠤⠤⠤⠤⠤⠤⠤⠤⠤⠤⠵⠄              │
      └────────────────────────────────────────────────────────────────────────┘

      Close-up, 32.0 m across, north up
      ┌────────────────────────────────────────────────────────────────────────┐
      │                                                                        │
      │                                                                        │
      │                                                                        │
      │⠉⠉⠉⠉⠉⠉⠉⠉⠉⠉⠉⠉⠉⠉⠉⠉⠉⠉⠉⠉⠉⠉⠉⠉⠉⠉⠉⠉⠉⠉⠉⠉⠉⠉⠉⠉B⠉⠉⠉⠉⠉⠉⠉⠉⠉⠉⠉⠉⠉⠉⠉⠉⠉⠉⠉⠉⠉⠉⠉⠉⠉⠉⠉⠉⠉⠉⠉⠉⠉⠉⠉│
      │                                    ⠄                                   │
      │                                    ⠂                                   │
      │                                    ⡁                                   │
      │                                    ⠄                                   │
      │                                   ⢀A                                   │
      │                                  ⢀⠎⠱⡀                                  │
      │                                 ⢠⠃  ⠘⡄                                 │
      │                                ⡰⠁    ⠈⢆                                │
      └────────────────────────────────────────────────────────────────────────┘

      """
  })
}

test "draw has no warning for types that their stands can take" with scenarios {
  with_tool(() => {
    expect printed(`draw - 1 dart 2 dart`, crowded) == """
      dart at 1 and dart at 2
      Allowed: 7000.0 cm apart, and 300 cm is required, which leaves 6700.0 cm
      A is (1000.0, -2000.0), on dart at 1
      B is (8000.0, -2000.0), on dart at 2

      Overview, 112.3 m across, north up
      ┌────────────────────────────────────────────────────────────────────────┐
      │       ⡀                                                        ⢀       │
      │      ⡜⠱⡀                                                      ⢀⠎⢣      │
      │     ⡜  ⠱⡀                                                    ⢀⠎  ⢣     │
      │    ⡜    ⠱⡀                                                  ⢀⠎    ⢣    │
      │   ⡜      ⠱⡀                                                ⢀⠎      ⢣   │
      │  ⡜        ⠱⡀                                              ⢀⠎        ⢣  │
      │ ⡜          ⠱⡀                                            ⢀⠎          ⢣ │
      │⠈⠉⠉⠉⠉⠉⠉⠉⠉⠉⠉⠉⠉A ⠁⠈ ⠁⠈ ⠁⠈ ⠁⠈ ⠁⠈ ⠁⠈ ⠁⠈ ⠁⠈ ⠁⠈ ⠁⠈ ⠁⠈ ⠁⠈ ⠁⠈ ⠁⠈ ⠁B⠉⠉⠉⠉⠉⠉⠉⠉⠉⠉⠉⠉⠁│
      └────────────────────────────────────────────────────────────────────────┘

      Close-up, 74.6 m across, north up
      ┌────────────────────────────────────────────────────────────────────────┐
      │⠈⢆                                                                    ⡰⠁│
      │⠤⠬A⠄⠠ ⠄⠠ ⠄⠠ ⠄⠠ ⠄⠠ ⠄⠠ ⠄⠠ ⠄⠠ ⠄⠠ ⠄⠠ ⠄⠠ ⠄⠠ ⠄⠠ ⠄⠠ ⠄⠠ ⠄⠠ ⠄⠠ ⠄⠠ ⠄⠠ ⠄⠠ ⠄⠠ ⠄⠠ B⠥⠤│
      │                                                                        │
      └────────────────────────────────────────────────────────────────────────┘

      """
  })
}

test "a stand's clearance counts in draw's warnings and verdict" with scenarios {
  with_tool(() => {
    expect printed("draw - 3 jet 4 jet", sample.unguided_stands) == """
      Warning: 4 can't take jet: too close to Mast
      jet at 3 and jet at 4
      Allowed: 800.0 cm apart, and 600 cm is required, which leaves 200.0 cm
      A is (16200.0, -5000.0), on jet at 3
      B is (17000.0, -5000.0), on jet at 4

      Overview, 130.7 m across, north up
      ┌────────────────────────────────────────────────────────────────────────┐
      │                ⢀⢄                                    ⡠⡀                │
      │               ⢀⠎⠈⢆                                  ⡰⠁⠱⡀               │
      │              ⢠⠃   ⢣                                ⡜   ⠘⡄              │
      │             ⡰⠁     ⠱⡀                            ⢀⠎     ⠈⢆             │
      │            ⡔⠁       ⠑⡄                          ⢠⠊       ⠈⢢            │
      │          ⢀⠜          ⠘⢄                        ⡠⠃          ⠣⡀          │
      │         ⢀⠎            ⠈⢆                      ⡰⠁            ⠱⡀         │
      │        ⢠⠃               ⢣                    ⡜               ⠘⡄        │
      │       ⡰⠁                 ⠱⡀                ⢀⠎                 ⠈⢆       │
      │      ⡔⠁                   ⠑⡄              ⢠⠊                   ⠈⢢      │
      │    ⢀⠜                      ⠘⢄            ⡠⠃                      ⠣⡀    │
      │   ⢀⠎                        ⠈⢆          ⡰⠁                        ⠱⡀   │
      │  ⢠⠃                           ⢣        ⡜                           ⠘⡄  │
      │ ⡰⠁                             ⠱⡀    ⢀⠎                             ⠈⢆ │
      │⠐⠓⠒⠒⠒⠒⠒⠒⠒⠒⠒⠒⠒⠒⠒⠒⠒⠒⠒⠒⠒⠒⠒⠒⠒⠒⠒⠒⠒⠒⠒⠒⠒A⠐ ⠂⠐B⠒⠒⠒⠒⠒⠒⠒⠒⠒⠒⠒⠒⠒⠒⠒⠒⠒⠒⠒⠒⠒⠒⠒⠒⠒⠒⠒⠒⠒⠒⠒⠚⠂│
      └────────────────────────────────────────────────────────────────────────┘

      Close-up, 19.2 m across, north up
      ┌────────────────────────────────────────────────────────────────────────┐
      │             ⠈⢢                                          ⡔⠁             │
      │               ⠣⡀                                      ⢀⠜               │
      │                ⠱⡀                                    ⢀⠎                │
      │                 ⠘⡄                                  ⢠⠃                 │
      │                  ⠈⢆                                ⡰⠁                  │
      │                   ⠈⢢                              ⡔⠁                   │
      │⠉⠉⠉⠉⠉⠉⠉⠉⠉⠉⠉⠉⠉⠉⠉⠉⠉⠉⠉⠉⠉A⠈ ⠁⠈ ⠁⠈ ⠁⠈ ⠁⠈ ⠁⠈ ⠁⠈ ⠁⠈ ⠁⠈ ⠁⠈ B⠉⠉⠉⠉⠉⠉⠉⠉⠉⠉⠉⠉⠉⠉⠉⠉⠉⠉⠉⠉│
      │                                                                        │
      │                                                                        │
      │                                                                        │
      │                                                                        │
      │                                                                        │
      └────────────────────────────────────────────────────────────────────────┘

      """
  })
}

test "the overview reaches an obstacle's closest point, and no further" with scenarios {
  with_tool(() => {
    picture = drawn("1 small wall").overview
    expect picture.count("A") == 1 and picture.count("B") == 1
    longer = drawn("1 small wall", sample.text.replace("-9000]", "-900000]")).overview
    expect longer.lines()[0] == picture.lines()[0]
  })
}

test "a picture shows only the real pieces of an open line" with scenarios {
  with_tool(() => {
    // Joined back to its first corner, this fence would pass through the aircraft.
    airport = fenced([(-1500, -1800), (-1500, 400), (1500, 400), (1500, -1000)])
    expect drawn("1 dart Fence", airport).overview == """
      Overview, 44.9 m across, north up
      ┌────────────────────────────────────────────────────────────────────────┐
      │           ⢰⠒⠒⠒⠒⠒⠒⠒⠒⠒⠒⠒⠒⠒⠒⠒⠒⠒⠒⠒⠒⠒⠒⠒⠒B⠒⠒⠒⠒⠒⠒⠒⠒⠒⠒⠒⠒⠒⠒⠒⠒⠒⠒⠒⠒⠒⠒⠒⡆           │
      │           ⢸                        ⠄                       ⡇           │
      │           ⢸                        ⠂                       ⡇           │
      │           ⢸                       ⢠A                       ⡇           │
      │           ⢸                      ⢠⠃⠘⡄                      ⡇           │
      │           ⢸                     ⢠⠃  ⠘⡄                     ⡇           │
      │           ⢸                    ⢠⠃    ⠘⡄                    ⡇           │
      │           ⢸                   ⢠⠃      ⠘⡄                   ⡇           │
      │           ⢸                  ⢠⠃        ⠘⡄                  ⡇           │
      │           ⢸                 ⢠⠃          ⠘⡄                 ⡇           │
      │           ⢸                ⢠⠃            ⠘⡄                ⡇           │
      │           ⢸               ⢠⠃              ⠘⡄               ⠇           │
      │           ⢸              ⢠⠃                ⠘⡄                          │
      │           ⢸             ⢠⠃                  ⠘⡄                         │
      │           ⢸            ⢠⠃                    ⠘⡄                        │
      │           ⢸           ⢠⠃                      ⠘⡄                       │
      │           ⢸          ⢠⠃                        ⠘⡄                      │
      │           ⢸         ⢠⠃                          ⠘⡄                     │
      │           ⠈        ⢠⠃                            ⠘⡄                    │
      │                   ⠠⠧⠤⠤⠤⠤⠤⠤⠤⠤⠤⠤⠤⠤⠤⠤⠤⠤⠤⠤⠤⠤⠤⠤⠤⠤⠤⠤⠤⠤⠤⠤⠼⠄                   │
      └────────────────────────────────────────────────────────────────────────┘
      """
  })
}

const short_jet = jet.replace("-5000", "-2000")

test "where both points are in one character, B is east of A if its point is" with scenarios {
  with_tool(() => {
    airport = in_a_row([dart, short_jet], [(0, none), (4010, none)])
    expect printed("draw - 1 dart 2 jet", airport) == """
      dart at 1 and jet at 2
      Conflict: 10.0 cm apart, and 500 cm is required
      A is (1000.0, -2000.0), on dart at 1
      B is (1010.0, -2000.0), on jet at 2

      Overview, 81.8 m across, north up
      ┌────────────────────────────────────────────────────────────────────────┐
      │         ⣠                                 ⢀⡠⢄                          │
      │        ⡰⠁⢣                             ⢀⡠⠒⠁  ⠉⠢⢄                       │
      │       ⡰⠁  ⢣                         ⢀⡠⠒⠁        ⠉⠢⢄                    │
      │      ⡰⠁    ⢣                     ⢀⡠⠒⠁              ⠉⠢⢄                 │
      │     ⡰⠁      ⢣                 ⢀⡠⠒⠁                    ⠉⠢⢄              │
      │    ⡰⠁        ⢣             ⢀⡠⠒⠁                          ⠉⠢⢄           │
      │   ⡰⠁          ⢣         ⢀⡠⠒⠁                                ⠉⠢⢄        │
      │  ⡰⠁            ⢣     ⢀⡠⠒⠁                                      ⠉⠢⢄     │
      │ ⡰⠁              ⢣ ⢀⡠⠒⠁                                            ⠉⠢⢄  │
      │⠐⠓⠒⠒⠒⠒⠒⠒⠒⠒⠒⠒⠒⠒⠒⠒⠒⠒AB⠒⠒⠒⠒⠒⠒⠒⠒⠒⠒⠒⠒⠒⠒⠒⠒⠒⠒⠒⠒⠒⠒⠒⠒⠒⠒⠒⠒⠒⠒⠒⠒⠒⠒⠒⠒⠒⠒⠒⠒⠒⠒⠒⠒⠒⠒⠒⠒⠒⠒⠛⠂│
      └────────────────────────────────────────────────────────────────────────┘

      Close-up, 16.0 m across, north up
      ┌────────────────────────────────────────────────────────────────────────┐
      │                             ⠈⢆                    ⣀⠔⠊                  │
      │                              ⠈⢆                ⣀⠔⠊                     │
      │                               ⠈⢆            ⣀⠔⠊                        │
      │                                ⠈⢆        ⣀⠔⠊                           │
      │                                 ⠈⢆    ⣀⠔⠊                              │
      │⣀⣀⣀⣀⣀⣀⣀⣀⣀⣀⣀⣀⣀⣀⣀⣀⣀⣀⣀⣀⣀⣀⣀⣀⣀⣀⣀⣀⣀⣀⣀⣀⣀⣀⣈AB⣔⣊⣀⣀⣀⣀⣀⣀⣀⣀⣀⣀⣀⣀⣀⣀⣀⣀⣀⣀⣀⣀⣀⣀⣀⣀⣀⣀⣀⣀⣀⣀⣀⣀⣀│
      │                                                                        │
      │                                                                        │
      │                                                                        │
      │                                                                        │
      │                                                                        │
      │                                                                        │
      └────────────────────────────────────────────────────────────────────────┘

      """
  })
}

test "at the frame, both letters move inward to keep their order" with scenarios {
  with_tool(() => {
    mast = body("Mast", 300, [(-3010, -2000)])
    expect printed("draw - 1 jet Mast", in_a_row([short_jet], [(0, none)], [mast])) == """
      Warning: 1 can't take jet: too close to Mast
      jet at 1 and Mast
      Conflict: 10.0 cm apart, and 500 cm is required
      A is (-3000.0, -2000.0), on jet at 1
      B is (-3010.0, -2000.0), on Mast

      Overview, 61.4 m across, north up
      ┌────────────────────────────────────────────────────────────────────────┐
      │                                   ⡠⢄                                   │
      │                                ⡠⠔⠉  ⠉⠢⢄                                │
      │                             ⡠⠔⠉        ⠉⠢⢄                             │
      │                          ⡠⠔⠉              ⠉⠢⢄                          │
      │                       ⡠⠔⠉                    ⠉⠢⢄                       │
      │                    ⡠⠔⠉                          ⠉⠢⢄                    │
      │                 ⡠⠔⠉                                ⠉⠢⢄                 │
      │              ⡠⠔⠉                                      ⠉⠢⢄              │
      │           ⡠⠔⠉                                            ⠉⠢⢄           │
      │        ⡠⠔⠉                                                  ⠉⠢⢄        │
      │     ⡠⠔⠉                                                        ⠉⠢⢄     │
      │  ⡠⠔⠉                                                              ⠉⠢⢄  │
      │BA⠒⠒⠒⠒⠒⠒⠒⠒⠒⠒⠒⠒⠒⠒⠒⠒⠒⠒⠒⠒⠒⠒⠒⠒⠒⠒⠒⠒⠒⠒⠒⠒⠒⠒⠒⠒⠒⠒⠒⠒⠒⠒⠒⠒⠒⠒⠒⠒⠒⠒⠒⠒⠒⠒⠒⠒⠒⠒⠒⠒⠒⠒⠒⠒⠒⠒⠒⠒⠛⠂│
      └────────────────────────────────────────────────────────────────────────┘

      Close-up, 16.0 m across, north up
      ┌────────────────────────────────────────────────────────────────────────┐
      │                                                   ⣀⠔⠊                  │
      │                                                ⣀⠔⠊                     │
      │                                             ⣀⠔⠊                        │
      │                                          ⣀⠔⠊                           │
      │                                       ⣀⠔⠊                              │
      │                                   BA⣔⣊⣀⣀⣀⣀⣀⣀⣀⣀⣀⣀⣀⣀⣀⣀⣀⣀⣀⣀⣀⣀⣀⣀⣀⣀⣀⣀⣀⣀⣀⣀⣀⣀⣀│
      │                                                                        │
      │                                                                        │
      │                                                                        │
      │                                                                        │
      │                                                                        │
      │                                                                        │
      └────────────────────────────────────────────────────────────────────────┘

      """
  })
}
