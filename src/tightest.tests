import ./airport_json { body, stand }
import ./full_table
import ./report { report, report_with_limit }
import ./sample

// Returns the first two lines about the tightest spot, whether or not the survey reaches it.
fn tightest(text: Str, margin: Int) -> List<Text> {
  output = report_with_limit(Airport.read(text), margin, survey_limit: each(margin, 1))
  after = output.cut_text("Tightest spot\n").1 else ""
  after.lines().first_items(2).map(line => "{line.trim()}")
}

test "the tightest spot may be between two aircraft" {
  expect tightest(sample.text.replace("7500", "7950"), 500) == [
    "large at 1 and small at 2",
    "Allowed: 1000.0 cm apart, and 750 cm is required, which leaves 250.0 cm",
  ]
}

test "the tightest spot isn't that of a type which another obstacle rules out" {
  mast = `{"name": "mast", "clearance": 0, "outline": [[8000, -3751]]}, {"name": "wall"`
  expect tightest(sample.text.replace(`{"name": "wall"`, mast), 500)[0] == "medium at 2 and wall"
}

test "if no allowed pairing is nearby, the narrowest miss is drawn" {
  expect tightest(sample.text.replace("7500", "7400"), 50) == [
    "Every allowed pairing has at least 50 cm to spare. This conflict misses by the least.",
    "medium at 2 and wall",
  ]
}

// Stand 1 is deep inside a terminal, and stand 2 is too close to a road by 150 cm.
const buried = `
  {
    "aircraft": [{"name": "dart", "clearance": 100, "outline": [[0, 0], [900, -900], [-900, -900]]}],
    "stands": [
      {"name": "1", "stop": [0, 0], "heading": {"cos": "1", "sin": "0"}},
      {"name": "2", "stop": [90000, 0], "heading": {"cos": "1", "sin": "0"}}
    ],
    "obstacles": [
      {"name": "terminal", "clearance": 0, "outline": [[0, 9000], [9000, -9000], [-9000, -9000]]},
      {"name": "road", "clearance": 750, "outline": [[80000, 600], [99000, 600]]}
    ]
  }
  `

test "an aircraft that's inside a building isn't the narrowest miss" {
  expect tightest(buried, 500) == [
    "Every allowed pairing has at least 500 cm to spare. This conflict misses by the least.",
    "dart at 2 and road",
  ]
}

test "if every conflict is an overlap, one is drawn, and it isn't called a miss" {
  expect tightest(buried.replace("750", "100"), 500) == [
    "Every allowed pairing has at least 500 cm to spare. "
      + "In each conflict the outlines touch or overlap, as here.",
    "dart at 1 and terminal",
  ]
}

test "an empty airport has nothing to draw" {
  expect tightest(`{"aircraft": [], "stands": []}`, 500)
    == ["Every allowed pairing has at least 500 cm to spare. A larger --margin looks further."]
}

// Places on a coarse grid, and types of few sizes, so that the tightest spots often tie.
type Step = i32 where 0 <= it <= 3

fn on_grid(types: [(Step, Bool)], stands: [(Step, Step)], masts: [(Step, Step)]) -> Text {
  aircraft = List.filled_by(types.size, i => {
    (west, east) = (types[i].0 % 2 * -500 - 500, types[i].0 / 2 * 500 + 500)
    corners: List<(i32, i32)> = [(west, 500), (east, 500), (east, -500), (west, -500)]
    body("T{i}", if types[i].1 { 500 } else { 0 }, corners)
  })

  airport_json.file(
    aircraft,
    List.filled_by(stands.size, i => stand("S{i}", (stands[i].0 * 5000, stands[i].1 * 4000))),
    List.filled_by(masts.size, i => body("O{i}", 0, [
      (masts[i].0 * 5000 - 4000, masts[i].1 * 4000),
    ])),
  )
}

// Works out the title of the tightest spot from the printed table, whose first row wins a tie.
fn tightest_in_table(survey: Survey) -> Text? {
  var bytes = List<u8>()
  full_table.write(survey, piece => bytes.extend(piece))
  text = bytes.utf8_lossy()
  rows = text.lines()[1..].map(line => Row.parse(line))
  kept_off = rows.filter(row => row.neighbor == "" and not row.is_allowed).map(row => row.parked)
  counted = rows.filter(row => not (row.is_allowed and kept_off.has(row.parked)))
  best = try counted.min_by(row => (not row.is_allowed, row.millimeters == 0, row.off_by))
  "{best.parked} and {best.other}" + if best.neighbor == "" { "" } else { " at {best.neighbor}" }
}

data Row {
  parked: Text,
  neighbor: Text,
  other: Text,
  is_allowed: Bool,
  millimeters: Int,
  off_by: Int,
}

fn Row.parse(line: Str) -> Row {
  [name, aircraft, neighbor, other, verdict, required, distance, ..] =
    line.split(',').list() else panic("the table has those columns")
  millimeters = number(distance.replace(".", ""))
  off_by = (millimeters - 10 * number(required)).abs()
  Row {
    parked: "{aircraft} at {name}",
    neighbor,
    other,
    is_allowed: verdict == "allowed",
    millimeters,
    off_by,
  }
}

fn number(cell: Str) -> Int { cell.to_int() else panic("that's a number") }

test "looking further gives the same report as surveying the whole margin, even in a tie" (
  types: [(Step, Bool); 3],
  stands: [(Step, Step); 5],
  masts: [(Step, Step)?; 3],
  margin_step: Step,
) {
  airport = Airport.read(on_grid(types, stands, masts.filter_map(it => it)))
  margin = [2500, 2501, 3001, 100_000_000_000][margin_step]
  text = report(airport, margin)
  expect text == report_with_limit(airport, margin, survey_limit: margin)
  if tightest_in_table(Survey(airport, margin)) is some(title) {
    expect text.contains("  {title}\n")
  }
}

test "a later neighbor that's nearer by less than is shown doesn't win the tie" {
  airport = `
    {
      "aircraft": [{"name": "kite", "clearance": 0, "outline": [[0, 1], [9, 0], [0, -1], [-9, 0]]}],
      "stands": [
        {"name": "1", "stop": [0, 0], "heading": {"cos": "1", "sin": "0"}},
        {"name": "2", "stop": [9018, 30], "heading": {"cos": "1", "sin": "0"}},
        {"name": "3", "stop": [-9018, 0], "heading": {"cos": "1", "sin": "0"}}
      ]
    }
    `
  expect tightest(airport, 100_000)[0] == "kite at 1 and kite at 2"
  expect tightest(airport.replace("30]", "50]"), 100_000)[0] == "kite at 1 and kite at 3"
}
