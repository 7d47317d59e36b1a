import ./airport { Airport }
import ./sample

// Returns the first two lines about the tightest spot.
fn tightest(text: Str, margin: Int) -> List<Text> {
  after = report(Survey(Airport.read(text), margin)).cut_text("Tightest spot\n").1 else ""
  after.lines().first_items(2).map(line => "{line.trim()}")
}

test "the tightest spot may be between two aircraft" {
  expect tightest(sample.text.replace("7500", "7950"), 500) == [
    "large at 1 and small at 2",
    "Allowed: 1000.0 cm apart, and 750 cm is required, which leaves 250.0 cm",
  ]
}

test "the tightest spot isn't that of a type which another obstacle rules out" {
  mast = `{"name": "mast", "clearance": 0, "outline": [[8000, -3751]]}, {"name": "wall"`
  expect tightest(sample.text.replace(`{"name": "wall"`, mast), 500)[0] == "medium at 2 and wall"
}

test "if no allowed pairing is nearby, the narrowest miss is drawn" {
  expect tightest(sample.text.replace("7500", "7400"), 50) == [
    "Every allowed pairing has at least 50 cm to spare. This conflict misses by the least.",
    "medium at 2 and wall",
  ]
}

// Stand 1 is deep inside a terminal, and stand 2 is too close to a road by 150 cm.
const buried = `
  {
    "aircraft": [{"name": "dart", "clearance": 100, "outline": [[0, 0], [900, -900], [-900, -900]]}],
    "stands": [
      {"name": "1", "stop": [0, 0], "heading": {"cos": "1", "sin": "0"}},
      {"name": "2", "stop": [90000, 0], "heading": {"cos": "1", "sin": "0"}}
    ],
    "obstacles": [
      {"name": "terminal", "clearance": 0, "outline": [[0, 9000], [9000, -9000], [-9000, -9000]]},
      {"name": "road", "clearance": 750, "outline": [[80000, 600], [99000, 600]]}
    ]
  }
  `

test "an aircraft that's inside a building isn't the narrowest miss" {
  expect tightest(buried, 500) == [
    "Every allowed pairing has at least 500 cm to spare. This conflict misses by the least.",
    "dart at 2 and road",
  ]
}

test "if every conflict is an overlap, one is drawn, and it isn't called a miss" {
  expect tightest(buried.replace("750", "100"), 500) == [
    "Every allowed pairing has at least 500 cm to spare. "
      + "In each conflict the outlines touch or overlap, as here.",
    "dart at 1 and terminal",
  ]
}

test "an empty airport has nothing to draw" {
  expect tightest(`{"aircraft": [], "stands": []}`, 500)
    == ["Every allowed pairing has at least 500 cm to spare. A larger --margin looks further."]
}
