import ./airport { Airport }
import ./sample

// Returns the first two lines about the tightest spot.
fn tightest(text: Str, margin: Int) -> List<Text> {
  after = report(Survey(Airport.read(text), margin)).cut_text("Tightest spot\n").1 else ""
  after.lines().first_items(2).map(line => "{line.trim()}")
}

test "the tightest spot may be between two aircraft" {
  expect tightest(sample.text.replace("7500", "7950"), 500) == [
    "large at 1 and small at 2",
    "Allowed: 1000.0 cm apart, and 750 cm is required, which leaves 250.0 cm",
  ]
}

test "the tightest spot isn't that of a type which another obstacle rules out" {
  mast = `{"name": "mast", "clearance": 0, "outline": [[8000, -3751]]}, {"name": "wall"`
  expect tightest(sample.text.replace(`{"name": "wall"`, mast), 500)[0] == "medium at 2 and wall"
}

test "if no allowed pairing is nearby, the narrowest miss is drawn" {
  expect tightest(sample.text.replace("7500", "7400"), 50) == [
    "Every allowed pairing has at least 50 cm to spare. This conflict misses by the least.",
    "medium at 2 and wall",
  ]
}

test "an empty airport has nothing to draw" {
  expect tightest(`{"aircraft": [], "stands": []}`, 500)
    == ["Every allowed pairing has at least 500 cm to spare. A larger --margin looks further."]
}
