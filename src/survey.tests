import ./sample

fn surveyed(margin: Margin) -> Survey { Survey(Airport.read(sample.text), margin) }

fn listed(comparison: Comparison) -> List<Text> {
  comparison.encounters.map(found => "{found.first} {found.second} {found.pairing.millimeters()}")
}

test "a stand takes the types that clear every obstacle" {
  berths = surveyed(500).berths
  expect berths.map(berth => berth.takes.map(occupant => occupant.name).join(" "))
    == ["small medium large", "small medium", "small medium large"]
  expect listed(berths[1].against_obstacles) == ["1 0 5000", "2 0 0"]
}

test "only stands that are near each other are compared" {
  expect surveyed(500).neighbors() == [(0, 1)]
  expect surveyed(100_000).neighbors() == [(0, 1), (0, 2), (1, 2)]
}

test "the margin changes what's listed, and not what conflicts" {
  (margin, expected) =
    each((1, "2 1 0"), (500, "2 0 10000, 2 1 0"), (551, "1 1 10000, 2 0 10000, 2 1 0"))
  comparison = surveyed(margin).compare_stands(0, 1)
  expect listed(comparison).join(", ") == expected
  expect comparison.conflicts.rows == [[false, false], [false, false], [false, true]]
}
