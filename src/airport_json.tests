// Writes airport files for tests, each on one line. It calls none of the program's code.

pub fn file(aircraft: [Text], stands: [Text], obstacles: [Text] = []) -> Text {
  object([
    ("aircraft", array(aircraft)),
    ("stands", array(stands)),
    ("obstacles", array(obstacles)),
  ])
}

// An aircraft or an obstacle.
pub fn body(name: Str, clearance: Int, corners: [(i32, i32)], is_open: Bool? = none) -> Text {
  object([
    ("name", string(name)),
    ("clearance", "{clearance}"),
    ("outline", array(corners.map(corner => point(corner)))),
    ("open", is_open.map(value => "{value}")),
  ])
}

// It faces north unless it's given a heading.
pub fn stand(
  name: Str,
  stop: (i32, i32),
  clearance: Int? = none,
  cos: Str = "1",
  sin: Str = "0",
) -> Text {
  object([
    ("name", string(name)),
    ("stop", point(stop)),
    ("heading", object([("cos", string(cos)), ("sin", string(sin))])),
    ("clearance", clearance.map(length => "{length}")),
  ])
}

// The stands face north, and are named from 1. Each is given as its x and its own clearance.
pub fn in_a_row(aircraft: [Text], stands: [(i32, Int?)], obstacles: [Text] = []) -> Text {
  row = List.filled_by(stands.size, i => stand("{i + 1}", (stands[i].0, 0), stands[i].1))
  file(aircraft, row, obstacles)
}

// Leaves out a field whose value is none.
fn object(fields: [(Str, Text?)]) -> Text {
  "\{" + fields.filter_map(((name, value)) => "{string(name)}: {try value}").join(", ") + "}"
}

fn array(items: [Text]) -> Text { "[{items.join(", ")}]" }

fn point(at: (i32, i32)) -> Text { "[{at.0}, {at.1}]" }

fn string(text: Str) -> Text { "\"{text}\"" }
