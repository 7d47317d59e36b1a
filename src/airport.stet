// Reads an airport file, and checks everything in it.
import json { Json }
import scan
import unicode
import ./fraction { Fraction }
import ./outline { Corner, Outline }
import ./placement { Heading, Placement }

// In centimeters.
pub type Clearance = Int where 0 <= it <= 2_147_483_647

// An aircraft type or a fixed obstacle.
pub data Body { name: Text, clearance: Clearance, outline: Outline }

// The clearance is 0 if the stand has none of its own.
pub data Stand { name: Text, placement: Placement, clearance: Clearance }

// The aircraft types are in order of wingspan, narrowest first.
pub data Airport { aircraft: List<Body>, stands: List<Stand>, obstacles: List<Body> }

// Says where the file is wrong, and how.
pub data Mistake { message: Text }

pub type Name = Text
  where not it.is_blank(), "can't be blank",
    it == unicode.trim(it), "can't begin or end with a space",
    not it.chars.any(c => c.is_unsafe_to_print()), "can't have control characters"

data AircraftEntry is Json { name: Name, clearance: Clearance, outline: List<Corner> }
data HeadingEntry is Json { cos: Text, sin: Text }

data StandEntry is Json {
  name: Name,
  stop: Corner,
  heading: HeadingEntry,
  clearance: Clearance = 0,
}

data ObstacleEntry is Json {
  name: Name,
  clearance: Clearance,
  outline: List<Corner>,
  open: Bool = false,
}

data AirportFile is Json {
  aircraft: List<AircraftEntry>,
  stands: List<StandEntry>,
  obstacles: List<ObstacleEntry> = [],
}

// The outline isn't all more than 1000 cm to the north of its [0, 0], or to the south, east or
// west.
pub spec fn is_by_its_stop(outline: Outline) -> Bool {
  not (every corner in outline.corners { corner.1 > 1000 })
    and not (every corner in outline.corners { corner.1 < -1000 })
    and not (every corner in outline.corners { corner.0 > 1000 })
    and not (every corner in outline.corners { corner.0 < -1000 })
}

pub fn Airport.read(source: Str) -> Airport {
  claim if succeeds {
    every body in result.aircraft { is_by_its_stop(body.outline) }
  }

  file = json.decode_strict<AirportFile>(source) catch e { fail json_mistake(source, e) }
  check_distinct("aircraft", file.aircraft.map(entry => entry.name))
  check_distinct("stand", file.stands.map(entry => entry.name))
  check_distinct("obstacle", file.obstacles.map(entry => entry.name))
  Airport {
    aircraft: file.aircraft
      .map(entry => read_aircraft(entry))
      .sorted_by(body => body.outline.width()),
    stands: file.stands.map(entry => read_stand(entry)),
    obstacles: file.obstacles.map(entry => read_obstacle(entry)),
  }
}

fn json_mistake(source: Str, error: json.Error) -> Mistake {
  // The reason for an unknown field already says where it is.
  reason = "{error.reason}"
  if reason.starts_with("line ") { return Mistake { message: reason } }

  line = if error.offset is some(at) { "line {scan.position(source, at).line}: " } else { "" }
  path = if error.path.is_empty() { "" } else { "{error.path}: " }
  Mistake { message: line + path + reason }
}

fn mistake(kind: Str, name: Str, problem: Str) -> Mistake {
  Mistake { message: "{kind} {json.quote(name)}: {problem}" }
}

fn check_distinct(kind: Str, names: [Name]) {
  var seen = Set<Text>()
  for name in names {
    if seen.has(name) { fail mistake(kind, name, "the name is used twice") }
    seen.add(name)
  }
}

// All of an aircraft may be this many centimeters to one side of its [0, 0], and no more.
const max_offset = 1000

fn is_to_one_side(coordinates: [i32]) -> Bool {
  coordinates.all(at => at > max_offset) or coordinates.all(at => at < -max_offset)
}

fn read_aircraft(entry: AircraftEntry) -> Body {
  claim if succeeds { is_by_its_stop(result.outline) }

  outline = read_outline("aircraft", entry.name, entry.outline, is_open: false)
  if outline.corners.size < 3 {
    fail mistake("aircraft", entry.name, "the outline needs at least three corners")
  }

  (xs, ys) = (outline.corners.map(corner => corner.0), outline.corners.map(corner => corner.1))
  if is_to_one_side(xs) or is_to_one_side(ys) {
    problem = "the outline is too far from [0, 0]: all of it is over {max_offset} cm to one side"
    fail mistake("aircraft", entry.name, problem)
  }

  Body { name: entry.name, clearance: entry.clearance, outline }
}

fn read_obstacle(entry: ObstacleEntry) -> Body {
  outline = read_outline("obstacle", entry.name, entry.outline, is_open: entry.open)
  Body { name: entry.name, clearance: entry.clearance, outline }
}

fn read_outline(kind: Str, name: Str, corners: [Corner], is_open: Bool) -> Outline {
  (if is_open { Outline.open(corners) } else { Outline(corners) }) catch e {
    fail mistake(kind, name, match e {
      :no_corners => "the outline has no corners"
      :meets_itself(a, b) =>
        "the outline meets itself, on the edges that start at [{a.0}, {a.1}] and [{b.0}, {b.1}]"
    })
  }
}

const not_a_rotation = "the squares of cos and sin must add up to exactly 1. `standclear heading DEGREES` finds such a pair"

fn read_stand(entry: StandEntry) -> Stand {
  (some(cos), some(sin)) = (Fraction.parse(entry.heading.cos), Fraction.parse(entry.heading.sin))
    else fail mistake("stand", entry.name, `cos and sin must be fractions, such as "-3/5" or "1"`)
  heading = Heading.of(cos, sin) else fail mistake("stand", entry.name, not_a_rotation)
  placement = Placement { stop: entry.stop, heading }
  Stand { name: entry.name, placement, clearance: entry.clearance }
}
