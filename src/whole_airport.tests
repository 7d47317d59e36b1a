// Generates whole airports, reads the printed report and table back as a planner would, and
// compares every pairing with the model. The answers to generated plans are compared with it too.
import random
import ./airport { Airport }
import ./airport_json
import ./apron { Apron }
import ./check
import ./draw { warnings }
import ./fraction { Fraction }
import ./full_table
import ./model { Figure, Form, Turn }
import ./pairing { Occupant }
import ./plan { read_plan }
import ./report { report, report_with_limit }
import ./spot { Spot }
import ./survey { Survey }

type Coordinate = i32 where -20 <= it <= 20
type Length = Int where 0 <= it <= 6
type Stretch = i32 where 1 <= it <= 3
type Margin = Int where 1 <= it <= 9

// A perimeter is an open line that ends with its first corner.
type Style = solid | open | perimeter

data Type { is_airplane: Bool, span: Stretch, length: Stretch, clearance: Length }
data Stand { stop: (Coordinate, Coordinate), turn: Turn, clearance: Length? = none }

data Obstacle {
  figure: Figure,
  at: (Coordinate, Coordinate),
  clearance: Length,
  style: Style = :solid,
}

data World { types: List<Type>, stands: List<Stand>, obstacles: List<Obstacle> }

fn Type.corners(self) -> List<(i32, i32)> {
  figure: Figure = if @is_airplane { :airplane } else { :triangle }
  figure.corners.map(((x, y)) => (x * @span, y * @length))
}

fn Type.wingspan(self) -> Int {
  xs = @corners().map(corner => corner.0).sorted()
  xs[xs.size - 1] - xs[0]
}

fn Obstacle.corners(self) -> List<(i32, i32)> {
  var corners = @figure.corners.map(((x, y)) => (x + @at.0, y + @at.1))
  if @style is :perimeter { corners.push(corners[0]) }
  corners
}

fn Obstacle.is_open(self) -> Bool { @style is not :solid }

// The names sort in the order of the file.
fn stand_name(position: Int) -> Text { "S{position.zero_pad(2)}" }

// `more_obstacles` are entries that the model doesn't know of.
fn World.json(self, more_obstacles: [Text] = []) -> Text {
  airport_json.file(
    List.filled_by(@types.size, i => @types[i].json("T{i}")),
    List.filled_by(@stands.size, i => @stands[i].json(stand_name(i))),
    List.filled_by(@obstacles.size, i => @obstacles[i].json("O{i}")) + more_obstacles,
  )
}

fn Type.json(self, name: Str) -> Text { airport_json.body(name, @clearance, @corners()) }

fn Stand.json(self, name: Str) -> Text {
  airport_json.stand(name, @stop, @clearance, cos: "{@turn.cos}/65", sin: "{@turn.sin}/65")
}

fn Obstacle.json(self, name: Str) -> Text {
  airport_json.body(name, @clearance, @corners(), is_open: if @is_open() { true } else { none })
}

// What the model says: the aircraft that fit, those that each obstacle rules out, the pairings that
// conflict, and the table's rows up to the exact distance.
data Expected {
  fitting: Set<Text> = Set(),
  too_close: Set<Text> = Set(),
  blocked: Set<Text> = Set(),
  rows: Set<Text> = Set(),
  forms: Map<Text, Form> = Map(),  // By stand and name, as the table gives them.
  least_spare: F64? = none,
  ranks: Map<Text, Rank> = Map(),  // Each pairing that could be the tightest spot, by its title.
}

// Allowed before a conflict, then outlines that are apart before those that aren't, then the fewest
// millimeters from what's required, then an obstacle before a neighbor, and then the table's order.
type Rank = (Bool, Bool, Int, Bool, Text)

// `listed_as` sorts the types by wingspan, and otherwise in the order of the file.
data Parked {
  stand: Text,
  name: Text,
  listed_as: Text,
  clearance: Int,
  stand_clearance: Length?,
  form: Form,
}

fn World.parked(self, kind: Int, stand: Int) -> Parked {
  Parked {
    stand: stand_name(stand),
    name: "T{kind}",
    listed_as: "{@types[kind].wingspan().zero_pad(2)} {kind.zero_pad(2)}",
    clearance: @types[kind].clearance,
    stand_clearance: @stands[stand].clearance,
    form: model.place(@types[kind].corners(), @stands[stand].stop, @stands[stand].turn),
  }
}

fn World.fixed(self, position: Int) -> Parked {
  obstacle = @obstacles[position]
  Parked {
    stand: "",
    name: "O{position}",
    listed_as: position.zero_pad(2),
    clearance: obstacle.clearance,
    stand_clearance: none,
    form: model.place(obstacle.corners(), (0, 0), :north, obstacle.is_open()),
  }
}

// The larger of the stands' clearances is required, unless that would let the two be closer than
// their own allow (NOTES.md, rule 1).
fn required_between(a: Parked, b: Parked) -> Int {
  own = max(a.clearance, b.clearance)
  of_stands = [a, b].filter_map(parked => parked.stand_clearance).max() else return own
  if of_stands < own { own } else { of_stands }
}

fn title(a: Parked, b: Parked) -> Text {
  "{a.name} at {a.stand} and {b.name}" + if b.stand == "" { "" } else { " at {b.stand}" }
}

// Returns the distance to spare, or none for a conflict.
fn Expected.compare(edit self, a: Parked, b: Parked, margin: Int) -> F64? {
  squared = model.distance(a.form, b.form)
  required = required_between(a, b)
  is_allowed = squared.above > 0 and not squared.is_below(required)
  if squared.is_below(required + margin) {
    exact = Fraction.parse("{squared.above}/{squared.below}") else panic("that's a fraction")
    verdict = if is_allowed {
      "allowed"
    } else if squared.above > 0 {
      "too_close"
    } else if model.outlines_meet(a.form, b.form) {
      "outlines_meet"
    } else {
      "inside"
    }

    distance = (F64(squared.millimeters()) / 10.0).to_fixed(1)
    names = "{a.stand},{a.name},{b.stand},{b.name}"
    @rows.add("{names},{verdict},{required},{distance},{exact.text()}")
    off_by = (squared.millimeters() - 10 * required).abs()
    place_in_table = "{a.stand} {b.stand} {a.listed_as} {b.listed_as}"
    @ranks[title(a, b)] =
      (not is_allowed, squared.above == 0, off_by, b.stand != "", place_in_table)
    for parked in [a, b] { @forms["{parked.stand},{parked.name}"] = parked.form }
  }

  if not is_allowed { return none }
  (F64(Int(squared.above)) / F64(Int(squared.below))).sqrt() - F64(required)
}

fn Expected.note_spare(edit self, spare: F64) { @least_spare = min(spare, @least_spare else spare) }

fn World.expected(self, margin: Int) -> Expected {
  var expected = Expected {}, fitting = List<Parked>()
  for s in 0..@stands.size {
    for t in 0..@types.size {
      parked = @parked(t, s)
      var spares = List<F64?>(), cleared = List<Text>()
      for o in 0..@obstacles.size {
        fixed = @fixed(o)
        spare = expected.compare(parked, fixed, margin)
        if spare is none { expected.too_close.add("{stand_name(s)} T{t} O{o}") }
        if spare is not none { cleared.push(title(parked, fixed)) }
        spares.push(spare)
      }

      if spares.any(spare => spare is none) {
        expected.ranks.retain((name, _) => not cleared.has(name))
        continue
      }

      for spare in spares.filter_map(it => it) { expected.note_spare(spare) }
      expected.fitting.add("{stand_name(s)} T{t}")
      fitting.push(parked)
    }
  }

  for a in fitting {
    for b in fitting.filter(other => a.stand < other.stand) {
      match expected.compare(a, b, margin) {
        some(spare) => expected.note_spare(spare)
        none => expected.blocked.add("{a.stand} {a.name} {b.stand} {b.name}")
      }
    }
  }

  expected
}

fn lines_under(heading: Str, text: Str) -> List<Text> {
  after = text.cut_text("{heading}\n").1 else panic("the report has that heading")
  after.cut_text("\n\n").0.lines().map(line => "{line.trim()}")
}

// Spells out a group such as "T0, T2 and up", given the types that it's drawn from.
fn members(group: Str, among: [Text]) -> List<Text> {
  if group == "no type" { return [] }
  if group == "any type" { return copy among }
  var names = List<Text>()
  for part in group.split_text(", ") {
    words = part.words().list()
    first = among.find(words[0]) else panic("a group names the stand's types")
    last = if part.ends_with(" and up") {
      some(among.size - 1)
    } else {
      among.find(words[words.size - 1])
    }

    names.extend(among[first..=(last else panic("a group names the stand's types"))])
  }

  names
}

fn expect_report(text: Str, expected: Expected, margin: Int) {
  types = lines_under("narrowest first", text)[0].split_text(", ").map(name => "{name}")
  var takes = Map<Text, List<Text>>(), fitting = Set<Text>(), blocked = Set<Text>()
  var too_close = Set<Text>(), berth = ""
  for line in lines_under("can take", text) {
    (label, some(group)) = line.cut_text(": ") else panic("each line has a label")
    if label.strip_prefix("too close to ") is some(obstacle) {
      expect group != "no type"
      for name in members(group, types) { too_close.add("{berth} {name} {obstacle}") }
    } else {
      berth = label
      takes[berth] = members(group, types)
      for name in takes[berth] { fitting.add("{berth} {name}") }
    }
  }

  for rule in lines_under("Blocking rules", text).filter(line => line.contains(" on ")) {
    sides = rule.split_text(" blocks ").map(side => {
      stand = side.last_bytes(3)
      members(side.cut_text(" on ").0, takes[stand]).map(name => "{stand} {name}")
    })

    for a in sides[0] {
      for b in sides[1] { blocked.add("{a} {b}") }
    }
  }

  expect fitting == expected.fitting
  expect too_close == expected.too_close
  expect blocked == expected.blocked

  // The spare distance is rounded down to a tenth. The model's is a float, and so a little inexact.
  shown =
    text.cut_text("which leaves ").1.map(rest => rest.cut(' ').0.to_float() else panic("a number"))
  match (shown, expected.least_spare) {
    (some(spare), some(least)) => expect spare - 1.0e-9 < least < spare + 0.1
    (none, some(least)) => expect least > F64(margin) - 1.0e-9
    (_, none) => expect shown is none
  }
}

fn expect_tightest(text: Str, expected: Expected) {
  named = lines_under("Tightest spot", text).filter_map(line => expected.ranks.get(line))
  expect named == expected.ranks.values().sorted().first_items(1)

  // Only outlines that are apart can be said to miss by some distance.
  expect text.contains("misses by the least")
    == (text.contains("Conflict: ") and text.contains("cm apart"))
}

fn number(cell: Str) -> F64 { cell.to_float() else panic("that's a number") }

// Each of a row's points is on its own occupant, and they're the row's distance apart. The limits
// allow for rounding each coordinate to the nearest millimeter, and the distance down.
fn expect_points(cells: [Str], expected: Expected) {
  for (names, x, y) in [(cells[..2], cells[8], cells[9]), (cells[2..4], cells[10], cells[11])] {
    form = expected.forms.get(names.join(",")) else panic("the model has this row too")
    point = Form { spots: [model.nearest_spot(number(x), number(y))] }
    expect model.distance(point, form).millimeters() == 0
  }

  apart = (number(cells[8]) - number(cells[10])).hypot(number(cells[9]) - number(cells[11]))
  expect -0.15 < apart - number(cells[6]) < 0.25
}

fn expect_table(survey: Survey, expected: Expected) {
  var bytes = List<u8>()
  full_table.write(survey, piece => bytes.extend(piece))
  rows = bytes.utf8_lossy().lines()[1..].map(line => {
    cells = line.split(',').list()
    expect_points(cells, expected)
    cells[..8].join(",")
  })

  expect Set.of(rows) == expected.rows
  expect rows.size == expected.rows.size
}

// The report's "too close to" lines are compared with the same set.
fn expect_warnings(survey: Survey, expected: Expected) {
  for stand in survey.layout.airport.stands {
    for aircraft in survey.layout.airport.aircraft {
      too_close = survey.layout.obstacles.filter(
        obstacle => expected.too_close.has("{stand.name} {aircraft.name} {obstacle.name}")
      )
      expect warnings(Occupant.parked(aircraft, stand), survey.layout)
        == too_close.map(obstacle => {
          "Warning: {stand.name} can't take {aircraft.name}: too close to {obstacle.name}"
        })
    }
  }
}

fn expect_model(world: World, margin: Margin) {
  airport = Airport.read(world.json())
  survey = Survey(airport, margin)
  expected = world.expected(margin)
  text = report(airport, margin)
  expect report_with_limit(airport, margin, survey_limit: 1) == text
  expect_report(text, expected, margin)
  expect_tightest(text, expected)
  expect_table(survey, expected)
  expect_warnings(survey, expected)
}

test "the printed rules and the table permit just what the model does" (
  types: [Type; 5],
  stands: [Stand; 3],
  obstacles: [Obstacle?; 2],
  margin: Margin,
) {
  expect_model(World { types, stands, obstacles: obstacles.filter_map(it => it) }, margin)
}

// With so few pairings and the least margin, it's often a conflict that's drawn.
test "so they do for one stand among many obstacles" (
  kind: Type,
  turn: Turn,
  obstacles: [Obstacle; 6],
) {
  expect_model(World { types: [kind], stands: [Stand { stop: (0, 0), turn }], obstacles }, 1)
}

fn any_coordinate(edit rng: random.Rng) -> Coordinate { Coordinate(rng.between(-20, 20)) }

test "so they do for many stands that are listed in no order" (seed: u64, margin: Margin) {
  var rng = random.new(seed), world = World { types: [], stands: [], obstacles: [] }
  for span in [2, 1] {
    clearance = Length(rng.below(7))
    world.types.push(Type { is_airplane: false, span: Stretch(span), length: 1, clearance })
  }

  for _ in 0..40 {
    stop = (any_coordinate(edit rng), any_coordinate(edit rng))
    clearance: Length? = if rng.below(3) == 0 { Length(rng.below(7)) } else { none }
    world.stands.push(Stand { stop, turn: Turn.all[rng.below(Turn.all.size)], clearance })
  }

  for figure in [Figure.point, :line, :point, :triangle] {
    at = (any_coordinate(edit rng), any_coordinate(edit rng))
    world.obstacles.push(Obstacle { figure, at, clearance: Length(rng.below(4)) })
  }

  expect_model(world, margin)
}

test "stands that face each other across a pier conflict, though they're listed far apart" {
  var stands = List<Stand>()
  for (y, turn) in [(-3, Turn.north), (3, Turn.south)] {
    for x in -20..=20 by 5 {
      stands.push(Stand { stop: (Coordinate(x), Coordinate(y)), turn })
    }
  }

  dart = Type { is_airplane: false, span: 1, length: 1, clearance: 3 }
  world = World { types: [dart, Type { ..dart, clearance: 0 }], stands, obstacles: [] }
  expect world.expected(9).blocked.has("S00 T0 S09 T1")

  // The table is written 64 pairs of stands at a time.
  expect Survey(Airport.read(world.json()), 9).neighbors().size > 64
  expect_model(world, each(1, 9))
}

test "each verdict is written out, and each obstacle that rules a type out is named" {
  dart = Type { is_airplane: false, span: 3, length: 3, clearance: 2 }
  stand = Stand { stop: (0, 0), turn: :north }
  world = World {
    types: [dart, Type { ..dart, span: 1 }, Type { ..dart, span: 1, length: 1 }, dart, dart],
    stands: [stand, stand, stand],
    obstacles: [
      Obstacle { figure: :point, at: (3, -2), clearance: 0 },
      Obstacle { figure: :line, at: (0, 5), clearance: 1 },
    ],
  }

  expected = world.expected(9)
  expect Set.of(expected.rows.map(row => "{row.split(',').list()[4]}")).size == 4
  expect expected.too_close.has("S00 T0 O0") and expected.too_close.has("S00 T0 O1")
  expect_model(world, 9)
}

// Returns the lines of the report that say what each stand takes, among these obstacles.
fn World.takes_among(self, obstacles: [Text]) -> List<Text> {
  lines_under("can take", report(Airport.read(@json(obstacles)), 1))
    .filter(line => not line.starts_with("too close to"))
}

test "an open line keeps off a stand just the types that its pieces would" (
  types: [Type; 4],
  stands: [Stand; 4],
  corners: [(Coordinate, Coordinate); 5],
  count: Stretch,
  is_perimeter: Bool,
  clearance: Length,
) {
  var line = List<(i32, i32)>()
  for corner in corners[..Int(count) + 2] { line.push(corner) }
  if is_perimeter { line.push(line[0]) }
  pieces = List.filled_by(line.size - 1, i => airport_json.body("O{i}", clearance, line[i..i + 2]))
  world = World { types, stands, obstacles: [] }
  expect world.takes_among([airport_json.body("O", clearance, line, is_open: true)])
    == world.takes_among(pieces)
}

// A visit, whose times are minutes past one hour.
data Stay { flight: Text, kind: Int, stand: Int?, on: Int, off: Int }
data Day { world: World, stays: List<Stay>, buffer: Int }

fn Day.random(take world: World, edit rng: random.Rng, count: Int) -> Day {
  stays = List.filled_by(count, i => {
    stand: Int? = if rng.below(8) == 0 { none } else { rng.below(world.stands.size) }
    on = rng.below(8)
    Stay {
      flight: "F{i}",
      kind: rng.below(world.types.size),
      stand,
      on,
      off: on + 1 + rng.below(4),
    }
  })

  Day { world, stays, buffer: rng.below(3) }
}

fn clock(minute: Int) -> Text { "2027-03-01 06:{minute.zero_pad(2)}" }

// Returns what the program prints, and whether the plan passes.
fn Day.checked(self) -> (Text, Bool) {
  rows = @stays.map(stay => {
    stand = stay.stand.map(position => stand_name(position)) else ""
    "{stay.flight},T{stay.kind},{stand},{clock(stay.on)},{clock(stay.off)}\n"
  })

  airport = Airport.read(@world.json())
  visits = read_plan("flight,type,stand,on,off\n" + rows.join(""), airport)
  var bytes = List<u8>()
  passes = check.write(Apron(airport, @buffer * 1m), visits, piece => bytes.extend(piece))
  (bytes.utf8_lossy(), passes)
}

fn Day.share_a_minute(self, a: Stay, b: Stay) -> Bool {
  List
    .filled_by(60, minute => minute)
    .any(minute => [a, b].all(stay => stay.on <= minute < stay.off + @buffer))
}

// Says why a pairing isn't allowed, or returns none if it is.
fn objection(a: Parked, b: Parked) -> Text? {
  (squared, required) = (model.distance(a.form, b.form), required_between(a, b))
  if model.outlines_meet(a.form, b.form) { return "the outlines touch or cross" }
  if squared.above == 0 { return "one outline lies inside the other" }
  if not squared.is_below(required) { return none }
  "{(F64(squared.millimeters()) / 10.0).to_fixed(1)} cm apart, and {required} cm is required"
}

test "draw gives the model's verdict and required distance, whichever stand comes first" (
  types: [Type; 2],
  stands: [Stand; 2],
  obstacle: Obstacle,
) {
  world = World { types, stands, obstacles: [obstacle] }
  airport = Airport.read(world.json())
  bodies = airport.aircraft.sorted_by(body => body.name)
  modeled = [world.parked(0, 0), world.parked(1, 1), world.fixed(0)]
  drawn = [
    Occupant.parked(bodies[0], airport.stands[0]),
    Occupant.parked(bodies[1], airport.stands[1]),
    Occupant.fixed(airport.obstacles[0]),
  ]

  for (a, b) in [(0, 1), (1, 0), (0, 2)] {
    verdict = Spot.between(drawn[a], drawn[b]).lines()[1]
    if objection(modeled[a], modeled[b]) is some(reason) {
      expect verdict == "Conflict: {reason}"
    } else {
      expect verdict.starts_with("Allowed: ")
      expect verdict.contains("and {required_between(modeled[a], modeled[b])} cm is required")
    }
  }
}

// Returns a line for each problem that this stay would have on this stand.
fn Day.problems(self, at: Int, stand: Int) -> List<Text> {
  stay = @stays[at]
  parked = @world.parked(stay.kind, stand)
  var lines = List<Text>()
  for o in 0..@world.obstacles.size {
    if objection(parked, @world.fixed(o)) is not none { lines.push("  too close to O{o}\n") }
  }

  for i, other in @stays {
    there = other.stand else continue
    if i == at or not @share_a_minute(stay, other) { continue }
    reason: Text = if there == stand {
      "same stand"
    } else {
      objection(parked, @world.parked(other.kind, there)) else continue
    }

    who = "{other.flight}, T{other.kind} on {stand_name(there)}"
    lines.push("  clashes with line {i + 2}: {who}: {reason}\n")
  }

  lines
}

fn Day.expected(self) -> Text {
  var blocks = List<Text>()
  for at, stay in @stays {
    problems = stay.stand.map(stand => @problems(at, stand).join(""))
    if problems == "" { continue }
    place = stay.stand.map(stand => "on {stand_name(stand)}") else "with no stand"
    free = List
      .filled_by(@world.stands.size, stand => stand)
      .filter(stand => @problems(at, stand).is_empty())
      .map(stand => stand_name(stand))
    offer: Text = if free.is_empty() { "no stand is free" } else { "could use: {free.join(", ")}" }
    who = "{stay.flight}, T{stay.kind} {place}, {clock(stay.on)} to {clock(stay.off)}"
    blocks.push("Line {at + 2}: {who}\n{problems else ""}  {offer}\n\n")
  }

  blocks.join("") + "Visits with a problem: {blocks.size} of {@stays.size}\n"
}

test "the answer to a plan is the model's, whatever the order of its rows" (
  types: [Type; 3],
  stands: [Stand; 6],
  obstacles: [Obstacle?; 2],
  seed: u64,
) {
  var rng = random.new(seed)
  var day =
    Day.random(World { types, stands, obstacles: obstacles.filter_map(it => it) }, edit rng, 8)
  expect day.checked().0 == day.expected()
  rng.shuffle(edit day.stays)
  expect day.checked().0 == day.expected()
}

test "so is an answer that's too long to be written in one batch" {
  var rng = random.new(1)
  dart = Type { is_airplane: false, span: 1, length: 1, clearance: 3 }
  stands = [0, 5, 20].map(x => Stand { stop: (Coordinate(x), 0), turn: :north })
  day = Day.random(World { types: [dart], stands, obstacles: [] }, edit rng, 70)
  expect day.expected().ends_with("70 of 70\n")
  expect day.checked() == (day.expected(), false)
}

test "a plan passes just if it keeps to the printed report" (
  types: [Type; 3],
  stands: [Stand; 4],
  obstacle: Obstacle,
  seed: u64,
) {
  var rng = random.new(seed)
  day = Day.random(World { types, stands, obstacles: [obstacle] }, edit rng, 3)
  rules = day.world.expected(1)
  expect_report(report(Airport.read(day.world.json()), 1), rules, 1)

  var keeps_rules = day.stays.all(stay => rules.fitting.has(stay.parking()))
  for i, a in day.stays {
    for j, b in day.stays {
      is_blocked = a.stand == b.stand or rules.blocked.has("{a.parking()} {b.parking()}")
      if i != j and day.share_a_minute(a, b) and is_blocked { keeps_rules = false }
    }
  }

  expect day.checked().1 == keeps_rules
}

// The stand and the type, as `Expected` writes them.
fn Stay.parking(self) -> Text {
  "{@stand.map(stand => stand_name(stand)) else "nowhere"} T{@kind}"
}
