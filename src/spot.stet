// Describes and draws one pairing.
import ./canvas { Canvas, Position }
import ./geometry { Point }
import ./pairing { Occupant, Pairing, measure, widest_margin }
import ./shape { Shape }
import ./wording { centimeters, coordinate, quoted_if_needed }

pub data Spot { first: Occupant, second: Occupant, pairing: Pairing }

// Measures the two, however far apart they are.
pub fn Spot.between(take first: Occupant, take second: Occupant) -> Spot {
  pairing = measure(first, second, widest_margin) else panic("no two places are that far apart")
  Spot { first, second, pairing }
}

pub fn Spot.lines(self) -> List<Text> {
  approach = @pairing.approach
  var lines: List<Text> = ["{title(@first)} and {title(@second)}", @verdict()]
  if approach.contact is :apart {
    lines.push("A is {located(approach.on_first)}, on {title(@first)}")
    lines.push("B is {located(approach.on_second)}, on {title(@second)}")
  } else {
    lines.push("X is {located(approach.on_first)}, which both cover")
  }

  lines + @picture("Overview", @overview()) + @picture("Close-up", @close_up())
}

fn title(occupant: Occupant) -> Text {
  if occupant.stand is some(stand) {
    "{quoted_if_needed(occupant.name)} at {stand}"
  } else {
    occupant.name
  }
}

fn located(point: Point) -> Text { "({coordinate(point.x())}, {coordinate(point.y())})" }

fn Spot.verdict(self) -> Text {
  if not @pairing.is_allowed() { return "Conflict: {separation(@pairing)}" }
  "Allowed: {separation(@pairing)}, which leaves {centimeters(@pairing.spare_millimeters())} cm"
}

// Says how far apart the outlines are, or how they overlap.
pub fn separation(pairing: Pairing) -> Text {
  match pairing.approach.contact {
    :apart => "{centimeters(pairing.millimeters())} cm apart, and {pairing.required} cm is required"
    :outlines_meet => "the outlines touch or cross"
    :inside => "one outline lies inside the other"
  }
}

fn position(point: Point) -> Position {
  Position { x: point.x().to_float(), y: point.y().to_float() }
}

fn corners(shape: Shape) -> List<Position> { shape.sides.map(side => position(side.edge.start)) }

// Shows all of each aircraft. An obstacle may be far larger, so only its near part is shown.
fn Spot.overview(self) -> Canvas {
  var points = corners(@first.shape) + [position(@pairing.approach.on_second)]
  if @second.stand is not none { points.append(corners(@second.shape)) }
  Canvas.showing(points, max_rows: 20)
}

// Shows the closest points, with half the required clearance around them, and at least a meter.
fn Spot.close_up(self) -> Canvas {
  room = F64(max(@pairing.required / 2, 100))
  var points = List<Position>()
  for point in [position(@pairing.approach.on_first), position(@pairing.approach.on_second)] {
    points.push(Position { x: point.x - room, y: point.y - room })
    points.push(Position { x: point.x + room, y: point.y + room })
  }

  Canvas.showing(points, max_rows: 12)
}

fn Spot.picture(self, caption: Str, take canvas: Canvas) -> List<Text> {
  for side in @first.shape.sides + @second.shape.sides {
    canvas.line(position(side.edge.start), position(side.edge.end()))
  }

  approach = @pairing.approach
  (a, b) = (position(approach.on_first), position(approach.on_second))
  if approach.contact is :apart {
    canvas.line(a, b, spacing: 3)
    canvas.label(a, 'A')
    canvas.label(b, 'B', goes_east: approach.on_first.x().is_below(approach.on_second.x()))
  } else {
    canvas.label(a, 'X')
  }

  heading: List<Text> = ["", "{caption}, {(canvas.width() / 100.0).to_fixed(1)} m across, north up"]
  heading + canvas.lines()
}
