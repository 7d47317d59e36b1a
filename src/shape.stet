// An outline at its place on the airport.
import ./bounds { Bounds }
import ./geometry { Edge, Point }
import ./outline { Outline }
import ./placement { Placement }

// An edge, with a box around all of it and another around the corner that it starts at.
pub data Side { edge: Edge, bounds: Bounds, start_bounds: Bounds }

pub type Shape { pub readonly sides: List<Side>, pub readonly bounds: Bounds } where sides.size > 0

pub fn Shape.new(outline: Outline, placement: Placement) -> Shape {
  corners = outline.corners.map(corner => placement.place(corner))
  var sides = List<Side>(), bounds = Bounds.around(corners[0])
  for i, start in corners {
    side = Side.between(start, corners[(i + 1) % corners.size])
    bounds = bounds.union(side.bounds)
    sides.push(side)
  }

  Shape { sides, bounds }
}

// The corners of one shape all have the same scale.
fn Side.between(start: Point, end: Point) -> Side {
  require start.scale == end.scale

  start_bounds = Bounds.around(start)
  Side {
    edge: Edge { start, step: end.scaled.minus(start.scaled) },
    bounds: start_bounds.union(Bounds.around(end)),
    start_bounds,
  }
}

// Returns a point where the two outlines pass through each other.
pub fn Shape.crossing(self, other: Shape) -> Point? {
  for side in @sides {
    if not side.bounds.overlaps(other.bounds) { continue }
    for other_side in other.sides {
      if not side.bounds.overlaps(other_side.bounds) { continue }
      if side.edge.crossing(other_side.edge) is some(point) { return point }
    }
  }

  none
}

// Returns a point of `inner` if all of it lies inside this shape. The two outlines mustn't meet, so
// that one corner answers for the rest.
pub fn Shape.surrounded_point(self, inner: Shape) -> Point? {
  corner = inner.sides[0]
  if not @bounds.overlaps(corner.start_bounds) { return none }

  ray = Bounds { ..corner.start_bounds, east: @bounds.east }
  crossings = @sides.count(side => {
    side.bounds.overlaps(ray) and passes_east_of(side.edge, corner.edge.start)
  })

  if crossings % 2 == 1 { corner.edge.start } else { none }
}

// An end that's level with the point counts as south of it, so a ray through a corner is counted
// once where the outline passes it, and twice or not at all where the outline turns back.
fn passes_east_of(edge: Edge, point: Point) -> Bool {
  starts_north = point.y().is_below(edge.start.y())
  ends_north = point.y().is_below(edge.end().y())
  starts_north != ends_north and edge.side_of(point) == if ends_north { 1 } else { -1 }
}
