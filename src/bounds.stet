// Upright boxes in whole centimeters. Comparing them is cheap, and rules out nearly all of the
// exact work.
part proofs/bounds

import ./geometry { Edge, Place, Point, Share, length_squared, offset_x, offset_y, stays_clear }

pub data Bounds { west: Int, south: Int, east: Int, north: Int }

// The box holds the point at (x / scale, y / scale).
pub spec fn Bounds.holds_scaled(self, x: Int, y: Int, scale: Int) -> Bool {
  @west * scale <= x <= @east * scale and @south * scale <= y <= @north * scale
}

pub spec fn Bounds.holds(self, point: Point) -> Bool {
  @holds_scaled(point.scaled.x.value(), point.scaled.y.value(), point.scale.value())
}

pub spec fn Bounds.holds_place(self, place: Place) -> Bool {
  @holds_scaled(place.x, place.y, place.scale)
}

pub spec fn Bounds.holds_end(self, edge: Edge) -> Bool {
  start = edge.start
  @holds_scaled(
    start.scaled.x.value() + edge.step.x.value(),
    start.scaled.y.value() + edge.step.y.value(),
    start.scale.value(),
  )
}

pub spec fn Bounds.encloses(self, inner: Bounds) -> Bool {
  @west <= inner.west and inner.east <= @east and @south <= inner.south and inner.north <= @north
}

pub spec fn gap_squared(a: Bounds, b: Bounds) -> Int {
  length_squared(
    max(0, max(a.west - b.east, b.west - a.east)),
    max(0, max(a.south - b.north, b.south - a.north)),
  )
}

// No point in the box is at a squared distance below `limit` from the edge, and no edge in the box
// crosses it.
pub spec fn Bounds.keeps_off(self, edge: Edge, limit: Int) -> Bool {
  opaque
  (every point: Point {
    if @holds(point) { stays_clear(point, edge, limit, 1) }
  })
    and every inner: Edge {
      if limit > 0 and @holds(inner.start) and @holds_end(inner) {
        not geometry.edges_cross(inner, edge)
      }
    }
}

pub fn Bounds.around(point: Point) -> Bounds {
  claim result.holds(point)

  (west, south) = (Int(point.x().floor()), Int(point.y().floor()))
  Bounds { west, south, east: west + 1, north: south + 1 }
}

pub fn Bounds.union(self, other: Bounds) -> Bounds {
  Bounds {
    west: min(@west, other.west),
    south: min(@south, other.south),
    east: max(@east, other.east),
    north: max(@north, other.north),
  }
}

pub fn Bounds.overlaps(self, other: Bounds) -> Bool {
  @west <= other.east and other.west <= @east and @south <= other.north and other.south <= @north
}

// Nothing in one box is at a smaller squared distance than this from anything in the other.
pub fn Bounds.squared_gap(self, other: Bounds) -> i128 {
  claim result == gap_squared(self, other)

  across = i128(max(0, max(@west - other.east, other.west - @east)))
  along = i128(max(0, max(@south - other.north, other.south - @north)))
  across * across + along * along
}

// Says that all of the box is to one side of the edge's line, at a squared distance of at least
// `limit`. The box around a long, slanting edge is vast, so it can't show that. This is a quick
// test for edges in whole centimeters, as an obstacle's are, and false means only that it can't
// tell.
pub fn Bounds.is_far_from_line(self, edge: Edge, limit: i128) -> Bool {
  claim if result { @keeps_off(edge, limit) }

  if edge.start.scale.to_int() != 1 { return false }
  (x, y) = edge.start.scaled.to_ints() else return false
  (step_x, step_y) = edge.step.to_ints() else return false

  // `area` is the distance from the line to the box's nearest corner, times the edge's length.
  (south, north) = (i128(step_x) * (@south - y), i128(step_x) * (@north - y))
  (west, east) = (i128(step_y) * (@west - x), i128(step_y) * (@east - x))
  area = max(min(south, north) - max(west, east), min(west, east) - max(south, north))
  is_far = area > 0
    and area.checked_mul(area) is some(squared)
    and limit.checked_mul(i128(step_x) * step_x + i128(step_y) * step_y) is some(needed)
    and squared >= needed
  proof if is_far { far_line_keeps_off(self, edge, area, limit) }
  is_far
}
