part of geometry

// From the place at `best`, no move along the edge heads toward the point, which is at (x, y) from
// the edge's start.
spec fn is_best(x: Int, y: Int, step_x: Int, step_y: Int, scale: Int, best: Share) -> Bool {
  along = x * step_x + y * step_y
  whole = (step_x * step_x + step_y * step_y) * scale
  (best.part == 0 and best.whole == 1 and along <= 0)
    or (best.part == 1 and best.whole == 1 and along >= whole)
    or (best.part == along and best.whole == whole)
}

proof fn is_nearest(point: Point, edge: Edge, nearest: Point, best: Share) {
  spec (x, y) = (offset_x(point, edge.start), offset_y(point, edge.start))
  spec (step_x, step_y, scale) = (edge.step.x.value(), edge.step.y.value(), point.scale.value())

  require best.is_valid(), is_at(nearest, edge, best), is_best(x, y, step_x, step_y, scale, best)

  claim edge.covers(nearest.place())
  claim stays_clear(point, edge, offset_squared(point, nearest), scale_squared(point, nearest))

  prove edge.at(best).is_same(nearest.place())
  distance_at_share(point, edge, nearest, best)
  prove every share: Share {
    if share.is_valid() {
      offset_squared(point, nearest) * scale_squared_at(point, edge, share)
        <= offset_squared_at(point, edge, share) * scale_squared(point, nearest)
    }
  } by {
    best_beats_any(x, y, step_x, step_y, scale, best, share)
    scale_both(
      offset_squared_at(point, edge, best),
      share.whole * share.whole,
      offset_squared_at(point, edge, share),
      best.whole * best.whole,
      scale_squared(point, edge.start),
    )
  }
}

// The two ways to write a squared distance agree.
proof fn distance_at_share(point: Point, edge: Edge, place: Point, share: Share) {
  require is_at(place, edge, share)
  claim offset_squared(point, place) == offset_squared_at(point, edge, share)
  claim scale_squared(point, place) == scale_squared_at(point, edge, share)
}

proof fn scale_both(a: Int, b: Int, c: Int, d: Int, factor: Int) {
  require a * b <= c * d, factor >= 0
  claim a * (factor * b) <= c * (factor * d)
}

proof fn best_beats_any(
  x: Int,
  y: Int,
  step_x: Int,
  step_y: Int,
  scale: Int,
  best: Share,
  share: Share,
) {
  require scale > 0, best.is_valid(), share.is_valid(), is_best(x, y, step_x, step_y, scale, best)

  spec (rest_x, rest_y) =
    (x * best.whole - step_x * scale * best.part, y * best.whole - step_y * scale * best.part)
  spec (other_x, other_y) =
    (x * share.whole - step_x * scale * share.part, y * share.whole - step_y * scale * share.part)
  claim length_squared(rest_x, rest_y) * (share.whole * share.whole)
    <= length_squared(other_x, other_y) * (best.whole * best.whole)

  back = best.part * share.whole - share.part * best.whole
  lean = rest_x * step_x + rest_y * step_y
  prove back * lean >= 0 by { leans_away(x, y, step_x, step_y, scale, best, share) }
  moving_away(rest_x, rest_y, step_x, step_y, share.whole, back, scale)
  same_lengths(
    other_x,
    other_y,
    best.whole,
    rest_x * share.whole + step_x * back * scale,
    rest_y * share.whole + step_y * back * scale,
  )
}

proof fn leans_away(
  x: Int,
  y: Int,
  step_x: Int,
  step_y: Int,
  scale: Int,
  best: Share,
  share: Share,
) {
  require share.is_valid(), is_best(x, y, step_x, step_y, scale, best)

  spec lean = (x * best.whole - step_x * scale * best.part) * step_x
    + (y * best.whole - step_y * scale * best.part) * step_y
  claim (best.part * share.whole - share.part * best.whole) * lean >= 0

  back = best.part * share.whole - share.part * best.whole
  prove lean == 0 or (lean <= 0 and back <= 0) or (lean >= 0 and back >= 0)
}

proof fn same_lengths(x: Int, y: Int, factor: Int, scaled_x: Int, scaled_y: Int) {
  require scaled_x == x * factor, scaled_y == y * factor
  claim length_squared(scaled_x, scaled_y) == length_squared(x, y) * (factor * factor)
}

// Adding a vector that doesn't point back makes a vector no shorter.
proof fn moving_away(
  x: Int,
  y: Int,
  step_x: Int,
  step_y: Int,
  factor: Int,
  steps: Int,
  scale: Int,
) {
  require factor > 0, scale > 0, steps * (x * step_x + y * step_y) >= 0
  claim length_squared(x, y) * (factor * factor)
    <= length_squared(x * factor + step_x * steps * scale, y * factor + step_y * steps * scale)
}

// A point that stays clear by one squared distance stays clear by any smaller one.
pub proof fn clear_by_less(
  point: Point,
  edge: Edge,
  above: Int,
  below: Int,
  less_above: Int,
  less_below: Int,
) {
  require stays_clear(point, edge, above, below)
  require below > 0, less_below > 0, less_above * below <= above * less_below
  claim stays_clear(point, edge, less_above, less_below)
}

// A point is no nearer to an edge than it is to the edge's line.
pub proof fn far_from_line_is_clear(point: Point, edge: Edge, area: Int, limit: Int) {
  require edge.start.scale.value() == 1, area > 0
  require edge.leftness(point.place()).abs() >= area * point.scale.value()
  require area * area >= limit * length_squared(edge.step.x.value(), edge.step.y.value())
  claim stays_clear(point, edge, limit, 1)

  prove every share: Share {
    if share.is_valid() {
      limit * scale_squared_at(point, edge, share) <= offset_squared_at(point, edge, share)
    }
  } by {
    share_is_far(point, edge, share, area, limit)
  }
}

proof fn share_is_far(point: Point, edge: Edge, share: Share, area: Int, limit: Int) {
  require edge.start.scale.value() == 1, area > 0, share.is_valid()
  require edge.leftness(point.place()).abs() >= area * point.scale.value()
  require area * area >= limit * length_squared(edge.step.x.value(), edge.step.y.value())
  claim limit * scale_squared_at(point, edge, share) <= offset_squared_at(point, edge, share)

  scale = point.scale.value()
  offset = Arrow {
    x: offset_x(point, edge.start) * share.whole - edge.step.x.value() * scale * share.part,
    y: offset_y(point, edge.start) * share.whole - edge.step.y.value() * scale * share.part,
  }

  prove plane.cross(edge.arrow(), offset) == edge.leftness(point.place()) * share.whole
  mul_monotonic(area * scale, edge.leftness(point.place()).abs(), share.whole)
  plane.straying_is_long(offset, edge.arrow(), area, scale * share.whole, limit)
}
