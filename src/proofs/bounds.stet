part of bounds

pub proof fn larger_box_holds(outer: Bounds, inner: Bounds, edge: Edge) {
  require outer.encloses(inner)
  claim if inner.holds(edge.start) { outer.holds(edge.start) }
  claim if inner.holds_end(edge) { outer.holds_end(edge) }
}

// A point and an edge are at least as far apart as any boxes around them.
pub proof fn boxes_stay_clear(a: Bounds, point: Point, b: Bounds, edge: Edge) {
  require a.holds(point), b.holds(edge.start), b.holds_end(edge)
  claim stays_clear(point, edge, gap_squared(a, b), 1)

  prove every share: Share {
    if share.is_valid() {
      gap_squared(a, b) * geometry.scale_squared_at(point, edge, share)
        <= geometry.offset_squared_at(point, edge, share)
    }
  } by {
    share_stays_clear(a, point, b, edge, share)
  }
}

proof fn share_stays_clear(a: Bounds, point: Point, b: Bounds, edge: Edge, share: Share) {
  require a.holds(point), b.holds(edge.start), b.holds_end(edge), share.is_valid()
  claim gap_squared(a, b) * geometry.scale_squared_at(point, edge, share)
    <= geometry.offset_squared_at(point, edge, share)

  (p, start, step) = (point.scaled, edge.start.scaled, edge.step)
  scales = (point.scale.value(), edge.start.scale.value())
  axis_gap(
    (a.west, a.east),
    p.x.value(),
    (b.west, b.east),
    start.x.value(),
    step.x.value(),
    scales.0,
    scales.1,
    share,
  )
  axis_gap(
    (a.south, a.north),
    p.y.value(),
    (b.south, b.north),
    start.y.value(),
    step.y.value(),
    scales.0,
    scales.1,
    share,
  )
  add_axes(
    max(0, max(a.west - b.east, b.west - a.east)),
    max(0, max(a.south - b.north, b.south - a.north)),
    scales.0 * scales.1,
    share.whole,
    offset_x(point, edge.start) * share.whole - step.x.value() * scales.0 * share.part,
    offset_y(point, edge.start) * share.whole - step.y.value() * scales.0 * share.part,
  )
}

// Hides the products, so that the prover matches this fact and doesn't multiply it out.
spec fn spans(offset: Int, gap: Int, scale: Int) -> Bool {
  opaque
  (gap * scale) * (gap * scale) <= offset * offset
}

proof fn add_axes(gap_x: Int, gap_y: Int, scale: Int, whole: Int, x: Int, y: Int) {
  require spans(x, gap_x, scale * whole), spans(y, gap_y, scale * whole)
  claim length_squared(gap_x, gap_y) * ((scale * scale) * (whole * whole)) <= length_squared(x, y)
}

// Along one axis, the point is in the range `a`, and both ends of the edge are in the range `b`.
proof fn axis_gap(
  a: (Int, Int),
  point: Int,
  b: (Int, Int),
  start: Int,
  step: Int,
  point_scale: Int,
  edge_scale: Int,
  share: Share,
) {
  require point_scale > 0, edge_scale > 0, share.is_valid()
  require a.0 * point_scale <= point <= a.1 * point_scale
  require b.0 * edge_scale <= start <= b.1 * edge_scale
  require b.0 * edge_scale <= start + step <= b.1 * edge_scale

  spec gap = max(0, max(a.0 - b.1, b.0 - a.1))
  spec scale = point_scale * edge_scale * share.whole
  spec offset =
    (point * edge_scale - start * point_scale) * share.whole - step * point_scale * share.part
  claim spans(offset, gap, scale)

  square_of_gap(a.0 - b.1, b.0 - a.1, scale, offset)
}

proof fn square_of_gap(ahead: Int, behind: Int, scale: Int, offset: Int) {
  require scale > 0, ahead * scale <= offset, behind * scale <= -offset

  spec gap = max(0, max(ahead, behind))
  claim spans(offset, gap, scale)

  product_grows(gap * scale, gap * scale, -offset, -offset)
}

// A box around both ends of an edge holds all of it.
pub proof fn box_holds_share(box: Bounds, edge: Edge, share: Share) {
  require box.holds(edge.start), box.holds_end(edge), share.is_valid()
  claim box.holds_place(edge.at(share))

  (start, step) = (edge.start.place(), edge.step)
  stays_between(box.west, box.east, start.x, step.x.value(), start.scale, share)
  stays_between(box.south, box.north, start.y, step.y.value(), start.scale, share)
}

proof fn stays_between(low: Int, high: Int, start: Int, step: Int, scale: Int, share: Share) {
  require low * scale <= start <= high * scale, low * scale <= start + step <= high * scale
  require share.is_valid()
  claim low * (scale * share.whole)
    <= start * share.whole + step * share.part
    <= high * (scale * share.whole)
}

proof fn boxes_overlap(a: Bounds, in_a: Place, b: Bounds, in_b: Place) {
  require a.holds_place(in_a),
    b.holds_place(in_b),
    in_a.is_same(in_b),
    in_a.scale > 0,
    in_b.scale > 0
  claim a.overlaps(b)

  // The first box doesn't begin east of the second.
  ordered_by_ranges(in_b.x, in_b.scale, b.east, a.west, in_a.x, in_a.scale)

  // Nor does it end west of it.
  ordered_by_ranges(in_a.x, in_a.scale, a.east, b.west, in_b.x, in_b.scale)

  // It doesn't begin north of it.
  ordered_by_ranges(in_b.y, in_b.scale, b.north, a.south, in_a.y, in_a.scale)

  // Nor does it end south of it.
  ordered_by_ranges(in_a.y, in_a.scale, a.north, b.south, in_b.y, in_b.scale)
}

pub proof fn crossing_needs_overlap(a: Bounds, first: Edge, b: Bounds, second: Edge) {
  require a.holds(first.start), a.holds_end(first), b.holds(second.start), b.holds_end(second)
  claim if geometry.edges_cross(first, second) { a.overlaps(b) }

  if geometry.edges_cross(first, second) {
    (on_first, on_second) =
      (geometry.crossing_share(first, second), geometry.crossing_share(second, first))
    geometry.crossing_edges_meet(first, second)
    box_holds_share(a, first, on_first)

    // The same place is on the second edge, and so in its box.
    box_holds_share(b, second, on_second)
    boxes_overlap(a, first.at(on_first), b, second.at(on_second))
  }
}

// What a box around a place and one around an edge tell of a ray that goes east from the place.
pub proof fn ray_and_box(around: Bounds, place: Place, box: Bounds, edge: Edge) {
  require around.holds_place(place), place.scale > 0, box.holds(edge.start), box.holds_end(edge)

  spec (start, end) = (edge.start.place(), edge.end_place())
  claim box.west <= box.east
  claim if edge.is_east_of(place) {
    box.south <= around.north and around.south <= box.north and around.west <= box.east
  }

  claim if around.east < box.west {
    edge.is_east_of(place) == (start.is_north_of(place) != end.is_north_of(place))
  }

  ordered_by_boxes(around, place, box, start)
  ordered_by_boxes(around, place, box, end)
  geometry.ray_and_ends(edge, place)
}

proof fn ordered_by_boxes(around: Bounds, place: Place, box: Bounds, end: Place) {
  require around.holds_place(place), box.holds_place(end), place.scale > 0, end.scale > 0
  claim if around.north < box.south { end.is_north_of(place) }
  claim if box.north < around.south { not end.is_north_of(place) }
  claim if around.east < box.west { end.is_east_of(place) }
  claim if box.east < around.west { not end.is_east_of(place) }

  // There's a step for each of the claims, in their order.
  ordered_by_ranges(place.y, place.scale, around.north, box.south, end.y, end.scale)
  ordered_by_ranges(end.y, end.scale, box.north, around.south, place.y, place.scale)
  ordered_by_ranges(place.x, place.scale, around.east, box.west, end.x, end.scale)
  ordered_by_ranges(end.x, end.scale, box.east, around.west, place.x, place.scale)
}

proof fn ordered_by_ranges(a: Int, a_scale: Int, high: Int, low: Int, b: Int, b_scale: Int) {
  require a_scale > 0, b_scale > 0, a <= high * a_scale, low * b_scale <= b
  claim if high < low { a * b_scale < b * a_scale }
}

pub proof fn smaller_boxes_are_farther(a: Bounds, in_a: Bounds, b: Bounds, in_b: Bounds) {
  require a.encloses(in_a), b.encloses(in_b)
  claim gap_squared(a, b) <= gap_squared(in_a, in_b)
}

pub proof fn smaller_box_keeps_off(outer: Bounds, inner: Bounds, edge: Edge, limit: Int) {
  require outer.encloses(inner), outer.keeps_off(edge, limit)
  claim inner.keeps_off(edge, limit)
}

pub proof fn far_box_keeps_off(box: Bounds, around: Bounds, edge: Edge, limit: Int) {
  require around.holds(edge.start), around.holds_end(edge), gap_squared(box, around) >= limit
  claim box.keeps_off(edge, limit)

  prove every point: Point {
    if box.holds(point) { stays_clear(point, edge, limit, 1) }
  } by {
    boxes_stay_clear(box, point, around, edge)
    geometry.clear_by_less(point, edge, gap_squared(box, around), 1, limit, 1)
  }

  prove every inner: Edge {
    if limit > 0 and box.holds(inner.start) and box.holds_end(inner) {
      not geometry.edges_cross(inner, edge)
    }
  } by {
    crossing_needs_overlap(box, inner, around, edge)
  }
}

// Each corner of the box is at least this far to the left of the edge's line, or with a `sign`
// of -1, to the right.
spec fn Bounds.is_beside(self, edge: Edge, sign: Int, area: Int) -> Bool {
  sign * edge.leftness(Place { x: @west, y: @south, scale: 1 }) >= area
    and sign * edge.leftness(Place { x: @west, y: @north, scale: 1 }) >= area
    and sign * edge.leftness(Place { x: @east, y: @south, scale: 1 }) >= area
    and sign * edge.leftness(Place { x: @east, y: @north, scale: 1 }) >= area
}

proof fn far_line_keeps_off(box: Bounds, edge: Edge, area: Int, limit: Int) {
  require edge.start.scale.value() == 1, area > 0
  require box.is_beside(edge, 1, area) or box.is_beside(edge, -1, area)
  require area * area >= limit * length_squared(edge.step.x.value(), edge.step.y.value())
  claim box.keeps_off(edge, limit)

  sign = if box.is_beside(edge, 1, area) { 1 } else { -1 }
  prove every point: Point {
    if box.holds(point) { stays_clear(point, edge, limit, 1) }
  } by {
    place_is_beside(box, point.place(), edge, sign, area)
    geometry.far_from_line_is_clear(point, edge, area, limit)
  }

  prove every inner: Edge {
    if box.holds(inner.start) and box.holds_end(inner) { not geometry.edges_cross(inner, edge) }
  } by {
    place_is_beside(box, inner.start.place(), edge, sign, area)
    place_is_beside(box, inner.end_place(), edge, sign, area)
  }
}

// No place in a box is nearer to a line than all of its corners are.
proof fn place_is_beside(box: Bounds, place: Place, edge: Edge, sign: Int, area: Int) {
  require edge.start.scale.value() == 1, box.is_beside(edge, sign, area)
  require box.holds_place(place), place.scale > 0
  claim sign * edge.leftness(place) >= area * place.scale

  (step_x, step_y) = (sign * edge.step.x.value(), sign * edge.step.y.value())
  nearest = Place {
    x: if step_y > 0 { box.east } else { box.west },
    y: if step_x > 0 { box.south } else { box.north },
    scale: 1,
  }

  (by_x, by_y) =
    (step_y * (nearest.x * place.scale - place.x), step_x * (place.y - nearest.y * place.scale))
  prove by_x >= 0 and by_y >= 0
  prove sign * edge.leftness(place) == sign * edge.leftness(nearest) * place.scale + by_x + by_y
  mul_monotonic(area, sign * edge.leftness(nearest), place.scale)
}
