part of bounds

pub proof fn larger_box_holds(outer: Bounds, inner: Bounds, edge: Edge) {
  require outer.encloses(inner)
  claim if inner.holds(edge.start) { outer.holds(edge.start) }
  claim if inner.holds_end(edge) { outer.holds_end(edge) }
}

// A point and an edge are at least as far apart as any boxes around them.
pub proof fn boxes_stay_clear(a: Bounds, point: Point, b: Bounds, edge: Edge) {
  require a.holds(point), b.holds(edge.start), b.holds_end(edge)
  claim stays_clear(point, edge, gap_squared(a, b), 1)

  prove every share: Share {
    if share.is_valid() {
      gap_squared(a, b) * geometry.scale_squared_at(point, edge, share)
        <= geometry.offset_squared_at(point, edge, share)
    }
  } by {
    share_stays_clear(a, point, b, edge, share)
  }
}

proof fn share_stays_clear(a: Bounds, point: Point, b: Bounds, edge: Edge, share: Share) {
  require a.holds(point), b.holds(edge.start), b.holds_end(edge), share.is_valid()
  claim gap_squared(a, b) * geometry.scale_squared_at(point, edge, share)
    <= geometry.offset_squared_at(point, edge, share)

  (p, start, step) = (point.scaled, edge.start.scaled, edge.step)
  scales = (point.scale.value(), edge.start.scale.value())
  axis_gap(
    (a.west, a.east),
    p.x.value(),
    (b.west, b.east),
    start.x.value(),
    step.x.value(),
    scales.0,
    scales.1,
    share,
  )
  axis_gap(
    (a.south, a.north),
    p.y.value(),
    (b.south, b.north),
    start.y.value(),
    step.y.value(),
    scales.0,
    scales.1,
    share,
  )
  add_axes(
    max(0, max(a.west - b.east, b.west - a.east)),
    max(0, max(a.south - b.north, b.south - a.north)),
    scales.0 * scales.1,
    share.whole,
    offset_x(point, edge.start) * share.whole - step.x.value() * scales.0 * share.part,
    offset_y(point, edge.start) * share.whole - step.y.value() * scales.0 * share.part,
  )
}

// Hides the products, so that the prover matches this fact and doesn't multiply it out.
spec fn spans(offset: Int, gap: Int, scale: Int) -> Bool {
  opaque
  (gap * scale) * (gap * scale) <= offset * offset
}

proof fn add_axes(gap_x: Int, gap_y: Int, scale: Int, whole: Int, x: Int, y: Int) {
  require spans(x, gap_x, scale * whole), spans(y, gap_y, scale * whole)
  claim length_squared(gap_x, gap_y) * ((scale * scale) * (whole * whole)) <= length_squared(x, y)
}

// Along one axis, the point is in the range `a`, and both ends of the edge are in the range `b`.
proof fn axis_gap(
  a: (Int, Int),
  point: Int,
  b: (Int, Int),
  start: Int,
  step: Int,
  point_scale: Int,
  edge_scale: Int,
  share: Share,
) {
  require point_scale > 0, edge_scale > 0, share.is_valid()
  require a.0 * point_scale <= point <= a.1 * point_scale
  require b.0 * edge_scale <= start <= b.1 * edge_scale
  require b.0 * edge_scale <= start + step <= b.1 * edge_scale

  spec gap = max(0, max(a.0 - b.1, b.0 - a.1))
  spec scale = point_scale * edge_scale * share.whole
  spec offset =
    (point * edge_scale - start * point_scale) * share.whole - step * point_scale * share.part
  claim spans(offset, gap, scale)

  square_of_gap(a.0 - b.1, b.0 - a.1, scale, offset)
}

proof fn square_of_gap(ahead: Int, behind: Int, scale: Int, offset: Int) {
  require scale > 0, ahead * scale <= offset, behind * scale <= -offset

  spec gap = max(0, max(ahead, behind))
  claim spans(offset, gap, scale)

  product_grows(gap * scale, gap * scale, -offset, -offset)
}
