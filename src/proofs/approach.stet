part of approach

proof fn smaller_clears(large: Fraction, small: Fraction) {
  require at_most(small, large)

  spec (above, below) = (large.numerator.value(), large.denominator.value())
  spec (less_above, less_below) = (small.numerator.value(), small.denominator.value())
  claim every point: Point {
    every edge: Edge {
      if stays_clear(point, edge, above, below) { stays_clear(point, edge, less_above, less_below) }
    }
  }
}

// A corner clears each side that its own box keeps off by the ceiling.
proof fn far_sides_are_cleared(search: Search, corner: Side, to: Shape) {
  claim every side in to.sides {
    if corner.start_bounds.keeps_off(side.edge, search.ceiling) {
      search.clears(corner.edge.start, side.edge)
    }
  } by {
    far_box_is_cleared(search, corner.start_bounds, corner.edge.start, side.edge)
  }
}

// So it does if the box around all of its side keeps that one off.
proof fn far_corners_are_cleared(search: Search, from: Shape, to: Shape) {
  claim every corner in from.sides {
    every side in to.sides {
      if corner.bounds.keeps_off(side.edge, search.ceiling) {
        search.clears(corner.edge.start, side.edge)
      }
    }
  } by {
    far_box_is_cleared(search, corner.bounds, corner.edge.start, side.edge)
  }
}

proof fn far_box_is_cleared(search: Search, around: Bounds, point: Point, edge: Edge) {
  require around.holds(point), around.keeps_off(edge, search.ceiling)
  claim search.clears(point, edge)

  (above, below) = (search.squared.numerator.value(), search.squared.denominator.value())
  geometry.clear_by_less(point, edge, search.ceiling, 1, above, below)
}

pub proof fn far_shapes_clear(first: Shape, second: Shape, squared: Int) {
  require gap_squared(first.bounds, second.bounds) >= squared > 0
  claim outlines_clear(first, second, squared, 1) and are_apart(first, second)

  shape.crossings_overlap(first, second)

  // The gap keeps each shape's corners clear of the other.
  far_corners_clear(first, second, squared)
  far_corners_clear(second, first, squared)
  corners_are_enough(first, second, squared, 1)
  shape.clear_outlines_dont_meet(first, second, squared, 1)

  // And it keeps each shape outside the other.
  shape.far_shape_is_outside(second, first)
  shape.far_shape_is_outside(first, second)
}

proof fn far_corners_clear(from: Shape, to: Shape, squared: Int) {
  require gap_squared(from.bounds, to.bounds) >= squared
  claim corners_clear(from, to, squared, 1)

  prove every corner in from.sides {
    every side in to.sides { stays_clear(corner.edge.start, side.edge, squared, 1) }
  } by {
    bounds.larger_box_holds(to.bounds, side.bounds, side.edge)
    bounds.boxes_stay_clear(from.bounds, corner.edge.start, to.bounds, side.edge)
    geometry.clear_by_less(
      corner.edge.start,
      side.edge,
      gap_squared(from.bounds, to.bounds),
      1,
      squared,
      1,
    )
  }
}

// Where no edges cross, no two places on the outlines are nearer than some corner is to an edge.
proof fn corners_are_enough(first: Shape, second: Shape, above: Int, below: Int) {
  require not outlines_cross(first, second), below > 0
  require corners_clear(first, second, above, below), corners_clear(second, first, above, below)
  claim outlines_clear(first, second, above, below)

  prove every i in 0..first.sides.size {
    every j in 0..second.sides.size {
      geometry.edges_clear(first.sides[i].edge, second.sides[j].edge, above, below)
    }
  } by {
    geometry.ends_clear_edges(
      first.sides[i].edge,
      first.sides[shape.end_corner(i, first.sides.size, first.is_open)].edge.start,
      second.sides[j].edge,
      second.sides[shape.end_corner(j, second.sides.size, second.is_open)].edge.start,
      above,
      below,
    )
  }
}

// Shapes that are apart by a squared distance of `least` can't have given any nearer approach.
pub proof fn shows_conflict(found: Approach, first: Shape, second: Shape, least: Int) {
  require found.is_true_of(first, second)
  claim if are_apart(first, second) and outlines_clear(first, second, least, 1) {
    found.contact is :apart
      and least * found.squared.denominator.value() <= found.squared.numerator.value()
  }

  if found.contact is :apart and outlines_clear(first, second, least, 1) {
    shape.places_are_clear(first, found.on_first.place(), second, found.on_second.place(), least)
    geometry.clear_points(found.on_first, found.on_second, least)
  }
}
