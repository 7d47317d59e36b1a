part of approach

proof fn smaller_clears(large: Fraction, small: Fraction) {
  require at_most(small, large)

  spec (above, below) = (large.numerator.value(), large.denominator.value())
  spec (less_above, less_below) = (small.numerator.value(), small.denominator.value())
  claim every point: Point {
    every edge: Edge {
      if stays_clear(point, edge, above, below) { stays_clear(point, edge, less_above, less_below) }
    }
  }
}

proof fn far_side_is_cleared(search: Search, corner: Side, side: Side, around: Bounds) {
  require around.encloses(side.bounds), gap_squared(corner.start_bounds, around) >= search.ceiling
  claim search.clears(corner.edge.start, side.edge)

  gap = gap_squared(corner.start_bounds, around)
  (above, below) = (search.squared.numerator.value(), search.squared.denominator.value())
  bounds.boxes_stay_clear(corner.start_bounds, corner.edge.start, around, side.edge)
  geometry.clear_by_less(corner.edge.start, side.edge, gap, 1, above, below)
}

proof fn far_shapes_clear(from: Shape, to: Shape, squared: Int) {
  require gap_squared(from.bounds, to.bounds) >= squared
  claim corners_clear(from, to, squared, 1)

  prove every corner in from.sides {
    every side in to.sides { stays_clear(corner.edge.start, side.edge, squared, 1) }
  } by {
    bounds.larger_box_holds(to.bounds, side.bounds, side.edge)
    bounds.boxes_stay_clear(from.bounds, corner.edge.start, to.bounds, side.edge)
    geometry.clear_by_less(
      corner.edge.start,
      side.edge,
      gap_squared(from.bounds, to.bounds),
      1,
      squared,
      1,
    )
  }
}

pub proof fn both_clear_by_less(first: Shape, second: Shape, above: Int, below: Int, less: Int) {
  require both_clear(first, second, above, below), below > 0, less * below <= above
  claim both_clear(first, second, less, 1)

  prove every point: Point {
    every edge: Edge {
      if stays_clear(point, edge, above, below) { stays_clear(point, edge, less, 1) }
    }
  } by {
    geometry.clear_by_less(point, edge, above, below, less, 1)
  }
}
