part of shape

pub proof fn crossings_overlap(first: Shape, second: Shape) {
  claim every side in first.sides {
    every other in second.sides {
      if edges_cross(side.edge, other.edge) { side.bounds.overlaps(other.bounds) }
    }
  } by {
    bounds.crossing_needs_overlap(side.bounds, side.edge, other.bounds, other.edge)
  }
}

pub proof fn outlines_clear_by_less(
  first: Shape,
  second: Shape,
  above: Int,
  below: Int,
  less: Int,
) {
  require outlines_clear(first, second, above, below), below > 0, less * below <= above
  claim outlines_clear(first, second, less, 1)

  prove every side in first.sides {
    every other in second.sides { edges_clear(side.edge, other.edge, less, 1) }
  } by {
    geometry.edges_clear_by_less(side.edge, other.edge, above, below, less)
  }
}
