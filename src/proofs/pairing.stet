part of pairing

proof fn larger_is_enough(first: Occupant, second: Occupant, above: Int, below: Int) {
  require below > 0

  spec (least, most) =
    (min(first.clearance, second.clearance), max(first.clearance, second.clearance))
  spec is_enough =
    outlines_clear(first.shape, second.shape, above, below) and most * most * below <= above
  claim if is_enough { keep_clearances(first, second) }

  if is_enough {
    product_grows(least, least, most, most)
    outlines_clear_by_less(first.shape, second.shape, above, below, most * most)
  }
}

pub proof fn far_boxes_are_allowed(first: Occupant, second: Occupant, margin: Margin) {
  spec reach = max(first.clearance, second.clearance) + margin

  require gap_squared(first.shape.bounds, second.shape.bounds) >= reach * reach

  claim may_coexist(first, second) and are_far(first, second, margin)

  approach.far_shapes_clear(first.shape, second.shape, reach * reach)
  larger_is_enough(first, second, reach * reach, 1)
}
