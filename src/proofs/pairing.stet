part of pairing

proof fn larger_is_enough(first: Occupant, second: Occupant, above: Int, below: Int) {
  require below > 0

  spec (least, most) =
    (min(first.clearance, second.clearance), max(first.clearance, second.clearance))
  spec is_enough =
    outlines_clear(first.shape, second.shape, above, below) and most * most * below <= above
  claim if is_enough { keep_clearances(first, second) }

  if is_enough {
    product_grows(least, least, most, most)
    outlines_clear_by_less(first.shape, second.shape, above, below, most * most)
  }
}

pub proof fn far_boxes_are_allowed(first: Occupant, second: Occupant, margin: Margin) {
  spec reach = max(first.clearance, second.clearance) + margin

  require gap_squared(first.shape.bounds, second.shape.bounds) >= reach * reach

  claim may_coexist(first, second) and are_far(first, second, margin)

  approach.far_shapes_clear(first.shape, second.shape, reach * reach)
  larger_is_enough(first, second, reach * reach, 1)
}

pub proof fn either_way_round(first: Occupant, second: Occupant) {
  require may_coexist(first, second)

  claim may_coexist(second, first)

  prove every a in first.shape.sides {
    every b in second.shape.sides {
      not edges_meet(b.edge, a.edge)
        and edges_clear(b.edge, a.edge, first.clearance * first.clearance, 1)
        and edges_clear(b.edge, a.edge, second.clearance * second.clearance, 1)
    }
  } by {
    edges_swap(a.edge, b.edge, first.clearance * first.clearance)
    edges_swap(a.edge, b.edge, second.clearance * second.clearance)
  }
}

proof fn edges_swap(first: Edge, second: Edge, least: Int) {
  require edges_clear(first, second, least, 1), not edges_meet(first, second)

  claim edges_clear(second, first, least, 1) and not edges_meet(second, first)

  prove every a: Share {
    every b: Share {
      if a.is_valid() and b.is_valid() { second.at(b).is_clear_of(first.at(a), least, 1) }
    }
  }
}
