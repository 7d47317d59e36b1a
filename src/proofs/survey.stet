part of survey

proof fn far_stands_are_independent(
  first: Berth,
  extent: Extent,
  second: Berth,
  other: Extent,
  margin: Margin,
) {
  spec reach = max(extent.clearance, other.clearance) + margin

  require holds_all(extent, first.takes), holds_all(other, second.takes)
  require gap_squared(extent.bounds, other.bounds) >= reach * reach

  claim are_independent(first, second, margin)

  prove every a in first.takes {
    every b in second.takes { may_coexist(a, b) and are_far(a, b, margin) }
  } by {
    bounds.smaller_boxes_are_farther(extent.bounds, a.shape.bounds, other.bounds, b.shape.bounds)
    pairing.far_boxes_are_allowed(a, b, margin)
  }
}
