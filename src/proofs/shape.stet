part of shape

pub proof fn crossings_overlap(first: Shape, second: Shape) {
  claim every side in first.sides {
    every other in second.sides {
      if edges_cross(side.edge, other.edge) { side.bounds.overlaps(other.bounds) }
    }
  } by {
    bounds.crossing_needs_overlap(side.bounds, side.edge, other.bounds, other.edge)
  }
}

proof fn far_sides_are_kept_off(shape: Shape, box: Bounds, limit: Int) {
  claim every side in shape.sides {
    if bounds.gap_squared(side.bounds, box) >= limit { box.keeps_off(side.edge, limit) }
  } by {
    bounds.far_box_keeps_off(box, side.bounds, side.edge, limit)
  }
}

proof fn far_sides_keep_off(shape: Shape, other: Shape, limit: Int) {
  claim every own in shape.sides {
    every side in other.sides {
      if bounds.gap_squared(own.bounds, other.bounds) >= limit {
        own.bounds.keeps_off(side.edge, limit)
      }
    }
  } by {
    larger_box_holds(other.bounds, side.bounds, side.edge)
    bounds.far_box_keeps_off(own.bounds, other.bounds, side.edge, limit)
  }
}

pub proof fn outlines_clear_by_less(
  first: Shape,
  second: Shape,
  above: Int,
  below: Int,
  less: Int,
) {
  require outlines_clear(first, second, above, below), below > 0, less * below <= above
  claim outlines_clear(first, second, less, 1)

  prove every side in first.sides {
    every other in second.sides { edges_clear(side.edge, other.edge, less, 1) }
  } by {
    geometry.edges_clear_by_less(side.edge, other.edge, above, below, less)
  }
}

// Going round a ring, a mark on its corners changes an even number of times. So if two tests of a
// side disagree just where the mark changes, both counts are even or both are odd.
proof fn same_parity(
  shape: Shape,
  one: fn(Side) -> Bool,
  other: fn(Side) -> Bool,
  mark: fn(Place) -> Bool,
) {
  require not shape.is_open
  require every side in shape.sides {
    (one(side) != other(side)) == (mark(side.edge.start.place()) != mark(side.edge.end_place()))
  }

  claim shape.sides.count(one) % 2 == shape.sides.count(other) % 2

  parity_so_far(shape, shape.sides.size, one, other, mark)
}

proof fn parity_so_far(
  shape: Shape,
  done: Int,
  one: fn(Side) -> Bool,
  other: fn(Side) -> Bool,
  mark: fn(Place) -> Bool,
) {
  spec sides = shape.sides

  require not shape.is_open, 0 <= done <= sides.size
  require every side in sides {
    (one(side) != other(side)) == (mark(side.edge.start.place()) != mark(side.edge.end_place()))
  }

  claim (sides[..done].count(one) % 2 == sides[..done].count(other) % 2)
    == (mark(sides[0].edge.start.place()) == mark(sides[done % sides.size].edge.start.place()))

  if done > 0 {
    parity_so_far(shape, done - 1, one, other, mark)
    prove sides[done - 1].edge.end_place() == sides[done % sides.size].edge.start.place()
  }
}

proof fn skipped_sides_add_nothing(shape: Shape, place: Place, from: Int, to: Int) {
  require 0 <= from <= to <= shape.sides.size
  require every i in from..to { not shape.sides[i].edge.is_east_of(place) }
  claim shape.sides[..to].count(side => side.edge.is_east_of(place))
    == shape.sides[..from].count(side => side.edge.is_east_of(place))

  if from < to { skipped_sides_add_nothing(shape, place, from, to - 1) }
}

// A shape surrounds nothing that's outside its box.
proof fn outside_of_box(shape: Shape, around: Bounds, place: Place) {
  require around.holds_place(place), place.scale > 0, not shape.bounds.overlaps(around)
  claim not shape.surrounds(place)

  if shape.is_open { return }
  if around.east < shape.bounds.west {
    prove every side in shape.sides {
      side.edge.is_east_of(place)
        == (side.edge.start.place().is_north_of(place) != side.edge.end_place().is_north_of(place))
    } by {
      bounds.ray_and_box(around, place, side.bounds, side.edge)
    }

    same_parity(
      shape,
      side => side.edge.is_east_of(place),
      _ => false,
      end => end.is_north_of(place),
    )
  } else {
    prove every side in shape.sides { not side.edge.is_east_of(place) } by {
      bounds.ray_and_box(around, place, side.bounds, side.edge)
    }
  }
}

// An outline that never meets another is all inside it, or all outside.
proof fn one_corner_answers(inner: Shape, outer: Shape) {
  claim if not outlines_meet(inner, outer) {
    if outer.surrounds(inner.sides[0].edge.start.place()) {
      inner.is_inside(outer)
    } else {
      inner.is_outside(outer)
    }
  }

  if outlines_meet(inner, outer) { return }
  prove every i in 0..inner.sides.size {
    every share: Share {
      if share.is_valid() {
        outer.surrounds(inner.sides[i].edge.at(share))
          == outer.surrounds(inner.sides[0].edge.start.place())
      }
    }
  } by {
    corners_agree(inner, outer, i)
    stays_on_its_side(inner.sides[i].edge, share, outer)
  }
}

proof fn corners_agree(inner: Shape, outer: Shape, i: Int) {
  require not outlines_meet(inner, outer), 0 <= i < inner.sides.size
  claim outer.surrounds(inner.sides[i].edge.start.place())
    == outer.surrounds(inner.sides[0].edge.start.place())

  if i > 0 {
    corners_agree(inner, outer, i - 1)
    stays_on_its_side(inner.sides[i - 1].edge, Share { part: 1, whole: 1 }, outer)
  }
}

// There's no way into an outline or out of it along a straight path that doesn't meet it.
pub proof fn stays_on_its_side(path: Edge, share: Share, shape: Shape) {
  require share.is_valid(), every side in shape.sides { not edges_meet(path, side.edge) }
  claim shape.surrounds(path.at(share)) == shape.surrounds(path.start.place())

  if shape.is_open { return }

  (from, to) = (path.start.place(), path.at(share))
  prove every side in shape.sides {
    (side.edge.is_east_of(from) != side.edge.is_east_of(to))
      == (path.sweeps(share, side.edge.start.place()) != path.sweeps(share, side.edge.end_place()))
  } by {
    geometry.ray_changes_at_corners(path, share, side.edge)
  }

  same_parity(
    shape,
    side => side.edge.is_east_of(from),
    side => side.edge.is_east_of(to),
    corner => path.sweeps(share, corner),
  )
}

pub proof fn shared_place_meets(first: Shape, on_first: Place, second: Shape, on_second: Place) {
  require on_first.is_same(on_second), on_first.scale > 0, on_second.scale > 0
  require first.passes_through(on_first), second.passes_through(on_second)
  claim outlines_meet(first, second)

  prove every side in first.sides {
    every other in second.sides {
      if side.edge.covers(on_first) and other.edge.covers(on_second) {
        edges_meet(side.edge, other.edge)
      }
    }
  } by {
    geometry.shared_place_meets(side.edge, on_first, other.edge, on_second)
  }
}

pub proof fn clear_outlines_dont_meet(first: Shape, second: Shape, above: Int, below: Int) {
  require outlines_clear(first, second, above, below), above > 0
  claim not outlines_meet(first, second) and not outlines_meet(second, first)

  prove every side in first.sides {
    every other in second.sides {
      not edges_meet(side.edge, other.edge) and not edges_meet(other.edge, side.edge)
    }
  } by {
    geometry.clear_edges_dont_meet(side.edge, other.edge, above, below)
  }
}

pub proof fn far_shape_is_outside(inner: Shape, outer: Shape) {
  require not outer.bounds.overlaps(inner.bounds)
  claim inner.is_outside(outer)

  prove every side in inner.sides {
    every share: Share {
      if share.is_valid() { not outer.surrounds(side.edge.at(share)) }
    }
  } by {
    bounds.box_holds_share(side.bounds, side.edge, share)
    outside_of_box(outer, side.bounds, side.edge.at(share))
  }
}

pub proof fn places_are_clear(
  first: Shape,
  on_first: Place,
  second: Shape,
  on_second: Place,
  least: Int,
) {
  require outlines_clear(first, second, least, 1)
  require first.passes_through(on_first), second.passes_through(on_second)
  claim on_first.is_clear_of(on_second, least, 1)

  prove every side in first.sides {
    every other in second.sides {
      if side.edge.covers(on_first) and other.edge.covers(on_second) {
        on_first.is_clear_of(on_second, least, 1)
      }
    }
  } by {
    geometry.places_are_clear(side.edge, on_first, other.edge, on_second, least)
  }
}
