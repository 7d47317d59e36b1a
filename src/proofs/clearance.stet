// How near two whole edges come to each other.
part of geometry

// The two edges over one denominator, which is the product of their scales.
spec fn pair_of(first: Edge, second: Edge) -> Pair {
  Pair {
    start: Arrow { x: offset_x(first.start, second.start), y: offset_y(first.start, second.start) },
    first: first.arrow().times(second.start.scale.value()),
    second: second.arrow().times(first.start.scale.value()),
  }
}

spec fn Edge.arrow(self) -> Arrow { Arrow { x: @step.x.value(), y: @step.y.value() } }

proof fn sides_in_pair(first: Edge, second: Edge) {
  claim pair_of(first, second).straddles() == second.separates(first)

  (from, to) = (second.leftness(first.start.place()), second.leftness(first.end_place()))
  (pair, scale) = (pair_of(first, second), first.start.scale.value())
  prove plane.cross(pair.second, pair.start) == from * scale
  prove plane.cross(pair.second, pair.start.plus(pair.first)) == to * scale
}

// If two edges don't cross, and the four ends stay clear, then so does all the rest.
pub proof fn ends_clear_edges(
  first: Edge,
  first_end: Point,
  second: Edge,
  second_end: Point,
  above: Int,
  below: Int,
) {
  require first.ends_at(first_end), second.ends_at(second_end)
  require not edges_cross(first, second), below > 0
  require stays_clear(first.start, second, above, below),
    stays_clear(first_end, second, above, below)
  require stays_clear(second.start, first, above, below),
    stays_clear(second_end, first, above, below)
  claim edges_clear(first, second, above, below)

  pair = pair_of(first, second)
  scaled = above * scale_squared(first.start, second.start)

  // Crossing needs each edge to straddle the other.
  sides_in_pair(second, first)
  sides_in_pair(first, second)
  prove every at: Shares {
    if at.is_valid() and at.has_end() { pair.is_clear(at, scaled, below) }
  } by {
    if at.first == 0 or at.first == at.whole {
      end_is_clear(
        first,
        if at.first == 0 { first.start } else { first_end },
        second,
        at,
        above,
        below,
      )
    } else {
      end_is_clear(
        second,
        if at.second == 0 { second.start } else { second_end },
        first,
        at.swapped(),
        above,
        below,
      )
      plane.swapping_keeps_distance(pair, at, scaled, below)
    }
  }

  prove every a: Share {
    every b: Share {
      if a.is_valid() and b.is_valid() { first.at(a).is_clear_of(second.at(b), above, below) }
    }
  } by {
    plane.ends_are_nearest(pair, shares_of(a, b), scaled, below)
    distance_in_pair(first, a, second, b, above, below)
  }
}

spec fn shares_of(a: Share, b: Share) -> Shares {
  Shares { first: a.part * b.whole, second: b.part * a.whole, whole: a.whole * b.whole }
}

proof fn distance_in_pair(first: Edge, a: Share, second: Edge, b: Share, above: Int, below: Int) {
  claim first.at(a).is_clear_of(second.at(b), above, below) == pair_of(first, second)
    .is_clear(shares_of(a, b), above * scale_squared(first.start, second.start), below)

  (from, to) = (first.at(a), second.at(b))
  offset = pair_of(first, second).offset(shares_of(a, b))
  prove offset.x == from.x * to.scale - to.x * from.scale
  prove offset.y == from.y * to.scale - to.y * from.scale
  prove plane.dot(offset, offset)
    == length_squared(from.x * to.scale - to.x * from.scale, from.y * to.scale - to.y * from.scale)
  regroup(
    above,
    first.start.scale.value() * second.start.scale.value(),
    a.whole * b.whole,
    from.scale * to.scale,
  )
}

proof fn regroup(above: Int, scale: Int, whole: Int, both: Int) {
  require both == scale * whole
  claim above * (both * both) == (above * (scale * scale)) * (whole * whole)
}

proof fn end_is_clear(first: Edge, end: Point, second: Edge, at: Shares, above: Int, below: Int) {
  require at.is_valid(), stays_clear(end, second, above, below)
  require (at.first == 0 and end == first.start) or (at.first == at.whole and first.ends_at(end))
  claim pair_of(first, second).is_clear(at, above * scale_squared(first.start, second.start), below)

  share = Share { part: at.second, whole: at.whole }
  offset = pair_of(first, second).offset(at)
  prove above * scale_squared_at(end, second, share)
    <= offset_squared_at(end, second, share) * below
  prove offset.x
    == offset_x(end, second.start) * at.whole
      - second.step.x.value() * end.scale.value() * at.second
  prove offset.y
    == offset_y(end, second.start) * at.whole
      - second.step.y.value() * end.scale.value() * at.second
  prove offset_squared_at(end, second, share) == length_squared(offset.x, offset.y)
}

pub proof fn edges_clear_by_less(first: Edge, second: Edge, above: Int, below: Int, less: Int) {
  require edges_clear(first, second, above, below), below > 0, less * below <= above
  claim edges_clear(first, second, less, 1)

  prove every a: Share {
    every b: Share {
      if a.is_valid() and b.is_valid() { first.at(a).is_clear_of(second.at(b), less, 1) }
    }
  } by {
    place_clear_by_less(first.at(a), second.at(b), above, below, less)
  }
}

proof fn place_clear_by_less(from: Place, to: Place, above: Int, below: Int, less: Int) {
  require from.is_clear_of(to, above, below), below > 0, less * below <= above
  claim from.is_clear_of(to, less, 1)
}

pub proof fn clear_edges_dont_meet(first: Edge, second: Edge, above: Int, below: Int) {
  require edges_clear(first, second, above, below), above > 0
  claim not edges_meet(first, second) and not edges_meet(second, first)

  prove every a: Share {
    every b: Share {
      if a.is_valid() and b.is_valid() { not first.at(a).is_same(second.at(b)) }
    }
  } by {
    clear_places_differ(first.at(a), second.at(b), above, below)
  }
}

proof fn clear_places_differ(from: Place, to: Place, above: Int, below: Int) {
  require from.is_clear_of(to, above, below), above > 0, from.scale > 0, to.scale > 0
  claim not from.is_same(to)
}

pub proof fn places_are_clear(
  first: Edge,
  on_first: Place,
  second: Edge,
  on_second: Place,
  least: Int,
) {
  require edges_clear(first, second, least, 1), first.covers(on_first), second.covers(on_second)
  claim on_first.is_clear_of(on_second, least, 1)

  prove every a: Share {
    every b: Share {
      if a.is_valid()
          and b.is_valid()
          and first.at(a).is_same(on_first)
          and second.at(b).is_same(on_second) {
        on_first.is_clear_of(on_second, least, 1)
      }
    }
  } by {
    same_is_as_clear(first.at(a), on_first, second.at(b), least)

    // Then replace the other place too.
    same_is_as_clear(second.at(b), on_second, on_first, least)
  }
}

// The claim has the two places the other way around, so that using it twice restores their order.
proof fn same_is_as_clear(place: Place, same: Place, other: Place, least: Int) {
  require place.is_same(same), place.scale > 0, place.is_clear_of(other, least, 1)
  claim other.is_clear_of(same, least, 1)

  (way, back) = (other.way_to(place), same.way_to(other))
  rescale(way, place.scale, back, same.scale, other.scale, least)
}

proof fn rescale(way: Arrow, scale: Int, back: Arrow, back_scale: Int, other: Int, least: Int) {
  require scale > 0, way.x * back_scale == -back.x * scale, way.y * back_scale == -back.y * scale
  require least * ((scale * other) * (scale * other)) <= length_squared(way.x, way.y)
  claim least * ((other * back_scale) * (other * back_scale)) <= length_squared(back.x, back.y)

  same_lengths(way.x, way.y, back_scale, -back.x * scale, -back.y * scale)
  plane.cancel(
    least * ((other * back_scale) * (other * back_scale)),
    length_squared(back.x, back.y),
    scale * scale,
  )
}

pub proof fn clear_points(from: Point, to: Point, least: Int) {
  require from.place().is_clear_of(to.place(), least, 1)
  claim least * scale_squared(from, to) <= offset_squared(from, to)
}
