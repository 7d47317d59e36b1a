part of geometry

// From the place at `best`, no move along the edge heads toward the point, which is at (x, y) from
// the edge's start.
spec fn is_best(x: Int, y: Int, step_x: Int, step_y: Int, scale: Int, best: Share) -> Bool {
  along = x * step_x + y * step_y
  whole = (step_x * step_x + step_y * step_y) * scale
  (best.part == 0 and best.whole == 1 and along <= 0)
    or (best.part == 1 and best.whole == 1 and along >= whole)
    or (best.part == along and best.whole == whole)
}

proof fn is_nearest(point: Point, edge: Edge, nearest: Point, best: Share) {
  spec (x, y) = (offset_x(point, edge.start), offset_y(point, edge.start))
  spec (step_x, step_y, scale) = (edge.step.x.value(), edge.step.y.value(), point.scale.value())

  require best.is_valid(), is_at(nearest, edge, best), is_best(x, y, step_x, step_y, scale, best)

  claim edge.covers(nearest.place())
  claim stays_clear(point, edge, offset_squared(point, nearest), scale_squared(point, nearest))

  prove edge.at(best).is_same(nearest.place())
  distance_at_share(point, edge, nearest, best)
  prove every share: Share {
    if share.is_valid() {
      offset_squared(point, nearest) * scale_squared_at(point, edge, share)
        <= offset_squared_at(point, edge, share) * scale_squared(point, nearest)
    }
  } by {
    best_beats_any(x, y, step_x, step_y, scale, best, share)
    scale_both(
      offset_squared_at(point, edge, best),
      share.whole * share.whole,
      offset_squared_at(point, edge, share),
      best.whole * best.whole,
      scale_squared(point, edge.start),
    )
  }
}

// The two ways to write a squared distance agree.
proof fn distance_at_share(point: Point, edge: Edge, place: Point, share: Share) {
  require is_at(place, edge, share)
  claim offset_squared(point, place) == offset_squared_at(point, edge, share)
  claim scale_squared(point, place) == scale_squared_at(point, edge, share)
}

proof fn scale_both(a: Int, b: Int, c: Int, d: Int, factor: Int) {
  require a * b <= c * d, factor >= 0
  claim a * (factor * b) <= c * (factor * d)
}

proof fn best_beats_any(
  x: Int,
  y: Int,
  step_x: Int,
  step_y: Int,
  scale: Int,
  best: Share,
  share: Share,
) {
  require scale > 0, best.is_valid(), share.is_valid(), is_best(x, y, step_x, step_y, scale, best)

  spec (rest_x, rest_y) =
    (x * best.whole - step_x * scale * best.part, y * best.whole - step_y * scale * best.part)
  spec (other_x, other_y) =
    (x * share.whole - step_x * scale * share.part, y * share.whole - step_y * scale * share.part)
  claim length_squared(rest_x, rest_y) * (share.whole * share.whole)
    <= length_squared(other_x, other_y) * (best.whole * best.whole)

  back = best.part * share.whole - share.part * best.whole
  lean = rest_x * step_x + rest_y * step_y
  prove back * lean >= 0 by { leans_away(x, y, step_x, step_y, scale, best, share) }
  moving_away(rest_x, rest_y, step_x, step_y, share.whole, back, scale)
  same_lengths(
    other_x,
    other_y,
    best.whole,
    rest_x * share.whole + step_x * back * scale,
    rest_y * share.whole + step_y * back * scale,
  )
}

proof fn leans_away(
  x: Int,
  y: Int,
  step_x: Int,
  step_y: Int,
  scale: Int,
  best: Share,
  share: Share,
) {
  require share.is_valid(), is_best(x, y, step_x, step_y, scale, best)

  spec lean = (x * best.whole - step_x * scale * best.part) * step_x
    + (y * best.whole - step_y * scale * best.part) * step_y
  claim (best.part * share.whole - share.part * best.whole) * lean >= 0

  back = best.part * share.whole - share.part * best.whole
  prove lean == 0 or (lean <= 0 and back <= 0) or (lean >= 0 and back >= 0)
}

proof fn same_lengths(x: Int, y: Int, factor: Int, scaled_x: Int, scaled_y: Int) {
  require scaled_x == x * factor, scaled_y == y * factor
  claim length_squared(scaled_x, scaled_y) == length_squared(x, y) * (factor * factor)
}

// Adding a vector that doesn't point back makes a vector no shorter.
proof fn moving_away(
  x: Int,
  y: Int,
  step_x: Int,
  step_y: Int,
  factor: Int,
  steps: Int,
  scale: Int,
) {
  require factor > 0, scale > 0, steps * (x * step_x + y * step_y) >= 0
  claim length_squared(x, y) * (factor * factor)
    <= length_squared(x * factor + step_x * steps * scale, y * factor + step_y * steps * scale)
}

// A point that stays clear by one squared distance stays clear by any smaller one.
pub proof fn clear_by_less(
  point: Point,
  edge: Edge,
  above: Int,
  below: Int,
  less_above: Int,
  less_below: Int,
) {
  require stays_clear(point, edge, above, below)
  require below > 0, less_below > 0, less_above * below <= above * less_below
  claim stays_clear(point, edge, less_above, less_below)
}

// The two edges over one denominator, which is the product of their scales.
spec fn pair_of(first: Edge, second: Edge) -> Pair {
  Pair {
    start: Arrow { x: offset_x(first.start, second.start), y: offset_y(first.start, second.start) },
    first: first.arrow().times(second.start.scale.value()),
    second: second.arrow().times(first.start.scale.value()),
  }
}

spec fn Edge.arrow(self) -> Arrow { Arrow { x: @step.x.value(), y: @step.y.value() } }

proof fn sides_in_pair(first: Edge, second: Edge) {
  claim pair_of(first, second).straddles() == second.separates(first)

  (from, to) = (second.leftness(first.start.place()), second.leftness(first.end_place()))
  (pair, scale) = (pair_of(first, second), first.start.scale.value())
  prove plane.cross(pair.second, pair.start) == from * scale
  prove plane.cross(pair.second, pair.start.plus(pair.first)) == to * scale
}

// If two edges don't cross, and the four ends stay clear, then so does all the rest.
pub proof fn ends_clear_edges(
  first: Edge,
  first_end: Point,
  second: Edge,
  second_end: Point,
  above: Int,
  below: Int,
) {
  require first.ends_at(first_end), second.ends_at(second_end)
  require not edges_cross(first, second), below > 0
  require stays_clear(first.start, second, above, below),
    stays_clear(first_end, second, above, below)
  require stays_clear(second.start, first, above, below),
    stays_clear(second_end, first, above, below)
  claim edges_clear(first, second, above, below)

  pair = pair_of(first, second)
  scaled = above * scale_squared(first.start, second.start)
  prove pair_of(second, first) == pair.swapped()
  sides_in_pair(first, second)
  sides_in_pair(second, first)
  prove every at: Shares {
    if at.is_valid() and at.has_end() { pair.is_clear(at, scaled, below) }
  } by {
    if at.first == 0 or at.first == at.whole {
      end_is_clear(
        first,
        if at.first == 0 { first.start } else { first_end },
        second,
        at,
        above,
        below,
      )
    } else {
      end_is_clear(
        second,
        if at.second == 0 { second.start } else { second_end },
        first,
        at.swapped(),
        above,
        below,
      )
      prove scale_squared(second.start, first.start) == scale_squared(first.start, second.start)
      plane.swapping_keeps_distance(pair, at, scaled, below)
    }
  }

  prove every a: Share {
    every b: Share {
      if a.is_valid() and b.is_valid() { first.at(a).is_clear_of(second.at(b), above, below) }
    }
  } by {
    plane.ends_are_nearest(pair, shares_of(a, b), scaled, below)
    distance_in_pair(first, a, second, b, above, below)
  }
}

spec fn shares_of(a: Share, b: Share) -> Shares {
  Shares { first: a.part * b.whole, second: b.part * a.whole, whole: a.whole * b.whole }
}

proof fn distance_in_pair(first: Edge, a: Share, second: Edge, b: Share, above: Int, below: Int) {
  claim first.at(a).is_clear_of(second.at(b), above, below) == pair_of(first, second)
    .is_clear(shares_of(a, b), above * scale_squared(first.start, second.start), below)

  (from, to) = (first.at(a), second.at(b))
  offset = pair_of(first, second).offset(shares_of(a, b))
  prove offset.x == from.x * to.scale - to.x * from.scale
  prove offset.y == from.y * to.scale - to.y * from.scale
  prove plane.dot(offset, offset)
    == length_squared(from.x * to.scale - to.x * from.scale, from.y * to.scale - to.y * from.scale)
  regroup(
    above,
    first.start.scale.value() * second.start.scale.value(),
    a.whole * b.whole,
    from.scale * to.scale,
  )
}

proof fn regroup(above: Int, scale: Int, whole: Int, both: Int) {
  require both == scale * whole
  claim above * (both * both) == (above * (scale * scale)) * (whole * whole)
}

proof fn end_is_clear(first: Edge, end: Point, second: Edge, at: Shares, above: Int, below: Int) {
  require at.is_valid(), stays_clear(end, second, above, below)
  require (at.first == 0 and end == first.start) or (at.first == at.whole and first.ends_at(end))
  claim pair_of(first, second).is_clear(at, above * scale_squared(first.start, second.start), below)

  share = Share { part: at.second, whole: at.whole }
  offset = pair_of(first, second).offset(at)
  prove above * scale_squared_at(end, second, share)
    <= offset_squared_at(end, second, share) * below
  prove offset.x
    == offset_x(end, second.start) * at.whole
      - second.step.x.value() * end.scale.value() * at.second
  prove offset.y
    == offset_y(end, second.start) * at.whole
      - second.step.y.value() * end.scale.value() * at.second
  prove offset_squared_at(end, second, share) == length_squared(offset.x, offset.y)
}

// How far along the first edge it meets the second's line.
pub spec fn crossing_share(first: Edge, second: Edge) -> Share {
  (from, to) = (second.leftness(first.start.place()), second.leftness(first.end_place()))
  Share { part: from.abs(), whole: (from - to).abs() }
}

// The other edge comes up to this one's line or passes it, and doesn't lie along it.
pub spec fn Edge.is_reached_by(self, other: Edge) -> Bool {
  plane.reaches(@leftness(other.start.place()), @leftness(other.end_place()))
}

pub proof fn crossing_edges_meet(first: Edge, second: Edge) {
  require first.is_reached_by(second), second.is_reached_by(first)

  spec (a, b) = (crossing_share(first, second), crossing_share(second, first))
  claim a.is_valid() and b.is_valid() and first.at(a).is_same(second.at(b))
  claim edges_meet(first, second)

  (from, to) = (second.leftness(first.start.place()), second.leftness(first.end_place()))
  (other_from, other_to) =
    (first.leftness(second.start.place()), first.leftness(second.end_place()))
  signed_a = Share { part: from, whole: from - to }
  signed_b = Share { part: other_from, whole: other_from - other_to }
  lines_meet(first, signed_a, second, signed_b)
  signs_dont_matter(first, signed_a, a, second.at(signed_b))
  signs_dont_matter(second, signed_b, b, first.at(a))
}

proof fn lines_meet(first: Edge, a: Share, second: Edge, b: Share) {
  require a.part == second.leftness(first.start.place()),
    a.whole == a.part - second.leftness(first.end_place())
  require b.part == first.leftness(second.start.place()),
    b.whole == b.part - first.leftness(second.end_place())
  claim first.at(a).is_same(second.at(b))

  (from, to) = (first.start.place(), second.start.place())
  (u, v) = (first.arrow(), second.arrow())
  gap = pair_of(first, second).start
  prove a.part == plane.cross(v, gap) and a.whole == plane.cross(u, v) * to.scale
  prove b.part == plane.cross(gap, u) and b.whole == plane.cross(v, u) * from.scale
  same_along_axis(from.x, u.x, from.scale, a, to.x, v.x, to.scale, b, plane.cross(u, v))
  same_along_axis(from.y, u.y, from.scale, a, to.y, v.y, to.scale, b, plane.cross(u, v))
}

proof fn same_along_axis(
  from: Int,
  u: Int,
  from_scale: Int,
  a: Share,
  to: Int,
  v: Int,
  to_scale: Int,
  b: Share,
  turn: Int,
) {
  require a.whole == turn * to_scale, b.whole == -turn * from_scale
  require (from * to_scale - to * from_scale) * turn + u * a.part + v * b.part == 0
  claim (from * a.whole + u * a.part) * (to_scale * b.whole)
    == (to * b.whole + v * b.part) * (from_scale * a.whole)
}

proof fn signs_dont_matter(edge: Edge, signed: Share, share: Share, place: Place) {
  require edge.at(signed).is_same(place)
  require share == signed or share == Share { part: -signed.part, whole: -signed.whole }
  claim edge.at(share).is_same(place)
}

pub proof fn edges_clear_by_less(first: Edge, second: Edge, above: Int, below: Int, less: Int) {
  require edges_clear(first, second, above, below), below > 0, less * below <= above
  claim edges_clear(first, second, less, 1)

  prove every a: Share {
    every b: Share {
      if a.is_valid() and b.is_valid() { first.at(a).is_clear_of(second.at(b), less, 1) }
    }
  } by {
    place_clear_by_less(first.at(a), second.at(b), above, below, less)
  }
}

proof fn place_clear_by_less(from: Place, to: Place, above: Int, below: Int, less: Int) {
  require from.is_clear_of(to, above, below), below > 0, less * below <= above
  claim from.is_clear_of(to, less, 1)
}

pub spec fn Place.is_east_of(self, other: Place) -> Bool { @x * other.scale > other.x * @scale }

// The way to another place, multiplied by both of their scales.
spec fn Place.way_to(self, other: Place) -> Arrow {
  Arrow { x: other.x * @scale - @x * other.scale, y: other.y * @scale - @y * other.scale }
}

pub proof fn ray_and_ends(edge: Edge, place: Place) {
  require place.scale > 0

  spec (start, end) = (edge.start.place(), edge.end_place())
  claim if edge.is_east_of(place) { start.is_east_of(place) or end.is_east_of(place) }
  claim if start.is_east_of(place) and end.is_east_of(place) {
    edge.is_east_of(place) == (start.is_north_of(place) != end.is_north_of(place))
  }

  (from, to) = (place.way_to(start), place.way_to(end))
  plane.same_sign(plane.cross(from, to), edge.leftness(place), place.scale)
  plane.turn_across_ray(from, to)
  plane.turn_across_ray(to, from)
}

// The ray to the east passes over this corner, as its place moves a share of the way along the
// edge.
pub spec fn Edge.sweeps(self, share: Share, corner: Place) -> Bool {
  plane.is_swept(
    corner.is_north_of(@start.place()),
    corner.is_north_of(@at(share)),
    @leftness(corner),
  )
}

// As a place moves along a path, its ray gains or loses a side only by sweeping over one of its
// ends.
pub proof fn ray_changes_at_corners(path: Edge, share: Share, side: Edge) {
  require share.is_valid(), not edges_meet(path, side)
  claim (side.is_east_of(path.start.place()) != side.is_east_of(path.at(share)))
    == (path.sweeps(share, side.start.place()) != path.sweeps(share, side.end_place()))

  if path.is_reached_by(side) and side.is_reached_by(path) { crossing_edges_meet(path, side) }

  (from, to) = (path.start.place(), path.at(share))
  (a, b) = (side.start.place(), side.end_place())
  pair = part_of_pair(path, share, side)
  end = pair.start.plus(pair.first)
  plane.same_sign(pair.start.y, a.way_to(from).y, share.whole)
  plane.same_sign(pair.start.y - pair.second.y, b.way_to(from).y, share.whole)
  plane.same_sign(end.y, a.way_to(to).y, 1)
  plane.same_sign(end.y - pair.second.y, b.way_to(to).y, 1)
  if share.part == 0 {
    plane.same_sign(side.leftness(to), side.leftness(from), share.whole)
    return
  }

  turns_in_pair(path, share, side)
  part_reaches_less(side.leftness(from), side.leftness(path.end_place()), side.leftness(to), share)
  plane.ray_changes_at_ends(pair)
}

// The first edge up to a share of the way, and all of the second, over one denominator.
spec fn part_of_pair(first: Edge, share: Share, second: Edge) -> Pair {
  pair = pair_of(first, second)
  Pair {
    start: pair.start.times(share.whole),
    first: pair.first.times(share.part),
    second: pair.second.times(share.whole),
  }
}

spec fn signs_agree(a: Int, b: Int) -> Bool { (a > 0) == (b > 0) and (a < 0) == (b < 0) }

proof fn turns_in_pair(path: Edge, share: Share, side: Edge) {
  require share.part > 0, share.whole > 0

  spec pair = part_of_pair(path, share, side)
  claim signs_agree(pair.start_turn(), side.leftness(path.start.place()))
  claim signs_agree(pair.end_turn(), side.leftness(path.at(share)))
  claim signs_agree(pair.swapped().start_turn(), path.leftness(side.start.place()))
  claim signs_agree(pair.swapped().end_turn(), path.leftness(side.end_place()))

  path_scale = path.start.scale.value() * share.whole
  side_scale = side.start.scale.value() * share.whole * share.part
  plane.same_sign(pair.start_turn(), side.leftness(path.start.place()), path_scale * share.whole)
  plane.same_sign(pair.end_turn(), side.leftness(path.at(share)), path_scale)
  plane.same_sign(pair.swapped().start_turn(), path.leftness(side.start.place()), side_scale)
  plane.same_sign(pair.swapped().end_turn(), path.leftness(side.end_place()), side_scale)
}

proof fn part_reaches_less(from: Int, end: Int, to: Int, share: Share) {
  require share.is_valid(), to == from * share.whole + (end - from) * share.part
  claim if plane.reaches(from, to) { plane.reaches(from, end) }
}

pub proof fn covers_start(edge: Edge) {
  claim edge.covers(edge.start.place())

  prove edge.at(Share { part: 0, whole: 1 }).is_same(edge.start.place())
}

pub proof fn no_offset_is_same(from: Point, to: Point) {
  require offset_squared(from, to) == 0
  claim from.place().is_same(to.place())

  no_length(offset_x(from, to), offset_y(from, to))
}

proof fn no_length(x: Int, y: Int) {
  require length_squared(x, y) == 0
  claim x == 0 and y == 0
}

pub proof fn shared_place_meets(first: Edge, on_first: Place, second: Edge, on_second: Place) {
  require on_first.is_same(on_second), on_first.scale > 0, on_second.scale > 0
  require first.covers(on_first), second.covers(on_second)
  claim edges_meet(first, second)

  prove every a: Share {
    every b: Share {
      if a.is_valid()
          and b.is_valid()
          and first.at(a).is_same(on_first)
          and second.at(b).is_same(on_second) {
        first.at(a).is_same(second.at(b))
      }
    }
  } by {
    same_through(first.at(a), on_first, on_second)
    same_through(first.at(a), on_second, second.at(b))
  }
}

proof fn same_through(first: Place, middle: Place, last: Place) {
  require first.is_same(middle), middle.is_same(last), middle.scale > 0
  claim first.is_same(last)

  equal_through(first.x, first.scale, middle.x, middle.scale, last.x, last.scale)
  equal_through(first.y, first.scale, middle.y, middle.scale, last.y, last.scale)
}

proof fn equal_through(a: Int, a_scale: Int, b: Int, b_scale: Int, c: Int, c_scale: Int) {
  require a * b_scale == b * a_scale, b * c_scale == c * b_scale, b_scale > 0
  claim a * c_scale == c * a_scale

  prove (a * c_scale - c * a_scale) * b_scale == 0
}

pub proof fn clear_edges_dont_meet(first: Edge, second: Edge, above: Int, below: Int) {
  require edges_clear(first, second, above, below), above > 0
  claim not edges_meet(first, second) and not edges_meet(second, first)

  prove every a: Share {
    every b: Share {
      if a.is_valid() and b.is_valid() { not first.at(a).is_same(second.at(b)) }
    }
  } by {
    clear_places_differ(first.at(a), second.at(b), above, below)
  }
}

proof fn clear_places_differ(from: Place, to: Place, above: Int, below: Int) {
  require from.is_clear_of(to, above, below), above > 0, from.scale > 0, to.scale > 0
  claim not from.is_same(to)
}

pub proof fn places_are_clear(
  first: Edge,
  on_first: Place,
  second: Edge,
  on_second: Place,
  least: Int,
) {
  require edges_clear(first, second, least, 1), first.covers(on_first), second.covers(on_second)
  claim on_first.is_clear_of(on_second, least, 1)

  prove every a: Share {
    every b: Share {
      if a.is_valid()
          and b.is_valid()
          and first.at(a).is_same(on_first)
          and second.at(b).is_same(on_second) {
        on_first.is_clear_of(on_second, least, 1)
      }
    }
  } by {
    same_is_as_clear(first.at(a), on_first, second.at(b), least)
    same_is_as_clear(second.at(b), on_second, on_first, least)
  }
}

// The claim has the two places the other way around, so that using it twice restores their order.
proof fn same_is_as_clear(place: Place, same: Place, other: Place, least: Int) {
  require place.is_same(same), place.scale > 0, place.is_clear_of(other, least, 1)
  claim other.is_clear_of(same, least, 1)

  (way, back) = (other.way_to(place), same.way_to(other))
  prove way.x * same.scale == -back.x * place.scale and way.y * same.scale == -back.y * place.scale
  rescale(way, place.scale, back, same.scale, other.scale, least)
}

proof fn rescale(way: Arrow, scale: Int, back: Arrow, back_scale: Int, other: Int, least: Int) {
  require scale > 0, way.x * back_scale == -back.x * scale, way.y * back_scale == -back.y * scale
  require least * ((scale * other) * (scale * other)) <= length_squared(way.x, way.y)
  claim least * ((other * back_scale) * (other * back_scale)) <= length_squared(back.x, back.y)

  same_lengths(way.x, way.y, back_scale, -back.x * scale, -back.y * scale)
  mul_monotonic(
    least * ((scale * other) * (scale * other)),
    length_squared(way.x, way.y),
    back_scale * back_scale,
  )
  plane.cancel(
    least * ((other * back_scale) * (other * back_scale)),
    length_squared(back.x, back.y),
    scale * scale,
  )
}

pub proof fn clear_points(from: Point, to: Point, least: Int) {
  require from.place().is_clear_of(to.place(), least, 1)
  claim least * scale_squared(from, to) <= offset_squared(from, to)
}
