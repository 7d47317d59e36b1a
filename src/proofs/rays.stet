// How a ray that goes east from a place passes the sides of an outline.
part of geometry

pub spec fn Place.is_east_of(self, other: Place) -> Bool { @x * other.scale > other.x * @scale }

// The way to another place, multiplied by both of their scales.
spec fn Place.way_to(self, other: Place) -> Arrow {
  Arrow { x: other.x * @scale - @x * other.scale, y: other.y * @scale - @y * other.scale }
}

pub proof fn ray_and_ends(edge: Edge, place: Place) {
  require place.scale > 0

  spec (start, end) = (edge.start.place(), edge.end_place())
  claim if edge.is_east_of(place) { start.is_east_of(place) or end.is_east_of(place) }
  claim if start.is_east_of(place) and end.is_east_of(place) {
    edge.is_east_of(place) == (start.is_north_of(place) != end.is_north_of(place))
  }

  (from, to) = (place.way_to(start), place.way_to(end))
  plane.same_sign(plane.cross(from, to), edge.leftness(place), place.scale)
  plane.turn_across_ray(from, to)
  plane.turn_across_ray(to, from)
}

// The ray to the east passes over this corner, as its place moves a share of the way along the
// edge.
pub spec fn Edge.sweeps(self, share: Share, corner: Place) -> Bool {
  plane.is_swept(
    corner.is_north_of(@start.place()),
    corner.is_north_of(@at(share)),
    @leftness(corner),
  )
}

// As a place moves along a path, its ray gains or loses a side only by sweeping over one of its
// ends.
pub proof fn ray_changes_at_corners(path: Edge, share: Share, side: Edge) {
  require share.is_valid(), not edges_meet(path, side)
  claim (side.is_east_of(path.start.place()) != side.is_east_of(path.at(share)))
    == (path.sweeps(share, side.start.place()) != path.sweeps(share, side.end_place()))

  if path.is_reached_by(side) and side.is_reached_by(path) { crossing_edges_meet(path, side) }

  (from, to) = (path.start.place(), path.at(share))
  (a, b) = (side.start.place(), side.end_place())
  pair = part_of_pair(path, share, side)
  end = pair.start.plus(pair.first)
  plane.same_sign(pair.start.y, a.way_to(from).y, share.whole)
  plane.same_sign(pair.start.y - pair.second.y, b.way_to(from).y, share.whole)
  plane.same_sign(end.y, a.way_to(to).y, 1)
  plane.same_sign(end.y - pair.second.y, b.way_to(to).y, 1)
  if share.part == 0 {
    plane.same_sign(side.leftness(to), side.leftness(from), share.whole)
    return
  }

  turns_in_pair(path, share, side)
  part_reaches_less(side.leftness(from), side.leftness(path.end_place()), side.leftness(to), share)
  plane.ray_changes_at_ends(pair)
}

// The first edge up to a share of the way, and all of the second, over one denominator.
spec fn part_of_pair(first: Edge, share: Share, second: Edge) -> Pair {
  pair = pair_of(first, second)
  Pair {
    start: pair.start.times(share.whole),
    first: pair.first.times(share.part),
    second: pair.second.times(share.whole),
  }
}

spec fn signs_agree(a: Int, b: Int) -> Bool { (a > 0) == (b > 0) and (a < 0) == (b < 0) }

proof fn turns_in_pair(path: Edge, share: Share, side: Edge) {
  require share.part > 0, share.whole > 0

  spec pair = part_of_pair(path, share, side)
  claim signs_agree(pair.start_turn(), side.leftness(path.start.place()))
  claim signs_agree(pair.end_turn(), side.leftness(path.at(share)))
  claim signs_agree(pair.swapped().start_turn(), path.leftness(side.start.place()))
  claim signs_agree(pair.swapped().end_turn(), path.leftness(side.end_place()))

  path_scale = path.start.scale.value() * share.whole
  side_scale = side.start.scale.value() * share.whole * share.part
  plane.same_sign(pair.start_turn(), side.leftness(path.start.place()), path_scale * share.whole)
  plane.same_sign(pair.end_turn(), side.leftness(path.at(share)), path_scale)
  plane.same_sign(pair.swapped().start_turn(), path.leftness(side.start.place()), side_scale)
  plane.same_sign(pair.swapped().end_turn(), path.leftness(side.end_place()), side_scale)
}

proof fn part_reaches_less(from: Int, end: Int, to: Int, share: Share) {
  require share.is_valid(), to == from * share.whole + (end - from) * share.part
  claim if plane.reaches(from, to) { plane.reaches(from, end) }
}
