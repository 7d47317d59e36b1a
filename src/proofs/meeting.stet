// Where two edges meet.
part of geometry

// How far along the first edge it meets the second's line.
pub spec fn crossing_share(first: Edge, second: Edge) -> Share {
  (from, to) = (second.leftness(first.start.place()), second.leftness(first.end_place()))
  Share { part: from.abs(), whole: (from - to).abs() }
}

// The other edge comes up to this one's line or passes it, and doesn't lie along it.
pub spec fn Edge.is_reached_by(self, other: Edge) -> Bool {
  plane.reaches(@leftness(other.start.place()), @leftness(other.end_place()))
}

pub proof fn crossing_edges_meet(first: Edge, second: Edge) {
  require first.is_reached_by(second), second.is_reached_by(first)

  spec (a, b) = (crossing_share(first, second), crossing_share(second, first))
  claim a.is_valid() and b.is_valid() and first.at(a).is_same(second.at(b))
  claim edges_meet(first, second)

  (from, to) = (second.leftness(first.start.place()), second.leftness(first.end_place()))
  (other_from, other_to) =
    (first.leftness(second.start.place()), first.leftness(second.end_place()))
  signed_a = Share { part: from, whole: from - to }
  signed_b = Share { part: other_from, whole: other_from - other_to }
  lines_meet(first, signed_a, second, signed_b)
  signs_dont_matter(first, signed_a, a, second.at(signed_b))
  signs_dont_matter(second, signed_b, b, first.at(a))
}

proof fn lines_meet(first: Edge, a: Share, second: Edge, b: Share) {
  require a.part == second.leftness(first.start.place()),
    a.whole == a.part - second.leftness(first.end_place())
  require b.part == first.leftness(second.start.place()),
    b.whole == b.part - first.leftness(second.end_place())
  claim first.at(a).is_same(second.at(b))

  (from, to) = (first.start.place(), second.start.place())
  (u, v) = (first.arrow(), second.arrow())
  gap = pair_of(first, second).start
  prove a.part == plane.cross(v, gap) and a.whole == plane.cross(u, v) * to.scale
  prove b.part == plane.cross(gap, u) and b.whole == plane.cross(v, u) * from.scale
  same_along_axis(from.x, u.x, from.scale, a, to.x, v.x, to.scale, b, plane.cross(u, v))
  same_along_axis(from.y, u.y, from.scale, a, to.y, v.y, to.scale, b, plane.cross(u, v))
}

proof fn same_along_axis(
  from: Int,
  u: Int,
  from_scale: Int,
  a: Share,
  to: Int,
  v: Int,
  to_scale: Int,
  b: Share,
  turn: Int,
) {
  require a.whole == turn * to_scale, b.whole == -turn * from_scale
  require (from * to_scale - to * from_scale) * turn + u * a.part + v * b.part == 0
  claim (from * a.whole + u * a.part) * (to_scale * b.whole)
    == (to * b.whole + v * b.part) * (from_scale * a.whole)
}

proof fn signs_dont_matter(edge: Edge, signed: Share, share: Share, place: Place) {
  require edge.at(signed).is_same(place)
  require share == signed or share == Share { part: -signed.part, whole: -signed.whole }
  claim edge.at(share).is_same(place)
}

pub proof fn covers_start(edge: Edge) {
  claim edge.covers(edge.start.place())

  prove edge.at(Share { part: 0, whole: 1 }).is_same(edge.start.place())
}

pub proof fn no_offset_is_same(from: Point, to: Point) {
  require offset_squared(from, to) == 0
  claim from.place().is_same(to.place())

  no_length(offset_x(from, to), offset_y(from, to))
}

proof fn no_length(x: Int, y: Int) {
  require length_squared(x, y) == 0
  claim x == 0 and y == 0
}

pub proof fn shared_place_meets(first: Edge, on_first: Place, second: Edge, on_second: Place) {
  require on_first.is_same(on_second), on_first.scale > 0, on_second.scale > 0
  require first.covers(on_first), second.covers(on_second)
  claim edges_meet(first, second)
}
