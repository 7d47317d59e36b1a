// An outline at its place on the airport.
part proofs/shape

import ./bounds { Bounds, larger_box_holds }
import ./box_tree { BoxTree }
import ./geometry { Edge, Place, Point, Share, edges_clear, edges_cross, edges_meet }
import ./outline { Outline }
import ./placement { Placement }

// An edge, with a box around all of it and another around the corner that it starts at.
pub type Side {
  pub readonly edge: Edge,
  pub readonly bounds: Bounds,
  pub readonly start_bounds: Bounds,
}
  claim @start_bounds.holds(@edge.start) and @bounds.holds(@edge.start) and @bounds.holds_end(@edge)

// Each corner starts a side. At the last corner of an open line, that side has no length.
pub type Shape {
  pub readonly sides: List<Side>,
  pub readonly is_open: Bool,
  pub readonly bounds: Bounds,
  pub readonly tree: BoxTree,  // It has the box of each side.
} where sides.size > 0
  claim @tree.boxes.size == @sides.size
    and every i, side in @sides { @tree.boxes[i] == side.bounds }
  claim every side in @sides { @bounds.encloses(side.bounds) }
  // The sides make a closed ring, or one unbroken line.
  claim every i in 0..@sides.size {
    @sides[i].edge.ends_at(@sides[end_corner(i, @sides.size, @is_open)].edge.start)
  }

// The position of the corner that a side ends at.
pub spec fn end_corner(side: Int, count: Int, is_open: Bool) -> Int {
  if side + 1 < count { side + 1 } else if is_open { side } else { 0 }
}

// The place is on the outline itself.
pub spec fn Shape.passes_through(self, place: Place) -> Bool {
  any side in @sides { side.edge.covers(place) }
}

// The place is inside the outline: it's closed, and a ray from the place passes through an odd
// number of sides.
pub spec fn Shape.surrounds(self, place: Place) -> Bool {
  opaque
  not @is_open and @sides.count(side => side.edge.is_east_of(place)) % 2 == 1
}

// Every place on this outline is inside the other one.
pub spec fn Shape.is_inside(self, outer: Shape) -> Bool {
  every side in @sides {
    every share: Share {
      if share.is_valid() { outer.surrounds(side.edge.at(share)) }
    }
  }
}

// It's inside the other, and this place on it is one that both cover.
pub spec fn Shape.is_inside_at(self, outer: Shape, place: Place) -> Bool {
  @is_inside(outer) and @passes_through(place) and outer.surrounds(place)
}

// No place on this outline is inside the other one.
pub spec fn Shape.is_outside(self, other: Shape) -> Bool {
  every side in @sides {
    every share: Share {
      if share.is_valid() { not other.surrounds(side.edge.at(share)) }
    }
  }
}

// The outlines share a place, whether they cross, touch or run along each other.
pub spec fn outlines_meet(first: Shape, second: Shape) -> Bool {
  any side in first.sides {
    any other in second.sides { edges_meet(side.edge, other.edge) }
  }
}

// The outlines don't touch or cross, and no part of either is inside the other.
pub spec fn are_apart(first: Shape, second: Shape) -> Bool {
  not outlines_meet(first, second) and first.is_outside(second) and second.is_outside(first)
}

// No place on one outline is at a squared distance of less than `above / below` from any place on
// the other.
pub spec fn outlines_clear(first: Shape, second: Shape, above: Int, below: Int) -> Bool {
  every side in first.sides {
    every other in second.sides { edges_clear(side.edge, other.edge, above, below) }
  }
}

pub spec fn outlines_cross(first: Shape, second: Shape) -> Bool {
  any side in first.sides {
    any other in second.sides { edges_cross(side.edge, other.edge) }
  }
}

spec fn Side.joins(self, start: Point, end: Point) -> Bool {
  @edge.start == start and @edge.ends_at(end)
}

// The sides join the outline's corners, in order, and all the way around unless it's open.
pub spec fn Shape.follows(self, outline: Outline, placement: Placement) -> Bool {
  count = outline.corners.size
  @is_open == outline.is_open and @sides.size == count and every i in 0..count {
    @sides[i].edge.start.place() == placement.place_of(outline.corners[i])
      and @sides[i].edge.end_place()
        == placement.place_of(outline.corners[end_corner(i, count, @is_open)])
  }
}

pub fn Shape.new(outline: Outline, placement: Placement) -> Shape {
  claim result.follows(outline, placement)

  corners = outline.corners.map(corner => placement.place(corner))
  var sides = List<Side>(), bounds = Bounds.around(corners[0])
  sides.reserve(corners.size)
  for i, start in corners {
    invariant sides.size == i
    invariant every done in 0..i {
      sides[done].joins(corners[done], corners[end_corner(done, corners.size, outline.is_open)])
    }

    next = if outline.is_open { min(i + 1, corners.size - 1) } else { (i + 1) % corners.size }
    side = Side.between(start, corners[next])
    bounds = bounds.union(side.bounds)
    sides.push(side)
  }

  tree = BoxTree(sides.map(side => side.bounds))
  Shape { sides, is_open: outline.is_open, bounds, tree }
}

// The corners of one shape all have the same scale.
fn Side.between(start: Point, end: Point) -> Side {
  require start.scale == end.scale
  claim result.joins(start, end)

  edge = Edge { start, step: end.scaled.minus(start.scaled) }
  (start_bounds, end_bounds) = (Bounds.around(start), Bounds.around(end))
  both = start_bounds.union(end_bounds)
  proof larger_box_holds(both, start_bounds, edge)
  Side { edge, bounds: both, start_bounds }
}

// Returns the first side from `from` on that may be at a squared distance below `limit` from the
// box.
pub fn Shape.next_near_box(self, from: Size, box: Bounds, limit: i128) -> Size? {
  claim if result is some(at) { from <= at < @sides.size }
  claim every i in from..(result else @sides.size) { box.keeps_off(@sides[i].edge, limit) }

  proof far_sides_are_kept_off(self, box, limit)
  var next = from
  while @tree.next_near(next, box, limit) is some(at) {
    if not box.is_far_from_line(@sides[at].edge, limit) { return at }
    next = at + 1
  }

  none
}

pub spec fn Side.keeps_off(self, other: Shape, limit: Int) -> Bool {
  every side in other.sides { @bounds.keeps_off(side.edge, limit) }
}

// The same for another outline. A whole run of sides is skipped if nothing is near its box.
pub fn Shape.next_near(self, from: Size, other: Shape, limit: i128) -> Size? {
  claim if result is some(at) { from <= at < @sides.size }
  claim every i in from..(result else @sides.size) { @sides[i].keeps_off(other, limit) }

  proof far_sides_keep_off(self, other, limit)
  var next = from
  while @tree.next_near(next, other.bounds, limit) is some(at) {
    invariant from <= next
      and every i in from..min(next, @sides.size) { @sides[i].keeps_off(other, limit) }

    run = @tree.runs[at]
    if other.next_near_box(0, run.bounds, limit) is not none { return at }
    prove every i in at..run.end {
      every side in other.sides { @sides[i].bounds.keeps_off(side.edge, limit) }
    } by {
      bounds.smaller_box_keeps_off(run.bounds, @sides[i].bounds, side.edge, limit)
    }

    next = run.end
  }

  none
}

// Returns a point where the two outlines pass through each other.
pub fn Shape.crossing(self, other: Shape) -> Point? {
  claim (result is not none) == outlines_cross(self, other)
  claim if result is some(point) {
    @passes_through(point.place()) and other.passes_through(point.place())
  }

  var next: Size = 0
  while @next_near(next, other, limit: 1) is some(at) {
    invariant next <= @sides.size and every i in 0..next { not @sides[i].crosses(other) }

    if @sides[at].crossing(other) is some(point) { return point }
    next = at + 1
  }

  none
}

spec fn Side.crosses(self, other: Shape) -> Bool {
  any side in other.sides { edges_cross(@edge, side.edge) }
}

fn Side.crossing(self, other: Shape) -> Point? {
  claim (result is not none) == @crosses(other)
  claim if result is some(point) {
    @edge.covers(point.place()) and other.passes_through(point.place())
  }

  var next: Size = 0
  while other.next_near_box(next, @bounds, limit: 1) is some(at) {
    invariant every i in 0..next { not edges_cross(@edge, other.sides[i].edge) }

    if @edge.crossing(other.sides[at].edge) is some(point) { return point }
    next = at + 1
  }

  none
}

// Returns a point of `inner` if all of it lies inside this shape. The two outlines mustn't meet, so
// that one corner answers for the rest.
pub fn Shape.surrounded_point(self, inner: Shape) -> Point? {
  claim (result is not none) == @surrounds(inner.sides[0].edge.start.place())
  claim if result is some(point) { point == inner.sides[0].edge.start }
  claim if not outlines_meet(inner, self) {
    if result is none { inner.is_outside(self) } else { inner.is_inside(self) }
  }

  proof one_corner_answers(inner, self)
  if @is_open { return none }

  corner = inner.sides[0]
  spec place = corner.edge.start.place()
  if not @bounds.overlaps(corner.start_bounds) {
    proof outside_of_box(self, corner.start_bounds, place)
    return none
  }

  ray = Bounds { ..corner.start_bounds, east: @bounds.east }
  prove every side in @sides {
    if side.edge.is_east_of(place) { side.bounds.overlaps(ray) }
  } by {
    bounds.ray_and_box(corner.start_bounds, place, side.bounds, side.edge)
  }

  var crossings = 0, next: Size = 0
  while @tree.next_overlap(next, ray) is some(at) {
    invariant crossings == @sides[..next].count(side => side.edge.is_east_of(place))

    proof skipped_sides_add_nothing(self, place, next, at)
    if passes_east_of(@sides[at].edge, corner.edge.start) { crossings += 1 }
    next = at + 1
  }

  proof skipped_sides_add_nothing(self, place, next, @sides.size)

  // So skipping the sides that miss the ray's box didn't change the count.
  prove crossings == @sides.count(side => side.edge.is_east_of(place))
  if crossings % 2 == 1 { corner.edge.start } else { none }
}

// An end that's level with the point counts as south of it, so a ray through a corner is counted
// once where the outline passes it, and twice or not at all where the outline turns back.
fn passes_east_of(edge: Edge, point: Point) -> Bool {
  claim result == edge.is_east_of(point.place())

  starts_north = point.y().is_below(edge.start.y())
  ends_north = point.y().is_below(edge.end().y())
  starts_north != ends_north and edge.side_of(point) == if ends_north { 1 } else { -1 }
}
