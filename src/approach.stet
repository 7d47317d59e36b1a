// How near two shapes come to each other.
part proofs/approach

import ./bounds { Bounds, gap_squared }
import ./fraction { Fraction, at_most }
import ./geometry { Edge, Point, offset_squared, scale_squared, squared_distance, stays_clear }
import ./shape { Shape, Side, are_apart, outlines_clear, outlines_cross, outlines_meet }

pub type Contact = apart | outlines_meet | inside

// The closest points of two shapes. Unless the shapes are apart, they're one point that both cover.
pub data Approach { contact: Contact, on_first: Point, on_second: Point, squared: Fraction }

fn Approach.at(contact: Contact, point: Point) -> Approach {
  Approach { contact, on_first: point, on_second: point, squared: Fraction.whole(0) }
}

// In centimeters.
pub type Reach = Int where it > 0

// No corner of `from` is at a squared distance of less than `above / below` from any place on the
// outline of `to`.
spec fn corners_clear(from: Shape, to: Shape, above: Int, below: Int) -> Bool {
  every corner in from.sides {
    every side in to.sides { stays_clear(corner.edge.start, side.edge, above, below) }
  }
}

// The points are on the two outlines, and `squared` is exactly the squared distance between them.
pub spec fn Approach.is_between(self, first: Shape, second: Shape) -> Bool {
  first.passes_through(@on_first.place())
    and second.passes_through(@on_second.place())
    and @squared.numerator.value() == offset_squared(@on_first, @on_second)
    and @squared.denominator.value() == scale_squared(@on_first, @on_second)
}

// Each kind of contact is reported only if it's true, and with points that show it.
pub spec fn Approach.is_true_of(self, first: Shape, second: Shape) -> Bool {
  (a, b) = (@on_first.place(), @on_second.place())
  match @contact {
    :apart => are_apart(first, second) and @is_between(first, second)
    :outlines_meet => outlines_meet(first, second)
      and first.passes_through(a)
      and second.passes_through(b)
      and a.is_same(b)
    :inside => not outlines_meet(first, second)
      and a == b
      and (first.is_inside_at(second, a) or second.is_inside_at(first, a))
  }
}

// Returns none if the shapes are at least `reach` apart.
pub fn closest(first: Shape, second: Shape, reach: Reach) -> Approach? {
  claim if result is none {
    are_apart(first, second) and outlines_clear(first, second, reach * reach, 1)
  }

  claim if result is some(found) {
    found.is_true_of(first, second)
      and (found.contact is :apart) == (found.squared.numerator.value() != 0)
  }

  // No two places on the outlines are nearer than the two that are found.
  claim if result is some(found) and found.contact is :apart {
    outlines_clear(
      first,
      second,
      found.squared.numerator.value(),
      found.squared.denominator.value(),
    )
  }

  if first.bounds.squared_gap(second.bounds) >= i128(reach) * reach {
    proof far_shapes_clear(first, second, reach * reach)
    return none
  }

  if first.crossing(second) is some(point) {
    proof shape.shared_place_meets(first, point.place(), second, point.place())
    return Approach.at(:outlines_meet, point)
  }

  // Where no edges cross, one of the closest points of the outlines is a corner.
  var search = Search.within(reach)
  search.try_corners(first, second, is_reversed: false)
  search.try_corners(second, first, is_reversed: true)
  proof corners_are_enough(
    first,
    second,
    search.squared.numerator.value(),
    search.squared.denominator.value(),
  )
  if search.squared.is_zero() {
    proof if search.best is some(found) {
      geometry.no_offset_is_same(found.on_first, found.on_second)

      // A corner is on an edge of the other outline.
      shape.shared_place_meets(first, found.on_first.place(), second, found.on_second.place())
    }

    return search.best
  }

  proof shape.clear_outlines_dont_meet(
    first,
    second,
    search.squared.numerator.value(),
    search.squared.denominator.value(),
  )
  proof geometry.covers_start(first.sides[0].edge)

  // Either shape may be the inner one.
  proof geometry.covers_start(second.sides[0].edge)
  inside = first.surrounded_point(second) else second.surrounded_point(first)
  if inside is some(point) { Approach.at(:inside, point) } else { search.best }
}

// `squared` is the squared distance to beat, and `ceiling` is a whole number that's no smaller.
type Search { best: Approach?, squared: Fraction, ceiling: i128 }
  claim @squared.numerator.value() <= @ceiling * @squared.denominator.value()
  claim @squared.numerator.value() >= 0
  claim if @best is some(found) {
    found.squared == @squared
      and found.contact == if @squared.numerator.value() == 0 { :outlines_meet } else { :apart }
  }

spec fn Search.clears(self, point: Point, edge: Edge) -> Bool {
  stays_clear(point, edge, @squared.numerator.value(), @squared.denominator.value())
}

// What was ruled out before is still ruled out, and the distance to beat changes only with a find.
spec fn Search.follows(self, earlier: Search) -> Bool {
  (@best is not none or self == earlier) and every point: Point {
    every edge: Edge {
      if earlier.clears(point, edge) { @clears(point, edge) }
    }
  }
}

spec fn Search.is_between(self, from: Shape, to: Shape, is_reversed: Bool) -> Bool {
  if @best is some(found) {
    if is_reversed { found.is_between(to, from) } else { found.is_between(from, to) }
  }
}

fn Search.within(reach: Reach) -> Search {
  ceiling = i128(reach) * reach
  Search { best: none, squared: Fraction.whole(ceiling), ceiling }
}

// Tries each corner of `from` against each edge of `to`, unless their boxes are too far apart.
fn Search.try_corners(edit self, from: Shape, to: Shape, is_reversed: Bool) {
  proved require @is_between(from, to, is_reversed)
  claim @is_between(from, to, is_reversed) and @follows(old self)
  claim corners_clear(from, to, @squared.numerator.value(), @squared.denominator.value())

  var next: Size = 0
  while from.next_near(next, to, @ceiling) is some(at) {
    invariant next <= from.sides.size and every done in 0..next {
      every side in to.sides { @clears(from.sides[done].edge.start, side.edge) }
    }

    proof far_corners_are_cleared(self, from, to)
    proof geometry.covers_start(from.sides[at].edge)
    @try_corner(from.sides[at], to, is_reversed)
    next = at + 1
  }

  proof far_corners_are_cleared(self, from, to)
}

fn Search.try_corner(edit self, corner: Side, to: Shape, is_reversed: Bool) {
  claim @follows(old self)
  claim every side in to.sides { @clears(corner.edge.start, side.edge) }
  claim self == old self or @is_from(corner.edge.start, to, is_reversed)

  var next: Size = 0
  while to.next_near_box(next, corner.start_bounds, @ceiling) is some(at) {
    invariant every done in 0..next { @clears(corner.edge.start, to.sides[done].edge) }

    proof far_sides_are_cleared(self, corner, to)
    @try_edge(corner.edge.start, to.sides[at].edge, is_reversed)
    next = at + 1
  }

  proof far_sides_are_cleared(self, corner, to)
}

spec fn Search.is_from(self, corner: Point, to: Shape, is_reversed: Bool) -> Bool {
  any side in to.sides { @is_from_edge(corner, side.edge, is_reversed) }
}

spec fn Search.is_from_edge(self, corner: Point, edge: Edge, is_reversed: Bool) -> Bool {
  @best is some(found)
    and corner == (if is_reversed { found.on_second } else { found.on_first })
    and edge.covers((if is_reversed { found.on_first } else { found.on_second }).place())
    and found.squared.numerator.value() == offset_squared(found.on_first, found.on_second)
    and found.squared.denominator.value() == scale_squared(found.on_first, found.on_second)
}

fn Search.try_edge(edit self, from: Point, edge: Edge, is_reversed: Bool) {
  claim @follows(old self) and @clears(from, edge)
  claim self == old self or @is_from_edge(from, edge, is_reversed)

  to = edge.nearest_to(from)
  squared = squared_distance(from, to)
  if not squared.is_below(@squared) {
    proof smaller_clears(squared, @squared)
    return
  }

  proof smaller_clears(@squared, squared)
  contact: Contact = if squared.is_zero() { :outlines_meet } else { :apart }
  (on_first, on_second) = if is_reversed { (to, from) } else { (from, to) }
  self = Search {
    best: Approach { contact, on_first, on_second, squared },
    squared,
    ceiling: squared.floor() + 1,
  }
}
