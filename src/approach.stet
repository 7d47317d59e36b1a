// How near two shapes come to each other.
import ./fraction { Fraction }
import ./geometry { Point, squared_distance }
import ./shape { Shape }

pub type Contact = apart | outlines_meet | inside

// The closest points of two shapes. Unless the shapes are apart, they're one point that both cover.
pub data Approach { contact: Contact, on_first: Point, on_second: Point, squared: Fraction }

fn Approach.at(contact: Contact, point: Point) -> Approach {
  Approach { contact, on_first: point, on_second: point, squared: Fraction.whole(0) }
}

// In centimeters.
pub type Reach = Int where it > 0

// Returns none if the shapes are at least `reach` apart.
pub fn closest(first: Shape, second: Shape, reach: Reach) -> Approach? {
  if first.bounds.squared_gap(second.bounds) >= i128(reach) * reach { return none }
  if first.crossing(second) is some(point) { return Approach.at(:outlines_meet, point) }

  // Where no edges cross, one of the closest points of the outlines is a corner.
  var search = Search.within(reach)
  search.try_corners(first, second, is_reversed: false)
  search.try_corners(second, first, is_reversed: true)
  if search.squared.is_zero() { return search.best }

  inside = first.surrounded_point(second) else second.surrounded_point(first)
  if inside is some(point) { Approach.at(:inside, point) } else { search.best }
}

// `squared` is the squared distance to beat, and `ceiling` is a whole number that's no smaller.
type Search { best: Approach?, squared: Fraction, ceiling: i128 }

fn Search.within(reach: Reach) -> Search {
  ceiling = i128(reach) * reach
  Search { best: none, squared: Fraction.whole(ceiling), ceiling }
}

// Tries each corner of `from` against each edge of `to`, unless their boxes are too far apart.
fn Search.try_corners(edit self, from: Shape, to: Shape, is_reversed: Bool) {
  for corner in from.sides {
    if corner.start_bounds.squared_gap(to.bounds) >= @ceiling { continue }
    for side in to.sides {
      if corner.start_bounds.squared_gap(side.bounds) >= @ceiling { continue }
      @try_points(corner.edge.start, side.edge.nearest_to(corner.edge.start), is_reversed)
    }
  }
}

fn Search.try_points(edit self, from: Point, to: Point, is_reversed: Bool) {
  squared = squared_distance(from, to)
  if not squared.is_below(@squared) { return }

  contact: Contact = if squared.is_zero() { :outlines_meet } else { :apart }
  (on_first, on_second) = if is_reversed { (to, from) } else { (from, to) }
  self = Search {
    best: Approach { contact, on_first, on_second, squared },
    squared,
    ceiling: squared.floor() + 1,
  }
}
