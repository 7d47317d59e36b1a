// A slow, plain account of the geometry, which calls none of the program's code. Its headings are
// in 65ths, so on a grid of 65 steps to the centimeter every corner is a whole number.

pub const grid = 65

pub table Turn | cos: Int | sin: Int {
  north        | 65       | 0
  east         | 0        | 65
  south        | -65      | 0
  west         | 0        | -65
  north_east   | 52       | 39
  south_east   | -25      | 60
  south_west   | -63      | -16
  north_west   | 33       | -56
}

pub type Spot = (Int, Int)

// Takes centimeters.
pub fn nearest_spot(x: F64, y: F64) -> Spot { (grid_steps(x), grid_steps(y)) }

fn grid_steps(length: F64) -> Int {
  (length * F64(grid)).round().to_int() else panic("the model's lengths are small")
}

// A squared distance in square centimeters.
pub data Squared { above: i128, below: i128 }

pub fn Squared.is_below(self, distance: Int) -> Bool { @above < @below * distance * distance }

// Rounds the distance down.
pub fn Squared.millimeters(self) -> Int { Int(@above * 100 / @below).isqrt() }

// A filled ring, or else the open line through the spots.
pub data Form { spots: List<Spot>, is_open: Bool = false }

pub fn place(corners: [(i32, i32)], stop: (i32, i32), turn: Turn, is_open: Bool = false) -> Form {
  spots = corners.map(((x, y)) => {
    (
      Int(stop.0) * grid + x * turn.cos + y * turn.sin,
      Int(stop.1) * grid - x * turn.sin + y * turn.cos,
    )
  })

  Form { spots, is_open }
}

// The squared distance between two outlines, with whatever is inside them.
pub fn distance(first: Form, second: Form) -> Squared {
  zero = Squared { above: 0, below: 1 }
  if not second.is_open and first.spots.any(spot => winds_around(second, spot)) { return zero }
  if not first.is_open and second.spots.any(spot => winds_around(first, spot)) { return zero }

  var least = to_edge(first.spots[0], second.spots[0], second.spots[0])
  for (a, b) in edges(first) {
    for (c, d) in edges(second) {
      if intersect(a, b, c, d) { return zero }
      for other in [to_edge(a, c, d), to_edge(b, c, d), to_edge(c, a, b), to_edge(d, a, b)] {
        if other.above * least.below < least.above * other.below { least = other }
      }
    }
  }

  least
}

// Says whether the outlines themselves share a point, whatever is inside them.
pub fn outlines_meet(first: Form, second: Form) -> Bool {
  edges(first).any(((a, b)) => edges(second).any(((c, d)) => edges_meet(a, b, c, d)))
}

// Says whether a ring of three or more corners never meets itself. Edges that follow each other
// share a corner, and meet elsewhere only if the second goes straight back.
pub fn is_simple(ring: Form) -> Bool {
  sides = edges(ring)
  for i, (a, b) in sides {
    next = sides[(i + 1) % sides.size].1
    if cross(minus(a, b), minus(next, b)) == 0 and dot(minus(a, b), minus(next, b)) > 0 {
      return false
    }

    for step in 2..sides.size - 1 {
      (c, d) = sides[(i + step) % sides.size]
      if edges_meet(a, b, c, d) { return false }
    }
  }

  true
}

fn edges_meet(a: Spot, b: Spot, c: Spot, d: Spot) -> Bool {
  ends = [to_edge(a, c, d), to_edge(b, c, d), to_edge(c, a, b), to_edge(d, a, b)]
  intersect(a, b, c, d) or ends.any(squared => squared.above == 0)
}

// An open line's last corner isn't joined back to the first, unless it's the only one.
fn edges(form: Form) -> List<(Spot, Spot)> {
  spots = form.spots
  count = if form.is_open and spots.size > 1 { spots.size - 1 } else { spots.size }
  List.filled_by(count, i => (spots[i], spots[(i + 1) % spots.size]))
}

fn minus(a: Spot, b: Spot) -> Spot { (a.0 - b.0, a.1 - b.1) }

fn dot(a: Spot, b: Spot) -> i128 { a.0 * b.0 + a.1 * b.1 }

fn cross(a: Spot, b: Spot) -> i128 { a.0 * b.1 - a.1 * b.0 }

// Solves a + s (b - a) = c + t (d - c), and asks whether s and t are both from 0 to 1.
fn intersect(a: Spot, b: Spot, c: Spot, d: Spot) -> Bool {
  whole = cross(minus(b, a), minus(d, c))
  parts = [cross(minus(c, a), minus(d, c)), cross(minus(c, a), minus(b, a))]
  whole != 0 and parts.all(part => 0 <= part * whole <= whole * whole)
}

fn to_edge(spot: Spot, a: Spot, b: Spot) -> Squared {
  (from_a, from_b, step) = (minus(spot, a), minus(spot, b), minus(b, a))
  if dot(from_a, step) > 0 and dot(from_b, step) < 0 {
    area = cross(step, from_a)
    return Squared { above: area * area, below: dot(step, step) * grid * grid }
  }

  Squared { above: min(dot(from_a, from_a), dot(from_b, from_b)), below: grid * grid }
}

// Adds up the angles that the edges make at the spot: a full turn inside, and nothing outside.
fn winds_around(ring: Form, spot: Spot) -> Bool {
  var angle = 0.0
  for (a, b) in edges(ring) {
    (to_a, to_b) = (minus(a, spot), minus(b, spot))
    angle += F64(Int(cross(to_a, to_b))).atan2(F64(Int(dot(to_a, to_b))))
  }

  angle.abs() > 3.0
}

// Small outlines on a small grid, so that they often touch, line up or lie inside each other.
pub table Figure | corners: List<(i32, i32)> {
  point          | [(0, 0)]
  line           | [(-3, 0), (3, 0)]
  triangle       | [(0, 2), (-1, -1), (2, -1)]
  square         | [(-2, -2), (2, -2), (2, 2), (-2, 2)]
  diamond        | [(0, 9), (9, 0), (0, -9), (-9, 0)]
  horseshoe      | [(-8, -6), (8, -6), (8, 8), (5, 8), (5, -3), (-5, -3), (-5, 8), (-8, 8)]
  airplane       | [(0, 5), (1, 2), (7, -1), (1, 0), (2, -5), (-2, -5), (-1, 0), (-7, -1), (-1, 2)]
}
