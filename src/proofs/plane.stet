// Facts about two edges whose coordinates are whole numbers. Only proofs use this module: they
// bring two of the program's edges over one denominator, and then argue here.

pub spec data Arrow { x: Int, y: Int }

pub spec fn dot(a: Arrow, b: Arrow) -> Int { a.x * b.x + a.y * b.y }

pub spec fn cross(a: Arrow, b: Arrow) -> Int { a.x * b.y - a.y * b.x }

pub spec fn Arrow.plus(self, other: Arrow) -> Arrow { Arrow { x: @x + other.x, y: @y + other.y } }

pub spec fn Arrow.times(self, factor: Int) -> Arrow { Arrow { x: @x * factor, y: @y * factor } }

// The first edge goes from `start` to `start + first`, and the second from (0, 0) to `second`.
pub spec data Pair { start: Arrow, first: Arrow, second: Arrow }

pub spec fn Pair.swapped(self) -> Pair {
  Pair { start: @start.times(-1), first: @second, second: @first }
}

// How far to the left of the second edge the first one's ends are.
pub spec fn Pair.start_turn(self) -> Int { cross(@second, @start) }

pub spec fn Pair.end_turn(self) -> Int { cross(@second, @start.plus(@first)) }

// The ends of the first edge are on opposite sides of the second's line.
pub spec fn Pair.straddles(self) -> Bool {
  (from, to) = (@start_turn(), @end_turn())
  from < 0 < to or to < 0 < from
}

pub spec fn Pair.crosses(self) -> Bool { @straddles() and @swapped().straddles() }

// A place on each edge, at `first / whole` and `second / whole` of the way along.
pub spec data Shares { first: Int, second: Int, whole: Int }

pub spec fn Shares.is_valid(self) -> Bool {
  0 <= @first <= @whole and 0 <= @second <= @whole and @whole > 0
}

pub spec fn Shares.has_end(self) -> Bool {
  @first == 0 or @first == @whole or @second == 0 or @second == @whole
}

pub spec fn Shares.swapped(self) -> Shares {
  Shares { first: @second, second: @first, whole: @whole }
}

// The way from the second place to the first, multiplied by `at.whole`.
pub spec fn Pair.offset(self, at: Shares) -> Arrow {
  @start.times(at.whole).plus(@first.times(at.first)).plus(@second.times(-at.second))
}

// The squared distance between the two places is at least `above / below`.
pub spec fn Pair.is_clear(self, at: Shares, above: Int, below: Int) -> Bool {
  opaque
  above * (at.whole * at.whole) <= dot(@offset(at), @offset(at)) * below
}

pub spec fn Pair.ends_are_clear(self, above: Int, below: Int) -> Bool {
  opaque
  every at: Shares {
    if at.is_valid() and at.has_end() { @is_clear(at, above, below) }
  }
}

// Edges that don't cross are nearest at an end of one of them.
pub proof fn ends_are_nearest(pair: Pair, at: Shares, above: Int, below: Int) {
  require not pair.crosses(), pair.ends_are_clear(above, below), at.is_valid(), below > 0
  claim pair.is_clear(at, above, below)

  if not pair.straddles() {
    // This is the argument. The other case only swaps the edges.
    slide_to_an_end(pair, at, above, below)
  } else {
    prove every end: Shares {
      if end.is_valid() and end.has_end() { pair.swapped().is_clear(end, above, below) }
    } by {
      swapping_keeps_distance(pair, end.swapped(), above, below)
    }

    slide_to_an_end(pair.swapped(), at.swapped(), above, below)
  }
}

pub proof fn swapping_keeps_distance(pair: Pair, at: Shares, above: Int, below: Int) {
  claim pair.is_clear(at, above, below) == pair.swapped().is_clear(at.swapped(), above, below)
}

// The first edge stays on one side of the second's line. So slide the first place toward the end
// that's nearer that line, and keep the second place abreast of it, until either reaches an end.
proof fn slide_to_an_end(pair: Pair, at: Shares, above: Int, below: Int) {
  require not pair.straddles(), pair.ends_are_clear(above, below), at.is_valid(), below > 0
  claim pair.is_clear(at, above, below)

  length = dot(pair.second, pair.second)
  if length == 0 {
    prove pair.second.x == 0 and pair.second.y == 0
    prove pair.is_clear(Shares { ..at, second: 0 }, above, below)
    return
  }

  goal = pair.lower_end() * at.whole
  lean = dot(pair.first, pair.second)
  abreast = at.second * length + (goal - at.first) * lean
  if 0 <= abreast <= at.whole * length {
    to = Shares { first: goal * length, second: abreast, whole: at.whole * length }
    slide(pair, at, to, length, above, below)
  } else {
    stop = if abreast < 0 { 0 } else { at.whole }
    moved = (stop - at.second) * length * lean.sign()
    factor = lean.abs()
    to = Shares {
      first: at.first * factor + moved,
      second: stop * factor,
      whole: at.whole * factor,
    }

    slide(pair, at, to, factor, above, below)
  }
}

spec fn is_between(number: Int, a: Int, b: Int) -> Bool { a <= number <= b or b <= number <= a }

// This is 0 if the first edge's start is the nearer to the second's line, and 1 if its end is.
spec fn Pair.lower_end(self) -> Int {
  if @start_turn().abs() <= @end_turn().abs() { 0 } else { 1 }
}

// `to` is written over a denominator that's `factor` times that of `at`.
proof fn slide(pair: Pair, at: Shares, to: Shares, factor: Int, above: Int, below: Int) {
  require not pair.straddles(), pair.ends_are_clear(above, below), at.is_valid(), below > 0
  require factor > 0, to.whole == at.whole * factor, 0 <= to.second <= to.whole, to.has_end()
  require is_between(to.first, at.first * factor, pair.lower_end() * to.whole)
  require dot(pair.second, pair.second) > 0
  require (to.first - at.first * factor) * dot(pair.first, pair.second)
    == (to.second - at.second * factor) * dot(pair.second, pair.second)
  claim pair.is_clear(at, above, below)

  prove pair.is_clear(to, above, below)

  (from, onto) = (pair.start_turn(), pair.end_turn())
  height_falls(from, onto, at.first * factor, to.first, to.whole)
  (far, near) = (pair.offset(at).times(factor), pair.offset(to))
  prove cross(pair.second, near) == height(from, onto, to.first, to.whole)
  lower_is_shorter(near, far, pair.second)
  shorter_is_clear(near, pair.offset(at), at.whole, factor, above, below)
}

spec fn height(from: Int, to: Int, part: Int, whole: Int) -> Int {
  from * (whole - part) + to * part
}

proof fn height_falls(from: Int, to: Int, part: Int, later: Int, whole: Int) {
  require not (from < 0 < to or to < 0 < from), 0 <= part <= whole
  require is_between(later, part, if from.abs() <= to.abs() { 0 } else { whole })
  claim is_between(height(from, to, later, whole), 0, height(from, to, part, whole))
}

// Of two arrows that go equally far along a line, the one that strays less from it is no longer.
proof fn lower_is_shorter(near: Arrow, far: Arrow, line: Arrow) {
  require dot(line, line) > 0, dot(line, near) == dot(line, far)
  require is_between(cross(line, near), 0, cross(line, far))
  claim dot(near, near) <= dot(far, far)

  smaller_square(cross(line, near), cross(line, far))
  cancel(dot(near, near), dot(far, far), dot(line, line))
}

// An arrow is at least as long as the distance by which it strays from a line.
pub proof fn straying_is_long(arrow: Arrow, line: Arrow, area: Int, scale: Int, limit: Int) {
  require area > 0, scale > 0, cross(line, arrow).abs() >= area * scale
  require area * area >= limit * dot(line, line)
  claim limit * (scale * scale) <= dot(arrow, arrow)

  smaller_square(area * scale, cross(line, arrow).abs())
  prove dot(arrow, arrow) * dot(line, line)
    == cross(line, arrow) * cross(line, arrow) + dot(line, arrow) * dot(line, arrow)
  mul_monotonic(limit * dot(line, line), area * area, scale * scale)

  // So far, both sides have been multiplied by the line's squared length.
  cancel(limit * (scale * scale), dot(arrow, arrow), dot(line, line))
}

proof fn smaller_square(small: Int, large: Int) {
  require is_between(small, 0, large)
  claim small * small <= large * large
}

pub proof fn cancel(a: Int, b: Int, factor: Int) {
  require factor > 0, a * factor <= b * factor
  claim a <= b
}

proof fn shorter_is_clear(
  near: Arrow,
  far: Arrow,
  whole: Int,
  factor: Int,
  above: Int,
  below: Int,
) {
  require factor > 0, below > 0, dot(near, near) <= dot(far.times(factor), far.times(factor))
  require above * ((whole * factor) * (whole * factor)) <= dot(near, near) * below
  claim above * (whole * whole) <= dot(far, far) * below

  mul_monotonic(dot(near, near), dot(far.times(factor), far.times(factor)), below)
}

pub proof fn same_sign(scaled: Int, number: Int, factor: Int) {
  require scaled == number * factor, factor > 0
  claim (scaled > 0) == (number > 0) and (scaled < 0) == (number < 0)
}

// Seen from (0, 0), an edge that rises past it turns left if it's all to the east, and not if it's
// all to the west.
pub proof fn turn_across_ray(from: Arrow, to: Arrow) {
  claim if from.y <= 0 < to.y and from.x > 0 and to.x > 0 { cross(from, to) > 0 }
  claim if from.y <= 0 < to.y and from.x <= 0 and to.x <= 0 { cross(from, to) <= 0 }
}

// An edge whose ends are this far to the left of a line comes up to it or passes it, and doesn't
// lie along it.
pub spec fn reaches(from: Int, to: Int) -> Bool {
  from != to and (from <= 0 <= to or to <= 0 <= from)
}

// A corner is level with some of a path, and east of it. `left` is how far to the path's left it
// is.
pub spec fn is_swept(is_north_of_start: Bool, is_north_of_end: Bool, left: Int) -> Bool {
  is_north_of_start != is_north_of_end and if is_north_of_start { left < 0 } else { left > 0 }
}

// An edge from height 0 to `top` is east of a place at height `y` that's `left` to its left.
spec fn is_east(top: Int, y: Int, left: Int) -> Bool {
  (0 > y) != (top > y) and if top > y { left > 0 } else { left < 0 }
}

// The first edge is a path, and the second is a side that it doesn't meet.
pub proof fn ray_changes_at_ends(pair: Pair) {
  spec (from, to, top) = (pair.start.y, pair.start.y + pair.first.y, pair.second.y)
  spec (p, q) = (pair.start_turn(), pair.end_turn())
  spec (a, b) = (pair.swapped().start_turn(), pair.swapped().end_turn())

  require not (reaches(p, q) and reaches(a, b))

  claim (is_east(top, from, p) != is_east(top, to, q))
    == (is_swept(0 > from, 0 > to, a) != is_swept(top > from, top > to, b))

  by_signs(from, to, top, p, q, a, b)
}

// The four turns are the weights by which the heights of the four ends balance, which leaves only
// some patterns of signs.
proof fn by_signs(from: Int, to: Int, top: Int, p: Int, q: Int, a: Int, b: Int) {
  require q - p == a - b, q * from - p * to - a * top == 0
  require not (reaches(p, q) and reaches(a, b))
  claim (is_east(top, from, p) != is_east(top, to, q))
    == (is_swept(0 > from, 0 > to, a) != is_swept(top > from, top > to, b))
}
