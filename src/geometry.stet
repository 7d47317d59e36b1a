// Exact points and edges on the ground, in centimeters. x runs east and y runs north.
part proofs/geometry, proofs/clearance, proofs/meeting, proofs/rays

import big { Integer }
import ./fraction { Fraction, Positive }
import ./proofs/plane { Arrow, Pair, Shares }

pub data Vector { x: Integer, y: Integer }

pub fn Vector.of(x: Int, y: Int) -> Vector {
  claim result.x.value() == x and result.y.value() == y

  Vector { x: Integer.from_int(x), y: Integer.from_int(y) }
}

// Returns none if either is too large.
pub fn Vector.to_ints(self) -> (Int, Int)? {
  claim if result is some((x, y)) { x == @x.value() and y == @y.value() }

  (try @x.to_int(), try @y.to_int())
}

pub fn Vector.plus(self, other: Vector) -> Vector {
  claim result.x.value() == @x.value() + other.x.value()
  claim result.y.value() == @y.value() + other.y.value()

  Vector { x: @x.add(other.x), y: @y.add(other.y) }
}

pub fn Vector.minus(self, other: Vector) -> Vector {
  claim result.x.value() == @x.value() - other.x.value()
  claim result.y.value() == @y.value() - other.y.value()

  Vector { x: @x.sub(other.x), y: @y.sub(other.y) }
}

pub fn Vector.times(self, factor: Integer) -> Vector {
  claim result.x.value() == @x.value() * factor.value()
  claim result.y.value() == @y.value() * factor.value()

  Vector { x: @x.mul(factor), y: @y.mul(factor) }
}

fn Vector.dot(self, other: Vector) -> Integer {
  claim result.value() == @x.value() * other.x.value() + @y.value() * other.y.value()

  @x.mul(other.x).add(@y.mul(other.y))
}

fn Vector.cross(self, other: Vector) -> Integer {
  claim result.value() == @x.value() * other.y.value() - @y.value() * other.x.value()

  @x.mul(other.y).sub(@y.mul(other.x))
}

// The point at `scaled / scale`. Both coordinates share one denominator.
pub data Point { scaled: Vector, scale: Positive }

pub fn Point.whole(x: Int, y: Int) -> Point {
  Point { scaled: Vector.of(x, y), scale: Integer.from_int(1) }
}

pub fn Point.x(self) -> Fraction { Fraction { numerator: @scaled.x, denominator: @scale } }

pub fn Point.y(self) -> Fraction { Fraction { numerator: @scaled.y, denominator: @scale } }

pub spec fn offset_x(a: Point, b: Point) -> Int {
  a.scaled.x.value() * b.scale.value() - b.scaled.x.value() * a.scale.value()
}

pub spec fn offset_y(a: Point, b: Point) -> Int {
  a.scaled.y.value() * b.scale.value() - b.scaled.y.value() * a.scale.value()
}

// Returns the way from `origin` to this point, multiplied by both of their scales.
fn Point.offset_from(self, origin: Point) -> Vector {
  claim result.x.value() == offset_x(self, origin) and result.y.value() == offset_y(self, origin)

  @scaled.times(origin.scale).minus(origin.scaled.times(@scale))
}

pub spec fn length_squared(x: Int, y: Int) -> Int { x * x + y * y }

// The squared distance between two points is `offset_squared` over `scale_squared`.
pub spec fn offset_squared(a: Point, b: Point) -> Int {
  length_squared(offset_x(a, b), offset_y(a, b))
}

pub spec fn scale_squared(a: Point, b: Point) -> Int {
  (a.scale.value() * b.scale.value()) * (a.scale.value() * b.scale.value())
}

pub fn squared_distance(from: Point, to: Point) -> Fraction {
  claim result.numerator.value() == offset_squared(from, to)
  claim result.denominator.value() == scale_squared(from, to)

  offset = from.offset_from(to)
  scale = from.scale.mul(to.scale)
  Fraction { numerator: offset.dot(offset), denominator: scale.mul(scale) }
}

// A straight line that ends at `start + step / start.scale`. It may have no length.
pub data Edge { start: Point, step: Vector }

// A share of the way along an edge, which may be any fraction from 0 to 1.
pub spec data Share { part: Int, whole: Int }

pub spec fn Share.is_valid(self) -> Bool { 0 <= @part <= @whole and @whole > 0 }

pub spec fn is_at(point: Point, edge: Edge, share: Share) -> Bool {
  point.scale.value() == edge.start.scale.value() * share.whole
    and point.scaled.x.value()
      == edge.start.scaled.x.value() * share.whole + edge.step.x.value() * share.part
    and point.scaled.y.value()
      == edge.start.scaled.y.value() * share.whole + edge.step.y.value() * share.part
}

pub spec fn Edge.ends_at(self, end: Point) -> Bool { is_at(end, self, Share { part: 1, whole: 1 }) }

// The squared distance from a point to the place that's this share of the way along an edge is
// `offset_squared_at` over `scale_squared_at`.
pub spec fn offset_squared_at(point: Point, edge: Edge, share: Share) -> Int {
  length_squared(
    offset_x(point, edge.start) * share.whole
      - edge.step.x.value() * point.scale.value() * share.part,
    offset_y(point, edge.start) * share.whole
      - edge.step.y.value() * point.scale.value() * share.part,
  )
}

pub spec fn scale_squared_at(point: Point, edge: Edge, share: Share) -> Int {
  scale_squared(point, edge.start) * (share.whole * share.whole)
}

// No place on the edge is at a squared distance of less than `above / below` from the point.
pub spec fn stays_clear(point: Point, edge: Edge, above: Int, below: Int) -> Bool {
  opaque
  every share: Share {
    if share.is_valid() {
      above * scale_squared_at(point, edge, share) <= offset_squared_at(point, edge, share) * below
    }
  }
}

// Any point at `(x / scale, y / scale)`, whether or not the program ever works it out.
pub spec data Place { x: Int, y: Int, scale: Int }

pub spec fn Point.place(self) -> Place {
  Place { x: @scaled.x.value(), y: @scaled.y.value(), scale: @scale.value() }
}

pub spec fn Edge.at(self, share: Share) -> Place {
  start = @start.place()
  Place {
    x: start.x * share.whole + @step.x.value() * share.part,
    y: start.y * share.whole + @step.y.value() * share.part,
    scale: start.scale * share.whole,
  }
}

pub spec fn Place.is_same(self, other: Place) -> Bool {
  @x * other.scale == other.x * @scale and @y * other.scale == other.y * @scale
}

// The squared distance between the two is at least `above / below`.
pub spec fn Place.is_clear_of(self, other: Place, above: Int, below: Int) -> Bool {
  opaque
  above * ((@scale * other.scale) * (@scale * other.scale))
    <= length_squared(@x * other.scale - other.x * @scale, @y * other.scale - other.y * @scale)
      * below
}

// No place on one edge is at a squared distance of less than `above / below` from any on the other.
pub spec fn edges_clear(first: Edge, second: Edge, above: Int, below: Int) -> Bool {
  opaque
  every a: Share {
    every b: Share {
      if a.is_valid() and b.is_valid() { first.at(a).is_clear_of(second.at(b), above, below) }
    }
  }
}

pub spec fn Edge.covers(self, place: Place) -> Bool {
  opaque
  any share: Share { share.is_valid() and @at(share).is_same(place) }
}

// The edges share a place, whether they cross, touch or run along each other.
pub spec fn edges_meet(first: Edge, second: Edge) -> Bool {
  opaque
  any a: Share {
    any b: Share {
      a.is_valid() and b.is_valid() and first.at(a).is_same(second.at(b))
    }
  }
}

// This is positive to the left of the edge's line, and negative to the right.
pub spec fn Edge.leftness(self, place: Place) -> Int {
  opaque
  start = @start.place()
  @step.x.value() * (place.y * start.scale - start.y * place.scale)
    - @step.y.value() * (place.x * start.scale - start.x * place.scale)
}

pub spec fn Edge.end_place(self) -> Place { @at(Share { part: 1, whole: 1 }) }

// The other edge's ends are on opposite sides of this one's line.
spec fn Edge.separates(self, other: Edge) -> Bool {
  (from, to) = (@leftness(other.start.place()), @leftness(other.end_place()))
  from < 0 < to or to < 0 < from
}

pub spec fn edges_cross(first: Edge, second: Edge) -> Bool {
  first.separates(second) and second.separates(first)
}

pub spec fn Place.is_north_of(self, other: Place) -> Bool { @y * other.scale > other.y * @scale }

// A ray that goes east from the place passes through this edge. An end that's level with the place
// counts as south of it.
pub spec fn Edge.is_east_of(self, place: Place) -> Bool {
  (starts_north, ends_north) = (@start.place().is_north_of(place), @end_place().is_north_of(place))
  starts_north != ends_north
    and if ends_north { @leftness(place) > 0 } else { @leftness(place) < 0 }
}

pub fn Edge.end(self) -> Point {
  claim @ends_at(result)

  Point { scaled: @start.scaled.plus(@step), scale: @start.scale }
}

// Returns the point that's this share of the way along the edge.
fn Edge.point_at(self, share: Fraction) -> Point {
  claim is_at(result, self, Share {
    part: share.numerator.value(),
    whole: share.denominator.value(),
  })

  Point {
    scaled: @start.scaled.times(share.denominator).plus(@step.times(share.numerator)),
    scale: @start.scale.mul(share.denominator),
  }
}

// Returns the point of this edge that's nearest to `point`.
pub fn Edge.nearest_to(self, point: Point) -> Point {
  claim @covers(result.place())
  claim stays_clear(point, self, offset_squared(point, result), scale_squared(point, result))

  along = point.offset_from(@start).dot(@step)
  if along.sign() <= 0 {
    proof is_nearest(point, self, @start, Share { part: 0, whole: 1 })
    return @start
  }

  whole = @step.dot(@step).mul(point.scale)
  if along.compare(whole) >= 0 {
    end = @end()
    proof is_nearest(point, self, end, Share { part: 1, whole: 1 })
    return end
  }

  spec share = Share { part: along.value(), whole: whole.value() }
  foot = @point_at(Fraction { numerator: along, denominator: whole })
  proof is_nearest(point, self, foot, share)
  foot
}

// Returns 1 if the point is to the left of the edge's line, -1 if it's to the right, and 0 if it's
// on it.
pub fn Edge.side_of(self, point: Point) -> Int {
  claim result == @leftness(point.place()).sign()

  area = @step.cross(point.offset_from(@start))
  prove area.value() == @leftness(point.place())
  area.sign()
}

fn Edge.separates_ends_of(self, other: Edge) -> Bool {
  claim result == @separates(other)

  @side_of(other.start) * @side_of(other.end()) < 0
}

// Returns the point where two edges pass through each other. Edges that only touch, or that run
// along each other, don't cross: there an end of one is at no distance from the other.
pub fn Edge.crossing(self, other: Edge) -> Point? {
  claim (result is not none) == edges_cross(self, other)
  claim if result is some(point) { @covers(point.place()) and other.covers(point.place()) }

  if not @separates_ends_of(other) or not other.separates_ends_of(self) { return none }

  along = other.start.offset_from(@start).cross(other.step)
  whole = @step.cross(other.step).mul(other.start.scale)
  prove along.value() == other.leftness(@start.place())
  prove whole.value() == other.leftness(@start.place()) - other.leftness(@end_place())
  proof crossing_edges_meet(self, other)
  point = @point_at(Fraction { numerator: along.abs(), denominator: whole.abs() })
  prove point.place() == @at(crossing_share(self, other))
  point
}
