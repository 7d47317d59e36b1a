// Exact points and edges on the ground, in centimeters. x runs east and y runs north.
import big { Integer }
import ./fraction { Fraction, Positive, at_most }

pub data Vector { x: Integer, y: Integer }

pub fn Vector.of(x: Int, y: Int) -> Vector {
  claim result.x.value() == x and result.y.value() == y

  Vector { x: Integer.from_int(x), y: Integer.from_int(y) }
}

pub fn Vector.plus(self, other: Vector) -> Vector {
  claim result.x.value() == @x.value() + other.x.value()
  claim result.y.value() == @y.value() + other.y.value()

  Vector { x: @x.add(other.x), y: @y.add(other.y) }
}

pub fn Vector.minus(self, other: Vector) -> Vector {
  claim result.x.value() == @x.value() - other.x.value()
  claim result.y.value() == @y.value() - other.y.value()

  Vector { x: @x.sub(other.x), y: @y.sub(other.y) }
}

pub fn Vector.times(self, factor: Integer) -> Vector {
  claim result.x.value() == @x.value() * factor.value()
  claim result.y.value() == @y.value() * factor.value()

  Vector { x: @x.mul(factor), y: @y.mul(factor) }
}

fn Vector.dot(self, other: Vector) -> Integer {
  claim result.value() == @x.value() * other.x.value() + @y.value() * other.y.value()

  @x.mul(other.x).add(@y.mul(other.y))
}

fn Vector.cross(self, other: Vector) -> Integer { @x.mul(other.y).sub(@y.mul(other.x)) }

// The point at `scaled / scale`. Both coordinates share one denominator.
pub data Point { scaled: Vector, scale: Positive }

pub fn Point.whole(x: Int, y: Int) -> Point {
  Point { scaled: Vector.of(x, y), scale: Integer.from_int(1) }
}

pub fn Point.x(self) -> Fraction { Fraction { numerator: @scaled.x, denominator: @scale } }

pub fn Point.y(self) -> Fraction { Fraction { numerator: @scaled.y, denominator: @scale } }

spec fn offset_x(a: Point, b: Point) -> Int {
  a.scaled.x.value() * b.scale.value() - b.scaled.x.value() * a.scale.value()
}

spec fn offset_y(a: Point, b: Point) -> Int {
  a.scaled.y.value() * b.scale.value() - b.scaled.y.value() * a.scale.value()
}

// Returns the way from `origin` to this point, multiplied by both of their scales.
fn Point.offset_from(self, origin: Point) -> Vector {
  claim result.x.value() == offset_x(self, origin) and result.y.value() == offset_y(self, origin)

  @scaled.times(origin.scale).minus(origin.scaled.times(@scale))
}

pub spec fn length_squared(x: Int, y: Int) -> Int { x * x + y * y }

// The squared distance between two points is `offset_squared` over `scale_squared`.
pub spec fn offset_squared(a: Point, b: Point) -> Int {
  length_squared(offset_x(a, b), offset_y(a, b))
}

pub spec fn scale_squared(a: Point, b: Point) -> Int {
  (a.scale.value() * b.scale.value()) * (a.scale.value() * b.scale.value())
}

pub fn squared_distance(from: Point, to: Point) -> Fraction {
  claim result.numerator.value() == offset_squared(from, to)
  claim result.denominator.value() == scale_squared(from, to)

  offset = from.offset_from(to)
  scale = from.scale.mul(to.scale)
  Fraction { numerator: offset.dot(offset), denominator: scale.mul(scale) }
}

pub proof fn distance_on_one_scale(a: Point, b: Point, squared: Int) {
  require a.scale == b.scale
  require length_squared(
    a.scaled.x.value() - b.scaled.x.value(),
    a.scaled.y.value() - b.scaled.y.value(),
  ) == squared * a.scale.value() * a.scale.value()
  claim offset_squared(a, b) == squared * scale_squared(a, b)

  scale = a.scale.value()
  multiply_both_sides(
    length_squared(
      a.scaled.x.value() - b.scaled.x.value(),
      a.scaled.y.value() - b.scaled.y.value(),
    ),
    squared * scale * scale,
    scale * scale,
  )
}

// A straight line that ends at `start + step / start.scale`. It may have no length.
pub data Edge { start: Point, step: Vector }

pub fn Edge.end(self) -> Point {
  Point { scaled: @start.scaled.plus(@step), scale: @start.scale }
}

// Returns the point that's this share of the way along the edge.
fn Edge.point_at(self, share: Fraction) -> Point {
  Point {
    scaled: @start.scaled.times(share.denominator).plus(@step.times(share.numerator)),
    scale: @start.scale.mul(share.denominator),
  }
}

// Returns the point of this edge that's nearest to `point`.
pub fn Edge.nearest_to(self, point: Point) -> Point {
  along = point.offset_from(@start).dot(@step)
  if along.sign() <= 0 { return @start }

  whole = @step.dot(@step).mul(point.scale)
  if along.compare(whole) >= 0 { return @end() }

  @point_at(Fraction { numerator: along, denominator: whole })
}

// Returns 1 if the point is to the left of the edge's line, -1 if it's to the right, and 0 if it's
// on it.
pub fn Edge.side_of(self, point: Point) -> Int { @step.cross(point.offset_from(@start)).sign() }

fn Edge.separates_ends_of(self, other: Edge) -> Bool {
  @side_of(other.start) * @side_of(other.end()) < 0
}

// Returns the point where two edges pass through each other. Edges that only touch, or that run
// along each other, don't cross: there an end of one is at no distance from the other.
pub fn Edge.crossing(self, other: Edge) -> Point? {
  if not @separates_ends_of(other) or not other.separates_ends_of(self) { return none }

  along = other.start.offset_from(@start).cross(other.step)
  whole = @step.cross(other.step).mul(other.start.scale)
  @point_at(Fraction { numerator: along.abs(), denominator: whole.abs() })
}
