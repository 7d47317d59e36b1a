import ./model { Figure, Turn }
import ./outline { Corner, Outline }
import ./placement { Heading, Placement }

fn drawn(corners: [Corner]) -> Shape { Shape(Outline(corners), Placement.as_drawn()) }

fn square(west: i32, south: i32, size: i32) -> Shape {
  drawn([(west, south), (west + size, south), (west + size, south + size), (west, south + size)])
}

fn described(first: Shape, second: Shape, reach: Reach = Int.max_value()) -> Text {
  found = closest(first, second, reach) else return "far"
  points = [found.on_first, found.on_second].map(point => "{point.x().text()},{point.y().text()}")
  "{found.contact.name} {found.squared.text()} {points.join(" ")}"
}

test "the closest points are given in the order of the shapes" {
  (corner, slope) = (square(-9, 2, 10), drawn([(0, 0), (4, 2), (4, -5)]))
  expect described(corner, slope) == "apart 9/5 1,2 8/5,4/5"
  expect described(slope, corner) == "apart 9/5 8/5,4/5 1,2"
}

test "shapes that are exactly the reach apart are out of reach" {
  expect described(square(0, 0, 1), square(4, 5, 1), reach: 5) == "far"
  expect described(square(0, 0, 1), square(4, 5, 1), reach: 6) == "apart 25 1,1 4,5"
}

test "outlines meet if they cross with no corner inside, touch or are the same" {
  expect described(drawn([(-9, 1), (9, 1)]), square(0, 0, 2), 1) == "outlines_meet 0 2,1 2,1"
  expect described(square(0, 0, 2), square(2, 2, 2)) == "outlines_meet 0 2,2 2,2"
  expect described(square(0, 0, 2), square(0, 0, 2)) == "outlines_meet 0 0,0 0,0"
}

test "a shape deep inside another is at no distance from it" {
  expect described(square(0, 0, 999), square(500, 500, 1), 1) == "inside 0 500,500 500,500"
  expect described(square(500, 500, 1), square(0, 0, 999), 1) == "inside 0 500,500 500,500"
}

test "a shape in a notch isn't inside" {
  expect described(drawn(Figure.horseshoe.corners), drawn([(1, 4)])) == "apart 16 5,4 1,4"
}

fn line(corners: [Corner]) -> Shape { Shape(Outline.open(corners), Placement.as_drawn()) }

test "an open line's last corner isn't joined to its first, and either may be the closest" {
  bend = line([(0, 0), (10, 10), (20, 0)])
  expect described(bend, drawn([(8, 0)])) == "apart 32 4,4 8,0"
  expect described(bend, drawn([(-9, -1), (9, -2)])) == "apart 729/325 0,0 -27/325,-486/325"
  expect described(bend, drawn([(0, -9), (40, 1)])) == "apart 256/17 20,0 356/17,-64/17"
}

test "an open line that ends where it began has that last piece, and still no inside" {
  perimeter = line([(0, 0), (90, 0), (90, 90), (0, 90), (0, 0)])
  expect described(perimeter, drawn([(3, 40)])) == "apart 9 0,40 3,40"
  expect described(drawn([(3, 40)]), perimeter) == "apart 9 3,40 0,40"
}

test "an open line may lie inside a shape" {
  expect described(square(0, 0, 99), line([(40, 40), (50, 50), (60, 40)]), 1)
    == "inside 0 40,40 40,40"
}

test "the far corners of the map are within an unlimited reach" {
  (low, high) = (i32.min_value(), i32.max_value())
  expect described(drawn([(low, low)]), drawn([(high, high)]))
    .starts_with("apart 36893488130239234050 ")
}

test "a line right across the map is measured, though its squares don't fit in 128 bits" {
  (low, high) = (i32.min_value(), i32.max_value())
  diagonal = drawn([(low, low), (high, high)])
  expect described(drawn([(low, high)]), diagonal).starts_with("apart 18446744065119617025/2 ")
  expect described(drawn([(low, high)]), diagonal, reach: 1) == "far"
  expect described(drawn([(0, 8)]), diagonal) == "apart 32 0,8 4,4"
}

fn parked(corners: [Corner], stop: Corner, turn: Turn, is_open: Bool) -> Shape {
  (cos, sin) = (in_65ths(turn.cos), in_65ths(turn.sin))
  heading = Heading.of(cos, sin) else panic("the model's headings are exact")
  outline = if is_open { Outline.open(corners) } else { Outline(corners) }
  Shape(outline, Placement { stop, heading })
}

// In lowest terms, so that shapes have different scales.
fn in_65ths(number: Int) -> Fraction {
  common = number.gcd(65)
  Fraction.parse("{number / common}/{65 / common}") else panic("that's a fraction")
}

fn expect_model(
  first: [Corner],
  second: [Corner],
  stop: Corner,
  turns: (Turn, Turn),
  reach: Reach,
  open: (Bool, Bool) = (false, false),
) {
  forms = (model.place(first, (0, 0), turns.0, open.0), model.place(second, stop, turns.1, open.1))
  expected = model.distance(forms.0, forms.1)
  found =
    closest(parked(first, (0, 0), turns.0, open.0), parked(second, stop, turns.1, open.1), reach)
  expect (found is not none) == expected.is_below(reach)
  approach = found else return
  exact = Fraction.parse("{expected.above}/{expected.below}") else panic("that's a fraction")
  expect approach.squared.text() == exact.text()
  expect squared_distance(approach.on_first, approach.on_second).text() == exact.text()
  expect (approach.contact is :apart) == (expected.above > 0)
  expect (approach.contact is :outlines_meet) == model.outlines_meet(forms.0, forms.1)
}

type Near = i32 where -14 <= it <= 14
type ShortReach = Int where 1 <= it <= 12

test "turned figures are as far apart as the model says" (
  first: Figure,
  second: Figure,
  stop: (Near, Near),
  turns: (Turn, Turn),
  reach: ShortReach,
) {
  expect_model(first.corners, second.corners, stop, turns, reach)
}

test "so are any two outlines" (
  first: List<(Near, Near)>,
  second: List<(Near, Near)>,
  turns: (Turn, Turn),
  reach: ShortReach,
) {
  expect_model(valid_outline(first), valid_outline(second), (0, 0), turns, reach)
}

test "so are a figure and any open line, in either order" (
  figure: Figure,
  start: (Near, Near),
  rest: List<(Near, Near)>,
  turns: (Turn, Turn),
  reach: ShortReach,
) {
  var corners: List<Corner> = [start]
  for corner in rest { corners.push(corner) }
  expect_model(figure.corners, corners, (0, 0), turns, reach, open: (false, true))
  expect_model(corners, figure.corners, (0, 0), turns, reach, open: (true, false))
}

// Keeps each corner that leaves the outline valid.
fn valid_outline(wanted: [(Near, Near)]) -> List<Corner> {
  var corners: List<Corner> = [wanted.first() else (0, 0)]
  for corner in wanted {
    corners.push(corner)
    _ = Outline(corners) catch _ { _ = corners.pop() }
  }

  corners
}

test "so is a small figure at every place in and around a large one" {
  large = each(Figure.diamond, Figure.horseshoe, Figure.airplane)
  small = each(Figure.point, Figure.line, Figure.triangle)
  turn = each(Turn.north, Turn.north_east)
  for x in -10..=10 {
    for y in -10..=10 {
      expect_model(large.corners, small.corners, (i32(x), i32(y)), (turn, :north), 2)
    }
  }
}

test "and so it is if either one is left open" {
  large = each(Figure.diamond, Figure.horseshoe)
  open = each((true, false), (false, true))
  for x in -10..=10 {
    for y in -10..=10 {
      stop = (i32(x), i32(y))
      expect_model(large.corners, Figure.triangle.corners, stop, (:north_east, :north), 2, open)
    }
  }
}
