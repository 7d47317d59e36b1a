fn edge(x: Int, y: Int, to_x: Int, to_y: Int, scale: Int = 1) -> Edge {
  Edge {
    start: Point { scaled: Vector.of(x, y), scale: Integer.from_int(scale) },
    step: Vector.of(to_x - x, to_y - y),
  }
}

fn shown(point: Point) -> Text { "{point.x().text()} {point.y().text()}" }

test "the nearest point of an edge is an end, or the foot of the perpendicular" {
  slope = edge(0, 0, 4, 2)
  expect shown(slope.nearest_to(Point.whole(-1, -1))) == "0 0"
  expect shown(slope.nearest_to(Point.whole(9, 0))) == "4 2"
  expect shown(slope.nearest_to(Point.whole(1, 2))) == "8/5 4/5"
  expect squared_distance(Point.whole(1, 2), slope.nearest_to(Point.whole(1, 2))).text() == "9/5"
}

test "an edge with no length is its own nearest point" {
  expect shown(edge(3, 3, 3, 3).nearest_to(Point.whole(9, 1))) == "3 3"
}

test "edges cross at an exact point, whatever their scales and directions" {
  rising = each(edge(0, 0, 3, 3), edge(21, 21, 0, 0, scale: 7))
  falling = each(edge(0, 1, 2, 0), edge(10, 0, 0, 5, scale: 5))
  expect rising.crossing(falling).map(point => shown(point)) == "2/3 2/3"
}

test "edges that touch, run along each other or stop short don't cross" {
  other = each(edge(2, 0, 2, 5), edge(1, 0, 9, 0), edge(2, 1, 2, 5), edge(5, -1, 5, 1))
  expect edge(0, 0, 4, 0).crossing(other) is none
}
