fn box(x: Int, y: Int) -> Bounds { Bounds { west: x, south: y, east: x + 2, north: y + 1 } }

test "a list with no boxes has none that's near" {
  expect BoxTree([]).next_overlap(0, box(0, 0)) is none
}

test "boxes that only touch overlap, and a gap of just the limit isn't near" {
  tree = BoxTree(List.filled_by(21, i => box(10 * i, 0)))
  expect tree.next_overlap(0, box(132, 1)) == 13
  expect tree.next_overlap(14, box(132, 1)) is none
  expect tree.next_near(0, box(200, 4), 9) is none
  expect tree.next_near(0, box(200, 4), 10) == 20
}
