test "repeated corners count once" {
  expect Outline([(0, 0), (4, 0), (4, 0), (0, 3), (0, 0)]).corners == [(0, 0), (4, 0), (0, 3)]
  expect Outline([(1, 1), (1, 1)]).corners == [(1, 1)]
}

test "a line, a notch and a corner in the middle of a side are all outlines" {
  expect Outline([(-2, 0), (5, 1)]).width() == 7
  expect Outline([(0, 0), (6, 0), (6, 6), (3, 1), (0, 6)]).width() == 6
  expect Outline([(0, 0), (2, 0), (4, 0), (0, 3)]).width() == 4
}

test "an outline needs a corner" { expect Outline([]) fails :no_corners }

test "an outline can't cross, touch or run back along itself" {
  expect Outline([(0, 0), (4, 4), (4, 0), (0, 4)]) fails :meets_itself((0, 0), (4, 0))
  expect Outline([(0, 0), (6, 0), (6, 6), (3, 0), (0, 6)]) fails :meets_itself((0, 0), (6, 6))
  expect Outline([(0, 0), (4, 0), (2, 0)]) fails :meets_itself((0, 0), (4, 0))
  expect Outline([(0, 0), (2, 0), (4, 0)]) fails :meets_itself((0, 0), (4, 0))
}

test "an outline may be as large as its coordinates allow" {
  (low, high) = (i32.min_value(), i32.max_value())
  expect Outline([(low, low), (high, low), (high, high), (low, high)]).width() == 4_294_967_295
}
