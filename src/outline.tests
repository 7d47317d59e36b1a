import ./model

test "repeated corners count once" {
  expect Outline([(0, 0), (4, 0), (4, 0), (0, 3), (0, 0)]).corners == [(0, 0), (4, 0), (0, 3)]
  expect Outline([(1, 1), (1, 1)]).corners == [(1, 1)]
}

test "a line, a notch and a corner in the middle of a side are all outlines" {
  expect Outline([(-2, 0), (5, 1)]).width() == 7
  expect Outline([(0, 0), (6, 0), (6, 6), (3, 1), (0, 6)]).width() == 6
  expect Outline([(0, 0), (2, 0), (4, 0), (0, 3)]).width() == 4
}

test "an outline needs a corner" {
  expect Outline([]) fails :no_corners
  expect Outline.open([]) fails :no_corners
}

test "an open line keeps its last corner, and may cross, touch or run back along itself" {
  corners: List<Corner> = each(
    [(0, 0), (4, 0), (0, 3), (0, 0)],
    [(0, 0), (4, 4), (4, 0), (0, 4)],
    [(0, 0), (6, 0), (6, 6), (3, 0)],
    [(0, 0), (4, 0), (2, 0)],
    [(0, 0), (4, 0), (0, 0)],
  )
  expect Outline.open(corners) == Outline { corners, is_open: true }
}

test "with one or two corners, an open outline is the same as any other" {
  corners: List<Corner> =
    each([(1, 2)], [(1, 2), (1, 2), (1, 2)], [(1, 2), (3, 4)], [(1, 2), (3, 4), (3, 4)])
  expect Outline.open(corners) == Outline(corners)
}

test "an outline can't cross, touch or run back along itself" {
  expect Outline([(0, 0), (4, 4), (4, 0), (0, 4)]) fails :meets_itself((0, 0), (4, 0))
  expect Outline([(0, 0), (6, 0), (6, 6), (3, 0), (0, 6)]) fails :meets_itself((0, 0), (6, 6))
  expect Outline([(0, 0), (4, 0), (2, 0)]) fails :meets_itself((0, 0), (4, 0))
  expect Outline([(0, 0), (2, 0), (4, 0)]) fails :meets_itself((0, 0), (4, 0))
}

test "an outline may be as large as its coordinates allow" {
  (low, high) = (i32.min_value(), i32.max_value())
  expect Outline([(low, low), (high, low), (high, high), (low, high)]).width() == 4_294_967_295
}

fn expect_model(corners: [Corner]) {
  for i, corner in corners {
    if corner == corners[(i + 1) % corners.size] { return }  // The first test has repeats.
  }

  if model.is_simple(model.place(corners, (0, 0), :north)) {
    expect Outline(corners).corners == corners
  } else {
    expect Outline(corners) fails :meets_itself(_, _)
  }
}

test "every ring of up to five corners on a small grid is refused just if it meets itself" {
  size = each(3, 4, 5)
  for number in 0..9.pow(size) {
    cells = List.filled_by(size, i => number / 9.pow(i) % 9)
    expect_model(cells.map(cell => (i32(cell % 3), i32(cell / 3))))
  }
}

test "so is a longer outline with one corner moved" {
  figure = each(model.Figure.horseshoe, model.Figure.airplane)
  for moved in 0..figure.corners.size {
    for x in -9..=9 {
      for y in -9..=9 {
        var corners = copy figure.corners
        corners[moved] = (i32(x), i32(y))
        expect_model(corners)
      }
    }
  }
}

test "so is a comb of many teeth, wherever one tooth is bent to" {
  y: i32 = each(-3, -2, 0, 3, 4)
  var comb: List<Corner> = [(0, -2)]
  for x in 0..=36 {
    comb.push((i32(x), if x % 2 == 0 { 3 } else { 0 }))
  }

  comb.push((36, -2))
  for moved in 0..comb.size {
    for x in -1..=37 by 2 {
      var corners = copy comb
      corners[moved] = (i32(x), y)
      expect_model(corners)
    }
  }
}
