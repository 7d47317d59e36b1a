fn at(x: F64, y: F64) -> Position { Position { x, y } }

// A canvas of one row, on which a dot is a centimeter.
fn strip() -> Canvas { Canvas.showing([at(0.0, 0.0), at(141.0, 1.0)], 9) }

fn inside(canvas: Canvas) -> Text { canvas.lines()[1].replace("│", "") }

test "north is up, and a line that leaves the canvas is cut off" {
  var canvas = strip()
  canvas.line(at(-4.0e9, 2.0), at(4.0e9, 2.0))
  canvas.line(at(0.0, -4.0e9), at(0.0, 4.0e9))
  expect canvas.lines().size == 3
  expect inside(canvas) == "⢹" + "⠉".repeat(71)
}

test "a line with no length is a dot" {
  var canvas = strip()
  canvas.line(at(1.0, -1.0), at(1.0, -1.0))
  expect inside(canvas) == " ⡀" + " ".repeat(70)
}

test "two letters at one place are both shown" {
  var canvas = strip()
  canvas.label(at(4.0, 0.0), 'A')
  canvas.label(at(4.0, 0.0), 'B')
  expect inside(canvas) == " BA" + " ".repeat(69)
}

test "the second letter goes to the side that's asked, and at the frame both move inward" {
  (x, goes_east, column, letters) = each(
    (4.0, true, 2, "AB"),
    (0.0, true, 0, "AB"),
    (0.0, false, 0, "BA"),
    (141.0, true, 70, "AB"),
    (141.0, false, 70, "BA"),
  )
  var canvas = strip()
  canvas.label(at(x, 0.0), 'A')
  canvas.label(at(x, 0.0), 'B', goes_east)
  expect inside(canvas) == " ".repeat(column) + letters + " ".repeat(70 - column)
}
