fn at(x: F64, y: F64) -> Position { Position { x, y } }

// A canvas of one row, on which a dot is a centimeter.
fn strip() -> Canvas { Canvas.showing([at(0.0, 0.0), at(141.0, 1.0)], 9) }

fn inside(canvas: Canvas) -> Text { canvas.lines()[1].replace("│", "") }

test "north is up, and a line that leaves the canvas is cut off" {
  var canvas = strip()
  canvas.line(at(-4.0e9, 2.0), at(4.0e9, 2.0))
  canvas.line(at(0.0, -4.0e9), at(0.0, 4.0e9))
  expect canvas.lines().size == 3
  expect inside(canvas) == "⢹" + "⠉".repeat(71)
}

test "a line with no length is a dot" {
  var canvas = strip()
  canvas.line(at(1.0, -1.0), at(1.0, -1.0))
  expect inside(canvas) == " ⡀" + " ".repeat(70)
}

test "two letters at one place are both shown" {
  var canvas = strip()
  canvas.label(at(4.0, 0.0), 'A')
  canvas.label(at(4.0, 0.0), 'B')
  expect inside(canvas) == " BA" + " ".repeat(69)
}
