// Draws lines in a terminal. Each character is a Braille pattern of two dots by four, which makes
// the dots about square. Floats are used only for drawing, and never to decide anything.

// A position on the ground in centimeters, or on the canvas in dots.
pub data Position { x: F64, y: F64 }

const columns = 72

// `corner` is the north-west one, and `letters` are shown in place of the dots in their cells.
pub type Canvas {
  corner: Position,
  dot_size: F64,
  rows: Size,
  cells: List<u8>,
  letters: Map<Int, Char> = Map(),
}

// Makes a canvas of at most `max_rows` that shows all of these points, with north at the top.
pub fn Canvas.showing(points: [Position], max_rows: Size) -> Canvas {
  require not points.is_empty(), max_rows > 1

  (west, east) = extent(points.map(point => point.x))
  (south, north) = extent(points.map(point => point.y))

  // Three dots are left over each way, so that the outermost points are well inside the frame.
  dot_size = max((east - west) / F64(columns * 2 - 3), (north - south) / F64(max_rows * 4 - 3))
  if dot_size == 0.0 { panic("a picture shows more than one point") }

  rows = (((north - south) / dot_size + 3.0) / 4.0).ceil().to_int_clamped(1, max_rows)
  corner = Position {
    x: (west + east) / 2.0 - dot_size * F64(columns),
    y: (south + north) / 2.0 + dot_size * F64(rows * 2),
  }

  Canvas { corner, dot_size, rows, cells: List.filled(rows * columns, 0) }
}

fn extent(numbers: [F64]) -> (F64, F64) {
  var low = numbers[0], high = low
  for number in numbers {
    low = min(low, number)
    high = max(high, number)
  }

  (low, high)
}

// In centimeters.
pub fn Canvas.width(self) -> F64 { @dot_size * F64(columns * 2) }

fn Canvas.in_dots(self, point: Position) -> Position {
  Position { x: (point.x - @corner.x) / @dot_size, y: (@corner.y - point.y) / @dot_size }
}

// Returns the cell that holds this dot, and the dot's bit in a Braille pattern.
fn Canvas.find_dot(self, dot: Position) -> (Int, u8)? {
  x = try dot.x.floor().to_int(0, columns * 2 - 1)
  y = try dot.y.floor().to_int(0, @rows * 4 - 1)
  bits: [u8; 8] = [0x01, 0x08, 0x02, 0x10, 0x04, 0x20, 0x40, 0x80]
  (y / 4 * columns + x / 2, bits[y % 4 * 2 + x % 2])
}

fn Canvas.plot(edit self, dot: Position) {
  if @find_dot(dot) is some((cell, bit)) { @cells[cell] |= bit }
}

// Draws one dot in every `spacing`. It steps across the canvas and not along the line, so a line
// that's mostly out of view costs no more than a short one.
pub fn Canvas.line(edit self, from: Position, to: Position, spacing: Int = 1) {
  (start, end) = (@in_dots(from), @in_dots(to))
  @plot(start)
  (across, down) = (end.x - start.x, end.y - start.y)
  if across.abs() > down.abs() {
    for x in steps_between(start.x, end.x, columns * 2, spacing) {
      @plot(Position { x, y: start.y + (x - start.x) * down / across })
    }
  } else {
    for y in steps_between(start.y, end.y, @rows * 4, spacing) {
      @plot(Position { x: start.x + (y - start.y) * across / down, y })
    }
  }
}

// Returns the middles of the dots that lie between two coordinates.
fn steps_between(a: F64, b: F64, dots: Size, spacing: Int) -> List<F64> {
  middles = List.filled_by(dots.ceil_div(spacing), step => F64(step * spacing) + 0.5)
  middles.filter(middle => min(a, b) < middle < max(a, b))
}

// If the point's cell has a letter already, this one goes beside it, to the east or the west. If
// that's outside the frame, both move inward.
pub fn Canvas.label(edit self, point: Position, letter: Char, goes_east: Bool = false) {
  (cell, _) = @find_dot(@in_dots(point)) else return
  if @letters.get(cell) is some(earlier) {
    step = if goes_east { 1 } else { -1 }
    earlier_cell = if 0 <= cell % columns + step < columns { cell } else { cell - step }
    @letters[earlier_cell] = earlier
    @letters[earlier_cell + step] = letter
  } else {
    @letters[cell] = letter
  }
}

pub fn Canvas.lines(self) -> List<Text> {
  border = "─".repeat(columns)
  var lines: List<Text> = ["┌{border}┐"]
  for row in 0..@rows {
    var line = "│"
    for cell in row * columns..(row + 1) * columns {
      line.push_char(@letters.get(cell) else braille(@cells[cell]))
    }

    lines.push(line + "│")
  }

  lines + ["└{border}┘"]
}

fn braille(dots: u8) -> Char {
  if dots == 0 { return ' ' }
  Char.of(0x2800 + u32(dots)) else panic("every Braille pattern is a character")
}
