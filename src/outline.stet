// The outlines that planners supply, in whole centimeters.
import ./bounds { Bounds }
import ./box_tree { BoxTree }

// An i32 of centimeters reaches over 21,000 km each way, which covers any map grid.
pub type Corner = (i32, i32)

// A ring of corners that never meets itself, so that it's clear what's inside it. Two corners make
// a line, such as a fence, and one makes a point, such as a mast. An open outline is instead the
// line through its corners, which has no inside, and so may meet itself.
pub type Outline { pub readonly corners: List<Corner>, pub readonly is_open: Bool }
  where corners.size > 0

pub type OutlineError =
  | no_corners
  | meets_itself(first: Corner, second: Corner)  // The corners at which the two edges start.

// A corner that's repeated at once counts once, and the first may be repeated at the end.
pub fn Outline.new(given: [Corner]) -> Outline {
  var corners = copy given
  corners.dedup()
  if corners.is_empty() { fail OutlineError.no_corners }
  if corners.size > 1 and corners.first() == corners.last() { _ = corners.pop() }
  if corners.size > 2 { check_edges(corners) }
  Outline { corners, is_open: false }
}

// The line through the corners, in order. One or two corners are a point or a line as they are.
pub fn Outline.open(given: [Corner]) -> Outline {
  var corners = copy given
  corners.dedup()
  if corners.is_empty() { fail OutlineError.no_corners }
  Outline { corners, is_open: corners.size > 2 }
}

// Returns the extent from side to side, which for an aircraft is its wingspan.
pub fn Outline.width(self) -> Int {
  claim every a in @corners {
    every b in @corners { a.0 - b.0 <= result }
  }

  claim any a in @corners {
    any b in @corners { a.0 - b.0 == result }
  }

  var left = @corners[0].0, right = left
  for i, (x, _) in @corners {
    invariant every done in @corners[..i] { left <= done.0 <= right }
    invariant (any a in @corners { a.0 == left }) and any b in @corners { b.0 == right }

    left = min(left, x)
    right = max(right, x)
  }

  Int(right) - left
}

// Only edges whose boxes overlap can meet.
fn check_edges(corners: [Corner]) {
  tree = BoxTree(List.filled_by(corners.size, i => edge_box(corners, i)))
  for i, start in corners {
    end = corners[(i + 1) % corners.size]
    var next = i + 1
    while tree.next_overlap(next, tree.boxes[i]) is some(j) {
      next = j + 1
      other_start = corners[j]
      other_end = corners[(j + 1) % corners.size]
      is_wrong = if j == i + 1 {
        doubles_back(start, end, other_end)
      } else if i == 0 and j == corners.size - 1 {
        doubles_back(other_start, start, end)
      } else {
        edges_meet(start, end, other_start, other_end)
      }

      if is_wrong { fail OutlineError.meets_itself(start, other_start) }
    }
  }
}

fn edge_box(corners: [Corner], at: Size) -> Bounds {
  (a, b) = (corners[at], corners[(at + 1) % corners.size])
  Bounds { west: min(a.0, b.0), south: min(a.1, b.1), east: max(a.0, b.0), north: max(a.1, b.1) }
}

// Edges that share a corner can only meet elsewhere by running back along each other.
fn doubles_back(before: Corner, shared: Corner, after: Corner) -> Bool {
  is_on_edge(after, before, shared) or is_on_edge(before, shared, after)
}

fn edges_meet(a: Corner, b: Corner, c: Corner, d: Corner) -> Bool {
  if side(a, b, c) * side(a, b, d) < 0 and side(c, d, a) * side(c, d, b) < 0 { return true }
  is_on_edge(a, c, d) or is_on_edge(b, c, d) or is_on_edge(c, a, b) or is_on_edge(d, a, b)
}

fn is_on_edge(point: Corner, start: Corner, end: Corner) -> Bool {
  min(start.0, end.0) <= point.0 <= max(start.0, end.0)
    and min(start.1, end.1) <= point.1 <= max(start.1, end.1)
    and side(start, end, point) == 0
}

// Returns 1 if the point is to the left of the line, -1 if it's to the right, and 0 if it's on it.
fn side(start: Corner, end: Corner, point: Corner) -> Int {
  left = (i128(end.0) - start.0) * (i128(point.1) - start.1)
  right = (i128(end.1) - start.1) * (i128(point.0) - start.0)
  if left > right { 1 } else if left < right { -1 } else { 0 }
}
