// Finds the boxes of a list that are near another box, without looking at each one. It suits the
// sides of an outline, where boxes that are close in the list are close on the ground.
import ./bounds { Bounds, gap_squared, smaller_boxes_are_farther }

// A box around those in the list from one position up to `end`.
pub data Run { bounds: Bounds, end: Size }

// A run starts at each position, and the runs nest: 0 has them all, 8 has 8 to 15, 12 has 12 to 15.
pub type BoxTree { pub readonly boxes: List<Bounds>, pub readonly runs: List<Run> }
  claim @runs.size == @boxes.size and every i, run in @runs { run.covers(@boxes, i) }

spec fn Run.covers(self, boxes: [Bounds], start: Int) -> Bool {
  0 <= start < @end <= boxes.size and every i in start..@end { @bounds.encloses(boxes[i]) }
}

pub fn BoxTree.new(take boxes: List<Bounds>) -> BoxTree {
  claim result.boxes == old boxes

  runs = List.filled_by(boxes.size, start => Run.at(boxes, start))
  BoxTree { boxes, runs }
}

// The run's length is the largest power of two that divides its start.
fn Run.at(boxes: [Bounds], start: Size) -> Run {
  require start < boxes.size
  claim result.covers(boxes, start)

  var run = Run { bounds: boxes[start], end: start + 1 }
  last = if start == 0 { boxes.size } else { min(start + (start & -start), boxes.size) }
  while run.end < last {
    run = Run { bounds: run.bounds.union(boxes[run.end]), end: run.end + 1 }
  }

  run
}

// Returns the first position from `from` on whose box has a squared gap to `other` below `limit`.
pub fn BoxTree.next_near(self, from: Size, other: Bounds, limit: i128) -> Size? {
  claim if result is some(at) {
    from <= at < @boxes.size and gap_squared(@boxes[at], other) < limit
  }

  claim every i in from..(result else @boxes.size) { gap_squared(@boxes[i], other) >= limit }

  var at = from
  while at < @runs.size {
    // Each box that has been passed is far, whether it was looked at or skipped with its run.
    invariant from <= at
      and every i in from..min(at, @boxes.size) { gap_squared(@boxes[i], other) >= limit }

    run = @runs[at]
    if run.bounds.squared_gap(other) >= limit {
      prove every i in at..run.end { gap_squared(@boxes[i], other) >= limit } by {
        smaller_boxes_are_farther(run.bounds, @boxes[i], other, other)
      }

      at = run.end
    } else if @boxes[at].squared_gap(other) < limit {
      return at
    } else {
      at += 1
    }
  }

  none
}

// Returns the first position from `from` on whose box overlaps `other`.
pub fn BoxTree.next_overlap(self, from: Size, other: Bounds) -> Size? {
  claim if result is some(at) { from <= at < @boxes.size and @boxes[at].overlaps(other) }
  claim every i in from..(result else @boxes.size) { not @boxes[i].overlaps(other) }

  @next_near(from, other, 1)
}
