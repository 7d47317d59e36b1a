// Upright boxes in whole centimeters. Comparing them is cheap, and rules out nearly all of the
// exact work.
import ./geometry { Point }

pub data Bounds { west: Int, south: Int, east: Int, north: Int }

pub fn Bounds.around(point: Point) -> Bounds {
  (west, south) = (Int(point.x().floor()), Int(point.y().floor()))
  Bounds { west, south, east: west + 1, north: south + 1 }
}

pub fn Bounds.union(self, other: Bounds) -> Bounds {
  Bounds {
    west: min(@west, other.west),
    south: min(@south, other.south),
    east: max(@east, other.east),
    north: max(@north, other.north),
  }
}

pub fn Bounds.overlaps(self, other: Bounds) -> Bool {
  @west <= other.east and other.west <= @east and @south <= other.north and other.south <= @north
}

// Nothing in one box is at a smaller squared distance than this from anything in the other.
pub fn Bounds.squared_gap(self, other: Bounds) -> i128 {
  across = i128(max(0, max(@west - other.east, other.west - @east)))
  along = i128(max(0, max(@south - other.north, other.south - @north)))
  across * across + along * along
}
