import ./airport { Body }
import ./outline { Corner, Outline }

fn fixed(corners: [Corner]) -> Occupant {
  Occupant.fixed(Body { name: "it", clearance: 500, outline: Outline(corners) })
}

// Returns the letter's column in the overview, and then in the close-up.
fn Spot.columns_of(self, letter: Char) -> List<Int> {
  @lines().filter(line => line.starts_with("│")).filter_map(line => line.char_list().find(letter))
}

fn expect_letters_in_order(spot: Spot) {
  (a, b) = (spot.pairing.approach.on_first.x(), spot.pairing.approach.on_second.x())
  (a_columns, b_columns) = (spot.columns_of('A'), spot.columns_of('B'))
  expect a_columns.size == 2 and b_columns.size == 2
  for picture in 0..2 {
    if a.is_below(b) { expect a_columns[picture] <= b_columns[picture] }
    if b.is_below(a) { expect b_columns[picture] <= a_columns[picture] }
  }
}

type Nudge = i32 where -60 <= it <= 60

test "the letter of the point that's further east is never west of the other" (x: Nudge, y: Nudge) {
  // Its wingtips are in the overview's first and last columns.
  wing: List<Corner> = [(0, 0), (3000, -2000), (-3000, -2000)]
  for corner in wing {
    spot = Spot.between(fixed(wing), fixed([(corner.0 + x, corner.1 + y)]))
    if spot.pairing.approach.contact is :apart { expect_letters_in_order(spot) }
  }
}

test "nor is it if the difference is too small for a float" {
  lean: i32 = each(-1, 1)
  wing = fixed([(1_000_000_000, 0), (1_000_003_000, -2000), (999_997_000, -2000)])
  expect_letters_in_order(Spot.between(wing, fixed([(0, 10 + lean), (2_000_000_000, 10 - lean)])))
}
