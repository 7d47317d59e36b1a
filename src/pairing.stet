// Decides whether two things may be where they are, at the same time.
part proofs/pairing, proofs/pieces, proofs/stands

import ./airport { Body, Clearance, Stand }
import ./approach { Approach, closest }
import ./bounds { gap_squared }
import ./fraction { Fraction }
import ./geometry { Edge, Place, Share, edges_clear, edges_meet }
import ./placement { Placement }
import ./shape { Shape, are_apart, outlines_clear, outlines_clear_by_less }

// An aircraft on a stand, or an obstacle, which has no stand.
pub data Occupant { name: Text, stand: Text?, clearance: Clearance, shape: Shape }

// The obstacle is where it's drawn, with its own clearance.
pub spec fn Occupant.is_fixed(self, obstacle: Body) -> Bool {
  @name == obstacle.name
    and @clearance == obstacle.clearance
    and @shape.follows(obstacle.outline, Placement.as_drawn())
}

// The aircraft is on the stand, and has to keep both its own clearance and the stand's.
pub spec fn Occupant.is_parked(self, aircraft: Body, stand: Stand) -> Bool {
  @name == aircraft.name
    and @clearance == max(aircraft.clearance, stand.clearance)
    and @shape.follows(aircraft.outline, stand.placement)
}

pub fn Occupant.parked(aircraft: Body, stand: Stand) -> Occupant {
  claim result.is_parked(aircraft, stand) and result.stand == stand.name

  shape = Shape(aircraft.outline, stand.placement)
  clearance = max(aircraft.clearance, stand.clearance)
  Occupant { name: aircraft.name, stand: stand.name, clearance, shape }
}

pub fn Occupant.fixed(obstacle: Body) -> Occupant {
  claim result.is_fixed(obstacle) and result.stand is none

  shape = Shape(obstacle.outline, Placement.as_drawn())
  Occupant { name: obstacle.name, stand: none, clearance: obstacle.clearance, shape }
}

// How far beyond its required clearance a pairing still counts as nearby, in centimeters.
pub type Margin = Int where 1 <= it <= widest_margin

// This is more than any two places on the map are apart.
pub const widest_margin = 100_000_000_000

pub type Pairing { pub readonly approach: Approach, pub readonly required: Clearance }

// The outlines are apart, and the exact squared distance is at least the square of what's required.
pub spec fn Pairing.has_room(self) -> Bool {
  squared = @approach.squared
  @approach.contact is :apart
    and squared.numerator.value() >= @required * @required * squared.denominator.value()
}

// No place on one outline is nearer to the other than either one's clearance.
pub spec fn keep_clearances(first: Occupant, second: Occupant) -> Bool {
  outlines_clear(first.shape, second.shape, first.clearance * first.clearance, 1)
    and outlines_clear(first.shape, second.shape, second.clearance * second.clearance, 1)
}

// This is the spec's whole rule for a pairing.
pub spec fn may_coexist(first: Occupant, second: Occupant) -> Bool {
  opaque
  keep_clearances(first, second) and are_apart(first.shape, second.shape)
}

// The outlines have at least the margin to spare, so the pairing isn't nearby.
pub spec fn are_far(first: Occupant, second: Occupant, margin: Margin) -> Bool {
  opaque
  reach = max(first.clearance, second.clearance) + margin
  outlines_clear(first.shape, second.shape, reach * reach, 1)
}

// The verdict is the spec's, and it comes with real points: the closest two if the outlines are
// apart, and otherwise one that both cover.
pub spec fn Pairing.is_right(self, first: Occupant, second: Occupant) -> Bool {
  opaque
  squared = @approach.squared
  @required == max(first.clearance, second.clearance)
    and @has_room() == may_coexist(first, second)
    and @approach.is_true_of(first.shape, second.shape)
    and if @approach.contact is :apart {
      outlines_clear(
        first.shape,
        second.shape,
        squared.numerator.value(),
        squared.denominator.value(),
      )
    } else {
      squared.numerator.value() == 0
    }
}

// Returns none if the two aren't nearby, and then they're allowed.
pub fn measure(first: Occupant, second: Occupant, margin: Margin) -> Pairing? {
  claim if result is some(pairing) { pairing.is_right(first, second) }
  claim if result is none {
    may_coexist(first, second) and are_far(first, second, margin)
  }

  required = max(first.clearance, second.clearance)
  found = closest(first.shape, second.shape, required + margin)
  proof if found is some(near) {
    approach.shows_conflict(near, first.shape, second.shape, required * required)
    larger_is_enough(
      first,
      second,
      near.squared.numerator.value(),
      near.squared.denominator.value(),
    )
  } else {
    // What's out of reach is farther away than the clearance.
    larger_is_enough(first, second, (required + margin) * (required + margin), 1)
  }

  Pairing { approach: try found, required }
}

// Returns the pairing only if it isn't allowed.
pub fn conflict_between(first: Occupant, second: Occupant) -> Pairing? {
  claim (result is none) == may_coexist(first, second)

  // The margin never changes a verdict, and the least one is the quickest.
  pairing = try measure(first, second, margin: 1)
  if pairing.is_allowed() { none } else { pairing }
}

// A quick test by their boxes alone. If it's false, the two may still be allowed.
pub fn are_out_of_reach(first: Occupant, second: Occupant) -> Bool {
  claim if result { may_coexist(first, second) }

  reach = i128(max(first.clearance, second.clearance) + 1)
  are_distant = first.shape.bounds.squared_gap(second.shape.bounds) >= reach * reach
  proof if are_distant { far_boxes_are_allowed(first, second, 1) }
  are_distant
}

pub fn Pairing.is_allowed(self) -> Bool {
  claim result == @has_room()

  @approach.contact is :apart
    and not @approach.squared.is_below(Fraction.whole(i128(@required) * @required))
}

// The distance is rounded down, so a pairing that's too close never seems to have enough room.
pub fn Pairing.millimeters(self) -> Int {
  spec above = @approach.squared.numerator.value()
  spec below = @approach.squared.denominator.value()
  claim result >= 0 and result * result * below <= 100 * above < (result + 1) * (result + 1) * below

  @approach.squared.times(100).floor_root()
}

// This is negative if the pairing is too close.
pub fn Pairing.spare_millimeters(self) -> Int {
  claim if @approach.contact is :apart { (result >= 0) == @has_room() }

  @millimeters() - @required * 10
}
