// Decides whether two things may be where they are, at the same time.
import ./airport { Body, Clearance, Stand }
import ./approach { Approach, closest }
import ./fraction { Fraction }
import ./placement { Placement }
import ./shape { Shape }

// An aircraft on a stand, or an obstacle, which has no stand.
pub data Occupant { name: Text, stand: Text?, clearance: Clearance, shape: Shape }

pub fn Occupant.parked(aircraft: Body, stand: Stand) -> Occupant {
  shape = Shape(aircraft.outline, stand.placement)
  Occupant { name: aircraft.name, stand: stand.name, clearance: aircraft.clearance, shape }
}

pub fn Occupant.fixed(obstacle: Body) -> Occupant {
  shape = Shape(obstacle.outline, Placement.as_drawn())
  Occupant { name: obstacle.name, stand: none, clearance: obstacle.clearance, shape }
}

// How far beyond its required clearance a pairing still counts as nearby, in centimeters.
pub type Margin = Int where 1 <= it <= widest_margin

// This is more than any two places on the map are apart.
pub const widest_margin = 100_000_000_000

pub type Pairing { pub readonly approach: Approach, pub readonly required: Clearance }

// Returns none if the two aren't nearby, and then they're allowed.
pub fn measure(first: Occupant, second: Occupant, margin: Margin) -> Pairing? {
  required = max(first.clearance, second.clearance)
  Pairing { approach: try closest(first.shape, second.shape, required + margin), required }
}

pub fn Pairing.is_allowed(self) -> Bool {
  spec squared = @approach.squared
  claim result
    == (@approach.contact is :apart
      and squared.numerator.value() >= @required * @required * squared.denominator.value())

  @approach.contact is :apart
    and not @approach.squared.is_below(Fraction.whole(i128(@required) * @required))
}

// The distance is rounded down, so a pairing that's too close never seems to have enough room.
pub fn Pairing.millimeters(self) -> Int { @approach.squared.times(100).floor_root() }

// This is negative if the pairing is too close.
pub fn Pairing.spare_millimeters(self) -> Int { @millimeters() - @required * 10 }
