// Where an outline stands on the airport, and which way it faces.
import big { Integer }
import ./fraction { Fraction, Positive }
import ./geometry { Place, Point, Vector, length_squared, offset_squared, scale_squared }
import ./outline { Corner }

// A compass heading, clockwise from north, whose cosine and sine are `cos / scale` and
// `sin / scale`.
pub type Heading { cos: Integer, sin: Integer, scale: Positive }
  claim @cos.value() * @cos.value() + @sin.value() * @sin.value() == @scale.value() * @scale.value()

pub fn Heading.north() -> Heading {
  Heading { cos: Integer.from_int(1), sin: Integer.from_int(0), scale: Integer.from_int(1) }
}

pub spec fn Heading.has_ratios(self, cos: Fraction, sin: Fraction) -> Bool {
  @cos.value() * cos.denominator.value() == cos.numerator.value() * @scale.value()
    and @sin.value() * sin.denominator.value() == sin.numerator.value() * @scale.value()
}

// Returns none unless the squares add up to exactly 1. Anything else would stretch an aircraft.
pub fn Heading.of(cos: Fraction, sin: Fraction) -> Heading? {
  claim if result is some(heading) { heading.has_ratios(cos, sin) }

  // Smaller numbers make every later step faster, so an equal denominator isn't multiplied in.
  (north, east, scale) = if cos.denominator == sin.denominator {
    (cos.numerator, sin.numerator, cos.denominator)
  } else {
    (
      cos.numerator.mul(sin.denominator),
      sin.numerator.mul(cos.denominator),
      cos.denominator.mul(sin.denominator),
    )
  }

  if north.mul(north).add(east.mul(east)).compare(scale.mul(scale)) != 0 { return none }
  Heading { cos: north, sin: east, scale }
}

// An outline is drawn facing north, and its (0, 0) goes on `stop`.
pub data Placement { stop: Corner, heading: Heading }

// Leaves an outline where it's drawn.
pub fn Placement.as_drawn() -> Placement { Placement { stop: (0, 0), heading: Heading.north() } }

pub proof fn stays_as_drawn(corner: Corner) {
  claim Placement.as_drawn().place_of(corner) == Place { x: corner.0, y: corner.1, scale: 1 }
}

pub spec fn Placement.place_of(self, corner: Corner) -> Place {
  (cos, sin, scale) = (@heading.cos.value(), @heading.sin.value(), @heading.scale.value())
  Place {
    x: @stop.0 * scale + cos * corner.0 + sin * corner.1,
    y: @stop.1 * scale + cos * corner.1 - sin * corner.0,
    scale,
  }
}

pub fn Placement.place(self, corner: Corner) -> Point {
  claim result.scale == @heading.scale and result.place() == @place_of(corner)

  heading = @heading
  (x, y) = corner
  turned = Vector {
    x: heading.cos.mul_int(x).add(heading.sin.mul_int(y)),
    y: heading.cos.mul_int(y).sub(heading.sin.mul_int(x)),
  }

  stop = Vector.of(@stop.0, @stop.1).times(heading.scale)
  Point { scaled: stop.plus(turned), scale: heading.scale }
}

// Parking an aircraft changes none of the distances between its corners.
pub proof fn keeps_distances(placement: Placement, a: Corner, b: Corner) {
  claim offset_squared(placement.place(a), placement.place(b))
    == length_squared(a.0 - b.0, a.1 - b.1) * scale_squared(placement.place(a), placement.place(b))
}
