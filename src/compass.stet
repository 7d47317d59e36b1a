// Finds an exact heading for a surveyed one, since few angles have a fractional cosine and sine.

pub type Degrees = F64 where 0.0 <= it <= 360.0, "must be from 0 to 360"

// In degrees. It moves a point that's 100 m from the stop by less than a millimeter.
const tolerance = 0.0005

// Returns the heading as it's written in an airport file.
pub fn exact_heading(degrees: Degrees) -> Text {
  quarters = (degrees / 90.0).floor().to_int(0, 4) else panic("a circle has four quarters")
  (rise, run) = half_angle_slope(degrees - 90.0 * F64(quarters))

  // These are the double-angle formulas, and their squares add up to that of `scale`.
  var cos = run * run - rise * rise, sin = 2 * rise * run
  scale = run * run + rise * rise
  for _ in 0..quarters { (cos, sin) = (-sin, cos) }

  "\{\"cos\": \"{ratio(cos, scale)}\", \"sin\": \"{ratio(sin, scale)}\"}"
}

// Returns the simplest fraction that's near enough to the tangent of half the angle. One is always
// found before `run` reaches 120,000.
fn half_angle_slope(degrees: F64) -> (Int, Int) {
  tangent = (degrees / 2.0).to_radians().tan()
  var run = 1
  loop {
    rise = (tangent * F64(run)).round().to_int() else panic("the tangent is from 0 to 1")
    found = 2.0 * F64(rise).atan2(F64(run)).to_degrees()
    if (found - degrees).abs() <= tolerance { return (rise, run) }
    run += 1
  }
}

fn ratio(above: Int, below: Int) -> Text {
  common = above.gcd(below)
  if common == below { "{above / common}" } else { "{above / common}/{below / common}" }
}
