// Exact fractions of any size. They aren't kept in lowest terms, since most are only compared.
import big { Integer }

pub type Positive = Integer where it.sign() > 0

pub data Fraction { numerator: Integer, denominator: Positive }

pub fn Fraction.whole(number: i128) -> Fraction {
  claim result.numerator.value() == number and result.denominator.value() == 1

  Fraction { numerator: Integer.from_i128(number), denominator: Integer.from_int(1) }
}

// Reads "-3/5" or "1".
pub fn Fraction.parse(text: Str) -> Fraction? {
  (above, below) = text.cut('/')
  numerator = try Integer.parse_decimal(above)
  denominator = try Positive.of(try Integer.parse_decimal(below else "1"))
  Fraction { numerator, denominator }
}

pub spec fn at_most(small: Fraction, large: Fraction) -> Bool {
  small.numerator.value() * large.denominator.value()
    <= large.numerator.value() * small.denominator.value()
}

pub fn Fraction.is_below(self, other: Fraction) -> Bool {
  claim result == not at_most(other, self)

  @numerator.mul(other.denominator).compare(other.numerator.mul(@denominator)) < 0
}

pub fn Fraction.is_zero(self) -> Bool {
  claim result == (@numerator.value() == 0)

  @numerator.is_zero()
}

// The callers' numbers are lengths and areas on the ground, which are far inside an i128.
pub fn Fraction.floor(self) -> i128 {
  claim result * @denominator.value() <= @numerator.value() < (result + 1) * @denominator.value()

  division = @numerator.div_rem_floor(@denominator) else panic("a denominator is positive")
  division.quotient.to_i128() else panic("a length or an area on the ground fits an i128")
}

// Returns the square root, rounded down.
pub fn Fraction.floor_root(self) -> Int {
  require not @numerator.negative
  claim result >= 0
  claim result * result * @denominator.value()
    <= @numerator.value()
    < (result + 1) * (result + 1) * @denominator.value()

  square = @floor()
  root = Integer.from_i128(square).magnitude.sqrt().to_integer().to_int()
    else panic("a length on the ground fits an Int")

  // The library's square root isn't proved, so its answer is checked.
  (low, high) = (i128(root), i128(root) + 1)
  if root < 0 or not low * low <= square < high * high { panic("a square root is rounded down") }
  root
}

pub fn Fraction.times(self, factor: Int) -> Fraction {
  Fraction { numerator: @numerator.mul_int(factor), denominator: @denominator }
}

pub fn Fraction.to_float(self) -> F64 {
  @numerator.divide_to_float(@denominator) else panic("a length on the ground fits a float")
}

// Writes the fraction in lowest terms, as `parse` reads it.
pub fn Fraction.text(self) -> Text {
  common = @numerator.magnitude.gcd(@denominator.magnitude).to_integer()
  above = @numerator.div_rounded(common, :down) else panic("a denominator is positive")
  below = @denominator.div_rounded(common, :down) else panic("a denominator is positive")
  if below.to_int() == 1 { "{above}" } else { "{above}/{below}" }
}
