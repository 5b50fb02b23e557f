// Exact numbers, as the statistician writes and reads them.
import big { Integer }

pub fn whole(n: Int) -> Integer { Integer.from_int(n) }

// The result is never negative.
pub fn gcd(a: Integer, b: Integer) -> Integer { a.magnitude.gcd(b.magnitude).to_integer() }

pub fn lcm(a: Integer, b: Integer) -> Integer {
  claim if a.value() != 0 and b.value() != 0 { result.value() > 0 }

  divide_exactly(a, gcd(a, b)).mul(b).abs()
}

pub fn divide_exactly(n: Integer, divisor: Integer) -> Integer {
  claim result.value() * divisor.value() == n.value()
  claim divisor.value() != 0
    and result.value() == n.value() / divisor.value()
    and n.value() % divisor.value() == 0

  division = n.div_rem_truncated(divisor) else panic("the divisor isn't zero")
  if not division.remainder.is_zero() { panic("the divisor is a factor") }
  division.quotient
}

pub fn divide_rounded(n: Integer, divisor: Integer) -> Integer {
  n.div_rounded(divisor, :half_even) else panic("the divisor isn't zero")
}

pub fn divide_down(n: Integer, divisor: Integer) -> Integer {
  (n.div_rem_floor(divisor) else panic("the divisor isn't zero")).quotient
}

pub fn power_of_ten(exponent: Size) -> Integer { whole(10).pow(exponent) }

// A fraction in lowest terms, with a positive denominator.
pub type Fraction { pub readonly numerator: Integer, pub readonly denominator: Integer }
  claim @denominator.value() > 0

pub fn Fraction.new(numerator: Integer, denominator: Integer) -> Fraction {
  require not denominator.is_zero()

  claim result.numerator.value() * denominator.value()
    == numerator.value() * result.denominator.value()

  common = gcd(numerator, denominator).mul_int(denominator.sign())
  Fraction {
    numerator: divide_exactly(numerator, common),
    denominator: divide_exactly(denominator, common),
  }
}

pub fn one() -> Fraction { Fraction { numerator: whole(1), denominator: whole(1) } }

pub fn Fraction.negated(self) -> Fraction { Fraction { ..self, numerator: @numerator.neg() } }

// The result is rounded down, and has at least 30 significant digits.
pub fn Fraction.square_root(self) -> Fraction {
  require not @numerator.negative

  denominator = @denominator.mul(power_of_ten(30))
  scaled = @numerator.mul(denominator).mul(power_of_ten(30))
  Fraction(scaled.magnitude.sqrt().to_integer(), denominator)
}

// Reads a number such as 2, -0.25 or 1/3.
pub fn parse(text: Str) -> Fraction? {
  sign = if text.starts_with("-") { -1 } else { 1 }
  unsigned = text.strip_prefix("-") else text.trim_prefix("+")
  if unsigned.cut('/') is (above, some(below)) {
    denominator = try parse_digits(below)
    if denominator.is_zero() { return none }
    return Fraction((try parse_digits(above)).mul_int(sign), denominator)
  }

  (units, after_point) = unsigned.cut('.')
  places = after_point else ""
  Fraction((try parse_digits("{units}{places}")).mul_int(sign), power_of_ten(places.size))
}

fn parse_digits(digits: Str) -> Integer? {
  (try big.Nat.parse_decimal(digits, max_digits: digits.size)).to_integer()
}

// Returns how many decimal places the number has, or none if they never end.
pub fn Fraction.decimal_places(self) -> Size? {
  var rest = @denominator, places: Size = 0
  while rest != whole(1) {
    common = gcd(rest, whole(10))
    if common == whole(1) { return none }
    rest = divide_exactly(rest, common)
    places += 1
  }

  places
}

// Writes the number without rounding: as a decimal if it has one, and otherwise as a fraction.
pub fn Fraction.exact_text(self) -> Text {
  places = @decimal_places() else return "{@numerator}/{@denominator}"
  @rounded_text(places)
}

// Rounds to four decimal places, or to three significant digits if that takes more.
pub fn Fraction.approximate_text(self) -> Text {
  reciprocal = @denominator.div_rem_truncated(@numerator.abs()) else return "0"
  @rounded_text(max(4, reciprocal.quotient.decimal().size + 2))
}

fn Fraction.rounded_text(self, places: Size) -> Text {
  scaled = divide_rounded(@numerator.mul(power_of_ten(places)), @denominator)
  if places == 0 { return "{scaled}" }
  digits = scaled.abs().decimal().pad_start(places + 1, '0')
  point = digits.size - places
  sign = if @numerator.negative { "-" } else { "" }
  "{sign}{digits[..point]}.{digits[point..]}"
}
