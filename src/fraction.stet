// Exact fractions of any size.
import big { Integer }
import system
import ./gcd { gcd, gcd_of, gcd_scales }
import ./integers { divide_exactly, least_common_multiple }

// A fraction in lowest terms, so `==` compares values.
pub type Fraction { pub readonly numerator: Integer, pub readonly denominator: Integer }
  claim @denominator.value() > 0
  claim gcd_of(@numerator.value(), @denominator.value()) == 1

pub Fraction is Equal

pub proof fn Fraction.equals_by_value(self, other: Fraction) {
  claim (self == other) == @equals(other.top(), other.bottom())

  // Over the product of the denominators, each fraction reduces by the other's denominator.
  gcd_scales(@top(), @bottom(), other.bottom())
  gcd_scales(other.top(), other.bottom(), @bottom())
  @numerator.equals_by_value(other.numerator)
  @denominator.equals_by_value(other.denominator)
}

// The fraction's numerator and denominator, as numbers that a claim can use.
pub spec fn Fraction.top(self) -> Int { @numerator.value() }
pub spec fn Fraction.bottom(self) -> Int { @denominator.value() }

// Whether the fraction's value is top / bottom.
pub spec fn Fraction.equals(self, top: Int, bottom: Int) -> Bool {
  bottom != 0 and @top() * bottom == top * @bottom()
}

pub spec fn Fraction.is_sum(self, a: Fraction, b: Fraction) -> Bool {
  @equals(a.top() * b.bottom() + b.top() * a.bottom(), a.bottom() * b.bottom())
}

pub spec fn Fraction.is_difference(self, a: Fraction, b: Fraction) -> Bool {
  @equals(a.top() * b.bottom() - b.top() * a.bottom(), a.bottom() * b.bottom())
}

// Returns numerator / denominator. The denominator mustn't be 0.
pub fn Fraction.new(numerator: Int, denominator: Int = 1) -> Fraction {
  require denominator != 0
  claim result.equals(numerator, denominator)

  Fraction.of_big(Integer.from_int(numerator), Integer.from_int(denominator))
}

// Returns numerator / denominator. The denominator mustn't be 0.
pub fn Fraction.of_big(numerator: Integer, denominator: Integer) -> Fraction {
  require not denominator.is_zero()
  claim result.equals(numerator.value(), denominator.value())

  common = gcd(numerator, denominator)
  divisor = if denominator.negative { common.neg() } else { common }
  top = divide_exactly(numerator, divisor)
  bottom = divide_exactly(denominator, divisor)
  proof dividing_out_reduces(
    numerator.value(),
    denominator.value(),
    divisor.value(),
    top.value(),
    bottom.value(),
  )
  already_reduced(top, bottom)
}

// Inside `of_big`, the search for a proof of the type's claims gets lost among the products.
fn already_reduced(take numerator: Integer, take denominator: Integer) -> Fraction {
  proved require denominator.value() > 0 and gcd_of(numerator.value(), denominator.value()) == 1
  claim result.top() == (old numerator).value() and result.bottom() == (old denominator).value()

  Fraction { numerator, denominator }
}

proof fn dividing_out_reduces(a: Int, b: Int, divisor: Int, top: Int, bottom: Int) {
  require b != 0, divisor == if b < 0 { -gcd_of(a, b) } else { gcd_of(a, b) }
  require top * divisor == a, bottom * divisor == b
  claim bottom > 0 and gcd_of(top, bottom) == 1 and top * b == a * bottom

  common = gcd_of(a, b)
  gcd_scales(top, bottom, common)
}

// Reads a whole number, a fraction or a decimal, such as "-3", "2/6" or "0.25". Returns none for
// anything else, or if the denominator is 0.
pub fn Fraction.parse(text: Str) -> Fraction? {
  if text.cut('/') is (above, some(below)) {
    denominator = (try big.Nat.parse_decimal(below, system.no_limit)).to_integer()
    if denominator.is_zero() { return none }
    return Fraction.of_big(try Integer.parse_decimal(above, system.no_limit), denominator)
  }

  (whole, after_point) = text.cut('.')
  places = after_point else ""
  if not places.bytes.all(byte => byte.is_digit()) { return none }
  digits = try Integer.parse_decimal("{whole}{places}", system.no_limit)
  Fraction.of_big(digits, Integer.from_int(10).pow(places.size))
}

pub Fraction is Shown {
  fn text(self) -> Text {
    if @denominator.to_int() == 1 { "{@numerator}" } else { "{@numerator}/{@denominator}" }
  }
}

// Returns the nearest F64, or none if the fraction is too large for one.
pub fn Fraction.to_float(self) -> F64? { @numerator.divide_to_float(@denominator) }

pub fn Fraction.is_zero(self) -> Bool {
  claim result == (@top() == 0)

  @numerator.is_zero()
}

// Returns -1, 0 or 1, as this fraction is less than, equal to or greater than the other.
pub fn Fraction.compare(self, other: Fraction) -> Int {
  claim result == (@top() * other.bottom() - other.top() * @bottom()).sign()

  @numerator.mul(other.denominator).compare(other.numerator.mul(@denominator))
}

pub fn Fraction.add(self, other: Fraction) -> Fraction {
  claim result.is_sum(self, other)

  sum = @numerator.mul(other.denominator).add(other.numerator.mul(@denominator))
  Fraction.of_big(sum, @denominator.mul(other.denominator))
}

pub fn Fraction.sub(self, other: Fraction) -> Fraction {
  claim result.is_difference(self, other)

  @add(other.neg())
}

pub fn Fraction.neg(self) -> Fraction {
  claim result.top() == -@top() and result.bottom() == @bottom()

  Fraction { numerator: @numerator.neg(), denominator: @denominator }
}

pub fn Fraction.mul(self, other: Fraction) -> Fraction {
  claim result.equals(@top() * other.top(), @bottom() * other.bottom())

  Fraction.of_big(@numerator.mul(other.numerator), @denominator.mul(other.denominator))
}

// Returns none if the divisor is 0.
pub fn Fraction.div(self, divisor: Fraction) -> Fraction? {
  claim (result is none) == (divisor.top() == 0)
  claim if result is some(quotient) {
    quotient.equals(@top() * divisor.bottom(), @bottom() * divisor.top())
  }

  if divisor.is_zero() { return none }
  Fraction.of_big(@numerator.mul(divisor.denominator), @denominator.mul(divisor.numerator))
}

// Returns the least number that all of the denominators divide.
pub fn common_denominator(fractions: [Fraction]) -> Integer {
  claim result.value() > 0

  var common = Integer.from_int(1)
  for fraction in fractions { common = least_common_multiple(common, fraction.denominator) }

  common
}

// Returns the numerator that a fraction has when it's written over a multiple of its denominator.
pub fn numerator_over(fraction: Fraction, denominator: Integer) -> Integer {
  claim fraction.top() * denominator.value() == result.value() * fraction.bottom()

  divide_exactly(fraction.numerator.mul(denominator), fraction.denominator)
}
