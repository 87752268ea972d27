// Whole numbers for a Tableau's inner loop. They can be of any size, but most fit in an Int, and
// those need no allocation.
import big { Integer }
import ./integers { divide_exactly }

pub type Whole = small(Int) | large(Integer)

pub spec fn Whole.value(self) -> Int {
  match self {
    :small(number) => number
    :large(number) => number.value()
  }
}

pub fn Whole.new(take number: Integer) -> Whole {
  claim result.value() == (old number).value()

  if number.to_int() is some(small) { :small(small) } else { :large(number) }
}

pub fn Whole.to_integer(self) -> Integer {
  claim result.value() == @value()

  match self {
    :small(number) => Integer.from_int(number)
    :large(number) => number
  }
}

pub fn Whole.sign(self) -> Int {
  claim result == @value().sign()

  match self {
    :small(number) => number.sign()
    :large(number) => number.sign()
  }
}

pub fn Whole.is_zero(self) -> Bool { @sign() == 0 }

pub fn Whole.neg(self) -> Whole {
  claim result.value() == -@value()

  if self is :small(number) and number != Int.min_value() { return :small(-number) }
  Whole(@to_integer().neg())
}

pub fn Whole.add(self, other: Whole) -> Whole {
  claim result.value() == @value() + other.value()

  if self is :small(a) and other is :small(b) and a.checked_add(b) is some(sum) {
    return :small(sum)
  }

  Whole(@to_integer().add(other.to_integer()))
}

pub fn Whole.mul(self, other: Whole) -> Whole {
  claim result.value() == @value() * other.value()

  Whole(product(self, other))
}

pub fn Whole.is_below(self, other: Whole) -> Bool {
  claim result == (@value() < other.value())

  if self is :small(a) and other is :small(b) { return a < b }
  @to_integer().compare(other.to_integer()) < 0
}

// Returns the sign of a * b - c * d.
pub fn cross_sign(a: Whole, b: Whole, c: Whole, d: Whole) -> Int {
  claim result == (a.value() * b.value() - c.value() * d.value()).sign()

  cross = small_cross(a, b, c, d) else return large_cross(a, b, c, d).sign()
  Int(cross > 0) - Int(cross < 0)
}

// Returns (a * b - c * d) / factor, where the division is known to be exact.
pub fn cross_over(a: Whole, b: Whole, c: Whole, d: Whole, factor: Whole) -> Whole {
  claim result.value() * factor.value() == a.value() * b.value() - c.value() * d.value()

  if small_cross(a, b, c, d) is some(cross) and factor is :small(divisor) {
    quotient = cross / divisor
    if quotient * divisor != cross { panic("a factor leaves no remainder") }
    if Int.of(quotient) is some(small) { return :small(small) }
  }

  Whole(divide_exactly(large_cross(a, b, c, d), factor.to_integer()))
}

inline fn small_cross(a: Whole, b: Whole, c: Whole, d: Whole) -> i128? {
  if a is :small(p) and b is :small(q) and c is :small(r) and d is :small(s) {
    i128(p) * q - i128(r) * s
  } else {
    none
  }
}

fn large_cross(a: Whole, b: Whole, c: Whole, d: Whole) -> Integer {
  product(a, b).sub(product(c, d))
}

fn product(a: Whole, b: Whole) -> Integer {
  claim result.value() == a.value() * b.value()

  match a {
    :small(number) => if b is :large(other) {
      other.mul_int(number)
    } else {
      b.to_integer().mul_int(number)
    }
    :large(number) => match b {
      :small(other) => number.mul_int(other)
      :large(other) => number.mul(other)
    }
  }
}
