// General helpers for big integers.
import big { Integer }
import ./gcd { gcd }

// Divides by a number that's known to be a factor.
pub fn divide_exactly(number: Integer, factor: Integer) -> Integer {
  claim factor.value() != 0 and result.value() * factor.value() == number.value()

  division = number.div_rem_truncated(factor) else panic("a factor is never 0")
  if not division.remainder.is_zero() { panic("a factor leaves no remainder") }
  division.quotient
}

// Returns the least number that two positive numbers both divide.
pub fn least_common_multiple(a: Integer, b: Integer) -> Integer {
  claim if a.value() > 0 and b.value() > 0 { result.value() > 0 }

  a.mul(divide_exactly(b, gcd(a, b)))
}

// Returns the position of the first number that none exceeds.
pub fn find_largest(numbers: [Integer]) -> Int {
  require numbers.size > 0
  claim 0 <= result < numbers.size
  claim every number in numbers { number.value() <= numbers[result].value() }
  claim every at in 0..result { numbers[at].value() < numbers[result].value() }

  var largest = 0
  for at, number in numbers {
    if number.compare(numbers[largest]) > 0 { largest = at }
  }

  largest
}
