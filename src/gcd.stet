// The greatest common divisor. The one in `big` has no claims, and the proofs that fractions and
// mixtures are in lowest terms need them.
import big { Integer }

part proofs/gcd

// Returns the greatest common divisor, which is 0 only if both numbers are.
pub fn gcd(a: Integer, b: Integer) -> Integer {
  claim result.value() == gcd_of(a.value(), b.value())

  if small_gcd(a, b) is some(common) { return Integer.from_int(common) }

  var first = a.abs(), second = b.abs()
  while not second.is_zero() {
    invariant first.value() >= 0 and second.value() >= 0
    invariant gcd_of(first.value(), second.value()) == gcd_of(a.value(), b.value())

    if small_gcd(first, second) is some(common) { return Integer.from_int(common) }
    if leading_steps(first, second) is some(steps) {
      proof reversible_steps_keep_gcd(steps, first.value(), second.value())
      (first, second) = (
        first.mul_int(steps.first.0).add(second.mul_int(steps.first.1)).abs(),
        first.mul_int(steps.second.0).add(second.mul_int(steps.second.1)).abs(),
      )
    } else {
      division = first.magnitude.div_rem(second.magnitude) else panic("the second isn't 0")
      (first, second) = (second, division.remainder.to_integer())
    }
  }

  first
}

// Returns none if either number is too large to work on in an Int.
fn small_gcd(a: Integer, b: Integer) -> Int? {
  claim if result is some(common) { common == gcd_of(a.value(), b.value()) }

  var first = try Int.of(try a.magnitude.to_u64()), second = try Int.of(try b.magnitude.to_u64())
  while second > 0 {
    invariant first >= 0 and second >= 0 and gcd_of(first, second) == gcd_of(a.value(), b.value())

    (first, second) = (second, first % second)
  }

  first
}

// Several of Euclid's steps at once. Each field says how many of the first number and of the second
// make up one of the new pair.
type Steps { first: (Int, Int), second: (Int, Int) }

// Takes Euclid's steps on just the leading bits, which saves dividing the whole numbers (Lehmer).
// The steps needn't be the ones that Euclid would take, since any that can be undone keep the
// divisor. Returns none if the second number is larger than the first, or far smaller.
fn leading_steps(a: Integer, b: Integer) -> Steps? {
  claim if result is some(steps) { is_reversible(steps) }

  shift = max(0, max(a.magnitude.bit_length(), b.magnitude.bit_length()) - 62)
  var first = leading_bits(a, shift), second = leading_bits(b, shift)
  if not (least_reliable <= second <= first) { return none }

  var steps = Steps { first: (1, 0), second: (0, 1) }
  while second >= least_reliable {
    times = first / second
    (first, second) = (second, first % second)
    steps = Steps {
      first: steps.second,
      second: (steps.first.0 - times * steps.second.0, steps.first.1 - times * steps.second.1),
    }
  }

  steps
}

// Stopping here keeps a step's multipliers within 2^30. The bits that were left out then add less
// than the steps take away, so the sum of the pair always falls.
const least_reliable = 1 << 32

fn leading_bits(number: Integer, shift: Size) -> Int {
  Int(number.magnitude.shr(shift).to_u64() else panic("the shift leaves 62 bits"))
}

// The claims are written in terms of this definition, which is never compiled. It's Euclid's
// algorithm, and the lemmas show that its answer is the greatest common divisor.
pub spec fn gcd_of(a: Int, b: Int) -> Int { euclid(max(a, -a), max(b, -b)) }

spec fn euclid(a: Int, b: Int) -> Int {
  claim if a >= 0 and b >= 0 { result >= 0 and (result == 0) == (a == 0 and b == 0) }
  decreases max(b, 0)

  if a < 0 or b <= 0 { a } else { euclid(b, a % b) }
}
