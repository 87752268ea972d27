// Why Euclid's answer is the greatest common divisor, and why Lehmer's steps keep it.
part of gcd

// It follows that every common divisor divides the answer.
pub proof fn gcd_scales(a: Int, b: Int, factor: Int) {
  require factor >= 0
  claim gcd_of(factor * a, factor * b) == factor * gcd_of(a, b)

  euclid_scales(max(a, -a), max(b, -b), factor)
}

proof fn euclid_scales(a: Int, b: Int, factor: Int) {
  require a >= 0, b >= 0, factor >= 0
  claim euclid(factor * a, factor * b) == factor * euclid(a, b)
  decreases b

  if b > 0 and factor > 0 { euclid_scales(b, a % b, factor) }
}

pub proof fn gcd_divides(a: Int, b: Int) {
  require a != 0 or b != 0
  claim a == a / gcd_of(a, b) * gcd_of(a, b) and b == b / gcd_of(a, b) * gcd_of(a, b)

  euclid_divides(max(a, -a), max(b, -b))
}

proof fn euclid_divides(a: Int, b: Int) {
  require a >= 0, b >= 0, a > 0 or b > 0
  claim a % euclid(a, b) == 0 and b % euclid(a, b) == 0
  decreases b

  if b > 0 { euclid_divides(b, a % b) }
}

spec fn determinant(steps: Steps) -> Int {
  steps.first.0 * steps.second.1 - steps.first.1 * steps.second.0
}

spec fn is_reversible(steps: Steps) -> Bool { determinant(steps) == 1 or determinant(steps) == -1 }

// Each pair is made of multiples of the other, so neither's divisor is less than the other's.
proof fn reversible_steps_keep_gcd(steps: Steps, a: Int, b: Int) {
  require is_reversible(steps)
  claim gcd_of(a * steps.first.0 + b * steps.first.1, a * steps.second.0 + b * steps.second.1)
    == gcd_of(a, b)

  (p, q) = steps.first
  (r, s) = steps.second
  c = a * p + b * q
  d = a * r + b * s

  // This is how the steps are undone.
  prove c * s - d * q == a * determinant(steps) and d * p - c * r == b * determinant(steps)
  combining_keeps_divisor(a, b, p, q, r, s)
  if determinant(steps) == 1 {
    combining_keeps_divisor(c, d, s, -q, -r, p)
  } else {
    combining_keeps_divisor(c, d, -s, q, r, -p)
  }
}

proof fn combining_keeps_divisor(a: Int, b: Int, p: Int, q: Int, r: Int, s: Int) {
  claim gcd_of(a * p + b * q, a * r + b * s) == 0
    or gcd_of(a * p + b * q, a * r + b * s) >= gcd_of(a, b) > 0

  if a != 0 or b != 0 {
    gcd_divides(a, b)
    common = gcd_of(a, b)
    (x, y) = (a / common, b / common)
    gcd_scales(x * p + y * q, x * r + y * s, common)
  }
}
