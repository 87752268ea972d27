import big { Nat }

fn expect_agreement(a: Integer, b: Integer) {
  expect gcd(a, b) == a.magnitude.gcd(b.magnitude).to_integer()
}

test "it agrees with big's around each size where the method changes" {
  bits = [0, 1, 31, 32, 33, 61, 62, 63, 64, 94, 95, 128, 200]
  numbers = bits.flat_map(n => [-1, 0, 1].map(offset => Integer.from_int(1).shl(n).add_int(offset)))
  for a in numbers {
    for b in numbers {
      expect_agreement(a, b)
      expect_agreement(a.neg(), b)
    }
  }
}

test "it agrees with big's on numbers that share a factor" (a: [u64], b: [u64], factor: [u64]) {
  common = Nat.from_limbs(factor).to_integer()
  expect_agreement(
    Nat.from_limbs(a).to_integer().mul(common),
    Nat.from_limbs(b).to_integer().mul(common).neg(),
  )
}

test "it ends on Fibonacci numbers, which take Euclid the most steps" {
  var a = Integer.from_int(6), b = Integer.from_int(6)
  for _ in 0..20_000 { (a, b) = (b, a.add(b)) }
  expect gcd(a, b).to_int() == 6
}
