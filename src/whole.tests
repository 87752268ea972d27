type NonZero = Int where it != 0

test "the shortcuts agree with big integers at the edges of an Int" {
  edges = [Int.min_value(), -1, 0, Int.max_value()].map(edge => Integer.from_int(edge))
  numbers = edges + [edges[0].sub_int(1), edges[3].add_int(1)]
  (a, b, c, d) =
    (numbers[each(0..6)], numbers[each(0..6)], numbers[each(0..6)], numbers[each(0..6)])
  cross = a.mul(b).sub(c.mul(d))
  expect cross_sign(Whole(a), Whole(b), Whole(c), Whole(d)) == cross.sign()
  expect cross_over(Whole(a), Whole(b), Whole(c), Whole(d), :small(-1)).to_integer() == cross.neg()
  expect Whole(a).add(Whole(b)).to_integer() == a.add(b)
  expect Whole(a).mul(Whole(b)).to_integer() == a.mul(b)
  expect Whole(a).neg().to_integer() == a.neg()
}

test "a factor divides out, however large the product was" (a: Int, b: Int, factor: NonZero) {
  multiple = Whole(Integer.from_int(a).mul_int(factor))
  quotient = cross_over(multiple, :small(b), :small(factor), :small(1), :small(factor))
  expect quotient.to_integer() == Integer.from_int(a).mul_int(b).sub_int(1)
}
