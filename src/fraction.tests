expect "{Fraction(6, -4)}" == "-3/2"
expect "{Fraction(-6, -3)}" == "2"
expect "{Fraction(0, -7)}" == "0"
expect "{Fraction(Int.min_value(), -1)}" == "9223372036854775808"
expect Fraction(1, 3).add(Fraction(1, 6)) == Fraction(1, 2)
expect Fraction(1, 3).sub(Fraction(1, 2)) == Fraction(-1, 6)
expect Fraction(2, 3).mul(Fraction(-3, 4)) == Fraction(-1, 2)
expect Fraction(2, 3).div(Fraction(-4, 3)) == Fraction(-1, 2)
expect Fraction(2, 3).div(Fraction(0)) is none
expect Fraction(1, 3).compare(Fraction(1, 2)) == -1
expect Fraction(-1, 4).to_float() == -0.25

test "whole numbers, fractions and decimals are read exactly" {
  expect Fraction.parse("+3") == Fraction(3)
  expect Fraction.parse("-2/6") == Fraction(-1, 3)
  expect Fraction.parse("0.1") == Fraction(1, 10)
  expect Fraction.parse("-0.250") == Fraction(-1, 4)
  expect Fraction.parse("-.5") == Fraction(-1, 2)
  expect Fraction.parse("2.") == Fraction(2)
}

test "other text is refused" {
  text = each(
    "",
    ".",
    "-",
    "-.",
    ".-5",
    "1/0",
    "1/",
    "/2",
    "1/-2",
    "1/2/3",
    "1.5/2",
    "1.2.3",
    " 1",
    "1e3",
  )
  expect Fraction.parse(text) is none
}

test "a number of any length is read" {
  text = "1/1{"0".repeat(6_000)}"
  expect Fraction.parse(text).map(fraction => "{fraction}") == text
}

test "a decimal of any length is read" {
  zeros = "0".repeat(6_000)
  expect Fraction.parse("0.{zeros}1").map(fraction => "{fraction}") == "1/1{zeros}0"
}

test "a fraction's parts may be too large for a float, as long as its value isn't" {
  huge = Integer.from_int(10).pow(400)
  expect Fraction.of_big(huge, huge.mul_int(4).add_int(1)).to_float() == 0.25
  expect Fraction.of_big(huge, Integer.from_int(3)).to_float() is none
}

type NonZero = Int where it != 0

test "a fraction reads back from its text" (top: Int, bottom: NonZero) {
  fraction = Fraction(top, bottom)
  expect Fraction.parse("{fraction}") == fraction
}

test "equal values are ==" (top: Int, bottom: NonZero, factor: NonZero) {
  scaled_top = Integer.from_int(top).mul_int(factor)
  scaled_bottom = Integer.from_int(bottom).mul_int(factor)
  expect Fraction.of_big(scaled_top, scaled_bottom) == Fraction(top, bottom)
}
