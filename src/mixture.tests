expect "{Mixture([Fraction(1, 2), Fraction(0), Fraction(1, 3), Fraction(1, 6)])}"
  == "[1/2, 0, 1/3, 1/6]"

expect "{Mixture.only(1, 3)}" == "[0, 1, 0]"
expect "{Mixture.even(3)}" == "[1/3, 1/3, 1/3]"
expect Mixture([Fraction(1, 2), Fraction(0), Fraction(1, 2)]).choices_in_use() == [0, 2]

test "probabilities that aren't a mixture are refused" {
  expect Mixture([Fraction(3, 2), Fraction(-1, 2)]) fails :negative(1)
  expect refusal([Fraction(3, 2), Fraction(-1, 2)]) == "the probability at index 1 is negative"
  expect refusal([]) == "the probabilities add up to 0, and not to 1"
  expect refusal([Fraction(333, 1000), Fraction(2, 3)])
    == "the probabilities add up to 2999/3000, and not to 1"
  expect refusal([Fraction(2, 3), Fraction(2, 3)])
    == "the probabilities add up to 4/3, and not to 1"
}

fn refusal(probabilities: [Fraction]) -> Text {
  "accepted {Mixture(probabilities)}" catch error { "{error}" }
}

test "a mixture is the same however it's made" (amounts: List<u32>) {
  total = amounts.sum(amount => Int(amount))
  if total == 0 { return }
  probabilities = amounts.map(amount => Fraction(amount, total))
  mixture = in_proportion(amounts.map(amount => Integer.from_int(amount)))
  expect Mixture(probabilities) == mixture
  expect mixture.probabilities() == probabilities
  for choice, probability in probabilities { expect mixture.probability(choice) == probability }
}
