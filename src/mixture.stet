// A player's way of choosing at random.
import big { Integer }
import ./fraction { Fraction, common_denominator, numerator_over }
import ./gcd { gcd, gcd_of, gcd_scales }
import ./integers { divide_exactly }

part proofs/mixture

// A probability for each of a player's choices, in their order. Choice i is made with probability
// weights[i] / total. The weights have no common factor, so `==` compares probabilities.
pub type Mixture { pub readonly weights: List<Integer>, pub readonly total: Integer }
  // No probability is negative, and they add up to exactly one.
  claim every weight in @weights { weight.value() >= 0 }
  claim @total.value() > 0 and sum_of(@weights) == @total.value()
  claim common_factor(@weights) == 1

pub Mixture is Equal

pub spec fn sum_of(numbers: [Integer]) -> Int { numbers.sum(number => number.value()) }

// The greatest common divisor of all the numbers.
pub spec fn common_factor(numbers: [Integer]) -> Int {
  claim result >= 0

  last = numbers.last() else return 0
  gcd_of(common_factor(numbers[..numbers.size - 1]), last.value())
}

pub spec fn add_up_to_one(fractions: [Fraction]) -> Bool {
  plain_sum(fractions).0 == plain_sum(fractions).1
}

// The numerator and the denominator of the fractions' sum, which isn't reduced.
spec fn plain_sum(fractions: [Fraction]) -> (Int, Int) {
  claim result.1 > 0

  last = fractions.last() else return (0, 1)
  (top, bottom) = plain_sum(fractions[..fractions.size - 1])
  (top * last.bottom() + last.top() * bottom, bottom * last.bottom())
}

// Whether two mixtures give each choice the same probability, however they're stored.
pub spec fn Mixture.is_same_as(self, other: Mixture) -> Bool {
  @weights.size == other.weights.size and every choice in 0..@weights.size {
    @weights[choice].value() * other.total.value() == other.weights[choice].value() * @total.value()
  }
}

pub proof fn Mixture.equals_by_value(self, other: Mixture) {
  claim (self == other) == @is_same_as(other)

  if @is_same_as(other) {
    common_factor_scales(@weights, other.total.value(), other.weights, @total.value())
    @total.equals_by_value(other.total)
    prove every choice in 0..@weights.size { @weights[choice] == other.weights[choice] } by {
      @weights[choice].equals_by_value(other.weights[choice])
    }
  }
}

// Why some probabilities aren't a mixture: the position of a negative one, or what they add up to.
pub type MixtureError = negative(Int) | wrong_total(Fraction)

pub MixtureError is Shown {
  fn text(self) -> Text {
    match self {
      :negative(choice) => "the probability at index {choice} is negative"
      :wrong_total(total) => "the probabilities add up to {total}, and not to 1"
    }
  }
}

// Returns the mixture that has these probabilities.
pub fn Mixture.new(probabilities: [Fraction]) -> Mixture fails MixtureError {
  claim succeeds
    == ((every probability in probabilities { probability.top() >= 0 })
      and add_up_to_one(probabilities))
  claim if succeeds {
    result.size() == probabilities.size and every choice, probability in probabilities {
      probability.equals(result.weights[choice].value(), result.total.value())
    }
  }

  for choice, probability in probabilities {
    if probability.numerator.sign() < 0 { fail :negative(choice) }
  }

  total = common_denominator(probabilities)
  weights = probabilities.map(probability => numerator_over(probability, total))
  proof numerators_add_up(probabilities, weights, total.value())
  sum = add_up(weights)
  if sum.compare(total) != 0 { fail :wrong_total(Fraction.of_big(sum, total)) }
  in_proportion(weights)
}

// Returns the mixture that always makes one choice, out of `size` choices.
pub fn Mixture.only(choice: Int, size: Size) -> Mixture {
  require 0 <= choice < size
  claim result.size() == size and every other, weight in result.weights {
    weight.value() == if other == choice { result.total.value() } else { 0 }
  }

  in_proportion(List.filled_by(size, other => Integer.from_int(Int(other == choice))))
}

// Returns the mixture that makes each of `size` choices equally often.
pub fn Mixture.even(size: Size) -> Mixture {
  require size > 0
  claim result.size() == size
  claim every weight in result.weights { weight.value() * size == result.total.value() }

  in_proportion(List.filled(size, Integer.from_int(1)))
}

// Returns the mixture whose probabilities are in proportion to these amounts.
pub fn in_proportion(amounts: [Integer]) -> Mixture {
  require amounts.all(amount => not amount.negative)
  claim result.size() == amounts.size and sum_of(amounts) > 0
  claim every choice, amount in amounts {
    result.weights[choice].value() * sum_of(amounts) == amount.value() * result.total.value()
  }

  var common = Integer.from_int(0)
  for at, amount in amounts {
    invariant common.value() == common_factor(amounts[..at])

    common = gcd(common, amount)
  }

  if common.is_zero() { panic("a mixture needs a choice to make") }
  weights = amounts.map(amount => divide_exactly(amount, common))
  total = add_up(weights)
  proof dividing_out_reduces(amounts, weights)
  Mixture { weights, total }
}

// Returns how many choices the player has, including any that the mixture never makes.
pub fn Mixture.size(self) -> Size { @weights.size }

pub fn Mixture.probability(self, choice: Int) -> Fraction {
  require 0 <= choice < @weights.size
  claim result.equals(@weights[choice].value(), @total.value()) and result.top() >= 0

  Fraction.of_big(@weights[choice], @total)
}

pub fn Mixture.probabilities(self) -> List<Fraction> {
  claim result.size == @size() and every choice, probability in result {
    probability.equals(@weights[choice].value(), @total.value())
  }

  @weights.map(weight => Fraction.of_big(weight, @total))
}

// Returns the positions of the choices whose probability isn't 0.
pub fn Mixture.choices_in_use(self) -> List<Int> {
  claim result == range_list(0, @weights.size).filter(choice => @weights[choice].value() > 0)

  var choices = List<Int>()
  for choice, weight in @weights {
    if not weight.is_zero() { choices.push(choice) }
  }

  choices
}

pub Mixture is Shown {
  fn text(self) -> Text {
    "[{@probabilities().map(probability => "{probability}").join(", ")}]"
  }
}

fn add_up(numbers: [Integer]) -> Integer {
  claim result.value() == sum_of(numbers)

  var sum = Integer.from_int(0)
  for number in numbers { sum = sum.add(number) }

  sum
}
