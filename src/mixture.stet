// A player's way of choosing at random.
import big { Integer }
import ./fraction { Fraction, common_denominator, divide_exactly, numerator_over }
import ./gcd { gcd }

// A probability for each of a player's choices, in their order. Choice i is made with probability
// weights[i] / total. The weights have no common factor, so `==` compares probabilities.
pub type Mixture { pub readonly weights: List<Integer>, pub readonly total: Integer }
  // No probability is negative, and they add up to exactly one.
  claim every weight in @weights { weight.value() >= 0 }
  claim @total.value() > 0 and sum_of(@weights) == @total.value()

pub Mixture is Equal

pub spec fn sum_of(numbers: [Integer]) -> Int { numbers.sum(number => number.value()) }

// Why some probabilities aren't a mixture: the position of a negative one, or what they add up to.
pub type MixtureError = negative(Int) | wrong_total(Fraction)

pub MixtureError is Shown {
  fn text(self) -> Text {
    match self {
      :negative(choice) => "the probability at index {choice} is negative"
      :wrong_total(total) => "the probabilities add up to {total}, and not to 1"
    }
  }
}

// Returns the mixture that has these probabilities.
pub fn Mixture.new(probabilities: [Fraction]) -> Mixture fails MixtureError {
  claim if succeeds {
    result.size() == probabilities.size and every choice, probability in probabilities {
      probability.equals(result.weights[choice].value(), result.total.value())
    }
  }

  total = common_denominator(probabilities)
  weights = probabilities.map(probability => numerator_over(probability, total))
  if weights.find_where(weight => weight.negative) is some(choice) { fail :negative(choice) }
  sum = add_up(weights)
  if sum.compare(total) != 0 { fail :wrong_total(Fraction.of_big(sum, total)) }
  Mixture { weights, total }
}

// Returns the mixture that always makes one choice, out of `size` choices.
pub fn Mixture.only(choice: Int, size: Size) -> Mixture {
  require 0 <= choice < size

  in_proportion(List.filled_by(size, other => Integer.from_int(Int(other == choice))))
}

// Returns the mixture that makes each of `size` choices equally often.
pub fn Mixture.even(size: Size) -> Mixture {
  require size > 0

  in_proportion(List.filled(size, Integer.from_int(1)))
}

// Returns the mixture whose probabilities are in proportion to these amounts.
pub fn in_proportion(amounts: [Integer]) -> Mixture {
  require amounts.all(amount => not amount.negative)

  var common = Integer.from_int(0)
  for amount in amounts { common = gcd(common, amount) }
  weights = amounts.map(amount => divide_exactly(amount, common))
  total = add_up(weights)
  if total.is_zero() { panic("a mixture needs a choice to make") }
  Mixture { weights, total }
}

// Returns how many choices the player has, including any that the mixture never makes.
pub fn Mixture.size(self) -> Size { @weights.size }

pub fn Mixture.probability(self, choice: Int) -> Fraction {
  require 0 <= choice < @weights.size
  claim result.equals(@weights[choice].value(), @total.value()) and result.top() >= 0

  Fraction.of_big(@weights[choice], @total)
}

pub fn Mixture.probabilities(self) -> List<Fraction> {
  claim result.size == @size() and every choice, probability in result {
    probability.equals(@weights[choice].value(), @total.value())
  }

  @weights.map(weight => Fraction.of_big(weight, @total))
}

// Returns the positions of the choices whose probability isn't 0.
pub fn Mixture.choices_in_use(self) -> List<Int> {
  var choices = List<Int>()
  for choice, weight in @weights {
    if not weight.is_zero() { choices.push(choice) }
  }

  choices
}

pub Mixture is Shown {
  fn text(self) -> Text {
    "[{@probabilities().map(probability => "{probability}").join(", ")}]"
  }
}

fn add_up(numbers: [Integer]) -> Integer {
  claim result.value() == sum_of(numbers)

  var sum = Integer.from_int(0)
  for number in numbers { sum = sum.add(number) }

  sum
}
