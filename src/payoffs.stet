// What one player receives, seen from that player's side of the table.
import big { Integer }
import ./fraction { Fraction, common_denominator, numerator_over }
import ./mixture { Mixture, sum_of }

// When the player makes choice i and the opponent makes choice j, the player receives
// amounts[i][j] / scale. One scale for the whole table lets the rest of the work use whole numbers.
pub type Payoffs {
  pub readonly amounts: List<List<Integer>>,
  pub readonly opponent_size: Size,
  pub readonly scale: Integer,
}
  claim @amounts.size > 0 and @opponent_size > 0 and @scale.value() > 0
  claim every line in @amounts { line.size == @opponent_size }

// Takes a line for each of the player's choices, with a payoff for each of the opponent's.
pub fn Payoffs.new(lines: [List<Fraction>]) -> Payoffs {
  require lines.size > 0, lines[0].size > 0, lines.all(line => line.size == lines[0].size)
  claim result.size() == lines.size and result.opponent_size == lines[0].size
  claim every i, line in lines {
    every j, payoff in line { result.pays(i, j, payoff) }
  }

  scale = common_denominator(lines.flat_map(line => line))
  amounts = lines.map(line => line.map(payoff => numerator_over(payoff, scale)))
  Payoffs { amounts, opponent_size: lines[0].size, scale }
}

// Returns how many choices the player has.
pub fn Payoffs.size(self) -> Size { @amounts.size }

// Returns what each of the player's choices earns against the opponent's mixture.
pub fn Payoffs.earnings(self, opposing: Mixture) -> List<Integer> {
  require opposing.size() == @opponent_size
  claim result.size == @size()
  claim every choice, amount in result { amount.value() == @earns(choice, opposing) }

  @amounts.map(line => weighted_sum(line, opposing.weights))
}

pub fn weighted_sum(amounts: [Integer], weights: [Integer]) -> Integer {
  require amounts.size == weights.size
  claim result.value() == weigh(weights, at => value_at(amounts, at))

  var sum = Integer.from_int(0)
  for at, weight in weights {
    invariant sum.value() == range_list(0, at).sum(i => weights[i].value() * value_at(amounts, i))

    if not weight.is_zero() { sum = sum.add(weight.mul(amounts[at])) }
  }

  sum
}

// The claims are written in terms of these definitions, which are never compiled.

// What one choice earns on average against a mixture, times scale * opposing.total.
pub spec fn Payoffs.earns(self, choice: Int, opposing: Mixture) -> Int {
  weigh(opposing.weights, j => value_at(@amounts.get(choice) else [], j))
}

// What a mixture earns on average against another, times scale * own.total * opposing.total.
pub spec fn Payoffs.expects(self, own: Mixture, opposing: Mixture) -> Int {
  weigh(own.weights, choice => @earns(choice, opposing))
}

// Whether the player gains nothing by switching from their own mixture to any single choice.
pub spec fn Payoffs.would_stay(self, own: Mixture, opposing: Mixture) -> Bool {
  every choice in 0..@amounts.size {
    @earns(choice, opposing) * own.total.value() <= @expects(own, opposing)
  }
}

// Whether `payoff` is what a mixture earns on average against another.
pub spec fn Payoffs.averages(self, own: Mixture, opposing: Mixture, payoff: Fraction) -> Bool {
  payoff.equals(
    @expects(own, opposing),
    @scale.value() * opposing.total.value() * own.total.value(),
  )
}

pub spec fn weigh(weights: [Integer], amount: fn(Int) -> Int) -> Int {
  range_list(0, weights.size).sum(i => weights[i].value() * amount(i))
}

pub spec fn value_at(numbers: [Integer], at: Int) -> Int {
  if 0 <= at < numbers.size { numbers[at].value() } else { 0 }
}

pub spec fn Payoffs.pays(self, choice: Int, opposing: Int, payoff: Fraction) -> Bool {
  0 <= choice < @amounts.size
    and 0 <= opposing < @amounts[choice].size
    and payoff.equals(@amounts[choice][opposing].value(), @scale.value())
}

pub spec fn Payoffs.pays_whole(self, choice: Int, opposing: Int, payoff: Int) -> Bool {
  0 <= choice < @amounts.size
    and 0 <= opposing < @amounts[choice].size
    and @amounts[choice][opposing].value() == payoff * @scale.value()
}

// A weighted average is no more than the largest amount.
pub proof fn average_is_at_most(mixture: Mixture, amount: fn(Int) -> Int, limit: Int) {
  require every i in 0..mixture.weights.size { amount(i) <= limit }
  claim weigh(mixture.weights, amount) <= limit * mixture.total.value()

  partial_sum_is_at_most(mixture.weights, mixture.weights.size, amount, limit)
}

proof fn partial_sum_is_at_most(
  weights: [Integer],
  count: Int,
  amount: fn(Int) -> Int,
  limit: Int,
) {
  require 0 <= count <= weights.size
  require every i in 0..count { weights[i].value() >= 0 and amount(i) <= limit }
  claim range_list(0, count).sum(i => weights[i].value() * amount(i))
    <= limit * sum_of(weights[..count])

  if count > 0 { partial_sum_is_at_most(weights, count - 1, amount, limit) }
}
