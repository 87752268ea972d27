// Measures how badly one mixture can do against an opponent who knows it.
import big { Integer }
import ./assessment { find_largest }
import ./fraction { Fraction }
import ./mixture { Mixture }
import ./payoffs { Payoffs, value_at, weigh, weighted_sum }
import ./tableau { Tableau }
import ./whole { Whole }

// How a player's mixture stands against an opponent who wants that player to get the least. In a
// zero-sum game that's what any opponent wants, and the safe payoff is the value of the game.
pub data Exposure {
  worst_reply: Int,  // This is the opponent's most harmful choice, or the first of them in a tie.
  worst_payoff: Fraction,  // This is what the mixture earns on average against that choice.
  safe_payoff: Fraction,  // This is the highest worst payoff that any mixture has.
}

// Returns how much less the mixture guarantees than the safest one does.
pub fn Exposure.exploitability(self) -> Fraction {
  claim result.is_difference(@safe_payoff, @worst_payoff)

  @safe_payoff.sub(@worst_payoff)
}

pub fn measure(payoffs: Payoffs, own: Mixture) -> Exposure {
  require own.size() == payoffs.size()
  claim is_worst_case(result, payoffs, own)

  losses = List.filled_by(payoffs.opponent_size, reply => earned_against(payoffs, own, reply).neg())
  worst_reply = find_largest(losses)
  Exposure {
    worst_reply,
    worst_payoff: Fraction.of_big(losses[worst_reply].neg(), payoffs.scale.mul(own.total)),
    safe_payoff: safe_payoff(payoffs),
  }
}

fn earned_against(payoffs: Payoffs, own: Mixture, reply: Int) -> Integer {
  require own.size() == payoffs.size(), 0 <= reply < payoffs.opponent_size
  claim result.value() == earns_against(payoffs, own, reply)

  amounts = payoffs.amounts.map(line => line[reply])
  proof sum_same(
    range_list(0, own.weights.size),
    i => own.weights[i].value() * value_at(amounts, i),
    i => own.weights[i].value() * value_at(payoffs.amounts.get(i) else [], reply),
  )
  weighted_sum(amounts, own.weights)
}

// By the minimax theorem, this is also the least that the opponent can hold the player's best reply
// to. If that's v, the opponent's mixture divided by v is the point of the Tableau's region whose
// weights have the largest sum, which is 1 / v.
fn safe_payoff(payoffs: Payoffs) -> Fraction {
  lift = payoffs.lift()
  lines = payoffs.amounts.map(line => line.map(amount => Whole(amount.add(lift))))
  var tableau = Tableau(lines, List.filled(payoffs.opponent_size, Whole.small(1)))
  sum = tableau.maximize()
  Fraction.of_big(sum.denominator.sub(lift.mul(sum.numerator)), sum.numerator.mul(payoffs.scale))
}

// Whether an Exposure's worst reply and worst payoff are what their comments say.
pub spec fn is_worst_case(exposure: Exposure, payoffs: Payoffs, own: Mixture) -> Bool {
  worst = earns_against(payoffs, own, exposure.worst_reply)
  0 <= exposure.worst_reply < payoffs.opponent_size
    and (every reply in 0..payoffs.opponent_size { worst <= earns_against(payoffs, own, reply) })
    and exposure.worst_payoff.equals(worst, payoffs.scale.value() * own.total.value())
}

// What a mixture earns on average against one of the opponent's choices, times scale * own.total.
pub spec fn earns_against(payoffs: Payoffs, own: Mixture, reply: Int) -> Int {
  weigh(own.weights, choice => value_at(payoffs.amounts.get(choice) else [], reply))
}
