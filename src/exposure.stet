// Measures how badly one mixture can do against an opponent who knows it.
import big { Integer }
import ./fraction { Fraction }
import ./integers { find_largest }
import ./lines { lines_of }
import ./mixture { Mixture, in_proportion }
import ./payoffs { Payoffs, average_is_at_most, value_at, weigh, weighted_sum }
import ./tableau { minimax_weights }

part proofs/exposure

// How a player's mixture stands against an opponent who wants that player to get the least. In a
// zero-sum game that's what any opponent wants, and the safe payoff is the value of the game.
pub data Exposure {
  worst_reply: Int,  // This is the opponent's most harmful choice, or the first of them in a tie.
  worst_payoff: Fraction,  // This is what the mixture earns on average against that choice.
  safe_payoff: Fraction,  // This is the highest worst payoff that any mixture has.
}

// Returns how much less the mixture guarantees than the safest one does.
pub fn Exposure.exploitability(self) -> Fraction {
  claim result.is_difference(@safe_payoff, @worst_payoff)

  @safe_payoff.sub(@worst_payoff)
}

pub fn measure(payoffs: Payoffs, own: Mixture) -> Exposure {
  require own.size() == payoffs.size()
  claim is_worst_case(result, payoffs, own)
  claim is_safe_payoff(result.safe_payoff, payoffs)
  claim result.worst_payoff.compare(result.safe_payoff) <= 0

  (worst_reply, worst_payoff) = worst_case(payoffs, own)
  (safest, holding) = propose_minimax(payoffs)
  safe_payoff = confirm_minimax(payoffs, safest, holding) else panic("the simplex method is exact")
  proof worst_is_at_most_safe(payoffs, own, worst_reply, worst_payoff, safe_payoff)
  Exposure { worst_reply, worst_payoff, safe_payoff }
}

// Returns the opponent's most harmful reply to a mixture, and what the mixture earns against it.
fn worst_case(payoffs: Payoffs, own: Mixture) -> (Int, Fraction) {
  require own.size() == payoffs.size()
  claim is_worst_reply(result.0, result.1, payoffs, own)

  losses = List.filled_by(payoffs.opponent_size, reply => earned_against(payoffs, own, reply).neg())
  reply = find_largest(losses)
  (reply, Fraction.of_big(losses[reply].neg(), payoffs.scale.mul(own.total)))
}

fn earned_against(payoffs: Payoffs, own: Mixture, reply: Int) -> Integer {
  require own.size() == payoffs.size(), 0 <= reply < payoffs.opponent_size
  claim result.value() == earns_against(payoffs, own, reply)

  amounts = payoffs.amounts.map(line => line[reply])
  proof sum_same(
    range_list(0, own.weights.size),
    i => own.weights[i].value() * value_at(amounts, i),
    i => own.weights[i].value() * value_at(payoffs.amounts.get(i) else [], reply),
  )
  weighted_sum(amounts, own.weights)
}

// Returns the player's safest mixture, and the opponent's mixture that holds the player's best
// reply to the least.
fn propose_minimax(payoffs: Payoffs) -> (Mixture, Mixture) {
  // Only the safe payoff is kept, so either rule would give the same answer. But taking the most
  // gain, as the start does, would slow down games such as a silent duel.
  (safest, holding) = minimax_weights(lines_of(payoffs.amounts, payoffs.scale), :steepest)
  (
    in_proportion(safest.map(weight => weight.to_integer())),
    in_proportion(holding.map(weight => weight.to_integer())),
  )
}

// Returns what `safest` guarantees, if no choice earns more than that against `holding`. Then no
// mixture can guarantee more.
fn confirm_minimax(payoffs: Payoffs, safest: Mixture, holding: Mixture) -> Fraction? {
  require safest.size() == payoffs.size(), holding.size() == payoffs.opponent_size
  claim if result is some(payoff) { is_safe_payoff(payoff, payoffs) }

  (reply, guaranteed) = worst_case(payoffs, safest)
  earnings = payoffs.earnings(holding)
  most = earnings[find_largest(earnings)]
  denominator = payoffs.scale.mul(holding.total)
  if most.mul(guaranteed.denominator).compare(guaranteed.numerator.mul(denominator)) != 0 {
    return none
  }

  proof worst_is_guaranteed(payoffs, safest, reply, guaranteed)
  prove every choice in 0..payoffs.size() { payoffs.earns(choice, holding) <= most.value() }
  prove every own: Mixture { not guarantees_more(payoffs, own, guaranteed) } by {
    nothing_beats_best_reply(payoffs, own, holding, most.value(), guaranteed)
  }

  guaranteed
}

// Whether an Exposure's worst reply and worst payoff are what their comments say.
pub spec fn is_worst_case(exposure: Exposure, payoffs: Payoffs, own: Mixture) -> Bool {
  is_worst_reply(exposure.worst_reply, exposure.worst_payoff, payoffs, own)
}

spec fn is_worst_reply(reply: Int, payoff: Fraction, payoffs: Payoffs, own: Mixture) -> Bool {
  worst = earns_against(payoffs, own, reply)
  0 <= reply < payoffs.opponent_size
    and (every other in 0..payoffs.opponent_size { worst <= earns_against(payoffs, own, other) })
    and (every other in 0..reply { worst < earns_against(payoffs, own, other) })
    and payoff.equals(worst, payoffs.scale.value() * own.total.value())
}

// Whether some mixture guarantees this payoff, and none guarantees more.
pub spec fn is_safe_payoff(payoff: Fraction, payoffs: Payoffs) -> Bool {
  (any own: Mixture { guarantees(payoffs, own, payoff) })
    and every own: Mixture { not guarantees_more(payoffs, own, payoff) }
}

spec fn guarantees(payoffs: Payoffs, own: Mixture, payoff: Fraction) -> Bool {
  own.size() == payoffs.size()
    and every reply in 0..payoffs.opponent_size { margin(payoffs, own, reply, payoff) >= 0 }
}

spec fn guarantees_more(payoffs: Payoffs, own: Mixture, payoff: Fraction) -> Bool {
  own.size() == payoffs.size()
    and every reply in 0..payoffs.opponent_size { margin(payoffs, own, reply, payoff) > 0 }
}

// This has the sign of what a mixture earns against a reply, less `payoff`.
spec fn margin(payoffs: Payoffs, own: Mixture, reply: Int, payoff: Fraction) -> Int {
  earns_against(payoffs, own, reply) * payoff.bottom()
    - payoff.top() * payoffs.scale.value() * own.total.value()
}

// What a mixture earns on average against one of the opponent's choices, times scale * own.total.
pub spec fn earns_against(payoffs: Payoffs, own: Mixture, reply: Int) -> Int {
  weigh(own.weights, choice => value_at(payoffs.amounts.get(choice) else [], reply))
}
