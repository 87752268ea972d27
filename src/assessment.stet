// Measures what each player could gain by leaving a pair of mixtures.
import ./fraction { Fraction }
import ./game { Game, Player, payoffs_of }
import ./integers { find_largest }
import ./mixture { Mixture }
import ./payoffs { Payoffs, average_is_at_most, value_at, weighted_sum }

// How one player stands, as long as the other keeps to their mixture.
pub data Outlook {
  payoff: Fraction,  // This is what the player's own mixture earns on average.
  best_reply: Int,   // This is the choice that earns the most, or the first of them in a tie.
  gain: Fraction,    // This is how much more the best reply earns than the mixture does.
}

pub data Assessment { row: Outlook, column: Outlook }

// A mixture didn't have one probability for each of its player's choices.
pub data WrongSize { player: Player, choices: Size, probabilities: Size }

pub WrongSize is Shown {
  fn text(self) -> Text {
    probabilities = @probabilities.with_noun("probability", "probabilities")
    "the {@player.name} player has {@choices.with_noun("choice", "choices")}, but the mixture has {probabilities}"
  }
}

// Returns true if neither player gains by switching.
pub fn Assessment.is_equilibrium(self) -> Bool { @row.gain.is_zero() and @column.gain.is_zero() }

// Returns the sum of what each player could gain by switching alone, which is also called NashConv.
pub fn Assessment.exploitability(self) -> Fraction {
  claim result.is_sum(@row.gain, @column.gain)

  @row.gain.add(@column.gain)
}

pub fn check_size(game: Game, player: Player, mixture: Mixture) fails WrongSize {
  choices = game.choices(player).size
  if mixture.size() != choices {
    fail WrongSize { player, choices, probabilities: mixture.size() }
  }
}

pub fn outlook(payoffs: Payoffs, own: Mixture, opposing: Mixture) -> Outlook {
  require own.size() == payoffs.size(), opposing.size() == payoffs.opponent_size
  claim is_exact(result, payoffs, own, opposing)
  claim result.gain.top() >= 0
  claim result.gain.is_zero() == payoffs.would_stay(own, opposing)

  earnings = payoffs.earnings(opposing)
  best_reply = find_largest(earnings)
  expected = weighted_sum(earnings, own.weights)
  denominator = payoffs.scale.mul(opposing.total).mul(own.total)
  gain = Fraction.of_big(earnings[best_reply].mul(own.total).sub(expected), denominator)

  spec best = payoffs.earns(best_reply, opposing)
  spec shortfall = best * own.total.value() - expected.value()
  prove expected.value() == payoffs.expects(own, opposing) by {
    sum_same(
      range_list(0, own.weights.size),
      i => own.weights[i].value() * value_at(earnings, i),
      i => own.weights[i].value() * payoffs.earns(i, opposing),
    )
  }

  prove every choice in 0..payoffs.size() { payoffs.earns(choice, opposing) <= best }
  proof average_is_at_most(own, choice => payoffs.earns(choice, opposing), best)
  prove shortfall >= 0 and denominator.value() > 0
  prove gain.equals(shortfall, denominator.value())
  prove gain.top() >= 0 and (gain.top() == 0) == (shortfall == 0)
  prove every choice in 0..payoffs.size() {
    payoffs.earns(choice, opposing) * own.total.value() <= best * own.total.value()
  }

  Outlook { payoff: Fraction.of_big(expected, denominator), best_reply, gain }
}

// Whether neither player gains by switching to any single choice.
pub spec fn is_stable(game: Game, row: Mixture, column: Mixture) -> Bool {
  row.size() == game.rows.size
    and column.size() == game.columns.size
    and payoffs_of(game, :row).would_stay(row, column)
    and payoffs_of(game, :column).would_stay(column, row)
}

// Whether each of an Outlook's fields is what its comment says.
pub spec fn is_exact(outlook: Outlook, payoffs: Payoffs, own: Mixture, opposing: Mixture) -> Bool {
  best = payoffs.earns(outlook.best_reply, opposing)
  payoffs.averages(own, opposing, outlook.payoff)
    and 0 <= outlook.best_reply < payoffs.size()
    and (every choice in 0..payoffs.size() { payoffs.earns(choice, opposing) <= best })
    and (every choice in 0..outlook.best_reply { payoffs.earns(choice, opposing) < best })
    and outlook.gain.equals(
      best * own.total.value() - payoffs.expects(own, opposing),
      payoffs.scale.value() * opposing.total.value() * own.total.value(),
    )
}
