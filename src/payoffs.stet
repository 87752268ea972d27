// What one player receives, seen from that player's side of the table.
import big { Integer }
import ./fraction { Fraction, common_denominator, numerator_over }

// When the player makes choice i and the opponent makes choice j, the player receives
// amounts[i][j] / scale. One scale for the whole table lets the rest of the work use whole numbers.
pub type Payoffs {
  pub readonly amounts: List<List<Integer>>,
  pub readonly opponent_size: Size,
  pub readonly scale: Integer,
}
  claim @amounts.size > 0 and @opponent_size > 0 and @scale.value() > 0
  claim every line in @amounts { line.size == @opponent_size }

// Takes a line for each of the player's choices, with a payoff for each of the opponent's.
pub fn Payoffs.new(lines: [List<Fraction>]) -> Payoffs {
  require lines.size > 0, lines[0].size > 0, lines.all(line => line.size == lines[0].size)
  claim result.size() == lines.size and result.opponent_size == lines[0].size
  claim every i, line in lines {
    every j, payoff in line { result.pays(i, j, payoff) }
  }

  scale = common_denominator(lines.flat_map(line => line))
  amounts = lines.map(line => line.map(payoff => numerator_over(payoff, scale)))
  Payoffs { amounts, opponent_size: lines[0].size, scale }
}

// Returns how many choices the player has.
pub fn Payoffs.size(self) -> Size { @amounts.size }

pub spec fn Payoffs.pays(self, choice: Int, opposing: Int, payoff: Fraction) -> Bool {
  0 <= choice < @amounts.size
    and 0 <= opposing < @amounts[choice].size
    and payoff.equals(@amounts[choice][opposing].value(), @scale.value())
}
