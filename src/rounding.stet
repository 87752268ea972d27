// Rounds a mixture to a whole number of turns.
import big { Integer }
import ./mixture { Mixture, in_proportion }

// How many turns each choice gets, in the choices' order, and the mixture that those turns make.
pub data Rounding { counts: List<Int>, mixture: Mixture }

pub data TooFewTurns { turns: Int }

pub TooFewTurns is Shown {
  fn text(self) -> Text {
    "a mixture is rounded to at least 1 turn, and not to {@turns}"
  }
}

pub fn round_mixture(mixture: Mixture, turns: Int) -> Rounding {
  require turns > 0

  counts = share_out(mixture, turns)
  Rounding { counts, mixture: in_proportion(counts.map(count => Integer.from_int(count))) }
}

// Rounds every share down, and gives the spare turns to the largest remainders. That's the same as
// rounding each to the nearest whenever those add up to the turns, which they don't always do.
fn share_out(mixture: Mixture, turns: Int) -> List<Int> {
  var counts = List<Int>(), remainders = List<Integer>()
  for weight in mixture.weights {
    share = weight.mul_int(turns).div_rem_floor(mixture.total) else panic("the total isn't 0")
    counts.push(share.quotient.to_int() else panic("a share is no more than the turns"))
    remainders.push(share.remainder)
  }

  spare = turns - counts.sum()
  for choice in largest_first(remainders)[..spare] { counts[choice] += 1 }

  counts
}

// Returns the numbers' positions. Among equal numbers, the earlier one comes first.
fn largest_first(numbers: [Integer]) -> List<Int> {
  var order = List.filled_by(numbers.size, at => at)
  order.sort_with((a, b) => numbers[a].compare(numbers[b]) > 0)
  order
}
