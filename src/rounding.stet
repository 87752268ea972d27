// Rounds a mixture to a whole number of turns.
import big { Integer }
import ./mixture { Mixture, in_proportion, sum_of }

part proofs/rounding

// How many turns each choice gets, in the choices' order, and the mixture that those turns make.
pub data Rounding { counts: List<Int>, mixture: Mixture }

pub data TooFewTurns { turns: Int }

pub TooFewTurns is Shown {
  fn text(self) -> Text {
    "a mixture is rounded to at least 1 turn, and not to {@turns}"
  }
}

// How far a count is above a choice's exact share of the turns. A whole turn is `mixture.total`.
pub spec fn excess(count: Int, mixture: Mixture, choice: Int, turns: Int) -> Int {
  count * mixture.total.value() - mixture.weights[choice].value() * turns
}

// Whether the counts use all the turns, and each is less than one turn from its exact share.
pub spec fn is_near_shares(counts: [Int], mixture: Mixture, turns: Int) -> Bool {
  counts.size == mixture.size() and counts.sum() == turns and every choice, count in counts {
    -mixture.total.value() < excess(count, mixture, choice, turns) < mixture.total.value()
  }
}

// Whether moving any turn to another choice would take the two further from their shares, or leave
// them as far and favor the later one.
pub spec fn is_closest(counts: [Int], mixture: Mixture, turns: Int) -> Bool {
  counts.size == mixture.size() and every from in 0..counts.size {
    every to in 0..counts.size {
      gap = excess(counts[from], mixture, from, turns) - excess(counts[to], mixture, to, turns)
      gap < mixture.total.value() or (gap == mixture.total.value() and from < to)
    }
  }
}

// Each exact share, plus a half, rounded down.
pub spec fn nearest_counts(mixture: Mixture, turns: Int) -> [Int] {
  total = mixture.total.value()
  mixture.weights.map(weight => (2 * weight.value() * turns + total).floor_div(2 * total))
}

// Whether each of the rounded mixture's probabilities is its count over the turns.
pub spec fn Rounding.is_out_of(self, turns: Int) -> Bool {
  @mixture.size() == @counts.size and every choice, count in @counts {
    @mixture.weights[choice].value() * turns == count * @mixture.total.value()
  }
}

pub fn round_mixture(mixture: Mixture, turns: Int) -> Rounding {
  require turns > 0
  claim is_near_shares(result.counts, mixture, turns) and is_closest(result.counts, mixture, turns)
  claim result.is_out_of(turns)

  counts = share_out(mixture, turns)
  Rounding { counts, mixture: in_proportion(counts.map(count => Integer.from_int(count))) }
}

// Rounds every share down, and gives the spare turns to the largest remainders. That's the same as
// rounding each to the nearest whenever those add up to the turns, which they don't always do.
fn share_out(mixture: Mixture, turns: Int) -> List<Int> {
  claim is_near_shares(result, mixture, turns) and is_closest(result, mixture, turns)

  var counts = List<Int>(), remainders = List<Integer>()
  for at, weight in mixture.weights {
    invariant counts.size == at and remainders.size == at
    invariant every choice in 0..at {
      remainders[choice].value() == -excess(counts[choice], mixture, choice, turns)
        and 0 <= remainders[choice].value() < mixture.total.value()
    }

    invariant counts.sum() * mixture.total.value() + sum_of(remainders)
      == sum_of(mixture.weights[..at]) * turns

    share = weight.mul_int(turns).div_rem_floor(mixture.total) else panic("the total isn't 0")
    counts.push(share.quotient.to_int() else panic("a share is no more than the turns"))
    remainders.push(share.remainder)
  }

  spec floors = counts
  spare = turns - counts.sum()
  order = largest_first(remainders)
  proof spare_turns_go_to_remainders(remainders, order, spare, mixture.total.value())
  for at, choice in order[..spare] {
    invariant counts.size == floors.size and counts.sum() == floors.sum() + at
    invariant every rank, other in order { counts[other] == floors[other] + Int(rank < at) }

    counts[choice] += 1
  }

  counts
}

// Returns the numbers' positions. Among equal numbers, the earlier one comes first.
fn largest_first(numbers: [Integer]) -> List<Int> {
  claim is_ranking(result, numbers)

  var order = List.filled_by(numbers.size, at => at)
  order.sort_with((a, b) => numbers[a].compare(numbers[b]) > 0)
  order
}
