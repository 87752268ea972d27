// Compares rounding with a plain version, which starts from the nearest whole numbers.
import equilibria { Fraction, Mixture, round_to_turns }
import random
import ./model { Odds }

fn plain_counts(odds: Odds, turns: Int) -> List<Int> {
  total = odds.sum()
  var counts = odds.map(part => Int((2 * i128(part) * turns + total) / (2 * total)))
  loop {
    excess = counts.sum(count => i128(count)) - turns
    if excess == 0 { return counts }

    // The first choice that's furthest under its share gains a turn, or the last that's furthest
    // over loses one.
    over = List.filled_by(odds.size, at => i128(counts[at]) * total - i128(odds[at]) * turns)
    furthest = (if excess < 0 { over.min() } else { over.max() }) else panic("there's a choice")
    at = if excess < 0 { over.find(furthest) } else { over.find_last_where(by => by == furthest) }
    counts[at else panic("it's in the list")] += if excess < 0 { 1 } else { -1 }
  }
}

fn mixture_of(odds: Odds) -> Mixture {
  total = odds.sum()
  Mixture(odds.map(part => Fraction(part, total)))
}

fn expect_agreement(odds: Odds, turns: Int) {
  if odds.sum() == 0 { return }
  rounded = round_to_turns(mixture_of(odds), turns)
  expect rounded.counts == plain_counts(odds, turns)
  expect rounded.mixture.probabilities() == rounded.counts.map(count => Fraction(count, turns))
  expect round_to_turns(rounded.mixture, turns) == rounded
}

test "every small mixture of four choices is rounded as the plain version does" {
  for digits in 0..5.pow(4) {
    odds = List.filled_by(4, at => digits / 5.pow(at) % 5)
    for turns in 1..=12 { expect_agreement(odds, turns) }
  }
}

type Turns = Int where it >= 1

test "any mixture and number of turns agree with the plain version" (
  odds: List<u32>,
  turns: Turns,
) {
  expect_agreement(odds.map(part => Int(part)), turns)
}

test "a long mixture that's full of ties agrees with the plain version" {
  var rng = random.new(each(1..4))
  expect_agreement(List.filled_by(300, _ => rng.below(4)), each(1, 30, 100, 365, Int.max_value()))
}
