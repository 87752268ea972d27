// Mixtures that are rounded to a number of turns.
import equilibria {
  Fraction, Game, Mixture, Rounding, TooFewTurns, assess, exposure_of, round_to_turns, solve,
}
import ./helpers { game_of, mix }

fn counts_of(mixture: Str, turns: Int) -> List<Int> { round_to_turns(mix(mixture), turns).counts }

test "a mixture that fits the turns is unchanged" {
  expect round_to_turns(mix("3/5 2/5"), 100)
    == Rounding { counts: [60, 40], mixture: mix("3/5 2/5") }
}

test "fewer than one turn is refused" {
  too_few = each(0, -1, Int.min_value())
  expect round_to_turns(mix("3/5 2/5"), too_few) fails TooFewTurns { turns: too_few }
}

expect "{TooFewTurns { turns: -1 }}" == "a mixture is rounded to at least 1 turn, and not to -1"

test "Opera and Football's mixed equilibrium, over a week, can be described and assessed" {
  names: List<Text> = ["Opera", "Football"]
  game = Game.of_ints(names, names, [[(3, 2), (0, 0)], [(0, 0), (2, 3)]])
  mixed = solve(game).equilibria.listed()[2]
  (row, column) = (round_to_turns(mixed.row, 7), round_to_turns(mixed.column, 7))
  expect row.counts == [4, 3] and column.counts == [3, 4]
  expect game.describe(:row, row.mixture) == "Opera 4/7, Football 3/7"

  assessment = assess(game, row.mixture, column.mixture)
  for outlook in [assessment.row, assessment.column] {
    expect outlook.payoff == Fraction(60, 49) and outlook.gain == Fraction(3, 49)
  }
}

test "a kicker who goes by percentages gives up a little of the safe payoff" {
  game = game_of([[(58, -58), (95, -95)], [(93, -93), (70, -70)]])
  exact = solve(game).equilibria.listed()[0].row
  expect exact == mix("23/60 37/60")
  rounded = round_to_turns(exact, 100)
  expect rounded == Rounding { counts: [38, 62], mixture: mix("19/50 31/50") }

  exposure = exposure_of(game, :row, rounded.mixture)
  expect exposure.worst_payoff == Fraction(159, 2) and exposure.safe_payoff == Fraction(955, 12)
  expect exposure.exploitability() == Fraction(1, 12)
}

test "a half goes up, and rounding again changes nothing" {
  rounded = round_to_turns(mix("1/4 33/100 21/50"), 10)
  expect rounded.counts == [3, 3, 4]
  expect round_to_turns(rounded.mixture, 10) == rounded
}

test "a choice with no turns keeps its place" {
  expect round_to_turns(mix("0 1/1000 999/1000"), 100)
    == Rounding { counts: [0, 0, 100], mixture: mix("0 0 1") }
  expect counts_of("1/5 7/10 1/10", 1) == [0, 1, 0]
}

test "rounding goes by the exact value" {
  tiny = Fraction.parse("1/1{"0".repeat(30)}") else panic("not a fraction")
  (below, above) = (Fraction(1, 2).sub(tiny), Fraction(1, 2).add(tiny))
  expect round_to_turns(Mixture([below, above]), 3).counts == [1, 2]
  expect round_to_turns(Mixture([above, below]), 3).counts == [2, 1]
}

test "the number of turns can be huge" {
  expect counts_of("1/3 2/3", 10.pow(18)) == [333_333_333_333_333_333, 666_666_666_666_666_667]
  expect counts_of("0 1", Int.max_value()) == [0, Int.max_value()]
  expect counts_of("1/2 1/2", Int.max_value()) == [1 << 62, (1 << 62) - 1]
}

test "if the nearest counts are too few, those closest to going up do so" {
  expect round_to_turns(mix("0.33 0.34 0.33"), 10)
    == Rounding { counts: [3, 4, 3], mixture: mix("0.3 0.4 0.3") }
  expect counts_of("0.3 0.3 0.4", 1) == [0, 0, 1]
}

test "if the nearest counts are too many, those closest to going down do so" {
  expect round_to_turns(mix("0.26 0.37 0.37"), 10)
    == Rounding { counts: [2, 4, 4], mixture: mix("0.2 0.4 0.4") }
}

test "among equally close shares, the earlier choices get the turns" {
  expect counts_of("1/3 1/3 1/3", 100) == [34, 33, 33]
  expect counts_of("1/3 1/3 1/3", 2) == [1, 1, 0]
  expect counts_of("0 1/2 1/2", 1) == [0, 1, 0]
  expect counts_of("1/4 3/4", 10) == [3, 7]
}

test "spare turns go to the largest remainders, so one more turn in all can cost a choice one" {
  expect counts_of("1/2 1/2", 1) == [1, 0]
  expect counts_of("4/9 11/27 4/27", 30) == [13, 12, 5]
  expect counts_of("4/9 11/27 4/27", 31) == [14, 13, 4]
}
