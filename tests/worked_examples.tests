// Small games whose every figure can be checked by hand.
import equilibria {
  Exposure, Fraction, Game, Mixture, Outlook, Removal, assess, exposure_of, round_to_turns,
  solve_within,
}
import ./helpers { findings_of, game_of, game_of_fractions, mix, shown, solution_of }

test "the choice that's named as better may be removed too" {
  attempt = solve_within(game_of([[(1, 0)], [(2, 0)], [(3, 0)]]), 0)
  solution = solution_of(attempt)
  expect attempt.steps() == 0
  expect solution.equilibria is :complete(list) and shown(list) == ["[0, 0, 1] [1] 3 0"]
  expect solution.removed == [
    Removal { player: :row, choice: 0, outclassed_by: 1 },
    Removal { player: :row, choice: 1, outclassed_by: 2 },
  ]
}

// This is the demo's game. Its last row is always worse than its first.
fn penalty_kick() -> Game {
  game_of([[(60, 40), (95, 5)], [(90, 10), (70, 30)], [(30, 70), (40, 60)]])
}

test "a stopped start leaves out a removed choice, and finishes with the same list" {
  var attempt = solve_within(penalty_kick(), 0)
  start = findings_of(attempt)
  expect start.removed == [Removal { player: :row, choice: 2, outclassed_by: 0 }]
  expect shown(start.so_far) == ["[4/11, 7/11, 0] [5/11, 6/11] 870/11 230/11"]

  attempt.resume(1_000_000)
  expect solution_of(attempt).equilibria == :complete(start.so_far)
  expect attempt.steps() == 36
}

test "the first of two equally harmful replies is named" {
  exposure = exposure_of(penalty_kick(), :row, mix("4/11 7/11 0"))
  expect exposure.worst_reply == 0 and exposure.worst_payoff == Fraction(870, 11)
  expect exposure.exploitability() == Fraction(0)
}

test "rounding keeps a removed choice at 0, and gives up a little of the safe payoff" {
  rounded = round_to_turns(mix("4/11 7/11 0"), 30)
  expect rounded.counts == [11, 19, 0]

  exposure = exposure_of(penalty_kick(), :row, rounded.mixture)
  expect exposure
    == Exposure { worst_reply: 0, worst_payoff: Fraction(79), safe_payoff: Fraction(870, 11) }
  expect exposure.exploitability() == Fraction(1, 11)
}

test "a proposal may use a removed choice" {
  assessment = assess(penalty_kick(), mix("0 0 1"), mix("1/2 1/2"))
  expect assessment.row == Outlook { payoff: Fraction(35), best_reply: 1, gain: Fraction(45) }
  expect assessment.column == Outlook { payoff: Fraction(65), best_reply: 0, gain: Fraction(5) }
  expect assessment.exploitability() == Fraction(50)
}

test "an inspection game, whose totals differ, starts with mixtures that aren't the safest" {
  half = Fraction(1, 2)
  game = game_of_fractions([
    [(Fraction(0), half.neg()), (Fraction(1), Fraction(-1))],
    [(half, Fraction(1, 4)), (half, half)],
  ])

  start = findings_of(solve_within(game, 0))
  expect start.removed.is_empty() and shown(start.so_far) == ["[1/3, 2/3] [1/2, 1/2] 1/2 0"]
  expect exposure_of(game, :row, start.so_far[0].row)
    == Exposure { worst_reply: 0, worst_payoff: Fraction(1, 3), safe_payoff: half }
  expect exposure_of(game, :column, start.so_far[0].column)
    == Exposure { worst_reply: 0, worst_payoff: Fraction(-3, 4), safe_payoff: half.neg() }
}

test "the smallest game is finished with no steps, and has nothing to exploit" {
  game = game_of([[(5, -7)]])
  attempt = solve_within(game, 0)
  solution = solution_of(attempt)
  expect attempt.steps() == 0
    and solution.equilibria is :complete(_)
    and solution.removed.is_empty()

  assessment = assess(game, mix("1"), mix("1"))
  expect assessment.row.gain == Fraction(0) and assessment.column.gain == Fraction(0)
  expect exposure_of(game, :column, mix("1"))
    == Exposure { worst_reply: 0, worst_payoff: Fraction(-7), safe_payoff: Fraction(-7) }
}

test "when several things are wrong, the refusal names the first" {
  expect Game.of_ints(["a", "a"], [], []) fails :repeated_choice(:row, "a")
  expect Game.of_ints(["a", "b"], ["c", "c"], []) fails :repeated_choice(:column, "c")
  expect Game.of_ints(["a", "b"], ["c"], [[]]) fails :wrong_row_count(1)
  expect Mixture([Fraction(1, 4), Fraction(-1, 2), Fraction(-1, 2)]) fails :negative(1)
}
