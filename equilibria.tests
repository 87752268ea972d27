import ./tests/helpers { battle_of_the_sexes, game_of, mix, rock_paper_scissors, shown }

test "too much rock is exploited by paper" {
  assessment = assess(rock_paper_scissors(), mix("1/2 1/4 1/4"), Mixture.even(3))
  expect assessment.row == Outlook { payoff: Fraction(0), best_reply: 0, gain: Fraction(0) }
  expect assessment.column == Outlook { payoff: Fraction(0), best_reply: 1, gain: Fraction(1, 4) }
  expect not assessment.is_equilibrium()
}

test "exploitability adds up both players' gains" {
  assessment = assess(battle_of_the_sexes(), mix("1/2 1/2"), mix("1/4 3/4"))
  expect assessment.row == Outlook { payoff: Fraction(9, 8), best_reply: 1, gain: Fraction(3, 8) }
  expect assessment.column
    == Outlook { payoff: Fraction(11, 8), best_reply: 1, gain: Fraction(1, 8) }
  expect assessment.exploitability() == Fraction(1, 2)
}

test "an equilibrium can't be exploited" {
  assessment = assess(battle_of_the_sexes(), mix("3/5 2/5"), mix("2/5 3/5"))
  expect assessment.is_equilibrium() and assessment.exploitability() == Fraction(0)
}

test "a gain can be larger than any Int" {
  game = game_of([[(Int.min_value(), 0)], [(Int.max_value(), 0)]])
  expect "{assess(game, mix("1 0"), mix("1")).row.gain}" == "18446744073709551615"
}

test "a mixture for some other game is refused" {
  game = game_of([[(0, 0), (0, 0)]])
  expect assess(game, mix("1/2 1/2"), mix("1")) fails WrongSize {
    player: :row,
    choices: 1,
    probabilities: 2,
  }

  expect assess(game, mix("1"), mix("1")) fails WrongSize {
    player: :column,
    choices: 2,
    probabilities: 1,
  }
}

expect "{WrongSize { player: :row, choices: 1, probabilities: 2 }}"
  == "the row player has 1 choice, but the mixture has 2 probabilities"

test "one mixture's exposure is measured against the safest mixture" {
  game = game_of([[(3, -3), (-1, 1)], [(-2, 2), (1, -1)]])
  row = exposure_of(game, :row, mix("1/2 1/2"))
  expect row == Exposure { worst_reply: 1, worst_payoff: Fraction(0), safe_payoff: Fraction(1, 7) }
  column = exposure_of(game, :column, mix("1/2 1/2"))
  expect column
    == Exposure { worst_reply: 0, worst_payoff: Fraction(-1), safe_payoff: Fraction(-1, 7) }
  expect column.exploitability() == Fraction(6, 7)
  expect exposure_of(game, :row, mix("3/7 4/7")).exploitability() == Fraction(0)
  expect exposure_of(game, :column, mix("1")) fails WrongSize { player: :column, .. }
}

test "where interests aren't opposed, an equilibrium's mixture may not be the safest" {
  expect exposure_of(battle_of_the_sexes(), :row, mix("3/5 2/5")).exploitability() == Fraction(2, 5)
}

// Shows the equilibria, and then whether their list is complete.
fn solved(game: Game) -> List<Text> {
  equilibria = solve(game).equilibria
  shown(equilibria.listed()) + [if equilibria is :complete(_) { "complete" } else { "incomplete" }]
}

expect solved(game_of([[(5, -7)]])) == ["[1] [1] 5 -7", "complete"]
expect solved(rock_paper_scissors()) == ["[1/3, 1/3, 1/3] [1/3, 1/3, 1/3] 0 0", "complete"]

test "pure equilibria come before mixed ones" {
  expect solved(battle_of_the_sexes())
    == ["[1, 0] [1, 0] 3 2", "[0, 1] [0, 1] 2 3", "[3/5, 2/5] [2/5, 3/5] 6/5 6/5", "complete"]
}

test "the prisoner's dilemma is settled by removing choices" {
  game = game_of([[(-1, -1), (-3, 0)], [(0, -3), (-2, -2)]])
  expect solved(game) == ["[0, 1] [0, 1] -2 -2", "complete"]
  expect solve(game).removed == [
    Removal { player: :row, choice: 0, outclassed_by: 1 },
    Removal { player: :column, choice: 0, outclassed_by: 1 },
  ]
}

// This game and the next are from von Stengel's chapter in "Algorithmic Game Theory".
test "the players may have different numbers of choices" {
  expect solved(game_of([[(3, 3), (3, 2)], [(2, 2), (5, 6)], [(0, 3), (6, 1)]])) == [
    "[1, 0, 0] [1, 0] 3 3",
    "[4/5, 1/5, 0] [2/3, 1/3] 3 14/5",
    "[0, 1/3, 2/3] [1/3, 2/3] 4 8/3",
    "complete",
  ]
}

test "a tie that hides a range of equilibria gives its ends, and an incomplete list" {
  expect solved(game_of([[(3, 3), (3, 3)], [(2, 2), (5, 6)], [(0, 3), (6, 1)]])) == [
    "[1, 0, 0] [1, 0] 3 3",
    "[1, 0, 0] [2/3, 1/3] 3 3",
    "[0, 1/3, 2/3] [1/3, 2/3] 4 8/3",
    "incomplete",
  ]
}

test "a player who is indifferent makes the list incomplete" {
  expect solved(game_of([[(1, 0)], [(1, 5)]])) == ["[1, 0] [1] 1 0", "[0, 1] [1] 1 5", "incomplete"]
  expect solved(game_of([[(0, 1), (5, 1)]])) == ["[1] [1, 0] 0 1", "[1] [0, 1] 5 1", "incomplete"]
}

test "a tie that hides nothing leaves the list complete" {
  expect solved(game_of([[(1, 1), (0, 0)], [(0, 0), (0, 0)]]))
    == ["[1, 0] [1, 0] 1 1", "[0, 1] [0, 1] 0 0", "complete"]
}

test "a tie for just one player can leave a complete list of two" {
  expect solved(game_of([[(1, 0), (1, 0)], [(2, 1), (0, 0)], [(0, 1), (2, 0)]]))
    == ["[0, 1, 0] [1, 0] 2 1", "[1, 0, 0] [1/2, 1/2] 1 0", "complete"]
  expect solved(game_of([[(0, 1), (1, 2), (1, 0)], [(0, 1), (0, 0), (0, 2)]]))
    == ["[1, 0] [0, 1, 0] 1 2", "[1/2, 1/2] [1, 0, 0] 0 1", "complete"]
}

test "equilibria that use just the same choices keep the order in which they're reached" {
  lines = solved(game_of([[(3, 0), (0, 0)], [(2, 1), (2, 1)], [(0, 0), (3, 0)]]))
  expect lines.filter(line => line.starts_with("[0, 1, 0]"))
    == ["[0, 1, 0] [1/3, 2/3] 2 1", "[0, 1, 0] [2/3, 1/3] 2 1"]
}
