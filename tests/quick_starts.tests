// Simple games with no pure equilibrium, which a limit of 0 should answer at once.
import equilibria { Equilibrium, Fraction, Game, Mixture, solve_within }
import ./helpers {
  Listing, duel_payoff, findings_of, game_by, game_of, game_of_fractions, shown, solution_of,
}

// The payoffs are for a win, a draw and a loss.
fn gestures(count: Size, listing: Listing, payoffs: [Int; 3]) -> Game {
  game_by(count, count, (i, j) => {
    lead = listing.lead(count, i, j)
    (payoffs[1 - lead], payoffs[1 + lead])
  })
}

fn all_even(count: Size, payoff: Fraction) -> Equilibrium {
  even = Mixture.even(count)
  Equilibrium { row: even, column: even, row_payoff: payoff, column_payoff: payoff }
}

test "with many gestures in a circle, both start by making each equally often" {
  count = each(49, 101)
  attempt = solve_within(gestures(count, :circle, [1, 0, -1]), 0)
  expect attempt.steps() == 0 and findings_of(attempt).removed.is_empty()
  expect findings_of(attempt).so_far == [all_even(count, Fraction(0))]
}

test "so they do in the other usual order, when a win pays 2 and a draw 1" {
  expect findings_of(solve_within(gestures(49, :alternating, [2, 1, 0]), 0)).so_far
    == [all_even(49, Fraction(1))]
}

test "49 gestures start when a win pays 3 and a draw 1, though the totals differ" {
  expect findings_of(solve_within(gestures(49, :circle, [3, 1, 0]), 0)).so_far.size == 1
}

test "with 7 such gestures, making each equally often is the only equilibrium" {
  var attempt = solve_within(gestures(7, :circle, [3, 1, 0]), 0)
  attempt.resume(1_000_000)
  expect attempt.outcome() is :finished(solution)
    and solution.equilibria == :complete([all_even(7, Fraction(10, 7))])
}

test "a silent duel with 101 times to fire starts with a mixture that pays 0" {
  n = 101
  cells = List.filled_by(n, i => List.filled_by(n, j => {
    (Fraction(duel_payoff(n, i, j), n * n), Fraction(-duel_payoff(n, i, j), n * n))
  }))

  findings = findings_of(solve_within(game_of_fractions(cells), 0))
  [found] = findings.so_far else panic("there should be one")
  expect findings.removed.size == 36
  expect found.row.choices_in_use().size > 1 and found.column.choices_in_use().size > 1
  expect (found.row_payoff, found.column_payoff) == (Fraction(0), Fraction(0))
}

test "matching pennies starts with just one copy of a repeated column, and never a blend" {
  game = game_of([[(1, -1), (1, -1), (-1, 1)], [(-1, 1), (-1, 1), (1, -1)]])
  both: List<Text> = ["[1/2, 1/2] [1/2, 0, 1/2] 0 0", "[1/2, 1/2] [0, 1/2, 1/2] 0 0"]
  var attempt = solve_within(game, 0)
  expect shown(findings_of(attempt).so_far) is [first] and both.has(first)

  attempt.resume(1_000_000)
  expect solution_of(attempt).equilibria is :incomplete(list) and shown(list) == both
}
