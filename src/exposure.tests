import /tests/helpers { game_of, mix }
import ./game { payoffs_of }

test "a safe payoff is confirmed only if both mixtures are the best there are" {
  game = game_of([[(3, 0), (-1, 0)], [(-2, 0), (1, 0)]])
  payoffs = payoffs_of(game, :row)
  expect confirm_minimax(payoffs, mix("3/7 4/7"), mix("2/7 5/7")) == Fraction(1, 7)
  expect confirm_minimax(payoffs, mix("1/2 1/2"), mix("2/7 5/7")) is none
  expect confirm_minimax(payoffs, mix("3/7 4/7"), mix("1/2 1/2")) is none
}
