// Finds the equilibria in which each player makes a single choice.
import big { Integer }
import ./assessment { find_largest }
import ./game { Game, payoffs_of }
import ./payoffs { Payoffs }

// Returns each row and column that are best replies to each other, in order.
pub fn pure_equilibria(game: Game) -> List<(Int, Int)> {
  row_payoffs = payoffs_of(game, :row)
  column_payoffs = payoffs_of(game, :column)
  (row_best, column_best) = (best_amounts(row_payoffs), best_amounts(column_payoffs))
  var found = List<(Int, Int)>()
  for row in 0..game.rows.size {
    for column in 0..game.columns.size {
      if row_payoffs.amounts[row][column].compare(row_best[column]) == 0
          and column_payoffs.amounts[column][row].compare(column_best[row]) == 0 {
        found.push((row, column))
      }
    }
  }

  found
}

// Returns the most that the player can get against each of the opponent's choices.
fn best_amounts(payoffs: Payoffs) -> List<Integer> {
  List.filled_by(payoffs.opponent_size, opposing => {
    amounts = payoffs.amounts.map(line => line[opposing])
    amounts[find_largest(amounts)]
  })
}
