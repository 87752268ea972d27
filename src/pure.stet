// Finds the equilibria in which each player makes a single choice.
import big { Integer }
import ./game { Game, payoffs_of }
import ./integers { find_largest }
import ./payoffs { Payoffs, value_at }

// Returns each row and column that are best replies to each other, in order.
pub fn pure_equilibria(game: Game) -> List<(Int, Int)> {
  claim every row: Int {
    every column: Int {
      result.has((row, column)) == is_pure_equilibrium(game, row, column)
    }
  }

  row_payoffs = payoffs_of(game, :row)
  column_payoffs = payoffs_of(game, :column)
  (row_best, column_best) = (best_amounts(row_payoffs), best_amounts(column_payoffs))
  var found = List<(Int, Int)>()
  for row in 0..game.rows.size {
    for column in 0..game.columns.size {
      invariant holds_those_before(found, game, row, column)

      if row_payoffs.amounts[row][column].compare(row_best[column]) == 0
          and column_payoffs.amounts[column][row].compare(column_best[row]) == 0 {
        found.push((row, column))
      }
    }
  }

  found
}

// Returns the most that the player can get against each of the opponent's choices.
fn best_amounts(payoffs: Payoffs) -> List<Integer> {
  claim result.size == payoffs.opponent_size
  claim every choice in 0..payoffs.size() {
    every opposing, best in result {
      is_best_reply(payoffs, choice, opposing)
        == (payoffs.amounts[choice][opposing].value() == best.value())
    }
  }

  List.filled_by(payoffs.opponent_size, opposing => {
    amounts = payoffs.amounts.map(line => line[opposing])
    amounts[find_largest(amounts)]
  })
}

// The claims are written in terms of these definitions, which are never compiled.

pub spec fn is_pure_equilibrium(game: Game, row: Int, column: Int) -> Bool {
  is_best_reply(payoffs_of(game, :row), row, column)
    and is_best_reply(payoffs_of(game, :column), column, row)
}

// Whether a list holds just the pure equilibria that come before this cell of the table.
spec fn holds_those_before(found: [(Int, Int)], game: Game, row: Int, column: Int) -> Bool {
  every i: Int {
    every j: Int {
      found.has((i, j))
        == (is_pure_equilibrium(game, i, j) and (i < row or (i == row and j < column)))
    }
  }
}

// Whether the player has this choice, and no other pays more against the opponent's.
spec fn is_best_reply(payoffs: Payoffs, choice: Int, opposing: Int) -> Bool {
  0 <= choice < payoffs.amounts.size and every line in payoffs.amounts {
    value_at(line, opposing) <= value_at(payoffs.amounts[choice], opposing)
  }
}
