// The start: the equilibria that an attempt lists before its search has taken any step.
import big { Integer }
import ./game { Game, payoffs_of }
import ./mixture { Mixture }
import ./payoffs { Payoffs, value_at }
import ./pure { is_pure_equilibrium, pure_equilibria }
import ./reduced { ReducedGame }
import ./solution { Equilibrium, confirm, is_right }
import ./tableau { lemke_howson_weights, minimax_weights }

// Returns every pure equilibrium, or one mixed equilibrium if there's none.
pub fn find_start(game: Game, reduced: ReducedGame) -> List<Equilibrium> {
  claim result.size > 0 and lists_every_pure_one(result, game)
  claim every found in result { is_right(found, game) }

  pure = confirm_pure(game)
  if not pure.is_empty() { return pure }
  (row, column) = propose_equilibrium(game, reduced)
  [confirm(game, row, column)]
}

fn confirm_pure(game: Game) -> List<Equilibrium> {
  claim lists_every_pure_one(result, game)
  claim every found in result { is_right(found, game) }

  cells = pure_equilibria(game)
  list = cells.map(((row, column)) => {
    confirm(game, Mixture.only(row, game.rows.size), Mixture.only(column, game.columns.size))
  })

  prove every at, cell in cells {
    always_makes(list[at].row, cell.0) and always_makes(list[at].column, cell.1)
  }

  list
}

// Returns the row and column mixtures of one of the equilibria that the search will reach.
fn propose_equilibrium(game: Game, reduced: ReducedGame) -> (Mixture, Mixture) {
  leader = reduced.leader
  follower = reduced.follower
  (leading, following) = if has_constant_sum(game, reduced) {
    // What one player gains the other loses, so their safest mixtures are in equilibrium. The
    // simplex method finds those directly, where a path may wander for exponentially long. The
    // steepest edges would be slower than the path on some tables, and could list other mixtures.
    minimax_weights(leader.lines, :most_gain)
  } else {
    lemke_howson_weights(leader.lines, follower.lines)
  }

  reduced.row_first(
    leader.mixture_of(leader.kept, leading),
    follower.mixture_of(follower.kept, following),
  )
}

// Whether the two payoffs add up to the same total wherever the kept choices meet.
fn has_constant_sum(game: Game, reduced: ReducedGame) -> Bool {
  leader = reduced.leader
  follower = reduced.follower
  first = payoffs_of(game, leader.player)
  second = payoffs_of(game, follower.player)
  total = scaled_total(first, leader.kept[0], second, follower.kept[0])
  leader.kept.all(i => follower.kept.all(j => scaled_total(first, i, second, j) == total))
}

// Returns the sum of the two payoffs where the first player's choice i meets the second's choice j,
// times both players' scales.
fn scaled_total(first: Payoffs, i: Int, second: Payoffs, j: Int) -> Integer {
  first.amounts[i][j].mul(second.scale).add(second.amounts[j][i].mul(first.scale))
}

pub spec fn lists_every_pure_one(list: [Equilibrium], game: Game) -> Bool {
  every row: Int {
    every column: Int {
      if is_pure_equilibrium(game, row, column) {
        any found in list {
          always_makes(found.row, row) and always_makes(found.column, column)
        }
      }
    }
  }
}

spec fn always_makes(mixture: Mixture, choice: Int) -> Bool {
  value_at(mixture.weights, choice) == mixture.total.value()
}
