// What's left of a game once the outclassed choices are gone. The start and the search both work
// from this, so it's worked out only once.
import big { Integer }
import ./dominance { Removal, are_the_removals, reduce }
import ./game { Game, Player, payoffs_of }
import ./lines { Line, lines_of }
import ./lists { pick, positions }
import ./mixture { Mixture, in_proportion }
import ./whole { Whole }

// The leader is the player who has fewer choices left, or the row player in a tie. The search
// visits the leader's corners, and the player with fewer choices tends to have far fewer.
pub data ReducedGame { removed: List<Removal>, leader: Side, follower: Side }

// One player's part of a reduced game.
pub data Side {
  player: Player,
  size: Size,  // This counts the removed choices too.
  kept: List<Int>,
  lines: List<Line>,  // These are the kept choices' payoffs.
}

pub fn ReducedGame.new(game: Game) -> ReducedGame {
  claim are_the_removals(game, result.removed)

  reduction = reduce(game)
  rows = positions(reduction.kept_rows, is_kept => is_kept)
  columns = positions(reduction.kept_columns, is_kept => is_kept)
  var leader = Side(game, :row, rows, columns), follower = Side(game, :column, columns, rows)
  if columns.size < rows.size { swap(edit leader, edit follower) }
  ReducedGame { removed: reduction.removed, leader, follower }
}

// Takes the leader's mixture and the follower's, and returns the row player's and the column's.
pub fn ReducedGame.row_first(
  self,
  take leading: Mixture,
  take following: Mixture,
) -> (Mixture, Mixture) {
  if @leader.player is :row { (leading, following) } else { (following, leading) }
}

fn Side.new(game: Game, player: Player, kept: [Int], opposing_kept: [Int]) -> Side {
  payoffs = payoffs_of(game, player)
  amounts = kept.map(choice => pick(payoffs.amounts[choice], opposing_kept))
  Side { player, size: payoffs.size(), kept, lines: lines_of(amounts, payoffs.scale) }
}

// Returns the player's mixture in which these choices have these weights, and the rest have none.
pub fn Side.mixture_of(self, choices: [Int], weights: [Whole]) -> Mixture {
  var amounts = List.filled(@size, Integer.from_int(0))
  for at, choice in choices { amounts[choice] = weights[at].to_integer() }
  in_proportion(amounts)
}
