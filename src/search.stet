// Searches the sets of choices in use for the extreme equilibria, which are those that aren't a
// blend of others.
//
// Most sets of choices can't be in use, so the search doesn't try them all. In an extreme
// equilibrium, each mixture is a corner of the region that the other player's payoffs make. So it
// visits the corners for one player, the *leader*, and at each of them looks for the mixtures of
// the *follower's* best replies that would keep the leader there.
import big { Integer }
import ./dominance { Reduction }
import ./fraction { Fraction }
import ./game { Game, payoffs_of }
import ./lines { Line, lines_of }
import ./mixture { Mixture, in_proportion }
import ./payoffs { Payoffs }
import ./tableau { Corner, Tableau }
import ./whole { Whole }

// One player's part of the game, once the outclassed choices are gone.
type Side {
  size: Size,  // This counts the removed choices too.
  kept: List<Int>,
  lines: List<Line>,  // These are the kept choices' payoffs.
}

// Returns the row player's and the column player's mixture in each extreme equilibrium.
pub fn extreme_equilibria(game: Game, reduction: Reduction) -> List<(Mixture, Mixture)> {
  rows = positions(reduction.kept_rows, is_kept => is_kept)
  columns = positions(reduction.kept_columns, is_kept => is_kept)
  row_side = Side(payoffs_of(game, :row), rows, columns)
  column_side = Side(payoffs_of(game, :column), columns, rows)

  // The player with fewer choices tends to have far fewer corners.
  if rows.size <= columns.size {
    search(row_side, column_side)
  } else {
    search(column_side, row_side).map(((column, row)) => (row, column))
  }
}

fn search(leader: Side, follower: Side) -> List<(Mixture, Mixture)> {
  var found = List<(Mixture, Mixture)>()
  no_goal = List.filled(leader.kept.size, Whole.small(0))
  for corner in Tableau(follower.lines, no_goal).best_corners() {
    in_use = positions(corner.weights, weight => not weight.is_zero())
    if in_use.is_empty() { continue }

    replies = corner.tight_lines
    for answer in answers(leader, in_use, replies) {
      found.push(
        (
          mixture_of(leader.size, leader.kept, corner.weights),
          mixture_of(follower.size, pick(follower.kept, replies), answer.weights),
        )
      )
    }
  }

  found
}

// Returns the extreme mixtures of `replies` to which each of the leader's choices in use is a best
// reply. No line is ever above its limit, so theirs are all tight just where their sum is.
fn answers(leader: Side, in_use: [Int], replies: [Int]) -> List<Corner> {
  var goal = List.filled(replies.size, Whole.small(0)), limit = Whole.small(0)
  for choice in in_use {
    line = leader.lines[choice]
    for at, reply in replies { goal[at] = goal[at].add(line.amounts[reply]) }
    limit = limit.add(line.limit)
  }

  // Most sets of choices fail even without the leader's other lines, which is quicker to find out.
  target = Fraction.of_big(limit.to_integer(), Integer.from_int(1))
  var trial = Tableau(in_use.map(choice => leader.lines[choice].pick(replies)), goal)
  if trial.maximize() != target { return [] }

  var tableau = Tableau(leader.lines.map(line => line.pick(replies)), goal)
  if tableau.maximize() != target { return [] }
  tableau.best_corners().list()
}

fn Side.new(payoffs: Payoffs, kept: [Int], opposing_kept: [Int]) -> Side {
  amounts = kept.map(choice => pick(payoffs.amounts[choice], opposing_kept))
  Side { size: payoffs.size(), kept, lines: lines_of(amounts, payoffs.scale) }
}

// Returns the mixture of `size` choices in which these have these weights, and the rest have none.
fn mixture_of(size: Size, choices: [Int], weights: [Whole]) -> Mixture {
  var amounts = List.filled(size, Integer.from_int(0))
  for at, choice in choices { amounts[choice] = weights[at].to_integer() }
  in_proportion(amounts)
}

fn pick<T: Copy>(items: [T], wanted: [Int]) -> List<T> { wanted.map(at => items[at]) }

fn positions<T>(items: [T], is_wanted: fn(T) -> Bool) -> List<Int> {
  var found = List<Int>()
  for at, item in items {
    if is_wanted(item) { found.push(at) }
  }

  found
}
