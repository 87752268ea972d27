// The answer for a game, and the checks that the search's findings pass on their way into it.
import ./assessment { is_stable, outlook }
import ./dominance { Removal }
import ./fraction { Fraction }
import ./game { Game, payoffs_of }
import ./integers { find_largest }
import ./mixture { Mixture }
import ./payoffs { Payoffs }

// A pair of mixtures that neither player wants to leave, and what each receives on average.
pub data Equilibrium {
  row: Mixture,
  column: Mixture,
  row_payoff: Fraction,
  column_payoff: Fraction,
}

// A game's equilibria. The list is never empty.
pub type Equilibria =
  // The game has no others.
  | complete(List<Equilibrium>)
  // Ties give the game infinitely many. These are the extreme ones, and each of the others is a
  // blend of some of them.
  | incomplete(List<Equilibrium>)

pub data Solution {
  equilibria: Equilibria,
  removed: List<Removal>,  // These are in the order in which they were removed.
}

// What a search had found when it stopped early.
pub data Findings {
  // This is the finished list, perhaps with some left out. It isn't empty.
  so_far: List<Equilibrium>,
  removed: List<Removal>,
  is_known_infinite: Bool,  // If this is false, the game may still have infinitely many equilibria.
}

// Returns the equilibria that are listed, whether or not the game has others.
pub fn Equilibria.listed(self) -> [Equilibrium] {
  match self {
    :complete(list) | :incomplete(list) => list
  }
}

// Checks a pair that the search proposed against the whole table, and adds its payoffs.
pub fn confirm(game: Game, row: Mixture, column: Mixture) -> Equilibrium {
  require row.size() == game.rows.size, column.size() == game.columns.size
  claim is_right(result, game)
  claim result.row == row and result.column == column

  row_outlook = outlook(payoffs_of(game, :row), row, column)
  column_outlook = outlook(payoffs_of(game, :column), column, row)
  if not (row_outlook.gain.is_zero() and column_outlook.gain.is_zero()) {
    panic("the search proposes only equilibria")
  }

  Equilibrium { row, column, row_payoff: row_outlook.payoff, column_payoff: column_outlook.payoff }
}

// Makes the answer from all the extreme equilibria, in the order in which the search reached them.
pub fn conclude(
  game: Game,
  take extremes: List<Equilibrium>,
  take removed: List<Removal>,
) -> Solution {
  claim is_permutation(result.equilibria.listed(), old extremes) and result.removed == old removed
  claim result.equilibria.listed().size > 0 and not lists_one_twice(result.equilibria.listed())
  claim (result.equilibria is :incomplete(_)) == share_a_mixture(result.equilibria.listed())

  put_in_order(edit extremes)
  equilibria = classify(extremes)
  if not is_plausible(game, equilibria) { panic("the search finds each extreme equilibrium once") }
  Solution { equilibria, removed }
}

// Makes the findings of a search that stopped, from the extreme equilibria that it has so far.
pub fn gather_findings(take so_far: List<Equilibrium>, take removed: List<Removal>) -> Findings {
  claim is_permutation(result.so_far, old so_far) and result.removed == old removed
  claim not lists_one_twice(result.so_far)
  claim result.is_known_infinite == share_a_mixture(result.so_far)

  put_in_order(edit so_far)
  if has_one_twice(so_far) { panic("the search finds each extreme equilibrium once") }
  is_known_infinite = has_shared_mixture(so_far)
  Findings { so_far, removed, is_known_infinite }
}

// Equilibria that use just the same choices stay in the order that they had.
fn put_in_order(edit list: [Equilibrium]) {
  claim is_permutation(list, old list)

  list.sort_by(found => {
    (rows, columns) = (found.row.choices_in_use(), found.column.choices_in_use())
    (rows.size + columns.size, rows, columns)
  })
}

// Says whether a game's extreme equilibria are all that it has. If two of them have the same
// mixture for one player, every blend of the other's two mixtures makes an equilibrium too. And
// every equilibrium that isn't extreme is a blend of extreme ones that are linked in that way.
pub fn classify(take extremes: List<Equilibrium>) -> Equilibria {
  claim identical(result.listed(), old extremes)
  claim (result is :incomplete(_)) == share_a_mixture(old extremes)

  if has_shared_mixture(extremes) { :incomplete(extremes) } else { :complete(extremes) }
}

// Returns false for a list that can't be right, because the search lost or repeated something. A
// list that passes may still lack some equilibria.
pub fn is_plausible(game: Game, equilibria: Equilibria) -> Bool {
  require equilibria.listed().all(found => {
    found.row.size() == game.rows.size and found.column.size() == game.columns.size
  })

  claim if result {
    equilibria.listed().size > 0 and not lists_one_twice(equilibria.listed())
  }

  claim if equilibria.listed().size % 2 == 1 { result == not lists_one_twice(equilibria.listed()) }

  list = equilibria.listed()
  if list.is_empty() or has_one_twice(list) { return false }

  // An isolated equilibrium that uses every best reply is regular (Jansen, 1981), and a game whose
  // equilibria are all regular has an odd number of them.
  equilibria is :incomplete(_) or list.size % 2 == 1 or list.any(found => {
    leaves_out_a_best_reply(payoffs_of(game, :row), found.row, found.column)
      or leaves_out_a_best_reply(payoffs_of(game, :column), found.column, found.row)
  })
}

fn leaves_out_a_best_reply(payoffs: Payoffs, own: Mixture, opposing: Mixture) -> Bool {
  require own.size() == payoffs.size(), opposing.size() == payoffs.opponent_size

  earnings = payoffs.earnings(opposing)
  best = earnings[find_largest(earnings)]
  any choice in 0..earnings.size { own.weights[choice].is_zero() and earnings[choice] == best }
}

fn has_shared_mixture(list: [Equilibrium]) -> Bool {
  claim result == share_a_mixture(list)

  proof mixtures_compare_by_value(list)
  has_repeat(list.map(found => found.row)) or has_repeat(list.map(found => found.column))
}

fn has_one_twice(list: [Equilibrium]) -> Bool {
  claim result == lists_one_twice(list)

  proof mixtures_compare_by_value(list)
  has_repeat(list.map(found => (found.row, found.column)))
}

fn has_repeat<T: Key + Copy>(items: [T]) -> Bool {
  claim result == any i in 0..items.size {
    any j in 0..i { items[i] == items[j] }
  }

  var seen = Set<T>()
  for at, item in items {
    invariant every other: T { seen.has(other) == items[..at].has(other) }
    invariant every i in 0..at {
      every j in 0..i { items[i] != items[j] }
    }

    if seen.has(item) { return true }
    seen.add(item)
  }

  false
}

// Whether neither player gains by switching to any single choice, and the payoffs are exact.
pub spec fn is_right(found: Equilibrium, game: Game) -> Bool {
  is_stable(game, found.row, found.column)
    and payoffs_of(game, :row).averages(found.row, found.column, found.row_payoff)
    and payoffs_of(game, :column).averages(found.column, found.row, found.column_payoff)
}

pub spec fn share_a_mixture(list: [Equilibrium]) -> Bool {
  any i in 0..list.size {
    any j in 0..i {
      list[i].row.is_same_as(list[j].row) or list[i].column.is_same_as(list[j].column)
    }
  }
}

pub spec fn lists_one_twice(list: [Equilibrium]) -> Bool {
  any i in 0..list.size {
    any j in 0..i {
      list[i].row.is_same_as(list[j].row) and list[i].column.is_same_as(list[j].column)
    }
  }
}

proof fn mixtures_compare_by_value(list: [Equilibrium]) {
  claim every i in 0..list.size {
    every j in 0..i {
      (list[i].row == list[j].row) == list[i].row.is_same_as(list[j].row)
        and (list[i].column == list[j].column) == list[i].column.is_same_as(list[j].column)
    }
  } by {
    list[i].row.equals_by_value(list[j].row)
    list[i].column.equals_by_value(list[j].column)  // The same holds for the other player.
  }
}
