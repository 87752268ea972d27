// Removes the choices that are always worse than another (iterated strict dominance).
import big { Integer }
import ./assessment { is_stable }
import ./game { Game, Player, payoffs_of }
import ./mixture { Mixture, sum_of }
import ./payoffs { Payoffs, value_at }

part proofs/dominance

// A choice paid strictly less than another, against everything that the opponent had left.
pub data Removal { player: Player, choice: Int, outclassed_by: Int }

// Which choices are left, and how the others went, in order.
pub data Reduction { kept_rows: List<Bool>, kept_columns: List<Bool>, removed: List<Removal> }

// For each of a player's choices and each rival to it, the opponent's choice against which the
// rival last failed to pay more. Their next comparison starts there, so that all the turns together
// go through their payoffs only twice. A wrong bookmark would only cost time.
type Bookmarks { lines: List<List<Int>> }

// Rivals share bookmarks if there are more than this many for each of the opponent's choices. That
// keeps the memory in proportion to the table, and such a game has few turns and short lines.
const bookmarks_per_payoff = 16

fn Bookmarks.new(payoffs: Payoffs) -> Bookmarks {
  count = min(payoffs.size(), bookmarks_per_payoff * payoffs.opponent_size)
  Bookmarks { lines: List.filled(payoffs.size(), List.filled(count, 0)) }
}

// Removing one player's choice may leave one of the other's outclassed, so the players take turns,
// until neither has anything to remove.
pub fn reduce(game: Game) -> Reduction {
  claim result.kept_rows.size == game.rows.size and result.kept_columns.size == game.columns.size
  claim loses_no_equilibrium(game, result.kept_rows, result.kept_columns)
  claim is_left(result.kept_rows, :row, result.removed)
  claim is_left(result.kept_columns, :column, result.removed)
  claim are_outclassed(game, result.removed) and leaves_none_outclassed(game, result.removed)

  var rows = List.filled(game.rows.size, true), columns = List.filled(game.columns.size, true)
  var removed = List<Removal>()
  var row_marks = Bookmarks(payoffs_of(game, :row))
  var column_marks = Bookmarks(payoffs_of(game, :column))
  loop {
    // The prover can find these by itself, but they show what each turn keeps true.
    invariant loses_no_equilibrium(game, rows, columns)
    invariant is_left(rows, :row, removed) and is_left(columns, :column, removed)
    invariant are_outclassed(game, removed)
    decreases rows.count(is_kept => is_kept) + columns.count(is_kept => is_kept)

    remove_outclassed(game, :row, edit rows, columns, edit removed, edit row_marks)
    count = removed.size
    remove_outclassed(game, :column, edit columns, rows, edit removed, edit column_marks)
    if removed.size == count { break }
  }

  Reduction { kept_rows: rows, kept_columns: columns, removed }
}

fn remove_outclassed(
  game: Game,
  player: Player,
  edit kept: [Bool],
  opposing_kept: [Bool],
  edit removed: List<Removal>,
  edit bookmarks: Bookmarks,
) {
  require kept.size == payoffs_of(game, player).size()
  require opposing_kept.size == payoffs_of(game, player).opponent_size
  proved require is_left(kept, player, removed)
    and is_left(opposing_kept, opponent(player), removed)
  proved require are_outclassed(game, removed)
  claim is_left(kept, player, removed) and is_left(opposing_kept, opponent(player), removed)
  claim are_outclassed(game, removed)
  claim none_outclassed_before(kept.size, payoffs_of(game, player), kept, opposing_kept)
  claim loses_no_reply(payoffs_of(game, player), old kept, kept, opposing_kept)
  claim removed.size > (old removed).size
    or (kept == old kept and removed.size == (old removed).size)
  claim kept.count(is_kept => is_kept) + removed.size
    == (old kept).count(is_kept => is_kept) + (old removed).size

  payoffs = payoffs_of(game, player)
  for choice in 0..kept.size {
    // One pass is enough, since removing a choice never leaves another of the player's outclassed.
    invariant none_outclassed_before(choice, payoffs, kept, opposing_kept)

    if not kept[choice] { continue }
    outclassed_by =
      find_better(payoffs, choice, kept, opposing_kept, edit bookmarks.lines[choice]) else continue
    prove every own: Mixture {
      every opposing: Mixture {
        if is_reply(payoffs, own, opposing, opposing_kept) { value_at(own.weights, choice) == 0 }
      }
    } by {
      outclassed_choice_is_unused(payoffs, own, opposing, opposing_kept, outclassed_by, choice)
    }

    kept[choice] = false
    removed.push(Removal { player, choice, outclassed_by })
  }
}

// Returns the first of the kept choices that outclasses this one.
fn find_better(
  payoffs: Payoffs,
  choice: Int,
  kept: [Bool],
  opposing_kept: [Bool],
  edit bookmarks: [Int],
) -> Int? {
  require 0 <= choice < kept.size,
    kept.size == payoffs.size(),
    opposing_kept.size == payoffs.opponent_size
  claim if result is some(better) {
    outclasses(payoffs, better, choice, opposing_kept) and kept[better]
  } else {
    every other in 0..kept.size {
      not (kept[other] and outclasses(payoffs, other, choice, opposing_kept))
    }
  }

  line = payoffs.amounts[choice]
  for other, other_line in payoffs.amounts {
    if not kept[other] { continue }
    edit bookmark = bookmarks[other % bookmarks.size]
    bookmark = find_no_more(other_line, line, opposing_kept, bookmark) else return other
  }

  none
}

// Returns a kept position where `rival` is no more than `line`. It looks from `start` on, and then
// before `start`.
fn find_no_more(rival: [Integer], line: [Integer], kept: [Bool], start: Int) -> Int? {
  require rival.size == kept.size, line.size == kept.size, 0 <= start < kept.size
  claim (result is none) == every j in 0..kept.size {
    if kept[j] { rival[j].value() > line[j].value() }
  }

  for j in start..kept.size {
    if kept[j] and rival[j].compare(line[j]) <= 0 { return j }
  }

  for j in 0..start {
    if kept[j] and rival[j].compare(line[j]) <= 0 { return j }
  }

  none
}

// The claims are written in terms of these definitions, which are never compiled.

// Whether every equilibrium of the game uses only the kept choices.
pub spec fn loses_no_equilibrium(game: Game, rows: [Bool], columns: [Bool]) -> Bool {
  every row: Mixture {
    every column: Mixture {
      if is_stable(game, row, column) { keeps_to(row, rows) and keeps_to(column, columns) }
    }
  }
}

pub spec fn keeps_to(mixture: Mixture, kept: [Bool]) -> Bool {
  every choice in 0..kept.size { kept[choice] or value_at(mixture.weights, choice) == 0 }
}

// Whether just the outclassed choices were removed, and no equilibrium uses one of them.
pub spec fn are_the_removals(game: Game, removed: [Removal]) -> Bool {
  are_outclassed(game, removed) and leaves_none_outclassed(game, removed) and every row: Mixture {
    every column: Mixture {
      if is_stable(game, row, column) {
        every removal in removed { is_unused(removal, row, column) }
      }
    }
  }
}

// Whether each removal was right when it was made.
pub spec fn are_outclassed(game: Game, removed: [Removal]) -> Bool {
  every at, removal in removed {
    is_outclassed(game, removal.player, removal.choice, removal.outclassed_by, removed[..at])
  }
}

pub spec fn leaves_none_outclassed(game: Game, removed: [Removal]) -> Bool {
  every player: Player {
    every worse: Int {
      every better: Int { not is_outclassed(game, player, worse, better, removed) }
    }
  }
}

// Whether both of a player's choices are still there, and the better one pays strictly more against
// each choice that the opponent has left.
pub spec fn is_outclassed(
  game: Game,
  player: Player,
  worse: Int,
  better: Int,
  removed: [Removal],
) -> Bool {
  payoffs = payoffs_of(game, player)
  0 <= worse < payoffs.size()
    and 0 <= better < payoffs.size()
    and not is_removed(player, worse, removed)
    and not is_removed(player, better, removed)
    and every j in 0..payoffs.opponent_size {
      is_removed(opponent(player), j, removed)
        or value_at(payoffs.amounts[better], j) > value_at(payoffs.amounts[worse], j)
    }
}

pub spec fn is_removed(player: Player, choice: Int, removed: [Removal]) -> Bool {
  any removal in removed { removal.player == player and removal.choice == choice }
}

// Whether `kept` marks just those of a player's choices that weren't removed.
pub spec fn is_left(kept: [Bool], player: Player, removed: [Removal]) -> Bool {
  every choice, is_kept in kept { is_kept == not is_removed(player, choice, removed) }
}

spec fn opponent(player: Player) -> Player {
  if player is :row { :column } else { :row }
}

pub spec fn is_unused(removal: Removal, row: Mixture, column: Mixture) -> Bool {
  match removal.player {
    :row => value_at(row.weights, removal.choice) == 0
    :column => value_at(column.weights, removal.choice) == 0
  }
}
