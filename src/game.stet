// A game: each player's choices, and what both receive for every pairing.
import ./fraction { Fraction }
import ./mixture { Mixture }
import ./payoffs { Payoffs }

// One player picks a row of the table, and the other picks a column.
pub type Player = row | column

pub type Game {
  pub readonly rows: List<Text>,
  pub readonly columns: List<Text>,
  row_payoffs: Payoffs,
  column_payoffs: Payoffs,
}
  claim @row_payoffs.size() == @rows.size and @row_payoffs.opponent_size == @columns.size
  claim @column_payoffs.size() == @columns.size and @column_payoffs.opponent_size == @rows.size

pub type GameError =
  | no_choices(Player)
  | repeated_choice(Player, Text)
  | wrong_row_count(Int)  // This is how many rows the table has.
  | wrong_row_size(Int)   // This is the position of the row.

pub GameError is Shown {
  fn text(self) -> Text {
    match self {
      :no_choices(player) => "the {player.name} player has no choices"
      :repeated_choice(player, name) => "the {player.name} player has two choices named \"{name}\""
      :wrong_row_count(count) => "the table needs one row for each row choice, and has {count}"
      :wrong_row_size(row) => "the row at index {row} needs one cell for each column choice"
    }
  }
}

// Makes a game from the names of each player's choices, and a table in which cells[i][j] is what
// the row player and the column player receive when row i meets column j. More is better for both.
pub fn Game.new(rows: [Text], columns: [Text], cells: [List<(Fraction, Fraction)>]) -> Game
    fails GameError {
  claim succeeds == (are_choices(rows) and are_choices(columns) and fits(cells, rows, columns))
  claim if succeeds { result.rows == rows and result.columns == columns }
  claim if succeeds {
    every i, line in cells {
      every j, cell in line {
        payoffs_of(result, :row).pays(i, j, cell.0)
          and payoffs_of(result, :column).pays(j, i, cell.1)
      }
    }
  }

  check_choices(:row, rows)
  check_choices(:column, columns)
  if cells.size != rows.size { fail :wrong_row_count(cells.size) }
  if cells.find_where(line => line.size != columns.size) is some(row) { fail :wrong_row_size(row) }

  Game {
    rows,
    columns,
    row_payoffs: Payoffs(cells.map(line => line.map(cell => cell.0))),
    column_payoffs: Payoffs(List.filled_by(columns.size, j => cells.map(line => line[j].1))),
  }
}

// The same as `Game.new`, for payoffs that are whole numbers.
pub fn Game.of_ints(rows: [Text], columns: [Text], cells: [List<(Int, Int)>]) -> Game
    fails GameError {
  claim succeeds == (are_choices(rows) and are_choices(columns) and fits(cells, rows, columns))
  claim if succeeds { result.rows == rows and result.columns == columns }
  claim if succeeds {
    every i, line in cells {
      every j, cell in line {
        payoffs_of(result, :row).pays_whole(i, j, cell.0)
          and payoffs_of(result, :column).pays_whole(j, i, cell.1)
      }
    }
  }

  Game(rows, columns, cells.map(line => line.map(cell => (Fraction(cell.0), Fraction(cell.1)))))
}

// Two choices with one name are refused because nobody could tell them apart in an answer.
fn check_choices(player: Player, names: [Text]) fails GameError {
  claim succeeds == are_choices(names)

  if names.is_empty() { fail :no_choices(player) }
  var seen = Set<Text>()
  for at, name in names {
    invariant every other: Text { seen.has(other) == names[..at].has(other) }

    if seen.has(name) { fail :repeated_choice(player, name) }
    seen.add(name)
  }
}

// Returns the names of a player's choices.
pub fn Game.choices(self, player: Player) -> [Text] {
  claim result == if player is :row { @rows } else { @columns }

  match player {
    :row => @rows
    :column => @columns
  }
}

// Names the choices that a player's mixture uses, as in "Left 1/3, Right 2/3".
pub fn Game.describe(self, player: Player, mixture: Mixture) -> Text {
  require mixture.size() == @choices(player).size

  names = @choices(player)
  mixture.choices_in_use().map(choice => "{names[choice]} {mixture.probability(choice)}").join(", ")
}

// This isn't a method, so that the package's users don't see it.
pub fn payoffs_of(game: Game, player: Player) -> read Payoffs {
  match player {
    :row => game.row_payoffs
    :column => game.column_payoffs
  }
}

// Whether there's at least one name, and no two are the same.
pub spec fn are_choices(names: [Text]) -> Bool {
  names.size > 0 and every i in 0..names.size {
    every j in 0..i { names[i] != names[j] }
  }
}

// Whether the table has just one cell for each pairing.
pub spec fn fits<Cell: Exact>(cells: [List<Cell>], rows: [Text], columns: [Text]) -> Bool {
  cells.size == rows.size and every line in cells { line.size == columns.size }
}
