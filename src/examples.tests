// Games and shorthands that several files' tests use.
import ./fraction { Fraction }
import ./game { Game }
import ./mixture { Mixture }

// Makes a game whose rows are named r0, r1 and so on, and whose columns are c0, c1 and so on.
pub fn game_of(cells: [List<(Int, Int)>]) -> Game {
  rows = List.filled_by(cells.size, i => "r{i}")
  columns = List.filled_by(cells[0].size, j => "c{j}")
  Game.of_ints(rows, columns, cells) catch error { panic("{error}") }
}

// Reads a mixture such as "1/3 0 2/3".
pub fn mix(text: Str) -> Mixture {
  probabilities = text.words().map(word => Fraction.parse(word) else panic("not a fraction"))
  Mixture(probabilities) catch error { panic("{error}") }
}

pub fn rock_paper_scissors() -> Game {
  game_of([[(0, 0), (-1, 1), (1, -1)], [(1, -1), (0, 0), (-1, 1)], [(-1, 1), (1, -1), (0, 0)]])
}

pub fn battle_of_the_sexes() -> Game { game_of([[(3, 2), (0, 0)], [(0, 0), (2, 3)]]) }
