// The calls whose work test/costs.sh compares.
import equilibria { solve }
import random
import ./larger_games { game_by }

// The order in which a player's bids are listed.
pub type Order = rising | falling | shuffled

// Each player wants to bid just under the other, so the bids are removed a few at a time, from the
// top. Each may split a unit into 1, 2 or 3 parts, and a finer bid may never be a best reply.
pub fn unravel(highest: Size, row_parts: Int, column_parts: Int, order: Order) {
  var rng = random.new(1)
  rows = bids(highest, row_parts, order, edit rng)
  columns = bids(highest, column_parts, order, edit rng)
  game = game_by(rows.size, columns.size, (i, j) => {
    (-(rows[i] - columns[j] + 6).abs(), -(columns[j] - rows[i] + 6).abs())
  })

  if solve(game).removed.size != rows.size + columns.size - 2 { panic("one bid each is left") }
}

// Returns the bids in sixths.
fn bids(highest: Size, parts: Int, order: Order, edit rng: random.Rng) -> List<Int> {
  var all = List.filled_by(highest * parts, at => at * 6 / parts)
  match order {
    :rising => {}
    :falling => all.reverse()
    :shuffled => rng.shuffle(edit all)
  }

  all
}
