// The calls whose work and memory test/costs.sh compares.
import equilibria {
  Fraction, Game, Mixture, Player, exposure_of, round_to_turns, solve, solve_within,
}
import random
import /src/dominance { reduce }
import ./helpers { Listing, duel_payoff, game_by, game_of_fractions }

// The order in which a player's choices are listed.
pub type Order = rising | falling | shuffled

// Each player wants to bid just under the other, so the bids are removed a few at a time, from the
// top. Each may split a unit into 1, 2 or 3 parts, and a finer bid may never be a best reply.
pub fn unravel(highest: Size, row_parts: Int, column_parts: Int, order: Order) {
  var rng = random.new(1)
  rows = bids(highest, row_parts, order, edit rng)
  columns = bids(highest, column_parts, order, edit rng)
  game = game_by(rows.size, columns.size, (i, j) => {
    (-(rows[i] - columns[j] + 6).abs(), -(columns[j] - rows[i] + 6).abs())
  })

  if solve(game).removed.size != rows.size + columns.size - 2 { panic("one bid each is left") }
}

// Returns the bids in sixths.
fn bids(highest: Size, parts: Int, order: Order, edit rng: random.Rng) -> List<Int> {
  positions(highest * parts, order, edit rng).map(at => at * 6 / parts)
}

fn positions(count: Size, order: Order, edit rng: random.Rng) -> List<Int> {
  var all = List.filled_by(count, at => at)
  match order {
    :rising => {}
    :falling => all.reverse()
    :shuffled => rng.shuffle(edit all)
  }

  all
}

// Whether each of a player's choices has the same denominators as the others, or its own.
pub type Denominators = same | own

pub fn solve_rates(size: Size, per_choice: Size, denominators: Denominators, seed: Int) {
  _ = solve(rates(size, per_choice, denominators, seed))
}

pub fn measure_rates(size: Size, per_choice: Size, denominators: Denominators, seed: Int) {
  game = rates(size, per_choice, denominators, seed)
  _ = exposure_of(game, :row, Mixture.even(size))
  _ = exposure_of(game, :column, Mixture.even(size))
}

// Draws payoffs from -1 to 1. Each choice's payoffs have `per_choice` denominators, which are near
// a million, so a seed draws nearly the same values whatever they are.
fn rates(size: Size, per_choice: Size, denominators: Denominators, seed: Int) -> Game {
  var rng = random.new(seed)
  step = if denominators is :own { per_choice } else { 0 }
  cells = List.filled_by(size, i => List.filled_by(size, j => {
    (rate(i * step + j % per_choice, edit rng), rate(j * step + i % per_choice, edit rng))
  }))

  game_of_fractions(cells)
}

fn rate(offset: Int, edit rng: random.Rng) -> Fraction {
  Fraction(rng.between(-1_000_000, 1_000_000), 1_000_000 + offset)
}

// Games that no search would finish. In the first, one mixture is in billions of equilibria.
pub type Large = indifferent | opposed | opposed_with_ties | hiding

// Does the start of a 50 by 50 game, and then takes some steps, in parts of the same size.
pub fn take_steps(kind: Large, parts: Size, steps_per_part: Size) {
  var rng = random.new(1)
  game = game_by(50, 50, (i, j) => match kind {
    :indifferent => (Int(i == j), 0)
    :opposed => zero_sum(rng.below(100))
    :opposed_with_ties => zero_sum(rng.below(3))
    :hiding => zero_sum(if i == j { 1 + rng.below(99) } else { 0 })
  })

  var attempt = solve_within(game, 0)
  for _ in 0..parts { attempt.resume(steps_per_part) }
  if attempt.steps() != parts * steps_per_part { panic("the search uses its whole limit") }
  _ = attempt.outcome()
}

fn zero_sum(payoff: Int) -> (Int, Int) { (payoff, -payoff) }

// Tables with a pattern, which can make a path far longer than a random table's, and two without.
pub type Contest = circle | alternating | duel | distance | bidding | tournament | drawn

pub fn start_contest(kind: Contest, size: Size, order: Order) {
  _ = solve_within(contest(kind, size, order), 0)
}

pub fn reduce_and_measure_contest(kind: Contest, size: Size, order: Order) {
  game = contest(kind, size, order)
  _ = reduce(game)
  _ = exposure_of(game, :row, Mixture.even(size))
  _ = exposure_of(game, :column, Mixture.even(size))
}

// The two payoffs add up to the same total in every cell. It's drawn, and has a denominator that
// only the column player's payoffs share.
fn contest(kind: Contest, size: Size, order: Order) -> Game {
  var rng = random.new(size)
  total = Fraction(rng.between(-100, 100), 7)
  choices = positions(size, order, edit rng)
  cells = choices.map(i => choices.map(j => {
    payoff = Fraction(match kind {
      :circle => Listing.circle.lead(size, i, j)
      :alternating => Listing.alternating.lead(size, i, j)
      :duel => duel_payoff(size, i, j)
      :distance => (i - j).abs()
      :bidding => if i >= j { size - i + j } else { j - i }
      :tournament => rng.between(-1, 1)
      :drawn => rng.below(100)
    })

    (payoff, total.sub(payoff))
  }))

  game_of_fractions(cells)
}

// Does the start of rock, paper, scissors, in which each player's payoffs are drawn separately.
pub fn start_gestures(count: Size, listing: Listing, order: Order, seed: Int) {
  var rng = random.new(seed)
  (row_pays, column_pays) = (gesture_payoffs(edit rng), gesture_payoffs(edit rng))
  gestures = positions(count, order, edit rng)
  game = game_by(count, count, (i, j) => {
    lead = listing.lead(count, gestures[i], gestures[j])
    (row_pays[1 - lead], column_pays[1 + lead])
  })

  _ = solve_within(game, 0)
}

fn gesture_payoffs(edit rng: random.Rng) -> [Int; 3] {
  win = rng.between(3, 9)
  [win, rng.between(1, win - 1), 0]
}

// One player picks one of a few outcomes. The other has many drawn forecasts of their chances, each
// listed `copies` times, and pays the squared error. So none is outclassed, and the list is short.
pub fn solve_narrow(few: Size, many: Size, copies: Size, forecaster: Player, order: Order) {
  var rng = random.new(1)
  forecasts = List.filled_by(many, _ => chances(few, edit rng)).sorted()
  errors = positions(many * copies, order, edit rng).map(at => List.filled_by(few, outcome => {
    forecast = forecasts[at / copies]
    forecast.sum(chance => chance.pow(2)) + 100_000 * (100_000 - 2 * forecast[outcome])
  }))

  _ = solve(match forecaster {
    :row => game_by(errors.size, few, (i, j) => zero_sum(-errors[i][j]))
    :column => game_by(few, errors.size, (i, j) => zero_sum(errors[j][i]))
  })
}

// Draws chances that add up to 100,000.
fn chances(count: Size, edit rng: random.Rng) -> List<Int> {
  cuts = (List.filled_by(count - 1, _ => rng.below(100_000)) + [0, 100_000]).sorted()
  List.filled_by(count, at => cuts[at + 1] - cuts[at])
}

// Rounds a mixture whose probabilities are drawn at random.
pub fn round_random(size: Size, turns: Int) {
  var rng = random.new(1)
  odds = List.filled_by(size, _ => 1 + rng.below(1_000_000))
  total = odds.sum()
  _ = round_to_turns(Mixture(odds.map(part => Fraction(part, total))), turns)
}
