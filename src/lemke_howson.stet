// Finds one equilibrium by following a path through both players' regions (Lemke and Howson).
//
// A choice has a weight in its own player's Tableau and a slack in the other's, and each of the two
// is the other's *partner*. Two corners are in equilibrium if one of every two partners is 0, since
// then each choice is unused or a best reply. That holds where all the weights are 0. The path
// raises one weight from there, and then always the partner of the variable that has just fallen
// to 0. The lexicographic rule leaves it just one way on, so it can't come back, and has to end.
part of tableau

// The path depends on the order of the choices, and an order with a pattern can make it
// exponentially longer than most others do. So a long path gets a rival, through the choices
// shuffled. The rival moves once for this many of the path's, so it adds little where it loses.
const moves_per_rival_move = 4

// Takes each player's lines, and returns each one's weights in an extreme equilibrium.
pub fn lemke_howson_weights(
  first_lines: [Line],
  second_lines: [Line],
) -> (List<Whole>, List<Whole>) {
  var first_order = List.filled_by(first_lines.size, choice => choice)
  var second_order = List.filled_by(second_lines.size, choice => choice)
  var path = LemkeHowsonPath(first_lines, first_order, second_lines, second_order)
  path.follow(first_lines.size + second_lines.size)
  if path.has_ended { return path.weights() }

  // The seed is fixed, so that a game always gets the same answer.
  var rng = random.new(0)
  rng.shuffle(edit first_order)
  rng.shuffle(edit second_order)
  var rival = LemkeHowsonPath(first_lines, first_order, second_lines, second_order)
  loop {
    path.follow(moves_per_rival_move)
    if path.has_ended { return path.weights() }
    rival.follow(1)
    if rival.has_ended { return rival.weights() }
  }
}

// A path that's being followed. Each player's Tableau has their choices in the given order.
type LemkeHowsonPath {
  first: Tableau,
  first_order: List<Int>,
  second: Tableau,
  second_order: List<Int>,
  rising: Int = starting_weight,  // The next move raises this one of the first's variables.
  has_ended: Bool = false,
}

// Only this weight and its partner may both be above 0, so the path ends when either falls.
const starting_weight = 0

fn LemkeHowsonPath.new(
  first_lines: [Line],
  first_order: [Int],
  second_lines: [Line],
  second_order: [Int],
) -> LemkeHowsonPath {
  LemkeHowsonPath {
    first: Tableau.without_goal(second_order.map(at => second_lines[at].pick(first_order))),
    first_order,
    second: Tableau.without_goal(first_order.map(at => first_lines[at].pick(second_order))),
    second_order,
  }
}

// Makes this many moves, or fewer if the path ends.
fn LemkeHowsonPath.follow(edit self, moves: Int) {
  for _ in 0..moves {
    if @has_ended { return }
    @move()
  }
}

// Makes a pivot for each player, or just for the first if that ends the path.
fn LemkeHowsonPath.move(edit self) {
  fallen = @first.raise(@rising)
  if fallen == starting_weight {
    @has_ended = true
    return
  }

  fallen_in_second = @second.raise(@first.partner_in(@second, fallen))
  @rising = @second.partner_in(@first, fallen_in_second)
  @has_ended = @rising == starting_weight
}

fn LemkeHowsonPath.weights(self) -> (List<Whole>, List<Whole>) {
  (@first.weights_by_choice(@first_order), @second.weights_by_choice(@second_order))
}

fn Tableau.weights_by_choice(self, order: [Int]) -> List<Whole> {
  var weights = List.filled(order.size, Whole.small(0))
  for at, weight in @corner().weights { weights[order[at]] = weight }
  weights
}

// Raises a nonbasic variable until another falls to 0, and returns that one.
fn Tableau.raise(edit self, variable: Int) -> Int {
  column = @nonbasic.find(variable) else panic("the path raises only a variable that's 0")
  @pivot(@limiting_row(column), column)
  @nonbasic[column]
}

// Returns the partner of one of this Tableau's variables, as the other player's Tableau numbers it.
fn Tableau.partner_in(self, other: Tableau, variable: Int) -> Int {
  if @is_slack(variable) { @line_of(variable) } else { other.slack_of(variable) }
}
