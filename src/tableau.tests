import ./mixture { Mixture, in_proportion }

fn wholes(numbers: [Int]) -> List<Whole> { numbers.map(number => Whole.small(number)) }

fn whole_lines(lines: [List<Int>]) -> List<Line> {
  lines.map(line => Line { amounts: wholes(line), limit: :small(1) })
}

fn tableau_of(lines: [List<Int>], goal: [Int]) -> Tableau {
  Tableau(whole_lines(lines), wholes(goal))
}

// Draws `height` lines of `width` numbers, from 1 to `most`.
fn random_lines(height: Size, width: Size, most: Int, edit rng: random.Rng) -> List<List<Int>> {
  List.filled_by(height, _ => List.filled_by(width, _ => rng.between(1, most)))
}

// Returns a Tableau at a corner where the goal is largest.
fn climbed(lines: [List<Int>], goal: [Int]) -> Tableau {
  var tableau = tableau_of(lines, goal)
  while tableau.climb() {}
  tableau
}

fn maximum(lines: [List<Int>], goal: [Int]) -> Fraction { climbed(lines, goal).goal_value() }

expect maximum([[3, 1], [1, 2]], [1, 1]) == Fraction(3, 5)
expect maximum([[3, 1], [1, 2]], [1, 5]) == Fraction(5, 2)
expect maximum([[3, 1], [1, 2]], [-1, 0]) == Fraction(0)

test "lines that meet at one corner don't stop the climb" {
  expect maximum([[3, 1], [2, 2], [1, 3], [2, 2], [3, 1]], [1, 1]) == Fraction(1, 2)
}

fn corners_of(lines: [List<Int>], goal: [Int]) -> List<Corner> {
  var walk = climbed(lines, goal).best_corners(), corners = List<Corner>()
  while not walk.is_finished() {
    if walk.step() is some(corner) { corners.push(corner) }
  }

  corners
}

fn shares(weights: [Whole]) -> Mixture { in_proportion(weights.map(weight => weight.to_integer())) }

// Each corner is shown as its weights' shares, and then its tight lines.
fn best_corners(lines: [List<Int>], goal: [Int]) -> List<Text> {
  shown = corners_of(lines, goal).map(corner => {
    if corner.tight_lines.is_empty() { return "origin" }
    "{shares(corner.weights)} {corner.tight_lines}"
  })

  shown.sorted()
}

test "with no goal, every corner is visited" {
  expect best_corners([[3, 1], [1, 2]], [0, 0])
    == ["[0, 1] [1]", "[1, 0] [0]", "[1/3, 2/3] [0, 1]", "origin"]
}

test "a corner where extra lines meet is visited once, and names them all" {
  expect best_corners([[2, 2], [3, 1], [1, 3], [3, 1]], [0, 0])
    == ["[0, 1] [2]", "[1, 0] [1, 3]", "[1/2, 1/2] [0, 1, 2, 3]", "origin"]
}

test "a goal keeps the search to the corners where it's largest" {
  expect best_corners([[3, 1], [1, 2]], [1, 1]) == ["[1/3, 2/3] [0, 1]"]
  expect best_corners([[3, 1], [1, 2]], [3, 1]) == ["[1, 0] [0]", "[1/3, 2/3] [0, 1]"]
}

test "a region that's shaped like a cube has all of a cube's corners" {
  lines = List.filled_by(8, i => List.filled_by(8, j => 1 + Int(i == j)))
  corners = best_corners(lines, List.filled(8, 0))
  expect corners.size == 256 and Set.of(corners).size == 256
}

test "a walk that goes farther out than it saves still has every corner, once" {
  size = most_saved + 3
  lines = List.filled_by(size, i => List.filled_by(size, j => 1 + Int(i == j)))
  corners = best_corners(lines, List.filled(size, 0))
  expect corners.size == 2.pow(size) and Set.of(corners).size == corners.size
}

test "making a pivot again undoes it exactly" (seed: Int) {
  var rng = random.new(seed)
  (height, width, values) = (rng.between(1, 6), rng.between(1, 6), each(2, Int.max_value()))
  lines = random_lines(height, width, values, edit rng)
  var tableau = tableau_of(lines, List.filled(width, 1))
  for _ in 0..5 {
    before = copy tableau
    column = rng.below(width)
    row = tableau.limiting_row(column)
    tableau.pivot(row, column)

    var back = copy tableau
    back.pivot(row, column)
    expect back == before
  }
}

test "climbing by the most takes a long edge over a steep one" {
  var tableau = tableau_of([[10, 1]], [5, 1])
  expect tableau.climb_most() and tableau.goal_value() == Fraction(1)
  expect not tableau.climb_most()
}

test "climbing by the most gains as much as any edge would, and ends at the top" (seed: Int) {
  var rng = random.new(seed)
  (height, width, values) = (rng.between(1, 6), rng.between(1, 6), each(2, 100))
  lines = random_lines(height, width, values, edit rng)
  goal = List.filled_by(width, _ => rng.between(-1, values))
  var tableau = tableau_of(lines, goal)
  loop {
    neighbors = List.filled_by(width, column => {
      var neighbor = copy tableau
      neighbor.pivot(neighbor.limiting_row(column), column)
      neighbor.goal_value()
    })

    has_climbed = tableau.climb_most()
    expect neighbors.all(value => value.compare(tableau.goal_value()) <= 0)
    if not has_climbed { break }
  }

  expect tableau.goal_value() == maximum(lines, goal)
}

test "in any order of the choices, a path ends at two corners that are in equilibrium" (seed: Int) {
  var rng = random.new(seed)
  (height, width, values) = (rng.between(1, 6), rng.between(1, 6), each(2, 3, 100))
  first = random_lines(height, width, values, edit rng)
  second = random_lines(width, height, values, edit rng)
  var first_order = List.filled_by(height, at => at), second_order = List.filled_by(width, at => at)
  rng.shuffle(edit first_order)
  rng.shuffle(edit second_order)

  var path = LemkeHowsonPath(whole_lines(first), first_order, whole_lines(second), second_order)
  path.follow(1_000)
  expect path.has_ended
  (first_weights, second_weights) = path.weights()
  expect is_corner_with_replies(second, first_weights, second_weights)
  expect is_corner_with_replies(first, second_weights, first_weights)
}

// Whether the weights are a corner of the lines' region, where each reply that's in use is tight.
fn is_corner_with_replies(lines: [List<Int>], weights: [Whole], replies: [Whole]) -> Bool {
  corners_of(lines, List.filled(weights.size, 0)).any(corner => {
    not corner.tight_lines.is_empty()
      and shares(corner.weights) == shares(weights)
      and every line, reply in replies { reply.is_zero() or corner.tight_lines.has(line) }
  })
}
