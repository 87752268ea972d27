// Well-known games, solved within a limit.
import equilibria { Equilibrium, Fraction, Mixture, NegativeLimit, Removal, solve, solve_within }
import ./helpers {
  battle_of_the_sexes, findings_of, game_by, game_of, game_of_fractions, rock_paper_scissors, shown,
  solution_of,
}

fn pairings(list: [Equilibrium]) -> List<Text> {
  list.map(found => "{found.row.choices_in_use()} {found.column.choices_in_use()}")
}

test "Opera and Football starts with its pure equilibria, and goes on to the mixed one" {
  var attempt = solve_within(battle_of_the_sexes(), 0)
  expect attempt.steps() == 0 and not findings_of(attempt).is_known_infinite
  expect shown(findings_of(attempt).so_far) == ["[1, 0] [1, 0] 3 2", "[0, 1] [0, 1] 2 3"]

  attempt.resume(1_000_000)
  solution = solution_of(attempt)
  expect solution.equilibria is :complete(_)
  expect shown(solution.equilibria.listed())
    == ["[1, 0] [1, 0] 3 2", "[0, 1] [0, 1] 2 3", "[3/5, 2/5] [2/5, 3/5] 6/5 6/5"]

  steps = attempt.steps()
  attempt.resume(5)
  expect attempt.steps() == steps and attempt.outcome() == :finished(solution)
}

test "a negative limit is refused, and changes nothing" {
  expect solve_within(battle_of_the_sexes(), -1) fails NegativeLimit { limit: -1 }

  var attempt = solve_within(battle_of_the_sexes(), each(0, 3, 1_000_000))
  before = (attempt.steps(), attempt.outcome())
  expect attempt.resume(each(-1, Int.min_value())) fails NegativeLimit { .. }
  expect (attempt.steps(), attempt.outcome()) == before
}

expect "{NegativeLimit { limit: -1 }}" == "a limit can't be negative, and this one is -1"

test "the largest limit can be added to steps that were already used" {
  var attempt = solve_within(battle_of_the_sexes(), 3)
  attempt.resume(Int.max_value())
  expect attempt.outcome() == :finished(solve(battle_of_the_sexes()))
}

test "the prisoner's dilemma is finished with no steps" {
  attempt = solve_within(game_of([[(3, 3), (0, 5)], [(5, 0), (1, 1)]]), each(0, 100))
  solution = solution_of(attempt)
  expect attempt.steps() == 0 and solution.equilibria is :complete(_)
  expect shown(solution.equilibria.listed()) == ["[0, 1] [0, 1] 1 1"]
  expect solution.removed == [
    Removal { player: :row, choice: 0, outclassed_by: 1 },
    Removal { player: :column, choice: 0, outclassed_by: 1 },
  ]
}

test "rock, paper, scissors is stopped until its last step, though its list lacks nothing" {
  game = rock_paper_scissors()
  list = findings_of(solve_within(game, 0)).so_far
  expect shown(list) == ["[1/3, 1/3, 1/3] [1/3, 1/3, 1/3] 0 0"]

  whole = solve_within(game, 1_000_000)
  expect whole.outcome() is :finished(solution) and solution.equilibria == :complete(list)
  expect solve_within(game, whole.steps()).outcome() == whole.outcome()
  expect findings_of(solve_within(game, whole.steps() - 1)).so_far == list
}

test "the traveler's dilemma has both claim the least" {
  game = game_by(99, 99, (i, j) => {
    lower = min(i, j) + 2
    (lower + 2 * (j - i).sign(), lower + 2 * (i - j).sign())
  })

  findings = findings_of(solve_within(game, each(0, 100)))
  (least, two) = (Mixture.only(0, 99), Fraction(2))
  expect findings.removed.is_empty()
  expect findings.so_far
    == [Equilibrium { row: least, column: least, row_payoff: two, column_payoff: two }]
}

test "an all-pay auction starts with every bid made equally often" {
  cells = List.filled_by(51, i => List.filled_by(51, j => (bid_payoff(i, j), bid_payoff(j, i))))
  (even, half) = (Mixture.even(51), Fraction(1, 2))
  expect findings_of(solve_within(game_of_fractions(cells), 0)).so_far
    == [Equilibrium { row: even, column: even, row_payoff: half, column_payoff: half }]
}

fn bid_payoff(bid: Int, opposing: Int) -> Fraction {
  Fraction(51 * (1 + (bid - opposing).sign()), 2).sub(Fraction(bid))
}

test "Colonel Blotto keeps its first equilibrium, and 300 steps and then 700 are 1,000" {
  (rows, columns) = (deployments(6), deployments(5))
  game = game_by(28, 21, (i, j) => {
    lead = [0, 1, 2].sum(field => (rows[i][field] - columns[j][field]).sign())
    (lead, -lead)
  })

  [first] = findings_of(solve_within(game, 0)).so_far else panic("there should be one")
  later = findings_of(solve_within(game, 1_000))
  expect later.so_far.has(first)
  for found in later.so_far {
    expect (found.row_payoff, found.column_payoff) == (Fraction(4, 9), Fraction(-4, 9))
  }

  var attempt = solve_within(game, 300)
  attempt.resume(700)
  expect attempt.steps() == 1_000 and findings_of(attempt) == later
}

// Returns every way to split some troops over three fields.
fn deployments(troops: Int) -> List<[Int; 3]> {
  var all = List<[Int; 3]>()
  for first in 0..=troops {
    for second in 0..=troops - first { all.push([first, second, troops - first - second]) }
  }

  all
}

test "the limit holds where one mixture is in billions of equilibria" {
  game = game_by(40, 40, (i, j) => (Int(i == j), 0))
  start = findings_of(solve_within(game, 0))
  expect pairings(start.so_far) == List.filled_by(40, choice => "[{choice}] [{choice}]")
  expect not start.is_known_infinite

  attempt = solve_within(game, 1_000)
  later = findings_of(attempt)
  expect attempt.steps() == 1_000 and later.so_far[..40] == start.so_far
  expect later.so_far.size > 40 and later.is_known_infinite
}

test "an ultimatum is known to have infinitely many from the start, and can be finished in parts" {
  game =
    game_by(11, 11, (offer, least) => if offer >= least { (10 - offer, offer) } else { (0, 0) })
  var attempt = solve_within(game, 0)
  start = findings_of(attempt)
  expect pairings(start.so_far)
    == List.filled_by(12, at => if at < 2 { "[0] [{10 * at}]" } else { "[{at - 1}] [{at - 1}]" })
  expect start.is_known_infinite

  while not attempt.is_finished() { attempt.resume(1_000) }
  solution = solve(game)
  expect solution.equilibria is :incomplete(list) and list.size == 1_536
  expect attempt.outcome() == :finished(solution)
}
