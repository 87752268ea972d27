// A program that uses the package. It solves two games, and measures a habit in the first.
import equilibria { Fraction, Game, Mixture, assess, exposure_of, solve }

fn main() {
  // The payoffs are the chances, in percent, of a goal and of a save.
  penalty = Game.of_ints(
    ["Shoot left", "Shoot right", "Roll it gently"],
    ["Dive left", "Dive right"],
    [[(60, 40), (95, 5)], [(90, 10), (70, 30)], [(30, 70), (40, 60)]],
  )

  Console.print("A penalty kick")
  print_solution(penalty)

  habit = Mixture([Fraction(3, 4), Fraction(1, 4), Fraction(0)])
  Console.print("\nA kicker with a habit: {penalty.describe(:row, habit)}")
  keeper = assess(penalty, habit, Mixture.even(2)).column
  Console.print(
    "  A keeper who tosses a coin gains {keeper.gain} by switching to {penalty.columns[keeper.best_reply]}."
  )
  exposure = exposure_of(penalty, :row, habit)
  Console.print(
    "  The kicker then gets {exposure.worst_payoff}, but could be sure of {exposure.safe_payoff}."
  )

  // If the newcomer stays out, the incumbent's plan makes no difference to either, which is a tie.
  market =
    Game.of_ints(["Enter", "Stay out"], ["Share", "Fight"], [[(2, 2), (-1, -1)], [(0, 5), (0, 5)]])
  Console.print("\nEntering a market")
  print_solution(market)
}

fn print_solution(game: Game) {
  solution = solve(game)
  for removal in solution.removed {
    names = game.choices(removal.player)
    Console.print("  {names[removal.choice]} is always worse than {names[removal.outclassed_by]}.")
  }

  for found in solution.equilibria.listed() {
    mixtures = "{game.describe(:row, found.row)} against {game.describe(:column, found.column)}"
    Console.print("  {mixtures} pays {found.row_payoff} and {found.column_payoff}.")
  }

  Console.print(match solution.equilibria {
    :complete(_) => "  There are no other equilibria."
    :incomplete(_) => "  Ties allow infinitely many more, which are blends of some of these."
  })
}
