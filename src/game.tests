test "each player's payoffs are kept from their own side, over one denominator" {
  game = Game(
    ["Stay"],
    ["Left", "Right"],
    [[(Fraction(1, 2), Fraction(3)), (Fraction(-1, 3), Fraction(4))]],
  )
  expect "{game.row_payoffs.amounts} / {game.row_payoffs.scale}" == "[[3, -2]] / 6"
  expect "{game.column_payoffs.amounts} / {game.column_payoffs.scale}" == "[[3], [4]] / 1"
}

test "each player needs choices, with different names" {
  expect Game.of_ints([], ["a"], []) fails :no_choices(:row)
  expect Game.of_ints(["a"], [], [[]]) fails :no_choices(:column)
  expect Game.of_ints(["a"], ["a", "b", "b"], [[(0, 0), (0, 0), (0, 0)]]) fails :repeated_choice(
    :column,
    "b",
  )
}

test "the table needs exactly one cell for each pairing" {
  expect Game.of_ints(["a", "b"], ["c"], [[(0, 0)]]) fails :wrong_row_count(1)
  expect Game.of_ints(["a"], ["c"], [[(0, 0)], [(0, 0)]]) fails :wrong_row_count(2)
  expect Game.of_ints(["a", "b"], ["c"], [[(0, 0)], []]) fails :wrong_row_size(1)
  expect Game.of_ints(["a", "b"], ["c"], [[(0, 0), (0, 0)], [(0, 0)]]) fails :wrong_row_size(0)
}

test "a mixture is described by the names of the choices that it uses" {
  game = Game.of_ints(["Stay"], ["Left", "Middle", "Right"], [[(0, 0), (0, 0), (0, 0)]])
  expect game.describe(:row, Mixture.even(1)) == "Stay 1"
  expect game.describe(:column, Mixture([Fraction(1, 3), Fraction(0), Fraction(2, 3)]))
    == "Left 1/3, Right 2/3"
}

test "a refusal says what's wrong" {
  expect "{GameError.no_choices(:row)}" == "the row player has no choices"
  expect "{GameError.repeated_choice(:column, "b")}"
    == `the column player has two choices named "b"`
  expect "{GameError.wrong_row_count(3)}"
    == "the table needs one row for each row choice, and has 3"
  expect "{GameError.wrong_row_size(1)}"
    == "the row at index 1 needs one cell for each column choice"
}
