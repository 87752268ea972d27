import /tests/helpers { battle_of_the_sexes, game_of, rock_paper_scissors }

expect pure_equilibria(battle_of_the_sexes()) == [(0, 0), (1, 1)]
expect pure_equilibria(rock_paper_scissors()).is_empty()

test "a choice that only ties for best is a best reply" {
  expect pure_equilibria(game_of([[(1, 1), (0, 1), (-5, 0)], [(1, -2), (0, -1), (7, -1)]]))
    == [(0, 0), (0, 1), (1, 1), (1, 2)]
}
