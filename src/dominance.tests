import /tests/helpers { game_of, rock_paper_scissors }

test "one removal leads to another" {
  game = game_of([[(1, 0), (1, 2), (0, 1)], [(0, 3), (0, 1), (2, 0)]])
  expect reduce(game) == Reduction {
    kept_rows: [true, false],
    kept_columns: [false, true, false],
    removed: [
      Removal { player: :column, choice: 2, outclassed_by: 1 },
      Removal { player: :row, choice: 1, outclassed_by: 0 },
      Removal { player: :column, choice: 0, outclassed_by: 1 },
    ],
  }
}

test "a choice that's sometimes best is kept" {
  expect reduce(rock_paper_scissors()).removed.is_empty()
}

test "a choice that ever ties is kept, since an equilibrium may use it" {
  expect reduce(game_of([[(1, 1), (0, 0)], [(0, 0), (0, 0)]])).removed.is_empty()
  expect reduce(game_of([[(1, 0)], [(1, 0)]])).removed.is_empty()
}

test "a choice that only a mixture beats is kept" {
  expect reduce(game_of([[(3, 0), (0, 0)], [(0, 0), (3, 0)], [(1, 0), (1, 0)]])).removed.is_empty()
}
