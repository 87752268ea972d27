fn shown(amounts: [List<Int>], scale: Int) -> List<Text> {
  integers = amounts.map(line => line.map(amount => Integer.from_int(amount)))
  lines_of(integers, Integer.from_int(scale)).map(line => {
    "{line.amounts.map(amount => amount.to_integer())} / {line.limit.to_integer()}"
  })
}

test "whole payoffs are moved so that the least is 1" {
  expect shown([[-2, 4], [0, 6]], 1) == ["[1, 7] / 1", "[3, 9] / 1"]
  expect shown([[100, 104]], 1) == ["[1, 5] / 1"]
}

test "a denominator that every line has is dropped" {
  expect shown([[1, 4], [3, 0]], 1_000) == ["[2, 5] / 1", "[4, 1] / 1"]
  expect shown([[1, 4], [0, 0]], 1_000) == ["[2, 5] / 1", "[1, 1] / 1"]
}

test "halves and thirds don't become sixths" {
  expect shown([[3, -3], [2, 0]], 6) == ["[3, 1] / 2", "[4, 3] / 3"]
}
