test "a factor that two numbers share counts once in their least common multiple" {
  (a, b, least) = each((4, 6, 12), (3, 5, 15), (12, 4, 12), (1, 1, 1))
  expect least_common_multiple(Integer.from_int(a), Integer.from_int(b)).to_int() == least
}
