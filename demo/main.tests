import system { FakeLog, FakeStdout }

test "the demo solves both games, and measures the habit" {
  var stdout = FakeStdout.new()
  code = with Console = edit stdout, Log = FakeLog.new() { main() }
  expect code == 0
  expect stdout.out.utf8_lossy() == """
    A penalty kick
      Roll it gently is always worse than Shoot left.
      Shoot left 4/11, Shoot right 7/11 against Dive left 5/11, Dive right 6/11 pays 870/11 and 230/11.
      There are no other equilibria.

    A kicker with a habit: Shoot left 3/4, Shoot right 1/4
      A keeper who tosses a coin gains 85/8 by switching to Dive left.
      The kicker then gets 135/2, but could be sure of 870/11.

    Entering a market
      Enter 1 against Share 1 pays 2 and 2.
      Stay out 1 against Fight 1 pays 0 and 5.
      Stay out 1 against Share 1/3, Fight 2/3 pays 0 and 5.
      Ties allow infinitely many more, which are blends of some of these.

    """
}
