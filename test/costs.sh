#!/bin/sh
# Checks how the work and the memory grow with the input. Stet counts both, so the machine makes no
# difference.
set -eu
status=0

# Usage: cost MEASURE CALL. The measure is work, in units of roughly a nanosecond, or heap, in bytes.
cost() {
  stet eval tests/costs.tests --cost "$2" | sed -n "s/^ *cost:.* \([0-9]*\) [a-z]* of $1.*/\1/p" | grep .
}

# Usage: at_most TIMES MEASURE CALL OTHER_CALL
at_most() {
  first=$(cost "$2" "$3")
  second=$(cost "$2" "$4")
  if [ "$first" -gt $(($1 * second)) ]; then
    echo "$3 takes over $1 times the $2 of $4: $first against $second"
    status=1
  fi
}

# Usage: under MILLIONS CALL
under() {
  units=$(cost work "$2")
  if [ "$units" -gt $(($1 * 1000000)) ]; then
    echo "$2 takes over $1 million units of work: $units"
    status=1
  fi
}

# Removing choices takes no more than cubic time, so twice the choices take 8 times the work.
for parts in '1, 1' '1, 3' '3, 2'; do
  for order in rising falling shuffled; do
    at_most 8 work "unravel(100, $parts, :$order)" "unravel(50, $parts, :$order)"
  done
done

# One choice's denominators don't add to the work on another's payoffs.
for seed in 1 2; do
  for count in 1 3 8; do
    at_most 2 work "solve_rates(8, $count, :own, $seed)" "solve_rates(8, $count, :same, $seed)"
    at_most 2 work "measure_rates(16, $count, :own, $seed)" "measure_rates(16, $count, :same, $seed)"
  done
done

for kind in indifferent opposed opposed_with_ties hiding; do
  # At 50 by 50, the start and a thousand steps take under a second.
  under 1000 "take_steps(:$kind, 1, 1_000)"

  # The work grows about in proportion to the limit.
  at_most 5 work "take_steps(:$kind, 1, 20_000)" "take_steps(:$kind, 1, 5_000)"

  # Going on repeats neither the start nor the earlier steps.
  at_most 2 work "take_steps(:$kind, 5_000, 1)" "take_steps(:$kind, 1, 5_000)"
done

# If the payoffs have a constant sum, the start takes about as long as removing choices and measuring
# both players' exposure.
for kind in circle alternating duel distance bidding tournament drawn; do
  for order in rising falling shuffled; do
    at_most 2 work "start_contest(:$kind, 31, :$order)" \
      "reduce_and_measure_contest(:$kind, 31, :$order)"
  done
done

# The steepest edges go the long way round this table, in 290 million units.
under 80 "start_contest(:distance, 101, :rising)"

# Whatever the payoffs, a tidy order of the choices isn't far slower to start than a shuffled one.
for seed in 1 2 3; do
  for listing in circle alternating; do
    for order in rising falling; do
      at_most 10 work "start_gestures(31, :$listing, :$order, $seed)" \
        "start_gestures(31, :$listing, :shuffled, $seed)"
    done
  done
done

# When one player has few choices, the memory grows about in proportion to the other's.
for few in 2 3; do
  for rest in '1, :column, :rising' '1, :row, :falling' '1, :column, :shuffled' '2, :row, :shuffled'; do
    at_most 5 heap "solve_narrow($few, 240, $rest)" "solve_narrow($few, 60, $rest)"
  done
done

# Rounding takes little more work for the most turns, and grows about in proportion to the choices.
at_most 2 work "round_random(1_000, Int.max_value())" "round_random(1_000, 100)"
at_most 13 work "round_random(100_000, 1_000_000)" "round_random(10_000, 1_000_000)"

exit $status
