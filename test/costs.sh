#!/bin/sh
# Checks how the work grows with the input. Stet counts the work, so the machine makes no difference.
set -eu
status=0

work() {
  stet eval tests/costs.tests --cost "$1" | sed -n 's/^ *cost: \([0-9]*\) units of work.*/\1/p' | grep .
}

# Usage: at_most TIMES CALL OTHER_CALL
at_most() {
  first=$(work "$2")
  second=$(work "$3")
  if [ "$first" -gt $(($1 * second)) ]; then
    echo "$2 takes over $1 times the work of $3: $first against $second"
    status=1
  fi
}

# Removing choices takes no more than cubic time, so twice the choices take 8 times the work.
for parts in '1, 1' '1, 3' '3, 2'; do
  for order in rising falling shuffled; do
    at_most 8 "unravel(100, $parts, :$order)" "unravel(50, $parts, :$order)"
  done
done

# One choice's denominators don't add to the work on another's payoffs.
for seed in 1 2; do
  for count in 1 3 8; do
    at_most 2 "solve_rates(8, $count, :own, $seed)" "solve_rates(8, $count, :same, $seed)"
    at_most 2 "measure_rates(16, $count, :own, $seed)" "measure_rates(16, $count, :same, $seed)"
  done
done

exit $status
