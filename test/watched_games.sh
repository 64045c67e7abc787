#!/bin/sh
# Watches long games on the built program, $PROGRAM, and plays one again from the seed that it printed.
set -eu

# Checks that the last totals in a game's output add up to this many tricks.
expect_total() {
  total=$(awk '/^In all:/ { total = $4 + $6 + $8 + $10 } END { print total }' "$1")
  [ "$total" = "$2" ] || { echo "$1: expected $2 tricks to be paid, but got $total"; exit 1; }
}

"$PROGRAM" --watch --level easy --rounds 500 --seed 1 > long
expect_total long 6000

"$PROGRAM" --watch --level hard --seed 18446744073709551615 > hard
expect_total hard 48

# The seed that a game prints gives the same game again.
"$PROGRAM" --watch > first
seed=$(sed -n '1s/.*(seed \([0-9]*\))/\1/p' first)
"$PROGRAM" --watch --seed "$seed" > second
diff first second
