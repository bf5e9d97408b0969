#!/bin/sh
# Tries all 1,024 combinations of 15 corrections, on 100 tables and 36 boards. It takes about a
# minute. Run it with the built program's path in PROGRAM.
set -eu

night=$(mktemp)
trap 'rm -f "$night"' EXIT

awk 'BEGIN {
  print "scale neuberg"
  for (pair = 1; pair <= 200; pair++) print "pair", pair, "Players"
  for (board = 1; board <= 36; board++) {
    print "board", board
    print 1, 2, 170
    print 3, 4, (board ~ /^(3|6|9|16|19)$/ ? "-420 disputed -450" : 140)
    for (table = 3; table <= 101 - board; table++) print 2 * table - 1, 2 * table, 110
  }
}' > "$night"

test "$("$PROGRAM" shortlist "$night")" = "Provisional: 5 scores are queried, and counted as entered.

Left out: 5 queried scores, which can't change the winners."
