#!/bin/sh
# Runs each command on 100 tables and 36 boards. Every board has a different number of scores, so
# the totals' denominators don't fit in 64 bits.
set -eu

awk 'BEGIN {
  print "scale neuberg"
  for (pair = 1; pair <= 200; pair++) print "pair", pair, "Players"
  for (board = 1; board <= 36; board++) {
    print "board", board
    print 1, 2, 170, (board <= 2 ? "disputed 90" : "")
    print 3, 4, 140
    for (table = 3; table <= 101 - board; table++) print 2 * table - 1, 2 * table, 110
  }
}' > night

"$PROGRAM" standings night > standings
grep -Eq '^1 +1 +Players +36 ' standings
grep -Eq '^200 +2 +Players +36 ' standings

"$PROGRAM" cards night > cards
test "$(grep -c '^Total: ' cards)" = 200
grep -Eq '^Total: [0-9]+ [0-9]+/[0-9]{21,} out of 7128' cards

"$PROGRAM" queries night > queries
test "$(grep -cF 'The winners would change to Players (pair 3).' queries)" = 2

# The whole evening is one round, which gives each result the most others to be checked against.
{ echo 'rounds of 36'; cat night; } > one_round
"$PROGRAM" standings one_round | cmp - standings
