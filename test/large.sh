#!/bin/sh
# Runs each command on 100 tables and 36 boards. Every board has a different number of scores, so
# the totals' denominators don't fit in 64 bits.
set -eu

awk 'BEGIN {
  print "scale neuberg"
  for (pair = 1; pair <= 200; pair++) print "pair", pair, "Players"
  for (board = 1; board <= 36; board++) {
    print "board", board
    print 1, 2, 170, (board <= 2 ? "disputed 90" : "")
    print 3, 4, 140
    for (table = 3; table <= 101 - board; table++) print 2 * table - 1, 2 * table, 110
  }
}' > night

"$PROGRAM" standings night > standings
grep -Eq '^1 +1 +Players +36 ' standings
grep -Eq '^200 +2 +Players +36 ' standings

"$PROGRAM" cards night > cards
test "$(grep -c '^Total: ' cards)" = 200
test "$(grep -c '^Provisional: 2 scores ' cards)" = 200
grep -Eq '^Total: [0-9]+ [0-9]+/[0-9]{21,} out of 7128' cards

"$PROGRAM" queries night > queries
test "$(grep -cF 'The winners would change to Players (pair 3).' queries)" = 2

# A third dispute, over a score that's top either way, is left off the short list.
sed '/^board 3$/,/^board 4$/s/^1 2 170/& disputed 200/' night > one_more
"$PROGRAM" shortlist one_more > shortlist
test "$(grep -cF 'The winners would change to Players (pair 3).' shortlist)" = 2
test "$(wc -l < shortlist)" -eq 15
grep -qxF "Left out: 1 queried score, which can't change the winners." shortlist

# The whole evening is one round, which gives each result the most others to be checked against.
{ echo 'rounds of 36'; cat night; } > one_round
"$PROGRAM" standings one_round | cmp - standings

# The same evening with rulings. Pair 1 wins every board that it plays, so its A+ is a whole top.
awk '$1 == "board" { board = $2 }
  $1 != "pair" && $3 == 110 && NR % 2 { $3 = "weighted 7% 110 11% 90 23% pass 29% -100 30% 120" }
  $1 ~ /^[0-9]/ && board % 3 == 0 { $0 = $1 " " $2 " A+ A-" }
  { print }
  END { for (pair = 3; pair <= 200; pair++) print "penalty", pair, "12.34%" }' night > rulings
sed 's/^scale neuberg$/scale proportional/' rulings > proportional

"$PROGRAM" standings proportional > standings
grep -Eq '^1 +1 +Players +36 +7128.00 +7128 +100.00$' standings
grep -Eq '^200 +2 +Players +36 +0.00 +7128 +0.00$' standings

"$PROGRAM" cards rulings > cards
test "$(grep -cxF 'Penalty of 12.34% of a top: -24.43' cards)" = 198

# A query's new percentage is the one that editing the file gives.
"$PROGRAM" queries rulings > queries
sed '1,/disputed/s/170 disputed 90/90/' rulings > edited
"$PROGRAM" standings edited > standings
promised=$(awk '$1 == 1 && $2 == "Players" { print $4; exit }' queries)
grep -Eq "^[0-9]+ +1 +Players +36 .* $promised\$" standings
