# Club Night Matchpoints

This program scores an evening of duplicate bridge for the club's director. It ranks the pairs in exact fractions, prints their scorecards, and shows which doubtful scores could change the winners.

A *board* is one deal, which is played at several tables. Each pair earns 2 points for every score that it beats with the same cards, and 1 for every tie. A *top* is the most that a pair can earn on a board, and the fullest board sets it for the evening. A *query* is a score that's disputed or looks wrong. It counts as it was entered until the director edits the file.

## Scoring an evening

Write the results in a text file, such as examples/tuesday.txt. Then build the program and ask for the standings. Building needs Stet, Python 3.11 or later and a C compiler, and the folder matchpoints.foreign has to stay beside the program.

    stet build -o tmp/matchpoints
    tmp/matchpoints standings examples/tuesday.txt

It prints this page:

    Tuesday Pairs
    6 boards, with a top of 6

    Place  Pair  Names        Boards  Points  Out of  Percent
    1      3     Esme & Finn       6   24.00      36    66.67
    2=     4     Gus & Hana        5   18.00      30    60.00
    2=     6     Kit & Lena        5   18.00      30    60.00
    2=     8     Otto & Pia        5   18.00      30    60.00
    5      1     Ada & Ben         6   21.00      36    58.33
    6      7     Mo & Noor         4   11.07      24    46.11
    7      5     Ivo & Jun         5   12.33      30    41.11
    8      2     Cleo & Dev        5    9.60      30    32.00
    9      9     Quin & Zoë        5    6.00      30    20.00

    Provisional: 1 score is queried, and counted as entered.

The last line says that it's too soon to announce the winners. The short list shows which tables to speak to first:

    tmp/matchpoints shortlist examples/tuesday.txt

It finds one:

    Provisional: 1 score is queried, and counted as entered.

    Line 30, board 3: +620
    Esme & Finn (pair 3) against Ivo & Jun (pair 5)
    Wrong side? At this vulnerability, only East-West can score 620.
    If it were -620:
    The winners would change to Gus & Hana (pair 4) and Otto & Pia (pair 8).
    No other score was tried, and another might change the winners.

If the table agrees that East-West scored, change line 30 to `3 5 -620`. The short list then says "No scores are queried.", and pairs 4 and 8 share first place.

There are two more commands. `cards FILE 5 7` prints those pairs' scorecards, or everyone's if you give no numbers. `queries FILE` prints every query, with the percentages and places that each correction would change.

The program exits with 1 for a mistake in the evening, 2 for a wrong argument or a file that it can't read as UTF-8, and 3 if output was lost.

## The director's file

    title Friday Pairs
    scale neuberg
    winners 1                 # or 2, to rank North-South and East-West apart

    pair 1 Ada & Ben
    pair 2 Cleo & Dev
    pair 3 Esme & Finn
    pair 4 Gus & Hana

    board 1
    1 2 420                   # North-South, East-West, and the score for North-South
    3 4 -420 confirmed        # East-West scored, and it isn't to be queried

    board 2
    1 3 pass
    2 4 60% 40%               # awards for North-South and East-West

    board 3
    1 4 140 disputed 170      # 140 counts, and 170 is tried as a correction
    2 3 110

    board 4
    1 2 weighted 70% 620 30% -100
    3 4 A+ 40%                # either half of an award may be A+, A or A-
    penalty 3 25%             # pair 3 loses a quarter of a top

Write nothing for a pair that sits out or a board that a table didn't play. If both directions use the same numbers, call the pairs N1, E1 and so on.

**Rounds.** To catch a mistyped pair, put a line such as `rounds of 3` above the first board. A pair is then refused a second opponent within boards 1 to 3, 4 to 6, and so on, whatever their order in the file. A table may still miss boards of a set and, with one winner, change direction within it. A forgotten result, or a wrong number that clashes with no other line, goes unnoticed.

**Scales.** `scale` brings a board with fewer scores up to the top. Give one of these names, or the club's own formula, with numbers and `+ - * / ( )`.

| Name | Formula |
|-|-|
| `neuberg` | `(points + 1) * expected / played - 1` |
| `proportional` | `points * (expected - 1) / (played - 1)` |

`points` is what the pair earned, `played` is the board's number of scores, and `expected` is the fullest board's number of scores and awards. A formula is refused, by its line, if on a board that it scales it gives less than zero, gives the two sides anything but the top between them, or doesn't give more for each further point.

**Awards.** A written percentage is exactly that share of the top, and `A` is 50%. `A+` is 60%, or the pair's own percentage if that's higher, and `A-` is 40%, or their own if that's lower. Their own leaves out awards and penalties, and a pair with no score gets 60% or 40%. Either letter case will do.

**Weighted scores.** Give two to five different scores, each possible as it's written on that board, or `pass`. Their weights are whole percentages, at least 1%, that add up to 100%. It counts as one score, and can't be disputed or confirmed. Each part is compared with each part of the other scores, for 2, 1 or 0 points times both weights. On a short board, points between two whole numbers are scaled along a straight line between those two's values.

**Penalties.** The amount is above 0% and at most 100% of one top, with at most two decimal places. The line may come anywhere below the pair's listing, and doesn't end a board. Penalties add up, and can take a total below zero, but don't change "Out of". One for a pair with no score or award is refused.

**Disputes.** The alternative must be possible as it's written on that board, unless the whole line is from the wrong side, so that only the other side can make either score.

## Queries and their limits

A score is queried if it's disputed, if it can't be made at the board's vulnerability, or if it would fit the other tables much better on the other side. It has up to three corrections: the director's alternative, and either score reversed. Each gets a *verdict* on whether it could change the winners, alone or with others. Making or breaking a tie for first place is a change, and with two winners, so is a change in either direction, and the verdict names both.

The short list leaves a score out only if none of its corrections could change the winners, and counts those scores in its last line. Keep these limits in mind:

- **A wrong side is a guess.** It misses some mistakes, and queries some honest scores. It needs two other plain scores on the board, so with two tables only the vulnerability can show up a wrong side. A score isn't queried merely for being far from the rest, such as 1100 typed for 110.
- **Verdicts cover only the corrections that `queries` lists.** A score that's left out may still change the winners if its true value is something else. Settling one score can also get another queried.
- **A score that can't be made is always listed,** unless it's confirmed or disputed. If the other side can make it, only that is tried, and the page says so. To try 420 in place of 620, write `620 disputed 420`. If neither side can make it, every queried score is listed until it's mended, confirmed or disputed.
- **At most 1,024 combinations are tried in full.** To count them, add one to each queried score's number of corrections, and multiply. With more, only the smaller ones are tried, the verdicts say so, and every queried score is listed. Settle some and run it again. Trying 1,024 takes 3 to 20 seconds with 15 tables and about a minute with 100, or a few times as long if nearly every result is a ruling.

## What's proved

These hold for every run that finishes, though nothing proves that a run does finish.

- **Pairings.** An accepted evening has no pair twice on a board or against itself, and no result for an unlisted pair. It keeps to its rounds and, with two winners, to its directions.
- **Points.** Each result is scored once, as it was entered, by the rules above for points and awards, apart from the formula's own values. A score's two sides add up to exactly the top. A better score never earns less, and of two plain scores the better earns more. A weighted score counts as better if none of its parts is worse than any of the other's.
- **Places.** A pair is measured only on its own boards, less exactly its own penalties. Each pair that played is ranked once, only an exact tie shares a place, and the winners are just those with the best average.
- **Queries.** Every disputed score is queried, as is every unconfirmed plain score that isn't in the program's table of possible scores. Trying a correction changes only that score, in a copy of the evening. While any score is queried, each scorecard with a place ends with the "Provisional" line.
- **Verdicts.** If the program finds that a correction changes the winners, it does, to the pairs found, and not after fewer other corrections. If it finds that one can't, no combination of the listed corrections lets it.
- **The short list.** Each queried score is either listed or counted as left out. It's left out only if none of its corrections can change the winners, and never if it's missing from that table and undisputed.

The program can't write any file.

Nothing is proved about the Python code, so its answers are **checked on every run**, and the claims on points and places rest on those checks. An unfair formula is refused. An inexact total or percentage would be a bug, and stops the program with exit code 101 before it prints anything.

## What's only tested

- The evening is what the file says, and only a file with a mistake is refused.
- A short board's values are those of the club's formula, and `rounds of` changes no points.
- The table of possible scores is right, and the guess at a wrong side follows its rule in NOTES.md.
- A corrected copy is what editing the file gives, and up to 1,024 combinations are tried in full.
- The command passes the right evening from step to step, and the pages print what was found, with the right words, names and rounding.

Many of the tests compare generated evenings with a separate, plain model.

## Working on the program

    stet prove --thorough
    stet test --thorough --scripts

Those two commands check a change. They leave out the script in slow/, which tries 1,024 combinations on 100 tables. It takes about a minute, and prints nothing if it passes:

    stet build -o tmp/matchpoints
    PROGRAM=tmp/matchpoints sh slow/every_combination.sh

Start reading at `page` in src/main.stet, which calls each step in turn. NOTES.md has the rules that must always hold.

| Path | What's there |
|-|-|
| src/ | The code that runs, with its claims. Each module's own tests are beside it. |
| src/specs/ | The definitions that claims use, where they would crowd the code. |
| src/proofs/ | Every lemma. |
| src/command_tests/ | Tests that run the whole command, by subject. |
| src/model/, src/model_tests/ | The plain model with its generators, and the tests that use it. |
| test/ | Scripts that run the built program. |
