# Club Night Matchpoints

Scores an evening of duplicate bridge in exact fractions, prints each pair's scorecard, and shows which doubtful scores could change the winners.

    stet build -o tmp/matchpoints
    tmp/matchpoints standings examples/tuesday.txt
    tmp/matchpoints cards examples/tuesday.txt 5 7    # or everyone's, with no numbers
    tmp/matchpoints queries examples/tuesday.txt
    tmp/matchpoints shortlist examples/tuesday.txt    # just the queries that matter to the winners

Building needs Python 3.11 or later and a C compiler. Keep the folder matchpoints.foreign beside the program. It exits with 1 for a mistake in the evening, 2 for a wrong argument or a file that it can't read as UTF-8, and 3 if output was lost.

## The director's file

    title Friday Pairs
    scale neuberg
    winners 1                 # or 2, to rank North-South and East-West apart

    pair 1 Ada & Ben
    pair 2 Cleo & Dev
    pair 3 Esme & Finn
    pair 4 Gus & Hana

    board 1
    1 2 420                   # North-South, East-West, and the score for North-South
    3 4 -420 confirmed        # East-West scored, and it isn't to be queried

    board 2
    1 3 pass
    2 4 60% 40%               # awards for North-South and East-West

    board 3
    1 4 140 disputed 170      # 140 counts, and `queries` shows what 170 would change
    2 3 110

Write nothing for a pair that sits out or a board that a table didn't play. If both directions use the same numbers, call the pairs N1, E1 and so on.

To catch a mistyped pair, put a line such as `rounds of 3` above the first board. It means that boards 1 to 3 are played against the same opponents, as are 4 to 6, and so on, whatever their order in the file. A score or an award that gives a pair a second opponent within one such set is refused. A table may still miss boards of a set and, with one winner, change direction within it. A forgotten result, or a wrong number that clashes with no other line, still goes unnoticed.

A pair earns 2 points for each score that it beats and 1 for each tie. The fullest board sets the top, and `scale` brings a board with fewer scores up to it. It's one of these names, or the club's own formula, with numbers and `+ - * / ( )`.

| Name | Formula |
|-|-|
| `neuberg` | `(points + 1) * expected / played - 1` |
| `proportional` | `points * (expected - 1) / (played - 1)` |

`points` is what the pair earned, `played` is the board's number of scores, and `expected` is the fullest board's number of scores and awards.

A formula is refused as unfair if, on a board that it scales, it gives less than zero, gives the two sides anything but the top between them, or doesn't give more for each further point. So `expected - 1` won't do. Every refusal of a formula names the `scale` line.

## Rulings

    board 4
    1 2 weighted 70% 620 30% -100
    3 4 A+ 40%                # either half of an award may be A+, A or A-

    board 5
    1 3 A A-
    penalty 3 25%             # pair 3 loses a quarter of a top

**Averages.** `A` is 50% of the top. `A+` is 60%, or the pair's own percentage if that's higher, and `A-` is 40%, or their own if that's lower. Their own is the exact one over the boards where they have a score, with no award or penalty in it. With no such board, they get 60% or 40%. Either letter case will do.

**Weighted scores.** Give two to five different scores for North-South, each after its weight. `pass` is allowed, and each must be possible as it's written on that board. Weights are whole percentages, at least 1%, that add up to 100%. It counts as one score, and can't be disputed or confirmed.

Each part is compared with each part of every other table's score, for 2, 1 or 0 points times both weights. A plain score is one part of 100%, so the weighted score above earns 0.7 against a plain 620, which earns 1.3. On a short board, points between two whole numbers are scaled along a straight line between the formula's values for those two.

**Penalties.** The amount is above 0% and at most 100% of one top, with at most two decimal places. The line may come anywhere below the pair's listing, and doesn't end a board. Several add up, and a total may go below zero. Boards and "Out of" don't change, but points, percentages, places and winners all come after penalties. A penalty for a pair with no score or award is refused.

## Queries

A score is queried if it's disputed, if it can't be made at the board's vulnerability, or if it would fit the other tables much better on the other side. It counts as entered until the director edits the file, and meanwhile the standings and every scorecard with a place say that they're provisional. A disputed score that also seems to be for the wrong side has up to three corrections: the director's alternative, and each of the two scores reversed.

The rule for a score that would fit better on the other side is a guess. It misses some mistakes, and queries some honest scores. It needs two other scores on the board, so with two tables only the vulnerability can show up a wrong side. And a score isn't queried merely for being far from the rest, such as 1100 typed for 110. A weighted score is never queried, and is left out when another is judged.

An evening is refused if a dispute's alternative can't be scored as it's written on that board. The exception is a line that's wholly from the wrong side, where only the other side can make either score. That's accepted and queried.

Each query shows the percentages and places that a correction would change, and whether it could change the winners, alone or with other corrections. That includes what it does to a weighted score on its board, and to an `A+` or `A-` on another. With two winners, it names those of both directions.

Every combination of corrections is tried if there are at most 1,024. To count them, add one to each queried score's number of corrections, and multiply. So ten scores with one correction each make 1,024, as do five with three each. That many take 3 to 20 seconds with 15 tables, and about a minute with 100. If nearly every result is a ruling, it can take a few times as long. With more, it tries only the smaller combinations, and says so.

A score that neither side can make has no correction to try. Until it's mended, confirmed or disputed with a possible score, no other query is said to be unable to change the winners.

A score that only the other side can make is tried on that side, but it may instead be the right contract at the wrong vulnerability, such as 620 for 420. To have that value tried, write `620 disputed 420`. Until it's disputed, its paragraph ends with this line, which has no effect on any verdict:

    No other score was tried, and another might change the winners.

## The short list

`shortlist` shows which tables to speak to before announcing the winners. It prints the paragraphs of `queries` for the scores that could change them, with every correction and verdict, but without the tables of percentages and places. Making or breaking a tie for first place is a change, and with two winners, so is a change in either direction. A last line counts any other queried scores:

    Left out: 2 queried scores, which can't change the winners.

A score is left out only if none of its corrections changes the winners, alone or with others. So one that changes them only after other corrections is listed. A score that can't be made is always listed, unless it's confirmed or disputed. And every queried score is listed if there are more than 1,024 combinations, or while one of them is a score that neither side can make, with no correction to try. Settle some of them in the file and run it again for a shorter list.

"Can't change the winners" covers just the corrections that `queries` lists. A score that's left out may still change them if its true value is something else. Settling one score can also get another queried for the first time.

## What's proved

These hold for every run that finishes. Nothing proves that a run does finish.

**Pairings**
- No board has a pair twice, or against itself.
- In an evening that's been accepted, every result is for listed pairs and has a line to itself. With two winners, no pair changes direction. With `rounds of`, no pair meets two different opponents within one set of boards.
- In such an evening, a weighted score has two to five different scores, all in the program's table of possible scores for its board, and is neither disputed nor confirmed. Every penalty is for a pair that played.

**Points**
- The fullest board sets the top. Each entry is scored once, as it was entered, even if it's queried, and each pair is credited with its own side's points.
- On a board that has all its scores, a pair gets 2 for each score that it beats and 1 for each tie, part by part and times both weights. On a short board, points between two whole numbers are on the straight line between those two's values.
- A written percentage is exactly that share of the top, and `A` is half. `A+` is exactly the higher of 60% and the pair's own percentage on its plain and weighted scores, and `A-` the lower of 40% and that. With no score, they're 60% and 40%.
- The two sides' points for a score, plain or weighted, add up to exactly the top, and no score earns less than zero. A better score never earns fewer points, where a weighted one is better if none of its parts is worse than any of the other's. Of two plain scores, the better earns strictly more. On a short board this rests on a check of the formula (below).

**Places**
- A scorecard has just the boards where that pair has an entry, and is out of one top for each. So sitting out isn't a zero.
- Its total is the exact sum of its points, less exactly the amount of each of that pair's penalties and of no other's, and its percentage is exactly that over what was available. This rests on a check of Python's answers (below).
- Each pair that played is ranked once, in its own direction if there are two winners, and no other pair is ranked. The list is best first. The smallest lead earns a better place, and only an exact tie shares one.
- The winners are just the pairs that have or share the best average per board played, after penalties, overall or in their direction.

**Queries**
- Every disputed score is queried, with the director's alternative as a correction. An award, a weighted score or a confirmed score never is. Any other correction is the reverse of a score on that line, and is in the program's table of possible scores for that board.
- In an evening that's been accepted, every dispute's alternative is in that table, or else the line is wholly from the wrong side, and the alternative is tried reversed too.
- Unless it's confirmed, a plain score that isn't in that table is queried. If the other side can make it, it's tried on that side, even if it's disputed.
- Trying a correction changes the score on its line, in a copy of the evening, and nothing else. The standings worked out for it are that copy's, by all the rules above.
- While any score is queried, every scorecard ends with the "Provisional" line, unless it's just the one line that says that the pair has no place.

**Verdicts and the short list**

These cover just the corrections that `queries` lists, with at most one made on each line. Most are about what the program decides. That each decision is printed under the right score, in the right words and with the right names, is only tested.

- A correction that's *cleared* ("It can't change the winners") doesn't change them, alone or with any of the others. One that's tried with only "up to N of the others" doesn't with that many or fewer.
- Nothing is cleared, or left off the short list, while a queried line has no possible score, as entered or as a correction.
- If a correction is found to change the winners, by itself or after certain others, it does, and to the pairs found. It doesn't after any fewer others.
- A verdict begins "The winners would change" just if the correction changes them by itself. If it needs others first, the verdict gives the line and score of each.
- Every queried score is either on the short list, in the order of `queries`, or counted as left out, and never both. It's left out just if it's possible or disputed, has at least one correction, and all of them are cleared.
- A plain score that isn't in the program's table of possible scores is on the short list, unless it's confirmed or disputed.
- The short list's page has a paragraph for each listed score, and ends with a line for those left out, if there are any.

The program can't write any file, and only the module that tries out corrections may call the function that changes a score.

## What's checked on every run

Nothing is proved about the Python code, so Stet checks its answers, and what's proved is that no answer skips its check.

- Each value of the club's formula is checked for the sum to the top, for being above the values for fewer points, and for being zero or more. An unfair formula is refused.
- Each total and percentage is checked to be exact. A wrong one would be a bug, and stops the program with exit code 101 before it prints any standings.

## What's only tested

- That the evening is what the file says, and which files are refused.
- Which earlier result a second opponent's refusal names, and that `rounds of` changes no points or places.
- That a short board's values are the ones that the club's formula gives, and not those of some other fair formula.
- The table of possible scores, and which scores would fit the other tables better on the other side, including that weighted scores have no say in it.
- That the corrected copy is the evening that you'd get by editing the file, and that up to 1,024 combinations are always tried in full, so that a harmless one does get cleared.
- That the short list prints the paragraphs of `queries` without their tables, in order, and none for a score that's left out.
- That `cards` prints each scorecard whole, with the standings' own "Provisional" line directly under the place.
- Rounding and printing, including that a verdict names no correction that it doesn't need, and which paragraphs end with "No other score was tried".
- That the command passes the right evening from each step to the next.

Generated evenings, with one winner or two, each kind of scale and each kind of ruling, are compared with a plain model: their standings, the printed tables and scorecards, each verdict against every combination of corrections that it speaks of, and which scores make the short list. The winners that the short list prints are compared with those of the edited file, direction by direction.
