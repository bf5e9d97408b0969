# Club Night Matchpoints

Scores an evening of duplicate bridge in exact fractions, prints each pair's scorecard, and shows which doubtful scores could change the winners.

    stet build -o tmp/matchpoints
    tmp/matchpoints standings examples/tuesday.txt
    tmp/matchpoints cards examples/tuesday.txt 5 7    # or everyone's, with no numbers
    tmp/matchpoints queries examples/tuesday.txt

Building needs Python 3.11 or later and a C compiler. Keep the folder matchpoints.foreign beside the program. It exits with 1 for a mistake in the evening, 2 for a wrong argument or a file that it can't read as UTF-8, and 3 if output was lost.

## The director's file

    title Friday Pairs
    scale neuberg
    winners 1                 # or 2, to rank North-South and East-West apart

    pair 1 Ada & Ben
    pair 2 Cleo & Dev
    pair 3 Esme & Finn
    pair 4 Gus & Hana

    board 1
    1 2 420                   # North-South, East-West, and the score for North-South
    3 4 -420 confirmed        # East-West scored, and it isn't to be queried

    board 2
    1 3 pass
    2 4 60% 40%               # awards for North-South and East-West

    board 3
    1 4 140 disputed 170      # 140 counts, and `queries` shows what 170 would change
    2 3 110

Write nothing for a pair that sits out or a board that a table didn't play. If both directions use the same numbers, call the pairs N1, E1 and so on.

A pair earns 2 points for each score that it beats and 1 for each tie. The fullest board sets the top, and `scale` brings a board with fewer scores up to it. It's one of these names, or the club's own formula, with numbers and `+ - * / ( )`.

| Name | Formula |
|-|-|
| `neuberg` | `(points + 1) * expected / played - 1` |
| `proportional` | `points * (expected - 1) / (played - 1)` |

`points` is what the pair earned, `played` is the board's number of scores, and `expected` is the fullest board's number of scores and awards.

## Queries

A score is queried if it's disputed, if it can't be made at the board's vulnerability, or if it would fit the other tables much better on the other side. It counts as entered until the director edits the file.

Each query shows the percentages and places that its correction would change, and whether it could change the winners, alone or with other corrections. With up to 10 corrections, every combination is tried, which takes up to 2 seconds for 15 tables and 35 for 100. With more, it tries only the smaller combinations, and says so.

## What's proved

- No board has a pair twice, or against itself.
- The two sides' points for a score add up to exactly the top, and an award is exactly its percentage of the top.
- A board's scale never gives a better score fewer points, or any score less than zero. For the club's formula, which runs in Python, this and the sum are checked on every run, and what's proved is that no scale skips the check.
- Scoring takes each entry once, just as it's given.
- A scorecard has just the boards where that pair has an entry, and is out of one top for each. So sitting out isn't a zero.
- Given the percentages, the smallest lead earns a better place, and only an exact tie shares one.

The program can't write any file, and only the module that tries out corrections, on a copy, may call the function that changes a score.

The rest is only tested: reading the file, Python's sums and percentages, crediting each pair with its own side's points, splitting the pairs for two winners, finding queries, what corrections would change, and printing. Generated evenings are compared with a plain model.
