# Reviews

## 2027-01-08, at 68760b7

**No bug found.** The gaps below follow the tickets and NOTES.md, but could hurt a director.

### What I tried
- 1,500 random evenings through all four commands, against a Python model written for this review. They had 2 to 6 tables, one winner or two, three scales, short and empty boards, every kind of ruling, disputes, and wrong-side and impossible scores. All points, places, queries and short lists agreed. With up to 10 corrections, each cleared one was checked against every combination.
- Odd numbers, percentages, formulas and names, CRLF, UTF-16, Latin-1, an empty file, a doubled file, a file cut at each of about 400 bytes, links, a pipe, its own output as input, and a full disk. Nothing panicked.
- `shortlist` with 10 corrections took 5 to 7 s with 15 tables. With 100 it took 48 s, or 84 s if nearly every result was a ruling. `standings` took under a second.

### For the owner to decide
Each example has pairs 1 to 6 listed first, and `/` is a new line.

1. **Should a score that can't be made be left off the short list?** A game that's scored at the wrong vulnerability is tried only on the other side.

       board 3 / 1 2 400 / 3 4 450 / 5 6 620
       board 8 / 3 6 110 / 4 1 170 / 5 2 110
       board 11 / 2 5 140 / 4 3 170 / 6 1 110

   North-South can't score 620 on board 3, and the other tables suggest 420. Only -620 is tried, so the page says "Left out: 1 queried score, which can't change the winners", and pair 4 is announced. With 420, pair 2 wins. The same goes for any score whose true value isn't a listed correction. Writing `620 disputed 420` gets it listed.

2. **Should the short list warn that settling one score can get another queried?**

       board 1 / 1 2 420 confirmed / 3 4 -50 disputed 420 / 5 6 -420
       board 2 / 1 2 110 / 4 3 140 / 6 5 140

   The dispute is left out, and pair 6 is announced. Once it's settled as 420, the -420 is queried for the first time, and correcting that makes pair 2 the winner.

3. **Is a short list that leaves nothing out above 10 corrections good enough?** This is the open question in NOTES.md. It came up on 14 of my 20 simulated nine-table evenings, none of which had a planted mistake, though their scores may vary more than a real club's. For a small case, enter `1 2 170 / 3 4 140 / 5 6 110 disputed 90` on each of boards 1 to 11. All 11 are listed, in 67 lines, and each says that nobody's points would change. With 10 boards, the page has 3 lines. Four lines can be enough: `1 2 800 / 3 4 500 / 5 6 -420 disputed -450` on boards 3, 6, 9 and 16 gives 12 harmless corrections, and lists all four scores.

4. **Should a wrong side be queried when there's just one other score?** `board 1 / 1 2 420 / 3 4 -420` gives "No scores are queried", though one of the two is very likely wrong. So on a two-table evening, only the vulnerability can show up a wrong side.

5. **Should a formula that gives every score the same points be accepted?** With `scale expected - 1`, +1430 and +110 on a short board both get half the top, with no warning.

I also saw two gaps that the owner has already accepted. A forgotten result goes unnoticed even with `rounds of`, and a pair can win on one board, even on a single `A+`.

## 2027-01-08, at b5677dd

**No bug found.** This review looked where the one above didn't. That one's five questions are still open.

### What I tried
- 160 full evenings, Mitchell movements of 5 to 13 tables, against a new Python model. They had sit-outs, arrow switches, rulings, and one winner or two, and 85 had more than 10 corrections. The standings agreed, as did the table and verdict for each of 2,066 corrections. I edited the file as each change of winners said, after up to five other corrections, and got the winners that it named.
- 600 evenings with `rounds of`, shuffled boards and planted clashes. Each clash named the right pair and lines, and each accepted evening had the same standings without that line.
- Every score from -7600 to 7600 on each board of the 16-board cycle, against a scoring table written for this review. Just the impossible ones were queried.
- The Python side: a linked program, an empty or hostile environment, a `fractions.py` in the current folder, 12 runs at once, and huge, nested or hostile formulas. A run that was suspended for 70 s, while its file was replaced, gave the same page. With matchpoints.foreign missing or Python killed, it stopped with a message.
- Near misses in typing results, wrong arguments, and names that look like keywords or aren't in Latin letters.
- `shortlist` took 10 s and 300 MB with 100 tables and every minus sign forgotten. `standings` took about a second with 500 tables, and less with 3,000 boards.

### For the owner to decide
None breaks a ticket or NOTES.md. Each example has pairs 1 to 6 listed first, and `/` is a new line.

1. **Should a scorecard say that it's provisional?**

       board 1 / 1 2 420 / 3 4 400 disputed 450 / 5 6 170

   `cards FILE 1` ends with "Place: 1= of 6" and has no warning, though `shortlist` says that the dispute would take pair 1's win away. A card marks only its own queried scores, and never has the "Provisional" line of the other three pages.

2. **Should a score that's far from all the others be queried?** Both of these give "No scores are queried", and announce the wrong winner.
   - `board 1 / 1 2 1100 / 3 4 140 / 5 6 140` has one zero too many. Pair 1 wins, but with 110 it's pair 2. The program looks only for a wrong side or an impossible score.
   - `board 1 / 1 2 -980 / 3 4 480 / 5 6 480` has the only slam on the wrong side. Pair 2 wins, but with 980 it's pair 1. No other table has a score like 980, so this is one of the misses that README.md warns of.

3. **With two winners, should a verdict say who wins which direction?**

       winners 2 / board 1 / 1 2 420 / 3 4 400 disputed 420 / 5 6 170

   It names pairs 1, 3 and 6, joined by "and". With `disputed 170` it names 1, 4 and 6 in the same way. The first is a tie North-South and the second a tie East-West, but the short list shows neither that nor who is winning now.
