# Notes

## Rules that must always hold
1. For any score, plain or weighted, our points and our opponents' add up to exactly the top, however few times the board was played.
2. A better score on a board never earns us fewer points. Of two plain scores, the better earns more.
3. Sitting out never counts as scoring zero: we're measured only on the boards where we have a score or an award.
4. `A+` is never worth less than 60%, nor than our own percentage. `A-` is never worth more than 40%, nor than our own. Our own is the exact one over our plain and weighted scores, with no award or penalty in it.
5. Our total and percentage are exactly what our own side's points add up to, less exactly the amount of each of our penalties. A penalty changes nobody else's points.
6. If we played, we're ranked once, from exact fractions. We share a place only if we're exactly level, and we win just if nobody that we compete with is ahead of us.
7. No pair is scored twice on one board, or against itself.
8. With `rounds of`, we never meet two different opponents within one set of boards. That line can get an evening refused, but never changes its points or places.
9. A suspicious result counts as it was entered until the director changes it, and is queried until then, unless it's confirmed. A weighted score is the director's own ruling, and is never queried.
10. While any score is queried, no scorecard gives a place without saying that it's provisional.
11. What `queries` or the short list says a correction would change, including the winners that it names, is what happens when the director edits the file. A verdict names exactly the other corrections that it depends on.
12. A correction is *cleared*, or said to be unable to change the winners, only if that's so for every combination of the listed corrections, and every queried line has a possible score, as entered or as a correction.
13. Every queried score is either on the short list or counted as left out, and never both. It's left out only if all its corrections are cleared, and never if it can't be made and isn't disputed.

## Other rules
- Reading stops at the first mistake, and nothing is scored. A change of direction is found once the whole file is read, and after that the first penalty for a pair that never played.
- A pair has to be listed above its results, and a board can be given only once.
- A pair's label needs a digit, and its letters' case is ignored. A `#` in a title or a pair's names isn't a comment.
- A score must be a multiple of 10 from -7600 to 7600. A written award is 0% to 100% with at most two decimal places, and a table's two needn't add up to 100%. No award can be disputed.
- A weight is whole if its value is, so 70.0% is 70%. In a weighted score, `pass` and 0 are the same score.
- With `rounds of`, a refusal names a pair's first result in the set, by the file's order. If both pairs have met others, it names North-South. A round's size, like a board's number, has to be less than 2^63.
- With two winners, a pair must sit the same way all evening.
- At least one board needs entries from two tables. `scale` is needed only if some board has two or more scores but fewer than expected. A board's only score gets half the top for each side, whatever the formula.
- A formula has to be fair for every number of points that a short board could give, and not only for those that came up. Its refusal gives a case that shows why.
- One board is enough to be ranked, even if it's an award.
- Printed points and percentages round halves to even. Where that hides a lead, the standings give the exact percentages too.
- A scorecard's penalties come below the boards that were sat out. One that rounds to nothing is printed as 0.00, and still counts.
- Vulnerability follows the standard 16-board cycle.
- Only plain scores count when another is judged. Two are alike if they're for the same side and at most 30 apart, but 50 and 100 are each alike only to the very same score. A score fits better reversed if there are at least two others, all for the other side, and one is like its reverse. Otherwise those like its reverse must be at least two, a third of the others, and three times as many as are like the score itself.
- A wrong side reverses the score, never the pairs. A reversed score is never proposed if it's impossible.
- A disputed score can be in doubt too. Two corrections for one line are never made together.
- If a correction would change the winners after any of several sets of others, its verdict names one of the smallest.
