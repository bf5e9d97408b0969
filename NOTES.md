# Notes

## Open questions
- **Is a 60% award always 60%?** The Laws raise "average plus" to a pair's own percentage for the evening if that's higher. The spec says that the director supplies percentages, so each is used just as it's written.
- **Must a pair play some least number of boards to win?** The spec gives none, so one board is enough, even if it's only an award of 60%. The standings show each pair's number of boards.
- **What if the club's formula breaks rule 1?** The evening is refused, with a case that shows why. The formula is never mended or replaced by a default.
- **Should the pairings be checked against a movement?** The file has none. So a forgotten result looks like a sit-out, and if a pair's number is mistyped as that of a pair who sat the board out, they get its points with no warning.
- **Should it take more to suspect a wrong side?** On a part-score board where both sides score, an honest -100 among several +110s is queried. A correct evening of 15 tables can have over 10 such queries, and then none is cleared until the director confirms some. A stricter rule would miss more real mistakes.
- **Can "the wrong side" mean that the pairs are in the wrong order?** Only the score is reversed. With one winner, a line whose pairs are swapped but whose score fits the room isn't noticed.
- **Should an award be open to dispute?** For now only a score can be disputed.

## Rules that must always hold
1. On an ordinarily scored deal, our points and our opponents' add up to exactly the top, however few times it was played.
2. A better score on a deal never earns us fewer points.
3. Sitting out never counts as scoring zero: we're measured only on the boards where we have a score or an award.
4. Places come from exact fractions. We share a place only if we're exactly level.
5. A suspicious result counts as it was entered until the director changes it, and is queried until then, unless it's confirmed.
6. No pair is scored twice on one board, or against itself.
7. What a query says a correction would change is what happens when the director makes it.
8. A correction is said to be unable to change the winners only if that's so for every combination of the listed corrections, and no impossible score is waiting for one.
9. We're credited with our own side's points, and our total and percentage are exactly what our scorecard adds up to.
10. If we played, we're ranked once, and we win just if nobody that we compete with is ahead of us.

## Other rules
- Reading stops at the first mistake, and nothing is scored. A pair has to be listed above its results, and a board can be given only once.
- A pair's label needs a digit, and its letters' case is ignored. A `#` in a title or a pair's names isn't a comment.
- A score must be a multiple of 10 from -7600 to 7600. An award is 0% to 100% with at most two decimal places, and a table's two needn't add up to 100%.
- With two winners, a pair must sit the same way all evening.
- At least one board needs entries from two tables. `scale` is needed only if some board has two or more scores but fewer than expected.
- A board's only score gets half the top for each side, whatever the formula.
- A formula has to be fair for every number of points that a short board could give, and not only for those that came up.
- Printed points and percentages round halves to even. Where that hides a lead, the standings give the exact percentages too.
- Vulnerability follows the standard 16-board cycle.
- Two scores are alike if they're for the same side and at most 30 apart. A score fits better reversed if there are at least two others, all for the other side, and one is like its reverse. Otherwise those like its reverse must be at least two, a third of the others, and three times as many as are like the score itself.
- A reversed score is never proposed if it's impossible.
- A disputed score is checked like any other. If it has several corrections, they're never made together, but each counts toward the 10 that are tried in full.
