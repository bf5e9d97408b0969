# Notes

## Open questions
- **Is a 60% award always 60%?** The Laws raise "average plus" to a pair's own percentage for the evening if that's higher. The spec says that the director supplies percentages, so each is used just as it's written.
- **Must a pair play some least number of boards to win?** The spec gives none, so one board is enough. The standings show each pair's number of boards.
- **What if the club's formula breaks rule 1?** The evening is refused, with a case that shows why. The formula is never mended or replaced by a default.

## Rules that must always hold
1. On an ordinarily scored deal, our points and our opponents' add up to exactly the top, however few times it was played.
2. A better score on a deal never earns us fewer points.
3. Sitting out never counts as scoring zero: we're measured only on the boards where we have a score or an award.
4. Places come from exact fractions. We share a place only if we're exactly level.
5. A suspicious result counts as it was entered until the director changes it.
6. No pair is scored twice on one board, or against itself.
7. What a query says a correction would change is what happens when the director makes it.
