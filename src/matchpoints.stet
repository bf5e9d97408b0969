// Matchpoints before any scaling: 2 for each score that a pair beats, and 1 for each that it ties.
// Two parts of scores count for that times both their weights.
part proofs/matchpoints

import ./evening { Part, Parts, Score, Side }

// Weights are percentages, so this module counts in ten-thousandths of a point.
pub const one_point = 100 * 100

// What one side is due, counted table by table. Its own table is among `scores`, and is left out.
pub spec fn due(side: Side, ours: [Part], scores: [Parts]) -> Int {
  scores.sum(theirs => due_from(side, ours, theirs)) - due_from(side, ours, ours)
}

spec fn due_from(side: Side, ours: [Part], theirs: [Part]) -> Int {
  ours.sum(one => one.weight * part_due_from(side, one.score, theirs))
}

spec fn part_due_from(side: Side, score: Score, theirs: [Part]) -> Int {
  theirs.sum(other => other.weight * due_against(side, score, other.score))
}

spec fn due_against(side: Side, score: Score, other: Score) -> Int {
  lead = if side is :north_south { score - other } else { other - score }
  if lead > 0 { 2 } else if lead == 0 { 1 } else { 0 }
}

// Returns what one side earns for `ours`, which is one of the board's `scores`.
pub fn earned(side: Side, ours: Parts, scores: [Parts]) -> Int {
  require scores.has(ours)
  claim result == due(side, ours, scores)

  // Its own table is taken off at the end.
  proof ties_with_itself(side, ours)
  scores.sum(theirs => ours.sum(one => one.weight * earned_from(side, one.score, theirs)))
    - one_point
}

// Returns the hundredths of a point that a plain score would earn from one table.
fn earned_from(side: Side, score: Score, theirs: [Part]) -> Int {
  claim result == part_due_from(side, score, theirs)

  theirs.sum(other => other.weight * (1 + (side.view_of(score) - side.view_of(other.score)).sign()))
}
