// Matchpoints before any scaling: 2 for each score that a pair beats, and 1 for each that it ties.
// Two parts of scores count for that times both their weights.
part proofs/matchpoints

import ./evening { Part, Parts, Score, Side }

// Weights are percentages, so this module counts in ten-thousandths of a point.
pub const one_point = 100 * 100

// What one side is due, counted table by table. Its own table is among `scores`, and is left out.
pub spec fn due(side: Side, ours: [Part], scores: [Parts]) -> Int {
  scores.sum(theirs => due_from(side, ours, theirs)) - due_from(side, ours, ours)
}

spec fn due_from(side: Side, ours: [Part], theirs: [Part]) -> Int {
  ours.sum(one => one.weight * part_due_from(side, one.score, theirs))
}

spec fn part_due_from(side: Side, score: Score, theirs: [Part]) -> Int {
  theirs.sum(other => other.weight * due_against(side, score, other.score))
}

spec fn due_against(side: Side, score: Score, other: Score) -> Int {
  lead = if side is :north_south { score - other } else { other - score }
  if lead > 0 { 2 } else if lead == 0 { 1 } else { 0 }
}

// Returns what one side earns for `ours`, which is one of the board's `scores`.
pub fn earned(side: Side, ours: Parts, scores: [Parts]) -> Int {
  require scores.has(ours)
  claim result == due(side, ours, scores)

  // Its own table is taken off at the end.
  proof ties_with_itself(side, ours)
  scores.sum(theirs => ours.sum(one => one.weight * earned_from(side, one.score, theirs)))
    - one_point
}

// Returns the hundredths of a point that a plain score would earn from one table.
fn earned_from(side: Side, score: Score, theirs: [Part]) -> Int {
  claim result == part_due_from(side, score, theirs)

  theirs.sum(other => other.weight * (1 + (side.view_of(score) - side.view_of(other.score)).sign()))
}

// The two sides of a table share 2 points for each other table, and neither gets less than nothing.
pub proof fn sides_share_the_top(ours: Parts, scores: [Parts]) {
  require scores.has(ours)
  claim due(:north_south, ours, scores) + due(:east_west, ours, scores)
    == 2 * (scores.size - 1) * one_point
  claim due(:north_south, ours, scores) >= 0 and due(:east_west, ours, scores) >= 0

  prove every theirs in scores {
    due_from(:north_south, ours, theirs) + due_from(:east_west, ours, theirs) == 2 * one_point
      and due_from(:north_south, ours, theirs) >= 0
      and due_from(:east_west, ours, theirs) >= 0
  } by {
    sides_share_two_points(ours, theirs)
  }
}

// Whether `high` is at least as good as `low` for North-South, whichever parts are compared.
pub spec fn is_no_worse(high: [Part], low: [Part]) -> Bool {
  every one in high {
    every other in low { one.score >= other.score }
  }
}

pub proof fn better_never_earns_less(low: Parts, high: Parts, scores: [Parts]) {
  require scores.has(low), scores.has(high), is_no_worse(high, low)
  claim due(:north_south, low, scores) <= due(:north_south, high, scores)
  claim due(:east_west, low, scores) >= due(:east_west, high, scores)

  prove every theirs in scores {
    due_from(:north_south, low, theirs) <= due_from(:north_south, high, theirs)
      and due_from(:east_west, high, theirs) <= due_from(:east_west, low, theirs)
  } by {
    better_parts_earn_no_less(:north_south, low, high, theirs)  // North-South prefer `high`.
    better_parts_earn_no_less(:east_west, high, low, theirs)    // East-West prefer `low`.
  }

  ties_with_itself(:north_south, low)
}

// Of two plain scores, the better earns strictly more.
pub proof fn better_earns_more(low: Parts, high: Parts, scores: [Parts]) {
  require scores.has(low),
    scores.has(high),
    low.size == 1,
    high.size == 1,
    low[0].score < high[0].score
  claim due(:north_south, low, scores) < due(:north_south, high, scores)
  claim due(:east_west, low, scores) > due(:east_west, high, scores)

  prove every theirs in scores {
    due_from(:north_south, low, theirs) <= due_from(:north_south, high, theirs)
      and due_from(:east_west, high, theirs) <= due_from(:east_west, low, theirs)
  } by {
    better_parts_earn_no_less(:north_south, low, high, theirs)
    better_parts_earn_no_less(:east_west, high, low, theirs)
  }

  ties_with_itself(:north_south, low)
  ties_with_itself(:north_south, high)
  ties_with_itself(:east_west, low)
  ties_with_itself(:east_west, high)
  prove due_from(:north_south, low, high) == 0 and due_from(:east_west, high, low) == 0
}
