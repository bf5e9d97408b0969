// Matchpoints before any scaling: 2 for each score that a pair beats, and 1 for each that it ties.
// Two parts of scores count for that times both their weights.
import ./evening { Part, Parts, Score, Side, plain }

// Weights are percentages, so this module counts in ten-thousandths of a point.
pub const one_point = 100 * 100

// What one side is due, counted table by table. Its own table is among `scores`, and is left out.
pub spec fn due(side: Side, ours: [Part], scores: [Parts]) -> Int {
  scores.sum(theirs => due_from(side, ours, theirs)) - due_from(side, ours, ours)
}

spec fn due_from(side: Side, ours: [Part], theirs: [Part]) -> Int {
  ours.sum(
    one => theirs.sum(
      other => one.weight * other.weight * due_against(side, one.score, other.score)
    )
  )
}

spec fn due_against(side: Side, score: Score, other: Score) -> Int {
  lead = if side is :north_south { score - other } else { other - score }
  if lead > 0 { 2 } else if lead == 0 { 1 } else { 0 }
}

// Returns what one side earns for `ours`, which is one of the board's `scores`.
pub fn earned(side: Side, ours: Parts, scores: [Parts]) -> Int {
  require scores.has(ours)
  claim result == due(side, ours, scores)

  // Any score ties with itself, for one point.
  ours.sum(one => one.weight * scores.sum(theirs => earned_from(side, one.score, theirs)))
    - one_point
}

// Returns the hundredths of a point that a plain score would earn from one table.
fn earned_from(side: Side, score: Score, theirs: [Part]) -> Int {
  theirs.sum(other => other.weight * (1 + (side.view_of(score) - side.view_of(other.score)).sign()))
}

// The two sides of a table share 2 points for each other table, and neither gets less than nothing.
pub proof fn sides_share_the_top(ours: Parts, scores: [Parts]) {
  require scores.has(ours)
  claim due(:north_south, ours, scores) + due(:east_west, ours, scores)
    == 2 * (scores.size - 1) * one_point
  claim due(:north_south, ours, scores) >= 0 and due(:east_west, ours, scores) >= 0
}

// Whether `high` is at least as good as `low` for North-South, whichever parts are compared.
pub spec fn is_no_worse(high: [Part], low: [Part]) -> Bool {
  every one in high {
    every other in low { one.score >= other.score }
  }
}

pub proof fn better_never_earns_less(low: Parts, high: Parts, scores: [Parts]) {
  require scores.has(low), scores.has(high), is_no_worse(high, low)
  claim due(:north_south, low, scores) <= due(:north_south, high, scores)
  claim due(:east_west, low, scores) >= due(:east_west, high, scores)
}

pub proof fn better_earns_more(low: Score, high: Score, scores: [Parts]) {
  require scores.has(plain(low)), scores.has(plain(high)), low < high
  claim earned(:north_south, plain(low), scores) < earned(:north_south, plain(high), scores)
  claim earned(:east_west, plain(low), scores) > earned(:east_west, plain(high), scores)
}
