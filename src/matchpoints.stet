// Matchpoints before any scaling: 2 for each score that a pair beats, and 1 for each that it ties.
import ./evening { Score, Side }

// What one side is due, counted table by table. Its own table is among `scores`, and isn't a tie.
pub spec fn due(side: Side, score: Score, scores: [Score]) -> Int {
  scores.sum(other => due_against(side, score, other)) - 1
}

spec fn due_against(side: Side, score: Score, other: Score) -> Int {
  lead = if side is :north_south { score - other } else { other - score }
  if lead > 0 { 2 } else if lead == 0 { 1 } else { 0 }
}

// Returns what one side earns for `score`, which is one of the board's `scores`.
pub fn earned(side: Side, score: Score, scores: [Score]) -> Int {
  require scores.has(score)
  claim result == due(side, score, scores)

  beaten = match side {
    :north_south => scores.count(other => other < score)
    :east_west => scores.count(other => other > score)
  }

  tied = scores.count(other => other == score) - 1
  2 * beaten + tied
}

// The two sides of a table share 2 points for each other table, and neither gets less than nothing.
pub proof fn sides_share_the_top(score: Score, scores: [Score]) {
  require scores.has(score)
  claim earned(:north_south, score, scores) + earned(:east_west, score, scores)
    == 2 * (scores.size - 1)
  claim earned(:north_south, score, scores) >= 0 and earned(:east_west, score, scores) >= 0
}

pub proof fn better_earns_more(low: Score, high: Score, scores: [Score]) {
  require scores.has(low), scores.has(high), low < high
  claim earned(:north_south, low, scores) < earned(:north_south, high, scores)
  claim earned(:east_west, low, scores) > earned(:east_west, high, scores)
}
