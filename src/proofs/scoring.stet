// Lemmas about what a board's scores earn.
part of scoring

// Of two pairs that held the same cards, the one with the better score never has fewer points.
pub proof fn better_score_never_earns_less(
  scoring: Scoring,
  board: Board,
  a: ScoredEntry,
  b: ScoredEntry,
) {
  require scoring.credits(board, a), scoring.credits(board, b)
  claim if parts_in(a.entry) is some(low)
      and parts_in(b.entry) is some(high)
      and is_no_worse(high, low) {
    not is_less(b.points_of(b.entry.north_south), a.points_of(a.entry.north_south))
      and not is_less(a.points_of(a.entry.east_west), b.points_of(b.entry.east_west))
  }

  if parts_in(a.entry) is some(low) and parts_in(b.entry) is some(high) and is_no_worse(high, low) {
    matchpoints.better_never_earns_less(low, high, scores_on(board))
    points_follow_matchpoints(scoring, board, a, low, b, high)
  }
}

// No formula makes a board's play count for nothing. Of two plain scores, the better earns more.
pub proof fn better_score_earns_more(
  scoring: Scoring,
  board: Board,
  a: ScoredEntry,
  b: ScoredEntry,
) {
  require scoring.credits(board, a), scoring.credits(board, b)
  claim if a.entry.outcome is :played(worse)
      and b.entry.outcome is :played(better)
      and worse < better {
    is_less(a.points_of(a.entry.north_south), b.points_of(b.entry.north_south))
      and is_less(b.points_of(b.entry.east_west), a.points_of(a.entry.east_west))
  }

  if a.entry.outcome is :played(worse)
      and b.entry.outcome is :played(better)
      and worse < better
      and parts_in(a.entry) is some(low)
      and parts_in(b.entry) is some(high) {
    matchpoints.better_earns_more(low, high, scores_on(board))
    points_follow_matchpoints(scoring, board, a, low, b, high)
  }
}

// Both entries are scaled by their board's one scale, which keeps each side's order.
proof fn points_follow_matchpoints(
  scoring: Scoring,
  board: Board,
  a: ScoredEntry,
  low: Parts,
  b: ScoredEntry,
  high: Parts,
) {
  require scoring.credits(board, a), scoring.credits(board, b)
  require parts_in(a.entry) == low, parts_in(b.entry) == high

  spec scores = scores_on(board)
  spec north_south_gain = due(:north_south, high, scores) - due(:north_south, low, scores)
  spec east_west_loss = due(:east_west, low, scores) - due(:east_west, high, scores)

  require north_south_gain >= 0, east_west_loss >= 0

  claim not is_less(b.north_south, a.north_south) and not is_less(a.east_west, b.east_west)
  claim if north_south_gain > 0 { is_less(a.north_south, b.north_south) }
  claim if east_west_loss > 0 { is_less(b.east_west, a.east_west) }

  if scoring.scales.get(scores.size) is some(board_scale) {
    scale.keeps_order(board_scale, :north_south, low, high, scores, a.north_south, b.north_south)
    scale.keeps_order(board_scale, :east_west, high, low, scores, b.east_west, a.east_west)
  }
}

spec fn is_due(points: Fraction, side: Side, ours: [Part], board: Board) -> Bool {
  points.numerator.value() * one_point
    == due(side, ours, scores_on(board)) * points.denominator.value()
}

// On a board that has all its scores, a pair gets 2 for each that it beats and 1 for each tie,
// times both weights.
pub proof fn full_board_is_unscaled(scoring: Scoring, board: Board, scored: ScoredEntry) {
  require scoring.credits(board, scored), scoring.top == 2 * (scores_on(board).size - 1)
  claim if parts_in(scored.entry) is some(ours) {
    is_due(scored.points_of(scored.entry.north_south), :north_south, ours, board)
      and is_due(scored.points_of(scored.entry.east_west), :east_west, ours, board)
  }

  scores = scores_on(board)
  if parts_in(scored.entry) is some(ours) and scoring.scales.get(scores.size) is some(board_scale) {
    // The scale has this board's top, so each of its values is the number of matchpoints itself.
    scale.leaves_full_board_alone(board_scale, :north_south, ours, scores, scored.north_south)
    scale.leaves_full_board_alone(board_scale, :east_west, ours, scores, scored.east_west)
  }
}

proof fn keeps_own_scores(pair: PairIndex, before: [ScoredEntry], after: [ScoredEntry]) {
  require after.size == before.size, every at, scored in after { scored.is_from(before[at]) }
  claim identical(own_scores(pair, after), own_scores(pair, before))

  if after.size > 0 {
    keeps_own_scores(pair, before[..before.size - 1], after[..after.size - 1])
  }
}
