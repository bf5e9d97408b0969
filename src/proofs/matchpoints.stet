// Lemmas about a board's matchpoints, and about the comparisons of two tables that make them up.
part of matchpoints

// The two sides of a table share 2 points for each other table, and neither gets less than nothing.
pub proof fn sides_share_the_top(ours: Parts, scores: [Parts]) {
  require scores.has(ours)
  claim due(:north_south, ours, scores) + due(:east_west, ours, scores)
    == 2 * (scores.size - 1) * one_point
  claim due(:north_south, ours, scores) >= 0 and due(:east_west, ours, scores) >= 0

  prove every theirs in scores {
    due_from(:north_south, ours, theirs) + due_from(:east_west, ours, theirs) == 2 * one_point
      and due_from(:north_south, ours, theirs) >= 0
      and due_from(:east_west, ours, theirs) >= 0
  } by {
    sides_share_two_points(ours, theirs)
  }
}

// Whether `high` is at least as good as `low` for North-South, whichever parts are compared.
pub spec fn is_no_worse(high: [Part], low: [Part]) -> Bool {
  every one in high {
    every other in low { one.score >= other.score }
  }
}

pub proof fn better_never_earns_less(low: Parts, high: Parts, scores: [Parts]) {
  require scores.has(low), scores.has(high), is_no_worse(high, low)
  claim due(:north_south, low, scores) <= due(:north_south, high, scores)
  claim due(:east_west, low, scores) >= due(:east_west, high, scores)

  better_is_no_worse_at_any_table(low, high, scores)
}

// Of two plain scores, the better earns strictly more.
pub proof fn better_earns_more(low: Parts, high: Parts, scores: [Parts]) {
  require scores.has(low),
    scores.has(high),
    low.size == 1,
    high.size == 1,
    low[0].score < high[0].score
  claim due(:north_south, low, scores) < due(:north_south, high, scores)
  claim due(:east_west, low, scores) > due(:east_west, high, scores)

  better_is_no_worse_at_any_table(low, high, scores)

  // At the better score's own table, it ties and the worse one loses, which sets them apart.
  prove due_from(:north_south, low, high) == 0 and due_from(:east_west, high, low) == 0
}

// Against any one table, the better score earns at least as much. And each ties with itself.
proof fn better_is_no_worse_at_any_table(low: Parts, high: Parts, scores: [Parts]) {
  require is_no_worse(high, low)
  claim every theirs in scores {
    due_from(:north_south, low, theirs) <= due_from(:north_south, high, theirs)
      and due_from(:east_west, high, theirs) <= due_from(:east_west, low, theirs)
  } by {
    better_parts_earn_no_less(:north_south, low, high, theirs)  // North-South prefer `high`.
    better_parts_earn_no_less(:east_west, high, low, theirs)    // East-West prefer `low`.
  }

  claim every side in Side.all {
    due_from(side, low, low) == one_point and due_from(side, high, high) == one_point
  } by {
    ties_with_itself(side, low)   // This is what `due` takes off for `low`'s own table.
    ties_with_itself(side, high)  // It takes off the same one point for `high`'s.
  }
}

proof fn sides_share_two_points(ours: Parts, theirs: Parts) {
  claim due_from(:north_south, ours, theirs) + due_from(:east_west, ours, theirs) == 2 * one_point
  claim due_from(:north_south, ours, theirs) >= 0 and due_from(:east_west, ours, theirs) >= 0

  prove every one in ours {
    part_due_from(:north_south, one.score, theirs) + part_due_from(:east_west, one.score, theirs)
        == 200
      and part_due_from(:north_south, one.score, theirs) >= 0
      and part_due_from(:east_west, one.score, theirs) >= 0
  } by {
    sides_share_a_part(one.score, theirs)
  }

  sides_share_each_part(ours, theirs)
}

proof fn sides_share_each_part(ours: [Part], theirs: Parts) {
  claim due_from(:north_south, ours, theirs) + due_from(:east_west, ours, theirs)
    == 200 * ours.sum(each => each.weight)

  if ours.last() is some(last) {
    sides_share_each_part(ours[..ours.size - 1], theirs)
    sides_share_a_part(last.score, theirs)
  }
}

proof fn sides_share_a_part(score: Score, theirs: [Part]) {
  claim part_due_from(:north_south, score, theirs) + part_due_from(:east_west, score, theirs)
    == 2 * theirs.sum(each => each.weight)
  claim part_due_from(:north_south, score, theirs) >= 0
    and part_due_from(:east_west, score, theirs) >= 0
}

proof fn ties_with_itself(side: Side, ours: Parts) {
  claim due_from(side, ours, ours) == one_point

  sides_share_two_points(ours, ours)
  sides_mirror(ours, ours)
}

// What North-South take from another table is what its East-West take from this one.
proof fn sides_mirror(ours: [Part], theirs: [Part]) {
  claim due_from(:north_south, ours, theirs) == due_from(:east_west, theirs, ours)

  prove every one in ours {
    one.weight * part_due_from(:north_south, one.score, theirs) == theirs.sum(
      other => one.weight * other.weight * due_against(:north_south, one.score, other.score)
    )
  } by {
    sum_scaled(
      theirs,
      one.weight,
      other => other.weight * due_against(:north_south, one.score, other.score),
      other => one.weight * other.weight * due_against(:north_south, one.score, other.score),
    )
  }

  prove every other in theirs {
    other.weight * part_due_from(:east_west, other.score, ours) == ours.sum(
      one => one.weight * other.weight * due_against(:north_south, one.score, other.score)
    )
  } by {
    sum_scaled(
      ours,
      other.weight,
      one => one.weight * due_against(:east_west, other.score, one.score),
      one => one.weight * other.weight * due_against(:north_south, one.score, other.score),
    )
  }

  sum_by_rows_or_columns(
    ours,
    theirs,
    (one, other) => one.weight * other.weight * due_against(:north_south, one.score, other.score),
    one => one.weight * part_due_from(:north_south, one.score, theirs),
    other => other.weight * part_due_from(:east_west, other.score, ours),
  )
}

proof fn better_parts_earn_no_less(side: Side, worse: Parts, better: Parts, theirs: [Part]) {
  require every one in better {
    every other in worse { due_against(side, one.score, other.score) > 0 }
  }

  claim due_from(side, worse, theirs) <= due_from(side, better, theirs)

  prove every one in better {
    due_from(side, worse, theirs) <= 100 * part_due_from(side, one.score, theirs)
  } by {
    at_most_the_best(side, worse, one.score, theirs)
  }

  at_least_the_worst(side, better, theirs, due_from(side, worse, theirs))
}

proof fn at_most_the_best(side: Side, ours: [Part], best: Score, theirs: [Part]) {
  require every one in ours { due_against(side, best, one.score) > 0 }
  claim due_from(side, ours, theirs)
    <= ours.sum(each => each.weight) * part_due_from(side, best, theirs)

  if ours.last() is some(last) {
    at_most_the_best(side, ours[..ours.size - 1], best, theirs)
    prove part_due_from(side, last.score, theirs) <= part_due_from(side, best, theirs)
  }
}

proof fn at_least_the_worst(side: Side, ours: [Part], theirs: [Part], worst: Int) {
  require every one in ours { worst <= 100 * part_due_from(side, one.score, theirs) }
  claim ours.sum(each => each.weight) * worst <= 100 * due_from(side, ours, theirs)

  if ours.size > 0 {
    at_least_the_worst(side, ours[..ours.size - 1], theirs, worst)
  }
}
