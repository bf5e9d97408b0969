import ./helpers { Bottom, evening_of, harmless_bottoms }

fn influences(lines: Str, limit: Size = max_combinations, pair_count: Size = 4) -> List<Influence> {
  night = evening_of(pair_count, lines)
  effects(night, Scoring(night), queries.find(night), limit).map(effect => effect.influence)
}

// Pairs 1 and 4 win all three boards. The disputes at lines 7 and 10 would each turn one round.
const close = "board 1; 1 2 420; 3 4 400 disputed 430;"
  + "board 8; 1 2 420; 3 4 400 disputed 460;"
  + "board 11; 1 2 420 disputed 450; 3 4 400"

test "two corrections can change the winners though neither does alone" {
  expect influences(close) == [
    :decides([Correction { line: 10, score: 460 }], [1, 2]),
    :decides([Correction { line: 7, score: 430 }], [1, 2]),
    :cannot_decide,
  ]
}

test "a correction that would undo another's change matters too" {
  expect influences("board 1; 1 2 420 disputed 450; 3 4 400 disputed 430")
    == [:decides([Correction { line: 7, score: 430 }], [0, 3]), :decides([], [1, 2])]
}

test "two corrections for one line are never made together" {
  // The wrong side changes the winners, and neither of the other scores would.
  night = evening_of(
    6,
    "board 1; 1 2 420; 3 4 420; 5 6 -450 disputed -50; board 8; 5 1 50; 2 6 90; 3 4 0",
  )
  found = effects(night, Scoring(night), queries.find(night))
  expect found.map(effect => (effect.correction.score, effect.influence))
    == [(-50, :cannot_decide), (450, :decides([], [1, 3])), (50, :cannot_decide)]
}

test "a search that's cut short never says that a correction can't matter" {
  expect influences(close, limit: 7)[2] == :unknown(1)
  expect influences(close, limit: each(0, 6)) == [:unknown(0), :unknown(0), :unknown(0)]
}

type Bottoms = List<Bottom> where it.size <= 4

test "a search is cut short just if it has more combinations than its limit" (bottoms: Bottoms) {
  var count = 1
  for bottom in bottoms { count *= 1 + bottom.corrections }

  lines = harmless_bottoms(bottoms) + "board 1; 1 2 420; 3 4 400; 5 6 400"
  complete = influences(lines, limit: count, pair_count: 6)
  expect complete.size == bottoms.sum(bottom => bottom.corrections)
  expect complete.all(each => each is :cannot_decide | :waits_for(_))

  // Each correction is tried by itself, whatever the limit.
  if complete.size > 1 {
    expect influences(lines, limit: count - 1, pair_count: 6).all(each => each is :unknown(_))
  }
}

test "a score with no likely correction has no effect to show" {
  expect influences("board 1; 1 2 420; 3 4 10") == []
}

test "a harmless dispute is cleared just if no impossible score is left without a possible one" {
  (entry, waits) = each(("4300", true), ("4300 disputed 480", false), ("4300 confirmed", false))
  expected: Influence = if waits { :waits_for([7]) } else { :cannot_decide }
  expect influences("board 1; 1 2 420 disputed 450; 3 4 {entry}")[0] == expected
}
