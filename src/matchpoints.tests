import ./evening { plain }

fn all_earned(side: Side, scores: [Parts]) -> List<Int> {
  scores.map(ours => earned(side, ours, scores))
}

test "a board with a tie, a passed-out deal and a score for East-West" {
  scores = [plain(420), plain(-50), plain(450), plain(420), plain(0)]
  expect all_earned(:north_south, scores) == [5, 0, 8, 5, 2].map(points => points * one_point)
  expect all_earned(:east_west, scores) == [3, 8, 0, 3, 6].map(points => points * one_point)
}

fn game_or_down() -> Parts {
  [Part { weight: 70, score: 620 }, Part { weight: 30, score: -100 }]
}

test "a lone score beats nobody" {
  expect all_earned(each(Side.all), [each(plain(420), game_or_down())]) == [0]
}

test "parts are compared with each other, times both weights" {
  expect all_earned(:north_south, [game_or_down(), plain(620)]) == [7000, 13_000]
  expect all_earned(:east_west, [game_or_down(), plain(620)]) == [13_000, 7000]

  other: Parts = [Part { weight: 1, score: 620 }, Part { weight: 99, score: 170 }]
  expect all_earned(:north_south, [game_or_down(), other]) == [13_930, 6070]
}

test "two tables with the same parts tie" {
  expect all_earned(each(Side.all), [game_or_down(), game_or_down()]) == [one_point, one_point]
}
