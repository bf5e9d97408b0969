test "a board with a tie, a passed-out deal and a score for East-West" {
  scores: List<Score> = [420, -50, 450, 420, 0]
  expect scores.map(score => earned(:north_south, score, scores)) == [5, 0, 8, 5, 2]
  expect scores.map(score => earned(:east_west, score, scores)) == [3, 8, 0, 3, 6]
}

test "a lone score beats nobody" { expect earned(each(Side.all), 420, [420]) == 0 }
