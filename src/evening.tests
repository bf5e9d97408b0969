fn entry(line: Size, north_south: PairIndex, east_west: PairIndex) -> Entry {
  Entry { line, north_south, east_west, outcome: :played(420) }
}

test "a pair can't play itself, or play a board again from either side" {
  var board = Board(1)
  board.add(entry(7, 0, 1))
  expect board.add(entry(8, 2, 2)) fails :against_itself(2)
  expect board.add(entry(8, 0, 2)) fails :already_played(0, 7)
  expect board.add(entry(8, 2, 0)) fails :already_played(0, 7)
  expect board.add(entry(8, 1, 2)) fails :already_played(1, 7)
  expect board.entries.size == 1
}

test "a passed-out deal is a score, and an award isn't" {
  var board = Board(1)
  board.add(Entry { ..entry(1, 0, 1), outcome: :played(0) })
  board.add(Entry { ..entry(2, 2, 3), outcome: :awarded(:percent(60), :average(:minus)) })
  expect board.scores() == [plain(0)]
}

test "a correction replaces the score at its line, and no other" {
  var board = Board(1)
  board.add(entry(7, 0, 1))
  board.add(entry(8, 2, 3))
  board.correct(8, -420)
  board.correct(9, 50)
  expect board.entries == [entry(7, 0, 1), Entry { ..entry(8, 2, 3), outcome: :played(-420) }]
}
