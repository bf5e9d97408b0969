import ./helpers { evening_of }

fn points(lines: Str) -> List<Text> {
  night = evening_of(8, lines)
  Scoring(night)
    .score(night.boards)
    .map(scored => "{scored.north_south.rounded()} {scored.east_west.rounded()}")
}

test "an award counts toward the top, and the board's other scores are scaled" {
  expect points("scale neuberg; board 1; 1 2 420; 3 4 60% 60%; 5 6 450; 7 8 420")
    == ["1.67 4.33", "3.60 3.60", "5.67 0.33", "1.67 4.33"]
}

test "every board has the top of the fullest" {
  expect points("scale neuberg; board 1; 1 2 50; 3 4 90; board 2; 1 2 0; 3 4 50; 5 6 -50")
    == ["0.50 3.50", "3.50 0.50", "2.00 2.00", "4.00 0.00", "0.00 4.00"]
}

test "boards with one score, only awards or nothing at all" {
  expect points("board 1; 1 2 7600; board 2; 1 2 62.5% 0%; 3 4 50% 100%; board 3")
    == ["1.00 1.00", "1.25 0.00", "1.00 2.00"]
}

test "one table can't be matchpointed" {
  expect points(each("", "board 1", "board 1; 1 2 420; board 2; 1 2 50")) fails NothingToCompare {}
}

test "a formula is checked even if no board is short" {
  expect points("scale neuburg; board 1; 1 2 50; 3 4 90") fails :unknown_name("neuburg")
}
