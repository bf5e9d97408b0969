import ./helpers { evening_of }

fn points(lines: Str) -> List<Text> {
  night = evening_of(8, lines)
  Scoring(night)
    .score(night.boards)
    .map(scored => "{scored.north_south.rounded()} {scored.east_west.rounded()}")
}

test "an award counts toward the top, and the board's other scores are scaled" {
  expect points("scale neuberg; board 1; 1 2 420; 3 4 60% 60%; 5 6 450; 7 8 420")
    == ["1.67 4.33", "3.60 3.60", "5.67 0.33", "1.67 4.33"]
}

test "every board has the top of the fullest" {
  expect points("scale neuberg; board 1; 1 2 50; 3 4 90; board 2; 1 2 0; 3 4 50; 5 6 -50")
    == ["0.50 3.50", "3.50 0.50", "2.00 2.00", "4.00 0.00", "0.00 4.00"]
}

test "boards with one score, only awards or nothing at all" {
  expect points("board 1; 1 2 7600; board 2; 1 2 62.5% 0%; 3 4 50% 100%; board 3")
    == ["1.00 1.00", "1.25 0.00", "1.00 2.00"]
}

test "one table can't be matchpointed" {
  expect points(each("", "board 1", "board 1; 1 2 420; board 2; 1 2 50")) fails NothingToCompare {}
}

test "a formula is checked even if no board is short" {
  expect points("scale neuburg; board 1; 1 2 50; 3 4 90") fails :unknown_name("neuburg")
}

// Pair 1 has 75% on these boards, and pair 2 has 25%. Pairs 5 to 8 have no score.
const two_boards = "board 1; 1 2 50; 3 4 0; board 2; 1 2 50; 3 4 50"

test "A+ and A- follow a pair's own percentage only past 60% and 40%" {
  (awards, expected) = each(
    ("A+ A-", "1.50 0.50"),
    ("A- A+", "0.80 1.20"),
    ("A A", "1.00 1.00"),
    ("60% 40%", "1.20 0.80"),
  )
  expect points("{two_boards}; board 3; 1 2 {awards}").last() == expected
  expect points("board 3; 1 2 {awards}; {two_boards}").first() == expected
}

test "a pair's own percentage leaves out every award and penalty" {
  others = "board 4; 1 2 0% 100%; board 5; 2 1 A+ A-; penalty 1 100%; penalty 2 50%"
  expect points("{two_boards}; {others}; board 3; 1 2 A+ A-").last() == "1.50 0.50"
}

test "a pair with no score gets 60% or 40%" {
  expect points("{two_boards}; board 3; 5 6 100% 0%; board 4; 5 6 A+ A-").last() == "1.20 0.80"
}

test "a weighted score is one score, and counts toward a pair's own percentage" {
  expect points("board 2; 1 2 weighted 70% 620 30% -100; 3 4 620; board 3; 3 1 A+ A-; 2 4 A+ A-")
    == ["0.70 1.30", "1.30 0.70", "1.30 0.70", "1.30 0.70"]
}
