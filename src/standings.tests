import sim
import tasks
import ./helpers { evening_of }

// Returns each pair's place, number and percentage.
fn ranking(pair_count: Size, lines: Str) -> List<Text> {
  night = evening_of(pair_count, lines)
  rank(night, Scoring(night))
    .flat_map(field => field.standings)
    .map(each => "{each.place}: {each.card.pair + 1} has {each.card.total.percent.exact()}")
}

test "a pair that sits out can win on fewer points, and one that never plays has no place" {
  expect ranking(6, "board 1; 1 2 50; 3 4 0; board 2; 1 3 50; 2 4 0; board 3; 5 1 50; 2 3 0")
    == ["1: 4 has 100", "1: 5 has 100", "3: 1 has 66 2/3", "4: 3 has 33 1/3", "5: 2 has 0"]
}

test "percentages that print alike don't tie" {
  expect ranking(4, "board 1; 1 2 50% 50.01%; 3 4 0; board 2; 1 2 0; 3 4 0; board 3; 1 2 0; 3 4 0")
    == ["1: 2 has 50 1/300", "2: 1 has 50", "2: 3 has 50", "2: 4 has 50"]
}

test "with two winners, each direction has its own places" {
  expect ranking(6, "winners 2; board 1; 1 4 50; 2 5 0; 3 6 0")
    == ["1: 1 has 100", "2: 2 has 25", "2: 3 has 25", "1: 5 has 75", "1: 6 has 75", "3: 4 has 0"]
}

test "penalties add up, can decide the winners, and leave the others' percentages alone" {
  boards = "board 1; 1 2 50; 3 4 0; board 2; 1 3 50; 2 4 50"
  expect ranking(4, boards) == ["1: 1 has 75", "1: 4 has 75", "3: 2 has 25", "3: 3 has 25"]
  expect ranking(4, "{boards}; penalty 1 0.01%; penalty 2 100%; penalty 2 25%")
    == ["1: 4 has 75", "2: 1 has 74 199/200", "3: 3 has 25", "4: 2 has -37 1/2"]
}

test "a total or a percentage that Python gets wrong is never used" {
  sim.allow_panics(1)
  Arithmetic.total.answer_next(
    each(
      Total { points: Fraction(33, 100), percent: Fraction(33, 2) },
      Total { points: Fraction(1, 3), percent: Fraction(1667, 100) },
    )
  )
  expect tasks.isolated(() => checked_total([Fraction(1, 3)], 2)) fails tasks.StopReport { .. }
}
