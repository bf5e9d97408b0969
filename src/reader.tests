import ./evening { plain }
import ./helpers { complaint, evening_of, numbered_pairs }

// Both of these openings have six lines, so what follows them begins at line 7.
const start = "pair 1 Ann\npair 2 Bob\npair 3 Cat\npair E4 Dan\nboard 1\n1 2 420\n"
const six_pairs = numbered_pairs(6)

test "every kind of line" {
  found = read_evening(
    "\u{feff}title Pairs #3\r\nscale Neuberg # as ever\n\n{start}3\te4 62.5% 40%\n# late\nboard 7\n2 1 pass\n3 E4 +50"
  )
  expect found.title == "Pairs #3" and found.formula == Formula { line: 2, text: scale.neuberg }
  expect found.pairs[3] == Pair { label: "E4", names: "Dan" }
  expect found.boards.map(board => board.number) == [1, 7]
  expect found.boards[0].entries == [
    Entry { line: 9, north_south: 0, east_west: 1, outcome: :played(420) },
    Entry {
      line: 10,
      north_south: 2,
      east_west: 3,
      outcome: :awarded(:percent(62.5), :percent(40)),
    },
  ]
  expect found.boards[1].scores() == [plain(0), plain(50)]
}

test "wrong pairings" {
  expect complaint(start, "3 3 50") == "7: pair 3 can't play against itself"
  expect complaint(start, "3 1 50") == "7: pair 1 already has a result on this board, at line 6"
  expect complaint(start, "2 3 50% 50%")
    == "7: pair 2 already has a result on this board, at line 6"
  expect complaint(start, "3 9 50") == "7: no pair 9 is listed above"
}

test "nothing is given twice" {
  expect complaint(start, "board 01") == "7: there's already a board 1"
  expect complaint(start, "pair e4 Eve") == "7: there's already a pair e4"
  expect complaint(start, "winners 1\nwinners 2") == "8: there's already a number of winners"
  expect complaint(start, "title A\ntitle B") == "8: there's already a title"
  expect complaint(start, "scale neuberg\nscale points") == "8: there's already a scale"
}

test "a label is the same pair however its letters are typed" {
  other = each("ö1", "O\u{308}1")
  expect complaint(start, "pair Ö1 Eve\npair {other} Eve") == "8: there's already a pair {other}"
  expect complaint(start, "pair Ö1 Eve\n3 {other} 50") == "accepted"
}

test "numbers are checked as they come in" {
  expect complaint(start, "3 E4 {each("7600", "-7600", "0% 100%")}") == "accepted"
  score = each("425", "7610", "-7610", "4S", "99999999999999999990")
  expect complaint(start, "3 E4 {score}").starts_with("7: {score} isn't a score")
  award = each("101%", "-1%", "40", "33.333%", "%")
  expect complaint(start, "3 E4 60% {award}").starts_with("7: {award} isn't an award")
}

test "a line that's incomplete or has too much" {
  line = each(
    "board",
    "board 0",
    "board 2 3",
    "pair 5",
    "pair Eve & Fay",
    "title",
    "scale",
    "winners 3",
    "3 E4",
    "3 E4 60%",
    "3 E4 420 50",
  )
  expect complaint(start, line).starts_with("7: expected")
}

expect read_evening("pair 1 Ann\npair 2 Bob\n1 2 420") fails Mistake { line: 3, .. }

test "a line that isn't understood gets a list of the keywords" {
  expect complaint(start, each("Board 2", "3 E4"))
    == "7: expected title, scale, winners, rounds, pair, board, penalty, or a result such as: 1 2 420"
  expect complaint(six_pairs, "1 2 420")
    == "7: expected title, scale, winners, rounds, pair, board or penalty"
}

test "a pair may change direction only if there's one winner" {
  expect complaint(start, "board 2\n3 1 50\nwinners 1") == "accepted"
  expect complaint(start, "board 2\n3 1 50\nwinners 2")
    == "8: pair 1 sat North-South at line 6, and with two winners it can't change"
}

test "a score can be confirmed or disputed, and stays as it was entered" {
  board = read_evening("{start}board 2\n1 2 -420 confirmed\n3 E4 420 disputed 450").boards[1]
  expect board.scores() == [plain(-420), plain(420)]
  expect board.entries.map(entry => entry.mark) == [:confirmed, :disputed(450)]
  expect complaint(start, "3 E4 420 disputed +420") == "7: a dispute needs two different scores"
  expect complaint(start, each("3 E4 420 disputed", "3 E4 60% 40% confirmed"))
    .starts_with("7: expected")
}

// Who can make each score on boards 1 to 4, where nobody, North-South, East-West and everybody is
// vulnerable.
table Points | value: Int | scorers: Str {
  passed     | 0          | "both both both both"
  one_down   | 50         | "both North-South East-West neither"
  part_score | 170        | "both both both both"
  game       | 420        | "both East-West North-South neither"
  big_game   | 620        | "neither North-South East-West both"
  slam       | 1370       | "neither North-South East-West both"
  mistyped   | 4300       | "neither neither neither neither"
}

data Written { points: Points, side: Side }

fn Written.score(self) -> Int {
  if @side is :north_south { @points.value } else { -@points.value }
}

fn Written.scorer(self, board: Int) -> Text { @points.scorers.words().list()[(board - 1) % 4] }

test "a dispute is refused just if its alternative can't be scored, unless the line is reversed" {
  board = each(17..=20)
  entered = Written { points: each(Points.all), side: each(Side.all) }
  claimed = Written { points: each(Points.all), side: each(Side.all) }
  if entered.score() == claimed.score() { return }

  is_reversed = [entered, claimed].all(score => score.scorer(board) == score.side.other().title)
  opening = "8: the alternative {claimed.score()} can't be right: on board {board}"
  expected: Text = match claimed.scorer(board) {
    "both" => "accepted"
    "neither" => "{opening}, neither side can score {claimed.points.value}"
    side if side == claimed.side.title or is_reversed => "accepted"
    side => "{opening}, only {side} can score {claimed.points.value}"
  }

  expect complaint(start, "board {board}\n1 2 {entered.score()} disputed {claimed.score()}")
    == expected
}

test "the rounds are a whole number of boards, given once above the first board" {
  expect evening_of(2, "rounds  of 3 # as ever;board 1").round_size == 3
  expect evening_of(2, "board 1").round_size is none
  expect complaint(six_pairs, "rounds of {each(1, Int.max_value())};board {Int.max_value()};1 2 50")
    == "accepted"
  expect complaint(six_pairs, "rounds of 2;rounds of 2")
    == "8: there's already a line for the rounds"
  expect complaint(six_pairs, "board 1;rounds of 2")
    == "8: the rounds must be given above the first board"
}

test "a line for the rounds that's mistyped" {
  words = each("", "of", "3", "to 3", "of 0", "of -1", "of 1.5", "of three", "of 3 boards")
  expect complaint(six_pairs, "rounds {words}")
    == "7: expected a whole number of boards, 1 or more, as in: rounds of 3"
}

test "a second opponent is refused, with the pair's first result in the round" {
  (entry, clash) = each(
    ("1 5 50", "pair 1 already met pair 2 in this round, at line 9"),
    ("5 2 50% 50%", "pair 2 already met pair 1 in this round, at line 9"),
    ("3 1 50", "pair 3 already met pair 4 in this round, at line 12"),
    ("1 1 50", "pair 1 can't play against itself"),
  )
  expect complaint(
    six_pairs,
    "rounds of 3;board 3;1 2 50% 50%;board 1;2 1 50;3 4 50;board 2;{entry}",
  ) == "14: {clash}"
}

test "a pair that's twice on one board is refused, whoever it's against" {
  expect complaint(six_pairs, "rounds of 2;board 1;1 2 50;2 1 50")
    == "10: pair 2 already has a result on this board, at line 9"
  expect complaint(six_pairs, "rounds of 2;board 1;1 2 50;1 3 50")
    == "10: pair 1 already met pair 2 in this round, at line 9"
}

test "a table may miss boards of a round, and change direction in it only with one winner" {
  boards = "rounds of 3;board 1;1 2 50;3 4 50;board 2;3 4 50;board 3;2 1 50;board 4;1 4 50"
  expect complaint(six_pairs, boards) == "accepted"
  expect complaint(six_pairs, "{boards};winners 2")
    .starts_with("14: pair 2 sat East-West at line 9")
}

test "a penalty may come anywhere below its pair, and doesn't end a board" {
  night = evening_of(4, "penalty 3 0.01%;rounds of 2;board 1;1 2 50;penalty 1 100% # late;3 4 50")
  expect night.penalties
    == [Penalty { line: 5, pair: 2, amount: 0.01 }, Penalty { line: 9, pair: 0, amount: 100 }]
  expect night.boards[0].entries.size == 2
  expect complaint(six_pairs, "penalty 7 25%;pair 7 Gil;board 1;7 1 50")
    == "7: no pair 7 is listed above"
}

test "a penalty that's mistyped" {
  amount = each("0%", "0.00%", "-25%", "100.01%", "12.345%", "25", "%", "A-")
  expect complaint(start, "penalty 1 {amount}")
    == "7: {amount} isn't a penalty: expected more than 0% and up to 100%, to at most two places"
  expect complaint(start, "penalty {each("", "1", "25%", "1 2 25%", "1 25% late")}")
    == "7: expected a pair and a share of a top, as in: penalty 3 25%"
}

test "a penalty needs a score or an award, from anywhere in the evening" {
  penalties = "penalty 2 5%;penalty 4 5%;penalty 3 5%;board 1;1 2 50"
  expect complaint(six_pairs, penalties) == "8: pair 4 has no score or award to take a penalty from"
  expect complaint(six_pairs, "{penalties};board 2;3 4 {each("pass", "0% 0%")}") == "accepted"
}

test "either half of an award may be an average, in either case" {
  (word, award) = each(
    ("A+", Award.average(:plus)),
    ("a+", Award.average(:plus)),
    ("A", Award.average(:level)),
    ("a", Award.average(:level)),
    ("A-", Award.average(:minus)),
    ("a-", Award.average(:minus)),
  )
  entries = evening_of(4, "board 1;1 2 {word} 40%;3 4 60% {word}").boards[0].entries
  expect entries.map(entry => entry.outcome)
    == [:awarded(award, :percent(40)), :awarded(:percent(60), award)]
}

test "an average that's mistyped, alone or marked" {
  word = each("A++", "A=", "+", "420", "pass")
  expect complaint(start, "3 E4 A+ {word}").starts_with("7: {word} isn't an award")
  expect complaint(start, "3 E4 {each("A+", "420 A-", "A A confirmed")}").starts_with("7: expected")
}

test "a weighted score keeps its parts in the order that they're written" {
  board = evening_of(2, "board 2;1 2 weighted 1% pass 70.0% +620 29% -100 # appeal").boards[0]
  parts: Parts = [
    Part { weight: 1, score: 0 },
    Part { weight: 70, score: 620 },
    Part { weight: 29, score: -100 },
  ]
  expect board.entries[0].outcome == :weighted(parts) and board.scores() == [parts]
  expect complaint(start, "3 E4 weighted 20% 50 20% -50 20% 90 20% 110 20% 140") == "accepted"
}

test "a weighted score has two to five parts" {
  words = each(
    "",
    "100% 420",
    "50% 420 50%",
    "50% 420 50% 450 90",
    "50% 50 10% -50 10% 90 10% 110 10% 140 10% 170",
  )
  expect complaint(start, "3 E4 weighted {words}").starts_with("7: expected two to five scores")
}

test "weights are whole percentages that add up to 100%" {
  weight = each("0%", "-50%", "49.5%", "50", "101%", "A", "99999999999999999999%")
  expect complaint(start, "3 E4 weighted {weight} 420 50% 450")
    .starts_with("7: {weight} isn't a weight")
  last = each(49, 51)
  expect complaint(start, "3 E4 weighted 50% 420 {last}% 450")
    == "7: the weights add up to {50 + last}%, and not to 100%"
}

test "a weighted score's scores are all different, however they're written" {
  (first, last) = each(("420", "420"), ("420", "+420"), ("pass", "0"))
  expect complaint(start, "3 E4 weighted 50% {first} 25% 50 25% {last}")
    == "7: a weighted score's scores must all be different"
  expect complaint(start, "3 E4 weighted 50% 420 50% 425").starts_with("7: 425 isn't a score")
}

test "each part of a weighted score must be possible as it's written" {
  board = each(17..=20)
  written = Written { points: each(Points.all), side: each(Side.all) }
  opening = "8: the score {written.score()} can't be right: on board {board}"
  expected: Text = match written.scorer(board) {
    "neither" => "{opening}, neither side can score {written.points.value}"
    side if side == "both" or side == written.side.title => "accepted"
    side => "{opening}, only {side} can score {written.points.value}"
  }

  parts = each("50% 110 50% {written.score()}", "50% {written.score()} 50% 110")
  expect complaint(start, "board {board}\n1 2 weighted {parts}") == expected
}

test "a weighted score can't be confirmed or disputed" {
  expect complaint(start, "3 E4 weighted 50% 420 50% 450 {each("confirmed", "disputed 400")}")
    == "7: a weighted score can't be confirmed or disputed"
}

test "pairings, directions and rounds are checked for rulings too" {
  ruling = each("A+ A-", "weighted 50% 110 50% 140")
  expect complaint(six_pairs, "board 1;1 1 {ruling}") == "8: pair 1 can't play against itself"
  expect complaint(six_pairs, "board 1;1 2 {ruling};3 1 {ruling}")
    == "9: pair 1 already has a result on this board, at line 8"
  expect complaint(six_pairs, "winners 2;board 1;1 2 {ruling};board 2;2 1 {ruling}")
    .starts_with("11: pair 2 sat East-West at line 9")
  expect complaint(six_pairs, "rounds of 2;board 1;1 2 {ruling};board 2;1 3 {ruling}")
    == "11: pair 1 already met pair 2 in this round, at line 9"
}
