// What the commands say about an evening that has a mistake.
import server/scenarios { run_command }
import ../main { named_pairs, refusal, short_board, with_evening, with_file }

table Wrong  | lines: Str             | message: Str {
  pairing    | "1 5 90"               | "line 14: pair 1 already has a result on this board, at line 12"
  no_scale   | ""                     | "a board has only 2 of 3 scores, so give the club's formula, as in: scale neuberg"
  wrong_name | "scale top"            | "line 14: the scale can use points, played and expected, but not top"
  zero       | "scale 1 / points"     | "line 14: the scale divides by zero"
  unfair     | "scale points"         | "line 14: the scale is unfair: with points = 0, played = 2 and expected = 3 it gives 0, and the opponents get 2, but the top is 4"
  negative   | "scale 3 * points - 1" | "line 14: the scale is unfair: with points = 0, played = 2 and expected = 3 it gives -1, which is below zero"
  backward   | "scale 3 - points"     | "line 14: the scale is unfair: with points = 1, played = 2 and expected = 3 it gives 2, which is less than a worse score gets"
  flat       | "scale expected - 1"   | "line 14: the scale is unfair: with points = 1, played = 2 and expected = 3 it gives 2, which is the same as a worse score gets"
}

table Term | text: Str {
  points   | "points"
  played   | "played"
  expected | "expected"
  zero     | "0"
  one      | "1"
  unknown  | "top"
  missing  | ""
}

table Operator | text: Str {
  plus         | "+"
  minus        | "-"
  times        | "*"
  over         | "/"
}

test "an evening with a mistake gets no standings" with scenarios {
  wrong = each(Wrong.all)
  with_evening(6, short_board + wrong.lines, () => {
    expect run_command("standings night") == refusal(1, wrong.message)
  })
}

test "every command refuses a formula by its line" with scenarios {
  (opening, message) = each(
    ("scale expected - 1;winners 1", "line 2: the scale is unfair: "),
    ("winners 1;scale nueberg", "line 3: the scale can use "),
    (";# ours;scale points +", "line 4: the scale must be "),
  )
  command = each("standings", "cards", "queries", "shortlist")
  boards = "board 1;1 2 420;3 4 450;5 6 400;board 2;1 3 1430;2 4 110"
  with_file("title Friday Pairs;{opening};{named_pairs(6)}{boards}".replace(";", "\n"), () => {
    outcome = run_command("{command} night")
    expect outcome.exit_code == 1 and outcome.stdout == ""
    expect outcome.stderr.starts_with("matchpoints: {message}")
  })
}

test "whatever is wrong with a formula, its line is named" (
  left: Term,
  operator: Operator,
  right: Term,
  position: u8,
) with scenarios {
  var lines = short_board.split(';').map(line => copy line)
  at = Int(position) % lines.size
  lines.insert(at, "scale {left.text} {operator.text} {right.text}")
  with_evening(6, lines.join(";"), () => {
    outcome = run_command("standings night")
    if outcome.exit_code == 0 {
      expect left == :points or right == :points
    } else {
      expect outcome.exit_code == 1 and outcome.stdout == ""
      expect outcome.stderr.starts_with("matchpoints: line {7 + at}: the scale ")
    }
  })
}

test "rounds of no boards" with scenarios {
  with_evening(6, "rounds of 0;board 1;1 2 420;3 4 450", () => {
    expect run_command("standings night")
      == refusal(1, "line 7: expected a whole number of boards, 1 or more, as in: rounds of 3")
  })
}

test "every command refuses the number of a pair that sat out" with scenarios {
  (boards, message) = each(
    (
      "board 1;1 2 420;3 4 450;board 2;1 2 140;3 5 170",
      "line 14: pair 3 already met pair 4 in this round, at line 11",
    ),
    (
      "board 4;1 2 620;3 4 60% 40%;board 2;1 3 140;2 5 170;board 3;1 2 110;5 4 140",
      "line 17: pair 4 already met pair 3 in this round, at line 11",
    ),
  )
  command = each("standings", "cards", "queries", "shortlist")
  with_evening(6, "scale neuberg;rounds of 2;{boards}", () => {
    expect run_command("{command} night") == refusal(1, message)
  })
}

test "every command refuses a dispute whose alternative is missing its minus" with scenarios {
  command = each("standings", "cards", "queries", "shortlist")
  with_evening(6, "board 3;1 2 -170 disputed 620;3 4 -600", () => {
    expect run_command("{command} night") == refusal(
      1,
      "line 8: the alternative 620 can't be right: on board 3, only East-West can score 620",
    )
  })
}

test "an alternative that nobody can score is refused, whatever was entered" with scenarios {
  (entered, claimed) = each((4300, 4310), (480, 4300), (-420, -620))
  with_evening(6, "board 1;1 2 420 disputed 450;3 4 {entered} disputed {claimed}", () => {
    expect run_command("queries night") == refusal(
      1,
      "line 9: the alternative {claimed} can't be right: on board 1, neither side can score {claimed.abs()}",
    )
  })
}

test "every command refuses a weighted score that can't be right" with scenarios {
  (lines, message) = each(
    (
      "board 2;1 2 weighted 70% 620 20% -100;3 4 620",
      "line 7: the weights add up to 90%, and not to 100%",
    ),
    (
      "board 3;1 2 -620;3 4 weighted 60% -170 40% 620",
      "line 8: the score 620 can't be right: on board 3, only East-West can score 620",
    ),
  )
  command = each("standings", "cards", "queries", "shortlist")
  with_evening(4, "scale neuberg;{lines}", () => {
    expect run_command("{command} night") == refusal(1, message)
  })
}

test "every command refuses a penalty for a pair that never played" with scenarios {
  command = each("standings", "cards", "queries", "shortlist")
  with_evening(6, "scale neuberg;penalty 5 25%;board 1;1 2 420;3 4 450", () => {
    expect run_command("{command} night")
      == refusal(1, "line 8: pair 5 has no score or award to take a penalty from")
  })
}

test "a change of direction is named before an earlier penalty's mistake" with scenarios {
  boards = "board 1;1 2 420;3 4 450;board 2;1 4 140;2 3 110"
  with_evening(5, "scale neuberg;winners 2;penalty 5 10%;{boards}", () => {
    expect run_command("standings night") == refusal(
      1,
      "line 14: pair 2 sat East-West at line 10, and with two winners it can't change",
    )
  })
}
