// These tests run the real main, and the real Python, on a simulated machine.
import server/scenarios { CommandResult, run_command, write_file }
import ./helpers { Bottom, harmless_bottoms }

const short_board = "board 1;1 2 420;3 4 450;5 6 450;board 2;1 3 50;2 4 100;"

const names = [
  "Ada & Ben", "Cleo & Dev", "Esme & Finn", "Gus & Hana", "Ivo & Jun", "Kit & Lena", "Mo & Noor",
  "Otto & Pia",
]

// Returns the lines that list pairs 1 to `count`.
fn named_pairs(count: Size) -> Text {
  List.filled_by(count, at => "pair {at + 1} {names[at]};").join("")
}

// Runs a test's commands beside a file named night.
fn with_file(contents: [u8], scene: fn()) {
  scenarios.run(main, autostart: false, () => {
    write_file("night", contents)
    scene()
  })
}

// The file lists this many pairs, and then has `lines`, with a ; for each line break.
fn with_evening(pair_count: Size, lines: Str, scene: fn()) {
  with_file((named_pairs(pair_count) + lines).replace(";", "\n"), scene)
}

fn refusal(exit_code: u8, message: Str) -> CommandResult {
  CommandResult { exit_code, stderr: "matchpoints: {message}\n" }
}

test "standings, with a short board and a pair that didn't come" with scenarios {
  with_evening(6, "title Friday;scale neuberg;pair 7 Gil\x1b;{short_board}", () => {
    expect run_command("standings night").stdout == """
      Friday
      2 boards, with a top of 4

      Place  Pair  Names        Boards  Points  Out of  Percent
      1      2     Cleo & Dev        2    7.50       8    93.75
      2      3     Esme & Finn       2    6.50       8    81.25
      3      5     Ivo & Jun         1    3.00       4    75.00
      4      6     Kit & Lena        1    1.00       4    25.00
      5      4     Gus & Hana        2    1.50       8    18.75
      6      1     Ada & Ben         2    0.50       8     6.25

      No boards played, so no place: Gil\u{fffd} (pair 7)

      """
  })
}

test "exact percentages are shown where rounding hides a lead" with scenarios {
  with_evening(6, "board 1;1 2 50% 50.01%;3 4 0;board 2;1 2 0;3 4 0", () => {
    printed = run_command("standings night").stdout
    expect printed.contains(
      "1      2     Cleo & Dev        2    2.00       4    50.00  exactly 50 1/200\n"
    )
    expect printed.contains(
      "2=     1     Ada & Ben         2    2.00       4    50.00  exactly 50\n"
    )
  })
}

test "two winners get a table each" with scenarios {
  with_evening(6, "winners 2;board 1;1 2 50;3 4 0;5 6 0", () => {
    expect run_command("standings night").stdout == """
      Club night
      1 board, with a top of 4

      North-South
      Place  Pair  Names        Boards  Points  Out of  Percent
      1      1     Ada & Ben         1    4.00       4   100.00
      2=     3     Esme & Finn       1    1.00       4    25.00
      2=     5     Ivo & Jun         1    1.00       4    25.00

      East-West
      Place  Pair  Names       Boards  Points  Out of  Percent
      1=     4     Gus & Hana       1    3.00       4    75.00
      1=     6     Kit & Lena       1    3.00       4    75.00
      3      2     Cleo & Dev       1    0.00       4     0.00

      """
    expect run_command("cards night 4").stdout.ends_with("Place: 1= of 3 East-West\n")
  })
}

test "scorecards are from the pair's own side" with scenarios {
  boards = "board 4;4 1 60% 37.5%;{short_board}board 3;2 3 pass;board 5;5 1 -110"
  with_evening(6, "scale neuberg;pair 7 Gil;{boards}", () => {
    expect run_command("cards night 1 7").stdout == """
      Ada & Ben (pair 1)
      Board  Sat  Against               Result  Points
          1  N-S  Cleo & Dev (pair 2)     +420    0.00
          2  N-S  Esme & Finn (pair 3)     +50    0.50
          4  E-W  Gus & Hana (pair 4)    37.5%    1.50
          5  E-W  Ivo & Jun (pair 5)      +110    2.00
      Boards sat out, which don't count: 3
      Total: 4 out of 16, or 25.00%
      Place: 5= of 6

      No boards played, so no place: Gil (pair 7)

      """
    expect run_command("cards night").stdout.count("Total: ") == 6
    expect run_command("cards night 1 8") == refusal(2, "there's no pair 8")
  })
}

const doubtful = "board 1;1 2 420;3 4 -450;5 6 420 disputed 430;"

test "each query shows what its correction would change" with scenarios {
  with_evening(6, doubtful, () => {
    expect run_command("queries night").stdout == """
      Provisional: 2 scores are queried, and counted as entered.

      Line 9, board 1: -450
      Esme & Finn (pair 3) against Gus & Hana (pair 4)
      Wrong side? The other tables have +420 (2 times).
      If it were +450:
      Pair  Names        Percent  Would be  Place  Would be
      4     Gus & Hana    100.00      0.00  1      6
      1     Ada & Ben      75.00     25.00  2=     4=
      5     Ivo & Jun      75.00     25.00  2=     4=
      2     Cleo & Dev     25.00     75.00  4=     2=
      6     Kit & Lena     25.00     75.00  4=     2=
      3     Esme & Finn     0.00    100.00  6      1
      The winners would change to Esme & Finn (pair 3).

      Line 10, board 1: +420
      Ivo & Jun (pair 5) against Kit & Lena (pair 6)
      It's marked as disputed.
      If it were +430:
      Pair  Names        Percent  Would be  Place  Would be
      4     Gus & Hana    100.00    100.00  1      1=
      1     Ada & Ben      75.00     50.00  2=     3=
      5     Ivo & Jun      75.00    100.00  2=     1=
      2     Cleo & Dev     25.00     50.00  4=     3=
      6     Kit & Lena     25.00      0.00  4=     5=
      3     Esme & Finn     0.00      0.00  6      5=
      The winners would change to Gus & Hana (pair 4) and Ivo & Jun (pair 5).

      """
  })
}

test "a contract that went down among part-scores isn't queried" with scenarios {
  first = "board 1;1 2 110;3 4 110;5 6 -100;board 2;1 3 100;2 5 100;4 6 -110;"
  second = "board 3;1 4 100;2 6 -100;3 5 100;board 8;1 5 80;2 4 80;3 6 -50"
  with_evening(6, first + second, () => {
    expect run_command("queries night").stdout == """
      Provisional: 1 score is queried, and counted as entered.

      Line 17, board 3: -100
      Cleo & Dev (pair 2) against Kit & Lena (pair 6)
      Wrong side? The other tables have +100 (2 times).
      If it were +100:
      Pair  Names        Percent  Would be  Place  Would be
      6     Kit & Lena    100.00     87.50  1      1
      1     Ada & Ben      75.00     68.75  2      2
      2     Cleo & Dev     43.75     56.25  3=     3
      3     Esme & Finn    43.75     37.50  3=     4
      4     Gus & Hana     18.75     25.00  5=     5=
      5     Ivo & Jun      18.75     25.00  5=     5=
      It can't change the winners, whichever other corrections here are made.

      """
  })
}

test "a queried score counts as it was entered" with scenarios {
  with_evening(6, doubtful, () => {
    printed = run_command("standings night").stdout
    expect printed.contains("\n1      4     Gus & Hana ")
      and printed.contains("Provisional: 2 scores")
    expect run_command("cards night 3").stdout.contains("-450    0.00  queried\n")
  })
}

test "a score that can't be made, with and without a correction" with scenarios {
  first = "board 2;1 2 -620;3 4 10;5 6 10 confirmed;"
  second = "board 3;1 2 620;3 4 -50;5 6 50% 50%;scale neuberg"
  with_evening(6, first + second, () => {
    printed = run_command("queries night").stdout
    expect printed.contains("only North-South can score 620.\nIf it were +620:\n")
    expect printed.contains("only East-West can score 620.\nIf it were -620:\n")
    expect printed.contains(
      "(pair 4)\nNeither side can score that at this vulnerability, so there's no correction to try.\n\n"
    )
  })
}

test "a disputed score is still queried for the wrong side" with scenarios {
  with_evening(6, "board 2;1 2 620;3 4 -620 disputed -650;5 6 600", () => {
    printed = run_command("queries night").stdout
    expect printed.contains("Wrong side? At this vulnerability, only North-South can score 620.\n")
    expect printed.lines().filter(line => line.starts_with("If it") or line.contains("winners"))
      == [
        "If it were -650, nobody's points would change.",
        "It can't change the winners, whichever other corrections here are made.",
        "If it were +620:",
        "The winners would change to Kit & Lena (pair 6).",
        "If it were +650:",
        "The winners would change to Esme & Finn (pair 3) and Kit & Lena (pair 6).",
      ]
    expect printed.starts_with("Provisional: 1 score is queried")
  })
}

test "every command refuses a dispute whose alternative is missing its minus" with scenarios {
  command = each("standings", "cards", "queries", "shortlist")
  with_evening(6, "board 3;1 2 -170 disputed 620;3 4 -600", () => {
    expect run_command("{command} night") == refusal(
      1,
      "line 8: the alternative 620 can't be right: on board 3, only East-West can score 620",
    )
  })
}

test "an alternative that nobody can score is refused, whatever was entered" with scenarios {
  (entered, claimed) = each((4300, 4310), (480, 4300), (-420, -620))
  with_evening(6, "board 1;1 2 420 disputed 450;3 4 {entered} disputed {claimed}", () => {
    expect run_command("queries night") == refusal(
      1,
      "line 9: the alternative {claimed} can't be right: on board 1, neither side can score {claimed.abs()}",
    )
  })
}

test "a line that's wholly from the wrong side is queried, and not refused" with scenarios {
  with_evening(6, "board 2;1 2 -620 disputed -1370;3 4 630", () => {
    expect run_command("queries night").stdout == """
      Provisional: 1 score is queried, and counted as entered.

      Line 8, board 2: -620
      Ada & Ben (pair 1) against Cleo & Dev (pair 2)
      It's marked as disputed.
      Wrong side? At this vulnerability, only North-South can score 620.
      If it were -1370, nobody's points would change.
      It can't change the winners, whichever other corrections here are made.
      If it were +620, nobody's points would change.
      It can't change the winners, whichever other corrections here are made.
      If it were +1370:
      Pair  Names        Percent  Would be  Place  Would be
      2     Cleo & Dev    100.00      0.00  1=     3=
      3     Esme & Finn   100.00      0.00  1=     3=
      1     Ada & Ben       0.00    100.00  3=     1=
      4     Gus & Hana      0.00    100.00  3=     1=
      The winners would change to Ada & Ben (pair 1) and Gus & Hana (pair 4).

      """
  })
}

test "a correction that changes nothing" with scenarios {
  with_evening(6, "board 1;1 2 420 disputed 450;3 4 400", () => {
    expect run_command("queries night").stdout.ends_with("""
      If it were +450, nobody's points would change.
      It can't change the winners, whichever other corrections here are made.

      """)
  })
}

test "no dispute is cleared while an impossible score is still to be mended" with scenarios {
  with_evening(6, "board 1;1 2 420 disputed 450;3 4 4300", () => {
    printed = run_command("queries night").stdout
    expect not printed.contains("can't change the winners")
    expect printed.contains("""
      If it were +450, nobody's points would change.
      It may yet change the winners, once line 9 is mended. With just the corrections here, it doesn't.
      """)
  })
}

test "once an impossible score has a possible alternative, each dispute gets its verdict"
    with scenarios {
  (alternative, verdict) = each(
    (
      430,
      "With line 9 corrected to +430 first, it changes them to Ada & Ben (pair 1) and Gus & Hana (pair 4).\n",
    ),
    (480, "It can't change the winners, whichever other corrections here are made.\n"),
  )
  with_evening(6, "board 1;1 2 420 disputed 450;3 4 4300 disputed {alternative}", () => {
    expect run_command("queries night").stdout.contains("{verdict}\nLine 9")
  })
}

const not_alone = "By itself, it doesn't change the winners."

// Returns the verdicts on the queries page.
fn verdicts() -> List<Text> {
  run_command("queries night").stdout
    .lines()
    .filter(line => line.contains("winners"))
    .map(line => copy line)
}

test "a correction that needs two others first names them both" with scenarios {
  first = "board 1;1 2 110;3 4 110;5 6 140 disputed 110;"
  second = "board 2;1 3 140;2 5 110 disputed 140;4 6 140;"
  third = "board 3;1 4 110;2 6 170 disputed 110;3 5 170"
  outcome = "it changes them to Esme & Finn (pair 3)."
  with_evening(6, first + second + third, () => {
    expect verdicts() == [
      "{not_alone} With line 13 corrected to +140 and line 17 corrected to +110 first, {outcome}",
      "{not_alone} With line 10 corrected to +110 and line 17 corrected to +110 first, {outcome}",
      "{not_alone} With line 10 corrected to +110 and line 13 corrected to +140 first, {outcome}",
    ]
  })
}

// No verdict can depend on more than nine others, since eleven lines are never tried together.
test "a verdict names all the others that it needs, however many there are" with scenarios {
  alternatives = ["+170", "-110", "pass", "+90", "-140", "+120", "-90", "+140", "-170", "+110"]
  needed = alternatives[..each(2..=10)]

  // Pairs 1 and 4 win every board, and lose the evening only if all the disputed ones are turned.
  var lines = "", corrections = List<Text>()
  for at, alternative in needed {
    lines.add("board {at + 1};1 2 200 disputed {alternative};3 4 180;")
    corrections.push("line {8 + 3 * at} corrected to {alternative}")
  }

  for at in 1..needed.size { lines.add("board {needed.size + at};1 2 200;3 4 180;") }
  with_evening(6, lines, () => {
    expect verdicts() == corrections.map(own => {
      others = corrections.filter(other => other != own).join(" and ")
      "{not_alone} With {others} first, it changes them to Cleo & Dev (pair 2) and Esme & Finn (pair 3)."
    })
  })
}

// Returns boards that each have a dispute which makes no difference.
fn harmless_disputes(count: Size) -> Text {
  List.filled_by(count, at => "board {at + 1};1 2 110 disputed 140;3 4 90;").join("")
}

test "ten corrections are cleared in every combination, and eleven aren't" with scenarios {
  (count, verdict) = each(
    (10, "It can't change the winners, whichever other corrections here are made.\n"),
    (11, "Nor does it with up to 4 of the others. More at once weren't tried.\n"),
  )
  with_evening(6, harmless_disputes(count), () => {
    expect run_command("queries night").stdout.count(verdict) == count
  })
}

test "an evening with nothing to query" with scenarios {
  with_evening(6, "board 1;1 2 420;3 4 450", () => {
    expect run_command("queries night") == CommandResult { stdout: "No scores are queried.\n" }
  })
}

table Wrong  | lines: Str             | message: Str {
  pairing    | "1 5 90"               | "line 14: pair 1 already has a result on this board, at line 12"
  no_scale   | ""                     | "a board has only 2 of 3 scores, so give the club's formula, as in: scale neuberg"
  wrong_name | "scale top"            | "line 14: the scale can use points, played and expected, but not top"
  zero       | "scale 1 / points"     | "line 14: the scale divides by zero"
  unfair     | "scale points"         | "line 14: the scale is unfair: with points = 0, played = 2 and expected = 3 it gives 0, and the opponents get 2, but the top is 4"
  negative   | "scale 3 * points - 1" | "line 14: the scale is unfair: with points = 0, played = 2 and expected = 3 it gives -1, which is below zero"
  backward   | "scale 3 - points"     | "line 14: the scale is unfair: with points = 1, played = 2 and expected = 3 it gives 2, which is less than a worse score gets"
  flat       | "scale expected - 1"   | "line 14: the scale is unfair: with points = 1, played = 2 and expected = 3 it gives 2, which is the same as a worse score gets"
}

test "an evening with a mistake gets no standings" with scenarios {
  wrong = each(Wrong.all)
  with_evening(6, short_board + wrong.lines, () => {
    expect run_command("standings night") == refusal(1, wrong.message)
  })
}

test "every command refuses a formula by its line" with scenarios {
  (opening, message) = each(
    ("scale expected - 1;winners 1", "line 2: the scale is unfair: "),
    ("winners 1;scale nueberg", "line 3: the scale can use "),
    (";# ours;scale points +", "line 4: the scale must be "),
  )
  command = each("standings", "cards", "queries", "shortlist")
  boards = "board 1;1 2 420;3 4 450;5 6 400;board 2;1 3 1430;2 4 110"
  with_file("title Friday Pairs;{opening};{named_pairs(6)}{boards}".replace(";", "\n"), () => {
    outcome = run_command("{command} night")
    expect outcome.exit_code == 1 and outcome.stdout == ""
    expect outcome.stderr.starts_with("matchpoints: {message}")
  })
}

table Term | text: Str {
  points   | "points"
  played   | "played"
  expected | "expected"
  zero     | "0"
  one      | "1"
  unknown  | "top"
  missing  | ""
}

table Operator | text: Str {
  plus         | "+"
  minus        | "-"
  times        | "*"
  over         | "/"
}

test "whatever is wrong with a formula, its line is named" (
  left: Term,
  operator: Operator,
  right: Term,
  position: u8,
) with scenarios {
  var lines = short_board.split(';').map(line => copy line)
  at = Int(position) % lines.size
  lines.insert(at, "scale {left.text} {operator.text} {right.text}")
  with_evening(6, lines.join(";"), () => {
    outcome = run_command("standings night")
    if outcome.exit_code == 0 {
      expect left == :points or right == :points
    } else {
      expect outcome.exit_code == 1 and outcome.stdout == ""
      expect outcome.stderr.starts_with("matchpoints: line {7 + at}: the scale ")
    }
  })
}

test "a formula that ignores the scores is let be if it scales no board" with scenarios {
  with_evening(6, "scale expected - 1;board 1;1 2 420;3 4 450;5 6 400;board 2;1 3 1430", () => {
    expect run_command("cards night 1").stdout.contains("+1430    2.00\nTotal: 4 out of 8")
  })
}

test "every command refuses the number of a pair that sat out" with scenarios {
  (boards, message) = each(
    (
      "board 1;1 2 420;3 4 450;board 2;1 2 140;3 5 170",
      "line 14: pair 3 already met pair 4 in this round, at line 11",
    ),
    (
      "board 4;1 2 620;3 4 60% 40%;board 2;1 3 140;2 5 170;board 3;1 2 110;5 4 140",
      "line 17: pair 4 already met pair 3 in this round, at line 11",
    ),
  )
  command = each("standings", "cards", "queries", "shortlist")
  with_evening(6, "scale neuberg;rounds of 2;{boards}", () => {
    expect run_command("{command} night") == refusal(1, message)
  })
}

test "rounds of no boards" with scenarios {
  with_evening(6, "rounds of 0;board 1;1 2 420;3 4 450", () => {
    expect run_command("standings night")
      == refusal(1, "line 7: expected a whole number of boards, 1 or more, as in: rounds of 3")
  })
}

test "an evening that keeps to its rounds is scored as ever" with scenarios {
  boards =
    "board 1;1 2 420;3 4 450;board 2;2 1 140;3 4 170;board 3;1 3 110;2 5 60% 40%;board 4;1 3 620"
  with_evening(6, "scale neuberg;{each("rounds of 2", "")};{boards}", () => {
    expect run_command("standings night").stdout == """
      Club night
      4 boards, with a top of 2

      Place  Pair  Names        Boards  Points  Out of  Percent
      1      3     Esme & Finn       4    6.00       8    75.00
      2      2     Cleo & Dev        3    3.20       6    53.33
      3      1     Ada & Ben         4    4.00       8    50.00
      4      5     Ivo & Jun         1    0.80       2    40.00
      5      4     Gus & Hana        2    0.00       4     0.00

      No boards played, so no place: Kit & Lena (pair 6)

      """
  })
}

test "a scorecard's penalties come just above its total" with scenarios {
  penalties = "penalty 6 100%;penalty 5 10%;penalty 6 62.5%;penalty 6 0.01%"
  with_evening(6, "scale neuberg;{short_board}{penalties}", () => {
    expect run_command("cards night 6").stdout == """
      Kit & Lena (pair 6)
      Board  Sat  Against             Result  Points
          1  E-W  Ivo & Jun (pair 5)    -450    1.00
      Boards sat out, which don't count: 2
      Penalty of 100% of a top: -4.00
      Penalty of 62.5% of a top: -2.50
      Penalty of 0.01% of a top: 0.00
      Total: -5 1251/2500 out of 4, or -137.51%
      Place: 6 of 6

      """
    expect run_command("standings night").stdout
      .ends_with("6      6     Kit & Lena        1   -5.50       4  -137.51\n")
  })
}

test "every command refuses a penalty for a pair that never played" with scenarios {
  command = each("standings", "cards", "queries", "shortlist")
  with_evening(6, "scale neuberg;penalty 5 25%;board 1;1 2 420;3 4 450", () => {
    expect run_command("{command} night")
      == refusal(1, "line 8: pair 5 has no score or award to take a penalty from")
  })
}

test "standings with averages" with scenarios {
  first = "scale neuberg;board 1;1 2 450;3 4 420;5 6 420;board 2;1 3 140;2 5 170;4 6 110;"
  second = "board 3;1 4 A+ a-;3 2 A+ A-;7 5 A+ A;board 4;1 6 60% A-;2 4 620;3 5 650"
  with_evening(7, first + second, () => {
    expect run_command("standings night").stdout == """
      Club night
      4 boards, with a top of 4

      Place  Pair  Names        Boards  Points  Out of  Percent
      1      6     Kit & Lena        3    8.60      12    71.67
      2      1     Ada & Ben         4   11.40      16    71.25
      3      7     Mo & Noor         1    2.40       4    60.00
      4      3     Esme & Finn       4    8.90      16    55.62
      5      4     Gus & Hana        4    8.10      16    50.62
      6      2     Cleo & Dev        4    6.00      16    37.50
      7      5     Ivo & Jun         4    3.50      16    21.88

      """
  })
}

test "scorecards with averages and penalties" with scenarios {
  first =
    "scale neuberg;penalty 1 25%;board 1;1 2 450;penalty 2 100%;3 4 420;board 2;1 3 140;4 2 140;"
  with_evening(4, first + "board 3;1 4 A+ A-;2 3 A- A;penalty 1 12.5%", () => {
    expect run_command("cards night 1 2").stdout == """
      Ada & Ben (pair 1)
      Board  Sat  Against               Result  Points
          1  N-S  Cleo & Dev (pair 2)     +450    2.00
          2  N-S  Esme & Finn (pair 3)    +140    1.00
          3  N-S  Gus & Hana (pair 4)       A+    1.50
      Penalty of 25% of a top: -0.50
      Penalty of 12.5% of a top: -0.25
      Total: 3 3/4 out of 6, or 62.50%
      Place: 2 of 4

      Cleo & Dev (pair 2)
      Board  Sat  Against               Result  Points
          1  E-W  Ada & Ben (pair 1)      -450    0.00
          2  E-W  Gus & Hana (pair 4)     -140    1.00
          3  N-S  Esme & Finn (pair 3)      A-    0.50
      Penalty of 100% of a top: -2.00
      Total: -1/2 out of 6, or -8.33%
      Place: 4 of 4

      """
  })
}

test "scorecards with weighted scores" with scenarios {
  first = "scale neuberg;board 2;1 2 weighted 70% 620 30% -100;3 4 620;5 6 170;"
  second = "board 3;1 3 weighted 50% 140 25% pass 25% -110;5 2 weighted 40% 110 60% 140;4 6 a+ 40%"
  with_evening(6, first + second, () => {
    expect run_command("cards night 1 2 4").stdout == """
      Ada & Ben (pair 1)
      Board  Sat  Against                                     Result  Points
          2  N-S  Cleo & Dev (pair 2)             70% +620, 30% -100    2.10
          3  N-S  Esme & Finn (pair 3)  50% +140, 25% pass, 25% -110    1.55
      Total: 3 13/20 out of 8, or 45.62%
      Place: 3 of 6

      Cleo & Dev (pair 2)
      Board  Sat  Against                         Result  Points
          2  E-W  Ada & Ben (pair 1)  70% -620, 30% +100    1.90
          3  E-W  Ivo & Jun (pair 5)  40% -110, 60% -140    1.55
      Total: 3 9/20 out of 8, or 43.12%
      Place: 4 of 6

      Gus & Hana (pair 4)
      Board  Sat  Against               Result  Points
          2  E-W  Esme & Finn (pair 3)    -620    0.70
          3  N-S  Kit & Lena (pair 6)       A+    2.40
      Total: 3 1/10 out of 8, or 38.75%
      Place: 5 of 6

      """
  })
}

test "a card is provisional even if the queried score is another table's" with scenarios {
  with_evening(7, "scale neuberg;winners 1;board 1;1 2 420;3 4 400 disputed 450;5 6 170", () => {
    expect run_command("cards night 1 7 3").stdout == """
      Ada & Ben (pair 1)
      Board  Sat  Against              Result  Points
          1  N-S  Cleo & Dev (pair 2)    +420    4.00
      Total: 4 out of 4, or 100.00%
      Place: 1= of 6
      Provisional: 1 score is queried, and counted as entered.

      No boards played, so no place: Mo & Noor (pair 7)

      Esme & Finn (pair 3)
      Board  Sat  Against              Result  Points
          1  N-S  Gus & Hana (pair 4)    +400    2.00  queried
      Total: 2 out of 4, or 50.00%
      Place: 3= of 6
      Provisional: 1 score is queried, and counted as entered.

      """
  })
}

test "weighted scores on short boards, with a formula that isn't a straight line" with scenarios {
  lead = "(points / (played - 1) - 1)"
  first = "board 1;1 2 420;3 4 420;5 6 420;7 8 420;"
  second =
    "board 2;1 3 weighted 75% 620 25% 170;2 4 620;5 7 170;board 3;1 4 weighted 90% 400 10% -50"
  with_evening(8, "scale (expected - 1) * (1 + {lead} * {lead} * {lead});{first}{second}", () => {
    expect run_command("standings night").stdout == """
      Club night
      3 boards, with a top of 6

      Place  Pair  Names        Boards  Points  Out of  Percent
      1      7     Mo & Noor         2    8.34      12    69.53
      2      2     Cleo & Dev        2    7.03      12    58.59
      3      1     Ada & Ben         3    9.19      18    51.04
      4=     6     Kit & Lena        1    3.00       6    50.00
      4=     8     Otto & Pia        1    3.00       6    50.00
      6      3     Esme & Finn       2    5.81      12    48.44
      7      4     Gus & Hana        3    7.97      18    44.27
      8      5     Ivo & Jun         2    3.66      12    30.47

      """
  })
}

test "a correction moves a weighted score on its board, and averages on another" with scenarios {
  first = "scale neuberg;board 1;1 2 420 disputed 450;3 4 weighted 50% 450 50% 420;5 6 420;"
  second = "board 2;1 3 140;2 5 140;4 6 110;"
  third = "board 3;1 4 A+ A-;2 6 weighted 80% -140 20% 110;3 5 140;penalty 6 50%"
  with_evening(6, first + second + third, () => {
    expect run_command("queries night").stdout == """
      Provisional: 1 score is queried, and counted as entered.

      Line 9, board 1: +420
      Ada & Ben (pair 1) against Cleo & Dev (pair 2)
      It's marked as disputed.
      If it were +450:
      Pair  Names        Percent  Would be  Place  Would be
      6     Kit & Lena     66.67     75.00  1      2
      3     Esme & Finn    62.50     54.17  2      3
      1     Ada & Ben      57.50     81.25  3      1
      2     Cleo & Dev     50.00     33.33  4      4
      5     Ivo & Jun      25.00     16.67  5      6
      4     Gus & Hana     12.50     25.00  6      5
      The winners would change to Ada & Ben (pair 1).

      """
  })
}

test "every command refuses a weighted score that can't be right" with scenarios {
  (lines, message) = each(
    (
      "board 2;1 2 weighted 70% 620 20% -100;3 4 620",
      "line 7: the weights add up to 90%, and not to 100%",
    ),
    (
      "board 3;1 2 -620;3 4 weighted 60% -170 40% 620",
      "line 8: the score 620 can't be right: on board 3, only East-West can score 620",
    ),
  )
  command = each("standings", "cards", "queries", "shortlist")
  with_evening(4, "scale neuberg;{lines}", () => {
    expect run_command("{command} night") == refusal(1, message)
  })
}

fn shortlist() -> Text {
  outcome = run_command("shortlist night")
  expect outcome.exit_code == 0 and outcome.stderr == ""
  outcome.stdout
}

test "the short list leaves out the scores that can't change the winners" with scenarios {
  first = "scale neuberg;winners 1;board 1;1 2 450;3 4 420;5 6 170 disputed 140;"
  second = "board 2;1 4 650;3 6 620;2 5 -140 disputed -110;board 3;1 3 620;2 6 -170;4 5 -170"
  with_evening(6, first + second, () => {
    expect shortlist() == """
      Provisional: 3 scores are queried, and counted as entered.

      Line 18, board 3: +620
      Ada & Ben (pair 1) against Esme & Finn (pair 3)
      Wrong side? At this vulnerability, only East-West can score 620.
      If it were -620:
      The winners would change to Ada & Ben (pair 1) and Esme & Finn (pair 3).
      {none_other_tried}

      Left out: 2 queried scores, which can't change the winners.

      """
  })
}

test "breaking a tie for first place is listed, and nothing is left out" with scenarios {
  first = "scale neuberg;winners 1;board 1;1 2 450;3 4 420;5 6 -420;"
  second = "board 2;1 3 170;2 5 140;4 6 110"
  with_evening(6, first + second, () => {
    expect shortlist() == """
      Provisional: 1 score is queried, and counted as entered.

      Line 12, board 1: -420
      Ivo & Jun (pair 5) against Kit & Lena (pair 6)
      Wrong side? The other tables have +420, +450.
      If it were +420:
      The winners would change to Ada & Ben (pair 1).

      """
  })
}

test "a short list with nothing queried" with scenarios {
  first = "scale neuberg;winners 1;board 1;1 2 450;3 4 420;5 6 -420 confirmed;"
  second = "board 2;1 3 170;2 5 140;4 6 110"
  with_evening(6, first + second, () => { expect shortlist() == "No scores are queried.\n" })
}

test "a short list with every score left out" with scenarios {
  first = "scale neuberg;winners 2;board 1;1 4 450;2 5 420 disputed 400;3 6 400;"
  second = "board 2;1 5 170;2 6 140;3 4 110;board 3;1 6 430;2 4 400;3 5 400"
  with_evening(6, first + second, () => {
    expect shortlist() == """
      Provisional: 1 score is queried, and counted as entered.

      Left out: 1 queried score, which can't change the winners.

      """
  })
}

test "with two winners, making a tie in one direction is listed" with scenarios {
  first = "scale neuberg;winners 2;board 1;1 4 450;2 5 420 disputed 170;3 6 400;"
  second = "board 2;1 5 170;2 6 140;3 4 110;board 3;1 6 430;2 4 400;3 5 400"
  with_evening(6, first + second, () => {
    expect shortlist() == """
      Provisional: 1 score is queried, and counted as entered.

      Line 11, board 1: +420
      Cleo & Dev (pair 2) against Ivo & Jun (pair 5)
      It's marked as disputed.
      If it were +170:
      The winners would change to Ada & Ben (pair 1) for North-South, and Gus & Hana (pair 4) and Ivo & Jun (pair 5) for East-West.

      """
  })
}

test "with two winners, a verdict says who would win each direction" with scenarios {
  with_evening(6, "scale neuberg;winners 2;board 1;1 2 420;3 4 400 disputed 420;5 6 170", () => {
    expect shortlist() == """
      Provisional: 1 score is queried, and counted as entered.

      Line 11, board 1: +400
      Esme & Finn (pair 3) against Gus & Hana (pair 4)
      It's marked as disputed.
      If it were +420:
      The winners would change to Ada & Ben (pair 1) and Esme & Finn (pair 3) for North-South, and Kit & Lena (pair 6) for East-West.

      """
  })
}

test "a verdict that needs another correction first names both directions too" with scenarios {
  first = "scale neuberg;winners 2;board 1;1 4 140;2 5 140 disputed 110;3 6 140;"
  second = "board 2;1 5 140;2 6 140;3 4 170;board 3;1 6 110;2 4 140;3 5 170 disputed 140"
  outcome = "it changes them to Esme & Finn (pair 3) for North-South, and Ivo & Jun (pair 5) and Kit & Lena (pair 6) for East-West."
  with_evening(6, first + second, () => {
    expect verdicts() == [
      "{not_alone} With line 20 corrected to +140 first, {outcome}",
      "{not_alone} With line 11 corrected to +110 first, {outcome}",
    ]
  })
}

test "a listed score keeps all of its corrections" with scenarios {
  with_evening(4, "scale neuberg;winners 1;board 2;1 2 -620 disputed -1370;3 4 630", () => {
    expect shortlist() == """
      Provisional: 1 score is queried, and counted as entered.

      Line 8, board 2: -620
      Ada & Ben (pair 1) against Cleo & Dev (pair 2)
      It's marked as disputed.
      Wrong side? At this vulnerability, only North-South can score 620.
      If it were -1370, nobody's points would change.
      It can't change the winners, whichever other corrections here are made.
      If it were +620, nobody's points would change.
      It can't change the winners, whichever other corrections here are made.
      If it were +1370:
      The winners would change to Ada & Ben (pair 1) and Gus & Hana (pair 4).

      """
  })
}

test "the short list follows rulings, and keeps the file's order" with scenarios {
  first =
    "scale neuberg;winners 1;board 3;1 4 A+ A-;2 6 weighted 80% -140 20% 110;3 5 140 disputed 170;"
  second = "board 2;1 3 140 disputed 170;2 5 140;4 6 110;board 1;1 2 420 disputed 450;3 4 weighted 50% 450 50% 420;5 6 420;penalty 6 50%"
  with_evening(6, first + second, () => {
    expect shortlist() == """
      Provisional: 3 scores are queried, and counted as entered.

      Line 14, board 2: +140
      Ada & Ben (pair 1) against Esme & Finn (pair 3)
      It's marked as disputed.
      If it were +170:
      The winners would change to Ada & Ben (pair 1).

      Line 18, board 1: +420
      Ada & Ben (pair 1) against Cleo & Dev (pair 2)
      It's marked as disputed.
      If it were +450:
      The winners would change to Ada & Ben (pair 1).

      Left out: 1 queried score, which can't change the winners.

      """
  })
}

test "scores that change the winners only together are listed" with scenarios {
  first = "board 1;1 2 420;3 4 400 disputed 430;board 8;1 2 420;3 4 400 disputed 460;"
  with_evening(6, first + "board 11;1 2 420 disputed 450;3 4 400", () => {
    expect shortlist() == """
      Provisional: 3 scores are queried, and counted as entered.

      Line 9, board 1: +400
      Esme & Finn (pair 3) against Gus & Hana (pair 4)
      It's marked as disputed.
      If it were +430:
      {not_alone} With line 12 corrected to +460 first, it changes them to Cleo & Dev (pair 2) and Esme & Finn (pair 3).

      Line 12, board 8: +400
      Esme & Finn (pair 3) against Gus & Hana (pair 4)
      It's marked as disputed.
      If it were +460:
      {not_alone} With line 9 corrected to +430 first, it changes them to Cleo & Dev (pair 2) and Esme & Finn (pair 3).

      Left out: 1 queried score, which can't change the winners.

      """
  })
}

test "a score with three harmless corrections is left out once" with scenarios {
  with_evening(6, "board 2;1 2 -620 disputed -1370;3 4 1430", () => {
    expect verdicts().size == 3
    expect shortlist() == """
      Provisional: 1 score is queried, and counted as entered.

      Left out: 1 queried score, which can't change the winners.

      """
  })
}

test "an impossible score is listed, and so is a dispute that waits for it" with scenarios {
  with_evening(6, "board 1;1 2 420 disputed 450;3 4 4300", () => {
    expect shortlist() == """
      Provisional: 2 scores are queried, and counted as entered.

      Line 8, board 1: +420
      Ada & Ben (pair 1) against Cleo & Dev (pair 2)
      It's marked as disputed.
      If it were +450, nobody's points would change.
      It may yet change the winners, once line 9 is mended. With just the corrections here, it doesn't.

      Line 9, board 1: +4300
      Esme & Finn (pair 3) against Gus & Hana (pair 4)
      Neither side can score that at this vulnerability, so there's no correction to try.

      """
  })
}

test "an impossible score with a harmless alternative is left out" with scenarios {
  with_evening(6, "board 1;1 2 420 disputed 450;3 4 4300 disputed 480", () => {
    expect shortlist().ends_with("Left out: 2 queried scores, which can't change the winners.\n")
  })
}

const none_other_tried = "No other score was tried, and another might change the winners."

test "a score that only the other side can make is listed, though its reverse is harmless"
    with scenarios {
  first = "scale neuberg;winners 1;board 3;1 2 400;3 4 450;5 6 620;"
  second = "board 8;3 6 110;4 1 170;5 2 110;board 11;2 5 140;4 3 170;6 1 110"
  with_evening(6, first + second, () => {
    expect shortlist() == """
      Provisional: 1 score is queried, and counted as entered.

      Line 12, board 3: +620
      Ivo & Jun (pair 5) against Kit & Lena (pair 6)
      Wrong side? At this vulnerability, only East-West can score 620.
      If it were -620:
      It can't change the winners, whichever other corrections here are made.
      {none_other_tried}

      """
    expect run_command("queries night").stdout.ends_with("are made.\n{none_other_tried}\n")
  })
}

test "a score that only the other side can make keeps no other on the short list" with scenarios {
  first = "scale neuberg;winners 1;board 1;1 2 450;3 4 420;5 6 170;board 2;1 4 650;3 6 620;2 5 420 disputed 170;"
  second = "board 8;1 6 170;3 2 140;5 4 110;board 3;1 3 450;2 6 -170;4 5 -420"
  with_evening(6, first + second, () => {
    expect shortlist() == """
      Provisional: 3 scores are queried, and counted as entered.

      Line 24, board 3: -420
      Gus & Hana (pair 4) against Ivo & Jun (pair 5)
      Wrong side? At this vulnerability, only North-South can score 420.
      If it were +420:
      It can't change the winners, whichever other corrections here are made.
      {none_other_tried}

      Left out: 2 queried scores, which can't change the winners.

      """
  })
}

test "no score is left out unless every combination was tried" with scenarios {
  (count, listed, ending) = each(
    (10, 0, "Left out: 10 queried scores, which can't change the winners.\n"),
    (11, 11, "Nor does it with up to 4 of the others. More at once weren't tried.\n"),
  )
  with_evening(6, harmless_disputes(count), () => {
    printed = shortlist()
    expect printed.count("\nLine ") == listed and printed.ends_with(ending)
  })
}

test "four or five scores with three harmless corrections each are left out" with scenarios {
  count = each(4, 5)
  with_evening(
    6,
    "scale neuberg;winners 1;" + harmless_bottoms(List.filled(count, Bottom.reversed)),
    () => {
      expect shortlist() == """
        Provisional: {count} scores are queried, and counted as entered.

        Left out: {count} queried scores, which can't change the winners.

        """
    },
  )
}

// No evening has a number of combinations between 1,024 and this.
test "with 1,152 combinations, only the smaller ones are tried" with scenarios {
  bottoms: List<Bottom> = [:reversed, :reversed, :reversed, :passed, :passed, :disputed]
  with_evening(6, harmless_bottoms(bottoms), () => {
    expect verdicts() == List.filled(
      14,
      "{not_alone} Nor does it with up to 2 of the others. More at once weren't tried.",
    )
  })
}

test "with 12 corrections in 1,024 combinations, a change that takes six is found" with scenarios {
  // Pairs 1 and 4 win 11 boards, and lose the evening only if all six disputed ones are turned.
  var lines = ""
  for at in 0..11 {
    lines.add("board {33 + at};1 2 200{if at < 6 { " disputed 110" } else { "" }};3 4 180;")
  }

  for board in [3, 6] { lines.add("board {board};5 6 {Bottom.reversed.text};") }
  with_evening(6, lines, () => {
    said = verdicts()
    expect said.size == 12
    expect said[..6].all(
      each => each.count(" corrected to +110") == 5
        and each.ends_with("it changes them to Cleo & Dev (pair 2) and Esme & Finn (pair 3).")
    )
    expect said[6..].all(each => each.starts_with("It can't change the winners"))
  })
}

test "a missing file" with scenarios {
  command = each("standings", "shortlist")
  with_file("", () => {
    expect run_command("{command} x") == refusal(2, "\"x\": no such file or folder")
  })
}

test "a damaged file is scored or refused, and never crashes" (position: u16, new_byte: u8?)
    with scenarios {
  // Short names leave more of the damage for the lines that matter.
  pairs = "pair 1 Ann;pair 2 Bob;pair 3 Cat;pair 4 Dan;pair 5 Eve;pair 6 Fay;"
  whole = "{pairs}winners 1;rounds of 1;scale (points+1)*expected/played-1;{doubtful}board 2;1 3 60% 40%;2 4 pass;5 6 -620 confirmed;penalty 1 25%;board 3;1 6 A+ a-;2 3 weighted 70% 110 30% -50"
  var input = whole.replace(";", "\n").into_bytes()
  index = Int(position) % input.size
  if new_byte is some(byte) { input[index] = byte } else { input.truncate(index) }
  with_file(input, () => {
    for command in ["standings", "cards", "queries", "shortlist"] {
      outcome = run_command("{command} night")
      refusal_code = if input.utf8() is none { 2 } else { 1 }
      expect outcome.exit_code == if outcome.stdout.is_empty() { refusal_code } else { 0 }
    }
  })
}
