// Which scores `queries` lists, and what it shows of each correction.
import server/scenarios { CommandResult, run_command }
import ../main { doubtful, with_evening }

test "an evening with nothing to query" with scenarios {
  with_evening(6, "board 1;1 2 420;3 4 450", () => {
    expect run_command("queries night") == CommandResult { stdout: "No scores are queried.\n" }
  })
}

test "each query shows what its correction would change" with scenarios {
  with_evening(6, doubtful, () => {
    expect run_command("queries night").stdout == """
      Provisional: 2 scores are queried, and counted as entered.

      Line 9, board 1: -450
      Esme & Finn (pair 3) against Gus & Hana (pair 4)
      Wrong side? The other tables have +420 (2 times).
      If it were +450:
      Pair  Names        Percent  Would be  Place  Would be
      4     Gus & Hana    100.00      0.00  1      6
      1     Ada & Ben      75.00     25.00  2=     4=
      5     Ivo & Jun      75.00     25.00  2=     4=
      2     Cleo & Dev     25.00     75.00  4=     2=
      6     Kit & Lena     25.00     75.00  4=     2=
      3     Esme & Finn     0.00    100.00  6      1
      The winners would change to Esme & Finn (pair 3).

      Line 10, board 1: +420
      Ivo & Jun (pair 5) against Kit & Lena (pair 6)
      It's marked as disputed.
      If it were +430:
      Pair  Names        Percent  Would be  Place  Would be
      4     Gus & Hana    100.00    100.00  1      1=
      1     Ada & Ben      75.00     50.00  2=     3=
      5     Ivo & Jun      75.00    100.00  2=     1=
      2     Cleo & Dev     25.00     50.00  4=     3=
      6     Kit & Lena     25.00      0.00  4=     5=
      3     Esme & Finn     0.00      0.00  6      5=
      The winners would change to Gus & Hana (pair 4) and Ivo & Jun (pair 5).

      """
  })
}

test "a queried score counts as it was entered" with scenarios {
  with_evening(6, doubtful, () => {
    printed = run_command("standings night").stdout
    expect printed.contains("\n1      4     Gus & Hana ")
      and printed.contains("Provisional: 2 scores")
    expect run_command("cards night 3").stdout.contains("-450    0.00  queried\n")
  })
}

test "a contract that went down among part-scores isn't queried" with scenarios {
  first = "board 1;1 2 110;3 4 110;5 6 -100;board 2;1 3 100;2 5 100;4 6 -110;"
  second = "board 3;1 4 100;2 6 -100;3 5 100;board 8;1 5 80;2 4 80;3 6 -50"
  with_evening(6, first + second, () => {
    expect run_command("queries night").stdout == """
      Provisional: 1 score is queried, and counted as entered.

      Line 17, board 3: -100
      Cleo & Dev (pair 2) against Kit & Lena (pair 6)
      Wrong side? The other tables have +100 (2 times).
      If it were +100:
      Pair  Names        Percent  Would be  Place  Would be
      6     Kit & Lena    100.00     87.50  1      1
      1     Ada & Ben      75.00     68.75  2      2
      2     Cleo & Dev     43.75     56.25  3=     3
      3     Esme & Finn    43.75     37.50  3=     4
      4     Gus & Hana     18.75     25.00  5=     5=
      5     Ivo & Jun      18.75     25.00  5=     5=
      It can't change the winners, whichever other corrections here are made.

      """
  })
}

test "a score that can't be made, with and without a correction" with scenarios {
  first = "board 2;1 2 -620;3 4 10;5 6 10 confirmed;"
  second = "board 3;1 2 620;3 4 -50;5 6 50% 50%;scale neuberg"
  with_evening(6, first + second, () => {
    printed = run_command("queries night").stdout
    expect printed.contains("only North-South can score 620.\nIf it were +620:\n")
    expect printed.contains("only East-West can score 620.\nIf it were -620:\n")
    expect printed.contains(
      "(pair 4)\nNeither side can score that at this vulnerability, so there's no correction to try.\n\n"
    )
  })
}

test "a disputed score is still queried for the wrong side" with scenarios {
  with_evening(6, "board 2;1 2 620;3 4 -620 disputed -650;5 6 600", () => {
    printed = run_command("queries night").stdout
    expect printed.contains("Wrong side? At this vulnerability, only North-South can score 620.\n")
    expect printed.lines().filter(line => line.starts_with("If it") or line.contains("winners"))
      == [
        "If it were -650, nobody's points would change.",
        "It can't change the winners, whichever other corrections here are made.",
        "If it were +620:",
        "The winners would change to Kit & Lena (pair 6).",
        "If it were +650:",
        "The winners would change to Esme & Finn (pair 3) and Kit & Lena (pair 6).",
      ]
    expect printed.starts_with("Provisional: 1 score is queried")
  })
}

test "a line that's wholly from the wrong side is queried, and not refused" with scenarios {
  with_evening(6, "board 2;1 2 -620 disputed -1370;3 4 630", () => {
    expect run_command("queries night").stdout == """
      Provisional: 1 score is queried, and counted as entered.

      Line 8, board 2: -620
      Ada & Ben (pair 1) against Cleo & Dev (pair 2)
      It's marked as disputed.
      Wrong side? At this vulnerability, only North-South can score 620.
      If it were -1370, nobody's points would change.
      It can't change the winners, whichever other corrections here are made.
      If it were +620, nobody's points would change.
      It can't change the winners, whichever other corrections here are made.
      If it were +1370:
      Pair  Names        Percent  Would be  Place  Would be
      2     Cleo & Dev    100.00      0.00  1=     3=
      3     Esme & Finn   100.00      0.00  1=     3=
      1     Ada & Ben       0.00    100.00  3=     1=
      4     Gus & Hana      0.00    100.00  3=     1=
      The winners would change to Ada & Ben (pair 1) and Gus & Hana (pair 4).

      """
  })
}

test "a correction that changes nothing" with scenarios {
  with_evening(6, "board 1;1 2 420 disputed 450;3 4 400", () => {
    expect run_command("queries night").stdout.ends_with("""
      If it were +450, nobody's points would change.
      It can't change the winners, whichever other corrections here are made.

      """)
  })
}

test "a correction moves a weighted score on its board, and averages on another" with scenarios {
  first = "scale neuberg;board 1;1 2 420 disputed 450;3 4 weighted 50% 450 50% 420;5 6 420;"
  second = "board 2;1 3 140;2 5 140;4 6 110;"
  third = "board 3;1 4 A+ A-;2 6 weighted 80% -140 20% 110;3 5 140;penalty 6 50%"
  with_evening(6, first + second + third, () => {
    expect run_command("queries night").stdout == """
      Provisional: 1 score is queried, and counted as entered.

      Line 9, board 1: +420
      Ada & Ben (pair 1) against Cleo & Dev (pair 2)
      It's marked as disputed.
      If it were +450:
      Pair  Names        Percent  Would be  Place  Would be
      6     Kit & Lena     66.67     75.00  1      2
      3     Esme & Finn    62.50     54.17  2      3
      1     Ada & Ben      57.50     81.25  3      1
      2     Cleo & Dev     50.00     33.33  4      4
      5     Ivo & Jun      25.00     16.67  5      6
      4     Gus & Hana     12.50     25.00  6      5
      The winners would change to Ada & Ben (pair 1).

      """
  })
}
