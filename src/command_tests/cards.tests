// What `cards` prints.
import server/scenarios { run_command }
import ../main { refusal, short_board, with_evening }

test "scorecards are from the pair's own side" with scenarios {
  boards = "board 4;4 1 60% 37.5%;{short_board}board 3;2 3 pass;board 5;5 1 -110"
  with_evening(6, "scale neuberg;pair 7 Gil;{boards}", () => {
    expect run_command("cards night 1 7").stdout == """
      Ada & Ben (pair 1)
      Board  Sat  Against               Result  Points
          1  N-S  Cleo & Dev (pair 2)     +420    0.00
          2  N-S  Esme & Finn (pair 3)     +50    0.50
          4  E-W  Gus & Hana (pair 4)    37.5%    1.50
          5  E-W  Ivo & Jun (pair 5)      +110    2.00
      Boards sat out, which don't count: 3
      Total: 4 out of 16, or 25.00%
      Place: 5= of 6

      No boards played, so no place: Gil (pair 7)

      """
    expect run_command("cards night").stdout.count("Total: ") == 6
    expect run_command("cards night 1 8") == refusal(2, "there's no pair 8")
  })
}

test "everyone's scorecards, with two winners and the club's own formula" with scenarios {
  boards = "board 1;1 4 420;2 5 450;3 6 420;board 2;1 5 -100;2 6 620"
  with_evening(6, "scale points + expected - played;winners 2;{boards}", () => {
    expect run_command("cards night").stdout == """
      Ada & Ben (pair 1)
      Board  Sat  Against              Result  Points
          1  N-S  Gus & Hana (pair 4)    +420    1.00
          2  N-S  Ivo & Jun (pair 5)     -100    1.00
      Total: 2 out of 8, or 25.00%
      Place: 2= of 3 North-South

      Cleo & Dev (pair 2)
      Board  Sat  Against              Result  Points
          1  N-S  Ivo & Jun (pair 5)     +450    4.00
          2  N-S  Kit & Lena (pair 6)    +620    3.00
      Total: 7 out of 8, or 87.50%
      Place: 1 of 3 North-South

      Esme & Finn (pair 3)
      Board  Sat  Against              Result  Points
          1  N-S  Kit & Lena (pair 6)    +420    1.00
      Boards sat out, which don't count: 2
      Total: 1 out of 4, or 25.00%
      Place: 2= of 3 North-South

      Gus & Hana (pair 4)
      Board  Sat  Against             Result  Points
          1  E-W  Ada & Ben (pair 1)    -420    3.00
      Boards sat out, which don't count: 2
      Total: 3 out of 4, or 75.00%
      Place: 1 of 3 East-West

      Ivo & Jun (pair 5)
      Board  Sat  Against              Result  Points
          1  E-W  Cleo & Dev (pair 2)    -450    0.00
          2  E-W  Ada & Ben (pair 1)     +100    3.00
      Total: 3 out of 8, or 37.50%
      Place: 3 of 3 East-West

      Kit & Lena (pair 6)
      Board  Sat  Against               Result  Points
          1  E-W  Esme & Finn (pair 3)    -420    3.00
          2  E-W  Cleo & Dev (pair 2)     -620    1.00
      Total: 4 out of 8, or 50.00%
      Place: 2 of 3 East-West

      """
  })
}

test "no card is printed if one of the pairs isn't listed" with scenarios {
  with_evening(4, "scale neuberg;winners 1;board 1;1 2 420;3 4 450", () => {
    expect run_command("cards night 1 9") == refusal(2, "there's no pair 9")
  })
}

test "a scorecard's penalties come just above its total" with scenarios {
  penalties = "penalty 6 100%;penalty 5 10%;penalty 6 62.5%;penalty 6 0.01%"
  with_evening(6, "scale neuberg;{short_board}{penalties}", () => {
    expect run_command("cards night 6").stdout == """
      Kit & Lena (pair 6)
      Board  Sat  Against             Result  Points
          1  E-W  Ivo & Jun (pair 5)    -450    1.00
      Boards sat out, which don't count: 2
      Penalty of 100% of a top: -4.00
      Penalty of 62.5% of a top: -2.50
      Penalty of 0.01% of a top: 0.00
      Total: -5 1251/2500 out of 4, or -137.51%
      Place: 6 of 6

      """
    expect run_command("standings night").stdout
      .ends_with("6      6     Kit & Lena        1   -5.50       4  -137.51\n")
  })
}

test "scorecards with averages and penalties" with scenarios {
  first =
    "scale neuberg;penalty 1 25%;board 1;1 2 450;penalty 2 100%;3 4 420;board 2;1 3 140;4 2 140;"
  with_evening(4, first + "board 3;1 4 A+ A-;2 3 A- A;penalty 1 12.5%", () => {
    expect run_command("cards night 1 2").stdout == """
      Ada & Ben (pair 1)
      Board  Sat  Against               Result  Points
          1  N-S  Cleo & Dev (pair 2)     +450    2.00
          2  N-S  Esme & Finn (pair 3)    +140    1.00
          3  N-S  Gus & Hana (pair 4)       A+    1.50
      Penalty of 25% of a top: -0.50
      Penalty of 12.5% of a top: -0.25
      Total: 3 3/4 out of 6, or 62.50%
      Place: 2 of 4

      Cleo & Dev (pair 2)
      Board  Sat  Against               Result  Points
          1  E-W  Ada & Ben (pair 1)      -450    0.00
          2  E-W  Gus & Hana (pair 4)     -140    1.00
          3  N-S  Esme & Finn (pair 3)      A-    0.50
      Penalty of 100% of a top: -2.00
      Total: -1/2 out of 6, or -8.33%
      Place: 4 of 4

      """
  })
}

test "scorecards with weighted scores" with scenarios {
  first = "scale neuberg;board 2;1 2 weighted 70% 620 30% -100;3 4 620;5 6 170;"
  second = "board 3;1 3 weighted 50% 140 25% pass 25% -110;5 2 weighted 40% 110 60% 140;4 6 a+ 40%"
  with_evening(6, first + second, () => {
    expect run_command("cards night 1 2 4").stdout == """
      Ada & Ben (pair 1)
      Board  Sat  Against                                     Result  Points
          2  N-S  Cleo & Dev (pair 2)             70% +620, 30% -100    2.10
          3  N-S  Esme & Finn (pair 3)  50% +140, 25% pass, 25% -110    1.55
      Total: 3 13/20 out of 8, or 45.62%
      Place: 3 of 6

      Cleo & Dev (pair 2)
      Board  Sat  Against                         Result  Points
          2  E-W  Ada & Ben (pair 1)  70% -620, 30% +100    1.90
          3  E-W  Ivo & Jun (pair 5)  40% -110, 60% -140    1.55
      Total: 3 9/20 out of 8, or 43.12%
      Place: 4 of 6

      Gus & Hana (pair 4)
      Board  Sat  Against               Result  Points
          2  E-W  Esme & Finn (pair 3)    -620    0.70
          3  N-S  Kit & Lena (pair 6)       A+    2.40
      Total: 3 1/10 out of 8, or 38.75%
      Place: 5 of 6

      """
  })
}

test "a formula that ignores the scores is let be if it scales no board" with scenarios {
  with_evening(6, "scale expected - 1;board 1;1 2 420;3 4 450;5 6 400;board 2;1 3 1430", () => {
    expect run_command("cards night 1").stdout.contains("+1430    2.00\nTotal: 4 out of 8")
  })
}

test "a card is provisional even if the queried score is another table's" with scenarios {
  with_evening(7, "scale neuberg;winners 1;board 1;1 2 420;3 4 400 disputed 450;5 6 170", () => {
    expect run_command("cards night 1 7 3").stdout == """
      Ada & Ben (pair 1)
      Board  Sat  Against              Result  Points
          1  N-S  Cleo & Dev (pair 2)    +420    4.00
      Total: 4 out of 4, or 100.00%
      Place: 1= of 6
      Provisional: 1 score is queried, and counted as entered.

      No boards played, so no place: Mo & Noor (pair 7)

      Esme & Finn (pair 3)
      Board  Sat  Against              Result  Points
          1  N-S  Gus & Hana (pair 4)    +400    2.00  queried
      Total: 2 out of 4, or 50.00%
      Place: 3= of 6
      Provisional: 1 score is queried, and counted as entered.

      """
  })
}
