// What `standings` prints.
import server/scenarios { run_command }
import ../main { short_board, with_evening }

test "standings, with a short board and a pair that didn't come" with scenarios {
  with_evening(6, "title Friday;scale neuberg;pair 7 Gil\x1b;{short_board}", () => {
    expect run_command("standings night").stdout == """
      Friday
      2 boards, with a top of 4

      Place  Pair  Names        Boards  Points  Out of  Percent
      1      2     Cleo & Dev        2    7.50       8    93.75
      2      3     Esme & Finn       2    6.50       8    81.25
      3      5     Ivo & Jun         1    3.00       4    75.00
      4      6     Kit & Lena        1    1.00       4    25.00
      5      4     Gus & Hana        2    1.50       8    18.75
      6      1     Ada & Ben         2    0.50       8     6.25

      No boards played, so no place: Gil\u{fffd} (pair 7)

      """
  })
}

test "exact percentages are shown where rounding hides a lead" with scenarios {
  with_evening(6, "board 1;1 2 50% 50.01%;3 4 0;board 2;1 2 0;3 4 0", () => {
    printed = run_command("standings night").stdout
    expect printed.contains(
      "1      2     Cleo & Dev        2    2.00       4    50.00  exactly 50 1/200\n"
    )
    expect printed.contains(
      "2=     1     Ada & Ben         2    2.00       4    50.00  exactly 50\n"
    )
  })
}

test "a hidden lead gives the exact percentage of every pair that looks level" with scenarios {
  boards = "board 1;1 2 50% 50.01%;3 4 110;board 2;1 3 140;2 4 140"
  with_evening(4, "scale neuberg;winners 1;{boards}", () => {
    expect run_command("standings night").stdout == """
      Club night
      2 boards, with a top of 2

      Place  Pair  Names        Boards  Points  Out of  Percent
      1      2     Cleo & Dev        2    2.00       4    50.00  exactly 50 1/200
      2=     1     Ada & Ben         2    2.00       4    50.00  exactly 50
      2=     3     Esme & Finn       2    2.00       4    50.00  exactly 50
      2=     4     Gus & Hana        2    2.00       4    50.00  exactly 50

      """
  })
}

test "two winners get a table each" with scenarios {
  with_evening(6, "winners 2;board 1;1 2 50;3 4 0;5 6 0", () => {
    expect run_command("standings night").stdout == """
      Club night
      1 board, with a top of 4

      North-South
      Place  Pair  Names        Boards  Points  Out of  Percent
      1      1     Ada & Ben         1    4.00       4   100.00
      2=     3     Esme & Finn       1    1.00       4    25.00
      2=     5     Ivo & Jun         1    1.00       4    25.00

      East-West
      Place  Pair  Names       Boards  Points  Out of  Percent
      1=     4     Gus & Hana       1    3.00       4    75.00
      1=     6     Kit & Lena       1    3.00       4    75.00
      3      2     Cleo & Dev       1    0.00       4     0.00

      """
    expect run_command("cards night 4").stdout.ends_with("Place: 1= of 3 East-West\n")
  })
}

test "two winners with lettered pairs, short boards and a query" with scenarios {
  opening = "title Friday Pairs #3;scale proportional;winners 2;"
  north_south = "pair N1 Ada & Ben;pair N2 Cleo & Dev;pair N3 Esme & Finn;"
  east_west = "pair E1 Gus & Hana;pair E2 Ivo & Jun;pair E3 Kit & Lena;"
  first = "board 1;N1 E1 420;N2 E2 450;N3 E3 -420;"
  second = "board 2;N1 E2 140;n2 e3 110;board 3;N3 E1 pass;board 4;"
  with_evening(0, opening + north_south + east_west + first + second, () => {
    expect run_command("standings night").stdout == """
      Friday Pairs #3
      3 boards, with a top of 4

      North-South
      Place  Pair  Names        Boards  Points  Out of  Percent
      1      N1    Ada & Ben         2    6.00       8    75.00
      2      N2    Cleo & Dev        2    4.00       8    50.00
      3      N3    Esme & Finn       2    2.00       8    25.00

      East-West
      Place  Pair  Names       Boards  Points  Out of  Percent
      1      E3    Kit & Lena       2    8.00       8   100.00
      2      E1    Gus & Hana       2    4.00       8    50.00
      3      E2    Ivo & Jun        2    0.00       8     0.00

      Provisional: 1 score is queried, and counted as entered.

      """
  })
}

test "standings with averages" with scenarios {
  first = "scale neuberg;board 1;1 2 450;3 4 420;5 6 420;board 2;1 3 140;2 5 170;4 6 110;"
  second = "board 3;1 4 A+ a-;3 2 A+ A-;7 5 A+ A;board 4;1 6 60% A-;2 4 620;3 5 650"
  with_evening(7, first + second, () => {
    expect run_command("standings night").stdout == """
      Club night
      4 boards, with a top of 4

      Place  Pair  Names        Boards  Points  Out of  Percent
      1      6     Kit & Lena        3    8.60      12    71.67
      2      1     Ada & Ben         4   11.40      16    71.25
      3      7     Mo & Noor         1    2.40       4    60.00
      4      3     Esme & Finn       4    8.90      16    55.62
      5      4     Gus & Hana        4    8.10      16    50.62
      6      2     Cleo & Dev        4    6.00      16    37.50
      7      5     Ivo & Jun         4    3.50      16    21.88

      """
  })
}

test "weighted scores on short boards, with a formula that isn't a straight line" with scenarios {
  lead = "(points / (played - 1) - 1)"
  first = "board 1;1 2 420;3 4 420;5 6 420;7 8 420;"
  second =
    "board 2;1 3 weighted 75% 620 25% 170;2 4 620;5 7 170;board 3;1 4 weighted 90% 400 10% -50"
  with_evening(8, "scale (expected - 1) * (1 + {lead} * {lead} * {lead});{first}{second}", () => {
    expect run_command("standings night").stdout == """
      Club night
      3 boards, with a top of 6

      Place  Pair  Names        Boards  Points  Out of  Percent
      1      7     Mo & Noor         2    8.34      12    69.53
      2      2     Cleo & Dev        2    7.03      12    58.59
      3      1     Ada & Ben         3    9.19      18    51.04
      4=     6     Kit & Lena        1    3.00       6    50.00
      4=     8     Otto & Pia        1    3.00       6    50.00
      6      3     Esme & Finn       2    5.81      12    48.44
      7      4     Gus & Hana        3    7.97      18    44.27
      8      5     Ivo & Jun         2    3.66      12    30.47

      """
  })
}

test "an evening that keeps to its rounds is scored as ever" with scenarios {
  boards =
    "board 1;1 2 420;3 4 450;board 2;2 1 140;3 4 170;board 3;1 3 110;2 5 60% 40%;board 4;1 3 620"
  with_evening(6, "scale neuberg;{each("rounds of 2", "")};{boards}", () => {
    expect run_command("standings night").stdout == """
      Club night
      4 boards, with a top of 2

      Place  Pair  Names        Boards  Points  Out of  Percent
      1      3     Esme & Finn       4    6.00       8    75.00
      2      2     Cleo & Dev        3    3.20       6    53.33
      3      1     Ada & Ben         4    4.00       8    50.00
      4      5     Ivo & Jun         1    0.80       2    40.00
      5      4     Gus & Hana        2    0.00       4     0.00

      No boards played, so no place: Kit & Lena (pair 6)

      """
  })
}
