// What `shortlist` prints, and what it leaves out.
import server/scenarios { run_command }
import ../helpers { Bottom, harmless_bottoms, harmless_disputes }
import ../main { not_alone, verdicts, with_evening }

const none_other_tried = "No other score was tried, and another might change the winners."

fn shortlist() -> Text {
  outcome = run_command("shortlist night")
  expect outcome.exit_code == 0 and outcome.stderr == ""
  outcome.stdout
}

test "a short list with nothing queried" with scenarios {
  first = "scale neuberg;winners 1;board 1;1 2 450;3 4 420;5 6 -420 confirmed;"
  second = "board 2;1 3 170;2 5 140;4 6 110"
  with_evening(6, first + second, () => { expect shortlist() == "No scores are queried.\n" })
}

test "a short list with every score left out" with scenarios {
  first = "scale neuberg;winners 2;board 1;1 4 450;2 5 420 disputed 400;3 6 400;"
  second = "board 2;1 5 170;2 6 140;3 4 110;board 3;1 6 430;2 4 400;3 5 400"
  with_evening(6, first + second, () => {
    expect shortlist() == """
      Provisional: 1 score is queried, and counted as entered.

      Left out: 1 queried score, which can't change the winners.

      """
  })
}

test "the short list leaves out the scores that can't change the winners" with scenarios {
  first = "scale neuberg;winners 1;board 1;1 2 450;3 4 420;5 6 170 disputed 140;"
  second = "board 2;1 4 650;3 6 620;2 5 -140 disputed -110;board 3;1 3 620;2 6 -170;4 5 -170"
  with_evening(6, first + second, () => {
    expect shortlist() == """
      Provisional: 3 scores are queried, and counted as entered.

      Line 18, board 3: +620
      Ada & Ben (pair 1) against Esme & Finn (pair 3)
      Wrong side? At this vulnerability, only East-West can score 620.
      If it were -620:
      The winners would change to Ada & Ben (pair 1) and Esme & Finn (pair 3).
      {none_other_tried}

      Left out: 2 queried scores, which can't change the winners.

      """
  })
}

test "the short list follows rulings, and keeps the file's order" with scenarios {
  first =
    "scale neuberg;winners 1;board 3;1 4 A+ A-;2 6 weighted 80% -140 20% 110;3 5 140 disputed 170;"
  second = "board 2;1 3 140 disputed 170;2 5 140;4 6 110;board 1;1 2 420 disputed 450;3 4 weighted 50% 450 50% 420;5 6 420;penalty 6 50%"
  with_evening(6, first + second, () => {
    expect shortlist() == """
      Provisional: 3 scores are queried, and counted as entered.

      Line 14, board 2: +140
      Ada & Ben (pair 1) against Esme & Finn (pair 3)
      It's marked as disputed.
      If it were +170:
      The winners would change to Ada & Ben (pair 1).

      Line 18, board 1: +420
      Ada & Ben (pair 1) against Cleo & Dev (pair 2)
      It's marked as disputed.
      If it were +450:
      The winners would change to Ada & Ben (pair 1).

      Left out: 1 queried score, which can't change the winners.

      """
  })
}

test "a listed score keeps all of its corrections" with scenarios {
  with_evening(4, "scale neuberg;winners 1;board 2;1 2 -620 disputed -1370;3 4 630", () => {
    expect shortlist() == """
      Provisional: 1 score is queried, and counted as entered.

      Line 8, board 2: -620
      Ada & Ben (pair 1) against Cleo & Dev (pair 2)
      It's marked as disputed.
      Wrong side? At this vulnerability, only North-South can score 620.
      If it were -1370, nobody's points would change.
      It can't change the winners, whichever other corrections here are made.
      If it were +620, nobody's points would change.
      It can't change the winners, whichever other corrections here are made.
      If it were +1370:
      The winners would change to Ada & Ben (pair 1) and Gus & Hana (pair 4).

      """
  })
}

test "a score with three harmless corrections is left out once" with scenarios {
  with_evening(6, "board 2;1 2 -620 disputed -1370;3 4 1430", () => {
    expect verdicts().size == 3
    expect shortlist() == """
      Provisional: 1 score is queried, and counted as entered.

      Left out: 1 queried score, which can't change the winners.

      """
  })
}

test "breaking a tie for first place is listed, and nothing is left out" with scenarios {
  first = "scale neuberg;winners 1;board 1;1 2 450;3 4 420;5 6 -420;"
  second = "board 2;1 3 170;2 5 140;4 6 110"
  with_evening(6, first + second, () => {
    expect shortlist() == """
      Provisional: 1 score is queried, and counted as entered.

      Line 12, board 1: -420
      Ivo & Jun (pair 5) against Kit & Lena (pair 6)
      Wrong side? The other tables have +420, +450.
      If it were +420:
      The winners would change to Ada & Ben (pair 1).

      """
  })
}

test "with two winners, making a tie in one direction is listed" with scenarios {
  first = "scale neuberg;winners 2;board 1;1 4 450;2 5 420 disputed 170;3 6 400;"
  second = "board 2;1 5 170;2 6 140;3 4 110;board 3;1 6 430;2 4 400;3 5 400"
  with_evening(6, first + second, () => {
    expect shortlist() == """
      Provisional: 1 score is queried, and counted as entered.

      Line 11, board 1: +420
      Cleo & Dev (pair 2) against Ivo & Jun (pair 5)
      It's marked as disputed.
      If it were +170:
      The winners would change to Ada & Ben (pair 1) for North-South, and Gus & Hana (pair 4) and Ivo & Jun (pair 5) for East-West.

      """
  })
}

test "with two winners, a verdict says who would win each direction" with scenarios {
  with_evening(6, "scale neuberg;winners 2;board 1;1 2 420;3 4 400 disputed 420;5 6 170", () => {
    expect shortlist() == """
      Provisional: 1 score is queried, and counted as entered.

      Line 11, board 1: +400
      Esme & Finn (pair 3) against Gus & Hana (pair 4)
      It's marked as disputed.
      If it were +420:
      The winners would change to Ada & Ben (pair 1) and Esme & Finn (pair 3) for North-South, and Kit & Lena (pair 6) for East-West.

      """
  })
}

test "scores that change the winners only together are listed" with scenarios {
  first = "board 1;1 2 420;3 4 400 disputed 430;board 8;1 2 420;3 4 400 disputed 460;"
  with_evening(6, first + "board 11;1 2 420 disputed 450;3 4 400", () => {
    expect shortlist() == """
      Provisional: 3 scores are queried, and counted as entered.

      Line 9, board 1: +400
      Esme & Finn (pair 3) against Gus & Hana (pair 4)
      It's marked as disputed.
      If it were +430:
      {not_alone} With line 12 corrected to +460 first, it changes them to Cleo & Dev (pair 2) and Esme & Finn (pair 3).

      Line 12, board 8: +400
      Esme & Finn (pair 3) against Gus & Hana (pair 4)
      It's marked as disputed.
      If it were +460:
      {not_alone} With line 9 corrected to +430 first, it changes them to Cleo & Dev (pair 2) and Esme & Finn (pair 3).

      Left out: 1 queried score, which can't change the winners.

      """
  })
}

test "an impossible score is listed, and so is a dispute that waits for it" with scenarios {
  with_evening(6, "board 1;1 2 420 disputed 450;3 4 4300", () => {
    expect shortlist() == """
      Provisional: 2 scores are queried, and counted as entered.

      Line 8, board 1: +420
      Ada & Ben (pair 1) against Cleo & Dev (pair 2)
      It's marked as disputed.
      If it were +450, nobody's points would change.
      It may yet change the winners, once line 9 is mended. With just the corrections here, it doesn't.

      Line 9, board 1: +4300
      Esme & Finn (pair 3) against Gus & Hana (pair 4)
      Neither side can score that at this vulnerability, so there's no correction to try.

      """
  })
}

test "an impossible score with a harmless alternative is left out" with scenarios {
  with_evening(6, "board 1;1 2 420 disputed 450;3 4 4300 disputed 480", () => {
    expect shortlist().ends_with("Left out: 2 queried scores, which can't change the winners.\n")
  })
}

test "a score that only the other side can make is listed, though its reverse is harmless"
    with scenarios {
  first = "scale neuberg;winners 1;board 3;1 2 400;3 4 450;5 6 620;"
  second = "board 8;3 6 110;4 1 170;5 2 110;board 11;2 5 140;4 3 170;6 1 110"
  with_evening(6, first + second, () => {
    expect shortlist() == """
      Provisional: 1 score is queried, and counted as entered.

      Line 12, board 3: +620
      Ivo & Jun (pair 5) against Kit & Lena (pair 6)
      Wrong side? At this vulnerability, only East-West can score 620.
      If it were -620:
      It can't change the winners, whichever other corrections here are made.
      {none_other_tried}

      """
    expect run_command("queries night").stdout.ends_with("are made.\n{none_other_tried}\n")
  })
}

test "a score that only the other side can make keeps no other on the short list" with scenarios {
  first = "scale neuberg;winners 1;board 1;1 2 450;3 4 420;5 6 170;board 2;1 4 650;3 6 620;2 5 420 disputed 170;"
  second = "board 8;1 6 170;3 2 140;5 4 110;board 3;1 3 450;2 6 -170;4 5 -420"
  with_evening(6, first + second, () => {
    expect shortlist() == """
      Provisional: 3 scores are queried, and counted as entered.

      Line 24, board 3: -420
      Gus & Hana (pair 4) against Ivo & Jun (pair 5)
      Wrong side? At this vulnerability, only North-South can score 420.
      If it were +420:
      It can't change the winners, whichever other corrections here are made.
      {none_other_tried}

      Left out: 2 queried scores, which can't change the winners.

      """
  })
}

test "no score is left out unless every combination was tried" with scenarios {
  (count, listed, ending) = each(
    (10, 0, "Left out: 10 queried scores, which can't change the winners.\n"),
    (11, 11, "Nor does it with up to 4 of the others. More at once weren't tried.\n"),
  )
  with_evening(6, harmless_disputes(count), () => {
    printed = shortlist()
    expect printed.count("\nLine ") == listed and printed.ends_with(ending)
  })
}

test "after a search that's cut short, each score is listed with how far it went" with scenarios {
  paragraphs = List.filled_by(11, at => """
    Line {8 + 3 * at}, board {at + 1}: +110
    Ada & Ben (pair 1) against Cleo & Dev (pair 2)
    It's marked as disputed.
    If it were +140, nobody's points would change.
    {not_alone} Nor does it with up to 4 of the others. More at once weren't tried.

    """)
  with_evening(4, "scale neuberg;winners 1;{harmless_disputes(11)}", () => {
    expect shortlist()
      == "Provisional: 11 scores are queried, and counted as entered.\n\n{paragraphs.join("\n")}"
  })
}

test "four or five scores with three harmless corrections each are left out" with scenarios {
  count = each(4, 5)
  with_evening(
    6,
    "scale neuberg;winners 1;" + harmless_bottoms(List.filled(count, Bottom.reversed)),
    () => {
      expect shortlist() == """
        Provisional: {count} scores are queried, and counted as entered.

        Left out: {count} queried scores, which can't change the winners.

        """
    },
  )
}
