// What `queries` says that each correction would do to the winners.
import server/scenarios { run_command }
import ../helpers { Bottom, harmless_bottoms, harmless_disputes }
import ../main { not_alone, verdicts, with_evening }

test "a correction that needs two others first names them both" with scenarios {
  first = "board 1;1 2 110;3 4 110;5 6 140 disputed 110;"
  second = "board 2;1 3 140;2 5 110 disputed 140;4 6 140;"
  third = "board 3;1 4 110;2 6 170 disputed 110;3 5 170"
  outcome = "it changes them to Esme & Finn (pair 3)."
  with_evening(6, first + second + third, () => {
    expect verdicts() == [
      "{not_alone} With line 13 corrected to +140 and line 17 corrected to +110 first, {outcome}",
      "{not_alone} With line 10 corrected to +110 and line 17 corrected to +110 first, {outcome}",
      "{not_alone} With line 10 corrected to +110 and line 13 corrected to +140 first, {outcome}",
    ]
  })
}

// No verdict can depend on more than nine others, since eleven lines are never tried together.
test "a verdict names all the others that it needs, however many there are" with scenarios {
  alternatives = ["+170", "-110", "pass", "+90", "-140", "+120", "-90", "+140", "-170", "+110"]
  needed = alternatives[..each(2..=10)]

  // Pairs 1 and 4 win every board, and lose the evening only if all the disputed ones are turned.
  var lines = "", corrections = List<Text>()
  for at, alternative in needed {
    lines.add("board {at + 1};1 2 200 disputed {alternative};3 4 180;")
    corrections.push("line {8 + 3 * at} corrected to {alternative}")
  }

  for at in 1..needed.size { lines.add("board {needed.size + at};1 2 200;3 4 180;") }
  with_evening(6, lines, () => {
    expect verdicts() == corrections.map(own => {
      others = corrections.filter(other => other != own).join(" and ")
      "{not_alone} With {others} first, it changes them to Cleo & Dev (pair 2) and Esme & Finn (pair 3)."
    })
  })
}

test "a verdict that needs another correction first names both directions too" with scenarios {
  first = "scale neuberg;winners 2;board 1;1 4 140;2 5 140 disputed 110;3 6 140;"
  second = "board 2;1 5 140;2 6 140;3 4 170;board 3;1 6 110;2 4 140;3 5 170 disputed 140"
  outcome = "it changes them to Esme & Finn (pair 3) for North-South, and Ivo & Jun (pair 5) and Kit & Lena (pair 6) for East-West."
  with_evening(6, first + second, () => {
    expect verdicts() == [
      "{not_alone} With line 20 corrected to +140 first, {outcome}",
      "{not_alone} With line 11 corrected to +110 first, {outcome}",
    ]
  })
}

test "no dispute is cleared while an impossible score is still to be mended" with scenarios {
  with_evening(6, "board 1;1 2 420 disputed 450;3 4 4300", () => {
    printed = run_command("queries night").stdout
    expect not printed.contains("can't change the winners")
    expect printed.contains("""
      If it were +450, nobody's points would change.
      It may yet change the winners, once line 9 is mended. With just the corrections here, it doesn't.
      """)
  })
}

test "once an impossible score has a possible alternative, each dispute gets its verdict"
    with scenarios {
  (alternative, verdict) = each(
    (
      430,
      "With line 9 corrected to +430 first, it changes them to Ada & Ben (pair 1) and Gus & Hana (pair 4).\n",
    ),
    (480, "It can't change the winners, whichever other corrections here are made.\n"),
  )
  with_evening(6, "board 1;1 2 420 disputed 450;3 4 4300 disputed {alternative}", () => {
    expect run_command("queries night").stdout.contains("{verdict}\nLine 9")
  })
}

test "disputes are cleared if they make 1,024 combinations, and not if they make 2,048"
    with scenarios {
  (count, verdict) = each(
    (10, "It can't change the winners, whichever other corrections here are made.\n"),
    (11, "Nor does it with up to 4 of the others. More at once weren't tried.\n"),
  )
  with_evening(6, harmless_disputes(count), () => {
    expect run_command("queries night").stdout.count(verdict) == count
  })
}

// No evening has a number of combinations between 1,024 and this.
test "with 1,152 combinations, only the smaller ones are tried" with scenarios {
  bottoms: List<Bottom> = [:reversed, :reversed, :reversed, :passed, :passed, :disputed]
  with_evening(6, harmless_bottoms(bottoms), () => {
    expect verdicts() == List.filled(
      14,
      "{not_alone} Nor does it with up to 2 of the others. More at once weren't tried.",
    )
  })
}

test "with 12 corrections in 1,024 combinations, a change that takes six is found" with scenarios {
  // Pairs 1 and 4 win 11 boards, and lose the evening only if all six disputed ones are turned.
  var lines = ""
  for at in 0..11 {
    lines.add("board {33 + at};1 2 200{if at < 6 { " disputed 110" } else { "" }};3 4 180;")
  }

  for board in [3, 6] { lines.add("board {board};5 6 {Bottom.reversed.text};") }
  with_evening(6, lines, () => {
    said = verdicts()
    expect said.size == 12
    expect said[..6].all(
      each => each.count(" corrected to +110") == 5
        and each.ends_with("it changes them to Cleo & Dev (pair 2) and Esme & Finn (pair 3).")
    )
    expect said[6..].all(each => each.starts_with("It can't change the winners"))
  })
}
