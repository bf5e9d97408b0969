import ./helpers { evening_of }

// Returns each queried score with any doubt about it, on a board that has these results.
fn queried(board: BoardNumber, results: Str) -> List<(Score, Doubt?)> {
  var lines = "board {board}"
  for at, entry in results.split(',').list() { lines.add(";{2 * at + 1} {2 * at + 2} {entry}") }
  find(evening_of(20, lines)).map(query => (query.entered, query.doubt))
}

test "a score that would fit in on the other side is queried" {
  expect queried(1, "450, -420, 170") == [(-420, :against_the_room([170, 450]))]
  expect queried(1, "420, -50, -50, 450, -420").map(each => each.0) == [-420]
}

test "two such mistakes don't hide each other" {
  expect queried(1, "420, 420, 450, -420, -450").map(each => each.0) == [-420, -450]
}

test "an ordinary bad result isn't queried" {
  results = each(
    "420, 450, 420, -50",
    "110, -110, 140, -140",
    "420, -420",
    "pass, pass, pass",
    "420, 420, -800",
  )
  expect queried(1, results) == []
}

test "the vulnerability shows a wrong side with no other table to go by" {
  expect queried(2, "-620") == [(-620, :impossible(:only_for(:north_south)))]
}

test "a room that's wrong doesn't get the right score queried" {
  expect queried(2, "-620, -620, 620").map(each => each.0) == [-620, -620]
}

expect queried(1, "420, 620") == [(620, :impossible(:for_neither_side))]

test "the director has the last word" {
  expect queried(1, "420, 420, -420 confirmed, 10 confirmed") == []
  expect queried(1, "420, 420 disputed 450") == [(420, none)]
}

// Returns the corrections for one result on board 1, where two other tables have 420.
fn proposed_for(entry: Str) -> List<Score> {
  find(evening_of(6, "board 1;1 2 {entry};3 4 420;5 6 420")).flat_map(query => query.proposed())
}

test "a disputed line that seems to be for the wrong side has both its scores reversed" {
  expect proposed_for("420 disputed -450") == [-450]
  expect proposed_for("-420 disputed -450") == [-450, 420, 450]
  expect proposed_for("-420 disputed 50") == [50, 420, -50]
}

test "no correction is repeated, is the score as entered, or is an impossible reverse" {
  expect proposed_for("-420 disputed 420") == [420]
  expect proposed_for("-420 disputed pass") == [0, 420]
  expect find(evening_of(2, "board 2;1 2 -620 disputed 1370"))[0].proposed() == [1370, 620]
  expect proposed_for("620 disputed 420") == [420]
}

// Whether East-West's 420 is queried, when the other tables have these results.
fn doubts_420(others: Str) -> Bool { queried(1, "-420, {others}").any(each => each.0 == -420) }

test "scores are alike up to 30 apart" {
  expect doubts_420("450, 170") and not doubts_420("460, 170")
}

test "50 and 100 are alike only to the very same score" {
  (failed, near) = each((50, 70), (50, 80), (100, 70), (100, 80), (100, 90), (100, 110), (100, 130))
  sign = each(1, -1)
  (odd, usual) = each((sign * failed, -sign * near), (sign * near, -sign * failed))
  expect queried(1, "{usual}, {usual}, {odd}") == []
  expect queried(1, "{usual}, {usual}, {-usual}").map(each => each.0) == [-usual]
}

test "any other score is still alike to those near it" {
  (odd, usual) = each((90, 110), (150, 140), (200, 170), (300, 270))
  expect queried(1, "{usual}, {usual}, {-odd}").map(each => each.0) == [-odd]
}

test "a 100 doesn't vouch for a 110 on its side either" {
  expect queried(1, "110, 110, -110, -100").map(each => each.0) == [-110]
  expect queried(1, "110, 110, -110, -90") == []
}

test "if anyone else failed to score for North-South, it takes two scores like the reverse" {
  other = each("-50", "pass")
  expect doubts_420("420, 420, {other}") and not doubts_420("420, 170, {other}")
}

test "those like the reverse must be a third of the others" {
  six = "420, 420, -50, -50, -50, -50"
  expect doubts_420(six) and not doubts_420("{six}, -50")
}

test "those like the reverse must be three times those like the score" {
  expect doubts_420("420, 420, 420, -450") and not doubts_420("420, 420, -450")
  five = "420, 420, 420, 420, 420, -450, -450"
  expect doubts_420("420, {five}") and not doubts_420(five)
}

test "an award is no evidence" {
  expect doubts_420("420, 170, 50% 50%") and not doubts_420("420, 50% 50%")
}

test "a weighted score is never queried, and is no evidence" {
  expect queried(1, "420, 420, 420, weighted 99% -420 1% -450") == []
  expect not doubts_420("420, weighted 50% 420 50% 450")
  expect doubts_420("420, 170, weighted 50% -420 50% -450")
}
