// Compares the short list with the model's, and its winners with those of the edited file.
import ../model/generators {
  CloseDeals, Club, Deal, FullerDeal, Row, close_rows, edited, file_lines, seat,
}
import ../model/model { announcement, lines_for_the_other_side, lines_that_matter }
import ../model/pages { numbers_after, shortened }
import ../model/program { Run, winners_in }
import ../what_if { Correction }

fn check_shortlist(club: Club, rows: [Row]) {
  lines = file_lines(club, rows)
  run = Run(lines)
  effects = run.effects()

  page = run.shortlist_page(effects)
  whole_page = run.queries_page(effects)
  mistaken = lines_for_the_other_side(lines)
  wanted = mistaken + lines_that_matter(club, rows, effects.map(effect => effect.correction))
  expect page == shortened(whole_page, wanted)
  check_named_winners(club, page, lines)

  for paragraph in whole_page.split_text("\n\n") {
    expect paragraph.trim_end()
        .ends_with("\nNo other score was tried, and another might change the winners.")
      == mistaken.any(line => paragraph.starts_with("Line {line},"))
  }
}

// Edits the file as the page's own words say, and expects the winners that they name, each in
// the direction that they name.
fn check_named_winners(club: Club, page: Str, lines: [Text]) {
  var line = 0, score = 0
  for text in page.lines() {
    if numbers_after("Line ", text) is [number] { line = number }
    if numbers_after("If it were ", text) is [number] { score = number }
    if not text.contains("would change to") and not text.contains("changes them to") { continue }

    made_lines = numbers_after("line ", text) + [line]
    scores = numbers_after("corrected to ", text) + [score]
    made = List.filled_by(scores.size, at => Correction { line: made_lines[at], score: scores[at] })
    winners = winners_in(edited(lines, made))
    expect numbers_after("(pair ", text) == winners.map(pair => pair + 1)
    expect text.ends_with(" to {announcement(club, winners)}.")
  }
}

test "the short list has just the scores that can change the winners, or can't be made" (
  club: Club,
  deals: CloseDeals,
) {
  check_shortlist(club, close_rows(club, deals))
}

test "the short list is right among rulings too" (
  club: Club,
  first: FullerDeal,
  second: Deal,
  third: Deal,
) {
  check_shortlist(club, seat(club, [first, second, third]))
}
