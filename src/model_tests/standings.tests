// Compares the standings and scorecards of generated evenings with the model's.
import ../model/generators {
  Club, FullerDeal, MoreDeals, file_lines, pair_count, rows_of, seat, two_places,
}
import ../model/model {
  card_row, model_percent, model_place, model_placings, model_total, penalty_line, units_per_point,
}
import ../model/pages { table_rows }
import ../model/program { Run, real_placings }

test "the standings match the model's, whatever is queried" (
  club: Club,
  first: FullerDeal,
  more: MoreDeals,
) {
  rows = seat(club, more + [first])
  expect real_placings(file_lines(club, rows)) == model_placings(club, rows)
}

test "the printed standings and scorecards are the model's" (
  club: Club,
  first: FullerDeal,
  more: MoreDeals,
) {
  rows = seat(club, more + [first])
  run = Run(file_lines(club, rows))

  all = model_placings(club, rows)
  var standings_rows = List<Text>()
  for placing in all {
    pair = placing.pair
    own = rows_of(pair, rows)
    (earned, available) = model_total(club, rows, pair)
    place = model_place(placing, all)
    percent = model_percent(club, rows, pair)
    standings_rows.push(
      "{place} {pair + 1} Pair {pair + 1} {own.size} {two_places(earned, units_per_point)} {available / units_per_point} {percent}"
    )

    card = run.card(pair)
    expect table_rows(card) == own.map(row => card_row(club, rows, row, pair))
    penalties = club.fines.filter(fine => fine.pair == pair).map(fine => penalty_line(rows, fine))
    expect card.count("Penalty") == penalties.size
      and card.contains("\n{penalties.join("")}Total: ")
    expect card.contains(" out of {available / units_per_point}, or {percent}%\n")
    expect card.contains("Place: {place} of {all.count(other => other.field == placing.field)}")
  }

  expect table_rows(run.standings_page()) == standings_rows
}

test "a card's place is followed by the standings' warning, if they have one" (
  club: Club,
  first: FullerDeal,
  more: MoreDeals,
) {
  rows = seat(club, more + [first])
  run = Run(file_lines(club, rows))

  page = run.standings_page()
  warnings = page.lines().filter(line => line.starts_with("Provisional: "))
  expect warnings.size == min(run.queried.size, 1)

  for pair in 0..pair_count {
    card = run.card(pair)
    lines = card.lines()
    if lines.find_where(line => line.starts_with("Place: ")) is some(at) {
      expect lines[at + 1..] == warnings
    } else {
      expect lines.size == 1 and rows_of(pair, rows).is_empty()
    }
  }
}
