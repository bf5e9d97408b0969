// Personal scorecards.
part of report

pub fn cards_page(night: Evening, fields: [Field], queried: [Query], pairs: [PairIndex]) -> Text {
  pairs.map(pair => scorecard(night, fields, queried, pair)).join("\n")
}

fn scorecard(night: Evening, fields: [Field], queried: [Query], pair: PairIndex) -> Text {
  // Cards are handed out singly, so each one that gives a place has to carry its own warning.
  claim if not queried.is_empty() {
    result == absence(night, pair) or result.ends_with(provisional(queried))
  }

  for field in fields {
    if field.find(pair) is some(standing) {
      return line(pair_text(night, pair))
        + boards_table(night, standing.card, queried)
        + boards_missed(night, pair)
        + penalty_lines(standing.card)
        + summary(standing, field)
        + if queried.is_empty() { "" } else { provisional(queried) }
    }
  }

  absence(night, pair)
}

fn boards_table(night: Evening, card: Card, queried: [Query]) -> Text {
  var rows: List<List<Text>> = [["Board", "Sat", "Against", "Result", "Points"]]
  for scored in card.boards.sorted_by(each => each.board) {
    side = scored.entry.side_of(card.pair)
    var row: List<Text> = [
      "{scored.board}",
      side.initials,
      pair_text(night, scored.entry.pair(side.other())),
      outcome_text(scored.entry, side),
      scored.points_of(card.pair).rounded(),
    ]
    if queried.any(query => query.entry == scored.entry) { row.push("queried") }
    rows.push(row)
  }

  unicode.format_table(rows, [:right, :left, :left, :right, :right])
}

fn outcome_text(entry: Entry, side: Side) -> Text {
  match entry.outcome {
    :played(score) => score_text(side.view_of(score))
    :weighted(parts) =>
      parts.map(each => "{each.weight}% {score_text(side.view_of(each.score))}").join(", ")
    :awarded(_, _) => award_text(entry.award(side) else panic("each side has an award"))
  }
}

fn award_text(award: Award) -> Text {
  match award {
    :percent(percent) => percent_text(percent)
    :average(average) => average.label
  }
}

fn percent_text(percent: Percent) -> Text { "{percent.text().without_trailing_zeros()}%" }

fn boards_missed(night: Evening, pair: PairIndex) -> Text {
  missed = night.boards
    .filter(
      board => not board.entries.is_empty() and not board.entries.any(entry => entry.seats(pair))
    )
    .map(board => board.number)
    .sorted()
    .map(number => "{number}")
  if missed.is_empty() {
    ""
  } else {
    line("Boards sat out, which don't count: {missed.join(", ")}")
  }
}

fn penalty_lines(card: Card) -> Text {
  card.deductions
    .map(
      each => line(
        "Penalty of {percent_text(each.penalty.amount)} of a top: {each.points.rounded()}"
      )
    )
    .join("")
}

fn summary(standing: Standing, field: Field) -> Text {
  total = standing.card.total
  among = if field.side is some(side) { " {side.title}" } else { "" }
  earned = "{total.points.exact()} out of {standing.card.available}"
  line("Total: {earned}, or {total.percent.rounded()}%")
    + line("Place: {place_text(standing, field.standings)} of {field.standings.size}{among}")
}
