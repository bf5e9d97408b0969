// The queried scores, and what correcting each would change.
part of report

pub fn queries_page(night: Evening, fields: [Field], queried: [Query], effects: [Effect]) -> Text {
  if queried.is_empty() { return line("No scores are queried.") }

  var paragraphs: List<Text> = [provisional(queried)]
  for query in queried {
    var paragraph = query_heading(night, query) + line(reason_text(query))
    if effects.first_where(each => each.correction.line == query.entry.line) is some(effect) {
      paragraph += changes(night, fields, effect) + line(verdict(night, effect.influence))
    }

    paragraphs.push(paragraph)
  }

  paragraphs.join("\n")
}

fn query_heading(night: Evening, query: Query) -> Text {
  entry = query.entry
  line("Line {entry.line}, board {query.board}: {score_text(query.entered)}")
    + line("{pair_text(night, entry.north_south)} against {pair_text(night, entry.east_west)}")
}

fn reason_text(query: Query) -> Text {
  match query.reason {
    :disputed(_) => "It's marked as disputed."
    :wrong_vulnerability => {
      other: Side = if query.entered > 0 { :east_west } else { :north_south }
      "Wrong side? At this vulnerability, only {other.title} can score {query.entered.abs()}."
    }
    :against_the_room(others) => "Wrong side? The other tables have {tally(others)}."
    :impossible =>
      "Neither side can score that at this vulnerability, so there's no correction to try."
  }
}

fn tally(sorted_scores: [Score]) -> Text {
  var counts = Map<Score, Int>()
  for score in sorted_scores { counts.increment(score) }
  counts
    .map((score, count) => score_text(score) + if count > 1 { " ({count} times)" } else { "" })
    .join(", ")
}

fn changes(night: Evening, fields: [Field], effect: Effect) -> Text {
  var rows: List<List<Text>> = [["Pair", "Names", "Percent", "Would be", "Place", "Would be"]]
  for index, field in fields {
    corrected = effect.fields[index]
    for now in field.standings {
      after = corrected.find(now.card.pair) else panic("a correction moves no pair from its field")
      place_now = place_text(now, field.standings)
      place_after = place_text(after, corrected.standings)
      if place_after == place_now and after.card.total == now.card.total { continue }

      pair = night.pairs[now.card.pair]
      rows.push([
        pair.label,
        pair.names,
        now.card.total.percent.rounded(),
        after.card.total.percent.rounded(),
        place_now,
        place_after,
      ])
    }
  }

  opening = "If it were {score_text(effect.correction.score)}"
  if rows.size == 1 { return line("{opening}, nobody's points would change.") }
  line("{opening}:") + unicode.format_table(rows, [:left, :left, :right, :right])
}

fn winners_text(night: Evening, winners: [PairIndex]) -> Text {
  winners.map(pair => pair_text(night, pair)).join(" and ")
}

fn verdict(night: Evening, influence: Influence) -> Text {
  not_alone = "By itself, it doesn't change the winners."
  match influence {
    :decides([], winners) => "The winners would change to {winners_text(night, winners)}."
    :decides(after, winners) => {
      lines = after.map(correction => "line {correction.line}").join(" and ")
      "{not_alone} With {lines} corrected first, it changes them to {winners_text(night, winners)}."
    }
    :cannot_decide => "It can't change the winners, whichever other corrections here are made."
    :unknown(0) => "{not_alone} There are too many queries to try them together."
    :unknown(others) =>
      "{not_alone} Nor does it with up to {others} of the others. More at once weren't tried."
  }
}
