// The pages that the command prints.
part cards_page, query_pages, verdicts, proofs/report

import printf
import unicode
import ./evening { Award, Entry, Evening, PairIndex, Percent, Score, Side }
import ./queries { Doubt, Query }
import ./standings { Card, Field, Standing }
import ./what_if { Effect, Influence }

pub fn standings_page(night: Evening, top: Int, fields: [Field], queried: [Query]) -> Text {
  var paragraphs: List<Text> = [heading(night, top)]
  for field in fields {
    title = if field.side is some(side) { line(side.title) } else { "" }
    paragraphs.push(title + standings_table(night, field.standings))
  }

  for pair in 0..night.pairs.size {
    if fields.all(field => field.find(pair) is none) { paragraphs.push(absence(night, pair)) }
  }

  if not queried.is_empty() { paragraphs.push(provisional(queried)) }
  paragraphs.join("\n")
}

// Names come from a file, so they mustn't be able to control the terminal.
fn line(text: Str) -> Text { printf.replace_control_chars(text) + "\n" }

fn pair_text(night: Evening, pair: PairIndex) -> Text {
  "{night.pairs[pair].names} (pair {night.pairs[pair].label})"
}

fn score_text(score: Score) -> Text {
  if score == 0 { "pass" } else if score > 0 { "+{score}" } else { "{score}" }
}

fn absence(night: Evening, pair: PairIndex) -> Text {
  line("No boards played, so no place: {pair_text(night, pair)}")
}

fn provisional(queried: [Query]) -> Text {
  line(
    "Provisional: {queried.size.with_noun("score is", "scores are")} queried, and counted as entered."
  )
}

fn heading(night: Evening, top: Int) -> Text {
  boards = night.boards.count(board => not board.entries.is_empty()).with_noun("board", "boards")
  line(night.title else "Club night") + line("{boards}, with a top of {top}")
}

fn standings_table(night: Evening, field: [Standing]) -> Text {
  var rows: List<List<Text>> = [["Place", "Pair", "Names", "Boards", "Points", "Out of", "Percent"]]
  for standing in field {
    card = standing.card
    pair = night.pairs[card.pair]
    var row: List<Text> = [
      place_text(standing, field),
      pair.label,
      pair.names,
      "{card.boards.size}",
      card.total.points.rounded(),
      "{card.available}",
      card.total.percent.rounded(),
    ]
    if only_looks_tied(standing, field) { row.push("exactly {card.total.percent.exact()}") }
    rows.push(row)
  }

  unicode.format_table(rows, [:left, :left, :left, :right, :right, :right, :right])
}

fn place_text(standing: Standing, field: [Standing]) -> Text {
  is_shared = field.count(other => other.place == standing.place) > 1
  if is_shared { "{standing.place}=" } else { "{standing.place}" }
}

fn only_looks_tied(standing: Standing, field: [Standing]) -> Bool {
  printed = standing.card.total.percent.rounded()
  field.any(
    other => other.place != standing.place and other.card.total.percent.rounded() == printed
  )
}
