// The queried scores, and what correcting each would change.
part of report

// Whether each correction gets its table of percentages and places.
type Detail = with_tables | without_tables

const nothing_queried = "No scores are queried."

pub fn queries_page(night: Evening, fields: [Field], queried: [Query], effects: [Effect]) -> Text {
  if queried.is_empty() { return line(nothing_queried) }

  var paragraphs: List<Text> = [provisional(queried)]
  for query in queried {
    paragraphs.push(query_paragraph(night, fields, query, effects, :with_tables))
  }

  paragraphs.join("\n")
}

pub fn shortlist_page(
  night: Evening,
  fields: [Field],
  queried: [Query],
  effects: [Effect],
) -> Text {
  // Each listed score is printed, and the last line counts any others.
  spec chosen = what_if.shortlist(queried, effects)
  claim every query in chosen.listed {
    result.contains(query_paragraph(night, fields, query, effects, :without_tables))
  }

  claim if chosen.left_out > 0 { result.ends_with(left_out_line(chosen.left_out)) }

  if queried.is_empty() { return line(nothing_queried) }

  shortlist = what_if.shortlist(queried, effects)
  var paragraphs: List<Text> = [provisional(queried)]
    + shortlist.listed.map(query => query_paragraph(night, fields, query, effects, :without_tables))
  if shortlist.left_out > 0 { paragraphs.push(left_out_line(shortlist.left_out)) }
  proof joining_loses_nothing(paragraphs)
  paragraphs.join("\n")
}

fn left_out_line(count: Size) -> Text {
  line("Left out: {count.with_noun("queried score")}, which can't change the winners.")
}

fn query_paragraph(
  night: Evening,
  fields: [Field],
  query: Query,
  effects: [Effect],
  detail: Detail,
) -> Text {
  var paragraph = query_heading(night, query)
  if query.entry.mark is :disputed(_) { paragraph += line("It's marked as disputed.") }
  if query.doubt is some(doubt) { paragraph += line(doubt_text(query, doubt)) }
  for effect in effects {
    if effect.correction.line != query.entry.line { continue }
    paragraph += changes(night, fields, effect, detail)
      + line(verdict(night, fields, effect.influence))
  }

  if query.undisputed_impossibility() is some(:only_for(_)) {
    paragraph += line("No other score was tried, and another might change the winners.")
  }

  paragraph
}

fn query_heading(night: Evening, query: Query) -> Text {
  entry = query.entry
  line("Line {entry.line}, board {query.board}: {score_text(query.entered)}")
    + line("{pair_text(night, entry.north_south)} against {pair_text(night, entry.east_west)}")
}

fn doubt_text(query: Query, doubt: Doubt) -> Text {
  match doubt {
    :impossible(:only_for(side)) =>
      "Wrong side? At this vulnerability, only {side.title} can score {query.entered.abs()}."
    :impossible(:for_neither_side) if query.proposed().is_empty() =>
      "Neither side can score that at this vulnerability, so there's no correction to try."
    :impossible(:for_neither_side) => "Neither side can score that at this vulnerability."
    :against_the_room(others) => "Wrong side? The other tables have {tally(others)}."
  }
}

fn tally(sorted_scores: [Score]) -> Text {
  var counts = Map<Score, Int>()
  for score in sorted_scores { counts.increment(score) }
  counts
    .map((score, count) => score_text(score) + if count > 1 { " ({count} times)" } else { "" })
    .join(", ")
}

fn changes(night: Evening, fields: [Field], effect: Effect, detail: Detail) -> Text {
  var rows: List<List<Text>> = [["Pair", "Names", "Percent", "Would be", "Place", "Would be"]]
  for index, field in fields {
    corrected = effect.fields[index]
    for now in field.standings {
      after = corrected.find(now.card.pair) else panic("a correction moves no pair from its field")
      place_now = place_text(now, field.standings)
      place_after = place_text(after, corrected.standings)
      if place_after == place_now and after.card.total == now.card.total { continue }

      pair = night.pairs[now.card.pair]
      rows.push([
        pair.label,
        pair.names,
        now.card.total.percent.rounded(),
        after.card.total.percent.rounded(),
        place_now,
        place_after,
      ])
    }
  }

  opening = "If it were {score_text(effect.correction.score)}"
  if rows.size == 1 { return line("{opening}, nobody's points would change.") }
  match detail {
    :with_tables => line("{opening}:") + unicode.format_table(rows, [:left, :left, :right, :right])
    :without_tables => line("{opening}:")
  }
}

// A correction moves no pair from its field, so `fields` may be from before it.
fn winners_text(night: Evening, fields: [Field], winners: [PairIndex]) -> Text {
  by_field = fields.map(field => {
    leaders = winners.filter(pair => field.find(pair) is not none)
    named = leaders.map(pair => pair_text(night, pair)).join(" and ")
    if field.side is some(side) { "{named} for {side.title}" } else { named }
  })

  by_field.join(", and ")
}

fn verdict(night: Evening, fields: [Field], influence: Influence) -> Text {
  // A change of winners is announced outright only if it needs no other correction. Otherwise each
  // one that it needs is named.
  claim result.starts_with("The winners would change") == (influence is :decides([], _))
  claim if influence is :decides(after, _) {
    every other in after {
      result.contains("line {other.line} corrected to {score_text(other.score)}")
    }
  }

  not_alone = "By itself, it doesn't change the winners."
  match influence {
    :decides([], winners) => "The winners would change to {winners_text(night, fields, winners)}."
    :decides(after, winners) => {
      made =
        after.map(each => "line {each.line} corrected to {score_text(each.score)}").join(" and ")
      "{not_alone} With {made} first, it changes them to {winners_text(night, fields, winners)}."
    }
    :cannot_decide => "It can't change the winners, whichever other corrections here are made."
    :waits_for(lines) => {
      named = lines.map(number => "line {number}").join(" and ")
      are_mended = if lines.size == 1 { "is mended" } else { "are mended" }
      "It may yet change the winners, once {named} {are_mended}. With just the corrections here, it doesn't."
    }
    :unknown(0) => "{not_alone} There are too many queries to try them together."
    :unknown(others) =>
      "{not_alone} Nor does it with up to {others} of the others. More at once weren't tried."
  }
}
