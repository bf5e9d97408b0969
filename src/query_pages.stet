// The two pages of queried scores. `queries` has them all, and the short list just those that
// matter to the winners, without their tables.
part of report

// Whether each correction gets its table of percentages and places.
type Detail = with_tables | without_tables

pub fn queries_page(night: Evening, fields: [Field], queried: [Query], effects: [Effect]) -> Text {
  framed(
    queried,
    queried.map(query => query_paragraph(night, fields, query, effects, :with_tables)),
  )
}

pub fn shortlist_page(
  night: Evening,
  fields: [Field],
  queried: [Query],
  effects: [Effect],
) -> Text {
  // Each listed score is printed, and the last line counts any others.
  spec chosen = what_if.shortlist(queried, effects)
  claim every query in chosen.listed {
    result.contains(query_paragraph(night, fields, query, effects, :without_tables))
  }

  claim if chosen.left_out > 0 { result.ends_with(left_out_line(chosen.left_out)) }

  shortlist = what_if.shortlist(queried, effects)
  var paragraphs =
    shortlist.listed.map(query => query_paragraph(night, fields, query, effects, :without_tables))
  if shortlist.left_out > 0 { paragraphs.push(left_out_line(shortlist.left_out)) }
  framed(queried, paragraphs)
}

// Puts the paragraphs about the queried scores under the line that counts them.
fn framed(queried: [Query], take paragraphs: List<Text>) -> Text {
  claim if not queried.is_empty() {
    every paragraph in old paragraphs { result.contains(paragraph) }
  }

  if queried.is_empty() { return line("No scores are queried.") }

  paragraphs.insert(0, provisional(queried))
  proof joining_loses_nothing(paragraphs)
  paragraphs.join("\n")
}

fn left_out_line(count: Size) -> Text {
  line("Left out: {count.with_noun("queried score")}, which can't change the winners.")
}

fn query_paragraph(
  night: Evening,
  fields: [Field],
  query: Query,
  effects: [Effect],
  detail: Detail,
) -> Text {
  var paragraph = query_heading(night, query)
  if query.entry.mark is :disputed(_) { paragraph += line("It's marked as disputed.") }
  if query.doubt is some(doubt) { paragraph += line(doubt_text(query, doubt)) }
  for effect in effects {
    if effect.correction.line != query.entry.line { continue }
    paragraph += changes(night, fields, effect, detail)
      + line(verdict(night, fields, effect.influence))
  }

  if query.undisputed_impossibility() is some(:only_for(_)) {
    paragraph += line("No other score was tried, and another might change the winners.")
  }

  paragraph
}

fn query_heading(night: Evening, query: Query) -> Text {
  entry = query.entry
  line("Line {entry.line}, board {query.board}: {score_text(query.entered)}")
    + line("{pair_text(night, entry.north_south)} against {pair_text(night, entry.east_west)}")
}

fn doubt_text(query: Query, doubt: Doubt) -> Text {
  match doubt {
    :impossible(:only_for(side)) =>
      "Wrong side? At this vulnerability, only {side.title} can score {query.entered.abs()}."
    :impossible(:for_neither_side) if query.proposed().is_empty() =>
      "Neither side can score that at this vulnerability, so there's no correction to try."
    :impossible(:for_neither_side) => "Neither side can score that at this vulnerability."
    :against_the_room(others) => "Wrong side? The other tables have {tally(others)}."
  }
}

fn tally(sorted_scores: [Score]) -> Text {
  var counts = Map<Score, Int>()
  for score in sorted_scores { counts.increment(score) }
  counts
    .map((score, count) => score_text(score) + if count > 1 { " ({count} times)" } else { "" })
    .join(", ")
}

fn changes(night: Evening, fields: [Field], effect: Effect, detail: Detail) -> Text {
  opening = "If it were {score_text(effect.correction.score)}"
  if not changes_any_points(fields, effect.fields) {
    return line("{opening}, nobody's points would change.")
  }

  match detail {
    :with_tables => line("{opening}:") + changes_table(night, fields, effect.fields)
    :without_tables => line("{opening}:")
  }
}

// Places come from the totals, so if none of those changes, no place does.
fn changes_any_points(fields: [Field], corrected_fields: [Field]) -> Bool {
  for index, field in fields {
    corrected = corrected_fields[index]
    if field.standings.any(now => same_pair_in(corrected, now).card.total != now.card.total) {
      return true
    }
  }

  false
}

fn changes_table(night: Evening, fields: [Field], corrected_fields: [Field]) -> Text {
  var rows: List<List<Text>> = [["Pair", "Names", "Percent", "Would be", "Place", "Would be"]]
  for index, field in fields {
    corrected = corrected_fields[index]
    for now in field.standings {
      after = same_pair_in(corrected, now)
      place_now = place_text(now, field.standings)
      place_after = place_text(after, corrected.standings)
      if place_after == place_now and after.card.total == now.card.total { continue }

      pair = night.pairs[now.card.pair]
      rows.push([
        pair.label,
        pair.names,
        now.card.total.percent.rounded(),
        after.card.total.percent.rounded(),
        place_now,
        place_after,
      ])
    }
  }

  unicode.format_table(rows, [:left, :left, :right, :right])
}

fn same_pair_in(corrected: Field, now: Standing) -> read Standing {
  corrected.find(now.card.pair) else panic("a correction moves no pair from its field")
}
