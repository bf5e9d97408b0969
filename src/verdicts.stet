// The words for what a correction would do to the winners.
part of report

fn verdict(night: Evening, fields: [Field], influence: Influence) -> Text {
  // A change of winners is announced outright only if it needs no other correction. Otherwise each
  // one that it needs is named.
  claim result.starts_with("The winners would change") == (influence is :decides([], _))
  claim if influence is :decides(after, _) {
    every other in after {
      result.contains("line {other.line} corrected to {score_text(other.score)}")
    }
  }

  not_alone = "By itself, it doesn't change the winners."
  match influence {
    :decides([], winners) => "The winners would change to {winners_text(night, fields, winners)}."
    :decides(after, winners) => {
      made =
        after.map(each => "line {each.line} corrected to {score_text(each.score)}").join(" and ")
      "{not_alone} With {made} first, it changes them to {winners_text(night, fields, winners)}."
    }
    :cannot_decide => "It can't change the winners, whichever other corrections here are made."
    :waits_for(lines) => {
      named = lines.map(number => "line {number}").join(" and ")
      are_mended = if lines.size == 1 { "is mended" } else { "are mended" }
      "It may yet change the winners, once {named} {are_mended}. With just the corrections here, it doesn't."
    }
    :unknown(0) => "{not_alone} There are too many queries to try them together."
    :unknown(others) =>
      "{not_alone} Nor does it with up to {others} of the others. More at once weren't tried."
  }
}

// A correction moves no pair from its field, so `fields` may be from before it.
fn winners_text(night: Evening, fields: [Field], winners: [PairIndex]) -> Text {
  by_field = fields.map(field => {
    leaders = winners.filter(pair => field.find(pair) is not none)
    named = leaders.map(pair => pair_text(night, pair)).join(" and ")
    if field.side is some(side) { "{named} for {side.title}" } else { named }
  })

  by_field.join(", and ")
}
