// Compares what each correction is said to change with the model, and with the edited file.
import ../model/generators { Club, Deal, FullerDeal, MoreDeals, edited, file_lines, seat }
import ../model/model { corrected_rows, model_percent, model_place, model_placings }
import ../model/pages { table_rows }
import ../model/program { Run, placings, real_placings, winners_in }
import ../what_if { Correction }

// Returns the corrections that are tried, and the doubts that the queries page raises by itself.
fn doubts(lines: [Text]) -> (List<Correction>, List<Text>) {
  run = Run(lines)
  effects = run.effects(limit: 0)
  page = run.queries_page(effects)
  raised =
    page.lines().filter(line => line.starts_with("Wrong side?") or line.starts_with("Neither side"))
  (effects.map(effect => effect.correction), raised.map(line => line.cut(',').0.cut('.').0))
}

test "a dispute hides no doubt about a score, and takes away no correction" (
  club: Club,
  first: FullerDeal,
  more: MoreDeals,
) {
  lines = file_lines(club, seat(club, more + [first]))
  (tried, raised) = doubts(lines)
  (tried_anyway, raised_anyway) = doubts(lines.map(line => line.cut_text(" disputed").0))
  expect raised == raised_anyway
  expect tried_anyway.all(correction => tried.has(correction))
}

test "a correction's effect is what editing the file does" (
  club: Club,
  first: FullerDeal,
  second: Deal,
) {
  lines = file_lines(club, seat(club, [first, second]))
  for effect in Run(lines).effects() {
    expect placings(effect.fields) == real_placings(edited(lines, [effect.correction]))

    before = if effect.influence is :decides(after, _) { edited(lines, after) } else { lines }
    changes_winners = winners_in(before) != winners_in(edited(before, [effect.correction]))
    expect changes_winners == (effect.influence is :decides(_, _))
  }
}

test "a query lists just the pairs that its correction would move" (
  club: Club,
  first: FullerDeal,
  second: Deal,
) {
  rows = seat(club, [first, second])
  run = Run(file_lines(club, rows))
  effects = run.effects()
  before = model_placings(club, rows)

  var moves = List<Text>()
  for effect in effects {
    corrected = corrected_rows(club, rows, [effect.correction])
    after = model_placings(club, corrected)
    for now in before {
      then = after.first_where(each => each.pair == now.pair) else panic("it still has its boards")
      places = [model_place(now, before), model_place(then, after)]
      percents = [model_percent(club, rows, now.pair), model_percent(club, corrected, now.pair)]
      if now.percent != then.percent or places[0] != places[1] {
        moves.push("{now.pair + 1} Pair {now.pair + 1} {percents.join(" ")} {places.join(" ")}")
      }
    }
  }

  expect table_rows(run.queries_page(effects)) == moves
}
