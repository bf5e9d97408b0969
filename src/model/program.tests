// Runs the real program on a generated file, for the tests to compare with the model.
import ../evening { Evening, PairIndex }
import ../helpers { evening_of }
import ../queries { Query }
import ../report
import ../scoring { Scoring }
import ../standings { Field }
import ../what_if { Effect }
import ./generators { pair_count }
import ./model { Placing }

// What the program makes of a file, as far as its queries.
pub data Run { night: Evening, scoring: Scoring, fields: List<Field>, queried: List<Query> }

pub fn Run.new(lines: [Text]) -> Run {
  night = evening_of(pair_count, lines.join(";"))
  scoring = Scoring(night)
  fields = standings.rank(night, scoring)
  queried = queries.find(night)
  Run { night, scoring, fields, queried }
}

// With no `limit`, the search has the program's own.
pub fn Run.effects(self, limit: u8? = none) -> List<Effect> {
  most = limit else return what_if.effects(@night, @scoring, @queried)
  what_if.effects(@night, @scoring, @queried, most)
}

pub fn Run.standings_page(self) -> Text {
  report.standings_page(@night, @scoring.top, @fields, @queried)
}

pub fn Run.card(self, pair: PairIndex) -> Text {
  report.cards_page(@night, @fields, @queried, [pair])
}

pub fn Run.queries_page(self, effects: [Effect]) -> Text {
  report.queries_page(@night, @fields, @queried, effects)
}

pub fn Run.shortlist_page(self, effects: [Effect]) -> Text {
  report.shortlist_page(@night, @fields, @queried, effects)
}

pub fn placings(fields: [Field]) -> List<Placing> {
  fields.flat_map(field => field.standings.map(each => Placing {
    field: if field.side == :east_west { 1 } else { 0 },
    pair: each.card.pair,
    place: each.place,
    percent: each.card.total.percent,
  }))
}

pub fn real_placings(lines: [Text]) -> List<Placing> { placings(Run(lines).fields) }

pub fn winners_in(lines: [Text]) -> List<Int> {
  real_placings(lines).filter(placing => placing.place == 1).map(placing => placing.pair)
}
