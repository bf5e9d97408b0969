// Works out what corrections would change, by scoring a corrected copy of the evening.
import ./evening { Evening, PairIndex, Score }
import ./queries { Query }
import ./scoring { Scoring }
import ./standings { Field }

pub data Correction { line: Size, score: Score }

// What one correction would do, with every other score left as it was entered.
pub data Effect { correction: Correction, fields: List<Field> }

pub fn effects(night: Evening, scoring: Scoring, queried: [Query]) -> List<Effect> {
  corrections = queried.filter_map(query => correction_for(query))
  corrections.map(correction => Effect {
    correction,
    fields: rank_with(night, scoring, [correction]),
  })
}

fn correction_for(query: Query) -> Correction? {
  Correction { line: query.entry.line, score: try query.proposed() }
}

fn rank_with(take night: Evening, scoring: Scoring, corrections: [Correction]) -> List<Field> {
  for edit board in night.boards {
    for correction in corrections { board.correct(correction.line, correction.score) }
  }

  standings.rank(night, scoring)
}
