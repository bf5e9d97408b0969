// Chooses the queried scores that the director should settle before announcing the winners.
part of what_if

pub data Shortlist { listed: List<Query>, left_out: Size }

pub fn shortlist(queried: [Query], found: [Effect]) -> Shortlist {
  // Every queried score is either listed, in its order, or counted as left out, and never both.
  claim result.listed == queried.filter(query => result.listed.has(query))
  claim result.left_out == queried.count(query => not result.listed.has(query))

  // A score is listed just if it can't be made and isn't disputed, has no correction to try, or has
  // one that isn't cleared.
  claim every query in queried {
    result.listed.has(query)
      == ((not laws.is_possible(query.entered, query.board)
          and query.entry.mark is not :disputed(_))
        or query.proposed().is_empty()
        or any effect in found {
          effect.correction.line == query.entry.line and effect.influence is not :cannot_decide
        })
  }

  listed = queried.filter(query => not can_leave_out(query, found))
  Shortlist { left_out: queried.size - listed.size, listed }
}

// A score that's left out is said to be unable to change the winners. That takes every correction
// to be cleared, and no reason to think that its true value wasn't among them. A score with no
// correction at all is always impossible and undisputed.
fn can_leave_out(query: Query, found: [Effect]) -> Bool {
  query.undisputed_impossibility() is none
    and found.all(
      effect => effect.correction.line != query.entry.line or effect.influence is :cannot_decide
    )
}

// A score that can't be made is on the short list, whatever is found about its corrections, until
// the director confirms or disputes it.
pub proof fn impossible_scores_are_listed(night: Evening, found: [Effect]) {
  claim every board in night.boards {
    every entry in board.entries {
      if entry.outcome is :played(score)
          and entry.mark is :unmarked
          and not laws.is_possible(score, board.number) {
        any query in shortlist(queries.find(night), found).listed { query.entry == entry }
      }
    }
  }
}

// Whether no correction for `line` changes the winners, whichever others are made, and no line
// still needs a possible score.
spec fn Trial.can_ignore(self, line: Size) -> Bool {
  @awaited_lines.is_empty() and every index, correction in @corrections {
    if correction.line == line { @never_needs(index) }
  }
}

proof fn left_out_scores_can_wait(trial: Trial, queried: [Query], found: [Effect], query: Query) {
  require queried.has(query), trial.corrections == corrections_for(queried)
  require found.size == trial.corrections.size,
    every index, effect in found { trial.has_effect(index, effect) }
  claim shortlist(queried, found).listed.has(query) or trial.can_ignore(query.entry.line)

  if query.proposed().first() is some(score) {
    prove trial.corrections.has(Correction { line: query.entry.line, score })
  }

  prove every index, correction in trial.corrections { found[index].correction == correction }
}
