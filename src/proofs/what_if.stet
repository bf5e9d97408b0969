// Lemmas about the short list.
part of what_if

// A score that can't be made is on the short list, whatever is found about its corrections, until
// the director confirms or disputes it.
pub proof fn impossible_scores_are_listed(night: Evening, found: [Effect]) {
  claim every board in night.boards {
    every entry in board.entries {
      if entry.outcome is :played(score)
          and entry.mark is :unmarked
          and not laws.is_possible(score, board.number) {
        any query in shortlist(queries.find(night), found).listed { query.entry == entry }
      }
    }
  }
}

proof fn left_out_scores_can_wait(trial: Trial, queried: [Query], found: [Effect], query: Query) {
  require queried.has(query), trial.corrections == corrections_for(queried)
  require found.size == trial.corrections.size,
    every index, effect in found { trial.has_effect(index, effect) }
  claim shortlist(queried, found).listed.has(query) or trial.can_ignore(query.entry.line)

  if query.proposed().first() is some(score) {
    prove trial.corrections.has(Correction { line: query.entry.line, score })
  }
}
