// Works out what corrections would change, by scoring a corrected copy of the evening.
part shortlist, proofs/what_if, specs/what_if

import ./combinations { Combination, is_combination, is_smallest_first }
import ./evening { Board, Entry, Evening, PairIndex, Score }
import ./laws
import ./queries { Query }
import ./reach { Reach, max_combinations, reach_for }
import ./scoring { Scoring }
import ./standings { Field }

pub data Correction { line: Size, score: Score }

// Whether a correction could change the winners.
pub type Influence =
  | decides(after: List<Correction>, winners: List<PairIndex>)  // once these others are made
  | cannot_decide  // it doesn't in any combination, and is then said to be *cleared*
  | waits_for(lines: List<Size>)  // it doesn't so far, but these have no possible score to try
  | unknown(others_tried: Size)  // it doesn't with up to this many others, and more weren't tried

// `fields` has the standings with this correction alone.
pub data Effect { correction: Correction, fields: List<Field>, influence: Influence }

pub fn effects(
  night: Evening,
  scoring: Scoring,
  queried: [Query],
  limit: Size = max_combinations,
) -> List<Effect> {
  spec trial = Trial {
    night,
    scoring,
    corrections: corrections_for(queried),
    awaited_lines: lines_with_no_possible_score(queried),
  }

  // Each query's corrections are tried, and judged against all the others.
  claim result.size == corrections_for(queried).size
  claim every index, effect in result { trial.has_effect(index, effect) }

  // Nothing is cleared unless every queried line was tried with a score that it could really have.
  claim if result.any(effect => effect.influence is :cannot_decide) {
    every query in queried {
      laws.is_possible(query.entered, query.board)
        or any score in query.proposed() { laws.is_possible(score, query.board) }
    }
  }

  // The winners can be announced without settling a score that's left off the short list.
  claim every query in queried {
    shortlist(queried, result).listed.has(query) or trial.can_ignore(query.entry.line)
  } by {
    left_out_scores_can_wait(trial, queried, result, query)
  }

  Trial {
    night,
    scoring,
    corrections: corrections_for(queried),
    awaited_lines: lines_with_no_possible_score(queried),
  }.effects(reach_for(queried.map(query => query.proposed().size), limit))
}

fn corrections_for(queried: [Query]) -> List<Correction> {
  claim every correction: Correction {
    result.has(correction) == queried.any(
      query => query.entry.line == correction.line and query.proposed().has(correction.score)
    )
  }

  queried.flat_map(query => query.proposed()
    .map(score => Correction { line: query.entry.line, score }))
}

fn lines_with_no_possible_score(queried: [Query]) -> List<Size> {
  queried.filter(query => query.has_no_possible_score()).map(query => query.entry.line)
}

// An evening with the corrections that could be made to it. None can be cleared until
// the `awaited_lines` have possible scores.
data Trial {
  night: read Evening,
  scoring: read Scoring,
  corrections: [Correction],
  awaited_lines: [Size],
}

fn Trial.evening_with(self, chosen: [Size]) -> Evening {
  claim is_amended_evening(result, @night, chosen.map(index => @corrections[index]))

  corrected(@night, pick(@corrections, chosen))
}

fn pick(corrections: [Correction], combination: [Size]) -> List<Correction> {
  combination.map(index => corrections[index])
}

// A line has only one score, so two corrections for the same line are alternatives.
fn Trial.can_make(self, chosen: [Size]) -> Bool {
  chosen.all(
    one => chosen.all(other => one == other or @corrections[one].line != @corrections[other].line)
  )
}

fn Trial.effects(self, reach: Reach) -> List<Effect> {
  claim result.size == @corrections.size
    and every index, effect in result { @has_effect(index, effect) }

  largest = if reach is :up_to(at_once) { at_once } else { @corrections.size }
  proof combinations.fits_in_count(@corrections.size)
  winners = @try_each(combinations.smallest_first(@corrections.size, largest))

  var found = List<Effect>()
  for index, correction in @corrections {
    invariant found.size == index and every at, effect in found { @has_effect(at, effect) }

    effect = Effect {
      correction,
      fields: @rank([index]),
      influence: @influence(index, winners, reach),
    }

    found.push(effect)
  }

  found
}

fn Trial.rank(self, chosen: [Size]) -> List<Field> {
  claim @is_ranked_as(chosen, result)
  claim every pair: PairIndex {
    result.any(field => field.is_led_by(pair)) == @wins(chosen, pair)
  }

  standings.rank(@evening_with(chosen), @scoring)
}

type WinnersByCombination = Map<Combination, List<PairIndex>>

fn Trial.try_each(self, candidates: [Combination]) -> WinnersByCombination {
  proved require is_smallest_first(candidates)
  proved require every chosen in candidates { is_combination(chosen, @corrections.size) }
  claim is_smallest_first(result.keys())
  claim every chosen: Combination {
    result.has(chosen) == (candidates.has(chosen) and @is_choice(chosen))
  }

  claim every chosen, pairs in result { @is_won_by(chosen, pairs) }

  var winners = Map<Combination, List<PairIndex>>()
  for chosen in candidates {
    if @can_make(chosen) { winners[chosen] = standings.winners(@rank(chosen)) }
  }

  winners
}

// `winners` has every combination within `reach` that can be made together.
fn Trial.influence(self, index: Size, winners: WinnersByCombination, reach: Reach) -> Influence {
  proved require every chosen, pairs in winners { @is_won_by(chosen, pairs) }
  proved require every chosen, _ in winners { @is_choice(chosen) }
  proved require every chosen: Combination {
    if @is_choice(chosen) and reach.covers(chosen.size) { winners.has(chosen) }
  }

  proved require is_smallest_first(winners.keys())
  proved require every chosen, _ in winners { reach.covers(chosen.size) }
  claim @bears_out(index, result)

  // The smallest combinations come first, so a verdict names as few others as it can.
  for chosen, with_it in winners {
    invariant every done, _ in winners { _rest.has(done) or @can_do_without(done, index) }

    others = chosen.filter(other => other != index)
    without_it = winners.get(others) else panic("every smaller combination was tried")
    are_same =
      with_it.all(pair => without_it.has(pair)) and without_it.all(pair => with_it.has(pair))
    prove @can_do_without(chosen, index) == are_same
    if not are_same { return :decides(pick(@corrections, others), with_it) }
  }

  if reach is :up_to(at_once) { return :unknown(at_once - 1) }
  if @awaited_lines.is_empty() { :cannot_decide } else { :waits_for(@awaited_lines) }
}

// The entry once these corrections are made. It keeps everything but its score.
spec fn amended(entry: Entry, corrections: [Correction]) -> Entry {
  last = corrections.last() else return entry
  if last.line == entry.line { return Entry { ..entry, outcome: :played(last.score) } }
  amended(entry, corrections[..corrections.size - 1])
}

spec fn is_amended(board: Board, entered: Board, corrections: [Correction]) -> Bool {
  board.number == entered.number
    and board.entries.size == entered.entries.size
    and every at, entry in entered.entries { board.entries[at] == amended(entry, corrections) }
}

// Every correction is made, and the rest of the evening is as it was.
spec fn is_amended_evening(night: Evening, entered: Evening, corrections: [Correction]) -> Bool {
  night == Evening { ..entered, boards: night.boards }
    and night.boards.size == entered.boards.size
    and every at, board in entered.boards { is_amended(night.boards[at], board, corrections) }
}

fn corrected(night: Evening, corrections: [Correction]) -> Evening {
  claim is_amended_evening(result, night, corrections)

  Evening { ..night, boards: night.boards.map(board => corrected_board(board, corrections)) }
}

fn corrected_board(take board: Board, corrections: [Correction]) -> Board {
  claim is_amended(result, old board, corrections)

  for at, correction in corrections {
    invariant is_amended(board, old board, corrections[..at])

    board.correct(correction.line, correction.score)
  }

  board
}
