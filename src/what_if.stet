// Works out what corrections would change, by scoring a corrected copy of the evening.
import ./evening { Board, Entry, Evening, PairIndex, Score }
import ./queries { Query }
import ./scoring { Scoring }
import ./standings { Field }

// Each correction doubles the number of combinations. This is enough for all those of 10.
const max_combinations = 1024

pub data Correction { line: Size, score: Score }

// Whether a correction could change the winners.
pub type Influence =
  | decides(after: List<Correction>, winners: List<PairIndex>)  // once these others are made
  | cannot_decide
  | unknown(others_tried: Size)  // it doesn't with up to this many others, and more weren't tried

// `fields` has the standings with this correction alone.
pub data Effect { correction: Correction, fields: List<Field>, influence: Influence }

pub fn effects(
  night: Evening,
  scoring: Scoring,
  queried: [Query],
  limit: Size = max_combinations,
) -> List<Effect> {
  corrections = queried.filter_map(query => correction_for(query))
  tried = combinations(corrections.size, limit)
  largest = tried[tried.size - 1].size

  var winners = Map<Combination, List<PairIndex>>()
  for combination in tried {
    winners[combination] =
      standings.winners(rank_with(night, scoring, pick(corrections, combination)))
  }

  List.filled_by(corrections.size, index => {
    otherwise: Influence = if largest == corrections.size {
      :cannot_decide
    } else {
      :unknown(largest - 1)
    }

    Effect {
      correction: corrections[index],
      fields: rank_with(night, scoring, [corrections[index]]),
      influence: first_decided(index, corrections, winners) else otherwise,
    }
  })
}

// Positions in the list of corrections, in rising order.
type Combination = List<Size>

fn pick(corrections: [Correction], combination: [Size]) -> List<Correction> {
  combination.map(index => corrections[index])
}

// Returns every combination of 0 or 1 of `count` things, then of 2, and so on until the next size
// would take their number over `limit`.
fn combinations(count: Size, limit: Size) -> List<Combination> {
  var all: List<Combination> = [[]], latest: List<Combination> = [[]]
  for size in 1..=count {
    of_this_size = latest.size * (count - size + 1) / size
    if size > 1 and all.size + of_this_size > limit { break }

    var larger = List<Combination>()
    for smaller in latest {
      start = if smaller.last() is some(last) { last + 1 } else { 0 }
      for next in start..count { larger.push(smaller + [next]) }
    }

    all.extend(larger)
    latest = larger
  }

  all
}

// Looks for the smallest combination whose winners are different without the correction at `index`.
fn first_decided(
  index: Size,
  corrections: [Correction],
  winners: Map<Combination, List<PairIndex>>,
) -> Influence? {
  for combination, with_it in winners {
    others = combination.filter(other => other != index)
    without_it = winners.get(others) else panic("every smaller combination was tried")
    if with_it != without_it { return :decides(pick(corrections, others), with_it) }
  }

  none
}

fn correction_for(query: Query) -> Correction? {
  Correction { line: query.entry.line, score: try query.proposed() }
}

// The entry once these corrections are made. It keeps everything but its score.
spec fn amended(entry: Entry, corrections: [Correction]) -> Entry {
  last = corrections.last() else return entry
  if last.line == entry.line { return Entry { ..entry, outcome: :played(last.score) } }
  amended(entry, corrections[..corrections.size - 1])
}

spec fn is_amended(board: Board, entered: Board, corrections: [Correction]) -> Bool {
  board.number == entered.number
    and board.entries.size == entered.entries.size
    and every at, entry in entered.entries { board.entries[at] == amended(entry, corrections) }
}

fn corrected(night: Evening, corrections: [Correction]) -> Evening {
  // Every correction is made, and the rest of the evening is as it was.
  claim result == Evening { ..night, boards: result.boards }
    and result.boards.size == night.boards.size
  claim every at, board in night.boards { is_amended(result.boards[at], board, corrections) }

  Evening { ..night, boards: night.boards.map(board => corrected_board(board, corrections)) }
}

fn corrected_board(take board: Board, corrections: [Correction]) -> Board {
  claim is_amended(result, old board, corrections)

  for at, correction in corrections {
    invariant is_amended(board, old board, corrections[..at])

    board.correct(correction.line, correction.score)
  }

  board
}

fn rank_with(night: Evening, scoring: Scoring, corrections: [Correction]) -> List<Field> {
  standings.rank(corrected(night, corrections), scoring)
}
