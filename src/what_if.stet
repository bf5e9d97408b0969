// Works out what corrections would change, by scoring a corrected copy of the evening.
import ./evening { Board, Entry, Evening, PairIndex, Score }
import ./queries { Query }
import ./scoring { Scoring }
import ./standings { Field }

// Each correction doubles the number of combinations. This is enough for all those of 10.
const max_combinations = 1024

pub data Correction { line: Size, score: Score }

// Whether a correction could change the winners.
pub type Influence =
  | decides(after: List<Correction>, winners: List<PairIndex>)  // once these others are made
  | cannot_decide
  | unknown(others_tried: Size)  // it doesn't with up to this many others, and more weren't tried

// `fields` has the standings with this correction alone.
pub data Effect { correction: Correction, fields: List<Field>, influence: Influence }

pub fn effects(
  night: Evening,
  scoring: Scoring,
  queried: [Query],
  limit: Size = max_combinations,
) -> List<Effect> {
  corrections = queried.filter_map(query => correction_for(query))
  tried = combinations(corrections.size, limit)
  largest = tried[tried.size - 1].size

  var winners = Map<Combination, List<PairIndex>>()
  for combination in tried {
    winners[combination] =
      standings.winners(rank_with(night, scoring, pick(corrections, combination)))
  }

  List.filled_by(corrections.size, index => {
    otherwise: Influence = if largest == corrections.size {
      :cannot_decide
    } else {
      :unknown(largest - 1)
    }

    Effect {
      correction: corrections[index],
      fields: rank_with(night, scoring, [corrections[index]]),
      influence: first_decided(index, corrections, winners) else otherwise,
    }
  })
}

// Positions in the list of corrections, in rising order.
type Combination = List<Size>

fn pick(corrections: [Correction], combination: [Size]) -> List<Correction> {
  combination.map(index => corrections[index])
}

spec fn is_combination(chosen: [Size], count: Int) -> Bool {
  every later in 0..chosen.size {
    chosen[later] < count and every earlier in 0..later { chosen[earlier] < chosen[later] }
  }
}

spec fn has_every_combination(
  found: [Combination],
  count: Int,
  smallest: Int,
  largest: Int,
) -> Bool {
  every chosen: Combination {
    if is_combination(chosen, count) and smallest <= chosen.size <= largest { found.has(chosen) }
  }
}

// Returns every combination of 0 or 1 of `count` things, then of 2, and so on until the next size
// would take their number over `limit`.
fn combinations(count: Size, limit: Size) -> List<Combination> {
  claim result.size > 0 and has_every_combination(result, count, 0, result[result.size - 1].size)

  var all: List<Combination> = [[]], latest: List<Combination> = [[]]
  for size in 1..count + 1 {
    invariant all.size > 0 and all[all.size - 1].size < size
    invariant has_every_combination(all, count, 0, size - 1)
    invariant has_every_combination(latest, count, size - 1, size - 1)
    invariant every each in latest { each.size == size - 1 }

    of_this_size = latest.size * (count - size + 1) / size
    if size > 1 and all.size + of_this_size > limit { break }

    latest = with_one_more(latest, count, size)
    all.extend(latest)
  }

  all
}

fn with_one_more(smaller: [Combination], count: Size, size: Size) -> List<Combination> {
  proved require size >= 1, has_every_combination(smaller, count, size - 1, size - 1)
  proved require every each in smaller { each.size == size - 1 }
  claim has_every_combination(result, count, size, size)
  claim every each in result { each.size == size }

  larger = smaller.flat_map(each => extensions(each, count))
  prove every chosen: Combination {
    if is_combination(chosen, count) and chosen.size == size { larger.has(chosen) }
  } by {
    start = chosen[..size - 1]
    prove is_combination(start, count)
    prove smaller.has(start)
    prove chosen == start + [chosen[size - 1]]
    prove extensions(start, count).has(chosen)
  }

  larger
}

fn extensions(chosen: [Size], count: Size) -> List<Combination> {
  claim every each in result { each.size == chosen.size + 1 }
  claim every next in 0..count {
    if chosen.size == 0 or chosen[chosen.size - 1] < next { result.has(chosen + [next]) }
  }

  start = if chosen.last() is some(last) { last + 1 } else { 0 }
  var larger = List<Combination>()
  for next in start..count { larger.push(chosen + [next]) }
  larger
}

// Looks for the smallest combination whose winners are different without the correction at `index`.
fn first_decided(
  index: Size,
  corrections: [Correction],
  winners: Map<Combination, List<PairIndex>>,
) -> Influence? {
  for combination, with_it in winners {
    others = combination.filter(other => other != index)
    without_it = winners.get(others) else panic("every smaller combination was tried")
    if with_it != without_it { return :decides(pick(corrections, others), with_it) }
  }

  none
}

fn correction_for(query: Query) -> Correction? {
  Correction { line: query.entry.line, score: try query.proposed() }
}

// The entry once these corrections are made. It keeps everything but its score.
spec fn amended(entry: Entry, corrections: [Correction]) -> Entry {
  last = corrections.last() else return entry
  if last.line == entry.line { return Entry { ..entry, outcome: :played(last.score) } }
  amended(entry, corrections[..corrections.size - 1])
}

spec fn is_amended(board: Board, entered: Board, corrections: [Correction]) -> Bool {
  board.number == entered.number
    and board.entries.size == entered.entries.size
    and every at, entry in entered.entries { board.entries[at] == amended(entry, corrections) }
}

fn corrected(night: Evening, corrections: [Correction]) -> Evening {
  // Every correction is made, and the rest of the evening is as it was.
  claim result == Evening { ..night, boards: result.boards }
    and result.boards.size == night.boards.size
  claim every at, board in night.boards { is_amended(result.boards[at], board, corrections) }

  Evening { ..night, boards: night.boards.map(board => corrected_board(board, corrections)) }
}

fn corrected_board(take board: Board, corrections: [Correction]) -> Board {
  claim is_amended(result, old board, corrections)

  for at, correction in corrections {
    invariant is_amended(board, old board, corrections[..at])

    board.correct(correction.line, correction.score)
  }

  board
}

fn rank_with(night: Evening, scoring: Scoring, corrections: [Correction]) -> List<Field> {
  standings.rank(corrected(night, corrections), scoring)
}
