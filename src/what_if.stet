// Works out what corrections would change, by scoring a corrected copy of the evening.
import ./evening { Board, Entry, Evening, PairIndex, Score }
import ./queries { Query }
import ./scoring { Scoring }
import ./standings { Field }

// Each correction doubles the number of combinations. This is enough for all those of 10.
const max_combinations = 1024

pub data Correction { line: Size, score: Score }

// Whether a correction could change the winners.
pub type Influence =
  | decides(after: List<Correction>, winners: List<PairIndex>)  // once these others are made
  | cannot_decide
  | unknown(others_tried: Size)  // it doesn't with up to this many others, and more weren't tried

// `fields` has the standings with this correction alone.
pub data Effect { correction: Correction, fields: List<Field>, influence: Influence }

// An evening with the corrections that could be made to it.
data Trial { night: read Evening, scoring: read Scoring, corrections: [Correction] }

fn Trial.evening_with(self, chosen: [Size]) -> Evening {
  corrected(@night, pick(@corrections, chosen))
}

spec fn Trial.is_ranked_as(self, chosen: [Size], fields: [Field]) -> Bool {
  opaque
  @evening_with(chosen) returns _ and standings.is_ranking(fields, @evening_with(chosen), @scoring)
}

// Whether the pair has or shares a first place, once the `chosen` corrections are made.
spec fn Trial.wins(self, chosen: [Size], pair: PairIndex) -> Bool {
  opaque
  @evening_with(chosen) returns _ and standings.wins(@evening_with(chosen), @scoring, pair)
}

spec fn Trial.is_won_by(self, chosen: [Size], pairs: [PairIndex]) -> Bool {
  every pair: PairIndex { pairs.has(pair) == @wins(chosen, pair) }
}

// Whether the `chosen` corrections give the same winners without the one at `index`.
spec fn Trial.can_do_without(self, chosen: [Size], index: Int) -> Bool {
  opaque
  every pair: PairIndex {
    @wins(chosen, pair) == @wins(chosen.filter(other => other != index), pair)
  }
}

// What each verdict on the correction at `index` means.
spec fn Trial.bears_out(self, index: Int, influence: Influence) -> Bool {
  opaque
  match influence {
    :cannot_decide => every chosen: Combination {
      if is_combination(chosen, @corrections.size) { @can_do_without(chosen, index) }
    }
    :unknown(others_tried) => every chosen: Combination {
      if is_combination(chosen, @corrections.size) and chosen.size <= others_tried + 1 {
        @can_do_without(chosen, index)
      }
    }
    :decides(after, pairs) => any chosen: Combination {
      is_combination(chosen, @corrections.size)
        and @is_won_by(chosen, pairs)
        and not @can_do_without(chosen, index)
        and after == chosen.filter(other => other != index).map(other => @corrections[other])
    }
  }
}

pub fn effects(
  night: Evening,
  scoring: Scoring,
  queried: [Query],
  limit: Size = max_combinations,
) -> List<Effect> {
  // Each query's correction is tried, and judged against all the others.
  claim result.size == corrections_for(queried).size
  claim every index, effect in result {
    Trial { night, scoring, corrections: corrections_for(queried) }.has_effect(index, effect)
  }

  Trial { night, scoring, corrections: corrections_for(queried) }.effects(limit)
}

spec fn Trial.has_effect(self, index: Size, effect: Effect) -> Bool {
  opaque
  @corrections.get(index) == effect.correction
    and @is_ranked_as([index], effect.fields)
    and @bears_out(index, effect.influence)
}

fn Trial.effects(self, limit: Size) -> List<Effect> {
  claim result.size == @corrections.size
    and every index, effect in result { @has_effect(index, effect) }

  tried = combinations(@corrections.size, limit)
  largest = tried[tried.size - 1].size
  winners = @try_each(tried)
  prove has_every_combination(winners.keys(), @corrections.size, 0, largest)

  var found = List<Effect>()
  for index, correction in @corrections {
    invariant found.size == index and every at, effect in found { @has_effect(at, effect) }

    effect = Effect {
      correction,
      fields: @rank([index]),
      influence: @influence(index, winners, largest),
    }

    prove @has_effect(index, effect)
    found.push(effect)
  }

  found
}

type WinnersByCombination = Map<Combination, List<PairIndex>>

fn Trial.rank(self, chosen: [Size]) -> List<Field> {
  claim @is_ranked_as(chosen, result)
  claim every pair: PairIndex {
    result.any(field => field.is_led_by(pair)) == @wins(chosen, pair)
  }

  standings.rank(@evening_with(chosen), @scoring)
}

fn Trial.try_each(self, tried: [Combination]) -> WinnersByCombination {
  claim every chosen: Combination { result.has(chosen) == tried.has(chosen) }
  claim every chosen, pairs in result { @is_won_by(chosen, pairs) }

  var winners = Map<Combination, List<PairIndex>>()
  for chosen in tried { winners[chosen] = standings.winners(@rank(chosen)) }
  winners
}

// `winners` has every combination of up to `largest` corrections.
fn Trial.influence(self, index: Size, winners: WinnersByCombination, largest: Size) -> Influence {
  proved require every chosen, pairs in winners { @is_won_by(chosen, pairs) }
  proved require every chosen, _ in winners { is_combination(chosen, @corrections.size) }
  proved require has_every_combination(winners.keys(), @corrections.size, 0, largest)
  claim @bears_out(index, result)

  // The smallest combinations come first, so a verdict names as few others as it can.
  for chosen, with_it in winners {
    invariant every done, _ in winners { _rest.has(done) or @can_do_without(done, index) }

    others = chosen.filter(other => other != index)
    without_it = winners.get(others) else panic("every smaller combination was tried")
    are_same =
      with_it.all(pair => without_it.has(pair)) and without_it.all(pair => with_it.has(pair))
    prove @can_do_without(chosen, index) == are_same
    if not are_same { return :decides(pick(@corrections, others), with_it) }
  }

  proof fits_in_count(@corrections.size)
  if largest == @corrections.size { :cannot_decide } else { :unknown(largest - 1) }
}

proof fn fits_in_count(count: Int) {
  require count >= 0
  claim every chosen: Combination {
    if is_combination(chosen, count) { chosen.size <= count }
  }

  prove every chosen: Combination {
    if is_combination(chosen, count) { chosen.size <= count }
  } by {
    prove every at in 0..chosen.size { chosen[at] >= at }
    prove chosen.size == 0 or chosen[chosen.size - 1] >= chosen.size - 1
  }
}

// Positions in the list of corrections, in rising order.
type Combination = List<Size>

fn pick(corrections: [Correction], combination: [Size]) -> List<Correction> {
  combination.map(index => corrections[index])
}

spec fn is_combination(chosen: [Size], count: Int) -> Bool {
  opaque
  every later in 0..chosen.size {
    chosen[later] < count and every earlier in 0..later { chosen[earlier] < chosen[later] }
  }
}

spec fn has_every_combination(
  found: [Combination],
  count: Int,
  smallest: Int,
  largest: Int,
) -> Bool {
  every chosen: Combination {
    if is_combination(chosen, count) and smallest <= chosen.size <= largest { found.has(chosen) }
  }
}

// Returns every combination of 0 or 1 of `count` things, then of 2, and so on until the next size
// would take their number over `limit`.
fn combinations(count: Size, limit: Size) -> List<Combination> {
  claim result.size > 0 and has_every_combination(result, count, 0, result[result.size - 1].size)
  claim every each in result { is_combination(each, count) }

  var all: List<Combination> = [[]], latest: List<Combination> = [[]]
  for size in 1..count + 1 {
    invariant all.size > 0 and all[all.size - 1].size < size
    invariant has_every_combination(all, count, 0, size - 1)
    invariant has_every_combination(latest, count, size - 1, size - 1)
    invariant every each in latest { each.size == size - 1 and is_combination(each, count) }
    invariant every each in all { is_combination(each, count) }

    of_this_size = latest.size * (count - size + 1) / size
    if size > 1 and all.size + of_this_size > limit { break }

    latest = with_one_more(latest, count, size)
    all.extend(latest)
  }

  all
}

fn with_one_more(smaller: [Combination], count: Size, size: Size) -> List<Combination> {
  proved require size >= 1, has_every_combination(smaller, count, size - 1, size - 1)
  proved require every each in smaller { each.size == size - 1 and is_combination(each, count) }
  claim has_every_combination(result, count, size, size)
  claim every each in result { each.size == size and is_combination(each, count) }

  larger = smaller.flat_map(each => extensions(each, count))
  prove every start in smaller {
    every next in 0..count {
      if can_follow(start, next) { larger.has(start + [next]) }
    }
  }

  prove every chosen: Combination {
    if is_combination(chosen, count) and chosen.size == size { larger.has(chosen) }
  } by {
    grows_from_a_smaller_one(chosen, count)
  }

  larger
}

spec fn can_follow(chosen: [Size], next: Int) -> Bool {
  chosen.size == 0 or chosen[chosen.size - 1] < next
}

proof fn grows_from_a_smaller_one(chosen: [Size], count: Int) {
  require is_combination(chosen, count), chosen.size > 0

  spec start = chosen[..chosen.size - 1]
  spec last = chosen[chosen.size - 1]
  claim is_combination(start, count)
    and can_follow(start, last)
    and last < count
    and identical(chosen, start + [last])
}

fn extensions(chosen: [Size], count: Size) -> List<Combination> {
  proved require is_combination(chosen, count)
  claim every each in result { each.size == chosen.size + 1 and is_combination(each, count) }
  claim every next in 0..count {
    if can_follow(chosen, next) { result.has(chosen + [next]) }
  }

  start = if chosen.last() is some(last) { last + 1 } else { 0 }
  var larger = List<Combination>()
  for next in start..count { larger.push(chosen + [next]) }
  larger
}

fn corrections_for(queried: [Query]) -> List<Correction> {
  queried.filter_map(query => Correction { line: query.entry.line, score: try query.proposed() })
}

// The entry once these corrections are made. It keeps everything but its score.
spec fn amended(entry: Entry, corrections: [Correction]) -> Entry {
  last = corrections.last() else return entry
  if last.line == entry.line { return Entry { ..entry, outcome: :played(last.score) } }
  amended(entry, corrections[..corrections.size - 1])
}

spec fn is_amended(board: Board, entered: Board, corrections: [Correction]) -> Bool {
  board.number == entered.number
    and board.entries.size == entered.entries.size
    and every at, entry in entered.entries { board.entries[at] == amended(entry, corrections) }
}

fn corrected(night: Evening, corrections: [Correction]) -> Evening {
  // Every correction is made, and the rest of the evening is as it was.
  claim result == Evening { ..night, boards: result.boards }
    and result.boards.size == night.boards.size
  claim every at, board in night.boards { is_amended(result.boards[at], board, corrections) }

  Evening { ..night, boards: night.boards.map(board => corrected_board(board, corrections)) }
}

fn corrected_board(take board: Board, corrections: [Correction]) -> Board {
  claim is_amended(result, old board, corrections)

  for at, correction in corrections {
    invariant is_amended(board, old board, corrections[..at])

    board.correct(correction.line, correction.score)
  }

  board
}
