// Gives each side of each table its points, and each penalty its cost.
part averages, proofs/scoring

import ./arithmetic { Arithmetic }
import ./evening {
  Average, Award, Board, BoardNumber, Entry, Evening, PairIndex, Part, Parts, Penalty, Percent,
  Side,
}
import ./fraction { Fraction, is_less, lead_over_mean, sum_is }
import ./matchpoints { due, is_no_worse, one_point }
import ./scale { Scale }

// How an evening's boards are scored. Changing a score leaves this as it is.
pub type Scoring { pub readonly top: Int, scales: Map<Size, Scale> }
  claim @top > 0
  claim every played, each in @scales { each.played == played and each.top == @top }

pub data NothingToCompare {}

pub fn Scoring.new(night: Evening) -> Scoring {
  // The fullest board sets the top.
  claim if succeeds {
    night.boards.all(board => 2 * (board.entries.size - 1) <= result.top)
      and night.boards.any(board => 2 * (board.entries.size - 1) == result.top)
  }

  // A mistyped formula is reported even on an evening that doesn't need it.
  if night.formula is some(formula) { _ = Arithmetic.apply_formula(formula.text, [], 0, 0) }

  expected = night.boards.map(board => board.entries.size).max() else fail NothingToCompare {}
  if expected < 2 { fail NothingToCompare {} }

  var scales = Map<Size, Scale>()
  for board in night.boards {
    played = board.scores().size
    if played > 0 and not scales.has(played) {
      scales[played] = Scale(night.formula?.text, played, expected)
    }
  }

  Scoring { top: 2 * (expected - 1), scales }
}

pub data ScoredEntry {
  board: BoardNumber,
  entry: Entry,
  north_south: Fraction,
  east_west: Fraction,
}

pub fn ScoredEntry.points_of(self, pair: PairIndex) -> Fraction {
  match @entry.side_of(pair) {
    :north_south => @north_south
    :east_west => @east_west
  }
}

spec fn is_share(points: Fraction, percent: Percent, whole: Int) -> Bool {
  points.numerator.value() * 10_000 == points.denominator.value() * percent.units * whole
}

// A+ and A- depend on the pair's other boards, so `follows_own_scores` speaks for them.
spec fn is_awarded(points: Fraction, award: Award, top: Int) -> Bool {
  match award {
    :percent(percent) => is_share(points, percent, top)
    :average(:level) => is_share(points, 50, top)
    :average(:plus | :minus) => true
  }
}

// A score shares out exactly the top, and an award gives each side exactly its percentage of it.
pub spec fn ScoredEntry.adds_up(self, top: Int) -> Bool {
  match @entry.outcome {
    :played(_) | :weighted(_) => sum_is(@north_south, @east_west, top)
    :awarded(first, second) =>
      is_awarded(@north_south, first, top) and is_awarded(@east_west, second, top)
  }
}

spec fn scores_on(board: Board) -> List<Parts> {
  board.entries.filter_map(entry => parts_in(entry))
}

spec fn parts_in(entry: Entry) -> Parts? {
  match entry.outcome {
    :played(score) => some([Part { weight: 100, score }])
    :weighted(parts) => some(parts)
    :awarded(_, _) => none
  }
}

// Whether `points` is what this entry on `board` earns for this side. The director's mark has no
// say in it, so a disputed score counts as it was entered.
spec fn Scoring.earns(self, board: Board, entry: Entry, side: Side, points: Fraction) -> Bool {
  if entry.outcome is :awarded(first, second) {
    return is_awarded(points, if side is :north_south { first } else { second }, @top)
  }

  parts_in(entry) is some(ours)
    and @scales.get(scores_on(board).size) is some(board_scale)
    and board_scale.gives(side, ours, scores_on(board), points)
}

// Whether `scored` is an entry of `board`, and credits each pair with the points of its own side.
pub spec fn Scoring.credits(self, board: Board, scored: ScoredEntry) -> Bool {
  entry = scored.entry
  scored.board == board.number
    and board.entries.has(entry)
    and @earns(board, entry, :north_south, scored.points_of(entry.north_south))
    and @earns(board, entry, :east_west, scored.points_of(entry.east_west))
}

// What a penalty adds to its pair's total, which is less than zero.
pub data Deduction { penalty: Penalty, points: Fraction }

pub spec fn Deduction.is_exact(self, top: Int) -> Bool { is_share(@points, @penalty.amount, -top) }

// All the points that an evening gives or takes.
pub data Sheet { entries: List<ScoredEntry>, deductions: List<Deduction> }

pub fn Scoring.sheet(self, night: Evening) -> Sheet {
  // The boards are scored without a look at the penalties.
  claim @score(night.boards) returns _ and result.entries == @score(night.boards)

  // Every penalty is taken once, for exactly its amount.
  claim result.deductions.map(deduction => deduction.penalty) == night.penalties
  claim every deduction in result.deductions { deduction.is_exact(@top) }

  Sheet {
    entries: @score(night.boards),
    deductions: night.penalties.map(penalty => Deduction {
      penalty,
      points: share(penalty.amount, -@top),
    }),
  }
}

pub fn Scoring.score(self, boards: [Board]) -> List<ScoredEntry> {
  claim every scored in result { scored.adds_up(@top) }
  claim every scored in result {
    any board in boards { @credits(board, scored) }
  }

  claim every pair: PairIndex {
    follows_own_scores(pair, result.filter(scored => scored.entry.seats(pair)), @top)
  }

  // Every entry is scored once, just as it was entered.
  claim result.map(scored => scored.entry) == boards.flat_map(board => board.entries)

  with_own_averages(@score_each(boards), @top)
}

// Gives A+ and A- their usual percentages, for now.
fn Scoring.score_each(self, boards: [Board]) -> List<ScoredEntry> {
  claim every scored in result { scored.adds_up(@top) }
  claim every scored in result {
    any board in boards { @credits(board, scored) }
  }

  claim result.map(scored => scored.entry) == boards.flat_map(board => board.entries)

  boards.flat_map(board => @score_board(board))
}

fn Scoring.score_board(self, board: Board) -> List<ScoredEntry> {
  claim every scored in result { scored.adds_up(@top) }
  claim every scored in result { @credits(board, scored) }
  claim result.map(scored => scored.entry) == board.entries

  scores = board.scores()
  board.entries.map(entry => @score_entry(board, entry, scores))
}

fn Scoring.score_entry(self, board: Board, entry: Entry, scores: [Parts]) -> ScoredEntry {
  proved require board.entries.has(entry), scores == scores_on(board)
  claim result.adds_up(@top) and result.entry == entry
  claim @credits(board, result)

  (north_south, east_west) = match entry.outcome {
    :awarded(first, second) =>
      (share(usual_percent(first), @top), share(usual_percent(second), @top))
    :played(score) => @share_out(evening.plain(score), scores)
    :weighted(parts) => @share_out(parts, scores)
  }

  ScoredEntry { board: board.number, entry, north_south, east_west }
}

// Returns the points of North-South and of East-West for `ours`, which is one of a board's
// `scores`.
fn Scoring.share_out(self, ours: Parts, scores: [Parts]) -> (Fraction, Fraction) {
  board_scale = @scales.get(scores.size) else panic("the board is one of this evening's")
  board_scale.points(ours, scores)
}

fn usual_percent(award: Award) -> Percent {
  match award {
    :percent(percent) => percent
    :average(average) => average.usual
  }
}

fn share(percent: Percent, whole: Int) -> Fraction { Fraction(percent.units * whole, 10_000) }
