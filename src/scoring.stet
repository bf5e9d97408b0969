// Gives each side of each table its points.
import ./arithmetic { Arithmetic }
import ./evening { Board, BoardNumber, Entry, Evening, PairIndex, Percent, Score }
import ./fraction { Fraction, sum_is }
import ./scale { Scale }

// How an evening's boards are scored. Changing a score leaves this as it is.
pub type Scoring { pub readonly top: Int, scales: Map<Size, Scale> }
  claim @top > 0
  claim every played, each in @scales { each.played == played and each.top == @top }

pub data NothingToCompare {}

pub fn Scoring.new(night: Evening) -> Scoring {
  // A mistyped formula is reported even on an evening that doesn't need it.
  if night.formula is some(formula) { _ = Arithmetic.apply_formula(formula, [], 0, 0) }

  expected = night.boards.map(board => board.entries.size).max() else fail NothingToCompare {}
  if expected < 2 { fail NothingToCompare {} }

  var scales = Map<Size, Scale>()
  for board in night.boards {
    played = board.scores().size
    if played > 0 and not scales.has(played) {
      scales[played] = Scale(night.formula, played, expected)
    }
  }

  Scoring { top: 2 * (expected - 1), scales }
}

pub data ScoredEntry {
  board: BoardNumber,
  entry: Entry,
  north_south: Fraction,
  east_west: Fraction,
}

pub fn ScoredEntry.points_of(self, pair: PairIndex) -> Fraction {
  match @entry.side_of(pair) {
    :north_south => @north_south
    :east_west => @east_west
  }
}

spec fn is_share(points: Fraction, percent: Percent, top: Int) -> Bool {
  points.numerator.value() * 10_000 == points.denominator.value() * percent.units * top
}

// A score shares out exactly the top, and an award gives each side exactly its percentage of it.
pub spec fn ScoredEntry.adds_up(self, top: Int) -> Bool {
  match @entry.outcome {
    :played(_) => sum_is(@north_south, @east_west, top)
    :awarded(first, second) =>
      is_share(@north_south, first, top) and is_share(@east_west, second, top)
  }
}

pub fn Scoring.score(self, boards: [Board]) -> List<ScoredEntry> {
  claim every scored in result { scored.adds_up(@top) }

  // Every entry is scored once, just as it was entered.
  claim result.map(scored => scored.entry) == boards.flat_map(board => board.entries)

  boards.flat_map(board => @score_board(board))
}

fn Scoring.score_board(self, board: Board) -> List<ScoredEntry> {
  claim every scored in result { scored.adds_up(@top) }
  claim result.map(scored => scored.entry) == board.entries

  scores = board.scores()
  board.entries.map(entry => @score_entry(board.number, entry, scores))
}

fn Scoring.score_entry(self, board: BoardNumber, entry: Entry, scores: [Score]) -> ScoredEntry {
  require if entry.outcome is :played(score) { scores.has(score) }
  claim result.adds_up(@top) and result.entry == entry

  match entry.outcome {
    :awarded(first, second) => ScoredEntry {
      board,
      entry,
      north_south: @share(first),
      east_west: @share(second),
    }
    :played(score) => {
      board_scale = @scales.get(scores.size) else panic("the board is one of this evening's")
      proof scale.sides_share_the_top(board_scale, score, scores)
      ScoredEntry {
        board,
        entry,
        north_south: board_scale.points(:north_south, score, scores),
        east_west: board_scale.points(:east_west, score, scores),
      }
    }
  }
}

fn Scoring.share(self, percent: Percent) -> Fraction { Fraction(percent.units * @top, 10_000) }
