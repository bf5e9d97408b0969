// A *round* is a set of boards that each pair plays against the same opponents.
import ./evening { Board, BoardNumber, Entry, PairIndex, RoundSize, Side }

// Counts from 0, so with rounds of 3, boards 1 to 3 are round 0.
fn round_of(board: BoardNumber, size: RoundSize) -> Int {
  claim result * size < board <= (result + 1) * size

  (board - 1) / size
}

// Whether some pair is in both entries, and has different opponents in each.
spec fn has_two_opponents(one: Entry, other: Entry) -> Bool {
  any ours in Side.all {
    any theirs in Side.all {
      one.pair(ours) == other.pair(theirs) and one.pair(ours.other()) != other.pair(theirs.other())
    }
  }
}

// Whether no pair meets two different opponents in one round.
pub spec fn keeps_opponents(boards: [Board], size: RoundSize) -> Bool {
  every first in boards {
    every second in boards {
      if round_of(first.number, size) == round_of(second.number, size) {
        every one in first.entries {
          every other in second.entries { not has_two_opponents(one, other) }
        }
      }
    }
  }
}

// A pair has already met this other opponent in the round, first at this line.
pub data Clash { pair: PairIndex, opponent: PairIndex, line: Size }

// Returns what stops `entry` from joining the board with this number. North-South's clash comes
// before East-West's.
pub fn find_clash(boards: [Board], size: RoundSize, number: BoardNumber, entry: Entry) -> Clash? {
  claim (result is none) == every board in boards {
    if round_of(board.number, size) == round_of(number, size) {
      every earlier in board.entries { not has_two_opponents(entry, earlier) }
    }
  }

  for side in Side.all {
    pair = entry.pair(side)
    for board in boards {
      if round_of(board.number, size) != round_of(number, size) { continue }

      earlier = board.entries.first_where(other => other.seats(pair)) else continue
      opponent = earlier.pair(earlier.side_of(pair).other())
      if opponent != entry.pair(side.other()) {
        return Clash { pair, opponent, line: earlier.line }
      }
    }
  }

  none
}
