// Finds the scores that the director should look at. It changes none of them.
import ./evening { BoardNumber, Entry, Evening, Mark, Score }
import ./laws

// Two scores for one side are alike if they're no more than an overtrick apart.
const overtrick = 30

pub type Reason =
  | disputed(claimed: Score)
  | wrong_vulnerability  // only the other side can score this on this board
  | against_the_room(others: List<Score>)
  | impossible  // neither side can

pub data Query { board: BoardNumber, entry: Entry, entered: Score, reason: Reason }

// Returns the score that may be the right one, if there's a likely one.
pub fn Query.proposed(self) -> Score? {
  match @reason {
    :disputed(claimed) => claimed
    :wrong_vulnerability | :against_the_room(_) => -@entered
    :impossible => none
  }
}

// A confirmed score isn't queried, a disputed one gets the director's alternative, and no other is
// given a correction but its reverse, if that can be scored.
spec fn Query.is_justified(self) -> Bool {
  match @entry.mark {
    :confirmed => false
    :disputed(claimed) => @proposed() == claimed
    :unmarked => if @proposed() is some(score) {
      score == -@entered and laws.is_possible(score, @board)
    } else {
      true
    }
  }
}

pub fn find(night: Evening) -> List<Query> {
  // Only a score is queried, so a correction never replaces an award.
  claim every query in result {
    query.entry.outcome == :played(query.entered) and any board in night.boards {
      board.number == query.board and board.entries.has(query.entry)
    }
  }

  claim every query in result { query.is_justified() }

  // No dispute is overlooked.
  claim every board in night.boards {
    every entry in board.entries {
      if entry.mark is :disputed(_) and entry.outcome is :played(_) {
        result.any(query => query.entry == entry)
      }
    }
  }

  // Unless it's confirmed, a score that only the other side can make is tried on that side.
  claim every board in night.boards {
    every entry in board.entries {
      if entry.outcome is :played(score)
          and entry.mark is not :confirmed
          and not laws.is_possible(score, board.number)
          and laws.is_possible(-score, board.number) {
        result.any(query => query.entry == entry and query.proposed() == -score)
      }
    }
  }

  var found = List<Query>()
  for board in night.boards {
    for entry in board.entries {
      entered = entry.score() else continue
      others = board.entries.filter(other => other != entry).filter_map(other => other.score())
      if reason_to_query(entered, entry.mark, board.number, others) is some(reason) {
        found.push(Query { board: board.number, entry, entered, reason })
      }
    }
  }

  found
}

fn reason_to_query(score: Score, mark: Mark, board: BoardNumber, others: [Score]) -> Reason? {
  match mark {
    :confirmed => none
    :disputed(claimed) => :disputed(claimed)
    :unmarked => match (laws.is_possible(score, board), laws.is_possible(-score, board)) {
      (false, false) => :impossible
      (false, true) => :wrong_vulnerability
      (true, true) if fits_better_reversed(score, others) => :against_the_room(others.sorted())
      (true, _) => none
    }
  }
}

fn fits_better_reversed(score: Score, others: [Score]) -> Bool {
  like_entered = others.count(other => are_alike(other, score))
  like_reversed = others.count(other => are_alike(other, -score))

  // With one other table, there's no telling which of the two is wrong.
  if score == 0 or others.size < 2 { return false }
  if others.all(other => other.sign() == -score.sign()) { return like_reversed >= 1 }

  // Both sides scored somewhere, so it takes more to doubt this one.
  like_reversed >= 2 and like_reversed >= 3 * like_entered and 3 * like_reversed >= others.size
}

fn are_alike(a: Score, b: Score) -> Bool { a.sign() == b.sign() and (a - b).abs() <= overtrick }
