// Finds the scores that the director should look at. It changes none of them.
import ./evening { BoardNumber, Entry, Evening, Score }
import ./laws { Impossibility }

const overtrick = 30

// What looks wrong about a score, whether or not anyone disputes it.
pub type Doubt = impossible(Impossibility) | against_the_room(others: List<Score>)

pub type Query {
  pub readonly board: BoardNumber,
  pub readonly entry: Entry,
  pub readonly entered: Score,
  pub readonly doubt: Doubt?,
}
  // The score is disputed, in doubt, or both.
  claim @entry.mark is :disputed(_) or @doubt is not none

  // The doubt holds all that the laws say about the score as entered, so they needn't be asked
  // again.
  claim (@doubt is some(:impossible(_))) == not laws.is_possible(@entered, @board)
  claim if @doubt is some(:impossible(why)) {
    (why is :only_for(_)) == laws.is_possible(-@entered, @board)
  }

// Returns the scores that may be the right one.
pub fn Query.proposed(self) -> List<Score> {
  var scores = List<Score>()
  if @entry.mark is :disputed(claimed) { scores.push(claimed) }
  if @doubt is some(:impossible(:only_for(_)) | :against_the_room(_)) {
    scores.push_unique(-@entered)

    // A line that's written from the wrong side has its alternative reversed too.
    if @entry.mark is :disputed(claimed)
        and -claimed != @entered
        and laws.is_possible(-claimed, @board) {
      scores.push_unique(-claimed)
    }
  }

  scores
}

// Says why the score can't be right, if the director hasn't said what it might be. That keeps this
// score on the short list: its reverse is only a guess, since the same contract may have been
// scored at the wrong vulnerability.
pub fn Query.undisputed_impossibility(self) -> Impossibility? {
  if @entry.mark is :disputed(_) { return none }
  if @doubt is some(:impossible(why)) { why } else { none }
}

// Whether the score can't be right, and there isn't even a guess that could be. That keeps every
// queried score on the short list, since no combination that's tried can be the real evening.
pub fn Query.has_no_possible_score(self) -> Bool {
  @doubt is some(:impossible(_)) and not @proposed().any(score => laws.is_possible(score, @board))
}

// A confirmed score isn't queried. A correction is the director's alternative, or else the reverse
// of a score on that line, if that can be scored.
spec fn Query.is_justified(self) -> Bool {
  @entry.mark is not :confirmed and every score in @proposed() {
    @entry.mark == :disputed(score)
      or (laws.is_possible(score, @board)
        and (score == -@entered or @entry.mark == :disputed(-score)))
  }
}

pub fn find(night: Evening) -> List<Query> {
  // Only a plain score is queried, so a correction never replaces an award or a weighted score.
  claim every query in result {
    query.entry.outcome == :played(query.entered) and any board in night.boards {
      board.number == query.board and board.entries.has(query.entry)
    }
  }

  claim every query in result { query.is_justified() }

  // No dispute is overlooked.
  claim every board in night.boards {
    every entry in board.entries {
      if entry.mark is :disputed(claimed) and entry.outcome is :played(_) {
        result.any(query => query.entry == entry and query.proposed().has(claimed))
      }
    }
  }

  // On a line that's wholly from the wrong side, the alternative is tried on the right one.
  claim every query in result {
    if query.entry.mark is :disputed(claimed)
        and not laws.is_possible(query.entered, query.board)
        and laws.is_possible(-query.entered, query.board)
        and laws.is_possible(-claimed, query.board) {
      query.proposed().has(-claimed)
    }
  }

  // Unless it's confirmed, a score that can't be made is queried. If the other side can make it,
  // it's tried on that side.
  claim every board in night.boards {
    every entry in board.entries {
      if entry.outcome is :played(score)
          and entry.mark is not :confirmed
          and not laws.is_possible(score, board.number) {
        any query in result {
          query.entry == entry
            and query.board == board.number
            and (query.proposed().has(-score) or not laws.is_possible(-score, board.number))
        }
      }
    }
  }

  var found = List<Query>()
  for board in night.boards {
    for entry in board.entries {
      entered = entry.plain_score() else continue
      if entry.mark is :confirmed { continue }

      others =
        board.entries.filter(other => other != entry).filter_map(other => other.plain_score())
      doubt = doubt_about(entered, board.number, others)
      if doubt is not none or entry.mark is :disputed(_) {
        query = Query { board: board.number, entry, entered, doubt }

        // A score that only the other side can make is tried on that side.
        prove if query.doubt is some(:impossible(:only_for(_))) { query.proposed().has(-entered) }

        // The director's alternative is the first correction, and none is ever taken out.
        prove if entry.mark is :disputed(claimed) { query.proposed().has(claimed) }
        found.push(query)
      }
    }
  }

  found
}

fn doubt_about(score: Score, board: BoardNumber, others: [Score]) -> Doubt? {
  if laws.impossibility(score, board) is some(why) { return :impossible(why) }
  if laws.is_possible(-score, board) and fits_better_reversed(score, others) {
    return :against_the_room(others.sorted())
  }

  none
}

fn fits_better_reversed(score: Score, others: [Score]) -> Bool {
  like_entered = others.count(other => are_alike(other, score))
  like_reversed = others.count(other => are_alike(other, -score))

  // With one other table, there's no telling which of the two is wrong.
  if score == 0 or others.size < 2 { return false }
  if others.all(other => other.sign() == -score.sign()) { return like_reversed >= 1 }

  // Both sides scored somewhere, so it takes more to doubt this one.
  like_reversed >= 2 and like_reversed >= 3 * like_entered and 3 * like_reversed >= others.size
}

// Two scores for one side are alike if they're no more than an overtrick apart. But 50 and 100 come
// only from a failed contract, so they're unlike the part-scores that happen to be near them.
fn are_alike(a: Score, b: Score) -> Bool {
  if a.abs() is 50 | 100 or b.abs() is 50 | 100 { return a == b }
  a.sign() == b.sign() and (a - b).abs() <= overtrick
}
