// Chooses the queried scores that the director should settle before announcing the winners.
part of what_if

pub data Shortlist { listed: List<Query>, left_out: Size }

pub fn shortlist(queried: [Query], found: [Effect]) -> Shortlist {
  // Every queried score is either listed, in its order, or counted as left out, and never both.
  claim result.listed == queried.filter(query => result.listed.has(query))
  claim result.left_out == queried.count(query => not result.listed.has(query))

  // A score is listed just if it can't be made and isn't disputed, has no correction to try, or has
  // one that isn't cleared.
  claim every query in queried {
    result.listed.has(query)
      == ((not laws.is_possible(query.entered, query.board)
          and query.entry.mark is not :disputed(_))
        or query.proposed().is_empty()
        or any effect in found {
          effect.correction.line == query.entry.line and effect.influence is not :cannot_decide
        })
  }

  listed = queried.filter(query => not can_leave_out(query, found))
  Shortlist { left_out: queried.size - listed.size, listed }
}

// A score that's left out is said to be unable to change the winners. That takes every correction
// to be cleared, and no reason to think that its true value wasn't among them. A score with no
// correction at all is always impossible and undisputed.
fn can_leave_out(query: Query, found: [Effect]) -> Bool {
  query.undisputed_impossibility() is none
    and found.all(
      effect => effect.correction.line != query.entry.line or effect.influence is :cannot_decide
    )
}
