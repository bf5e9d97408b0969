// Chooses the queried scores that the director should settle before announcing the winners.
part of what_if

pub data Shortlist { listed: List<Query>, left_out: Size }

pub fn shortlist(queried: [Query], found: [Effect]) -> Shortlist {
  listed = queried.filter(query => not is_cleared(query, found))
  Shortlist { left_out: queried.size - listed.size, listed }
}

// A score that's left out is said to be unable to change the winners, so it isn't enough that no
// change was found. An impossible score may have no correction to try, and so no verdict at all.
fn is_cleared(query: Query, found: [Effect]) -> Bool {
  query.has_a_possible_score()
    and found.all(
      effect => effect.correction.line != query.entry.line or effect.influence is :cannot_decide
    )
}
