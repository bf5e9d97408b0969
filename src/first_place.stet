// Who wins. `wins` says it from the points alone, with no cards, places or Python.
part of standings

// Whether the pair has or shares the best average per board played after penalties, among those it
// competes with.
pub spec fn wins(night: Evening, scoring: Scoring, pair: PairIndex) -> Bool {
  opaque
  scoring.sheet(night) returns _ and match night.winners {
    :one => leads(none, scoring.sheet(night), night.pairs.size, pair)
    :two => leads(:north_south, scoring.sheet(night), night.pairs.size, pair)
      or leads(:east_west, scoring.sheet(night), night.pairs.size, pair)
  }
}

spec fn leads(side: Side?, sheet: Sheet, pair_count: Size, pair: PairIndex) -> Bool {
  opaque
  pair < pair_count and competes(side, sheet, pair) and every rival in 0..pair_count {
    if competes(side, sheet, rival) { not trails(pair, rival, sheet) }
  }
}

spec fn trails(pair: PairIndex, rival: PairIndex, sheet: Sheet) -> Bool {
  (ours, theirs) = (boards_of(pair, sheet), boards_of(rival, sheet))
  has_lower_average(
    terms_of(pair, ours, deductions_of(pair, sheet)),
    ours.size,
    terms_of(rival, theirs, deductions_of(rival, sheet)),
    theirs.size,
  )
}

spec fn boards_of(pair: PairIndex, sheet: Sheet) -> List<ScoredEntry> {
  sheet.entries.filter(scored => scored.entry.seats(pair))
}

spec fn deductions_of(pair: PairIndex, sheet: Sheet) -> List<Deduction> {
  sheet.deductions.filter(deduction => deduction.penalty.pair == pair)
}

// Whether the pair played, and did so on `side` if there is one.
spec fn competes(side: Side?, sheet: Sheet, pair: PairIndex) -> Bool {
  boards = boards_of(pair, sheet)
  boards.size > 0 and if side is some(seat) { boards[0].entry.side_of(pair) == seat } else { true }
}

pub spec fn Field.is_led_by(self, pair: PairIndex) -> Bool {
  any leader in @standings {
    leader.card.pair == pair and every other in @standings { not leader.card.is_behind(other.card) }
  }
}

// Returns everyone who has or shares a first place.
pub fn winners(fields: [Field]) -> List<PairIndex> {
  // The winners are just the pairs that nobody in their field is ahead of.
  claim every pair: PairIndex {
    result.has(pair) == fields.any(field => field.is_led_by(pair))
  }

  fields.flat_map(field => field.leaders())
}

fn Field.leaders(self) -> List<PairIndex> {
  claim every pair: PairIndex { result.has(pair) == @is_led_by(pair) }

  @standings.filter(each => each.place == 1).map(each => each.card.pair)
}

// Whether these are the cards of just the pairs that compete on `side`.
spec fn are_cards_for(
  side: Side?,
  cards: [Card],
  sheet: Sheet,
  pair_count: Size,
  top: Int,
) -> Bool {
  opaque
  (every card in cards {
    card.pair < pair_count
      and competes(side, sheet, card.pair)
      and card.boards == boards_of(card.pair, sheet)
      and card.deductions == deductions_of(card.pair, sheet)
      and card.available == top * card.boards.size
  })
    and every pair in 0..pair_count {
      if competes(side, sheet, pair) {
        any card in cards { card.pair == pair }
      }
    }
}

spec fn Field.has_its_share_of(self, cards: [Card]) -> Bool {
  is_permutation(
    @cards(),
    if @side is some(side) { cards.filter(card => card.first_side() == side) } else { cards },
  )
}
