// Who wins. `wins` says it from the points alone, with no cards, places or Python.
part of standings

// Whether the pair has or shares the best average per board played after penalties, among those it
// competes with.
pub spec fn wins(night: Evening, scoring: Scoring, pair: PairIndex) -> Bool {
  opaque
  scoring.sheet(night) returns _ and match night.winners {
    :one => leads(none, scoring.sheet(night), night.pairs.size, pair)
    :two => leads(:north_south, scoring.sheet(night), night.pairs.size, pair)
      or leads(:east_west, scoring.sheet(night), night.pairs.size, pair)
  }
}

spec fn leads(side: Side?, sheet: Sheet, pair_count: Size, pair: PairIndex) -> Bool {
  opaque
  pair < pair_count and competes(side, sheet, pair) and every rival in 0..pair_count {
    if competes(side, sheet, rival) { not trails(pair, rival, sheet) }
  }
}

spec fn trails(pair: PairIndex, rival: PairIndex, sheet: Sheet) -> Bool {
  (ours, theirs) = (boards_of(pair, sheet), boards_of(rival, sheet))
  has_lower_average(
    terms_of(pair, ours, deductions_of(pair, sheet)),
    ours.size,
    terms_of(rival, theirs, deductions_of(rival, sheet)),
    theirs.size,
  )
}

spec fn boards_of(pair: PairIndex, sheet: Sheet) -> List<ScoredEntry> {
  sheet.entries.filter(scored => scored.entry.seats(pair))
}

spec fn deductions_of(pair: PairIndex, sheet: Sheet) -> List<Deduction> {
  sheet.deductions.filter(deduction => deduction.penalty.pair == pair)
}

// Whether the pair played, and did so on `side` if there is one.
spec fn competes(side: Side?, sheet: Sheet, pair: PairIndex) -> Bool {
  boards = boards_of(pair, sheet)
  boards.size > 0 and if side is some(seat) { boards[0].entry.side_of(pair) == seat } else { true }
}

pub spec fn Field.is_led_by(self, pair: PairIndex) -> Bool {
  any leader in @standings {
    leader.card.pair == pair and every other in @standings { not leader.card.is_behind(other.card) }
  }
}

// Returns everyone who has or shares a first place.
pub fn winners(fields: [Field]) -> List<PairIndex> {
  // The winners are just the pairs that nobody in their field is ahead of.
  claim every pair: PairIndex {
    result.has(pair) == fields.any(field => field.is_led_by(pair))
  }

  fields.flat_map(field => field.leaders())
}

fn Field.leaders(self) -> List<PairIndex> {
  claim every pair: PairIndex { result.has(pair) == @is_led_by(pair) }

  @standings.filter(each => each.place == 1).map(each => each.card.pair)
}

// Whether these are the cards of just the pairs that compete on `side`.
spec fn are_cards_for(
  side: Side?,
  cards: [Card],
  sheet: Sheet,
  pair_count: Size,
  top: Int,
) -> Bool {
  opaque
  (every card in cards {
    card.pair < pair_count
      and competes(side, sheet, card.pair)
      and card.boards == boards_of(card.pair, sheet)
      and card.deductions == deductions_of(card.pair, sheet)
      and card.available == top * card.boards.size
  })
    and every pair in 0..pair_count {
      if competes(side, sheet, pair) {
        any card in cards { card.pair == pair }
      }
    }
}

// Percentages put two pairs in the order of their averages, however many boards each sat out.
pub proof fn sitting_out_costs_nothing(a: Card, b: Card, top: Int) {
  require a.available == top * a.boards.size, b.available == top * b.boards.size
  claim a.is_behind(b) == has_lower_average(a.terms(), a.boards.size, b.terms(), b.boards.size)

  // Our percentage is an average.
  fraction.percentage_is_average(a.total.percent, a.total.points, a.terms(), a.boards.size, top)

  // So is theirs.
  fraction.percentage_is_average(b.total.percent, b.total.points, b.terms(), b.boards.size, top)
  fraction.percentages_follow_averages(
    a.total.percent,
    a.terms(),
    a.boards.size,
    b.total.percent,
    b.terms(),
    b.boards.size,
    top,
  )
}

proof fn leaders_have_the_best_average(
  field: Field,
  cards: [Card],
  sheet: Sheet,
  pair_count: Size,
  top: Int,
) {
  require are_cards_for(field.side, cards, sheet, pair_count, top),
    is_permutation(field.cards(), cards)
  claim every pair: PairIndex {
    field.is_led_by(pair) == leads(field.side, sheet, pair_count, pair)
  }

  prove every each in field.standings { cards.has(each.card) }
  prove every card in cards {
    any each in field.standings { each.card == card }
  }

  prove every a in cards {
    every b in cards { a.is_behind(b) == trails(a.pair, b.pair, sheet) }
  } by {
    sitting_out_costs_nothing(a, b, top)
  }
}

proof fn splits_by_direction(side: Side, cards: [Card], sheet: Sheet, pair_count: Size, top: Int) {
  require are_cards_for(none, cards, sheet, pair_count, top)
  claim are_cards_for(side, cards.filter(card => card.first_side() == side), sheet, pair_count, top)
}

spec fn Field.has_its_share_of(self, cards: [Card]) -> Bool {
  is_permutation(
    @cards(),
    if @side is some(side) { cards.filter(card => card.first_side() == side) } else { cards },
  )
}

proof fn fields_have_the_winners(fields: [Field], cards: [Card], night: Evening, scoring: Scoring) {
  require scoring.sheet(night) returns _
  require are_cards_for(none, cards, scoring.sheet(night), night.pairs.size, scoring.top)
  require are_fields_for(night.winners, fields),
    every field in fields { field.has_its_share_of(cards) }
  claim every pair: PairIndex {
    fields.any(field => field.is_led_by(pair)) == wins(night, scoring, pair)
  }

  sheet = scoring.sheet(night)
  if night.winners is :one {
    leaders_have_the_best_average(fields[0], cards, sheet, night.pairs.size, scoring.top)
  } else {
    splits_by_direction(:north_south, cards, sheet, night.pairs.size, scoring.top)

    // The same goes for the other field.
    splits_by_direction(:east_west, cards, sheet, night.pairs.size, scoring.top)
    leaders_have_the_best_average(
      fields[0],
      cards.filter(card => card.first_side() == :north_south),
      sheet,
      night.pairs.size,
      scoring.top,
    )
    leaders_have_the_best_average(
      fields[1],
      cards.filter(card => card.first_side() == :east_west),
      sheet,
      night.pairs.size,
      scoring.top,
    )
  }
}
