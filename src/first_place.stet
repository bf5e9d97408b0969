// Who wins. `wins` says it from the points alone, with no cards, places or Python.
part of standings

// Whether the pair has or shares the best average per board played, among those it competes with.
pub spec fn wins(night: Evening, scoring: Scoring, pair: PairIndex) -> Bool {
  opaque
  scoring.score(night.boards) returns _ and match night.winners {
    :one => leads(none, scoring.score(night.boards), night.pairs.size, pair)
    :two => leads(:north_south, scoring.score(night.boards), night.pairs.size, pair)
      or leads(:east_west, scoring.score(night.boards), night.pairs.size, pair)
  }
}

spec fn leads(side: Side?, entries: [ScoredEntry], pair_count: Size, pair: PairIndex) -> Bool {
  opaque
  pair < pair_count and competes(side, entries, pair) and every rival in 0..pair_count {
    if competes(side, entries, rival) {
      not has_lower_average(
        own_points(pair, boards_of(pair, entries)),
        own_points(rival, boards_of(rival, entries)),
      )
    }
  }
}

spec fn boards_of(pair: PairIndex, entries: [ScoredEntry]) -> List<ScoredEntry> {
  entries.filter(scored => scored.entry.seats(pair))
}

// Whether the pair played, and did so on `side` if there is one.
spec fn competes(side: Side?, entries: [ScoredEntry], pair: PairIndex) -> Bool {
  boards = boards_of(pair, entries)
  boards.size > 0 and if side is some(seat) { boards[0].entry.side_of(pair) == seat } else { true }
}

pub spec fn Field.is_led_by(self, pair: PairIndex) -> Bool {
  any leader in @standings {
    leader.card.pair == pair and every other in @standings { not leader.card.is_behind(other.card) }
  }
}

// Returns everyone who has or shares a first place.
pub fn winners(fields: [Field]) -> List<PairIndex> {
  // The winners are just the pairs that nobody in their field is ahead of.
  claim every pair: PairIndex {
    result.has(pair) == fields.any(field => field.is_led_by(pair))
  }

  fields.flat_map(field => field.leaders())
}

fn Field.leaders(self) -> List<PairIndex> {
  claim every pair: PairIndex { result.has(pair) == @is_led_by(pair) }

  @standings.filter(each => each.place == 1).map(each => each.card.pair)
}

// Whether these are the cards of just the pairs that compete on `side`.
spec fn are_cards_for(
  side: Side?,
  cards: [Card],
  entries: [ScoredEntry],
  pair_count: Size,
  top: Int,
) -> Bool {
  opaque
  (every card in cards {
    card.pair < pair_count
      and competes(side, entries, card.pair)
      and card.boards == boards_of(card.pair, entries)
      and card.available == top * card.boards.size
  })
    and every pair in 0..pair_count {
      if competes(side, entries, pair) {
        any card in cards { card.pair == pair }
      }
    }
}

// Percentages put two pairs in the order of their averages, however many boards each sat out.
pub proof fn sitting_out_costs_nothing(a: Card, b: Card, top: Int) {
  require a.available == top * a.boards.size, b.available == top * b.boards.size
  claim a.is_behind(b)
    == has_lower_average(own_points(a.pair, a.boards), own_points(b.pair, b.boards))

  (ours, theirs) = (own_points(a.pair, a.boards), own_points(b.pair, b.boards))
  fraction.percentage_is_average(a.total.percent, a.total.points, ours, top)  // Ours is an average.
  fraction.percentage_is_average(b.total.percent, b.total.points, theirs, top)  // So is theirs.
  fraction.percentages_follow_averages(a.total.percent, ours, b.total.percent, theirs, top)
}

proof fn leaders_have_the_best_average(
  field: Field,
  cards: [Card],
  entries: [ScoredEntry],
  pair_count: Size,
  top: Int,
) {
  require are_cards_for(field.side, cards, entries, pair_count, top),
    is_permutation(field.cards(), cards)
  claim every pair: PairIndex {
    field.is_led_by(pair) == leads(field.side, entries, pair_count, pair)
  }

  prove every each in field.standings { cards.has(each.card) }
  prove every card in cards {
    any each in field.standings { each.card == card }
  }

  prove every a in cards {
    every b in cards {
      a.is_behind(b) == has_lower_average(
        own_points(a.pair, boards_of(a.pair, entries)),
        own_points(b.pair, boards_of(b.pair, entries)),
      )
    }
  } by {
    sitting_out_costs_nothing(a, b, top)
  }
}

proof fn splits_by_direction(
  side: Side,
  cards: [Card],
  entries: [ScoredEntry],
  pair_count: Size,
  top: Int,
) {
  require are_cards_for(none, cards, entries, pair_count, top)
  claim are_cards_for(
    side,
    cards.filter(card => card.first_side() == side),
    entries,
    pair_count,
    top,
  )
}

spec fn Field.has_its_share_of(self, cards: [Card]) -> Bool {
  is_permutation(
    @cards(),
    if @side is some(side) { cards.filter(card => card.first_side() == side) } else { cards },
  )
}

proof fn fields_have_the_winners(fields: [Field], cards: [Card], night: Evening, scoring: Scoring) {
  require scoring.score(night.boards) returns _
  require are_cards_for(none, cards, scoring.score(night.boards), night.pairs.size, scoring.top)
  require are_fields_for(night.winners, fields),
    every field in fields { field.has_its_share_of(cards) }
  claim every pair: PairIndex {
    fields.any(field => field.is_led_by(pair)) == wins(night, scoring, pair)
  }

  entries = scoring.score(night.boards)
  if night.winners is :one {
    leaders_have_the_best_average(fields[0], cards, entries, night.pairs.size, scoring.top)
  } else {
    splits_by_direction(:north_south, cards, entries, night.pairs.size, scoring.top)

    // The same goes for the other field.
    splits_by_direction(:east_west, cards, entries, night.pairs.size, scoring.top)
    leaders_have_the_best_average(
      fields[0],
      cards.filter(card => card.first_side() == :north_south),
      entries,
      night.pairs.size,
      scoring.top,
    )
    leaders_have_the_best_average(
      fields[1],
      cards.filter(card => card.first_side() == :east_west),
      entries,
      night.pairs.size,
      scoring.top,
    )
  }
}
