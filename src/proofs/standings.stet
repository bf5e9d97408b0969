// Lemmas about places, penalties and who wins.
part of standings

// The smallest lead earns a better place, and pairs share a place only if they're exactly level.
pub proof fn places_follow_percentages(a: Fraction, b: Fraction, field: [Fraction]) {
  require field.has(a), field.has(b)
  claim (place_of(a, field) < place_of(b, field)) == is_less(b, a)

  prove every other in field {
    (if is_less(b, a) and is_less(a, other) { is_less(b, other) })
      and (if not is_less(b, a) and is_less(b, other) { is_less(a, other) })
  } by {
    fraction.order_is_transitive(a, b, other)
    fraction.order_is_transitive(b, a, other)
  }

  prove not is_less(a, a)
}

// A pair's total is what its boards come to, less exactly its own penalties and nobody else's.
pub proof fn penalties_cost_their_amounts(
  card: Card,
  night: Evening,
  scoring: Scoring,
  from_boards: Fraction,
) {
  require card.is_from(night, scoring), is_total(from_boards, own_points(card.pair, card.boards))

  spec ours = night.penalties.filter(penalty => penalty.pair == card.pair)
  claim fraction.differs_by(
    card.total.points,
    from_boards,
    ours.sum(penalty => -scoring.top * penalty.amount.units),
    10_000,
  )

  costs = ours.map(penalty => -scoring.top * penalty.amount.units)
  taken = card.deductions.map(deduction => deduction.points)
  prove every at, term in taken {
    term.numerator.value() * 10_000 == costs[at] * term.denominator.value()
  }

  fraction.total_moves_by_more_terms(
    from_boards,
    own_points(card.pair, card.boards),
    card.total.points,
    taken,
    costs,
    10_000,
  )
}

// Percentages put two pairs in the order of their averages, however many boards each sat out.
pub proof fn sitting_out_costs_nothing(a: Card, b: Card, top: Int) {
  require a.available == top * a.boards.size, b.available == top * b.boards.size
  claim a.is_behind(b) == has_lower_average(a.terms(), a.boards.size, b.terms(), b.boards.size)

  // A card is out of one top for each board, so its percentage is its average as a share of a top.
  fraction.percentage_is_average(a.total.percent, a.total.points, a.terms(), a.boards.size, top)

  // The other card has the same top, so dividing by it can't change the averages' order.
  fraction.percentage_is_average(b.total.percent, b.total.points, b.terms(), b.boards.size, top)
  fraction.percentages_follow_averages(
    a.total.percent,
    a.terms(),
    a.boards.size,
    b.total.percent,
    b.terms(),
    b.boards.size,
    top,
  )
}

proof fn fields_have_the_winners(fields: [Field], cards: [Card], night: Evening, scoring: Scoring) {
  require scoring.sheet(night) returns _
  require are_cards_for(none, cards, scoring.sheet(night), night.pairs.size, scoring.top)
  require are_fields_for(night.winners, fields),
    every field in fields { field.has_its_share_of(cards) }
  claim every pair: PairIndex {
    fields.any(field => field.is_led_by(pair)) == wins(night, scoring, pair)
  }

  sheet = scoring.sheet(night)
  if night.winners is :one {
    leaders_have_the_best_average(fields[0], cards, sheet, night.pairs.size, scoring.top)
  } else {
    // Each direction's cards are just those that compete there, so it's like an evening of its own.
    splits_by_direction(:north_south, cards, sheet, night.pairs.size, scoring.top)
    splits_by_direction(:east_west, cards, sheet, night.pairs.size, scoring.top)
    leaders_have_the_best_average(
      fields[0],
      cards.filter(card => card.first_side() == :north_south),
      sheet,
      night.pairs.size,
      scoring.top,
    )
    leaders_have_the_best_average(
      fields[1],
      cards.filter(card => card.first_side() == :east_west),
      sheet,
      night.pairs.size,
      scoring.top,
    )
  }
}

proof fn leaders_have_the_best_average(
  field: Field,
  cards: [Card],
  sheet: Sheet,
  pair_count: Size,
  top: Int,
) {
  require are_cards_for(field.side, cards, sheet, pair_count, top),
    is_permutation(field.cards(), cards)
  claim every pair: PairIndex {
    field.is_led_by(pair) == leads(field.side, sheet, pair_count, pair)
  }

  prove every each in field.standings { cards.has(each.card) }
  prove every card in cards {
    any each in field.standings { each.card == card }
  }

  prove every a in cards {
    every b in cards { a.is_behind(b) == trails(a.pair, b.pair, sheet) }
  } by {
    sitting_out_costs_nothing(a, b, top)
  }
}

proof fn splits_by_direction(side: Side, cards: [Card], sheet: Sheet, pair_count: Size, top: Int) {
  require are_cards_for(none, cards, sheet, pair_count, top)
  claim are_cards_for(side, cards.filter(card => card.first_side() == side), sheet, pair_count, top)
}
