// Each pair's scorecard, and its place.
part first_place, proofs/standings

import ./arithmetic { Arithmetic, Total }
import ./evening { Evening, PairIndex, Side, Winners }
import ./fraction { Fraction, has_lower_average, is_less, is_percentage, is_total }
import ./scoring { Deduction, ScoredEntry, Scoring, Sheet, follows_own_scores }

pub type Card {
  pub readonly pair: PairIndex,
  pub readonly boards: List<ScoredEntry>,
  pub readonly deductions: List<Deduction>,
  pub readonly available: Int,
  pub readonly total: Total,
}
  claim @boards.size > 0
    and @available > 0
    and every scored in @boards { scored.entry.seats(@pair) }

  // The total is exactly the sum of the pair's own points and deductions, and the percentage is
  // exactly that over what was available.
  claim is_total(@total.points, @terms())
  claim is_percentage(@total.percent, @total.points, @available)

spec fn Card.terms(self) -> List<Fraction> { terms_of(@pair, @boards, @deductions) }

spec fn terms_of(
  pair: PairIndex,
  boards: [ScoredEntry],
  deductions: [Deduction],
) -> List<Fraction> {
  own_points(pair, boards) + deductions.map(deduction => deduction.points)
}

spec fn own_points(pair: PairIndex, boards: [ScoredEntry]) -> List<Fraction> {
  boards.map(scored => if scored.entry.north_south == pair {
    scored.north_south
  } else {
    scored.east_west
  })
}

// Python's answer decides the places, so it isn't taken on trust.
fn checked_total(points: [Fraction], available: Int) -> Total {
  claim is_total(result.points, points) and is_percentage(result.percent, result.points, available)

  total = Arithmetic.total(points, available)
  if not total.points.is_total_of(points) { panic("Python's total is the exact sum") }
  if not total.percent.is_percentage_of(total.points, available) {
    panic("Python's percentage is exact")
  }

  total
}

fn Card.first_side(self) -> Side { @boards[0].entry.side_of(@pair) }

fn card_of(pair: PairIndex, sheet: Sheet, top: Int) -> Card? {
  proved require top > 0

  // Sitting out isn't a zero. A pair is measured on its own boards alone, and has no percentage at
  // all if it has none.
  claim (result is none) == not sheet.entries.any(scored => scored.entry.seats(pair))
  claim if result is some(card) {
    card.pair == pair
      and card.boards == boards_of(pair, sheet)
      and card.deductions == deductions_of(pair, sheet)
      and card.available == top * card.boards.size
  }

  boards = sheet.entries.filter(scored => scored.entry.seats(pair))
  if boards.is_empty() { return none }

  deductions = sheet.deductions.filter(deduction => deduction.penalty.pair == pair)
  available = top * boards.size
  var terms = boards.map(scored => scored.points_of(pair))
  terms.append(deductions.map(deduction => deduction.points))
  Card { pair, boards, deductions, available, total: checked_total(terms, available) }
}

fn place_of(percent: Fraction, field: [Fraction]) -> Int {
  claim result == 1 + field.count(other => is_less(percent, other))

  1 + field.count(other => percent.is_below(other))
}

pub data Standing { place: Int, card: Card }

// The pairs that compete for one first place, best first. With two winners, each side has a field.
pub type Field { pub readonly side: Side?, pub readonly standings: List<Standing> }
  // A pair's place is one more than the number of pairs that are ahead of it.
  claim every standing in @standings {
    standing.place == 1 + @standings.count(other => standing.card.is_behind(other.card))
  }

  // Nobody is listed above a pair that's ahead of them.
  claim every lower in 0..@standings.size {
    every upper in 0..lower { not @standings[upper].card.is_behind(@standings[lower].card) }
  }

pub spec fn Card.is_behind(self, other: Card) -> Bool {
  is_less(@total.percent, other.total.percent)
}

spec fn Field.cards(self) -> List<Card> { @standings.map(standing => standing.card) }

fn Field.new(side: Side?, cards: [Card]) -> Field {
  claim result.side == side

  // Every card appears once.
  claim is_permutation(result.cards(), cards)
  claim every each in result.standings { cards.has(each.card) }
  claim every pair: PairIndex {
    result.times_listed(pair) == cards.count(card => card.pair == pair)
  }

  percents = cards.map(card => card.total.percent)
  var standings =
    cards.map(card => Standing { place: place_of(card.total.percent, percents), card })
  spec unsorted = standings
  prove every a in unsorted {
    every b in unsorted {
      if a.card.is_behind(b.card) { b.place < a.place }
    }
  } by {
    places_follow_percentages(b.card.total.percent, a.card.total.percent, percents)
  }

  prove every standing in unsorted {
    standing.place == 1 + unsorted.count(other => standing.card.is_behind(other.card))
  }

  standings.sort_by(standing => standing.place)
  prove every standing in standings {
    standings.count(other => standing.card.is_behind(other.card))
      == unsorted.count(other => standing.card.is_behind(other.card))
  }

  proof permutation_map(standings, unsorted, standing => standing.card)
  prove identical(unsorted.map(standing => standing.card), cards)
  Field { side, standings }
}

pub fn Field.find(self, pair: PairIndex) -> read Standing? {
  @standings.first_where(standing => standing.card.pair == pair)
}

// Whether the card has each of its pair's entries in the evening once, with that pair's points for
// it, and is out of one top for each. It has each of that pair's penalties too, and no other's.
spec fn Card.is_from(self, night: Evening, scoring: Scoring) -> Bool {
  opaque
  @boards.map(scored => scored.entry) == night.entries().filter(entry => entry.seats(@pair))
    and (every scored in @boards {
      any board in night.boards { scoring.credits(board, scored) }
    })
    and @available == scoring.top * @boards.size
    and follows_own_scores(@pair, @boards, scoring.top)
    and @deductions.map(deduction => deduction.penalty)
      == night.penalties.filter(penalty => penalty.pair == @pair)
    and every deduction in @deductions { deduction.is_exact(scoring.top) }
}

spec fn has_played(night: Evening, pair: Int) -> Bool {
  opaque
  any entry in night.entries() { entry.north_south == pair or entry.east_west == pair }
}

spec fn Field.times_listed(self, pair: Int) -> Int {
  @standings.count(each => each.card.pair == pair)
}

spec fn Field.suits(self, card: Card) -> Bool {
  if @side is some(side) { card.boards[0].entry.pair(side) == card.pair } else { true }
}

fn all_cards(night: Evening, scoring: Scoring) -> List<Card> {
  claim every card in result {
    card.pair < night.pairs.size and card.is_from(night, scoring)
  }

  claim every pair in 0..night.pairs.size {
    result.count(card => card.pair == pair) == Int(has_played(night, pair))
  }

  claim scoring.sheet(night) returns _
    and are_cards_for(none, result, scoring.sheet(night), night.pairs.size, scoring.top)

  sheet = scoring.sheet(night)
  spec entries = sheet.entries
  var cards = List<Card>()
  for pair in 0..night.pairs.size {
    invariant every card in cards { card.pair < pair and card.is_from(night, scoring) }
    invariant are_cards_for(none, cards, sheet, pair, scoring.top)
    invariant every earlier in 0..pair {
      cards.count(card => card.pair == earlier) == Int(has_played(night, earlier))
    }

    prove has_played(night, pair) == entries.any(scored => scored.entry.seats(pair))
    prove entries.filter(scored => scored.entry.seats(pair)).map(scored => scored.entry)
      == entries.map(scored => scored.entry).filter(entry => entry.seats(pair))
    prove cards.count(card => card.pair == pair) == 0
    if card_of(pair, sheet, scoring.top) is some(card) {
      prove card.is_from(night, scoring)
      cards.push(card)
    }
  }

  cards
}

spec fn are_fields_for(count: Winners, fields: [Field]) -> Bool {
  match count {
    :one => fields.size == 1 and fields[0].side is none
    :two => fields.size == 2 and fields[0].side == :north_south and fields[1].side == :east_west
  }
}

pub spec fn is_ranking(fields: [Field], night: Evening, scoring: Scoring) -> Bool {
  // A pair that played is listed once, in one field. A pair that didn't is in none.
  lists_each_once = every pair in 0..night.pairs.size {
    fields.sum(field => field.times_listed(pair)) == Int(has_played(night, pair))
  }

  // It's ranked on its own card, and a side's field has only pairs that sat on that side.
  has_own_cards = every field in fields {
    every each in field.standings {
      each.card.pair < night.pairs.size
        and each.card.is_from(night, scoring)
        and field.suits(each.card)
    }
  }

  are_fields_for(night.winners, fields) and lists_each_once and has_own_cards
}

pub fn rank(night: Evening, scoring: Scoring) -> List<Field> {
  claim is_ranking(result, night, scoring)
  claim every pair: PairIndex {
    result.any(field => field.is_led_by(pair)) == wins(night, scoring, pair)
  }

  cards = all_cards(night, scoring)
  fields: List<Field> = match night.winners {
    :one => [Field(none, cards)]
    :two => by_direction(cards)
  }

  proof fields_have_the_winners(fields, cards, night, scoring)
  fields
}

fn by_direction(cards: [Card]) -> List<Field> {
  claim are_fields_for(:two, result)
  claim every pair: PairIndex {
    result.sum(field => field.times_listed(pair)) == cards.count(card => card.pair == pair)
  }

  claim every field in result {
    every each in field.standings { cards.has(each.card) and field.suits(each.card) }
  }

  claim result[0].has_its_share_of(cards) and result[1].has_its_share_of(cards)

  north_south = cards.filter(card => card.first_side() == :north_south)
  east_west = cards.filter(card => card.first_side() == :east_west)

  [Field(:north_south, north_south), Field(:east_west, east_west)]
}
