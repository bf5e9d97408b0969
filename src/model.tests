// Compares generated evenings with a plain model, which shares no code with the program.
import ./fraction { Fraction }
import ./helpers { evening_of }
import ./queries
import ./scoring { Scoring }
import ./standings { Field }
import ./what_if

// Nine pairs fill at most four tables, so someone always sits out.
const pair_count = 9

// The model counts in parts of a point, which make every award and scaled score a whole number.
const parts = 1200

table Contract | score: Int {
  game         | 420
  overtrick    | 450
  reversed     | -420
  down         | -100
  passed       | 0
}

type Share = Int where 0 <= it <= 100
type Seat = Int where 0 <= it < pair_count
type Happening = scored(Contract) | disputed(Contract) | awarded(Share, Share)
data Table { first: Seat, second: Seat, happening: Happening }
type Deal = List<Table> where it.size <= 4
type FullerDeal = List<Table> where 2 <= it.size <= 4
type MoreDeals = List<Deal> where it.size <= 4

data Row { board: Int, north_south: Int, east_west: Int, happening: Happening }

fn seat(deals: [Deal]) -> List<Row> {
  var rows = List<Row>()
  for board, deal in deals {
    var free: List<Int> = List.filled_by(pair_count, pair => pair)
    for chosen in deal {
      north_south = free.remove(chosen.first % free.size)
      east_west = free.remove(chosen.second % free.size)
      rows.push(Row { board, north_south, east_west, happening: chosen.happening })
    }
  }

  rows
}

fn file_lines(rows: [Row]) -> List<Text> {
  var lines: List<Text> = ["scale neuberg"]
  for at, row in rows {
    if at == 0 or rows[at - 1].board != row.board { lines.push("board {row.board + 1}") }
    lines.push(
      "{row.north_south + 1} {row.east_west + 1} " + match row.happening {
        :scored(contract) => "{contract.score}"
        :disputed(contract) => "{contract.score} disputed 430"
        :awarded(first, second) => "{first}% {second}%"
      }
    )
  }

  lines
}

fn score_in(row: Row) -> Int? {
  match row.happening {
    :scored(contract) | :disputed(contract) => contract.score
    :awarded(_, _) => none
  }
}

// Returns the parts that a pair earned, and those that it could have.
fn model_total(rows: [Row], pair: Int) -> (Int, Int) {
  tables = rows.map(row => rows.count(other => other.board == row.board)).max()
    else panic("there are rows")
  top = 2 * (tables - 1) * parts
  var earned = 0, available = 0
  for row in rows.filter(each => each.north_south == pair or each.east_west == pair) {
    sign = if row.north_south == pair { 1 } else { -1 }
    available += top
    if row.happening is :awarded(first, second) {
      earned += top * (if sign == 1 { first } else { second }) / 100
    }

    ours = score_in(row) else continue
    room = rows.filter(other => other.board == row.board).filter_map(other => score_in(other))

    // Neuberg's idea is to count each score, our own included, as if it came up more often.
    earned += room.sum(other => 1 + (sign * (ours - other)).sign()) * parts * tables / room.size
      - parts
  }

  (earned, available)
}

data Placing { pair: Int, place: Int, percent: Fraction }

fn model_placings(rows: [Row]) -> List<Placing> {
  totals = List.filled_by(pair_count, pair => model_total(rows, pair))
  var found = List<Placing>()
  for pair, (earned, available) in totals {
    if available == 0 { continue }
    ahead = totals.count(other => other.0 * available > earned * other.1)
    common = (100 * earned).gcd(available)
    found.push(Placing {
      pair,
      place: ahead + 1,
      percent: Fraction(100 * earned / common, available / common),
    })
  }

  found.sorted_by(placing => placing.place)
}

fn placings(fields: [Field]) -> List<Placing> {
  fields[0].standings.map(each => Placing {
    pair: each.card.pair,
    place: each.place,
    percent: each.card.total.percent,
  })
}

fn real_placings(lines: [Text]) -> List<Placing> {
  night = evening_of(pair_count, lines.join(";"))
  placings(standings.rank(night, Scoring(night)))
}

test "the standings match the model's, whatever is queried" (first: FullerDeal, more: MoreDeals) {
  rows = seat(more + [first])
  expect real_placings(file_lines(rows)) == model_placings(rows)
}

test "a correction's effect is what editing the file does" (first: FullerDeal, second: Deal) {
  lines = file_lines(seat([first, second]))
  night = evening_of(pair_count, lines.join(";"))
  for effect in what_if.effects(night, Scoring(night), queries.find(night)) {
    expect placings(effect.fields) == real_placings(edited(lines, [effect.correction]))

    before = if effect.influence is :decides(after, _) { edited(lines, after) } else { lines }
    changes_winners = winners_in(before) != winners_in(edited(before, [effect.correction]))
    expect changes_winners == (effect.influence is :decides(_, _))
  }
}

fn edited(lines: [Text], corrections: [what_if.Correction]) -> List<Text> {
  var changed: List<Text> = lines
  for correction in corrections {
    at = correction.line - pair_count - 1
    words = lines[at].words().list()
    changed[at] = "{words[0]} {words[1]} {correction.score}"
  }

  changed
}

fn winners_in(lines: [Text]) -> List<Int> {
  real_placings(lines).filter(placing => placing.place == 1).map(placing => placing.pair)
}
