// The evenings that the tests in model_tests/ generate, and the files that they are written as.
import ../what_if { Correction }

// Nine pairs fill at most four tables, so someone always sits out.
pub const pair_count = 9

pub table Contract | score: Int {
  game             | 420
  overtrick        | 450
  reversed         | -420
  down             | -100
  passed           | 0
}

pub type Share = Int where 0 <= it <= 100
pub type Seat = Int where 0 <= it < pair_count
pub type Half = flat(Share) | plus | level | minus

// These weights come after one that makes them up to 100.
pub type SmallWeight = Int where 1 <= it <= 24
pub type LaterWeights = List<SmallWeight> where 1 <= it.size <= 4
pub data Mixture { start: Seat, weights: LaterWeights }
pub type Happening = scored(Contract) | disputed(Contract) | awarded(Half, Half) | weighted(Mixture)
pub data Table { first: Seat, second: Seat, happening: Happening }
pub type Deal = List<Table> where it.size <= 4
pub type FullerDeal = List<Table> where 2 <= it.size <= 4
pub type MoreDeals = List<Deal> where it.size <= 4

pub table Formula | text: Str {
  neuberg         | "neuberg"
  proportional    | "proportional"
  clubs_own       | "expected - 1 + -0.9 * (played - 1 - points)"
  cubic           | "(expected-1) * (1 + (points/(played-1)-1) * (points/(played-1)-1) * (points/(played-1)-1))"
}

pub type Hundredths = Int where 1 <= it <= 10_000
pub data Fine { pair: Seat, amount: Hundredths }
pub type Fines = List<Fine> where it.size <= 3
pub data Club { formula: Formula, has_two_winners: Bool, fines: Fines }

pub data Row {
  board: Int,
  north_south: Int,
  east_west: Int,
  happening: Happening,
  corrected: Int? = none,
}

// With two winners, North-South are the pairs with an even index.
pub fn Club.field_of(self, pair: Int) -> Int {
  if @has_two_winners { pair % 2 } else { 0 }
}

// Takes the chosen one of the free pairs that may sit in this direction, which is 0 or 1.
fn take_seat(club: Club, edit free: List<Int>, direction: Int, chosen: Seat) -> Int {
  allowed = free.filter(pair => club.field_of(pair) == club.field_of(direction))
  seated = allowed[chosen % allowed.size]
  free.retain(pair => pair != seated)
  seated
}

pub fn seat(club: Club, deals: [Deal]) -> List<Row> {
  var rows = List<Row>()
  for board, deal in deals {
    var free: List<Int> = List.filled_by(pair_count, pair => pair)
    for chosen in deal {
      north_south = take_seat(club, edit free, 0, chosen.first)
      east_west = take_seat(club, edit free, 1, chosen.second)
      rows.push(Row { board, north_south, east_west, happening: chosen.happening })
    }
  }

  rows
}

// A short evening with many disputes, so that corrections often matter only together.
pub data Tussle { first: Seat, second: Seat, contract: Contract, is_disputed: Bool }
pub type CloseDeal = [Tussle; 3]
pub type CloseDeals = [CloseDeal; 3]

pub fn close_rows(club: Club, deals: CloseDeals) -> List<Row> {
  seat(club, deals.map(deal => deal.map(each => Table {
    first: each.first,
    second: each.second,
    happening: if each.is_disputed { :disputed(each.contract) } else { :scored(each.contract) },
  })))
}

pub fn rows_of(pair: Int, rows: [Row]) -> List<Row> {
  rows.filter(row => row.north_south == pair or row.east_west == pair)
}

// North-South can't score 430 when they're vulnerable, but on board 2 it goes with 420 to make a
// line that's wholly from the wrong side.
fn alternative(board: Int, contract: Contract) -> Int {
  if board is 1 | 3 or (board == 2 and contract is :game) { 430 } else { 400 }
}

// Returns each weight and score, and nothing for an award.
pub fn scores_in(row: Row) -> List<(Int, Int)> {
  match row.happening {
    :scored(contract) | :disputed(contract) => [(100, row.corrected else contract.score)]
    :awarded(_, _) => []
    :weighted(mixture) => {
      // A game is worth 200 more to a side that's vulnerable.
      ours = if row.board + 1 is 2 | 4 | 5 | 7 { 200 } else { 0 }
      theirs = if row.board + 1 is 3 | 4 | 6 | 7 { 200 } else { 0 }
      possible = [420 + ours, -100, 450 + ours, -420 - theirs, 0]
      later = mixture.weights.map(weight => Int(weight))
      weights = [100 - later.sum()] + later
      List.filled_by(weights.size, at => (weights[at], possible[(mixture.start + at) % 5]))
    }
  }
}

pub fn file_lines(club: Club, rows: [Row]) -> List<Text> {
  var lines: List<Text> = [
    "scale {club.formula.text}",
    if club.has_two_winners { "winners 2" } else { "winners 1" },
  ]
  for at, row in rows {
    if at == 0 or rows[at - 1].board != row.board { lines.push("board {row.board + 1}") }
    lines.push(result_line(row))
  }

  for fine in club.fines {
    if not rows_of(fine.pair, rows).is_empty() {
      lines.push("penalty {fine.pair + 1} {two_places(fine.amount, 100)}%")
    }
  }

  lines
}

pub fn result_line(row: Row) -> Text {
  "{row.north_south + 1} {row.east_west + 1} " + match row.happening {
    :scored(contract) => "{contract.score}"
    :disputed(contract) => "{contract.score} disputed {alternative(row.board + 1, contract)}"
    :awarded(first, second) => "{half_text(first)} {half_text(second)}"
    :weighted(_) =>
      "weighted " + scores_in(row).map(((weight, score)) => "{weight}% {score}").join(" ")
  }
}

pub fn half_text(half: Half) -> Text {
  match half {
    :flat(share) => "{share}%"
    :plus => "A+"
    :level => "A"
    :minus => "A-"
  }
}

// Returns a quotient to two places, with halves rounded to even.
pub fn two_places(numerator: Int, denominator: Int) -> Text {
  hundredths = numerator.mul_div(100, denominator, :half_even) else panic("the numbers are small")
  sign = if hundredths < 0 { "-" } else { "" }
  "{sign}{hundredths.abs() / 100}.{(hundredths.abs() % 100).zero_pad(2)}"
}

pub fn edited(lines: [Text], corrections: [Correction]) -> List<Text> {
  var changed: List<Text> = lines
  for correction in corrections {
    at = correction.line - pair_count - 1
    words = lines[at].words().list()
    changed[at] = "{words[0]} {words[1]} {correction.score}"
  }

  changed
}
