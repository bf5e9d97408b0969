// A plain model of the scoring, the winners and the words for them. It shares no logic with the
// program, and must be kept that way, or one slip would change both.
import ../fraction { Fraction }
import ../what_if { Correction }
import ./generators {
  Club, Fine, Formula, Half, Row, file_lines, half_text, pair_count, rows_of, scores_in, two_places,
}

// The model counts in units so small that every award and scaled score is a whole number.
// That takes 10,000 for two weights, 120 for a formula and 60 for the mean of up to five boards.
pub const units_per_point = 10_000 * 120 * 60

// A score gets half the top, and its `lead`: a point for each score that it beats, less one for
// each that beats it. A formula only says how much that lead is worth on a short board.
fn scaled_lead(formula: Formula, lead: Int, scores: Int, tables: Int) -> Int {
  if scores == tables or scores == 1 { return lead }

  match formula {
    :neuberg => lead * tables / scores
    :proportional => lead * (tables - 1) / (scores - 1)
    :clubs_own => lead * 9 / 10
    :cubic => {
      // Only this one bends, so only here does the line between two whole leads matter.
      below = lead.floor_div(units_per_point)
      cubed = below.pow(3) * units_per_point
        + ((below + 1).pow(3) - below.pow(3)) * (lead - below * units_per_point)
      cubed * (tables - 1) / (scores - 1).pow(3)
    }
  }
}

fn most_tables(rows: [Row]) -> Int {
  rows.map(row => rows.count(other => other.board == row.board)).max() else panic("there are rows")
}

fn model_top(rows: [Row]) -> Int { 2 * (most_tables(rows) - 1) * units_per_point }

// Returns the units that one of the pairs in `row` earned there.
fn model_points(club: Club, rows: [Row], row: Row, pair: Int) -> Int {
  sign = if row.north_south == pair { 1 } else { -1 }
  if row.happening is :awarded(first, second) {
    return model_award(club, rows, if sign == 1 { first } else { second }, pair)
  }

  var lead = 0, scores = 1
  for other in rows {
    if other.board != row.board or other == row or other.happening is :awarded(_, _) { continue }

    scores += 1
    for (our_weight, ours) in scores_in(row) {
      for (their_weight, theirs) in scores_in(other) {
        lead += (sign * (ours - theirs)).sign() * units_per_point * our_weight * their_weight
          / 10_000
      }
    }
  }

  model_top(rows) / 2 + scaled_lead(club.formula, lead, scores, most_tables(rows))
}

fn model_award(club: Club, rows: [Row], half: Half, pair: Int) -> Int {
  one_percent = model_top(rows) / 100
  scored = rows_of(pair, rows).filter(row => row.happening is not :awarded(_, _))
  own = if scored.is_empty() {
    50 * one_percent
  } else {
    scored.sum(row => model_points(club, rows, row, pair)) / scored.size
  }

  match half {
    :flat(share) => share * one_percent
    :plus => max(60 * one_percent, own)
    :level => 50 * one_percent
    :minus => min(40 * one_percent, own)
  }
}

fn model_cost(rows: [Row], fine: Fine) -> Int { model_top(rows) * fine.amount / 10_000 }

// Returns the units that a pair earned, and those that it could have.
pub fn model_total(club: Club, rows: [Row], pair: Int) -> (Int, Int) {
  own = rows_of(pair, rows)
  lost = club.fines.filter(fine => fine.pair == pair).sum(fine => model_cost(rows, fine))
  (own.sum(row => model_points(club, rows, row, pair)) - lost, own.size * model_top(rows))
}

pub data Placing { field: Int, pair: Int, place: Int, percent: Fraction }

pub fn model_placings(club: Club, rows: [Row]) -> List<Placing> {
  totals = List.filled_by(pair_count, pair => model_total(club, rows, pair))
  var found = List<Placing>()
  for pair, (earned, available) in totals {
    if available == 0 { continue }

    field = club.field_of(pair)
    var place = 1
    for rival, (theirs, out_of) in totals {
      if out_of > 0 and club.field_of(rival) == field and theirs * available > earned * out_of {
        place += 1
      }
    }

    common = (100 * earned).gcd(available)
    percent = Fraction(100 * earned / common, available / common)
    found.push(Placing { field, pair, place, percent })
  }

  found.sorted_by(placing => (placing.field, placing.place))
}

// A set of corrections is a number, in which bit n is set if the nth correction is made.
pub fn is_made(set: Int, index: Size) -> Bool { set / 2.pow(index) % 2 == 1 }

pub fn corrected_rows(club: Club, rows: [Row], corrections: [Correction]) -> List<Row> {
  lines = file_lines(club, rows)
  var corrected: List<Row> = rows
  for correction in corrections {
    // Each result above this one is a line that starts with a digit.
    at = lines[..correction.line - pair_count - 1].count(line => line[0].is_digit())
    corrected[at].corrected = correction.score
  }

  corrected
}

// Each line is left as it is, or gets one of its corrections.
pub fn combination_count(corrections: [Correction]) -> Int {
  var count = 1
  for line in Set.of(corrections.map(correction => correction.line)) {
    count *= 1 + corrections.count(correction => correction.line == line)
  }

  count
}

// Returns the model's winners for each set of up to `most` corrections, all for different lines.
pub fn winners_by_set(
  club: Club,
  rows: [Row],
  corrections: [Correction],
  most: Int,
) -> Map<Int, List<Int>> {
  var sets: List<(Int, List<Correction>)> = [(0, [])]
  for index, next in corrections {
    larger = sets
      .filter(((_, made)) => made.size < most and made.all(each => each.line != next.line))
      .map(((set, made)) => (set + 2.pow(index), made + [next]))
    sets.append(larger)
  }

  Map.of(
    sets,
    ((set, made)) => (
      set,
      model_placings(club, corrected_rows(club, rows, made))
        .filter(each => each.place == 1)
        .map(each => each.pair),
    ),
  )
}

// Returns the lines that have a correction which changes the winners, alone or after others. With
// more than 1,024 combinations, the program can't rule that out for any.
pub fn lines_that_matter(club: Club, rows: [Row], corrections: [Correction]) -> List<Size> {
  if combination_count(corrections) > 1024 { return corrections.map(correction => correction.line) }

  winners = winners_by_set(club, rows, corrections, corrections.size)
  var found = List<Size>()
  for index, correction in corrections {
    if winners.any((set, pairs) => is_made(set, index) and pairs != winners[set - 2.pow(index)]) {
      found.push(correction.line)
    }
  }

  found
}

// Returns the lines with an undisputed score that only the other side can make. On boards 1 to 3,
// that's 420 for a side that's vulnerable.
pub fn lines_for_the_other_side(lines: [Text]) -> List<Size> {
  var found = List<Size>(), board = ""
  for at, line in lines {
    words = line.words().list()
    if words is ["board", number] { board = number }
    if words is [_, _, score]
        and ((board == "2" and score == "420") or (board == "3" and score == "-420")) {
      found.push(pair_count + at + 1)
    }
  }

  found
}

pub fn model_place(placing: Placing, all: [Placing]) -> Text {
  level = all.count(other => other.field == placing.field and other.place == placing.place)
  "{placing.place}" + if level > 1 { "=" } else { "" }
}

pub fn model_percent(club: Club, rows: [Row], pair: Int) -> Text {
  (earned, available) = model_total(club, rows, pair)
  two_places(100 * earned, available)
}

pub fn penalty_line(rows: [Row], fine: Fine) -> Text {
  amount = two_places(fine.amount, 100).without_trailing_zeros()
  "Penalty of {amount}% of a top: {two_places(-model_cost(rows, fine), units_per_point)}\n"
}

fn signed(score: Int) -> Text {
  if score == 0 { "pass" } else { "{if score > 0 { "+" } else { "-" }}{score.abs()}" }
}

pub fn card_row(club: Club, rows: [Row], row: Row, pair: Int) -> Text {
  sign = if row.north_south == pair { 1 } else { -1 }
  opponents = row.north_south + row.east_west - pair + 1
  outcome: Text = match row.happening {
    :awarded(first, second) => half_text(if sign == 1 { first } else { second })
    :scored(contract) | :disputed(contract) => signed(sign * contract.score)
    :weighted(_) =>
      scores_in(row).map(((weight, score)) => "{weight}% {signed(sign * score)}").join(", ")
  }

  seats = "{if sign == 1 { "N-S" } else { "E-W" }} Pair {opponents} (pair {opponents})"
  "{row.board + 1} {seats} {outcome} {two_places(model_points(club, rows, row, pair), units_per_point)}"
}

pub fn announcement(club: Club, winners: [Int]) -> Text {
  named = List.filled_by(
    2,
    field => winners
      .filter(pair => club.field_of(pair) == field)
      .map(pair => "Pair {pair + 1} (pair {pair + 1})")
      .join(" and "),
  )
  if club.has_two_winners {
    "{named[0]} for North-South, and {named[1]} for East-West"
  } else {
    named[0]
  }
}
