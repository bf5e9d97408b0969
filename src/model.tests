// Compares generated evenings with a plain model, which shares no code with the program.
import ./evening { Evening, PairIndex }
import ./fraction { Fraction }
import ./helpers { complaint, evening_of, numbered_pairs }
import ./queries { Query }
import ./report
import ./scoring { Scoring }
import ./standings { Field }
import ./what_if { Correction, Effect }

// Nine pairs fill at most four tables, so someone always sits out.
const pair_count = 9

// The model counts in parts of a point, which make every award and scaled score a whole number.
// That takes 10,000 for two weights, 120 for a formula and 60 for the mean of up to five boards.
const parts = 10_000 * 120 * 60

table Contract | score: Int {
  game         | 420
  overtrick    | 450
  reversed     | -420
  down         | -100
  passed       | 0
}

type Share = Int where 0 <= it <= 100
type Seat = Int where 0 <= it < pair_count
type Half = flat(Share) | plus | level | minus

// These weights come after one that makes them up to 100.
type SmallWeight = Int where 1 <= it <= 24
type LaterWeights = List<SmallWeight> where 1 <= it.size <= 4
data Mixture { start: Seat, weights: LaterWeights }
type Happening = scored(Contract) | disputed(Contract) | awarded(Half, Half) | weighted(Mixture)
data Table { first: Seat, second: Seat, happening: Happening }
type Deal = List<Table> where it.size <= 4
type FullerDeal = List<Table> where 2 <= it.size <= 4
type MoreDeals = List<Deal> where it.size <= 4

table Formula  | text: Str {
  neuberg      | "neuberg"
  proportional | "proportional"
  clubs_own    | "expected - 1 + -0.9 * (played - 1 - points)"
  cubic        | "(expected-1) * (1 + (points/(played-1)-1) * (points/(played-1)-1) * (points/(played-1)-1))"
}

type Hundredths = Int where 1 <= it <= 10_000
data Fine { pair: Seat, amount: Hundredths }
type Fines = List<Fine> where it.size <= 3
data Club { formula: Formula, has_two_winners: Bool, fines: Fines }

data Row {
  board: Int,
  north_south: Int,
  east_west: Int,
  happening: Happening,
  corrected: Int? = none,
}

// With two winners, North-South are the pairs with an even index.
fn Club.field_of(self, pair: Int) -> Int {
  if @has_two_winners { pair % 2 } else { 0 }
}

// Takes the chosen one of the free pairs that may sit in this direction, which is 0 or 1.
fn take_seat(club: Club, edit free: List<Int>, direction: Int, chosen: Seat) -> Int {
  allowed = free.filter(pair => club.field_of(pair) == club.field_of(direction))
  seated = allowed[chosen % allowed.size]
  free.retain(pair => pair != seated)
  seated
}

fn seat(club: Club, deals: [Deal]) -> List<Row> {
  var rows = List<Row>()
  for board, deal in deals {
    var free: List<Int> = List.filled_by(pair_count, pair => pair)
    for chosen in deal {
      north_south = take_seat(club, edit free, 0, chosen.first)
      east_west = take_seat(club, edit free, 1, chosen.second)
      rows.push(Row { board, north_south, east_west, happening: chosen.happening })
    }
  }

  rows
}

// North-South can't score 430 when they're vulnerable, but on board 2 it goes with 420 to make a
// line that's wholly from the wrong side.
fn alternative(board: Int, contract: Contract) -> Int {
  if board is 1 | 3 or (board == 2 and contract is :game) { 430 } else { 400 }
}

fn file_lines(club: Club, rows: [Row]) -> List<Text> {
  var lines: List<Text> = [
    "scale {club.formula.text}",
    if club.has_two_winners { "winners 2" } else { "winners 1" },
  ]
  for at, row in rows {
    if at == 0 or rows[at - 1].board != row.board { lines.push("board {row.board + 1}") }
    lines.push(result_line(row))
  }

  for fine in club.fines {
    if not rows_of(fine.pair, rows).is_empty() {
      lines.push("penalty {fine.pair + 1} {two_places(fine.amount, 100)}%")
    }
  }

  lines
}

fn result_line(row: Row) -> Text {
  "{row.north_south + 1} {row.east_west + 1} " + match row.happening {
    :scored(contract) => "{contract.score}"
    :disputed(contract) => "{contract.score} disputed {alternative(row.board + 1, contract)}"
    :awarded(first, second) => "{half_text(first)} {half_text(second)}"
    :weighted(_) =>
      "weighted " + scores_in(row).map(((weight, score)) => "{weight}% {score}").join(" ")
  }
}

fn half_text(half: Half) -> Text {
  match half {
    :flat(share) => "{share}%"
    :plus => "A+"
    :level => "A"
    :minus => "A-"
  }
}

// Returns each weight and score, and nothing for an award.
fn scores_in(row: Row) -> List<(Int, Int)> {
  match row.happening {
    :scored(contract) | :disputed(contract) => [(100, row.corrected else contract.score)]
    :awarded(_, _) => []
    :weighted(mixture) => {
      // A game is worth 200 more to a side that's vulnerable.
      ours = if row.board + 1 is 2 | 4 | 5 | 7 { 200 } else { 0 }
      theirs = if row.board + 1 is 3 | 4 | 6 | 7 { 200 } else { 0 }
      possible = [420 + ours, -100, 450 + ours, -420 - theirs, 0]
      later = mixture.weights.map(weight => Int(weight))
      weights = [100 - later.sum()] + later
      List.filled_by(weights.size, at => (weights[at], possible[(mixture.start + at) % 5]))
    }
  }
}

// A score gets half the top, and its `lead`: a point for each score that it beats, less one for
// each that beats it. A formula only says how much that lead is worth on a short board.
fn scaled_lead(formula: Formula, lead: Int, scores: Int, tables: Int) -> Int {
  if scores == tables or scores == 1 { return lead }

  match formula {
    :neuberg => lead * tables / scores
    :proportional => lead * (tables - 1) / (scores - 1)
    :clubs_own => lead * 9 / 10
    :cubic => {
      // Only this one bends, so only here does the line between two whole leads matter.
      below = lead.floor_div(parts)
      cubed = below.pow(3) * parts + ((below + 1).pow(3) - below.pow(3)) * (lead - below * parts)
      cubed * (tables - 1) / (scores - 1).pow(3)
    }
  }
}

fn rows_of(pair: Int, rows: [Row]) -> List<Row> {
  rows.filter(row => row.north_south == pair or row.east_west == pair)
}

fn most_tables(rows: [Row]) -> Int {
  rows.map(row => rows.count(other => other.board == row.board)).max() else panic("there are rows")
}

fn model_top(rows: [Row]) -> Int { 2 * (most_tables(rows) - 1) * parts }

// Returns the parts that one of the pairs in `row` earned there.
fn model_points(club: Club, rows: [Row], row: Row, pair: Int) -> Int {
  sign = if row.north_south == pair { 1 } else { -1 }
  if row.happening is :awarded(first, second) {
    return model_award(club, rows, if sign == 1 { first } else { second }, pair)
  }

  var lead = 0, scores = 1
  for other in rows {
    if other.board != row.board or other == row or other.happening is :awarded(_, _) { continue }

    scores += 1
    for (our_weight, ours) in scores_in(row) {
      for (their_weight, theirs) in scores_in(other) {
        lead += (sign * (ours - theirs)).sign() * parts * our_weight * their_weight / 10_000
      }
    }
  }

  model_top(rows) / 2 + scaled_lead(club.formula, lead, scores, most_tables(rows))
}

fn model_award(club: Club, rows: [Row], half: Half, pair: Int) -> Int {
  one_percent = model_top(rows) / 100
  scored = rows_of(pair, rows).filter(row => row.happening is not :awarded(_, _))
  own = if scored.is_empty() {
    50 * one_percent
  } else {
    scored.sum(row => model_points(club, rows, row, pair)) / scored.size
  }

  match half {
    :flat(share) => share * one_percent
    :plus => max(60 * one_percent, own)
    :level => 50 * one_percent
    :minus => min(40 * one_percent, own)
  }
}

fn model_cost(rows: [Row], fine: Fine) -> Int { model_top(rows) * fine.amount / 10_000 }

// Returns the parts that a pair earned, and those that it could have.
fn model_total(club: Club, rows: [Row], pair: Int) -> (Int, Int) {
  own = rows_of(pair, rows)
  lost = club.fines.filter(fine => fine.pair == pair).sum(fine => model_cost(rows, fine))
  (own.sum(row => model_points(club, rows, row, pair)) - lost, own.size * model_top(rows))
}

data Placing { field: Int, pair: Int, place: Int, percent: Fraction }

fn model_placings(club: Club, rows: [Row]) -> List<Placing> {
  totals = List.filled_by(pair_count, pair => model_total(club, rows, pair))
  var found = List<Placing>()
  for pair, (earned, available) in totals {
    if available == 0 { continue }

    field = club.field_of(pair)
    var place = 1
    for rival, (theirs, out_of) in totals {
      if out_of > 0 and club.field_of(rival) == field and theirs * available > earned * out_of {
        place += 1
      }
    }

    common = (100 * earned).gcd(available)
    percent = Fraction(100 * earned / common, available / common)
    found.push(Placing { field, pair, place, percent })
  }

  found.sorted_by(placing => (placing.field, placing.place))
}

fn placings(fields: [Field]) -> List<Placing> {
  fields.flat_map(field => field.standings.map(each => Placing {
    field: if field.side == :east_west { 1 } else { 0 },
    pair: each.card.pair,
    place: each.place,
    percent: each.card.total.percent,
  }))
}

// What the program makes of a file, as far as its queries.
data Run { night: Evening, scoring: Scoring, fields: List<Field>, queried: List<Query> }

fn Run.new(lines: [Text]) -> Run {
  night = evening_of(pair_count, lines.join(";"))
  scoring = Scoring(night)
  fields = standings.rank(night, scoring)
  queried = queries.find(night)
  Run { night, scoring, fields, queried }
}

// With no `limit`, the search has the program's own.
fn Run.effects(self, limit: u8? = none) -> List<Effect> {
  most = limit else return what_if.effects(@night, @scoring, @queried)
  what_if.effects(@night, @scoring, @queried, most)
}

fn Run.standings_page(self) -> Text {
  report.standings_page(@night, @scoring.top, @fields, @queried)
}

fn Run.card(self, pair: PairIndex) -> Text { report.cards_page(@night, @fields, @queried, [pair]) }

fn Run.queries_page(self, effects: [Effect]) -> Text {
  report.queries_page(@night, @fields, @queried, effects)
}

fn Run.shortlist_page(self, effects: [Effect]) -> Text {
  report.shortlist_page(@night, @fields, @queried, effects)
}

fn real_placings(lines: [Text]) -> List<Placing> { placings(Run(lines).fields) }

test "the standings match the model's, whatever is queried" (
  club: Club,
  first: FullerDeal,
  more: MoreDeals,
) {
  rows = seat(club, more + [first])
  expect real_placings(file_lines(club, rows)) == model_placings(club, rows)
}

test "a correction's effect is what editing the file does" (
  club: Club,
  first: FullerDeal,
  second: Deal,
) {
  lines = file_lines(club, seat(club, [first, second]))
  for effect in Run(lines).effects() {
    expect placings(effect.fields) == real_placings(edited(lines, [effect.correction]))

    before = if effect.influence is :decides(after, _) { edited(lines, after) } else { lines }
    changes_winners = winners_in(before) != winners_in(edited(before, [effect.correction]))
    expect changes_winners == (effect.influence is :decides(_, _))
  }
}

// Returns the corrections that are tried, and the doubts that the queries page raises by itself.
fn doubts(lines: [Text]) -> (List<Correction>, List<Text>) {
  run = Run(lines)
  effects = run.effects(limit: 0)
  page = run.queries_page(effects)
  raised =
    page.lines().filter(line => line.starts_with("Wrong side?") or line.starts_with("Neither side"))
  (effects.map(effect => effect.correction), raised.map(line => line.cut(',').0.cut('.').0))
}

test "a dispute hides no doubt about a score, and takes away no correction" (
  club: Club,
  first: FullerDeal,
  more: MoreDeals,
) {
  lines = file_lines(club, seat(club, more + [first]))
  (tried, raised) = doubts(lines)
  (tried_anyway, raised_anyway) = doubts(lines.map(line => line.cut_text(" disputed").0))
  expect raised == raised_anyway
  expect tried_anyway.all(correction => tried.has(correction))
}

fn edited(lines: [Text], corrections: [Correction]) -> List<Text> {
  var changed: List<Text> = lines
  for correction in corrections {
    at = correction.line - pair_count - 1
    words = lines[at].words().list()
    changed[at] = "{words[0]} {words[1]} {correction.score}"
  }

  changed
}

fn winners_in(lines: [Text]) -> List<Int> {
  real_placings(lines).filter(placing => placing.place == 1).map(placing => placing.pair)
}

// A short evening with many disputes, so that corrections often matter only together.
data Tussle { first: Seat, second: Seat, contract: Contract, is_disputed: Bool }
type CloseDeal = [Tussle; 3]
type CloseDeals = [CloseDeal; 3]

fn close_rows(club: Club, deals: CloseDeals) -> List<Row> {
  seat(club, deals.map(deal => deal.map(each => Table {
    first: each.first,
    second: each.second,
    happening: if each.is_disputed { :disputed(each.contract) } else { :scored(each.contract) },
  })))
}

// A set of corrections is a number, in which bit n is set if the nth correction is made.
fn is_made(set: Int, index: Size) -> Bool { set / 2.pow(index) % 2 == 1 }

fn corrected_rows(club: Club, rows: [Row], corrections: [Correction]) -> List<Row> {
  lines = file_lines(club, rows)
  var corrected: List<Row> = rows
  for correction in corrections {
    // Each result above this one is a line that starts with a digit.
    at = lines[..correction.line - pair_count - 1].count(line => line[0].is_digit())
    corrected[at].corrected = correction.score
  }

  corrected
}

// Each line is left as it is, or gets one of its corrections.
fn combination_count(corrections: [Correction]) -> Int {
  var count = 1
  for line in Set.of(corrections.map(correction => correction.line)) {
    count *= 1 + corrections.count(correction => correction.line == line)
  }

  count
}

// Returns the model's winners for each set of up to `most` corrections, all for different lines.
fn winners_by_set(
  club: Club,
  rows: [Row],
  corrections: [Correction],
  most: Int,
) -> Map<Int, List<Int>> {
  var sets: List<(Int, List<Correction>)> = [(0, [])]
  for index, next in corrections {
    larger = sets
      .filter(((_, made)) => made.size < most and made.all(each => each.line != next.line))
      .map(((set, made)) => (set + 2.pow(index), made + [next]))
    sets.append(larger)
  }

  Map.of(
    sets,
    ((set, made)) => (
      set,
      model_placings(club, corrected_rows(club, rows, made))
        .filter(each => each.place == 1)
        .map(each => each.pair),
    ),
  )
}

test "each verdict holds for every combination of corrections" (
  club: Club,
  deals: CloseDeals,
  cut_short: u8?,
) {
  check_verdicts(club, close_rows(club, deals), cut_short)
}

test "each verdict holds among rulings too" (
  club: Club,
  first: FullerDeal,
  second: Deal,
  third: Deal,
) {
  check_verdicts(club, seat(club, [first, second, third]), none)
}

fn check_verdicts(club: Club, rows: [Row], cut_short: u8?) {
  effects = Run(file_lines(club, rows)).effects(cut_short)
  corrections = effects.map(effect => effect.correction)
  most_at_once = effects.map(effect => match effect.influence {
    :cannot_decide | :waits_for(_) => corrections.size
    :decides(after, _) => after.size + 1
    :unknown(others_tried) => others_tried + 1
  })

  winners = winners_by_set(club, rows, corrections, most_at_once.max() else 0)
  for index, effect in effects {
    bit = 2.pow(index)
    deciding = winners.keys().filter(
      set => not is_made(set, index)
        and winners.has(set + bit)
        and winners[set] != winners[set + bit]
    )
    fewest_others = deciding.map(set => Int(u64(set).count_ones())).min()

    match effect.influence {
      :cannot_decide => expect deciding == []
      :waits_for(_) => expect false  // On boards 1 to 3, some side can make each of these scores.
      :decides(after, then) => {
        set = after.sum(other => 2.pow(corrections.find(other) else panic("it's a correction")))
        expect deciding.has(set) and after.size == fewest_others
        expect winners[set + bit] == then.map(pair => Int(pair))
      }
      :unknown(others_tried) => {
        expect (cut_short.map(limit => Int(limit)) else 1024) < combination_count(corrections)
        expect deciding.all(set => u64(set).count_ones() > others_tried)
      }
    }
  }
}

// Returns a quotient to two places, with halves rounded to even.
fn two_places(numerator: Int, denominator: Int) -> Text {
  hundredths = numerator.mul_div(100, denominator, :half_even) else panic("the numbers are small")
  sign = if hundredths < 0 { "-" } else { "" }
  "{sign}{hundredths.abs() / 100}.{(hundredths.abs() % 100).zero_pad(2)}"
}

fn model_place(placing: Placing, all: [Placing]) -> Text {
  level = all.count(other => other.field == placing.field and other.place == placing.place)
  "{placing.place}" + if level > 1 { "=" } else { "" }
}

fn model_percent(club: Club, rows: [Row], pair: Int) -> Text {
  (earned, available) = model_total(club, rows, pair)
  two_places(100 * earned, available)
}

// Returns the rows of a page's tables, with one space between words and without any note at the
// end.
fn table_rows(page: Str) -> List<Text> {
  page.lines()
    .map(line => line.cut_text("exactly").0.trim_suffix("queried").words().list().join(" "))
    .filter(line => line.contains(" Pair ") and line[0].is_digit())
}

test "the printed standings and scorecards are the model's" (
  club: Club,
  first: FullerDeal,
  more: MoreDeals,
) {
  rows = seat(club, more + [first])
  run = Run(file_lines(club, rows))

  all = model_placings(club, rows)
  var standings_rows = List<Text>()
  for placing in all {
    pair = placing.pair
    own = rows_of(pair, rows)
    (earned, available) = model_total(club, rows, pair)
    place = model_place(placing, all)
    percent = model_percent(club, rows, pair)
    standings_rows.push(
      "{place} {pair + 1} Pair {pair + 1} {own.size} {two_places(earned, parts)} {available / parts} {percent}"
    )

    card = run.card(pair)
    expect table_rows(card) == own.map(row => card_row(club, rows, row, pair))
    penalties = club.fines.filter(fine => fine.pair == pair).map(fine => penalty_line(rows, fine))
    expect card.count("Penalty") == penalties.size
      and card.contains("\n{penalties.join("")}Total: ")
    expect card.contains(" out of {available / parts}, or {percent}%\n")
    expect card.contains("Place: {place} of {all.count(other => other.field == placing.field)}")
  }

  expect table_rows(run.standings_page()) == standings_rows
}

test "a card's place is followed by the standings' warning, if they have one" (
  club: Club,
  first: FullerDeal,
  more: MoreDeals,
) {
  rows = seat(club, more + [first])
  run = Run(file_lines(club, rows))

  page = run.standings_page()
  warnings = page.lines().filter(line => line.starts_with("Provisional: "))
  expect warnings.size == min(run.queried.size, 1)

  for pair in 0..pair_count {
    card = run.card(pair)
    lines = card.lines()
    if lines.find_where(line => line.starts_with("Place: ")) is some(at) {
      expect lines[at + 1..] == warnings
    } else {
      expect lines.size == 1 and rows_of(pair, rows).is_empty()
    }
  }
}

fn penalty_line(rows: [Row], fine: Fine) -> Text {
  amount = two_places(fine.amount, 100).without_trailing_zeros()
  "Penalty of {amount}% of a top: {two_places(-model_cost(rows, fine), parts)}\n"
}

fn signed(score: Int) -> Text {
  if score == 0 { "pass" } else { "{if score > 0 { "+" } else { "-" }}{score.abs()}" }
}

fn card_row(club: Club, rows: [Row], row: Row, pair: Int) -> Text {
  sign = if row.north_south == pair { 1 } else { -1 }
  opponents = row.north_south + row.east_west - pair + 1
  outcome: Text = match row.happening {
    :awarded(first, second) => half_text(if sign == 1 { first } else { second })
    :scored(contract) | :disputed(contract) => signed(sign * contract.score)
    :weighted(_) =>
      scores_in(row).map(((weight, score)) => "{weight}% {signed(sign * score)}").join(", ")
  }

  seats = "{if sign == 1 { "N-S" } else { "E-W" }} Pair {opponents} (pair {opponents})"
  "{row.board + 1} {seats} {outcome} {two_places(model_points(club, rows, row, pair), parts)}"
}

test "a query lists just the pairs that its correction would move" (
  club: Club,
  first: FullerDeal,
  second: Deal,
) {
  rows = seat(club, [first, second])
  run = Run(file_lines(club, rows))
  effects = run.effects()
  before = model_placings(club, rows)

  var moves = List<Text>()
  for effect in effects {
    corrected = corrected_rows(club, rows, [effect.correction])
    after = model_placings(club, corrected)
    for now in before {
      then = after.first_where(each => each.pair == now.pair) else panic("it still has its boards")
      places = [model_place(now, before), model_place(then, after)]
      percents = [model_percent(club, rows, now.pair), model_percent(club, corrected, now.pair)]
      if now.percent != then.percent or places[0] != places[1] {
        moves.push("{now.pair + 1} Pair {now.pair + 1} {percents.join(" ")} {places.join(" ")}")
      }
    }
  }

  expect table_rows(run.queries_page(effects)) == moves
}

test "the short list has just the scores that can change the winners, or can't be made" (
  club: Club,
  deals: CloseDeals,
) {
  check_shortlist(club, close_rows(club, deals))
}

test "the short list is right among rulings too" (
  club: Club,
  first: FullerDeal,
  second: Deal,
  third: Deal,
) {
  check_shortlist(club, seat(club, [first, second, third]))
}

fn check_shortlist(club: Club, rows: [Row]) {
  lines = file_lines(club, rows)
  run = Run(lines)
  effects = run.effects()

  page = run.shortlist_page(effects)
  whole_page = run.queries_page(effects)
  mistaken = lines_for_the_other_side(lines)
  wanted = mistaken + lines_that_matter(club, rows, effects.map(effect => effect.correction))
  expect page == shortened(whole_page, wanted)
  check_named_winners(club, page, lines)

  for paragraph in whole_page.split_text("\n\n") {
    expect paragraph.trim_end()
        .ends_with("\nNo other score was tried, and another might change the winners.")
      == mistaken.any(line => paragraph.starts_with("Line {line},"))
  }
}

// Returns the lines with an undisputed score that only the other side can make. On boards 1 to 3,
// that's 420 for a side that's vulnerable.
fn lines_for_the_other_side(lines: [Text]) -> List<Size> {
  var found = List<Size>(), board = ""
  for at, line in lines {
    words = line.words().list()
    if words is ["board", number] { board = number }
    if words is [_, _, score]
        and ((board == "2" and score == "420") or (board == "3" and score == "-420")) {
      found.push(pair_count + at + 1)
    }
  }

  found
}

// Returns the lines that have a correction which changes the winners, alone or after others. With
// more than 1,024 combinations, the program can't rule that out for any.
fn lines_that_matter(club: Club, rows: [Row], corrections: [Correction]) -> List<Size> {
  if combination_count(corrections) > 1024 { return corrections.map(correction => correction.line) }

  winners = winners_by_set(club, rows, corrections, corrections.size)
  var found = List<Size>()
  for index, correction in corrections {
    if winners.any((set, pairs) => is_made(set, index) and pairs != winners[set - 2.pow(index)]) {
      found.push(correction.line)
    }
  }

  found
}

// Cuts a queries page down to the paragraphs for the `wanted` lines, and takes out their tables.
fn shortened(page: Str, wanted: [Size]) -> Text {
  paragraphs = page.lines()
    .filter(line => not line.starts_with("Pair  Names") and table_rows(line).is_empty())
    .join("\n")
    .split_text("\n\n")
    .map(paragraph => "{paragraph}\n")
  kept = paragraphs.filter(each => wanted.any(line => each.starts_with("Line {line},")))
  ending: List<Text> = match paragraphs.size - 1 - kept.size {
    0 => []
    1 => ["Left out: 1 queried score, which can't change the winners.\n"]
    count => ["Left out: {count} queried scores, which can't change the winners.\n"]
  }

  ([paragraphs[0]] + kept + ending).join("\n")
}

// Edits the file as the page's own words say, and expects the winners that they name, each in
// the direction that they name.
fn check_named_winners(club: Club, page: Str, lines: [Text]) {
  var line = 0, score = 0
  for text in page.lines() {
    if numbers_after("Line ", text) is [number] { line = number }
    if numbers_after("If it were ", text) is [number] { score = number }
    if not text.contains("would change to") and not text.contains("changes them to") { continue }

    made_lines = numbers_after("line ", text) + [line]
    scores = numbers_after("corrected to ", text) + [score]
    made = List.filled_by(scores.size, at => Correction { line: made_lines[at], score: scores[at] })
    winners = winners_in(edited(lines, made))
    expect numbers_after("(pair ", text) == winners.map(pair => pair + 1)
    expect text.ends_with(" to {announcement(club, winners)}.")
  }
}

fn announcement(club: Club, winners: [Int]) -> Text {
  named = List.filled_by(
    2,
    field => winners
      .filter(pair => club.field_of(pair) == field)
      .map(pair => "Pair {pair + 1} (pair {pair + 1})")
      .join(" and "),
  )
  if club.has_two_winners {
    "{named[0]} for North-South, and {named[1]} for East-West"
  } else {
    named[0]
  }
}

fn numbers_after(words: Str, text: Str) -> List<Int> {
  text.split_text(words).list()[1..].map(rest => {
    word = rest.cut(' ').0.trim_chars(ascii_set(",:)."))
    if word == "pass" { 0 } else { word.to_int() else panic("a number follows") }
  })
}

type SmallNumber = Int where 1 <= it <= 7
type NumberedDeals = List<(SmallNumber, FullerDeal)> where it.size <= 7

// A result as one of its pairs would remember it.
data Meeting { pair: Int, opponent: Int, round: Int, line: Int }

test "rounds refuse just a second opponent, and change no points or places" (
  club: Club,
  size: SmallNumber,
  first: (SmallNumber, FullerDeal),
  more: NumberedDeals,
) {
  // The round of each board, from board 1 on.
  rounds = List.filled_by(7, round => List.filled(size, round)).flat_map(boards => boards)
  var lines = file_lines(club, []) + ["rounds of {size}"], meetings = List<Meeting>()
  for (number, deal) in [first] + more {
    if lines.has("board {number}") { continue }

    lines.push("board {number}")
    round = rounds[number - 1]
    for row in seat(club, [deal]) {
      lines.push(result_line(Row { ..row, board: number - 1 }))
      line = pair_count + lines.size
      (north_south, east_west) = (row.north_south + 1, row.east_west + 1)
      added = [
        Meeting { pair: north_south, opponent: east_west, round, line },
        Meeting { pair: east_west, opponent: north_south, round, line },
      ]
      clashes = added.filter_map(now => {
        then = try meetings.first_where(each => each.pair == now.pair and each.round == round)
        if then.opponent == now.opponent { return none }
        "{line}: pair {now.pair} already met pair {then.opponent} in this round, at line {then.line}"
      })

      expect complaint(numbered_pairs(pair_count), lines.join(";"))
        == (clashes.first() else "accepted")
      if clashes.is_empty() { meetings.extend(added) } else { _ = lines.pop() }
    }
  }

  expect real_placings(lines) == real_placings(lines.filter(line => not line.starts_with("rounds")))
}
