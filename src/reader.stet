// Reads the director's file, whose format is in README.md.
import ./evening {
  Average, Award, Board, BoardNumber, Entry, Evening, Formula, Hundredths, Mark, Outcome, Pair,
  PairIndex, PairingError, Part, Parts, Penalty, Percent, RoundSize, Score, Side, Weight,
}
import ./laws { Impossibility }
import ./rounds
import ./scale

pub data Mistake { line: Size, message: Text }

// The words that begin a line. Any other line is a table's result.
type Keyword = title | scale | winners | rounds | pair | board | penalty

fn keyword_of(line: Str) -> Keyword? { Keyword.from_name(try line.words().first()) }

fn keyword_names() -> List<Text> { Keyword.all.map(keyword => copy keyword.name) }

type Reader { so_far: Evening = Evening {}, line: Size = 0, has_winners: Bool = false }

// Only listed pairs are ranked, so an entry for any other would be dropped unnoticed.
spec fn lists_every_pair(night: Evening) -> Bool {
  every entry in night.entries() {
    entry.north_south < night.pairs.size and entry.east_west < night.pairs.size
  }
}

// A correction names its entry by the line.
spec fn has_one_entry_per_line(night: Evening) -> Bool {
  entries = night.entries()
  every later in 0..entries.size {
    every earlier in 0..later { entries[earlier].line < entries[later].line }
  }
}

spec fn keeps_directions(entries: [Entry]) -> Bool {
  every one in entries {
    every other in entries { one.north_south != other.east_west }
  }
}

// A verdict on an alternative that can't be scored says nothing about the dispute. It's let in only
// on a line that's wholly from the wrong side, where both scores are tried reversed.
spec fn has_possible_alternatives(night: Evening) -> Bool {
  every board in night.boards {
    every entry in board.entries {
      if entry.mark is :disputed(claimed) and not laws.is_possible(claimed, board.number) {
        entry.outcome is :played(entered)
          and not laws.is_possible(entered, board.number)
          and laws.is_possible(-entered, board.number)
          and laws.is_possible(-claimed, board.number)
      }
    }
  }
}

// A weighted score is never queried, so a mistake in one has to be caught as it's read.
spec fn is_sound(parts: [Part], board: BoardNumber) -> Bool {
  2 <= parts.size <= 5 and every later in 0..parts.size {
    laws.is_possible(parts[later].score, board)
      and every earlier in 0..later { parts[earlier].score != parts[later].score }
  }
}

spec fn has_sound_weighted_scores(night: Evening) -> Bool {
  every board in night.boards {
    every entry in board.entries {
      if entry.outcome is :weighted(parts) {
        entry.mark is :unmarked and is_sound(parts, board.number)
      }
    }
  }
}

spec fn keeps_rounds(night: Evening) -> Bool {
  if night.round_size is some(size) { rounds.keeps_opponents(night.boards, size) }
}

// A pair that never played has no total, so its penalty would be dropped unnoticed.
spec fn fines_only_players(night: Evening) -> Bool {
  every penalty in night.penalties {
    any entry in night.entries() { entry.seats(penalty.pair) }
  }
}

pub fn read_evening(text: Str) -> Evening {
  claim if succeeds { lists_every_pair(result) and has_one_entry_per_line(result) }
  claim if succeeds { has_possible_alternatives(result) and keeps_rounds(result) }
  claim if succeeds and result.winners is :two { keeps_directions(result.entries()) }
  claim if succeeds {
    has_sound_weighted_scores(result) and fines_only_players(result)
  }

  var reader = Reader {}
  for index, line in text.trim_prefix("\u{feff}").lines() {
    // Every entry so far is from an earlier line, so this line's can't share its number.
    invariant every entry in reader.so_far.entries() { entry.line <= index }

    reader.line = index + 1
    reader.read_line(line)
  }

  if reader.so_far.winners is :two { check_directions(reader.so_far) }
  check_penalties(reader.so_far)
  reader.so_far
}

fn check_directions(night: Evening) {
  claim if succeeds { keeps_directions(night.entries()) }

  var first_seats = Map<PairIndex, (Side, Size)>()
  entries = night.boards.flat_map(board => board.entries)
  for at, entry in entries {
    invariant every done in entries[..at] {
      first_seats.get(done.north_south) is some((:north_south, _))
        and first_seats.get(done.east_west) is some((:east_west, _))
    }

    for side in Side.all {
      pair = entry.pair(side)
      (first_side, first_line) = first_seats.get_or_insert(pair, (side, entry.line))
      if side != first_side {
        earlier = "pair {night.pairs[pair].label} sat {first_side.title} at line {first_line}"
        fail Mistake {
          line: entry.line,
          message: "{earlier}, and with two winners it can't change",
        }
      }
    }
  }
}

fn check_penalties(night: Evening) {
  claim succeeds == fines_only_players(night)

  for penalty in night.penalties {
    if not night.boards.any(board => board.entries.any(entry => entry.seats(penalty.pair))) {
      fail Mistake {
        line: penalty.line,
        message: "pair {night.pairs[penalty.pair].label} has no score or award to take a penalty from",
      }
    }
  }
}

fn Reader.mistake(self, take message: Text) -> Mistake { Mistake { line: @line, message } }

// Whether this is `before`, with at most one more entry, which is at this line and for listed
// pairs, and breaks no rule that was kept before.
spec fn Reader.follows(self, before: Reader) -> Bool {
  entries = @so_far.entries()
  earlier = before.so_far.entries()
  @so_far.pairs.size >= before.so_far.pairs.size
    and (entries == earlier
      or (entries.last() is some(added)
        and entries == earlier + [added]
        and added.line == before.line
        and added.north_south < @so_far.pairs.size
        and added.east_west < @so_far.pairs.size))
    and (if has_possible_alternatives(before.so_far) { has_possible_alternatives(@so_far) })
    and (if has_sound_weighted_scores(before.so_far) { has_sound_weighted_scores(@so_far) })
    and (if keeps_rounds(before.so_far) { keeps_rounds(@so_far) })
}

fn Reader.read_line(edit self, line: Str) {
  claim if succeeds { @follows(old self) }

  // A title or a name may have a # in it.
  is_free_text = keyword_of(line) is some(:title | :pair)
  content = if is_free_text { line } else { line.cut('#').0 }
  words = content.words().list()
  if words.is_empty() { return }

  match keyword_of(content) {
    some(:title) => @read_title(words[1..])
    some(:scale) => @read_scale(words[1..])
    some(:winners) => @read_winners(words[1..])
    some(:rounds) => @read_rounds(words[1..])
    some(:pair) => @read_pair(words[1..])
    some(:board) => @read_board(words[1..])
    some(:penalty) => @read_penalty(words[1..])
    none => @read_entry(words)
  }
}

fn Reader.read_title(edit self, words: [Str]) {
  if @so_far.title is not none { fail @mistake("there's already a title") }
  if words.is_empty() {
    fail @mistake("expected a title, as in: title Tuesday Pairs")
  }

  @so_far.title = words.join(" ")
}

fn Reader.read_scale(edit self, words: [Str]) {
  if @so_far.formula is not none { fail @mistake("there's already a scale") }
  text: Text = match words {
    [] => fail @mistake("expected neuberg, proportional or a formula")
    [name] if name.equals_no_case_ascii("neuberg") => scale.neuberg
    [name] if name.equals_no_case_ascii("proportional") => scale.proportional
    else => words.join(" ")
  }

  @so_far.formula = Formula { line: @line, text }
}

fn Reader.read_winners(edit self, words: [Str]) {
  if @has_winners { fail @mistake("there's already a number of winners") }
  @has_winners = true
  @so_far.winners = match words {
    ["1"] => :one
    ["2"] => :two
    else => fail @mistake("expected winners 1 or winners 2")
  }
}

fn Reader.read_rounds(edit self, words: [Str]) {
  if @so_far.round_size is not none { fail @mistake("there's already a line for the rounds") }
  if not @so_far.boards.is_empty() {
    fail @mistake("the rounds must be given above the first board")
  }

  @so_far.round_size = parse_round_size(words)
    else fail @mistake("expected a whole number of boards, 1 or more, as in: rounds of 3")
}

fn Reader.read_pair(edit self, words: [Str]) {
  // The digit keeps a label from being a keyword, or a player's name after a forgotten number.
  if words.size < 2 or not words[0].bytes.any(byte => byte.is_digit()) or words[0].has('#') {
    fail @mistake("expected a pair's number and names, as in: pair 1 Ann & Bob")
  }

  label = words[0]
  if @so_far.find_pair(label) is not none { fail @mistake("there's already a pair {label}") }
  @so_far.pairs.push(Pair { label, names: words[1..].join(" ") })
}

fn Reader.read_board(edit self, words: [Str]) {
  claim if succeeds { @follows(old self) }

  number = parse_board_number(words) else fail @mistake("expected a board's number, as in: board 1")
  if @so_far.boards.any(board => board.number == number) {
    fail @mistake("there's already a board {number}")
  }

  @so_far.boards.push(Board(number))
}

fn Reader.read_penalty(edit self, words: [Str]) {
  [label, word] =
    words else fail @mistake("expected a pair and a share of a top, as in: penalty 3 25%")
  pair = @known_pair(label)
  amount = parse_penalty(word) else fail @mistake(
    "{word} isn't a penalty: expected more than 0% and up to 100%, to at most two places"
  )

  @so_far.penalties.push(Penalty { line: @line, pair, amount })
}

fn Reader.read_entry(edit self, words: [Str]) {
  claim if succeeds { @follows(old self) }

  if words.size < 3 {
    fail @mistake("expected {keyword_names().join(", ")}, or a result such as: 1 2 420")
  }

  if @so_far.boards.is_empty() {
    names = keyword_names()
    fail @mistake("expected {names[..names.size - 1].join(", ")} or {names[names.size - 1]}")
  }

  north_south = @known_pair(words[0])
  east_west = @known_pair(words[1])
  board = @so_far.boards[@so_far.boards.size - 1].number
  (outcome, mark) = @marked_outcome(words[2..], board)
  entry = Entry { line: @line, north_south, east_west, outcome, mark }
  @check_dispute(entry, board)
  @add_entry(entry, board) catch PairingError(problem) { fail @mistake(@pairing_text(problem)) }
}

// A pairing can be wrong in several ways at once, and these steps decide which is reported.
fn Reader.add_entry(edit self, entry: Entry, board: BoardNumber) {
  entry.check_has_two_pairs()
  @check_opponents(entry, board)
  @so_far.boards[@so_far.boards.size - 1].add(entry)
}

fn Reader.pairing_text(self, problem: PairingError) -> Text {
  match problem {
    :against_itself(pair) => "pair {@so_far.pairs[pair].label} can't play against itself"
    :already_played(pair, line) =>
      "pair {@so_far.pairs[pair].label} already has a result on this board, at line {line}"
  }
}

fn Reader.check_dispute(self, entry: Entry, board: BoardNumber) {
  (:played(entered), :disputed(claimed)) = (entry.outcome, entry.mark) else return
  why = laws.impossibility(claimed, board) else return

  // If both scores are for the wrong side, the line is queried with both of them reversed.
  if why is :only_for(_) and laws.impossibility(entered, board) is some(:only_for(_)) { return }

  fail @mistake("the alternative {impossibility_text(claimed, board, why)}")
}

fn impossibility_text(score: Score, board: BoardNumber, why: Impossibility) -> Text {
  scorer: Text = match why {
    :only_for(side) => "only {side.title}"
    :for_neither_side => "neither side"
  }

  "{score} can't be right: on board {board}, {scorer} can score {score.abs()}"
}

fn Reader.check_opponents(self, entry: Entry, board: BoardNumber) {
  size = @so_far.round_size else return
  clash = rounds.find_clash(@so_far.boards, size, board, entry) else return
  (pair, opponent) = (@so_far.pairs[clash.pair].label, @so_far.pairs[clash.opponent].label)
  fail @mistake("pair {pair} already met pair {opponent} in this round, at line {clash.line}")
}

fn Reader.known_pair(self, label: Str) -> PairIndex {
  @so_far.find_pair(label) else fail @mistake("no pair {label} is listed above")
}

fn Reader.marked_outcome(self, words: [Str], board: BoardNumber) -> (Outcome, Mark) {
  match words {
    ["weighted", ..] => (:weighted(@weighted_score(words[1..], board)), :unmarked)
    [first, second] if looks_like_award(first) =>
      (:awarded(@award(first), @award(second)), :unmarked)
    [score] if not looks_like_award(score) => (:played(@score(score)), :unmarked)
    [score, "confirmed"] => (:played(@score(score)), :confirmed)
    [first, "disputed", second] => {
      (entered, claimed) = (@score(first), @score(second))
      if entered == claimed { fail @mistake("a dispute needs two different scores") }
      (:played(entered), :disputed(claimed))
    }
    else => fail @mistake(
      "expected a result like one of these: -110, -110 confirmed, 420 disputed 450, 60% 40%, A+ A-, weighted 70% 620 30% -100"
    )
  }
}

fn Reader.weighted_score(self, words: [Str], board: BoardNumber) -> Parts {
  claim if succeeds { is_sound(result, board) }

  if words.any(word => word is "confirmed" | "disputed") {
    fail @mistake("a weighted score can't be confirmed or disputed")
  }

  if words.size is not 4 | 6 | 8 | 10 {
    fail @mistake(
      "expected two to five scores, each after its weight, as in: weighted 70% 620 30% -100"
    )
  }

  var parts = List<Part>()
  for at in 0..words.size / 2 {
    weight = @weight(words[2 * at])
    score = @score(words[2 * at + 1])
    if parts.any(each => each.score == score) {
      fail @mistake("a weighted score's scores must all be different")
    }

    if laws.impossibility(score, board) is some(why) {
      fail @mistake("the score {impossibility_text(score, board, why)}")
    }

    parts.push(Part { weight, score })
  }

  total = parts.sum(each => Int(each.weight))
  if total != 100 {
    fail @mistake("the weights add up to {total}%, and not to 100%")
  }

  parts
}

fn Reader.weight(self, word: Str) -> Weight {
  parse_weight(word) else fail @mistake(
    "{word} isn't a weight: expected a whole percentage, at least 1% and at most 100%"
  )
}

fn Reader.score(self, word: Str) -> Score {
  parse_score(word) else fail @mistake(
    "{word} isn't a score: expected pass, or a multiple of 10 from -{evening.max_score} to {evening.max_score}"
  )
}

fn Reader.award(self, word: Str) -> Award {
  if parse_average(word) is some(average) { return :average(average) }

  percent = parse_percent(word) else fail @mistake(
    "{word} isn't an award: expected A+, A, A-, or 0% to 100%, to at most two places"
  )
  :percent(percent)
}

fn looks_like_award(word: Str) -> Bool { word.ends_with("%") or parse_average(word) is not none }

fn parse_board_number(words: [Str]) -> BoardNumber? {
  [word] = words else return none
  BoardNumber.of(try word.to_int())
}

fn parse_round_size(words: [Str]) -> RoundSize? {
  ["of", word] = words else return none
  RoundSize.of(try word.to_int())
}

fn parse_score(word: Str) -> Score? {
  if word == "pass" { 0 } else { Score.of(try word.to_int()) }
}

fn parse_average(word: Str) -> Average? {
  Average.all.first_where(average => word.equals_no_case_ascii(average.label))
}

fn parse_percent(word: Str) -> Percent? {
  Percent.of(try Hundredths.read(try word.strip_suffix("%")))
}

fn parse_weight(word: Str) -> Weight? {
  hundredths = (try parse_percent(word)).units
  if hundredths % 100 == 0 { Weight.of(hundredths / 100) } else { none }
}

fn parse_penalty(word: Str) -> Percent? {
  amount = try parse_percent(word)
  if amount > 0 { amount } else { none }
}
