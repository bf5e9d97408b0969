// Reads the director's file, whose format is in README.md. This file goes through its lines, and
// reads those that begin with a keyword.
part reader/results, reader/whole_evening, reader/words, specs/reader

import ./evening {
  Average, Award, Board, BoardNumber, Entry, Evening, Formula, Hundredths, Mark, Outcome, Pair,
  PairIndex, PairingError, Part, Parts, Penalty, Percent, RoundSize, Score, Side, Weight,
}
import ./laws { Impossibility }
import ./rounds
import ./scale

pub data Mistake { line: Size, message: Text }

// The words that begin a line. Any other line is a table's result.
type Keyword = title | scale | winners | rounds | pair | board | penalty

fn keyword_of(line: Str) -> Keyword? { Keyword.from_name(try line.words().first()) }

fn keyword_names() -> List<Text> { Keyword.all.map(keyword => copy keyword.name) }

type Reader { so_far: Evening = Evening {}, line: Size = 0, has_winners: Bool = false }

pub fn read_evening(text: Str) -> Evening {
  claim if succeeds { lists_every_pair(result) and has_one_entry_per_line(result) }
  claim if succeeds { has_possible_alternatives(result) and keeps_rounds(result) }
  claim if succeeds and result.winners is :two { keeps_directions(result.entries()) }
  claim if succeeds {
    has_sound_weighted_scores(result) and fines_only_players(result)
  }

  var reader = Reader {}
  for index, line in text.trim_prefix("\u{feff}").lines() {
    // Every entry so far is from an earlier line, so this line's can't share its number.
    invariant every entry in reader.so_far.entries() { entry.line <= index }

    reader.line = index + 1
    reader.read_line(line)
  }

  if reader.so_far.winners is :two { check_directions(reader.so_far) }
  check_penalties(reader.so_far)
  reader.so_far
}

fn Reader.mistake(self, take message: Text) -> Mistake { Mistake { line: @line, message } }

fn Reader.read_line(edit self, line: Str) {
  claim if succeeds { @follows(old self) }

  // A title or a name may have a # in it.
  is_free_text = keyword_of(line) is some(:title | :pair)
  content = if is_free_text { line } else { line.cut('#').0 }
  words = content.words().list()
  if words.is_empty() { return }

  match keyword_of(content) {
    some(:title) => @read_title(words[1..])
    some(:scale) => @read_scale(words[1..])
    some(:winners) => @read_winners(words[1..])
    some(:rounds) => @read_rounds(words[1..])
    some(:pair) => @read_pair(words[1..])
    some(:board) => @read_board(words[1..])
    some(:penalty) => @read_penalty(words[1..])
    none => @read_entry(words)
  }
}

fn Reader.read_title(edit self, words: [Str]) {
  if @so_far.title is not none { fail @mistake("there's already a title") }
  if words.is_empty() {
    fail @mistake("expected a title, as in: title Tuesday Pairs")
  }

  @so_far.title = words.join(" ")
}

fn Reader.read_scale(edit self, words: [Str]) {
  if @so_far.formula is not none { fail @mistake("there's already a scale") }
  text: Text = match words {
    [] => fail @mistake("expected neuberg, proportional or a formula")
    [name] if name.equals_no_case_ascii("neuberg") => scale.neuberg
    [name] if name.equals_no_case_ascii("proportional") => scale.proportional
    else => words.join(" ")
  }

  @so_far.formula = Formula { line: @line, text }
}

fn Reader.read_winners(edit self, words: [Str]) {
  if @has_winners { fail @mistake("there's already a number of winners") }
  @has_winners = true
  @so_far.winners = match words {
    ["1"] => :one
    ["2"] => :two
    else => fail @mistake("expected winners 1 or winners 2")
  }
}

fn Reader.read_rounds(edit self, words: [Str]) {
  if @so_far.round_size is not none { fail @mistake("there's already a line for the rounds") }
  if not @so_far.boards.is_empty() {
    fail @mistake("the rounds must be given above the first board")
  }

  @so_far.round_size = parse_round_size(words)
    else fail @mistake("expected a whole number of boards, 1 or more, as in: rounds of 3")
}

fn Reader.read_pair(edit self, words: [Str]) {
  // The digit keeps a label from being a keyword, or a player's name after a forgotten number.
  if words.size < 2 or not words[0].bytes.any(byte => byte.is_digit()) or words[0].has('#') {
    fail @mistake("expected a pair's number and names, as in: pair 1 Ann & Bob")
  }

  label = words[0]
  if @so_far.find_pair(label) is not none { fail @mistake("there's already a pair {label}") }
  @so_far.pairs.push(Pair { label, names: words[1..].join(" ") })
}

fn Reader.read_board(edit self, words: [Str]) {
  claim if succeeds { @follows(old self) }

  number = parse_board_number(words) else fail @mistake("expected a board's number, as in: board 1")
  if @so_far.boards.any(board => board.number == number) {
    fail @mistake("there's already a board {number}")
  }

  @so_far.boards.push(Board(number))
}

fn Reader.read_penalty(edit self, words: [Str]) {
  [label, word] =
    words else fail @mistake("expected a pair and a share of a top, as in: penalty 3 25%")
  pair = @known_pair(label)
  amount = parse_penalty(word) else fail @mistake(
    "{word} isn't a penalty: expected more than 0% and up to 100%, to at most two places"
  )

  @so_far.penalties.push(Penalty { line: @line, pair, amount })
}

fn Reader.known_pair(self, label: Str) -> PairIndex {
  @so_far.find_pair(label) else fail @mistake("no pair {label} is listed above")
}
