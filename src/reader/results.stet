// Reads a table's result: its pairs, and their score or awards.
part of reader

fn Reader.read_entry(edit self, words: [Str]) {
  claim if succeeds { @follows(old self) }

  if words.size < 3 {
    fail @mistake("expected {keyword_names().join(", ")}, or a result such as: 1 2 420")
  }

  if @so_far.boards.is_empty() {
    names = keyword_names()
    fail @mistake("expected {names[..names.size - 1].join(", ")} or {names[names.size - 1]}")
  }

  north_south = @known_pair(words[0])
  east_west = @known_pair(words[1])
  board = @so_far.boards[@so_far.boards.size - 1].number
  (outcome, mark) = @marked_outcome(words[2..], board)
  entry = Entry { line: @line, north_south, east_west, outcome, mark }
  @check_dispute(entry, board)
  @add_entry(entry, board) catch PairingError(problem) { fail @mistake(@pairing_text(problem)) }
}

// A pairing can be wrong in several ways at once, and these steps decide which is reported.
fn Reader.add_entry(edit self, entry: Entry, board: BoardNumber) {
  entry.check_has_two_pairs()
  @check_opponents(entry, board)
  @so_far.boards[@so_far.boards.size - 1].add(entry)
}

fn Reader.check_opponents(self, entry: Entry, board: BoardNumber) {
  size = @so_far.round_size else return
  clash = rounds.find_clash(@so_far.boards, size, board, entry) else return
  (pair, opponent) = (@so_far.pairs[clash.pair].label, @so_far.pairs[clash.opponent].label)
  fail @mistake("pair {pair} already met pair {opponent} in this round, at line {clash.line}")
}

fn Reader.pairing_text(self, problem: PairingError) -> Text {
  match problem {
    :against_itself(pair) => "pair {@so_far.pairs[pair].label} can't play against itself"
    :already_played(pair, line) =>
      "pair {@so_far.pairs[pair].label} already has a result on this board, at line {line}"
  }
}

fn Reader.marked_outcome(self, words: [Str], board: BoardNumber) -> (Outcome, Mark) {
  match words {
    ["weighted", ..] => (:weighted(@weighted_score(words[1..], board)), :unmarked)
    [first, second] if looks_like_award(first) =>
      (:awarded(@award(first), @award(second)), :unmarked)
    [score] if not looks_like_award(score) => (:played(@score(score)), :unmarked)
    [score, "confirmed"] => (:played(@score(score)), :confirmed)
    [first, "disputed", second] => {
      (entered, claimed) = (@score(first), @score(second))
      if entered == claimed { fail @mistake("a dispute needs two different scores") }
      (:played(entered), :disputed(claimed))
    }
    else => fail @mistake(
      "expected a result like one of these: -110, -110 confirmed, 420 disputed 450, 60% 40%, A+ A-, weighted 70% 620 30% -100"
    )
  }
}

fn Reader.check_dispute(self, entry: Entry, board: BoardNumber) {
  (:played(entered), :disputed(claimed)) = (entry.outcome, entry.mark) else return
  why = laws.impossibility(claimed, board) else return

  // If both scores are for the wrong side, the line is queried with both of them reversed.
  if why is :only_for(_) and laws.impossibility(entered, board) is some(:only_for(_)) { return }

  fail @mistake("the alternative {impossibility_text(claimed, board, why)}")
}

fn Reader.weighted_score(self, words: [Str], board: BoardNumber) -> Parts {
  claim if succeeds { is_sound(result, board) }

  if words.any(word => word is "confirmed" | "disputed") {
    fail @mistake("a weighted score can't be confirmed or disputed")
  }

  if words.size is not 4 | 6 | 8 | 10 {
    fail @mistake(
      "expected two to five scores, each after its weight, as in: weighted 70% 620 30% -100"
    )
  }

  var parts = List<Part>()
  for at in 0..words.size / 2 {
    weight = @weight(words[2 * at])
    score = @score(words[2 * at + 1])
    if parts.any(each => each.score == score) {
      fail @mistake("a weighted score's scores must all be different")
    }

    if laws.impossibility(score, board) is some(why) {
      fail @mistake("the score {impossibility_text(score, board, why)}")
    }

    parts.push(Part { weight, score })
  }

  total = parts.sum(each => Int(each.weight))
  if total != 100 {
    fail @mistake("the weights add up to {total}%, and not to 100%")
  }

  parts
}

fn impossibility_text(score: Score, board: BoardNumber, why: Impossibility) -> Text {
  scorer: Text = match why {
    :only_for(side) => "only {side.title}"
    :for_neither_side => "neither side"
  }

  "{score} can't be right: on board {board}, {scorer} can score {score.abs()}"
}

fn Reader.weight(self, word: Str) -> Weight {
  parse_weight(word) else fail @mistake(
    "{word} isn't a weight: expected a whole percentage, at least 1% and at most 100%"
  )
}

fn Reader.score(self, word: Str) -> Score {
  parse_score(word) else fail @mistake(
    "{word} isn't a score: expected pass, or a multiple of 10 from -{evening.max_score} to {evening.max_score}"
  )
}

fn Reader.award(self, word: Str) -> Award {
  if parse_average(word) is some(average) { return :average(average) }

  percent = parse_percent(word) else fail @mistake(
    "{word} isn't an award: expected A+, A, A-, or 0% to 100%, to at most two places"
  )
  :percent(percent)
}
