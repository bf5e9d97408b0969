// An evening as the director entered it. A *board* is one deal, and has an entry for each table
// that was to play it.
import unicode

// The most that a deal can score, for thirteen down, redoubled and vulnerable.
pub const max_score = 7600

// A table's score for North-South, which is negative if East-West scored.
pub type Score = Int where -max_score <= it <= max_score and it % 10 == 0

// A share of a table's score, with its weight as a percentage.
pub type Weight = Int where 1 <= it <= 100
pub data Part { weight: Weight, score: Score }
pub type Parts = List<Part> where it.sum(each => each.weight) == 100

// A plain score is one part of 100%.
pub fn plain(score: Score) -> Parts { [Part { weight: 100, score }] }

pub type Hundredths = Decimal(2)
pub type Percent = Hundredths where 0 <= it <= 100
pub type BoardNumber = Int where it >= 1

// The number of boards that are played together against the same opponents.
pub type RoundSize = Int where it >= 1

// A position in the evening's list of pairs.
pub type PairIndex = Size

pub table Side | title: Str    | initials: Str {
  north_south  | "North-South" | "N-S"
  east_west    | "East-West"   | "E-W"
}

pub table Side.other(self) -> Side {
  :north_south => :east_west
  :east_west   => :north_south
}

// Returns a table's score as this side sees it, so that more is better.
pub fn Side.view_of(self, score: Score) -> Score {
  match self {
    :north_south => score
    :east_west => -score
  }
}

// Average plus and average minus may be worth the pair's own percentage instead of their usual one.
pub table Average | label: Str | usual: Percent {
  plus            | "A+"       | 60
  level           | "A"        | 50
  minus           | "A-"       | 40
}

pub type Award = percent(Percent) | average(Average)
pub type Outcome = played(Score) | weighted(Parts) | awarded(north_south: Award, east_west: Award)

// What the director says about a score. It affects the queries, but never the points.
pub type Mark = unmarked | confirmed | disputed(claimed: Score)

pub data Entry {
  line: Size,
  north_south: PairIndex,
  east_west: PairIndex,
  outcome: Outcome,
  mark: Mark = :unmarked,
}

pub fn Entry.pair(self, side: Side) -> PairIndex {
  match side {
    :north_south => @north_south
    :east_west => @east_west
  }
}

pub fn Entry.seats(self, pair: PairIndex) -> Bool { @north_south == pair or @east_west == pair }

pub fn Entry.side_of(self, pair: PairIndex) -> Side {
  require @seats(pair)
  claim @pair(result) == pair

  if @north_south == pair { :north_south } else { :east_west }
}

pub fn Entry.plain_score(self) -> Score? {
  if @outcome is :played(score) { score } else { none }
}

pub fn Entry.parts(self) -> Parts? {
  match @outcome {
    :played(score) => plain(score)
    :weighted(parts) => parts
    :awarded(_, _) => none
  }
}

pub fn Entry.award(self, side: Side) -> Award? {
  :awarded(north_south, east_west) = @outcome else return none
  if side is :north_south { north_south } else { east_west }
}

pub type Board { pub readonly number: BoardNumber, pub readonly entries: List<Entry> }
  // No pair plays against itself, or has two entries on one board.
  claim every entry in @entries { entry.north_south != entry.east_west }
  claim every later in 0..@entries.size {
    every earlier in 0..later {
      not @entries[earlier].seats(@entries[later].north_south)
        and not @entries[earlier].seats(@entries[later].east_west)
    }
  }

pub type PairingError = against_itself(PairIndex) | already_played(pair: PairIndex, line: Size)

pub fn Entry.check_has_two_pairs(self) {
  if @north_south == @east_west { fail PairingError.against_itself(@north_south) }
}

pub fn Board.new(number: BoardNumber) -> Board { Board { number, entries: [] } }

pub fn Board.add(edit self, entry: Entry) {
  // An entry is refused only for a wrong pairing, and is otherwise kept as it was given.
  claim fails
    == (entry.north_south == entry.east_west or any other in old @entries {
      other.seats(entry.north_south) or other.seats(entry.east_west)
    })

  claim @entries == if succeeds { old @entries + [entry] } else { old @entries }

  entry.check_has_two_pairs()
  @check_is_new(entry.north_south)
  @check_is_new(entry.east_west)
  @entries.push(entry)
}

fn Board.check_is_new(self, pair: PairIndex) {
  if @entries.first_where(entry => entry.seats(pair)) is some(earlier) {
    fail PairingError.already_played(pair, earlier.line)
  }
}

// Replaces the score at `line`, if that's on this board. package.stet lets only what_if call this.
pub fn Board.correct(edit self, line: Size, score: Score) {
  // Nothing else changes: no other entry, and not who sat at this table.
  claim @number == old @number and @entries.size == (old @entries).size
  claim every at, before in old @entries {
    @entries[at]
      == if before.line == line { Entry { ..before, outcome: :played(score) } } else { before }
  }

  for edit entry in @entries {
    if entry.line == line { entry.outcome = :played(score) }
  }
}

// Returns the scores that are compared with each other, which leaves out the awards.
pub fn Board.scores(self) -> List<Parts> { @entries.filter_map(entry => entry.parts()) }

pub data Pair { label: Text, names: Text }

// A fine, as a percentage of one top.
pub data Penalty { line: Size, pair: PairIndex, amount: Percent } where amount > 0

// The club's way to scale a short board.
pub data Formula { line: Size, text: Text }

// With two winners, as in a Mitchell movement, each direction is ranked by itself.
pub type Winners = one | two

pub data Evening {
  title: Text? = none,
  formula: Formula? = none,
  winners: Winners = :one,
  round_size: RoundSize? = none,
  pairs: List<Pair> = [],
  boards: List<Board> = [],
  penalties: List<Penalty> = [],
}

pub spec fn Evening.entries(self) -> List<Entry> { @boards.flat_map(board => board.entries) }

pub fn Evening.find_pair(self, label: Str) -> PairIndex? {
  key = unicode.name_key(label)
  @pairs.find_where(pair => unicode.name_key(pair.label) == key)
}
