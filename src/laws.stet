// Which scores a board can have, by the Laws of Duplicate Bridge (Laws 2 and 77).
import ./evening { BoardNumber, Score, Side }

// Vulnerability repeats every 16 boards.
fn is_vulnerable(side: Side, board: BoardNumber) -> Bool {
  number = (board - 1) % 16 + 1
  match side {
    :north_south => number is 2 | 4 | 5 | 7 | 10 | 12 | 13 | 15
    :east_west => number is 3 | 4 | 6 | 7 | 9 | 10 | 13 | 16
  }
}

table Strain | per_trick: Int | first_trick_extra: Int {
  minor      | 20             | 0
  major      | 30             | 0
  no_trump   | 30             | 10
}

table Doubling | factor: Int | bonus: Int {
  undoubled    | 1           | 0
  doubled      | 2           | 50
  redoubled    | 4           | 100
}

table slam_bonus(level: Int, vulnerable: Bool) -> Int {
  6 | false => 500
  6 | true  => 750
  7 | false => 1000
  7 | true  => 1500
  _ | _     => 0
}

fn made(level: Int, strain: Strain, doubling: Doubling, overtricks: Int, vulnerable: Bool) -> Int {
  trick_points = (level * strain.per_trick + strain.first_trick_extra) * doubling.factor
  game_bonus = if trick_points < 100 { 50 } else if vulnerable { 500 } else { 300 }
  per_overtrick = match doubling {
    :undoubled => strain.per_trick
    :doubled | :redoubled => doubling.factor * if vulnerable { 100 } else { 50 }
  }

  bonuses = game_bonus + slam_bonus(level, vulnerable) + doubling.bonus
  trick_points + bonuses + overtricks * per_overtrick
}

fn penalty(down: Int, doubling: Doubling, vulnerable: Bool) -> Int {
  if doubling is :undoubled {
    return down * if vulnerable { 100 } else { 50 }
  }

  doubled = if vulnerable {
    300 * down - 100
  } else if down <= 3 {
    200 * down - 100
  } else {
    300 * down - 400
  }

  doubled * doubling.factor / 2
}

data Scores { for_making: Set<Int>, for_going_down: Set<Int> }

fn declarer_scores(vulnerable: Bool) -> Scores {
  var for_making = Set<Int>(), for_going_down = Set<Int>()
  for doubling in Doubling.all {
    for down in 1..=13 { for_going_down.add(penalty(down, doubling, vulnerable)) }
    for strain in Strain.all {
      for level in 1..=7 {
        for overtricks in 0..=7 - level {
          for_making.add(made(level, strain, doubling, overtricks, vulnerable))
        }
      }
    }
  }

  Scores { for_making, for_going_down }
}

const when_vulnerable = declarer_scores(true)
const when_not_vulnerable = declarer_scores(false)

fn as_declarer(side: Side, board: BoardNumber) -> read Scores {
  if is_vulnerable(side, board) { when_vulnerable } else { when_not_vulnerable }
}

// The side that a score is written for, unless it's a pass.
fn scorer_of(score: Score) -> Side {
  if score > 0 { :north_south } else { :east_west }
}

// A side scores by making its own contract, or by beating the opponents'.
pub fn is_possible(score: Score, board: BoardNumber) -> Bool {
  scorer = scorer_of(score)
  score == 0
    or as_declarer(scorer, board).for_making.has(score.abs())
    or as_declarer(scorer.other(), board).for_going_down.has(score.abs())
}

// Who can make a score, when the side that it's written for can't.
pub type Impossibility = only_for(Side) | for_neither_side

pub fn impossibility(score: Score, board: BoardNumber) -> Impossibility? {
  claim (result is none) == is_possible(score, board)
  claim if result is some(why) { (why is :only_for(_)) == is_possible(-score, board) }

  if is_possible(score, board) { return none }
  if is_possible(-score, board) { :only_for(scorer_of(-score)) } else { :for_neither_side }
}
