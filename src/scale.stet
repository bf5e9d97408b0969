// Scales the matchpoints of a board that has fewer scores than expected, by the club's formula.
// Nothing is known about that formula or the Python that runs it, so all of its values are checked.
import ./arithmetic { Arithmetic }
import ./evening { Score, Side }
import ./fraction { Fraction, add_up_to, is_less, is_whole, sum_is }
import ./matchpoints

pub const neuberg = "(points + 1) * expected / played - 1"
pub const proportional = "points * (expected - 1) / (played - 1)"

// `worth[n]` is what n matchpoints become, on a board that has `played` scores.
pub type Scale { pub readonly played: Size, pub readonly top: Int, worth: List<Fraction> }
  claim @worth.size == 2 * @played - 1
  claim every points in 0..@worth.size { is_fair(@worth, points, @top) }

  // No formula touches a board that has all its scores.
  claim if @top == 2 * (@played - 1) { is_unscaled(@worth) }

spec fn is_unscaled(worth: [Fraction]) -> Bool {
  every points in 0..worth.size { is_whole(worth[points], points) }
}

spec fn is_fair(worth: [Fraction], points: Int, top: Int) -> Bool {
  0 <= points < worth.size
    and worth[points].numerator.value() >= 0
    and sum_is(worth[points], worth[worth.size - 1 - points], top)
    and every fewer in 0..points { not is_less(worth[points], worth[fewer]) }
}

pub type Flaw = negative | misses_top(opponents: Fraction, top: Int) | rewards_a_worse_score
pub data UnfairFormula { played: Size, expected: Size, points: Size, worth: Fraction, flaw: Flaw }
pub data NoFormula { played: Size, expected: Size }

pub fn Scale.new(formula: Text?, played: Size, expected: Size) -> Scale {
  require 1 <= played <= expected
  claim if succeeds { result.played == played and result.top == 2 * (expected - 1) }

  top = 2 * (expected - 1)
  worth = proposed_worth(formula, played, expected)
  if worth.size != 2 * played - 1 { panic("Python returns a value for each number of points") }

  for points in 0..worth.size {
    if find_flaw(worth, points, top) is some(flaw) {
      fail UnfairFormula { played, expected, points, worth: worth[points], flaw }
    }
  }

  Scale { played, top, worth }
}

fn proposed_worth(formula: Text?, played: Size, expected: Size) -> List<Fraction> {
  unscaled = List.filled_by(2 * played - 1, points => Int(points))
  if played == expected { return unscaled.map(points => Fraction(points)) }

  // Both sides of a lone score have the same points, so any fair formula gives each half the top.
  if played == 1 { return [Fraction(expected - 1)] }

  text = formula else fail NoFormula { played, expected }
  Arithmetic.apply_formula(text, unscaled, played, expected)
}

fn find_flaw(worth: [Fraction], points: Size, top: Int) -> Flaw? {
  require points < worth.size
  claim (result is none) == is_fair(worth, points, top)

  ours = worth[points]
  theirs = worth[worth.size - 1 - points]
  if ours.is_below(Fraction(0)) { return :negative }
  if not add_up_to(ours, theirs, top) { return :misses_top(theirs, top) }
  for fewer in 0..points {
    if ours.is_below(worth[fewer]) { return :rewards_a_worse_score }
  }

  none
}

// Whether `points` is what this side's matchpoints for `score` become.
pub spec fn Scale.gives(self, side: Side, score: Score, scores: [Score], points: Fraction) -> Bool {
  @worth.get(matchpoints.due(side, score, scores)) == points
}

// Returns what one side earns for `score`, which is one of the board's `scores`.
pub fn Scale.points(self, side: Side, score: Score, scores: [Score]) -> Fraction {
  require scores.size == @played, scores.has(score)
  claim result.numerator.value() >= 0
  claim @gives(side, score, scores, result)

  @worth[matchpoints.earned(side, score, scores)]
}

pub proof fn sides_share_the_top(scale: Scale, score: Score, scores: [Score]) {
  require scores.size == scale.played, scores.has(score)
  claim sum_is(
    scale.points(:north_south, score, scores),
    scale.points(:east_west, score, scores),
    scale.top,
  )

  matchpoints.sides_share_the_top(score, scores)
}

pub proof fn better_never_earns_less(scale: Scale, low: Score, high: Score, scores: [Score]) {
  require scores.size == scale.played, scores.has(low), scores.has(high), low < high
  claim not is_less(
    scale.points(:north_south, high, scores),
    scale.points(:north_south, low, scores),
  )
  claim not is_less(scale.points(:east_west, low, scores), scale.points(:east_west, high, scores))

  matchpoints.better_earns_more(low, high, scores)
}
