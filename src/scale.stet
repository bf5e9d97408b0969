// Scales the matchpoints of a board that has fewer scores than expected, by the club's formula.
// Nothing is known about that formula or the Python that runs it, so all of its values are checked.
part proofs/scale

import ./arithmetic { Arithmetic }
import ./evening { Part, Parts, Side }
import ./fraction { Fraction, add_up_to, is_along, is_less, is_whole, sum_is }
import ./matchpoints { due, one_point }

pub const neuberg = "(points + 1) * expected / played - 1"
pub const proportional = "points * (expected - 1) / (played - 1)"

// `worth[n]` is what n matchpoints become, on a board that has `played` scores.
pub type Scale { pub readonly played: Size, pub readonly top: Int, worth: List<Fraction> }
  claim @worth.size == 2 * @played - 1
  claim every points in 0..@worth.size { is_fair(@worth, points, @top) }

  // No formula touches a board that has all its scores.
  claim if @top == 2 * (@played - 1) { is_unscaled(@worth) }

spec fn is_unscaled(worth: [Fraction]) -> Bool {
  every points in 0..worth.size { is_whole(worth[points], points) }
}

spec fn is_fair(worth: [Fraction], points: Int, top: Int) -> Bool {
  0 <= points < worth.size
    and worth[points].numerator.value() >= 0
    and sum_is(worth[points], worth[worth.size - 1 - points], top)
    and every fewer in 0..points { is_less(worth[fewer], worth[points]) }
}

pub type Flaw =
  | negative
  | misses_top(opponents: Fraction, top: Int)
  | rewards_a_worse_score
  | ties_with_a_worse_score

pub data UnfairFormula { played: Size, expected: Size, points: Size, worth: Fraction, flaw: Flaw }
pub data NoFormula { played: Size, expected: Size }

pub fn Scale.new(formula: Text?, played: Size, expected: Size) -> Scale {
  require 1 <= played <= expected
  claim if succeeds { result.played == played and result.top == 2 * (expected - 1) }

  top = 2 * (expected - 1)
  worth = proposed_worth(formula, played, expected)
  if worth.size != 2 * played - 1 { panic("Python returns a value for each number of points") }

  for points in 0..worth.size {
    if find_flaw(worth, points, top) is some(flaw) {
      fail UnfairFormula { played, expected, points, worth: worth[points], flaw }
    }
  }

  Scale { played, top, worth }
}

fn proposed_worth(formula: Text?, played: Size, expected: Size) -> List<Fraction> {
  unscaled = List.filled_by(2 * played - 1, points => Int(points))
  if played == expected { return unscaled.map(points => Fraction(points)) }

  // Both sides of a lone score have the same points, so any fair formula gives each half the top.
  if played == 1 { return [Fraction(expected - 1)] }

  text = formula else fail NoFormula { played, expected }
  Arithmetic.apply_formula(text, unscaled, played, expected)
}

fn find_flaw(worth: [Fraction], points: Size, top: Int) -> Flaw? {
  require points < worth.size
  claim (result is none) == is_fair(worth, points, top)

  ours = worth[points]
  theirs = worth[worth.size - 1 - points]
  if ours.is_below(Fraction(0)) { return :negative }
  if not add_up_to(ours, theirs, top) { return :misses_top(theirs, top) }
  if worth[..points].any(fewer => ours.is_below(fewer)) { return :rewards_a_worse_score }
  if worth[..points].any(fewer => not fewer.is_below(ours)) { return :ties_with_a_worse_score }

  none
}

// Whether `points` is what `earned` ten-thousandths of a matchpoint become. Between two whole
// numbers, that's on the straight line between their values.
spec fn Scale.makes(self, earned: Int, points: Fraction) -> Bool {
  (whole, rest) = (earned / one_point, earned % one_point)
  0 <= earned <= (@worth.size - 1) * one_point
    and if rest == 0 {
      points == @worth[whole]
    } else {
      is_along(points, @worth[whole], @worth[whole + 1], rest, one_point)
    }
}

// Whether `points` is what this side's matchpoints for `ours` become.
pub spec fn Scale.gives(self, side: Side, ours: [Part], scores: [Parts], points: Fraction) -> Bool {
  @makes(due(side, ours, scores), points)
}

// Returns what North-South and East-West earn for `ours`, which is one of the board's `scores`.
pub fn Scale.points(self, ours: Parts, scores: [Parts]) -> (Fraction, Fraction) {
  require scores.size == @played, scores.has(ours)
  claim result.0.numerator.value() >= 0 and result.1.numerator.value() >= 0
  claim @gives(:north_south, ours, scores, result.0) and @gives(:east_west, ours, scores, result.1)
  claim sum_is(result.0, result.1, @top)

  // East-West earn the rest, which saves comparing every table again.
  proof matchpoints.sides_share_the_top(ours, scores)
  earned = matchpoints.earned(:north_south, ours, scores)
  north_south = @value_of(earned)
  east_west = @value_of(2 * (@played - 1) * one_point - earned)
  proof opposites_add_up(self, earned, north_south, east_west)
  (north_south, east_west)
}

fn Scale.value_of(self, earned: Int) -> Fraction {
  require 0 <= earned <= (@worth.size - 1) * one_point
  claim result.numerator.value() >= 0 and @makes(earned, result)

  (whole, rest) = (earned / one_point, earned % one_point)
  if rest == 0 { return @worth[whole] }
  fraction.along(@worth[whole], @worth[whole + 1], rest, one_point)
}
