import ./evening { plain }

fn values(formula: Text?, played: Size, expected: Size) -> Text {
  Scale(formula, played, expected).worth.map(value => value.exact()).join(", ")
}

test "the usual formulas" {
  expect values(neuberg, 3, 4) == "1/3, 1 2/3, 3, 4 1/3, 5 2/3"
  expect values(proportional, 3, 4) == "0, 1 1/2, 3, 4 1/2, 6"
  expect values("points + expected - played", 3, 4) == "1, 2, 3, 4, 5"
}

test "the named formulas are fair at every size of club" {
  for expected in 1..=25 {
    for played in 1..=expected {
      expect Scale(neuberg, played, expected).top == Scale(proportional, played, expected).top
    }
  }
}

test "a full board and a lone score need no formula, and other boards do" {
  expect values(none, 3, 3) == "0, 1, 2, 3, 4"
  expect values(none, 1, 4) == "3"
  expect Scale(none, 3, 4) fails NoFormula { played: 3, expected: 4 }
}

test "an unfair formula is refused" {
  expect Scale("points * expected / played", 3, 4) fails UnfairFormula {
    points: 0,
    flaw: :misses_top(_, 6),
    ..,
  }

  expect Scale("2 * points - 1", 3, 4) fails UnfairFormula { points: 0, flaw: :negative, .. }
  expect Scale("5 - points", 3, 4) fails UnfairFormula {
    points: 1,
    flaw: :rewards_a_worse_score,
    ..,
  }
}

type Coefficient = Int where -4 <= it <= 4
type Played = Int where 2 <= it <= 4

// Each of these gives the two sides the top, and none goes below zero. Some are flat only in part.
test "a formula is accepted just if every further point is worth something" (
  straight: Coefficient,
  bent: Coefficient,
  played: Played,
) {
  lead = "(points - played + 1)"
  formula = "expected - 1 + ({straight} * {lead} + {bent} * {lead} * {lead} * {lead}) / 100"
  leads = List.filled_by(2 * played - 2, points => points - played + 1)
  gains = leads.map(at => straight + bent * ((at + 1).pow(3) - at.pow(3)))
  if gains.all(gain => gain > 0) {
    expect Scale(formula, played, 5) succeeds
  } else {
    expect Scale(formula, played, 5) fails UnfairFormula { .. }
  }
}

test "points between two whole numbers follow a straight line, even if the formula doesn't" {
  lead = "(points / (played - 1) - 1)"
  cubic = Scale("(expected - 1) * (1 + {lead} * {lead} * {lead})", 3, 4)
  expect cubic.worth.map(value => value.rounded()) == ["0.00", "2.62", "3.00", "3.38", "6.00"]

  // It earns 2.5, and the others 3.25 and 0.25.
  ours: Parts = [Part { weight: 75, score: 620 }, Part { weight: 25, score: 170 }]
  scores = [ours, plain(620), plain(170)]
  for at, expected in [Fraction(51, 16), Fraction(129, 32), Fraction(21, 32)] {
    (points, opponents) = cubic.points(scores[at], scores)
    expect points.is_total_of([expected])
    expect add_up_to(points, opponents, 6)
  }
}
