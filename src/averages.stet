// Average plus and average minus, which can't be settled until every board has been scored.
part of scoring

// The pair's points on those of its boards where it has a score, and not an award.
spec fn points_for_scores(pair: PairIndex, boards: [ScoredEntry]) -> List<Fraction> {
  boards
    .filter(scored => scored.entry.outcome is not :awarded(_, _))
    .map(scored => if scored.entry.north_south == pair {
      scored.north_south
    } else {
      scored.east_west
    })
}

// A+ is never less than 60%, nor than the mean of the pair's `own` points, and A- is never more
// than 40%, nor than that mean. Each is exactly one of its two bounds.
spec fn is_settled(points: Fraction, award: Award, own: [Fraction], top: Int) -> Bool {
  over_own = lead_over_mean(points, own)
  is_own = own.size > 0 and over_own == 0
  match award {
    :average(:plus) => {
      over_usual = points.numerator.value() * 100 - points.denominator.value() * top * 60
      over_usual >= 0 and over_own >= 0 and (over_usual == 0 or is_own)
    }
    :average(:minus) => {
      over_usual = points.numerator.value() * 100 - points.denominator.value() * top * 40
      over_usual <= 0 and over_own <= 0 and (over_usual == 0 or is_own)
    }
    :average(:level) | :percent(_) => true
  }
}

// Whether each A+ and A- among a pair's `boards` is right for that pair's scores there.
pub spec fn follows_own_scores(pair: PairIndex, boards: [ScoredEntry], top: Int) -> Bool {
  opaque
  every scored in boards {
    if scored.entry.outcome is :awarded(first, second) {
      if scored.entry.north_south == pair {
        is_settled(scored.north_south, first, points_for_scores(pair, boards), top)
      } else {
        is_settled(scored.east_west, second, points_for_scores(pair, boards), top)
      }
    }
  }
}

// What each pair averages on its scores, which is none if it has only awards.
type OwnMeans = Map<PairIndex, Fraction?>

fn with_own_averages(entries: [ScoredEntry], top: Int) -> List<ScoredEntry> {
  means = own_means(entries)
  entries.map(scored => ScoredEntry {
    ..scored,
    north_south: settled(scored, :north_south, means, top),
    east_west: settled(scored, :east_west, means, top),
  })
}

// Covers just the pairs that have an A+ or an A-.
fn own_means(entries: [ScoredEntry]) -> OwnMeans {
  var means = Map<PairIndex, Fraction?>()
  for scored in entries {
    for side in Side.all {
      pair = scored.entry.pair(side)
      if scored.entry.award(side) is some(:average(:plus | :minus)) and not means.has(pair) {
        means[pair] = own_mean(pair, entries)
      }
    }
  }

  means
}

fn own_mean(pair: PairIndex, entries: [ScoredEntry]) -> Fraction? {
  scores = entries.filter(
    scored => scored.entry.seats(pair) and scored.entry.outcome is not :awarded(_, _)
  )
  fraction.mean_of(scores.map(scored => scored.points_of(pair)))
}

fn settled(scored: ScoredEntry, side: Side, means: OwnMeans, top: Int) -> Fraction {
  pair = scored.entry.pair(side)
  match scored.entry.award(side) {
    some(:average(average)) if average is not :level => worth_of(average, means[pair], top)
    else => scored.points_of(pair)
  }
}

fn worth_of(average: Average, mean: Fraction?, top: Int) -> Fraction {
  usual = share(average.usual, top)
  own = mean else return usual
  takes_own = match average {
    :plus => usual.is_below(own)
    :level => false
    :minus => own.is_below(usual)
  }

  if takes_own { own } else { usual }
}
