// Average plus and average minus, which can't be settled until every board has been scored.
part of scoring

// The pair's points on those of its boards where it has a score, and not an award.
spec fn points_for_scores(pair: PairIndex, boards: [ScoredEntry]) -> List<Fraction> {
  boards
    .filter(scored => scored.entry.outcome is not :awarded(_, _))
    .map(scored => if scored.entry.north_south == pair {
      scored.north_south
    } else {
      scored.east_west
    })
}

// A+ is never less than 60%, nor than the mean of the pair's `own` points, and A- is never more
// than 40%, nor than that mean. Each is exactly one of its two bounds.
spec fn is_settled(points: Fraction, award: Award, own: [Fraction], top: Int) -> Bool {
  over_own = lead_over_mean(points, own)
  is_own = own.size > 0 and over_own == 0
  match award {
    :average(:plus) => {
      over_usual = points.numerator.value() * 100 - points.denominator.value() * top * 60
      over_usual >= 0 and over_own >= 0 and (over_usual == 0 or is_own)
    }
    :average(:minus) => {
      over_usual = points.numerator.value() * 100 - points.denominator.value() * top * 40
      over_usual <= 0 and over_own <= 0 and (over_usual == 0 or is_own)
    }
    :average(:level) | :percent(_) => true
  }
}

// Whether each A+ and A- among a pair's `boards` is right for that pair's scores there.
pub spec fn follows_own_scores(pair: PairIndex, boards: [ScoredEntry], top: Int) -> Bool {
  opaque
  every scored in boards {
    scored.is_settled_for(pair, points_for_scores(pair, boards), top)
  }
}

spec fn ScoredEntry.is_settled_for(self, pair: PairIndex, own: [Fraction], top: Int) -> Bool {
  if @entry.outcome is :awarded(first, second) {
    if @entry.north_south == pair {
      is_settled(@north_south, first, own, top)
    } else {
      is_settled(@east_west, second, own, top)
    }
  }
}

spec fn is_mean(mean: Fraction?, own: [Fraction]) -> Bool {
  opaque
  if mean is some(exact) { own.size > 0 and lead_over_mean(exact, own) == 0 } else { own.size == 0 }
}

// What each pair averages on its scores, which is none if it has only awards.
type OwnMeans = Map<PairIndex, Fraction?>

fn with_own_averages(take entries: List<ScoredEntry>, top: Int) -> List<ScoredEntry> {
  claim result.size == (old entries).size
    and every at, scored in result { scored.is_from((old entries)[at]) }
  claim every pair: PairIndex {
    follows_own_scores(pair, result.filter(scored => scored.entry.seats(pair)), top)
  }

  means = own_means(entries)
  if means.is_empty() { return entries }

  found = entries.map(scored => settled(scored, means, top))
  prove every pair: PairIndex {
    follows_own_scores(pair, found.filter(scored => scored.entry.seats(pair)), top)
  } by {
    keeps_own_scores(pair, entries, found)
    prove every at, scored in found {
      if scored.entry.seats(pair) { scored.is_settled_for(pair, own_scores(pair, entries), top) }
    }
  }

  found
}

// Whether this is `before`, apart from the points of any A+ or A-.
spec fn ScoredEntry.is_from(self, before: ScoredEntry) -> Bool {
  @board == before.board
    and @entry == before.entry
    and (@entry.award(:north_south) is some(:average(:plus | :minus))
      or @north_south == before.north_south)
    and (@entry.award(:east_west) is some(:average(:plus | :minus))
      or @east_west == before.east_west)
}

spec fn own_scores(pair: PairIndex, entries: [ScoredEntry]) -> List<Fraction> {
  points_for_scores(pair, entries.filter(scored => scored.entry.seats(pair)))
}

// Covers just the pairs that have an A+ or an A-.
fn own_means(entries: [ScoredEntry]) -> OwnMeans {
  claim every pair, mean in result { is_mean(mean, own_scores(pair, entries)) }
  claim if result.is_empty() {
    every scored in entries {
      every side in Side.all {
        scored.entry.award(side) is not some(:average(:plus | :minus))
      }
    }
  }

  var means = Map<PairIndex, Fraction?>()
  for scored in entries {
    for side in Side.all {
      pair = scored.entry.pair(side)
      if scored.entry.award(side) is some(:average(:plus | :minus)) and not means.has(pair) {
        means[pair] = own_mean(pair, entries)
      }
    }
  }

  means
}

fn own_mean(pair: PairIndex, entries: [ScoredEntry]) -> Fraction? {
  claim is_mean(result, own_scores(pair, entries))

  points = entries
    .filter(scored => scored.entry.seats(pair))
    .filter(scored => scored.entry.outcome is not :awarded(_, _))
    .map(scored => scored.points_of(pair))
  prove identical(points, own_scores(pair, entries))
  fraction.mean_of(points)
}

fn settled(scored: ScoredEntry, means: OwnMeans, top: Int) -> ScoredEntry {
  claim result.is_from(scored)
  claim every pair: PairIndex {
    every own: List<Fraction> {
      if scored.entry.seats(pair) and (if means.get(pair) is some(mean) { is_mean(mean, own) }) {
        result.is_settled_for(pair, own, top)
      }
    }
  }

  entry = scored.entry
  var changed = scored
  if entry.award(:north_south) is some(:average(average)) and average is not :level {
    changed.north_south = worth_of(average, means[entry.north_south], top)
  }

  if entry.award(:east_west) is some(:average(average)) and average is not :level {
    changed.east_west = worth_of(average, means[entry.east_west], top)
  }

  changed
}

fn worth_of(average: Average, mean: Fraction?, top: Int) -> Fraction {
  claim every own: List<Fraction> {
    if is_mean(mean, own) { is_settled(result, :average(average), own, top) }
  }

  usual = share(average.usual, top)
  exact = mean else return usual
  prove every own: List<Fraction> {
    if is_mean(mean, own) {
      is_less(usual, exact) == (lead_over_mean(usual, own) < 0)
        and is_less(exact, usual) == (lead_over_mean(usual, own) > 0)
    }
  } by {
    fraction.compares_with_mean(usual, exact, own)
  }

  takes_own = match average {
    :plus => usual.is_below(exact)
    :level => false
    :minus => exact.is_below(usual)
  }

  if takes_own { exact } else { usual }
}
