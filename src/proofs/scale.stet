// Lemmas about scaled points, including those that fall between two whole numbers.
part of scale

// More matchpoints always become more points.
pub proof fn keeps_order(
  scale: Scale,
  side: Side,
  low: Parts,
  high: Parts,
  scores: [Parts],
  less: Fraction,
  more: Fraction,
) {
  require scale.gives(side, low, scores, less), scale.gives(side, high, scores, more)
  require due(side, low, scores) <= due(side, high, scores)
  claim not is_less(more, less)
  claim if due(side, low, scores) < due(side, high, scores) { is_less(less, more) }

  (fewer, further) = (due(side, low, scores), due(side, high, scores))
  (worth, first, last) = (scale.worth, fewer / one_point, further / one_point)
  lies_between_wholes(scale, fewer, less)
  lies_between_wholes(scale, further, more)
  if fewer % one_point == 0 {
    // The formula's own values are in order.
    prove is_fair(worth, last, scale.top)
  } else if first == last {
    fraction.along_keeps_order(
      less,
      fewer % one_point,
      more,
      further % one_point,
      worth[first],
      worth[first + 1],
      one_point,
    )
  } else {
    // A whole number's value lies between the two.
    prove not is_less(worth[last], worth[first + 1])
  }
}

pub proof fn leaves_full_board_alone(
  scale: Scale,
  side: Side,
  ours: Parts,
  scores: [Parts],
  points: Fraction,
) {
  require scale.top == 2 * (scale.played - 1), scale.gives(side, ours, scores, points)
  claim points.numerator.value() * one_point == due(side, ours, scores) * points.denominator.value()

  earned = due(side, ours, scores)
  (worth, whole, rest) = (scale.worth, earned / one_point, earned % one_point)
  if rest > 0 {
    fraction.along_whole_numbers(points, worth[whole], worth[whole + 1], whole, rest, one_point)
  }
}

proof fn opposites_add_up(scale: Scale, earned: Int, ours: Fraction, theirs: Fraction) {
  require scale.makes(earned, ours),
    scale.makes((scale.worth.size - 1) * one_point - earned, theirs)
  claim sum_is(ours, theirs, scale.top)

  (worth, whole, rest) = (scale.worth, earned / one_point, earned % one_point)
  if rest > 0 {
    opposite = worth.size - 2 - whole
    fraction.along_keeps_sums(
      ours,
      worth[whole],
      worth[whole + 1],
      theirs,
      worth[opposite],
      worth[opposite + 1],
      rest,
      one_point,
      scale.top,
    )
  }
}

proof fn lies_between_wholes(scale: Scale, earned: Int, points: Fraction) {
  require scale.makes(earned, points)
  claim not is_less(points, scale.worth[earned / one_point])
  claim if earned % one_point > 0 {
    is_less(scale.worth[earned / one_point], points)
      and is_less(points, scale.worth[earned / one_point + 1])
  }

  (worth, whole, rest) = (scale.worth, earned / one_point, earned % one_point)
  if rest > 0 {
    fraction.along_stays_between(points, worth[whole], worth[whole + 1], rest, one_point)
  }
}
