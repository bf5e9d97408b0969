// Lemmas about the points that fall between two whole numbers.
part of scale

proof fn opposites_add_up(scale: Scale, earned: Int, ours: Fraction, theirs: Fraction) {
  require scale.makes(earned, ours),
    scale.makes((scale.worth.size - 1) * one_point - earned, theirs)
  claim sum_is(ours, theirs, scale.top)

  (worth, whole, rest) = (scale.worth, earned / one_point, earned % one_point)
  if rest > 0 {
    opposite = worth.size - 2 - whole
    fraction.along_keeps_sums(
      ours,
      worth[whole],
      worth[whole + 1],
      theirs,
      worth[opposite],
      worth[opposite + 1],
      rest,
      one_point,
      scale.top,
    )
  }
}

proof fn lies_between_wholes(scale: Scale, earned: Int, points: Fraction) {
  require scale.makes(earned, points)
  claim not is_less(points, scale.worth[earned / one_point])
  claim if earned % one_point > 0 {
    is_less(scale.worth[earned / one_point], points)
      and is_less(points, scale.worth[earned / one_point + 1])
  }

  (worth, whole, rest) = (scale.worth, earned / one_point, earned % one_point)
  if rest > 0 {
    fraction.along_stays_between(points, worth[whole], worth[whole + 1], rest, one_point)
  }
}
