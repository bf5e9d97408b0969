// The points on a straight line between two fractions.
part of fraction

// Whether `middle` is `step` of `steps` along the straight line from `low` to `high`.
pub spec fn is_along(
  middle: Fraction,
  low: Fraction,
  high: Fraction,
  step: Int,
  steps: Int,
) -> Bool {
  opaque
  (low_part, high_part) = (
    low.numerator.value() * high.denominator.value() * (steps - step),
    high.numerator.value() * low.denominator.value() * step,
  )
  middle.numerator.value() * low.denominator.value() * high.denominator.value() * steps
    == (low_part + high_part) * middle.denominator.value()
}

pub fn along(low: Fraction, high: Fraction, step: Int, steps: Int) -> Fraction {
  require 0 <= step < steps
  claim is_along(result, low, high, step, steps)

  start = low.numerator.mul(high.denominator)
  rise = high.numerator.mul(low.denominator).sub(start)
  Fraction {
    numerator: start.mul_int(steps).add(rise.mul_int(step)),
    denominator: low.denominator.mul(high.denominator).mul_int(steps),
  }
}

// On a line that doesn't fall, further along is never lower, and on one that rises it's higher.
pub proof fn along_keeps_order(
  a: Fraction,
  a_step: Int,
  b: Fraction,
  b_step: Int,
  low: Fraction,
  high: Fraction,
  steps: Int,
) {
  require steps > 0, a_step <= b_step, not is_less(high, low)
  require is_along(a, low, high, a_step, steps), is_along(b, low, high, b_step, steps)
  claim not is_less(b, a)
  claim if a_step < b_step and is_less(low, high) { is_less(a, b) }

  (start, end) = (
    low.numerator.value() * high.denominator.value(),
    high.numerator.value() * low.denominator.value(),
  )
  denominator = low.denominator.value() * high.denominator.value() * steps

  equal_ratios_compare_alike(
    a.ratio(),
    Ratio { numerator: start * (steps - a_step) + end * a_step, denominator },
    b.ratio(),
    Ratio { numerator: start * (steps - b_step) + end * b_step, denominator },
  )
  equal_ratios_compare_alike(
    b.ratio(),
    Ratio { numerator: start * (steps - b_step) + end * b_step, denominator },
    a.ratio(),
    Ratio { numerator: start * (steps - a_step) + end * a_step, denominator },
  )
}

pub proof fn along_stays_between(
  middle: Fraction,
  low: Fraction,
  high: Fraction,
  step: Int,
  steps: Int,
) {
  require 0 <= step < steps, not is_less(high, low), is_along(middle, low, high, step, steps)
  claim not is_less(middle, low) and not is_less(high, middle)
  claim if step > 0 and is_less(low, high) { is_less(low, middle) and is_less(middle, high) }

  along_keeps_order(low, 0, middle, step, low, high, steps)
  along_keeps_order(middle, step, high, steps, low, high, steps)
}

pub proof fn along_whole_numbers(
  middle: Fraction,
  low: Fraction,
  high: Fraction,
  whole: Int,
  step: Int,
  steps: Int,
) {
  require is_whole(low, whole), is_whole(high, whole + 1), is_along(middle, low, high, step, steps)
  claim middle.numerator.value() * steps == (whole * steps + step) * middle.denominator.value()

  along_counts_parts(middle, low, whole, high, whole + 1, 1, step, steps)
}

// If two lines add up to `total` at their opposite ends, they do so all the way.
pub proof fn along_keeps_sums(
  a: Fraction,
  a_low: Fraction,
  a_high: Fraction,
  b: Fraction,
  b_low: Fraction,
  b_high: Fraction,
  step: Int,
  steps: Int,
  total: Int,
) {
  require steps > 0, sum_is(a_low, b_high, total), sum_is(a_high, b_low, total)
  require is_along(a, a_low, a_high, step, steps), is_along(b, b_low, b_high, steps - step, steps)
  claim sum_is(a, b, total)

  // Both lines' ends are whole numbers of these parts.
  parts = a_low.denominator.value() * a_high.denominator.value()
  start = a_low.numerator.value() * a_high.denominator.value()
  end = a_high.numerator.value() * a_low.denominator.value()
  sum_has_the_rest(a_low, b_high, start, parts, total)
  sum_has_the_rest(a_high, b_low, end, parts, total)  // So for the other two ends.
  along_counts_parts(a, a_low, start, a_high, end, parts, step, steps)
  along_counts_parts(
    b,
    b_low,
    total * parts - end,
    b_high,
    total * parts - start,
    parts,
    steps - step,
    steps,
  )
}
