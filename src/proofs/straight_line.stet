// Lemmas about the points on a straight line.
part of fraction

// On a line that doesn't fall, further along is never lower, and on one that rises it's higher.
pub proof fn along_keeps_order(
  a: Fraction,
  a_step: Int,
  b: Fraction,
  b_step: Int,
  low: Fraction,
  high: Fraction,
  steps: Int,
) {
  require steps > 0, a_step <= b_step, not is_less(high, low)
  require is_along(a, low, high, a_step, steps), is_along(b, low, high, b_step, steps)
  claim not is_less(b, a)
  claim if a_step < b_step and is_less(low, high) { is_less(a, b) }

  (start, end) = (
    low.numerator.value() * high.denominator.value(),
    high.numerator.value() * low.denominator.value(),
  )
  denominator = low.denominator.value() * high.denominator.value() * steps

  equal_ratios_compare_alike(
    a.ratio(),
    Ratio { numerator: start * (steps - a_step) + end * a_step, denominator },
    b.ratio(),
    Ratio { numerator: start * (steps - b_step) + end * b_step, denominator },
  )
  equal_ratios_compare_alike(
    b.ratio(),
    Ratio { numerator: start * (steps - b_step) + end * b_step, denominator },
    a.ratio(),
    Ratio { numerator: start * (steps - a_step) + end * a_step, denominator },
  )
}

pub proof fn along_stays_between(
  middle: Fraction,
  low: Fraction,
  high: Fraction,
  step: Int,
  steps: Int,
) {
  require 0 <= step < steps, not is_less(high, low), is_along(middle, low, high, step, steps)
  claim not is_less(middle, low) and not is_less(high, middle)
  claim if step > 0 and is_less(low, high) { is_less(low, middle) and is_less(middle, high) }

  along_keeps_order(low, 0, middle, step, low, high, steps)
  along_keeps_order(middle, step, high, steps, low, high, steps)
}

pub proof fn along_whole_numbers(
  middle: Fraction,
  low: Fraction,
  high: Fraction,
  whole: Int,
  step: Int,
  steps: Int,
) {
  require is_whole(low, whole), is_whole(high, whole + 1), is_along(middle, low, high, step, steps)
  claim middle.numerator.value() * steps == (whole * steps + step) * middle.denominator.value()

  along_keeps_a_common_denominator(middle, low, whole, high, whole + 1, 1, step, steps)
}

// If two lines add up to `total` at their opposite ends, they do so all the way.
pub proof fn along_keeps_sums(
  a: Fraction,
  a_low: Fraction,
  a_high: Fraction,
  b: Fraction,
  b_low: Fraction,
  b_high: Fraction,
  step: Int,
  steps: Int,
  total: Int,
) {
  require steps > 0, sum_is(a_low, b_high, total), sum_is(a_high, b_low, total)
  require is_along(a, a_low, a_high, step, steps), is_along(b, b_low, b_high, steps - step, steps)
  claim sum_is(a, b, total)

  // All four ends can be written over this denominator, which leaves only whole numbers to add up.
  denominator = a_low.denominator.value() * a_high.denominator.value()
  start = a_low.numerator.value() * a_high.denominator.value()
  end = a_high.numerator.value() * a_low.denominator.value()
  sum_has_the_rest(a_low, b_high, start, denominator, total)  // `b_high` is `total` less `a_low`.
  sum_has_the_rest(a_high, b_low, end, denominator, total)    // `b_low` is `total` less `a_high`.
  along_keeps_a_common_denominator(a, a_low, start, a_high, end, denominator, step, steps)
  along_keeps_a_common_denominator(
    b,
    b_low,
    total * denominator - end,
    b_high,
    total * denominator - start,
    denominator,
    steps - step,
    steps,
  )
}

proof fn along_keeps_a_common_denominator(
  middle: Fraction,
  low: Fraction,
  start: Int,
  high: Fraction,
  end: Int,
  denominator: Int,
  step: Int,
  steps: Int,
) {
  require equals_ratio(low, start, denominator),
    equals_ratio(high, end, denominator),
    is_along(middle, low, high, step, steps)
  claim equals_ratio(middle, start * (steps - step) + end * step, denominator * steps)

  (low_by, high_by, middle_by) =
    (low.denominator.value(), high.denominator.value(), middle.denominator.value())
  multiplying_keeps_equality(
    low.numerator.value() * denominator,
    start * low_by,
    high_by * (steps - step) * middle_by,
  )
  multiplying_keeps_equality(
    high.numerator.value() * denominator,
    end * high_by,
    low_by * step * middle_by,
  )
  multiplying_keeps_equality(
    middle.numerator.value() * low_by * high_by * steps,
    (low.numerator.value() * high_by * (steps - step) + high.numerator.value() * low_by * step)
      * middle_by,
    denominator,
  )
}

proof fn sum_has_the_rest(a: Fraction, b: Fraction, numerator: Int, denominator: Int, total: Int) {
  require denominator > 0, equals_ratio(a, numerator, denominator)
  claim sum_is(a, b, total) == equals_ratio(b, total * denominator - numerator, denominator)
}

proof fn multiplying_keeps_equality(left: Int, right: Int, factor: Int) {
  claim (left * factor == right * factor) == (left == right or factor == 0)
}
