// The points on a straight line between two fractions.
part of fraction

// Whether `middle` is `step` of `steps` along the straight line from `low` to `high`.
pub spec fn is_along(
  middle: Fraction,
  low: Fraction,
  high: Fraction,
  step: Int,
  steps: Int,
) -> Bool {
  opaque
  (from_low, from_high) = (
    low.numerator.value() * high.denominator.value() * (steps - step),
    high.numerator.value() * low.denominator.value() * step,
  )
  middle.numerator.value() * low.denominator.value() * high.denominator.value() * steps
    == (from_low + from_high) * middle.denominator.value()
}

pub fn along(low: Fraction, high: Fraction, step: Int, steps: Int) -> Fraction {
  require 0 <= step < steps
  claim is_along(result, low, high, step, steps)

  start = low.numerator.mul(high.denominator)
  rise = high.numerator.mul(low.denominator).sub(start)
  Fraction {
    numerator: start.mul_int(steps).add(rise.mul_int(step)),
    denominator: low.denominator.mul(high.denominator).mul_int(steps),
  }
}
