// The algebra behind the lemmas on sums and straight lines.
part of fraction

// Whether `a` is `count` over `parts`.
spec fn is_parts(a: Fraction, count: Int, parts: Int) -> Bool {
  a.numerator.value() * parts == count * a.denominator.value()
}

proof fn along_counts_parts(
  middle: Fraction,
  low: Fraction,
  start: Int,
  high: Fraction,
  end: Int,
  parts: Int,
  step: Int,
  steps: Int,
) {
  require is_parts(low, start, parts),
    is_parts(high, end, parts),
    is_along(middle, low, high, step, steps)
  claim is_parts(middle, start * (steps - step) + end * step, parts * steps)

  (low_by, high_by, middle_by) =
    (low.denominator.value(), high.denominator.value(), middle.denominator.value())
  scales(low.numerator.value() * parts, start * low_by, high_by * (steps - step) * middle_by)
  scales(high.numerator.value() * parts, end * high_by, low_by * step * middle_by)
  scales(
    middle.numerator.value() * low_by * high_by * steps,
    (low.numerator.value() * high_by * (steps - step) + high.numerator.value() * low_by * step)
      * middle_by,
    parts,
  )
}

proof fn sum_has_the_rest(a: Fraction, b: Fraction, count: Int, parts: Int, total: Int) {
  require parts > 0, is_parts(a, count, parts)
  claim sum_is(a, b, total) == is_parts(b, total * parts - count, parts)
}

proof fn scales(left: Int, right: Int, factor: Int) {
  claim (left * factor == right * factor) == (left == right or factor == 0)
}

proof fn sums_join(first: [Fraction], second: [Fraction]) {
  spec a = exact_sum(first)
  spec b = exact_sum(second)
  claim exact_sum(first + second).numerator
    == a.numerator * b.denominator + b.numerator * a.denominator
  claim exact_sum(first + second).denominator == a.denominator * b.denominator

  if second.size > 0 {
    sums_join(first, second[..second.size - 1])
    prove identical(
      (first + second)[..first.size + second.size - 1],
      first + second[..second.size - 1],
    )
  }
}

proof fn equal_ratios_add_alike(
  before: Ratio,
  a: Ratio,
  after: Ratio,
  b: Ratio,
  count: Int,
  parts: Int,
) {
  require a.denominator > 0, b.denominator > 0, b.numerator * parts == count * b.denominator
  require before.numerator * a.denominator == a.numerator * before.denominator

  spec joined = a.numerator * b.denominator + b.numerator * a.denominator

  require after.numerator * a.denominator * b.denominator == joined * after.denominator

  spec left = after.numerator * before.denominator * parts
  spec right = (before.numerator * parts + count * before.denominator) * after.denominator
  claim left == right
}
