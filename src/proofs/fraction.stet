// Lemmas about the order, sums and averages of fractions.
part of fraction

spec fn Fraction.ratio(self) -> Ratio {
  Ratio { numerator: @numerator.value(), denominator: @denominator.value() }
}

// Whether `a` is `numerator` over `denominator`.
spec fn equals_ratio(a: Fraction, numerator: Int, denominator: Int) -> Bool {
  a.numerator.value() * denominator == numerator * a.denominator.value()
}

pub proof fn order_is_transitive(a: Fraction, b: Fraction, c: Fraction) {
  claim if not is_less(b, a) and is_less(b, c) { is_less(a, c) }
}

proof fn equal_ratios_compare_alike(a: Ratio, same_as_a: Ratio, b: Ratio, same_as_b: Ratio) {
  require a.denominator > 0, same_as_a.denominator > 0, b.denominator > 0, same_as_b.denominator > 0
  require a.numerator * same_as_a.denominator == same_as_a.numerator * a.denominator
  require b.numerator * same_as_b.denominator == same_as_b.numerator * b.denominator
  claim (a.numerator * b.denominator < b.numerator * a.denominator)
    == (same_as_a.numerator * same_as_b.denominator < same_as_b.numerator * same_as_a.denominator)
}

pub proof fn compares_with_mean(a: Fraction, mean: Fraction, terms: [Fraction]) {
  require terms.size > 0, lead_over_mean(mean, terms) == 0
  claim is_less(a, mean) == (lead_over_mean(a, terms) < 0)
  claim is_less(mean, a) == (lead_over_mean(a, terms) > 0)

  sum = exact_sum(terms)
  exact = Ratio { numerator: sum.numerator, denominator: sum.denominator * terms.size }
  equal_ratios_compare_alike(a.ratio(), a.ratio(), mean.ratio(), exact)
  equal_ratios_compare_alike(mean.ratio(), exact, a.ratio(), a.ratio())
}

// A check on `exact_sum` itself. If the terms can all be written over one denominator, their total
// is the plain sum of their numerators over that.
pub proof fn total_adds_numerators(
  total: Fraction,
  terms: [Fraction],
  numerators: [Int],
  denominator: Int,
) {
  require is_total(total, terms), numerators.size == terms.size
  require every at, term in terms {
    term.numerator.value() * denominator == numerators[at] * term.denominator.value()
  }

  claim total.numerator.value() * denominator == numerators.sum() * total.denominator.value()

  sum_adds_numerators(terms, numerators, denominator)
}

// Whether `after` is `before`, plus `numerator` over `denominator`.
pub spec fn differs_by(
  after: Fraction,
  before: Fraction,
  numerator: Int,
  denominator: Int,
) -> Bool {
  opaque
  after.numerator.value() * before.denominator.value() * denominator
    == (before.numerator.value() * denominator + numerator * before.denominator.value())
      * after.denominator.value()
}

// More terms move a total by just their own sum.
pub proof fn total_moves_by_more_terms(
  before: Fraction,
  terms: [Fraction],
  after: Fraction,
  more: [Fraction],
  numerators: [Int],
  denominator: Int,
) {
  require is_total(before, terms), is_total(after, terms + more), numerators.size == more.size
  require every at, term in more { equals_ratio(term, numerators[at], denominator) }
  claim differs_by(after, before, numerators.sum(), denominator)

  sum_adds_numerators(more, numerators, denominator)
  sums_join(terms, more)
  equal_ratios_add_alike(
    before.ratio(),
    exact_sum(terms),
    after.ratio(),
    exact_sum(more),
    numerators.sum(),
    denominator,
  )
}

proof fn sum_adds_numerators(terms: [Fraction], numerators: [Int], denominator: Int) {
  require numerators.size == terms.size
  require every at, term in terms {
    term.numerator.value() * denominator == numerators[at] * term.denominator.value()
  }

  claim exact_sum(terms).numerator * denominator == numerators.sum() * exact_sum(terms).denominator

  if terms.size > 0 {
    sum_adds_numerators(terms[..terms.size - 1], numerators[..terms.size - 1], denominator)
  }
}

proof fn sums_join(first: [Fraction], second: [Fraction]) {
  spec a = exact_sum(first)
  spec b = exact_sum(second)
  claim exact_sum(first + second).numerator
    == a.numerator * b.denominator + b.numerator * a.denominator
  claim exact_sum(first + second).denominator == a.denominator * b.denominator

  if second.size > 0 {
    sums_join(first, second[..second.size - 1])
    prove identical(
      (first + second)[..first.size + second.size - 1],
      first + second[..second.size - 1],
    )
  }
}

proof fn equal_ratios_add_alike(
  before: Ratio,
  a: Ratio,
  after: Ratio,
  b: Ratio,
  numerator: Int,
  denominator: Int,
) {
  require a.denominator > 0,
    b.denominator > 0,
    b.numerator * denominator == numerator * b.denominator
  require before.numerator * a.denominator == a.numerator * before.denominator

  spec joined = a.numerator * b.denominator + b.numerator * a.denominator

  require after.numerator * a.denominator * b.denominator == joined * after.denominator

  spec left = after.numerator * before.denominator * denominator
  spec right = (before.numerator * denominator + numerator * before.denominator) * after.denominator
  claim left == right
}

// Whether `percent` is the terms' sum divided by `count`, as a percentage of `top`.
pub spec fn is_average(percent: Fraction, terms: [Fraction], count: Int, top: Int) -> Bool {
  opaque
  percent.numerator.value() * exact_sum(terms).denominator * count * top
    == exact_sum(terms).numerator * percent.denominator.value() * 100
}

pub proof fn percentage_is_average(
  percent: Fraction,
  total: Fraction,
  terms: [Fraction],
  count: Int,
  top: Int,
) {
  require is_total(total, terms), is_percentage(percent, total, top * count)
  claim is_average(percent, terms, count, top)
}

pub proof fn percentages_follow_averages(
  a: Fraction,
  a_terms: [Fraction],
  a_count: Int,
  b: Fraction,
  b_terms: [Fraction],
  b_count: Int,
  top: Int,
) {
  require top > 0, a_count > 0, b_count > 0
  require is_average(a, a_terms, a_count, top), is_average(b, b_terms, b_count, top)
  claim is_less(a, b) == has_lower_average(a_terms, a_count, b_terms, b_count)

  (a_sum, b_sum) = (exact_sum(a_terms), exact_sum(b_terms))
  equal_ratios_compare_alike(
    Ratio { numerator: a.numerator.value() * top, denominator: a.denominator.value() * 100 },
    Ratio { numerator: a_sum.numerator, denominator: a_sum.denominator * a_count },
    Ratio { numerator: b.numerator.value() * top, denominator: b.denominator.value() * 100 },
    Ratio { numerator: b_sum.numerator, denominator: b_sum.denominator * b_count },
  )
}
