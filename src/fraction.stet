// An exact number. Python does the sums, and this module checks, compares and prints them.
part straight_line, proofs/fraction, proofs/straight_line

import big { Integer }

// The integers are big because a total's denominator can be the common multiple of every board's.
pub data Fraction { numerator: Integer, denominator: Integer }
  where denominator.compare(Integer.from_int(0)) > 0

pub fn Fraction.new(numerator: Int, denominator: Int = 1) -> Fraction {
  require denominator > 0
  claim result.numerator.value() == numerator and result.denominator.value() == denominator

  Fraction { numerator: Integer.from_int(numerator), denominator: Integer.from_int(denominator) }
}

pub spec fn is_whole(a: Fraction, whole: Int) -> Bool {
  a.numerator.value() == whole * a.denominator.value()
}

pub spec fn is_less(a: Fraction, b: Fraction) -> Bool {
  opaque
  a.numerator.value() * b.denominator.value() < b.numerator.value() * a.denominator.value()
}

pub spec fn sum_is(a: Fraction, b: Fraction, total: Int) -> Bool {
  opaque
  a.numerator.value() * b.denominator.value() + b.numerator.value() * a.denominator.value()
    == a.denominator.value() * b.denominator.value() * total
}

pub fn Fraction.is_below(self, other: Fraction) -> Bool {
  claim result == is_less(self, other)

  @numerator.mul(other.denominator).compare(other.numerator.mul(@denominator)) < 0
}

pub fn add_up_to(a: Fraction, b: Fraction, total: Int) -> Bool {
  claim result == sum_is(a, b, total)

  numerator = a.numerator.mul(b.denominator).add(b.numerator.mul(a.denominator))
  numerator.compare(a.denominator.mul(b.denominator).mul_int(total)) == 0
}

spec data Ratio { numerator: Int, denominator: Int }

// The sum as it's taught at school, with nothing canceled.
spec fn exact_sum(terms: [Fraction]) -> Ratio {
  claim result.denominator > 0

  last = terms.last() else return Ratio { numerator: 0, denominator: 1 }
  rest = exact_sum(terms[..terms.size - 1])
  Ratio {
    numerator: rest.numerator * last.denominator.value()
      + last.numerator.value() * rest.denominator,
    denominator: rest.denominator * last.denominator.value(),
  }
}

pub spec fn is_total(total: Fraction, terms: [Fraction]) -> Bool {
  opaque
  total.numerator.value() * exact_sum(terms).denominator
    == exact_sum(terms).numerator * total.denominator.value()
}

fn sum_of(terms: [Fraction]) -> Fraction {
  claim result.numerator.value() == exact_sum(terms).numerator
  claim result.denominator.value() == exact_sum(terms).denominator

  var numerator = Integer.from_int(0), denominator = Integer.from_int(1)
  for at, term in terms {
    // Nothing is canceled here either, so the two sums agree at every step.
    invariant numerator.value() == exact_sum(terms[..at]).numerator
    invariant denominator.value() == exact_sum(terms[..at]).denominator

    numerator = numerator.mul(term.denominator).add(term.numerator.mul(denominator))
    denominator = denominator.mul(term.denominator)
  }

  Fraction { numerator, denominator }
}

pub fn Fraction.is_total_of(self, terms: [Fraction]) -> Bool {
  claim result == is_total(self, terms)

  sum = sum_of(terms)
  @numerator.mul(sum.denominator).compare(sum.numerator.mul(@denominator)) == 0
}

// Returns a number that's above, at or below zero as `a` is above, at or below the terms' mean.
// With no terms, it's zero.
pub spec fn lead_over_mean(a: Fraction, terms: [Fraction]) -> Int {
  a.numerator.value() * exact_sum(terms).denominator * terms.size
    - exact_sum(terms).numerator * a.denominator.value()
}

pub fn mean_of(terms: [Fraction]) -> Fraction? {
  claim (result is none) == terms.is_empty()
  claim if result is some(mean) { lead_over_mean(mean, terms) == 0 }

  if terms.is_empty() { return none }

  sum = sum_of(terms)
  Fraction { numerator: sum.numerator, denominator: sum.denominator.mul_int(terms.size) }
}

pub spec fn is_percentage(percent: Fraction, part: Fraction, whole: Int) -> Bool {
  opaque
  percent.numerator.value() * part.denominator.value() * whole
    == part.numerator.value() * percent.denominator.value() * 100
}

pub fn Fraction.is_percentage_of(self, part: Fraction, whole: Int) -> Bool {
  claim result == is_percentage(self, part, whole)

  @numerator.mul(part.denominator)
      .mul_int(whole)
      .compare(part.numerator.mul(@denominator).mul_int(100))
    == 0
}

// Compares two sums, each divided by its own count.
pub spec fn has_lower_average(a: [Fraction], a_count: Int, b: [Fraction], b_count: Int) -> Bool {
  opaque
  exact_sum(a).numerator * exact_sum(b).denominator * b_count
    < exact_sum(b).numerator * exact_sum(a).denominator * a_count
}

// Returns the number to two places. Halves round to even, so that two sides' printed points still
// add up to the top.
pub fn Fraction.rounded(self) -> Text {
  hundredths = @numerator.mul_int(100).div_rounded(@denominator, :half_even)
    else panic("a denominator isn't 0")
  digits = hundredths.abs().decimal().pad_start(3, '0')
  sign = if hundredths.negative { "-" } else { "" }
  "{sign}{digits[..digits.size - 2]}.{digits.last_bytes(2)}"
}

// Returns the number in full, as in "12 2/3".
pub fn Fraction.exact(self) -> Text {
  division = @numerator.div_rem_truncated(@denominator) else panic("a denominator isn't 0")
  if division.remainder.is_zero() { return "{division.quotient}" }
  if division.quotient.is_zero() { return "{division.remainder}/{@denominator}" }
  "{division.quotient} {division.remainder.abs()}/{@denominator}"
}
