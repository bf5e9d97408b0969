// The evening's arithmetic, which arithmetic.py does with Python's fractions module.
import ./fraction { Fraction }

pub type FormulaError = malformed | unknown_name(name: Text) | divides_by_zero

pub data Total { points: Fraction, percent: Fraction }

pub port Arithmetic {
  // Returns the formula's value for each of `points`. It's checked even if there are none.
  apply_formula(formula: Str, points: [Int], played: Size, expected: Size) readonly
    -> List<Fraction> fails FormulaError

  // Returns the sum of `points`, and what percentage of `available` that is.
  total(points: [Fraction], available: Int) readonly -> Total
}
