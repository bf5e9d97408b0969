// These tests run the real Python.
fn value_of(formula: Str) -> Fraction { Arithmetic.apply_formula(formula, [2], 3, 5)[0] }

test "a formula is worked out exactly" {
  expect value_of("(points + 1) * expected / played - 1") == Fraction(4)
  expect value_of("0.1 + 0.2") == Fraction(3, 10)
  expect value_of("-points / played") == Fraction(-2, 3)
  expect value_of("1 / 3") == Fraction(1, 3)
}

test "a formula is only arithmetic" {
  formula = each(
    "",
    "points +",
    "__import__('os').getcwd()",
    "points.real",
    "9 ** 9 ** 9",
    "1e999999999",
    "points // 2",
    "'1'",
    "True",
    "1\0",
  )
  expect value_of(formula) fails :malformed
}

test "a formula that nests too deeply is refused" {
  expect value_of(each("(", "-", "1+").repeat(100_000) + "1") fails :malformed
}

test "a wrong name is found even if there's nothing to scale" {
  expect Arithmetic.apply_formula("tables", [], 3, 5) fails :unknown_name("tables")
}

test "dividing by zero is reported" { expect value_of("1 / (points - 2)") fails :divides_by_zero }
