expect Fraction(38, 3).rounded() == "12.67" and Fraction(38, 3).exact() == "12 2/3"
expect Fraction(0).rounded() == "0.00" and Fraction(0).exact() == "0"
expect Fraction(-1, 4).rounded() == "-0.25" and Fraction(-1, 4).exact() == "-1/4"
expect Fraction(1, 8).rounded() == "0.12" and Fraction(127, 8).rounded() == "15.88"
expect add_up_to(Fraction(1, 3), Fraction(17, 3), 6)
expect not add_up_to(Fraction(33, 100), Fraction(17, 3), 6)

test "numbers that are too close for a float are told apart" {
  n = Int.max_value()
  expect Fraction(n - 2, n - 1).is_below(Fraction(n - 1, n))
  expect not Fraction(n - 1, n).is_below(Fraction(n - 2, n - 1))
  expect not Fraction(1, 2).is_below(Fraction(2, 4))
}

test "only the exact total and percentage pass" {
  terms = [Fraction(1, 3), Fraction(5, 2), Fraction(0), Fraction(7, 6)]
  expect Fraction(4).is_total_of(terms) and Fraction(8, 2).is_total_of(terms)
  expect not Fraction(3_999_999, 1_000_000).is_total_of(terms)
    and not Fraction(4).is_total_of(terms[1..])
  expect Fraction(200, 3).is_percentage_of(Fraction(4), 6)
  expect not Fraction(6667, 100).is_percentage_of(Fraction(4), 6)
}

test "a mean is exact, and nothing has none" {
  expect mean_of([Fraction(1, 3), Fraction(1, 2), Fraction(0)])?.exact() == "5/18"
  expect mean_of([]) is none
}
