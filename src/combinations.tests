test "every combination is listed, as far as the largest size" {
  count = each(0..=10)
  expect Set.of(smallest_first(count, count)).size == 2.pow(count)
  expect smallest_first(20, 2).size == 1 + 20 + 190
}
