// Returns the reach for this many queried scores, which have this many corrections each.
fn reach_with(scores: Size, corrections: Size) -> Reach {
  reach_for(List.filled(scores, corrections), max_combinations)
}

test "up to 1,024 combinations are all tried, however many corrections make them" {
  expect reach_with(each(0..=10), 1) == :every_combination
  expect reach_with(5, 3) == :every_combination
}

test "with more, the search stops before the size that would take its subsets over the limit" {
  expect reach_with(11, 1) == :up_to(5)  // That takes exactly 1,024.
  expect reach_with(20, 1) == :up_to(2)

  // Just 939 combinations of up to four could be made, but there are 1,471 subsets.
  expect reach_with(7, 2) == :up_to(3)
}

test "each correction is tried by itself, whatever the limit" {
  expect reach_with(2000, 1) == :up_to(1)
  expect reach_for([1], limit: 0) == :every_combination
}
