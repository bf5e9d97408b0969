test "scores from the printed table" {
  expect made(1, :minor, :undoubled, 0, false) == 70
  expect made(3, :no_trump, :undoubled, 1, true) == 630
  expect made(2, :major, :doubled, 1, false) == 570
  expect made(1, :no_trump, :redoubled, 6, true) == 3160
  expect made(6, :major, :undoubled, 0, false) == 980
  expect made(6, :minor, :undoubled, 0, true) == 1370
  expect made(7, :major, :undoubled, 0, false) == 1510
  expect made(7, :no_trump, :redoubled, 0, true) == 2980
  expect [1, 2, 3, 4, 5].map(down => penalty(down, :doubled, false)) == [100, 300, 500, 800, 1100]
  expect [1, 2, 3].map(down => penalty(down, :doubled, true)) == [200, 500, 800]
  expect penalty(3, :undoubled, false) == 150 and penalty(3, :undoubled, true) == 300
  expect penalty(13, :redoubled, true) == evening.max_score
}

test "vulnerability moves on by one in each set of four boards" {
  index = each(0..36)
  turn = (index + index / 4) % 4  // Nobody, North-South, East-West, everybody
  expect is_vulnerable(:north_south, index + 1) == (turn is 1 | 3)
  expect is_vulnerable(:east_west, index + 1) == (turn is 2 | 3)
}

test "on board 2, only North-South are vulnerable" {
  expect is_possible(each(620, -420, 50, -100, 110, -110, 0, -7600), 2)
  expect not is_possible(each(-620, 420, -50, 7600, 10, -10), 2)
}

test "an impossible score says who could make it" {
  expect impossibility(each(620, -420, 0), 2) is none
  expect impossibility(-620, 2) == :only_for(:north_south)
  expect impossibility(420, 2) == :only_for(:east_west)
  expect impossibility(each(10, -10), 2) == :for_neither_side
}
