// Compares the refusals of `rounds of` with a plain list of who has met whom.
import ../helpers { complaint, numbered_pairs }
import ../model/generators { Club, FullerDeal, Row, file_lines, pair_count, result_line, seat }
import ../model/program { real_placings }

type SmallNumber = Int where 1 <= it <= 7
type NumberedDeals = List<(SmallNumber, FullerDeal)> where it.size <= 7

// A result as one of its pairs would remember it.
data Meeting { pair: Int, opponent: Int, round: Int, line: Int }

test "rounds refuse just a second opponent, and change no points or places" (
  club: Club,
  size: SmallNumber,
  first: (SmallNumber, FullerDeal),
  more: NumberedDeals,
) {
  // The round of each board, from board 1 on.
  rounds = List.filled_by(7, round => List.filled(size, round)).flat_map(boards => boards)
  var lines = file_lines(club, []) + ["rounds of {size}"], meetings = List<Meeting>()
  for (number, deal) in [first] + more {
    if lines.has("board {number}") { continue }

    lines.push("board {number}")
    round = rounds[number - 1]
    for row in seat(club, [deal]) {
      lines.push(result_line(Row { ..row, board: number - 1 }))
      line = pair_count + lines.size
      (north_south, east_west) = (row.north_south + 1, row.east_west + 1)
      added = [
        Meeting { pair: north_south, opponent: east_west, round, line },
        Meeting { pair: east_west, opponent: north_south, round, line },
      ]
      clashes = added.filter_map(now => {
        then = try meetings.first_where(each => each.pair == now.pair and each.round == round)
        if then.opponent == now.opponent { return none }
        "{line}: pair {now.pair} already met pair {then.opponent} in this round, at line {then.line}"
      })

      expect complaint(numbered_pairs(pair_count), lines.join(";"))
        == (clashes.first() else "accepted")
      if clashes.is_empty() { meetings.extend(added) } else { _ = lines.pop() }
    }
  }

  expect real_placings(lines) == real_placings(lines.filter(line => not line.starts_with("rounds")))
}
