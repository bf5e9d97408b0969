// The checks that have to wait until the whole file is read.
part of reader

fn check_directions(night: Evening) {
  claim if succeeds { keeps_directions(night.entries()) }

  var first_seats = Map<PairIndex, (Side, Size)>()
  entries = night.boards.flat_map(board => board.entries)
  for at, entry in entries {
    invariant every done in entries[..at] {
      first_seats.get(done.north_south) is some((:north_south, _))
        and first_seats.get(done.east_west) is some((:east_west, _))
    }

    for side in Side.all {
      pair = entry.pair(side)
      (first_side, first_line) = first_seats.get_or_insert(pair, (side, entry.line))
      if side != first_side {
        earlier = "pair {night.pairs[pair].label} sat {first_side.title} at line {first_line}"
        fail Mistake {
          line: entry.line,
          message: "{earlier}, and with two winners it can't change",
        }
      }
    }
  }
}

fn check_penalties(night: Evening) {
  claim succeeds == fines_only_players(night)

  for penalty in night.penalties {
    if not night.boards.any(board => board.entries.any(entry => entry.seats(penalty.pair))) {
      fail Mistake {
        line: penalty.line,
        message: "pair {night.pairs[penalty.pair].label} has no score or award to take a penalty from",
      }
    }
  }
}
