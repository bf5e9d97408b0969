// The rules of a sound evening. `read_evening` is proved to accept no other.
part of reader

// Only listed pairs are ranked, so an entry for any other would be dropped unnoticed.
spec fn lists_every_pair(night: Evening) -> Bool {
  every entry in night.entries() {
    entry.north_south < night.pairs.size and entry.east_west < night.pairs.size
  }
}

// A correction names its entry by the line.
spec fn has_one_entry_per_line(night: Evening) -> Bool {
  entries = night.entries()
  every later in 0..entries.size {
    every earlier in 0..later { entries[earlier].line < entries[later].line }
  }
}

spec fn keeps_directions(entries: [Entry]) -> Bool {
  every one in entries {
    every other in entries { one.north_south != other.east_west }
  }
}

// A verdict on an alternative that can't be scored says nothing about the dispute. It's let in only
// on a line that's wholly from the wrong side, where both scores are tried reversed.
spec fn has_possible_alternatives(night: Evening) -> Bool {
  every board in night.boards {
    every entry in board.entries {
      if entry.mark is :disputed(claimed) and not laws.is_possible(claimed, board.number) {
        entry.outcome is :played(entered)
          and not laws.is_possible(entered, board.number)
          and laws.is_possible(-entered, board.number)
          and laws.is_possible(-claimed, board.number)
      }
    }
  }
}

// A weighted score is never queried, so a mistake in one has to be caught as it's read.
spec fn is_sound(parts: [Part], board: BoardNumber) -> Bool {
  2 <= parts.size <= 5 and every later in 0..parts.size {
    laws.is_possible(parts[later].score, board)
      and every earlier in 0..later { parts[earlier].score != parts[later].score }
  }
}

spec fn has_sound_weighted_scores(night: Evening) -> Bool {
  every board in night.boards {
    every entry in board.entries {
      if entry.outcome is :weighted(parts) {
        entry.mark is :unmarked and is_sound(parts, board.number)
      }
    }
  }
}

spec fn keeps_rounds(night: Evening) -> Bool {
  if night.round_size is some(size) { rounds.keeps_opponents(night.boards, size) }
}

// A pair that never played has no total, so its penalty would be dropped unnoticed.
spec fn fines_only_players(night: Evening) -> Bool {
  every penalty in night.penalties {
    any entry in night.entries() { entry.seats(penalty.pair) }
  }
}

// Whether this is `before`, with at most one more entry, which is at this line and for listed
// pairs, and breaks no rule that was kept before.
spec fn Reader.follows(self, before: Reader) -> Bool {
  entries = @so_far.entries()
  earlier = before.so_far.entries()
  @so_far.pairs.size >= before.so_far.pairs.size
    and (entries == earlier
      or (entries.last() is some(added)
        and entries == earlier + [added]
        and added.line == before.line
        and added.north_south < @so_far.pairs.size
        and added.east_west < @so_far.pairs.size))
    and (if has_possible_alternatives(before.so_far) { has_possible_alternatives(@so_far) })
    and (if has_sound_weighted_scores(before.so_far) { has_sound_weighted_scores(@so_far) })
    and (if keeps_rounds(before.so_far) { keeps_rounds(@so_far) })
}
