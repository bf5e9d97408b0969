// What an effect and its verdict have to mean. `effects` is proved against these definitions.
part of what_if

spec fn Trial.is_ranked_as(self, chosen: [Size], fields: [Field]) -> Bool {
  opaque
  @evening_with(chosen) returns _ and standings.is_ranking(fields, @evening_with(chosen), @scoring)
}

// Whether the pair has or shares a first place, once the `chosen` corrections are made.
spec fn Trial.wins(self, chosen: [Size], pair: PairIndex) -> Bool {
  opaque
  @evening_with(chosen) returns _ and standings.wins(@evening_with(chosen), @scoring, pair)
}

spec fn Trial.is_won_by(self, chosen: [Size], pairs: [PairIndex]) -> Bool {
  every pair: PairIndex { pairs.has(pair) == @wins(chosen, pair) }
}

// Whether the `chosen` corrections give the same winners without the one at `index`.
spec fn Trial.can_do_without(self, chosen: [Size], index: Int) -> Bool {
  opaque
  every pair: PairIndex {
    @wins(chosen, pair) == @wins(chosen.filter(other => other != index), pair)
  }
}

// Whether these are some of the corrections, with no two for the same line.
spec fn Trial.is_choice(self, chosen: [Size]) -> Bool {
  is_combination(chosen, @corrections.size) and every one in chosen {
    every other in chosen {
      one == other or @corrections[one].line != @corrections[other].line
    }
  }
}

spec fn Trial.never_needs(self, index: Int) -> Bool {
  every chosen: Combination {
    if @is_choice(chosen) { @can_do_without(chosen, index) }
  }
}

// Whether it makes no difference in any choice of up to `most` corrections, itself included.
spec fn Trial.never_needs_among(self, index: Int, most: Int) -> Bool {
  every chosen: Combination {
    if @is_choice(chosen) and chosen.size <= most { @can_do_without(chosen, index) }
  }
}

// What each verdict on the correction at `index` means.
spec fn Trial.bears_out(self, index: Int, influence: Influence) -> Bool {
  opaque
  match influence {
    :cannot_decide => @awaited_lines.is_empty() and @never_needs(index)
    :waits_for(lines) => lines == @awaited_lines and not lines.is_empty() and @never_needs(index)
    :unknown(others_tried) => @never_needs_among(index, others_tried + 1)

    // It changes the winners after these others, and not after any fewer.
    :decides(after, pairs) => @never_needs_among(index, after.size) and any chosen: Combination {
      @is_choice(chosen)
        and @is_won_by(chosen, pairs)
        and not @can_do_without(chosen, index)
        and after == chosen.filter(other => other != index).map(other => @corrections[other])
    }
  }
}

// Whether `effect` tells the truth about the correction at `index`.
spec fn Trial.has_effect(self, index: Size, effect: Effect) -> Bool {
  opaque
  @corrections.get(index) == effect.correction
    and @is_ranked_as([index], effect.fields)
    and @bears_out(index, effect.influence)
}

// Whether no correction for `line` changes the winners, whichever others are made, and no line
// still needs a possible score.
spec fn Trial.can_ignore(self, line: Size) -> Bool {
  @awaited_lines.is_empty() and every index, correction in @corrections {
    if correction.line == line { @never_needs(index) }
  }
}
