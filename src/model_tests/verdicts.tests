// Holds each verdict to the model's winners, for every combination that it speaks of.
import ../model/generators { CloseDeals, Club, Deal, FullerDeal, Row, close_rows, file_lines, seat }
import ../model/model { combination_count, is_made, winners_by_set }
import ../model/program { Run }

fn check_verdicts(club: Club, rows: [Row], cut_short: u8?) {
  effects = Run(file_lines(club, rows)).effects(cut_short)
  corrections = effects.map(effect => effect.correction)
  most_at_once = effects.map(effect => match effect.influence {
    :cannot_decide | :waits_for(_) => corrections.size
    :decides(after, _) => after.size + 1
    :unknown(others_tried) => others_tried + 1
  })

  winners = winners_by_set(club, rows, corrections, most_at_once.max() else 0)
  for index, effect in effects {
    bit = 2.pow(index)
    deciding = winners.keys().filter(
      set => not is_made(set, index)
        and winners.has(set + bit)
        and winners[set] != winners[set + bit]
    )
    fewest_others = deciding.map(set => Int(u64(set).count_ones())).min()

    match effect.influence {
      :cannot_decide => expect deciding == []
      :waits_for(_) => expect false  // On boards 1 to 3, some side can make each of these scores.
      :decides(after, then) => {
        set = after.sum(other => 2.pow(corrections.find(other) else panic("it's a correction")))
        expect deciding.has(set) and after.size == fewest_others
        expect winners[set + bit] == then.map(pair => Int(pair))
      }
      :unknown(others_tried) => {
        expect (cut_short.map(limit => Int(limit)) else 1024) < combination_count(corrections)
        expect deciding.all(set => u64(set).count_ones() > others_tried)
      }
    }
  }
}

test "each verdict holds for every combination of corrections" (
  club: Club,
  deals: CloseDeals,
  cut_short: u8?,
) {
  check_verdicts(club, close_rows(club, deals), cut_short)
}

test "each verdict holds among rulings too" (
  club: Club,
  first: FullerDeal,
  second: Deal,
  third: Deal,
) {
  check_verdicts(club, seat(club, [first, second, third]), none)
}
