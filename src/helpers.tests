import ./evening { Evening }
import ./reader

// Returns an evening of pairs numbered from 1. `lines` has a ; for each line break.
pub fn evening_of(pair_count: Size, lines: Str) -> Evening {
  pairs = List.filled_by(pair_count, index => "pair {index + 1} Pair {index + 1}\n").join("")
  reader.read_evening(pairs + lines.replace(";", "\n"))
}
