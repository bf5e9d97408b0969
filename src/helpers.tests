// Evenings for the tests of every module. Their lines have a ; for each line break.
import ./evening { Evening }
import ./reader

// Returns the lines that list pairs 1 to `count`, named "Pair 1" and so on.
pub fn numbered_pairs(count: Size) -> Text {
  List.filled_by(count, index => "pair {index + 1} Pair {index + 1};").join("")
}

pub fn evening_of(pair_count: Size, lines: Str) -> Evening {
  read_lines(numbered_pairs(pair_count) + lines)
}

// Returns the line and message of the first mistake in `opening` and then `lines`, or "accepted".
pub fn complaint(opening: Str, lines: Str) -> Text {
  _ = read_lines(opening + lines) catch e { return "{e.line}: {e.message}" }
  "accepted"
}

fn read_lines(lines: Str) -> Evening { reader.read_evening(lines.replace(";", "\n")) }

// Results that stay bottom when only East-West are vulnerable, and their numbers of corrections.
pub table Bottom | text: Str            | corrections: Size {
  impossible     | "10"                 | 0
  disputed       | "110 disputed 140"   | 1
  passed         | "-420 disputed pass" | 2
  reversed       | "-420 disputed -450" | 3
}

// Returns a board of three tables for each result, so that no correction changes any points.
pub fn harmless_bottoms(bottoms: [Bottom]) -> Text {
  var lines = ""
  for at, bottom in bottoms {
    lines.add("board {[3, 6, 9, 16, 19, 22][at]};1 2 800;3 4 500;5 6 {bottom.text};")
  }

  lines
}

// Returns boards that each have a dispute which makes no difference.
pub fn harmless_disputes(count: Size) -> Text {
  List.filled_by(count, at => "board {at + 1};1 2 110 disputed 140;3 4 90;").join("")
}
