import ./helpers { evening_of }
import ./scoring { Scoring }
import ./what_if { Correction }

// Returns the verdict's words, on an evening of four pairs and one winner.
fn words_for(influence: Influence) -> Text {
  night = evening_of(4, "board 1;1 2 420;3 4 450")
  verdict(night, standings.rank(night, Scoring(night)), influence)
}

test "what's said about the winners" {
  expect words_for(:decides([Correction { line: 7, score: 50 }], [1]))
    .ends_with("With line 7 corrected to +50 first, it changes them to Pair 2 (pair 2).")
  expect words_for(:cannot_decide).starts_with("It can't change the winners")
  expect words_for(:waits_for([7, 9])).contains("once line 7 and line 9 are mended.")
  expect words_for(:unknown(0)).ends_with("too many queries to try them together.")
  expect words_for(:unknown(2)).ends_with("up to 2 of the others. More at once weren't tried.")
}

// Returns the corrections that a director who reads this verdict would make first.
fn named_in(said: Str) -> List<Correction> {
  if said.starts_with("The winners would change to ") { return [] }

  rest = said.strip_prefix("By itself, it doesn't change the winners. With ") else panic("{said}")
  rest.cut_text(" first, it changes them to ").0.split_text(" and ").map(phrase => {
    ["line", number, "corrected", "to", score] = phrase.words().list()[..] else panic("{said}")
    Correction {
      line: number.to_int() else panic("{said}"),
      score: if score == "pass" { 0 } else { score.to_int() else panic("{said}") },
    }
  })
}

test "a verdict reads back as just the corrections that it depends on" (after: List<Correction>) {
  said = words_for(:decides(after, [0, 2]))
  expect named_in(said) == after
  expect said.ends_with(" to Pair 1 (pair 1) and Pair 3 (pair 3).")
}

test "a verdict names every line that it waits for" {
  lines: List<Size> = List.filled_by(each(1..=20), at => 7 + 9 * at)
  expect words_for(:waits_for(lines)).words().filter_map(word => word.to_int())
    == lines.map(number => Int(number))
}
