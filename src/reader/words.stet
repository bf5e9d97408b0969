// Parses a line's words. Each parser returns none for a mistake, and its caller words the message.
part of reader

fn looks_like_award(word: Str) -> Bool { word.ends_with("%") or parse_average(word) is not none }

fn parse_board_number(words: [Str]) -> BoardNumber? {
  [word] = words else return none
  BoardNumber.of(try word.to_int())
}

fn parse_round_size(words: [Str]) -> RoundSize? {
  ["of", word] = words else return none
  RoundSize.of(try word.to_int())
}

fn parse_score(word: Str) -> Score? {
  if word == "pass" { 0 } else { Score.of(try word.to_int()) }
}

fn parse_average(word: Str) -> Average? {
  Average.all.first_where(average => word.equals_no_case_ascii(average.label))
}

fn parse_percent(word: Str) -> Percent? {
  Percent.of(try Hundredths.read(try word.strip_suffix("%")))
}

fn parse_weight(word: Str) -> Weight? {
  hundredths = (try parse_percent(word)).units
  if hundredths % 100 == 0 { Weight.of(hundredths / 100) } else { none }
}

fn parse_penalty(word: Str) -> Percent? {
  amount = try parse_percent(word)
  if amount > 0 { amount } else { none }
}
