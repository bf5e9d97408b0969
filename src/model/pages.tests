// Reads back the pages that the program prints.

// Returns the rows of a page's tables, with one space between words and without any note at the
// end.
pub fn table_rows(page: Str) -> List<Text> {
  page.lines()
    .map(line => line.cut_text("exactly").0.trim_suffix("queried").words().list().join(" "))
    .filter(line => line.contains(" Pair ") and line[0].is_digit())
}

// Cuts a queries page down to the paragraphs for the `wanted` lines, and takes out their tables.
pub fn shortened(page: Str, wanted: [Size]) -> Text {
  paragraphs = page.lines()
    .filter(line => not line.starts_with("Pair  Names") and table_rows(line).is_empty())
    .join("\n")
    .split_text("\n\n")
    .map(paragraph => "{paragraph}\n")
  kept = paragraphs.filter(each => wanted.any(line => each.starts_with("Line {line},")))
  ending: List<Text> = match paragraphs.size - 1 - kept.size {
    0 => []
    1 => ["Left out: 1 queried score, which can't change the winners.\n"]
    count => ["Left out: {count} queried scores, which can't change the winners.\n"]
  }

  ([paragraphs[0]] + kept + ending).join("\n")
}

pub fn numbers_after(words: Str, text: Str) -> List<Int> {
  text.split_text(words).list()[1..].map(rest => {
    word = rest.cut(' ').0.trim_chars(ascii_set(",:)."))
    if word == "pass" { 0 } else { word.to_int() else panic("a number follows") }
  })
}
