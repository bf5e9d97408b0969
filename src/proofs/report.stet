// A lemma about how a page is put together.
part of report

proof fn joining_loses_nothing(paragraphs: [Text]) {
  claim every paragraph in paragraphs { paragraphs.join("\n").contains(paragraph) }

  if paragraphs.size > 1 { joining_loses_nothing(paragraphs[..paragraphs.size - 1]) }
}
