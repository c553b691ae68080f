test "a text is split at the ends of sentences and lines" {
  expect sentences_of("\u{feff} Title\r\n\r\nIt's £4.50, i.e. less.  \"Why?\" 安い。はい。")
    == ["\u{feff}", "Title", "It's £4.50, i.e. less.", "\"Why?\"", "安い。", "はい。"]
  expect sentences_of(" \n").is_empty()
}

test "a stop inside a sentence doesn't end it" {
  text =
    each("Ask Dr. Lee.", "See a.example/b?c now!", "Wait... éh?!", "<p>Hello!</p>", "「安い。」")
  expect sentences_of(text) == [text[..]]
}

test "an abbreviation may follow a tag, a bracket or a tab" {
  text = each("<p>Dr. Lee is in.", "Ask (Mrs. Wu) today.", "Ask\tProf. Lee.")
  expect sentences_of(text) == [text[..]]
}

test "an abbreviation runs on just where it's a whole word" (before: Char) {
  is_joined = unicode.is_letter(before) or before.is_digit()
  for word in ["Dr.", "Mr.", "Mrs.", "Ms.", "Prof.", "St."] {
    expect (sentences_of("A{before}{word} Lee").last() == "Lee") == is_joined
  }
}

test "only spacing is left out" (text: Text) {
  sentences = sentences_of(text)
  expect sentences.all(
    sentence => not sentence.is_empty() and sentence.trim_chars(spacing) == sentence
  )
  expect sentences.join("").bytes.filter(byte => not spacing.has(byte))
    == text.bytes.filter(byte => not spacing.has(byte))
}
