test "a text is split at the ends of sentences and lines" {
  expect sentences_of("\u{feff} Title\r\n\r\nIt's £4.50, i.e. less.  \"Why?\" 安い。はい。")
    == ["\u{feff}", "Title", "It's £4.50, i.e. less.", "\"Why?\"", "安い。", "はい。"]
  expect sentences_of(" \n").is_empty()
}

test "a stop inside a sentence doesn't end it" {
  text =
    each("Ask Dr. Lee.", "See a.example/b?c now!", "Wait... éh?!", "<p>Hello!</p>", "「安い。」")
  expect sentences_of(text) == [text[..]]
}

test "an abbreviation may follow a tag, a bracket or a tab" {
  text = each("<p>Dr. Lee is in.", "Ask (Mrs. Wu) today.", "Ask\tProf. Lee.")
  expect sentences_of(text) == [text[..]]
}

test "an abbreviation runs on just where it's a whole word" (before: Char) {
  is_joined = unicode.is_letter(before) or before.is_digit()
  for word in ["Dr.", "Mr.", "Mrs.", "Ms.", "Prof.", "St."] {
    expect (sentences_of("A{before}{word} Lee").last() == "Lee") == is_joined
  }
}

const stops: List<Text> = [".", "!", "?", "…", "؟", "।"]

table Closer    | text: Str {
  straight      | "\""
  english       | "”"
  bracket       | ")"
  french        | "»"
  french_single | "›"
  german        | "“"
  german_single | "‘"
  inward        | "«"
  inward_single | "‹"
}

test "closing quotes after a stop belong to its sentence" (closers: List<Closer>) {
  for stop in stops {
    quotation = "Gut{stop}" + closers.map(it => it.text).join("")
    expect sentences_of("{quotation} Danke.") == [quotation[..], "Danke."]
    for text in ["{quotation} sagt er.", "{quotation}Danke."] {
      expect sentences_of(text) == [text[..]]
    }
  }
}

test "so does a » after one space, with any closing quotes after it" (closers: List<Closer>) {
  for stop in stops {
    for space in [" ", "\u{a0}", "\u{202f}"] {
      quotation = "Bien{stop}{space}»" + closers.map(it => it.text).join("")
      expect sentences_of("« Lisez. {quotation} Merci.") == ["« Lisez.", quotation[..], "Merci."]
      expect sentences_of("« {quotation} dit-il.") == ["« {quotation} dit-il."[..]]
    }
  }
}

test "a » after a space begins a sentence if a letter or a digit comes right after it" (
  after: Char,
) {
  for next in [after, 'é', 'P', '1', '٣'] {
    opens = unicode.is_letter(next) or unicode.is_digit(next)
    expect (sentences_of("»Toll.« Danke. »{next}")[1] == "Danke.") == opens
  }
}

test "a » begins a sentence unless it's one space from a stop, with a « earlier on its line" {
  before = each("Oui. ", "« Non\nOui. ", "« Oui.  ", "« Oui.\t", "« Oui.” ", "« Oui。 ")
  expect sentences_of("{before}» Lire «").last() == "» Lire «"
}

test "after a wide stop, a German or French closing quote opens the next sentence" {
  (stop, quote) = (each("。", "！", "？", "。」"), each("“", "‘", "«", "‹", "›"))
  expect sentences_of("好{stop}{quote}好") == ["好{stop}"[..], "{quote}好"[..]]
}

test "only spacing is left out" (text: Text) {
  sentences = sentences_of(text)
  expect sentences.all(
    sentence => not sentence.is_empty() and sentence.trim_chars(spacing) == sentence
  )
  expect sentences.join("").bytes.filter(byte => not spacing.has(byte))
    == text.bytes.filter(byte => not spacing.has(byte))
}
